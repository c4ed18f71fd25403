import ./command/runner

test "a difference has its stop, its length, its cause and both boards" {
  output = runner.run(["--stop", "library"]).printout()
  headings = runner.differences(output).map(one => one.heading)
  expect headings.all(heading => heading.starts_with("Library, ")) and headings.is_sorted()
  expect output.starts_with("""
    Library, 06:12:30 to 06:12:45, for 15s
      Bus 201, scheduled for 06:10, had an old report arrive late. It really left at 06:10.
        Old board at 06:12:30               New board
      * 2  Airport         Due live         7  Stadium       8 min live
        7  Stadium       8 min live         2  Airport       06:30 scheduled
        2  Airport       06:30 scheduled    2  Airport       06:50 scheduled
    """)
}

test "--longest lists that many, longest first" {
  output = runner.run(["--longest", "2"]).printout()
  expect runner.differences(output).map(one => one.heading) == [
    "Hospital, 17:20:00 to 18:28:30, for 1h 08m 30s",
    "Harbor, 17:06:30 to 18:00:30, for 54m 00s",
  ]
}

test "the totals follow, and cover every stop" {
  expect runner.run(["--stop", "Harbor", "--longest", "0"]).printout() == """
    Cause, at all stops  Differences       In all     Longest
    silent bus                    53   7h 27m 00s     17m 30s
    skipped stop                   5   1h 08m 15s     23m 00s
    early turnaround              20   2h 38m 30s     28m 00s
    carried delay                 79  18h 22m 00s  1h 08m 30s
    early start                  151  11h 27m 15s      7m 30s
    older report                  50      16m 15s         30s
    all causes                   358  41h 19m 15s  1h 08m 30s

    Against what really happened             Old board  New board
    buses shown as Due that didn't come             62          0
    time that they were shown so            4h 41m 15s         0s
    buses that left while not on the board           0          4

    """
}

test "--print-log prints the made-up day, and nothing else" {
  output = runner.run(["--print-log", "--seed", "2"]).printout()
  shadow = Shadow.new()
  town = shadow.town
  expect output == log_writer.write(town, made_up_day.make(town, 2))
  expect output.starts_with("hours 05:55 ")
}
