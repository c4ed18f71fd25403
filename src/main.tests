import system { FakeEnv, FakeLog, FakeStdout }

with Env = FakeEnv.new(), Log = FakeLog.new(), Stdout, Console = FakeStdout.new()

// The first line of each difference that was printed.
fn headings() -> List<Text> {
  Stdout.out.lines().map(line => line.utf8_lossy()).filter(line => line.contains(", for "))
}

test "a difference has its stop, its length, its cause and both boards" {
  Env.arguments = ["--stop", "library"]
  expect main() == 0
  expect headings().all(heading => heading.starts_with("Library, ")) and headings().is_sorted()
  expect Stdout.out.starts_with("""
    Library, 06:12:30 to 06:12:45, for 15s
      Bus 201, scheduled for 06:10, had an old report arrive late. It really left at 06:10.
        Old board at 06:12:30               New board
      * 2  Airport         Due live         7  Stadium       8 min live
        7  Stadium       8 min live         2  Airport       06:30 scheduled
        2  Airport       06:30 scheduled    2  Airport       06:50 scheduled
    """)
}

test "--longest lists that many, longest first" {
  Env.arguments = ["--longest", "2"]
  expect main() == 0
  expect headings() == [
    "Hospital, 17:20:00 to 18:28:30, for 1h 08m 30s",
    "Harbor, 17:06:30 to 18:00:30, for 54m 00s",
  ]
}

test "the totals follow, and cover every stop" {
  Env.arguments = ["--stop", "Harbor", "--longest", "0"]
  expect main() == 0
  expect Stdout.out == """
    Cause, at all stops  Differences       In all     Longest
    silent bus                    53   7h 27m 00s     17m 30s
    skipped stop                   5   1h 08m 15s     23m 00s
    early turnaround              20   2h 38m 30s     28m 00s
    carried delay                 79  18h 22m 00s  1h 08m 30s
    early start                  151  11h 27m 15s      7m 30s
    older report                  50      16m 15s         30s
    all causes                   358  41h 19m 15s  1h 08m 30s

    Against what really happened             Old board  New board
    buses shown as Due that didn't come             62          0
    time that they were shown so            4h 41m 15s         0s
    buses that left while not on the board           0          4

    """
}

test "an unknown stop is refused, with the names of the real ones" {
  Env.arguments = ["--stop", "Moon"]
  expect main() == 2 and Stdout.out == ""
  expect Log.lines.any(line => line.contains("--stop has to be one of Harbor, Fish Market"))
}

test "a bad number is refused" {
  Env.arguments = each(["--longest", "-1"], ["--seed", "x"])
  expect main() == 2 and Stdout.out == ""
}

test "--print-log prints the made-up day, and nothing else" {
  Env.arguments = ["--print-log", "--seed", "2"]
  expect main() == 0
  shadow = Shadow.new()
  town = shadow.town
  expect Stdout.out == log_writer.write(town, made_up_day.make(town, 2))
  expect Stdout.out.starts_with("hours 05:55 ")
}

test "--print-log takes no option but --seed" {
  Env.arguments = [
    "--print-log",
    each("--stop=Harbor", "--longest=1", "--log=day.log", "--at=08:00:00"),
  ]
  expect main() == 2 and Stdout.out == ""
  expect Log.lines.any(line => line.contains("--print-log takes no option but --seed"))
}

test "--at prints that redraw's boards, under the whole difference that was going on" {
  Env.arguments = ["--stop", "Fish Market", "--at", "08:08:20"]
  expect main() == 0
  expect Stdout.out == """
    Fish Market, 07:42:15 to 08:12:15, for 30m 00s
      Bus 101, scheduled for 08:06, was still late from an earlier trip. It really left at 08:30.
        Old board at 08:08:15               New board
      * 1  Hospital        Due live         1  Harbor        5 min live
        1  Harbor        5 min live       * 1  Hospital     11 min live
        1  Hospital     18 min live         1  Hospital     19 min live

    """
}

test "--at needs --stop, and can't be used with --longest" {
  Env.arguments = ["--at", "08:00:00"]
  expect main() == 2
  Env.arguments = ["--at", "08:00:00", "--stop", "Harbor", "--longest", "1"]
  expect main() == 2 and Stdout.out == ""
  expect Log.lines.any(line => line.contains("--at needs --stop"))
  expect Log.lines.any(line => line.contains("--at can't be used with --longest"))
}
