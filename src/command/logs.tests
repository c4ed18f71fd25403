// How a log is played, and which of its lines are set aside.
import ./runner { replay, run }

test "a log may be in any order, and needn't say what really happened" {
  log = """
    report 08:07:10 101 08:05:30 08:06 0

    report 08:07:45 101 08:07:40 08:12 0
    report 08:06:35 101 08:06:30 08:12 0
    report 08:07:50 103 08:07:47 08:10 0 skip 08:28
    hours 08:07 08:09

    """

  expect replay(log.replace("\n", "\r\n"), ["--stop", "Fish Market"]).printout() == """
    Fish Market, 08:07:15 to 08:07:45, for 30s
      Bus 101, scheduled for 08:06, had an old report arrive late.
        Old board at 08:07:15               New board
      * 1  Hospital        Due live         1  Harbor        08:08 scheduled
        1  Harbor        08:08 scheduled    1  Hospital      08:26 scheduled
        1  Hospital      08:26 scheduled    1  Harbor        08:28 scheduled

    Fish Market, 08:08:00 to 08:09:00, for 1m 00s
      Bus 103, scheduled for 08:28, was going to skip this stop.
        Old board at 08:08:00               New board
        1  Harbor        08:08 scheduled    1  Harbor        08:08 scheduled
        1  Hospital      08:26 scheduled    1  Hospital      08:26 scheduled
      * 1  Harbor       20 min live         1  Hospital     38 min live

    Cause, at all stops  Differences  In all  Longest
    silent bus                     0      0s        -
    skipped stop                   1  1m 00s   1m 00s
    early turnaround               0      0s        -
    carried delay                  0      0s        -
    early start                    0      0s        -
    older report                   1     30s      30s
    all causes                     2  1m 30s   1m 00s

    """
}

test "replaying a made-up day's log prints what that day prints" {
  set_time_limit(120s)
  log = run(["--seed", "3", "--print-log"]).printout()
  expect replay(log).printout() == run(["--seed", "3"]).printout()
}

test "lines that don't fit the timetable are set aside, named and counted" {
  log = """
    hours 08:20 08:21
    report 08:19:58 101 08:19:55 08:12 600 turn 08:17
    report 08:20:10 999 08:20:05 08:12 0
    report 08:20:20 101 08:20:15 08:13 0
    report 08:20:30 101 08:20:25 08:24 0 turn 08:17
    left 08:20:40 101 08:24

    """

  played = replay(log, ["--stop", "Town Hall"])
  expect played.exit_code == 0
  expect played.output == """
    Town Hall, 08:20:00 to 08:21:00, for 1m 00s
      Bus 101, scheduled for 08:12, was turning back early.
        Old board at 08:20:00               New board
      * 1  Hospital      2 min live       * 1  Station       2 min live
        1  Harbor        08:22 scheduled    1  Harbor        08:22 scheduled
        2  University    08:28 scheduled    2  University    08:28 scheduled

    Cause, at all stops  Differences  In all  Longest
    silent bus                     0      0s        -
    skipped stop                   0      0s        -
    early turnaround               3  3m 00s   1m 00s
    carried delay                  0      0s        -
    early start                    0      0s        -
    older report                   0      0s        -
    all causes                     3  3m 00s   1m 00s

    Lines set aside: 4

    """

  expect played.errors == [
    "shadow: line 3 is set aside: the timetable has no such bus",
    "shadow: line 4 is set aside: the bus has no call at that time",
    "shadow: line 5 is set aside: the bus can't make that turn",
    "shadow: line 6 is set aside: a bus doesn't pick up where its trip ends",
  ]
}

test "last night's done is set aside, and leaves its bus on the boards" {
  log = """
    hours 06:00 06:10
    report 00:10:00 101 00:10:00 done 0
    report 05:59:59 102 05:59:59 done 0

    """

  played = replay(log, ["--stop", "Harbor", "--at", "06:00:00"])
  expect played.exit_code == 0
  expect played.output == """
    Harbor, no difference
        Old board at 06:00:00               New board
        1  Hospital      06:00 scheduled    1  Hospital      06:00 scheduled
        1  Hospital      06:20 scheduled    1  Hospital      06:20 scheduled
        1  Hospital      06:40 scheduled    1  Hospital      06:40 scheduled

    """

  expect played.errors == [
    "shadow: line 2 is set aside: the bus can't be done before its first call",
    "shadow: line 3 is set aside: the bus can't be done before its first call",
  ]
}

test "any other report from last night is taken as today's" {
  log = """
    hours 06:00 06:10
    report 00:10:00 101 00:10:00 21:54 0

    """

  expect replay(log, ["--stop", "Harbor", "--at", "06:00:00"]).printout() == """
    Harbor, no difference
        Old board at 06:00:00               New board
        1  Hospital      06:20 scheduled    1  Hospital      06:20 scheduled
        1  Hospital      06:40 scheduled    1  Hospital      06:40 scheduled
        1  Hospital      07:20 scheduled    1  Hospital      07:20 scheduled

    """
}
