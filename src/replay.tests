// Runs the command on logs.
import ./command/runner { replay, run }

test "a log with pickups is judged against them" {
  log = """
    # Bus 101 is ten minutes late into Hospital.
    hours 08:30 08:34
    report 08:29:55 101 08:29:50 08:24 600
    report 08:31:25 101 08:31:20 08:24 600
    report 08:32:55 101 08:32:50 08:24 600
    left 08:27:00 101 08:17
    left 08:36:00 101 08:30
    left 08:32:00 102 08:32

    """

  expect replay(log, ["--stop", "Hospital"]).printout() == """
    Hospital, 08:30:00 to 08:34:00, for 4m 00s
      Bus 101, scheduled for 08:30, was still late from an earlier trip. It really left at 08:36.
        Old board at 08:30:00               New board
      * 1  Harbor          Due live       * 1  Harbor        6 min live
        1  Harbor        08:50 scheduled    1  Harbor        08:50 scheduled
        1  Harbor        09:10 scheduled    1  Harbor        09:10 scheduled

    Cause, at all stops  Differences   In all  Longest
    silent bus                     0       0s        -
    skipped stop                   0       0s        -
    early turnaround               0       0s        -
    carried delay                  5  20m 00s   4m 00s
    early start                    0       0s        -
    older report                   0       0s        -
    all causes                     5  20m 00s   4m 00s

    Against what really happened            Old board  New board
    buses shown as Due that didn't come             1          0
    time that they were shown so               4m 00s         0s
    buses that left while not on the board          0          0

    """
}

test "a log may be in any order, and needn't say what really happened" {
  log = """
    report 08:07:10 101 08:05:30 08:06 0

    report 08:07:45 101 08:07:40 08:12 0
    report 08:06:35 101 08:06:30 08:12 0
    report 08:07:50 103 08:07:47 08:10 0 skip 08:28
    hours 08:07 08:09

    """

  expect replay(log.replace("\n", "\r\n"), ["--stop", "Fish Market"]).printout() == """
    Fish Market, 08:07:15 to 08:07:45, for 30s
      Bus 101, scheduled for 08:06, had an old report arrive late.
        Old board at 08:07:15               New board
      * 1  Hospital        Due live         1  Harbor        08:08 scheduled
        1  Harbor        08:08 scheduled    1  Hospital      08:26 scheduled
        1  Hospital      08:26 scheduled    1  Harbor        08:28 scheduled

    Fish Market, 08:08:00 to 08:09:00, for 1m 00s
      Bus 103, scheduled for 08:28, was going to skip this stop.
        Old board at 08:08:00               New board
        1  Harbor        08:08 scheduled    1  Harbor        08:08 scheduled
        1  Hospital      08:26 scheduled    1  Hospital      08:26 scheduled
      * 1  Harbor       20 min live         1  Hospital     38 min live

    Cause, at all stops  Differences  In all  Longest
    silent bus                     0      0s        -
    skipped stop                   1  1m 00s   1m 00s
    early turnaround               0      0s        -
    carried delay                  0      0s        -
    early start                    0      0s        -
    older report                   1     30s      30s
    all causes                     2  1m 30s   1m 00s

    """
}

test "lines that don't fit the timetable are set aside, named and counted" {
  log = """
    hours 08:20 08:21
    report 08:19:58 101 08:19:55 08:12 600 turn 08:17
    report 08:20:10 999 08:20:05 08:12 0
    report 08:20:20 101 08:20:15 08:13 0
    report 08:20:30 101 08:20:25 08:24 0 turn 08:17
    left 08:20:40 101 08:24

    """

  played = replay(log, ["--stop", "Town Hall"])
  expect played.exit_code == 0
  expect played.output == """
    Town Hall, 08:20:00 to 08:21:00, for 1m 00s
      Bus 101, scheduled for 08:12, was turning back early.
        Old board at 08:20:00               New board
      * 1  Hospital      2 min live       * 1  Station       2 min live
        1  Harbor        08:22 scheduled    1  Harbor        08:22 scheduled
        2  University    08:28 scheduled    2  University    08:28 scheduled

    Cause, at all stops  Differences  In all  Longest
    silent bus                     0      0s        -
    skipped stop                   0      0s        -
    early turnaround               3  3m 00s   1m 00s
    carried delay                  0      0s        -
    early start                    0      0s        -
    older report                   0      0s        -
    all causes                     3  3m 00s   1m 00s

    Lines set aside: 4

    """

  expect played.errors == [
    "shadow: line 3 is set aside: the timetable has no such bus",
    "shadow: line 4 is set aside: the bus has no call at that time",
    "shadow: line 5 is set aside: the bus can't make that turn",
    "shadow: line 6 is set aside: a bus doesn't pick up where its trip ends",
  ]
}

test "a stuck bus stays Due on both boards" {
  log = """
    hours 08:06 08:10
    report 08:06:00 101 08:05:58 08:06 0
    report 08:07:30 101 08:07:28 08:06 0
    report 08:09:00 101 08:08:58 08:06 0
    left 08:15:00 101 08:06

    """

  expect replay(log, ["--longest", "0"]).printout() == """
    Cause, at all stops  Differences  In all  Longest
    silent bus                     0      0s        -
    skipped stop                   0      0s        -
    early turnaround               0      0s        -
    carried delay                  0      0s        -
    early start                    0      0s        -
    overdue bus                    2  5m 00s   2m 30s
    older report                   0      0s        -
    all causes                     2  5m 00s   2m 30s

    Against what really happened            Old board  New board
    buses shown as Due that didn't come             1          1
    time that they were shown so               4m 00s     4m 00s
    buses that left while not on the board          0          0

    """
}

test "a pickup counts as missed only if it's after the start, and no later than the end" {
  (time, missed) = each(("08:00:00", 0), ("08:00:01", 1), ("08:01:00", 1), ("08:01:01", 0))
  expect replay("hours 08:00 08:01\nleft {time} 101 07:06")
    .printout()
    .ends_with("not on the board          {missed}          {missed}\n")
}

test "a bus with no pickup at a call never picked up there, if it has one before and one after" {
  log = "hours 08:00 08:01\nreport 08:00:00 101 08:00:00 08:06 0 skip 08:06\n"
  (before, after) = ("left 06:00:00 101 06:00\n", "left 09:00:00 101 09:00\n")
  options = each<List<Text>>([], ["--stop", "Fish Market", "--at", "08:00:00"])
  expect replay(log + before + after, options)
    .printout()
    .contains("was going to skip this stop. It never picked up here.\n")
  expect replay(log + each(before, after), options)
    .printout()
    .contains("skip this stop. It may or may not have picked up here.\n")
}

test "the row for unknown outcomes is printed if just one board has any" {
  log = "hours 08:06 08:07\nleft 08:00:00 101 08:00\n"
  expect replay(log + "report 08:06:00 101 08:06:00 08:06 0 skip 08:06")
    .printout()
    .ends_with("buses shown as Due, outcome unknown             1          0\n")
  expect replay(log + "report 08:06:00 101 08:06:00 08:06 0\nreport 08:06:00 101 08:05:00 08:06 99")
    .printout()
    .ends_with("buses shown as Due, outcome unknown             0          1\n")
}

test "replaying a made-up day's log prints what that day prints" {
  set_time_limit(120s)
  log = run(["--seed", "3", "--print-log"]).printout()
  expect replay(log).printout() == run(["--seed", "3"]).printout()
}

test "a bus may or may not have picked up after its last pickup in the log" {
  log = """
    hours 08:05 08:08
    left 08:00:10 101 08:00
    report 08:05:00 101 08:05:00 08:06 30
    report 08:05:30 101 08:05:30 08:06 90 turn 08:17

    """

  expect replay(log, ["--stop", "Fish Market"]).printout() == """
    Fish Market, 08:05:30 to 08:08:00, for 2m 30s
      Bus 101, scheduled for 08:06, was turning back early. It may or may not have picked up here.
        Old board at 08:07:45               New board
      * 1  Hospital        Due live         1  Harbor        08:08 scheduled
        1  Harbor        08:08 scheduled    1  Hospital      08:26 scheduled
        1  Hospital      08:26 scheduled    1  Harbor        08:28 scheduled

    Cause, at all stops  Differences   In all  Longest
    silent bus                     1      15s      15s
    skipped stop                   0       0s        -
    early turnaround               4  10m 00s   2m 30s
    carried delay                  0       0s        -
    early start                    0       0s        -
    older report                   0       0s        -
    all causes                     5  10m 15s   2m 30s

    Against what really happened            Old board  New board
    buses shown as Due that didn't come             0          0
    time that they were shown so                   0s         0s
    buses that left while not on the board          0          0
    buses shown as Due, outcome unknown             1          1

    """
}

test "a bus that's done never picked up where the log has nothing on its last trip" {
  log = """
    hours 21:40 21:50
    left 21:30:00 101 21:30
    left 21:37:00 101 21:37
    report 21:40:00 101 21:40:00 21:42 0 skip 21:42 skip 21:48
    report 21:42:15 101 21:42:15 21:48 0 skip 21:48
    report 21:44:00 101 21:44:00 21:48 0 skip 21:48
    report 21:46:00 101 21:46:00 21:48 0 skip 21:48
    report 21:48:15 101 21:48:15 21:54 0
    report 21:54:00 101 21:54:00 done 0

    """

  expect replay(log, ["--stop", "Town Hall"]).printout() == """
    Town Hall, 21:40:00 to 21:42:15, for 2m 15s
      Bus 101, scheduled for 21:42, was going to skip this stop. It never picked up here.
        Old board at 21:40:00               New board
      * 1  Harbor        2 min live         2  University    21:48 scheduled
        2  University    21:48 scheduled    1  Hospital      21:52 scheduled
        1  Hospital      21:52 scheduled    2  Airport       21:56 scheduled

    Cause, at all stops  Differences   In all  Longest
    silent bus                     0       0s        -
    skipped stop                   2  10m 30s   8m 15s
    early turnaround               0       0s        -
    carried delay                  0       0s        -
    early start                    0       0s        -
    older report                   0       0s        -
    all causes                     2  10m 30s   8m 15s

    Against what really happened            Old board  New board
    buses shown as Due that didn't come             2          0
    time that they were shown so                  30s         0s
    buses that left while not on the board          0          0

    """
}

test "last night's done is set aside, and leaves its bus on the boards" {
  log = """
    hours 06:00 06:10
    report 00:10:00 101 00:10:00 done 0
    report 05:59:59 102 05:59:59 done 0

    """

  played = replay(log, ["--stop", "Harbor", "--at", "06:00:00"])
  expect played.exit_code == 0
  expect played.output == """
    Harbor, no difference
        Old board at 06:00:00               New board
        1  Hospital      06:00 scheduled    1  Hospital      06:00 scheduled
        1  Hospital      06:20 scheduled    1  Hospital      06:20 scheduled
        1  Hospital      06:40 scheduled    1  Hospital      06:40 scheduled

    """

  expect played.errors == [
    "shadow: line 2 is set aside: the bus can't be done before its first call",
    "shadow: line 3 is set aside: the bus can't be done before its first call",
  ]
}

test "a skip isn't lost to a report from the same second and the same place" {
  log = """
    hours 08:00 08:05
    report 08:01:00 101 08:01:00 08:06 0
    report 08:01:01 101 08:01:00 08:06 0 skip 08:06

    """

  expect replay(log, ["--stop", "Fish Market", "--at", "08:01:15"]).printout() == """
    Fish Market, 08:01:15 to 08:05:00, for 3m 45s
      Bus 101, scheduled for 08:06, was going to skip this stop.
        Old board at 08:01:15               New board
      * 1  Hospital      5 min live         1  Harbor        08:08 scheduled
        1  Harbor        08:08 scheduled    1  Hospital      08:26 scheduled
        1  Hospital      08:26 scheduled    1  Harbor        08:28 scheduled

    """
}

test "a countdown of over 100 minutes widens its board" {
  log = """
    hours 22:00 22:01
    report 22:00:00 701 22:00:00 21:42 7200

    """

  expect replay(log, ["--stop", "Stadium", "--at", "22:00:00"]).printout() == """
    Stadium, no difference
        Old board at 22:00:00                New board
        7  Orchard Park   22:12 scheduled    7  Orchard Park   22:12 scheduled
        7  Orchard Park 102 min live         7  Orchard Park 102 min live

    """
}
