// What the printout says really happened, and how it scores each board by that.
import ./runner { replay }

// README.md shows this log and its printout.
test "a log with pickups is judged against them" {
  log = """
    # Bus 101 is ten minutes late into Hospital.
    hours 08:30 08:34
    report 08:29:55 101 08:29:50 08:24 600
    report 08:31:25 101 08:31:20 08:24 600
    report 08:32:55 101 08:32:50 08:24 600
    left 08:27:00 101 08:17
    left 08:36:00 101 08:30
    left 08:32:00 102 08:32

    """

  expect replay(log, ["--stop", "Hospital"]).printout() == """
    Hospital, 08:30:00 to 08:34:00, for 4m 00s
      Bus 101, scheduled for 08:30, was still late from an earlier trip. It really left at 08:36.
        Old board at 08:30:00               New board
      * 1  Harbor          Due live       * 1  Harbor        6 min live
        1  Harbor        08:50 scheduled    1  Harbor        08:50 scheduled
        1  Harbor        09:10 scheduled    1  Harbor        09:10 scheduled

    Cause, at all stops  Differences   In all  Longest
    silent bus                     0       0s        -
    skipped stop                   0       0s        -
    early turnaround               0       0s        -
    carried delay                  5  20m 00s   4m 00s
    early start                    0       0s        -
    older report                   0       0s        -
    all causes                     5  20m 00s   4m 00s

    Against what really happened            Old board  New board
    buses shown as Due that didn't come             1          0
    time that they were shown so               4m 00s         0s
    buses that left while not on the board          0          0

    """
}

test "a stuck bus stays Due on both boards" {
  log = """
    hours 08:06 08:10
    report 08:06:00 101 08:05:58 08:06 0
    report 08:07:30 101 08:07:28 08:06 0
    report 08:09:00 101 08:08:58 08:06 0
    left 08:15:00 101 08:06

    """

  expect replay(log, ["--longest", "0"]).printout() == """
    Cause, at all stops  Differences  In all  Longest
    silent bus                     0      0s        -
    skipped stop                   0      0s        -
    early turnaround               0      0s        -
    carried delay                  0      0s        -
    early start                    0      0s        -
    overdue bus                    2  5m 00s   2m 30s
    older report                   0      0s        -
    all causes                     2  5m 00s   2m 30s

    Against what really happened            Old board  New board
    buses shown as Due that didn't come             1          1
    time that they were shown so               4m 00s     4m 00s
    buses that left while not on the board          0          0

    """
}

test "a late bus that goes silent leaves while it's not on the new board" {
  log = """
    hours 08:07 08:17
    # Bus 101 is ten minutes late, and isn't heard from again.
    report 08:05:00 101 08:05:00 08:06 600
    left 08:16:00 101 08:06
    left 08:06:00 101 08:06

    """

  played = replay(log, ["--stop", "Fish Market"])
  expect played.exit_code == 0
  expect played.output == """
    Fish Market, 08:07:15 to 08:17:00, for 9m 45s
      Bus 101, scheduled for 08:06, had gone silent. It really left at 08:16.
        Old board at 08:07:15               New board
        1  Harbor        08:08 scheduled    1  Harbor        08:08 scheduled
      * 1  Hospital      9 min live         1  Hospital      08:26 scheduled
        1  Hospital      08:26 scheduled    1  Harbor        08:28 scheduled

    Cause, at all stops  Differences   In all  Longest
    silent bus                     5  48m 45s   9m 45s
    skipped stop                   0       0s        -
    early turnaround               0       0s        -
    carried delay                  2      30s      15s
    early start                    0       0s        -
    older report                   0       0s        -
    all causes                     7  49m 15s   9m 45s

    Against what really happened            Old board  New board
    buses shown as Due that didn't come             0          0
    time that they were shown so                   0s         0s
    buses that left while not on the board          0          1

    Lines set aside: 1

    """

  expect played.errors == ["shadow: line 5 is set aside: that pickup was already given"]
}

test "a pickup counts as missed only if it's after the start, and no later than the end" {
  (time, missed) = each(("08:00:00", 0), ("08:00:01", 1), ("08:01:00", 1), ("08:01:01", 0))
  expect replay("hours 08:00 08:01\nleft {time} 101 07:06")
    .printout()
    .ends_with("not on the board          {missed}          {missed}\n")
}

test "a bus with no pickup at a call never picked up there, if it has one before and one after" {
  log = "hours 08:00 08:01\nreport 08:00:00 101 08:00:00 08:06 0 skip 08:06\n"
  (before, after) = ("left 06:00:00 101 06:00\n", "left 09:00:00 101 09:00\n")
  options = each<List<Text>>([], ["--stop", "Fish Market", "--at", "08:00:00"])
  expect replay(log + before + after, options)
    .printout()
    .contains("was going to skip this stop. It never picked up here.\n")
  expect replay(log + each(before, after), options)
    .printout()
    .contains("skip this stop. It may or may not have picked up here.\n")
}

test "a bus that's done never picked up where the log has nothing on its last trip" {
  log = """
    hours 21:40 21:50
    left 21:30:00 101 21:30
    left 21:37:00 101 21:37
    report 21:40:00 101 21:40:00 21:42 0 skip 21:42 skip 21:48
    report 21:42:15 101 21:42:15 21:48 0 skip 21:48
    report 21:44:00 101 21:44:00 21:48 0 skip 21:48
    report 21:46:00 101 21:46:00 21:48 0 skip 21:48
    report 21:48:15 101 21:48:15 21:54 0
    report 21:54:00 101 21:54:00 done 0

    """

  expect replay(log, ["--stop", "Town Hall"]).printout() == """
    Town Hall, 21:40:00 to 21:42:15, for 2m 15s
      Bus 101, scheduled for 21:42, was going to skip this stop. It never picked up here.
        Old board at 21:40:00               New board
      * 1  Harbor        2 min live         2  University    21:48 scheduled
        2  University    21:48 scheduled    1  Hospital      21:52 scheduled
        1  Hospital      21:52 scheduled    2  Airport       21:56 scheduled

    Cause, at all stops  Differences   In all  Longest
    silent bus                     0       0s        -
    skipped stop                   2  10m 30s   8m 15s
    early turnaround               0       0s        -
    carried delay                  0       0s        -
    early start                    0       0s        -
    older report                   0       0s        -
    all causes                     2  10m 30s   8m 15s

    Against what really happened            Old board  New board
    buses shown as Due that didn't come             2          0
    time that they were shown so                  30s         0s
    buses that left while not on the board          0          0

    """
}

test "a bus may or may not have picked up after its last pickup in the log" {
  log = """
    hours 08:05 08:08
    left 08:00:10 101 08:00
    report 08:05:00 101 08:05:00 08:06 30
    report 08:05:30 101 08:05:30 08:06 90 turn 08:17

    """

  expect replay(log, ["--stop", "Fish Market"]).printout() == """
    Fish Market, 08:05:30 to 08:08:00, for 2m 30s
      Bus 101, scheduled for 08:06, was turning back early. It may or may not have picked up here.
        Old board at 08:07:45               New board
      * 1  Hospital        Due live         1  Harbor        08:08 scheduled
        1  Harbor        08:08 scheduled    1  Hospital      08:26 scheduled
        1  Hospital      08:26 scheduled    1  Harbor        08:28 scheduled

    Cause, at all stops  Differences   In all  Longest
    silent bus                     1      15s      15s
    skipped stop                   0       0s        -
    early turnaround               4  10m 00s   2m 30s
    carried delay                  0       0s        -
    early start                    0       0s        -
    older report                   0       0s        -
    all causes                     5  10m 15s   2m 30s

    Against what really happened            Old board  New board
    buses shown as Due that didn't come             0          0
    time that they were shown so                   0s         0s
    buses that left while not on the board          0          0
    buses shown as Due, outcome unknown             1          1

    """
}

test "the row for unknown outcomes is printed if just one board has any" {
  log = "hours 08:06 08:07\nleft 08:00:00 101 08:00\n"
  expect replay(log + "report 08:06:00 101 08:06:00 08:06 0 skip 08:06")
    .printout()
    .ends_with("buses shown as Due, outcome unknown             1          0\n")
  expect replay(log + "report 08:06:00 101 08:06:00 08:06 0\nreport 08:06:00 101 08:05:00 08:06 99")
    .printout()
    .ends_with("buses shown as Due, outcome unknown             0          1\n")
}
