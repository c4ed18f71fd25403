// Reports that are dated after they arrived.
import ./runner { replay }

test "a bus whose clock is 20 seconds fast is live on both boards" {
  log = """
    # Bus 101's clock is 20 seconds fast.
    hours 08:00 08:05
    report 08:01:58 101 08:02:16 08:06 240

    """

  expect replay(log, ["--stop", "Fish Market", "--at", "08:02:00"]).printout() == """
    Fish Market, no difference
        Old board at 08:02:00               New board
        1  Harbor        08:08 scheduled    1  Harbor        08:08 scheduled
        1  Hospital      8 min live         1  Hospital      8 min live
        1  Hospital      08:26 scheduled    1  Hospital      08:26 scheduled

    """
}

test "a report may be dated 60 seconds ahead, but not 61" {
  log = """
    # 701 is dated 60 seconds ahead, and 702 is dated 61 ahead.
    hours 09:00 09:01
    report 09:00:00 701 09:01:00 09:05 0
    report 09:00:30 702 09:01:31 09:05 0

    """

  expect replay(log, ["--stop", "Stadium"]).printout() == """
    Stadium, 09:00:30 to 09:01:00, for 30s
      Bus 702, scheduled for 09:12, had a report dated in the future.
        Old board at 09:00:30               New board
      * 7  Orchard Park 12 min live       * 7  Orchard Park  09:12 scheduled
        7  Orchard Park 42 min live         7  Orchard Park 42 min live
        7  Orchard Park 72 min live         7  Orchard Park  10:12 scheduled

    Cause, at all stops  Differences  In all  Longest
    silent bus                     0      0s        -
    skipped stop                   0      0s        -
    early turnaround               0      0s        -
    carried delay                  0      0s        -
    early start                    0      0s        -
    older report                   0      0s        -
    fast clock                     3  1m 30s      30s
    all causes                     3  1m 30s      30s

    """
}

test "a report that's dated ahead keeps its bus live for two minutes after it arrived" {
  log = """
    hours 08:00 08:03
    report 08:00:00 101 08:00:45 08:06 60

    """

  expect replay(log, ["--stop", "Fish Market"]).printout() == """
    Fish Market, 08:02:15 to 08:03:00, for 45s
      Bus 101, scheduled for 08:06, had gone silent.
        Old board at 08:02:15               New board
      * 1  Hospital      5 min live       * 1  Hospital      08:06 scheduled
        1  Harbor        08:08 scheduled    1  Harbor        08:08 scheduled
        1  Hospital      08:26 scheduled    1  Hospital      08:26 scheduled

    Cause, at all stops  Differences  In all  Longest
    silent bus                     5  3m 45s      45s
    skipped stop                   0      0s        -
    early turnaround               0      0s        -
    carried delay                  0      0s        -
    early start                    0      0s        -
    older report                   0      0s        -
    all causes                     5  3m 45s      45s

    """
}

test "a bus with a fast clock is overdue only once it really is" {
  log = """
    # Bus 101's clock is 55 seconds fast, and it's held up at Fish Market.
    hours 08:06 08:08
    report 08:06:15 101 08:07:10 08:06 0
    report 08:07:30 101 08:08:25 08:06 0

    """

  expect replay(log, ["--stop", "Town Hall"]).printout() == """
    Town Hall, 08:07:30 to 08:08:00, for 30s
      Bus 101, scheduled for 08:12, was later than it said.
        Old board at 08:07:30               New board
        2  University    08:08 scheduled    2  University    08:08 scheduled
      * 1  Hospital      5 min live       * 1  Hospital      6 min live
        2  Airport       08:16 scheduled    2  Airport       08:16 scheduled

    Cause, at all stops  Differences  In all  Longest
    silent bus                     0      0s        -
    skipped stop                   0      0s        -
    early turnaround               0      0s        -
    carried delay                  0      0s        -
    early start                    0      0s        -
    overdue bus                    2  2m 15s   1m 45s
    older report                   0      0s        -
    all causes                     2  2m 15s   1m 45s

    """
}

test "a fast clock's skips and turn count like any other's" {
  log = """
    hours 08:07 08:08
    report 08:06:58 101 08:07:25 08:12 0 skip 08:12
    report 08:07:28 101 08:07:55 08:12 0 turn 08:17

    """

  expect replay(log, ["--stop", "Town Hall"]).printout() == """
    Town Hall, 08:07:00 to 08:07:30, for 30s
      Bus 101, scheduled for 08:12, was going to skip this stop.
        Old board at 08:07:00               New board
        2  University    08:08 scheduled    2  University    08:08 scheduled
      * 1  Hospital      5 min live         2  Airport       08:16 scheduled
        2  Airport       08:16 scheduled    1  Harbor        08:22 scheduled

    Town Hall, 08:07:30 to 08:08:00, for 30s
      Bus 101, scheduled for 08:12, was turning back early.
        Old board at 08:07:30               New board
        2  University    08:08 scheduled    2  University    08:08 scheduled
      * 1  Hospital      5 min live       * 1  Station       5 min live
        2  Airport       08:16 scheduled    2  Airport       08:16 scheduled

    Cause, at all stops  Differences  In all  Longest
    silent bus                     0      0s        -
    skipped stop                   1     30s      30s
    early turnaround               3  1m 30s      30s
    carried delay                  0      0s        -
    early start                    0      0s        -
    older report                   0      0s        -
    all causes                     4  2m 00s      30s

    """
}

test "a fast clock's delay is carried into the next trip" {
  log = """
    # Bus 101 is ten minutes late into Hospital, and its clock is 30 seconds fast.
    hours 08:30 08:33
    report 08:29:55 101 08:30:20 08:24 600
    report 08:31:25 101 08:31:50 08:24 600
    left 08:36:00 101 08:30
    left 08:32:00 102 08:32

    """

  expect replay(log, ["--stop", "Hospital"]).printout() == """
    Hospital, 08:30:00 to 08:33:00, for 3m 00s
      Bus 101, scheduled for 08:30, was still late from an earlier trip. It really left at 08:36.
        Old board at 08:30:00               New board
      * 1  Harbor          Due live       * 1  Harbor        6 min live
        1  Harbor        08:50 scheduled    1  Harbor        08:50 scheduled
        1  Harbor        09:10 scheduled    1  Harbor        09:10 scheduled

    Cause, at all stops  Differences   In all  Longest
    silent bus                     0       0s        -
    skipped stop                   0       0s        -
    early turnaround               0       0s        -
    carried delay                  5  15m 00s   3m 00s
    early start                    0       0s        -
    older report                   0       0s        -
    all causes                     5  15m 00s   3m 00s

    Against what really happened            Old board  New board
    buses shown as Due that didn't come             1          0
    time that they were shown so               3m 00s         0s
    buses that left while not on the board          0          0

    """
}

test "a report from the future is a fast clock" {
  log = """
    hours 09:00 09:01
    report 09:00:15 701 09:05:15 09:05 0
    report 09:00:40 701 09:00:38 09:05 0

    """

  expect replay(log, ["--stop", "Stadium"]).printout() == """
    Stadium, 09:00:15 to 09:00:45, for 30s
      Bus 701, scheduled for 09:42, had a report dated in the future.
        Old board at 09:00:15               New board
        7  Orchard Park  09:12 scheduled    7  Orchard Park  09:12 scheduled
      * 7  Orchard Park 42 min live       * 7  Orchard Park  09:42 scheduled
        7  Orchard Park  10:12 scheduled    7  Orchard Park  10:12 scheduled

    Cause, at all stops  Differences  In all  Longest
    silent bus                     0      0s        -
    skipped stop                   0      0s        -
    early turnaround               0      0s        -
    carried delay                  0      0s        -
    early start                    0      0s        -
    older report                   0      0s        -
    fast clock                     3  1m 30s      30s
    all causes                     3  1m 30s      30s

    """
}

test "a report that's minutes ahead is a fast clock, among others that are believed" {
  log = """
    # The second report is dated five minutes ahead.
    hours 08:02 08:04
    report 08:02:00 101 08:02:10 08:06 60
    report 08:02:30 101 08:07:30 08:06 300
    report 08:03:00 101 08:03:10 08:06 120

    """

  expect replay(log, ["--stop", "Fish Market"]).printout() == """
    Fish Market, 08:02:30 to 08:03:00, for 30s
      Bus 101, scheduled for 08:06, had a report dated in the future.
        Old board at 08:02:30               New board
        1  Harbor        08:08 scheduled  * 1  Hospital      5 min live
      * 1  Hospital      9 min live         1  Harbor        08:08 scheduled
        1  Hospital      08:26 scheduled    1  Hospital      08:26 scheduled

    Cause, at all stops  Differences  In all  Longest
    silent bus                     0      0s        -
    skipped stop                   0      0s        -
    early turnaround               0      0s        -
    carried delay                  0      0s        -
    early start                    0      0s        -
    older report                   0      0s        -
    fast clock                     3  1m 30s      30s
    all causes                     3  1m 30s      30s

    """
}
