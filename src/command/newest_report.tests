// Which of a bus's reports the new board goes by.
import ./runner { replay }

test "a skip isn't lost to a report from the same second and the same place" {
  log = """
    hours 08:00 08:05
    report 08:01:00 101 08:01:00 08:06 0
    report 08:01:01 101 08:01:00 08:06 0 skip 08:06

    """

  expect replay(log, ["--stop", "Fish Market", "--at", "08:01:15"]).printout() == """
    Fish Market, 08:01:15 to 08:05:00, for 3m 45s
      Bus 101, scheduled for 08:06, was going to skip this stop.
        Old board at 08:01:15               New board
      * 1  Hospital      5 min live         1  Harbor        08:08 scheduled
        1  Harbor        08:08 scheduled    1  Hospital      08:26 scheduled
        1  Hospital      08:26 scheduled    1  Harbor        08:28 scheduled

    """
}

test "a newer report that leaves out a skip withdraws it" {
  log = """
    hours 08:00 08:03
    report 08:00:00 101 08:00:00 08:06 0 skip 08:12
    report 08:01:00 101 08:01:00 08:06 0
    report 08:01:00 701 08:01:00 08:05 0 skip 08:12

    """

  expect replay(log, ["--longest", "2"]).printout() == """
    Orchard Park, 08:01:00 to 08:03:00, for 2m 00s
      Bus 701, scheduled for 08:12, was going to skip this stop.
        Old board at 08:01:00               New board
      * 7  Stadium      11 min live         7  Stadium       08:42 scheduled
        7  Stadium       08:42 scheduled    7  Stadium      71 min live
        7  Stadium      71 min live         7  Stadium       09:42 scheduled

    Town Hall, 08:00:00 to 08:01:00, for 1m 00s
      Bus 101, scheduled for 08:12, was going to skip this stop.
        Old board at 08:00:00               New board
        1  Harbor        08:02 scheduled    1  Harbor        08:02 scheduled
        2  University    08:08 scheduled    2  University    08:08 scheduled
      * 1  Hospital     12 min live         2  Airport       08:16 scheduled

    Cause, at all stops  Differences  In all  Longest
    silent bus                     0      0s        -
    skipped stop                   2  3m 00s   2m 00s
    early turnaround               0      0s        -
    carried delay                  0      0s        -
    early start                    0      0s        -
    older report                   0      0s        -
    all causes                     2  3m 00s   2m 00s

    """
}

test "an older report is blamed even if it only changes the order of the lines" {
  log = """
    hours 08:03 08:04
    # Both boards have the same lines, in another order.
    report 08:03:00 102 08:03:00 08:08 20
    report 08:02:55 101 08:02:50 08:06 150
    report 08:03:00 101 08:02:20 08:06 125

    """

  expect replay(log, ["--stop", "Fish Market", "--at", "08:03:00"]).printout() == """
    Fish Market, 08:03:00 to 08:04:00, for 1m 00s
      Bus 101, scheduled for 08:06, had an old report arrive late.
        Old board at 08:03:00               New board
      * 1  Hospital      5 min live         1  Harbor        5 min live
        1  Harbor        5 min live       * 1  Hospital      5 min live
        1  Hospital     23 min live         1  Hospital     23 min live

    """
}
