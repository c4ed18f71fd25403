// Buses that wait at a terminus, or where they turn back, to start their next trip.
import ./runner { replay }

test "a punctual bus that's waiting at its terminus is Due as it leaves" {
  log = """
    hours 08:25 08:35
    report 08:29:55 101 08:29:55 08:24 0

    """

  expect replay(log, ["--stop", "Hospital", "--at", "08:30:00"]).printout() == """
    Hospital, no difference
        Old board at 08:30:00               New board
        1  Harbor          Due live         1  Harbor          Due live
        1  Harbor        08:50 scheduled    1  Harbor        08:50 scheduled
        1  Harbor        09:10 scheduled    1  Harbor        09:10 scheduled

    """
}

test "a waiting bus has a carried delay if it got in late, and is overdue if it stays too long" {
  log = """
    hours 08:31 08:38
    # got in at 08:30, so leaves at 08:32
    report 08:31:00 101 08:31:00 08:24 360
    # got in on time, and is still there at 08:33
    report 08:33:00 101 08:33:00 08:24 0
    # off at last
    report 08:34:00 101 08:34:00 08:37 180

    """

  expect replay(log, ["--stop", "Station"]).printout() == """
    Station, 08:31:00 to 08:33:00, for 2m 00s
      Bus 101, scheduled for 08:37, was still late from an earlier trip.
        Old board at 08:31:00               New board
      * 1  Harbor        6 min live         1  Hospital      08:37 scheduled
        1  Hospital      08:37 scheduled  * 1  Harbor        8 min live
        7  Orchard Park  08:50 scheduled    7  Orchard Park  08:50 scheduled

    Station, 08:33:00 to 08:34:00, for 1m 00s
      Bus 101, scheduled for 08:37, was later than it said.
        Old board at 08:33:00               New board
      * 1  Harbor        4 min live         1  Hospital      08:37 scheduled
        1  Hospital      08:37 scheduled  * 1  Harbor        7 min live
        7  Orchard Park  08:50 scheduled    7  Orchard Park  08:50 scheduled

    Station, 08:36:15 to 08:38:00, for 1m 45s
      Bus 101, scheduled for 08:37, had gone silent.
        Old board at 08:37:15               New board
      * 1  Harbor        3 min live         7  Orchard Park  08:50 scheduled
        7  Orchard Park  08:50 scheduled    1  Harbor        08:57 scheduled
        1  Harbor        08:57 scheduled    1  Hospital      08:57 scheduled

    Cause, at all stops  Differences   In all  Longest
    silent bus                     5   8m 45s   1m 45s
    skipped stop                   0       0s        -
    early turnaround               0       0s        -
    carried delay                  4   7m 00s   2m 00s
    early start                    0       0s        -
    overdue bus                    3   3m 00s   1m 00s
    older report                   0       0s        -
    all causes                    12  18m 45s   2m 00s

    """
}

test "a bus that's waiting where it turns back joins its next trip on time" {
  log = """
    hours 08:30 08:40
    report 08:36:55 101 08:36:55 08:17 0 turn 08:17

    """

  expect replay(log, ["--stop", "Town Hall", "--at", "08:37:00"]).printout() == """
    Town Hall, no difference
        Old board at 08:37:00               New board
        1  Harbor        5 min live         1  Harbor        5 min live
        2  University    08:48 scheduled    2  University    08:48 scheduled
        1  Hospital      08:52 scheduled    1  Hospital      08:52 scheduled

    """
}

test "a bus that has turned round early isn't shown leaving before its time" {
  log = """
    hours 08:26 08:28
    # Bus 101 has turned round at Hospital, and says that it's three minutes early.
    report 08:26:00 101 08:26:00 08:30 -180

    """

  expect replay(log, ["--stop", "Station"]).printout() == """
    Station, 08:26:00 to 08:28:00, for 2m 00s
      Bus 101, scheduled for 08:37, was early, and had to wait to start.
        Old board at 08:26:00               New board
        7  Stadium       08:27 scheduled    7  Stadium       08:27 scheduled
      * 1  Harbor        8 min live       * 1  Harbor       11 min live
        1  Hospital      08:37 scheduled    1  Hospital      08:37 scheduled

    Cause, at all stops  Differences  In all  Longest
    silent bus                     0      0s        -
    skipped stop                   0      0s        -
    early turnaround               0      0s        -
    carried delay                  0      0s        -
    early start                    3  6m 00s   2m 00s
    older report                   0      0s        -
    all causes                     3  6m 00s   2m 00s

    """
}

test "a waiting bus that turns back at a trip's first call may be shown late" {
  log = """
    hours 08:58 09:02
    report 08:59:00 101 08:59:00 08:00 0 turn 08:00

    """

  expect replay(log, ["--stop", "Harbor", "--at", "08:59:00"]).printout() == """
    Harbor, 08:59:00 to 09:02:00, for 3m 00s
      Bus 101, scheduled for 08:00, was turning back early.
        Old board at 08:59:00               New board
      * 1  Hospital        Due live         1  Hospital      2 min live
        1  Hospital      1 min live         1  Hospital      09:20 scheduled
        1  Hospital      09:20 scheduled    1  Hospital      09:40 scheduled

    """
}
