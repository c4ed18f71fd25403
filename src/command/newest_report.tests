// Which of a bus's reports the new board goes by.
import ./runner { replay }

test "a skip isn't lost to a report from the same second and the same place" {
  log = """
    hours 08:00 08:05
    report 08:01:00 101 08:01:00 08:06 0
    report 08:01:01 101 08:01:00 08:06 0 skip 08:06

    """

  expect replay(log, ["--stop", "Fish Market", "--at", "08:01:15"]).printout() == """
    Fish Market, 08:01:15 to 08:05:00, for 3m 45s
      Bus 101, scheduled for 08:06, was going to skip this stop.
        Old board at 08:01:15               New board
      * 1  Hospital      5 min live         1  Harbor        08:08 scheduled
        1  Harbor        08:08 scheduled    1  Hospital      08:26 scheduled
        1  Hospital      08:26 scheduled    1  Harbor        08:28 scheduled

    """
}
