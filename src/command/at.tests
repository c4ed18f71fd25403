// --at, which prints what one stop showed at one time.
import ../dirty_logs { DirtyLine, log_of, opens }
import ../old_desk { Desk }
import ../time_text { format_hh_mm_ss }
import ./runner { Run, replay, run }

test "--at prints that redraw's boards, under the whole difference that was going on" {
  expect run(["--stop", "Fish Market", "--at", "08:08:20"]).printout() == """
    Fish Market, 07:42:15 to 08:12:15, for 30m 00s
      Bus 101, scheduled for 08:06, was still late from an earlier trip. It really left at 08:30.
        Old board at 08:08:15               New board
      * 1  Hospital        Due live         1  Harbor        5 min live
        1  Harbor        5 min live       * 1  Hospital     11 min live
        1  Hospital     18 min live         1  Hospital     19 min live

    """
}

test "--at says so if the boards didn't differ at the last redraw" {
  log = """
    hours 08:00 08:05
    report 08:02:00 101 08:01:57 08:06 120
    report 08:02:10 101 08:02:05 08:06 180

    """

  expect replay(log, ["--stop", "fish market", "--at", "08:02:14"]).printout() == """
    Fish Market, no difference
        Old board at 08:02:00               New board
        1  Hospital      6 min live         1  Hospital      6 min live
        1  Harbor        08:08 scheduled    1  Harbor        08:08 scheduled
        1  Hospital      08:26 scheduled    1  Hospital      08:26 scheduled

    """
}

test "--at takes any time from the day's start until just before its end" {
  (time, redraw) =
    each(("23:59:00", "23:59:00"), ("24:00:15", "00:00:15"), ("24:00:59", "00:00:45"))
  expect replay("hours 23:59 24:01", ["--stop", "Harbor", "--at", time]).printout() == """
    Harbor, no difference
        Old board at {redraw}               New board
        No more departures                  No more departures

    """
}

test "--at counts the hours on past midnight, and its printout doesn't" {
  log = """
    hours 23:59 24:02
    report 23:57:00 702 23:57:00 22:12 6900

    """

  expect replay(log, ["--stop", "Stadium", "--at", "24:00:20"]).printout() == """
    Stadium, 23:59:15 to 00:02:00, for 2m 45s
      Bus 702, scheduled for 22:12, had gone silent.
        Old board at 00:00:15               New board
      * 7  Orchard Park  7 min live         No more departures

    """
}

test "--at refuses the moment at which the day ends" {
  expect replay("hours 08:00 08:05\n", ["--stop", "Harbor", "--at", "08:05:00"])
    .is_refused("--at has to be a time from 08:00:00, and before 08:05:00")
}

test "--at refuses any other time" {
  time = each("23:58:59", "24:01:00", "00:00:15", "48:00:00", "24:00", "noon", "")
  expect replay("hours 23:59 24:01", ["--stop", "Harbor", "--at", time])
    .is_refused("--at has to be a time from 23:59:00, and before 24:01:00")
}

test "--at needs --stop, and can't be used with --longest" {
  expect run(["--at", "08:00:00"]).is_refused("--at needs --stop")
  expect run(["--at", "08:00:00", "--stop", "Harbor", "--longest", "1"])
    .is_refused("--at can't be used with --longest")
}

test "nothing follows --at's boards, though a line that's set aside is still named" {
  options: List<Text> = ["--stop", "Harbor", "--at", "08:00:00"]
  expect replay("hours 08:00 08:01\nleft 08:00:00 999 08:00", options) == Run {
    exit_code: 0,
    output: replay("hours 08:00 08:01", options).printout(),
    errors: ["shadow: line 2 is set aside: the timetable has no such bus"],
  }
}

type Second = Int where 0 <= it < 240  // A dirty log's boards are open for four minutes.
type Stop = Int where 0 <= it <= 4     // Its buses call at these.

// Whether this is the first line of a difference that was going on at this time.
fn is_heading_for(line: Str, time: Str) -> Bool {
  [_, span, _] = line.split_text(", ").list() else return false
  (from, some(until)) = span.cut_text(" to ") else return false
  from <= time < until
}

test "what --at shows agrees with the listed differences" (
  said: List<DirtyLine>,
  stop: Stop,
  second: Second,
) {
  set_time_limit(120s)
  town = Desk.open().timetable()
  log = log_of(town, said)
  time = format_hh_mm_ss(opens + second)
  whole = replay(log, ["--stop", town.stops[stop]])
  moment = replay(log, ["--stop", town.stops[stop], "--at", time])
  expect whole.exit_code == 0 and moment.exit_code == 0
  shown = moment.output.lines()

  // Each row has the old board's line and then the new one's, and each of those may have a mark.
  top = shown.find_where(
    line => line.contains("Old board at {format_hh_mm_ss(opens + second / 15 * 15)}")
  ) else panic("the boards are from another redraw")
  rows = shown[top + 1..].map(row => row.pad_end(80))
  is_marked = rows.any(row => row.has('*'))
  new_at = shown[top].find_bytes("New board") else panic("the new board has a heading")
  is_alike = rows.all(row => row[4..new_at - 2].trim() == row[new_at..].trim())

  listed = runner.differences(whole.output)
  if listed.first_where(one => is_heading_for(one.heading, time)) is some(found) {
    expect shown[..top] == [found.heading, found.account] and is_marked and not is_alike
  } else {
    expect shown[..top] == ["{town.stops[stop]}, no difference"] and is_alike and not is_marked
  }
}
