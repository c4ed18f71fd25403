import ./command/runner { replay }
import ./helpers { AnyBus }
import ./old_desk { Desk }

test length {
  15   => "15s"
  60   => "1m 00s"
  3599 => "59m 59s"
  3725 => "1h 02m 05s"
}

test "a shorter board leaves a gap" {
  expect side_by_side(["a"], ["b", "c"], 36) == "  {"a".pad_end(36)}b\n  {" ".repeat(36)}c\n"
  expect side_by_side(["a", "b"], [], 36) == "  a\n  b\n"
}

type AnyStop = Int where 0 <= it <= 10
type Digits = Int where 0 <= it <= 4  // A delay of two days makes a countdown of four digits.

// A line of a board. Its bus is Due if `digits` is 0, and otherwise 1, 10, 100 or 1000 minutes
// away, or else 9, 99, 999 or 9999.
data Drawn { bus: AnyBus, destination: AnyStop, digits: Digits, is_longest: Bool, is_live: Bool }

type Lines = List<Drawn> where it.size <= 3

fn departures(lines: Lines) -> List<Departure> {
  lines.map(line => {
    Drawn { bus, destination, digits, is_longest, is_live } = line
    away = if is_longest or digits == 0 { Int(10).pow(digits) - 1 } else { Int(10).pow(digits - 1) }
    Departure { id: CallId { bus, call: 0 }, stop: 0, destination, time: away * minute, is_live }
  })
}

// How much more room than "99 min" the board's longest countdown needs.
fn extra_width(lines: Lines) -> Int {
  lines.map(line => if line.is_live { max(line.digits - 2, 0) } else { 0 }).max() else 0
}

// Each line starts with its route and destination, and has its label just after its time. The
// labels line up, with no more room before them than the longest countdown needs.
fn expect_in_columns(town: Timetable, lines: Lines, rows: [Text]) {
  label_at = 25 + extra_width(lines)
  for at, line in lines {
    row = rows[at]
    expect row[2..].starts_with(town.duties[line.bus].route)
    expect row[5..].starts_with("{town.stops[line.destination]} ")
    expect row[label_at - 2] != ' '
    expect row[label_at - 1..].trim_end() == if line.is_live { " live" } else { " scheduled" }
  }
}

test "whatever two boards show, their columns line up" (by_old: Lines, by_new: Lines) {
  town = Desk.open().timetable()
  seen = Snapshot { at: 0, old_board: departures(by_old), new_board: departures(by_new) }
  rows = both_boards(town, seen, none).lines().map(row => row.pad_end(80))

  new_at = 38 + extra_width(by_old)
  expect rows[0][new_at..].starts_with("  New board")
  expect_in_columns(town, by_old, rows[1..].map(row => copy row[2..new_at]))
  expect_in_columns(town, by_new, rows[1..].map(row => copy row[new_at..]))
  if by_new.is_empty() { expect rows[1][new_at..].starts_with("  No more departures") }
}

test "a countdown of over 100 minutes widens its board" {
  log = """
    hours 22:00 22:01
    report 22:00:00 701 22:00:00 21:42 7200

    """

  expect replay(log, ["--stop", "Stadium", "--at", "22:00:00"]).printout() == """
    Stadium, no difference
        Old board at 22:00:00                New board
        7  Orchard Park   22:12 scheduled    7  Orchard Park   22:12 scheduled
        7  Orchard Park 102 min live         7  Orchard Park 102 min live

    """
}
