import ./helpers { village }
import ./log_writer
import ./made_up_day
import ./old_desk { Desk }
import ./timetable { hour, minute }

// Bus A's calls are at 00:10, 15, 20 and 25, then 31, 36, 41 and 46, then 52, 57, 01:02 and 07.
fn read_lines(lines: [Str]) -> DeskLog { read(village(), "hours 00:00 01:00\n" + lines.join("\n")) }

// Why the line is set aside, if it is.
fn misfit(line: Str) -> Misfit? {
  found = read_lines([line])
  aside = try found.set_aside.first()
  if found.day != read_lines([]).day { panic("a line that's set aside changed the day") }
  aside.misfit
}

test "a log's buses and calls are found in the timetable" {
  contents = "\u{feff}# A bad morning.\r\n\r\n"
    + "left 00:18:59 B 00:18\r\n"
    + "report 00:10:04 A 00:10:01 00:15 -30 skip 00:41 skip 00:15 skip 00:41 turn 00:20\r\n"
    + "hours 00:05 25:00\r\n"
    + "report 24:00:07 B 24:00:00 done 0\r"

  turn = Turn { last: 2, resume: 5 }
  troubled = Report { bus: 0, sent: 601, next: 1, delay: -30, skips: [6, 1], turn }
  var day = Day {
    opens: 5 * minute,
    closes: 25 * hour,
    deliveries: [
      Delivery { arrives: 604, report: troubled },
      Delivery { arrives: 24 * hour + 7, report: Report { bus: 1, sent: 24 * hour, next: 12 } },
    ],
  }

  day.pickups[CallId { bus: 1, call: 0 }] = 18 * minute + 59
  expect read(village(), contents) == DeskLog { day }
}

test "reports are heard in order of arrival, with ties in the file's order" {
  lines = List.filled_by(200, at => "report 00:10:0{2 - at % 3} A 00:09:00 00:15 {-at}")
  heard = read_lines(lines.map(line => line[..])).day.deliveries
  order = heard.map(one => (one.arrives, -one.report.delay))
  expect order.size == 200 and order.is_sorted()
}

test misfit {
  "report 00:10:00 C 00:10:00 00:15 0"            => :unknown_bus
  "report 00:10:00 a 00:10:00 00:15 0"            => :unknown_bus
  "report 00:10:00 A 00:10:00 00:18 0"            => :unknown_call  // That's one of B's.
  "report 00:10:00 A 00:10:00 24:15 0"            => :unknown_call
  "report 00:10:00 A 00:10:00 00:15 0 skip 00:16" => :unknown_call
  "report 00:10:00 A 00:10:00 00:15 0 turn 00:16" => :unknown_call
  "report 00:10:00 A 00:10:00 00:15 0 turn 00:57" => :impossible_turn  // There's no next trip.
  "report 00:10:00 A 00:10:00 00:25 0 turn 00:20" => :impossible_turn
  "report 00:10:00 A 00:10:00 00:31 0 turn 00:20" => :impossible_turn
  "report 00:10:00 A 00:10:00 00:20 0 turn 00:20" => none
  "report 00:10:00 A 00:10:00 00:36 0 turn 00:20" => none  // It has just turned.
  "report 00:10:00 A 00:10:00 done 0 turn 00:20"  => none
  "report 00:10:00 A 00:10:00 00:10 0 turn 00:10" => none
  "report 00:10:00 A 00:10:00 00:10 0 turn 00:25" => none
  "report 00:10:00 A 00:59:00 00:15 0"            => none  // The old desk will believe it.
  "report 00:09:59 A 00:10:00 done 0"             => :done_too_soon
  "report 00:10:00 A 00:09:59 done 0"             => none  // It goes by when the report arrived.
  "report 00:17:59 B 00:17:59 done 0"             => :done_too_soon
  "report 00:09:59 A 00:09:59 done 0 skip 00:16"  => :unknown_call
  "report 00:09:59 A 00:09:59 00:10 0"            => none
  "left 00:10:00 C 00:10"                         => :unknown_bus
  "left 00:10:00 A 00:11"                         => :unknown_call
  "left 00:25:00 A 00:25"                         => :trip_ends
  "left 01:07:00 A 01:07"                         => :trip_ends
  "left 00:31:00 A 00:31"                         => none
}

test "of two lines for one pickup, the first in the file is kept" {
  found = read_lines(["left 00:12:00 A 00:10", "", "left 00:1{each(1, 2)}:00 A 00:10"])
  expect found.day.left(0, 0) == 12 * minute
  expect found.set_aside == [SetAside { line: 4, misfit: :repeated_pickup }]
}

test "the first line that's malformed, or gives the hours again, stops the reading" {
  expect read_lines([
    "left 00:10:00 C 00:10",
    "oops",
    "hours 00:00 01:00",
  ]) fails Unusable.malformed(3, :unknown_word)
  expect read_lines(["#", "hours 00:00 01:00", "oops"]) fails Unusable.malformed(3, :second_hours)
  expect read_lines(["report 00:10:00 C 00:10:00 00:16 late"]) fails Unusable.malformed(
    2,
    :bad_delay,
  )
}

test "a log has to give its hours" {
  expect read(village(), each("", "left 00:10:00 A 00:10\n")) fails Unusable.no_hours
}

test "a made-up day's log reads back as that day" (seed: Int) {
  set_time_limit(120s)
  town = Desk.open().timetable()
  day = made_up_day.make(town, seed)
  expect read(town, log_writer.write(town, day)) == DeskLog { day }
}
