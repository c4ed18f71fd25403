import ./timetable { hour, minute }

const eight = 8 * hour

fn mistake(line: Str) -> Mistake? {
  _ = read(line) catch e { return e }
  none
}

test "each kind of line is read" {
  expect read("hours 08:00 47:59") == :hours(eight, 48 * hour - minute)
  expect read("left 08:10:05 101 08:06")
    == :left(LeftLine { time: eight + 605, bus: "101", call: eight + 360 })
  expect read("report 08:00:04 101 08:00:00 08:06 240 skip 08:12 skip 08:37 turn 08:17")
    == :report(ReportLine {
      arrives: eight + 4,
      bus: "101",
      sent: eight,
      next: eight + 6 * minute,
      delay: 240,
      skips: [eight + 12 * minute, eight + 37 * minute],
      turn: eight + 17 * minute,
    })
}

test "a bus may be done, and up to two days late or early" {
  delay = each(-172800, -1, 0, 172800)
  expect read("report 08:00:00 X 08:00:00 done {delay}")
    == :report(ReportLine { arrives: eight, bus: "X", sent: eight, next: none, delay })
}

test "blank lines, comments and spare spaces are ignored" {
  expect read(each("", "\r", " \t ", "#", "#hours 08:00", "  # indented")) == :ignored
  expect read(concat(["# caf", [0xe9]])) == :ignored
  expect read(" hours   08:00 09:00 \r") == :hours(eight, 9 * hour)
}

test mistake {
  "Hours 08:00 09:00"                               => :unknown_word
  "hours\t08:00\t09:00"                             => :unknown_word
  "hours 08:00"                                     => :bad_hours
  "hours 08:00 09:00 # morning"                     => :bad_hours
  "hours 08:00 08:00"                               => :backward_hours
  "hours 23:00 01:00"                               => :backward_hours
  "hours 08:00 48:00"                               => :bad_minute
  "hours 8:00 09:00"                                => :bad_minute
  "hours 08:60 09:30"                               => :bad_minute
  "hours +8:00 09:00"                               => :bad_minute
  "hours 08:00:00 09:00"                            => :bad_minute
  "left 08:10:05 101"                               => :bad_left
  "left 08:10:05 101 08:06 08:12"                   => :bad_left
  "left 08:10 101 08:06"                            => :bad_second
  "left 08:10:60 101 08:06"                         => :bad_second
  "left 48:00:00 101 08:06"                         => :bad_second
  "left 08:10:05 101 done"                          => :bad_minute
  "report 08:00:04 101 08:00:00 08:06"              => :bad_report
  "report 08:00:04 101 08:00:00 08:06 172801"       => :bad_delay
  "report 08:00:04 101 08:00:00 08:06 -172801"      => :bad_delay
  "report 08:00:04 101 08:00:00 08:06 99999999999999999999" => :bad_delay
  "report 08:00:04 101 08:00:00 08:06 1.5"          => :bad_delay
  "report 08:00:04 101 08:00:00 08:06 +1"           => :bad_delay
  "report 08:00:04 101 08:00:00 08:06 0 skip"       => :bad_ending
  "report 08:00:04 101 08:00:00 08:06 0 skip done"  => :bad_minute
  "report 08:00:04 101 08:00:00 08:06 0 miss 08:12" => :bad_ending
  "report 08:00:04 101 08:00:00 08:06 0 turn 08:17 skip 08:12" => :bad_ending
  "report 08:00:04 101 08:00:00 08:06 0 turn 08:17 turn 08:17" => :bad_ending
}
