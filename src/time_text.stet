// Reads and writes times, for the log, the printout and --at.
import ./timetable { Time, hour, minute }

// The hours go on past midnight, as in 24:05.
pub fn format_hh_mm(time: Time) -> Text {
  "{(time / hour).zero_pad(2)}:{(time / minute % 60).zero_pad(2)}"
}

pub fn format_hh_mm_ss(time: Time) -> Text { "{format_hh_mm(time)}:{(time % minute).zero_pad(2)}" }

// The time as a clock would show it, on which 24:05 is 00:05.
pub fn on_clock(time: Int) -> Time { time % (24 * hour) }

fn two_digits(field: [u8], below: Int) -> Int? {
  claim if result is some(number) { 0 <= number < below }

  number = try field.parse_digits(10)
  if field.size == 2 and number < below { number } else { none }
}

pub fn parse_hh_mm(field: [u8]) -> Time? {
  claim if result is some(time) { time % 60 == 0 and time < 48 * 3600 }

  (hours, minutes) = field.cut(':')
  (try two_digits(hours, below: 48)) * hour + (try two_digits(try minutes, below: 60)) * minute
}

pub fn parse_hh_mm_ss(field: [u8]) -> Time? {
  (rest, seconds) = field.cut_last(':')
  (try parse_hh_mm(rest)) + (try two_digits(try seconds, below: 60))
}
