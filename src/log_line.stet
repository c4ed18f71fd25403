// Reads one line of the desk's log. Whether the timetable has what it names is for desk_log to say.
import ./reports { Delay }
import ./time_text { parse_hh_mm, parse_hh_mm_ss }
import ./timetable { Time }

// Here a bus is still known by its name, and a call by its scheduled time.
pub data ReportLine {
  arrives: Time,
  bus: [u8],
  sent: Time,
  next: Time?,  // It's none if the bus is done.
  delay: Delay,
  skips: List<Time> = [],
  turn: Time? = none,
}

pub data LeftLine { time: Time, bus: [u8], call: Time }

pub type Line = ignored | hours(Time, Time) | report(ReportLine) | left(LeftLine)

pub table Mistake | message: LogLine {
  unknown_word    | "a line has to start with hours, report or left"
  bad_hours       | "expected hours FROM UNTIL"
  bad_report      | "expected report ARRIVED BUS SENT NEXT DELAY"
  bad_ending      | "only skip CALL may follow the delay, and then one turn CALL"
  bad_left        | "expected left TIME BUS CALL"
  bad_minute      | "expected a time as HH:MM, from 00:00 to 47:59"
  bad_second      | "expected a time as HH:MM:SS, from 00:00:00 to 47:59:59"
  bad_delay       | "the delay has to be whole seconds, and two days at most"
  backward_hours  | "FROM has to be earlier than UNTIL"
  second_hours    | "the hours were already given"
}

fn read_minute(field: [u8]) -> Time { parse_hh_mm(field) else fail Mistake.bad_minute }
fn read_second(field: [u8]) -> Time { parse_hh_mm_ss(field) else fail Mistake.bad_second }

fn read_delay(field: [u8]) -> Delay {
  if field.starts_with("+") { fail Mistake.bad_delay }
  seconds = field.to_int() else fail Mistake.bad_delay
  Delay.of(seconds) else fail Mistake.bad_delay
}

fn read_hours(fields: [[u8]]) -> Line {
  [_, first, second] = fields else fail Mistake.bad_hours
  (from, until) = (read_minute(first), read_minute(second))
  if from >= until { fail Mistake.backward_hours }
  :hours(from, until)
}

fn read_report(fields: [[u8]]) -> ReportLine {
  [_, arrives, bus, sent, next, delay, ..] = fields else fail Mistake.bad_report
  var line = ReportLine {
    arrives: read_second(arrives),
    bus,
    sent: read_second(sent),
    next: if next == "done" { none } else { read_minute(next) },
    delay: read_delay(delay),
  }

  for pair in fields[6..].chunks(2) {
    if line.turn is not none { fail Mistake.bad_ending }
    match pair {
      ["skip", call] => line.skips.push(read_minute(call))
      ["turn", call] => line.turn = read_minute(call)
      else => fail Mistake.bad_ending
    }
  }

  line
}

fn read_left(fields: [[u8]]) -> LeftLine {
  [_, time, bus, call] = fields else fail Mistake.bad_left
  LeftLine { time: read_second(time), bus, call: read_minute(call) }
}

// A line is bytes, since a comment or an unknown bus's name may be in any encoding.
pub fn read(line: [u8]) -> Line {
  claim never panics
  claim if succeeds and result is :hours(from, until) { from < until }

  trimmed = line.trim()
  if trimmed.is_empty() or trimmed.starts_with("#") { return :ignored }
  fields = trimmed.split(' ').filter(field => not field.is_empty())
  match fields[..] {
    ["hours", ..] => read_hours(fields)
    ["report", ..] => :report(read_report(fields))
    ["left", ..] => :left(read_left(fields))
    else => fail Mistake.unknown_word
  }
}
