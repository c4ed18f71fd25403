// Reads the desk's log as a day to play, and sets aside the lines that don't fit the timetable.
import ./day { Day, Delivery, Pickups }
import ./log_line { LeftLine, Mistake, ReportLine }
import ./reports { Report, Turn }
import ./timetable { CallId, Duty, Time, Timetable }

const byte_order_mark = "\u{feff}"

// Why a line that's well formed is set aside.
pub table Misfit  | message: LogLine {
  unknown_bus     | "the timetable has no such bus"
  unknown_call    | "the bus has no call at that time"
  impossible_turn | "the bus can't make that turn"
  done_too_soon   | "the bus can't be done before its first call"
  trip_ends       | "a bus doesn't pick up where its trip ends"
  repeated_pickup | "that pickup was already given"
}

pub data SetAside { line: Int, misfit: Misfit }

pub data DeskLog { day: Day, set_aside: List<SetAside> = [] }

// Why a log can't be played at all.
pub type Unusable = malformed(Int, Mistake) | no_hours

fn find_bus(town: Timetable, name: [u8]) -> Size {
  claim fails == not town.duties.any(duty => duty.bus == name)
  claim if succeeds {
    result < town.duties.size and town.duties[result].bus == name
  }

  town.duties.find_where(duty => duty.bus == name) else fail Misfit.unknown_bus
}

fn find_call(duty: Duty, time: Time) -> Size {
  claim fails == not duty.calls.any(call => call.time == time)
  claim if succeeds { result < duty.calls.size and duty.calls[result].time == time }

  duty.calls.find_where(call => call.time == time) else fail Misfit.unknown_call
}

// A log only says where the bus turns back, and leaves us to find where it joins its next trip.
fn with_turn(duty: Duty, take report: Report, last: Size) -> Report {
  require last < duty.calls.size

  claim if succeeds { result.is_possible(duty) and result.turn?.last == last }
  claim if succeeds { result == Report { ..old report, turn: result.turn } }

  // No turn that the new board would believe is set aside.
  claim every resume: Size {
    if Report { ..old report, turn: Turn { last, resume } }.is_possible(duty) { succeeds }
  }

  ended = duty.calls[last]
  resume = duty.calls.find_where(call => call.trip > ended.trip and call.stop == ended.stop)
    else fail Misfit.impossible_turn

  turning = Report { ..report, turn: Turn { last, resume } }
  if not turning.fits(duty) { fail Misfit.impossible_turn }
  turning
}

spec fn is_possible(town: Timetable, report: Report) -> Bool {
  town.duties.get(report.bus) is some(duty) and report.is_possible(duty)
}

// Whether the report would take all of a bus's departures off the boards before any of them was
// due.
spec fn ends_day_before_it_starts(town: Timetable, heard: Delivery) -> Bool {
  town.duties.get(heard.report.bus) is some(duty)
    and heard.report.next >= duty.calls.size > 0
    and every call in duty.calls { heard.arrives < call.time }
}

fn delivery(town: Timetable, line: ReportLine) -> Delivery {
  claim if succeeds { is_possible(town, result.report) }

  // The report says just what the line does, so no skip or turn is lost on the way to the board.
  claim if succeeds {
    said = result.report
    calls = town.duties[said.bus].calls
    town.duties[said.bus].bus == line.bus
      and (result.arrives, said.sent, said.delay) == (line.arrives, line.sent, line.delay)
      and calls.get(said.next)?.time == line.next
      and (every time in line.skips {
        any call in said.skips { calls[call].time == time }
      })
      and (every call in said.skips { line.skips.has(calls[call].time) })
      and if said.turn is some(turn) {
        calls[turn.last].time == line.turn
      } else {
        line.turn is none
      }
  }

  bus = find_bus(town, line.bus)
  duty = town.duties[bus]
  next = if line.next is some(time) { find_call(duty, time) } else { duty.calls.size }
  var report = Report { bus, sent: line.sent, next, delay: line.delay }

  // Every redraw searches the skips, so a line that repeats one mustn't make the list longer.
  for time in line.skips { report.skips.push_unique(find_call(duty, time)) }
  if line.turn is some(time) { report = with_turn(duty, report, find_call(duty, time)) }

  // Such a report is left over from the night before.
  if line.next is none and duty.calls.first() is some(first) and line.arrives < first.time {
    fail Misfit.done_too_soon
  }

  Delivery { arrives: line.arrives, report }
}

fn add_pickup(town: Timetable, edit pickups: Pickups, line: LeftLine) {
  claim if fails { identical(pickups, old pickups) }
  claim every id, time in old pickups { pickups.get(id) == time }

  bus = find_bus(town, line.bus)
  call = find_call(town.duties[bus], line.call)
  if town.duties[bus].ends_trip(call) { fail Misfit.trip_ends }
  id = CallId { bus, call }
  if pickups.has(id) { fail Misfit.repeated_pickup }
  pickups[id] = line.time
}

pub fn read(town: Timetable, contents: [u8]) -> DeskLog {
  claim never panics
  claim if succeeds {
    day = result.day
    day.opens < day.closes
      and (every one in day.deliveries { is_possible(town, one.report) })
      and every at in 1..day.deliveries.size {
        day.deliveries[at - 1].arrives <= day.deliveries[at].arrives
      }
  }

  claim if succeeds {
    every one in result.day.deliveries { not ends_day_before_it_starts(town, one) }
  }

  var hours: (Time, Time)? = none, deliveries = List<Delivery>(), pickups = Pickups()
  var set_aside = List<SetAside>()
  unmarked = contents.strip_prefix(byte_order_mark) else contents
  for at, text in unmarked.split('\n').list() {
    number = at + 1
    line = log_line.read(text) catch mistake { fail Unusable.malformed(number, mistake) }
    {
      match line {
        :ignored => {}
        :hours(from, until) => {
          if hours is not none { fail Unusable.malformed(number, :second_hours) }
          hours = (from, until)
        }
        :report(said) => deliveries.push(delivery(town, said))
        :left(left) => add_pickup(town, edit pickups, left)
      }
    } catch Misfit(misfit) {
      set_aside.push(SetAside { line: number, misfit })
    }
  }

  (opens, closes) = hours else fail Unusable.no_hours
  deliveries.sort_by_int(one => one.arrives)  // It's stable, so ties keep the file's order.
  DeskLog { day: Day { opens, closes, deliveries, pickups }, set_aside }
}
