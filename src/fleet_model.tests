// Compares the new boards with a slow model, which calls none of the code that it checks.
import ./board { Departure }
import ./fleet { Fleet }
import ./helpers { village }
import ./reports { Report, Turn }
import ./timetable { Call }

// These ranges are small, so that reports often tie or overtake each other.
type HalfMinutes = Int where 0 <= it <= 160
type Age = Int where 0 <= it <= 6
type Position = Int where 0 <= it <= 12
type MinutesLate = Int where -10 <= it <= 40
type AnyCall = Int where 0 <= it <= 11
type EarlyCall = Int where 0 <= it <= 7
type WhichBus = Int where 0 <= it <= 1

data Said {
  bus: WhichBus,
  age: Age,
  next: Position,
  late: MinutesLate,
  skips: List<AnyCall>,
  turn: EarlyCall?,
}

fn Said.report(self, now: Int) -> Report {
  Report {
    bus: @bus,
    sent: max(0, now - @age * 30),
    next: @next,
    delay: @late * 60,
    skips: @skips.map(call => Size(call)),
    turn: @turn.map(last => Turn { last, resume: last / 4 * 8 + 7 - last }),
  }
}

// How late the bus is at a call, worked out backward to where the bus is. Trips have four calls.
fn lateness(calls: [Call], report: Report, call: Int, now: Int) -> Int {
  turned_from = if report.turn is some(turn) and turn.resume == call {
    Int(turn.last)
  } else {
    call - 1
  }

  is_starting = call % 4 == 0 or report.turn?.resume == call
  scheduled = calls[call].time
  if call == report.next {
    late = max(report.delay, report.sent - scheduled)
    return if is_starting and late < 0 { 0 } else { late }
  }

  late_before = lateness(calls, report, turned_from, now)
  if not is_starting { return late_before }
  ready = max(now, calls[turned_from].time + late_before) + 120
  if ready > scheduled { ready - scheduled } else { 0 }
}

fn model_departure(calls: [Call], heard: [Report], bus: Int, call: Int, now: Int) -> Departure? {
  if call % 4 == 3 { return none }
  Call { stop, destination, time, .. } = calls[call]
  var shown = Departure { bus, call, stop, destination, time, is_live: false }

  if heard.sorted_by(report => (-report.sent, -report.next)).first() is some(report) {
    if call < report.next or report.skips.has(call) { return none }
    if report.turn is some(turn) {
      if call >= turn.last and call < turn.resume { return none }
      if call < turn.last and call / 4 == turn.last / 4 {
        shown.destination = calls[turn.last].stop
      }
    }

    if now - report.sent <= 120 {
      shown.is_live = true
      shown.time = max(now, time + lateness(calls, report, call, now))
    }
  }

  if shown.time < now { none } else { shown }
}

test "the boards agree with a slow model" (said: List<Said>, half_minutes: HalfMinutes) {
  now = half_minutes * 30
  town = village()
  var fleet = Fleet.new(town), possible = List<Report>()
  for one in said {
    report = one.report(now)
    _ = fleet.receive(report, now)
    is_past_its_turn = report.turn is some(turn) and turn.last < report.next < turn.resume
    if not is_past_its_turn { possible.push(report) }
  }

  var all = List<Departure>()
  for bus, duty in town.duties {
    heard = possible.filter(report => report.bus == bus)
    for call in 0..12 {
      if model_departure(duty.calls, heard, bus, call, now) is some(shown) { all.push(shown) }
    }
  }

  for stop, shown in fleet.boards(now) {
    here = all.filter(one => one.stop == stop).sorted_by(one => one.time)
    expect shown == here.first_items(3)
  }
}
