// Compares the new boards with a slow model, which calls none of the code that it checks.
import ./board { Departure }
import ./day { Delivery }
import ./fleet { Fleet }
import ./helpers { turn_at, village }
import ./reports { Report }
import ./timetable { Call, CallId }

// These ranges are small, so that reports often tie or overtake each other.
type HalfMinutes = Int where 0 <= it <= 160
type Age = Int where -3 <= it <= 6  // It's negative if the report is dated ahead of the redraw.
type Wait = Int where 0 <= it <= 5
type NextCall = Int where 0 <= it <= 12
type MinutesLate = Int where -10 <= it <= 40
type AnyCall = Int where 0 <= it <= 11
type EarlyCall = Int where 0 <= it <= 7
type WhichBus = Int where 0 <= it <= 1

// A report from one of the village's shuttles, timed in half minutes before the redraw.
data VillageReport {
  bus: WhichBus,
  age: Age,
  arrived_ago: Wait,
  next: NextCall,
  late: MinutesLate,
  skips: List<AnyCall>,
  turn: EarlyCall?,
}

fn VillageReport.report(self, now: Int) -> Report {
  Report {
    bus: @bus,
    sent: max(0, now - @age * 30),
    next: @next,
    delay: @late * 60,
    skips: @skips.map(call => Size(call)),
    turn: @turn.map(last => turn_at(last, calls_per_trip: 4)),
  }
}

fn VillageReport.delivery(self, now: Int) -> Delivery {
  Delivery { arrives: max(0, now - @arrived_ago * 30), report: @report(now) }
}

// When a report's age runs from, and when it says that the bus hadn't left its next call.
fn true_at(heard: Delivery) -> Int {
  if heard.report.sent > heard.arrives { heard.arrives } else { heard.report.sent }
}

// How late the bus is at a call, worked out backward to where the bus is. Trips have four calls.
fn lateness(calls: [Call], heard: Delivery, call: Int, now: Int) -> Int {
  report = heard.report
  turned_from = if report.turn is some(turn) and turn.resume == call {
    Int(turn.last)
  } else {
    call - 1
  }

  is_starting = call % 4 == 0 or report.turn?.resume == call
  scheduled = calls[call].time
  if call == report.next {
    late = max(report.delay, true_at(heard) - scheduled)
    return if is_starting and late < 0 { 0 } else { late }
  }

  late_before = lateness(calls, heard, turned_from, now)
  if not is_starting { return late_before }
  got_there = calls[turned_from].time + report.delay
  is_waiting = turned_from == report.next and got_there < true_at(heard)
  ready = if is_waiting {
    max(got_there + 120, true_at(heard))
  } else {
    max(now, calls[turned_from].time + late_before) + 120
  }

  if ready > scheduled { ready - scheduled } else { 0 }
}

fn model_departure(calls: [Call], heard: [Delivery], bus: Int, call: Int, now: Int) -> Departure? {
  if call % 4 == 3 { return none }
  Call { stop, destination, time, .. } = calls[call]
  var shown = Departure { id: CallId { bus, call }, stop, destination, time, is_live: false }

  newest_first = heard.sorted_by(one => {
    is_plain = one.report.skips.is_empty() and one.report.turn is none
    (-one.report.sent, -one.report.next, is_plain)
  })

  if newest_first.first() is some(newest) {
    report = newest.report
    if call < report.next or report.skips.has(call) { return none }
    if report.turn is some(turn) {
      if call >= turn.last and call < turn.resume { return none }
      if call < turn.last and call / 4 == turn.last / 4 {
        shown.destination = calls[turn.last].stop
      }
    }

    if now - true_at(newest) <= 120 {
      shown.is_live = true
      shown.time = max(now, time + lateness(calls, newest, call, now))
    }
  }

  if shown.time < now { none } else { shown }
}

test "the boards agree with a slow model" (said: List<VillageReport>, half_minutes: HalfMinutes) {
  now = half_minutes * 30
  town = village()
  var fleet = Fleet.new(town), possible = List<Delivery>()
  for delivery in said.map(one => one.delivery(now)).sorted_by(one => one.arrives) {
    Delivery { arrives, report } = delivery
    _ = fleet.receive(report, arrives)
    is_past_its_turn = report.turn is some(turn) and turn.last < report.next < turn.resume
    if not is_past_its_turn and report.sent <= arrives + 60 { possible.push(delivery) }
  }

  var all = List<Departure>()
  for bus, duty in town.duties {
    heard = possible.filter(one => one.report.bus == bus)
    for call in 0..12 {
      if model_departure(duty.calls, heard, bus, call, now) is some(shown) { all.push(shown) }
    }
  }

  for stop, shown in fleet.boards(now) {
    here = all.filter(one => one.stop == stop).sorted_by(one => one.time)
    expect shown == here.first_items(3)
  }
}
