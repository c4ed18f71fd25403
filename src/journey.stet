// Makes up what really happens to one bus: its traffic, its diversions and its early turnarounds.
import random { Rng }
import ./forecast
import ./reports { Report, Turn }
import ./timetable { Duty, Time, hour, minute }

// How long before its first call a bus signs on.
const sign_on = 5 * minute

const earliest_running = -2 * minute
const late_enough_to_turn = 9 * minute

// The stretch up to one call, which the bus leaves at `until`. `status` is what it would report as
// the stretch begins, and `delay` is what it would report at the end.
data Leg { status: Report, until: Time, delay: Int }

pub type Journey { bus: Size, duty: Duty, legs: List<Leg> }

// Drives the bus through its duty. `bus` is its place in the timetable.
pub fn drive(duty: Duty, bus: Size, edit rng: Rng) -> Journey {
  var legs = List<Leg>()
  var status = Report { bus, sent: duty.calls[0].time - sign_on, next: 0 }
  for at, call in duty.calls {
    if status.cuts_out(at) { continue }
    status.next = at

    var leaves: Int = call.time
    if status.sets_off_at(duty, at) {
      leaves = max(leaves, status.sent + forecast.turnaround)
      status.skips = diversion(duty, at, edit rng)

      // A bus that came in early goes on saying so, although it waits for its time.
      status.delay = if leaves > call.time { leaves - call.time } else { min(status.delay, 0) }
      legs.push(Leg { status, until: leaves, delay: status.delay })
      status.turn = none
    } else {
      leaves += max(earliest_running, status.delay + traffic(call.time, edit rng))
      legs.push(Leg { status, until: leaves, delay: leaves - call.time })
    }

    status.sent = leaves
    status.delay = leaves - call.time
    is_on_plan = status.turn is none and status.skips.is_empty()
    if is_on_plan and status.delay >= late_enough_to_turn and rng.chance(0.4) {
      status.turn = turn_ahead(duty, at)
    }
  }

  Journey { bus, duty, legs }
}

// The seconds that a bus loses between two stops.
fn traffic(time: Time, edit rng: Rng) -> Int {
  is_rush_hour = time / hour is 7 | 8 | 16 | 17
  is_jammed = rng.chance(if is_rush_hour { 0.04 } else { 0.005 })
  if is_jammed { return rng.between(5 * minute, 16 * minute) }
  rng.between(-20, if is_rush_hour { 80 } else { 35 })
}

fn end_of_trip(duty: Duty, call: Size) -> Size {
  var end = call
  while not duty.ends_trip(end) { end += 1 }
  end
}

// Now and then, a trip misses one of the stops between its ends.
fn diversion(duty: Duty, start: Size, edit rng: Rng) -> List<Size> {
  end = end_of_trip(duty, start)
  if end - start < 2 or not rng.chance(0.03) { return [] }
  [rng.between(start + 1, end - 1)]
}

// A turn one stop short of the trip's end, if that's still ahead and the next trip comes back
// there.
fn turn_ahead(duty: Duty, call: Size) -> Turn? {
  end = end_of_trip(duty, call)
  if end - call < 2 { return none }
  back = try duty.calls.get(end + 2)
  if back.stop == duty.calls[end - 1].stop { Turn { last: end - 1, resume: end + 2 } } else { none }
}

// When the bus signs on.
pub fn Journey.start(self) -> Time { @legs[0].status.sent }

// When the bus finishes its last trip.
pub fn Journey.end(self) -> Time { @legs[@legs.size - 1].until }

// What the bus would report at this time. Any hold-up comes at the start of a leg.
pub fn Journey.report(self, now: Time) -> Report {
  leg = @legs.get(@legs.partition_point(leg => leg.until <= now))
    else return Report { bus: @bus, sent: now, next: @duty.calls.size }

  Report {
    ..leg.status,
    sent: now,
    delay: min(leg.delay, leg.status.delay + now - leg.status.sent),
  }
}

// When the bus really left this call, or none if it didn't stop there to pick anyone up.
pub fn Journey.left(self, call: Size) -> Time? {
  if @duty.ends_trip(call) { return none }
  leg = try @legs.get(@legs.partition_point(leg => leg.status.next < call))
  status = leg.status
  if status.next != call or status.skips.has(call) or status.turns_back_by(call) { return none }
  leg.until
}
