// Works out from one report when a bus will be at each of its calls.
import ./day { Delivery }
import ./timetable { Duty, Time, minute }

// The least time that a driver needs between ending one trip and starting the next.
pub const turnaround = 2 * minute

// A bus that has got to where it ends its trip or turns back, and has yet to start its next trip.
data Wait {
  start: Size,  // The call at which it joins that trip.
  leaves: Int,
  has_overstayed: Bool,  // It was still there after it could have left.
}

// A bus may go on naming a call while it waits there, and its delay then says when it got there.
// Its turnaround runs from then, and it leaves no sooner than it was last known to be there.
fn wait(duty: Duty, heard: Delivery) -> Wait? {
  report = heard.report
  got_there = (try duty.calls.get(report.next)).time + report.delay
  if got_there >= heard.as_of() { return none }

  start = if report.turn is some(turn) and turn.last == report.next {
    turn.resume
  } else if duty.ends_trip(report.next) {
    report.next + 1
  } else {
    return none
  }

  could_leave = max((try duty.calls.get(start)).time, got_there + turnaround)
  Wait {
    start,
    leaves: max(could_leave, heard.as_of()),
    has_overstayed: heard.as_of() > could_leave,
  }
}

// Whether the bus was still waiting to start this call's trip after it could have left.
pub fn has_overstayed(duty: Duty, heard: Delivery, call: Size) -> Bool {
  wait(duty, heard) is some(waiting)
    and waiting.has_overstayed
    and duty.calls[waiting.start].trip == duty.calls[call].trip
}

// When the bus starts a later trip at the call `start`, if it ends the one before at `gets_in`. A
// layover absorbs what it can of a delay, and a bus that's early waits for its time.
fn start_time(duty: Duty, heard: Delivery, start: Size, gets_in: Int) -> Int {
  if wait(duty, heard) is some(waiting) and waiting.start == start { return waiting.leaves }
  max(duty.calls[start].time, gets_in + turnaround)
}

// Whatever delay it reports, a bus that hadn't left its next call on time is at least that late.
// Nor does it start a trip early.
fn delay_at_next(duty: Duty, heard: Delivery) -> Int {
  next = heard.report.next
  delay = max(heard.report.delay, heard.as_of() - duty.calls[next].time)
  if heard.report.sets_off_at(duty, next) { max(delay, 0) } else { delay }
}

// Gives a time for each of the duty's calls. One that the bus has passed, or that a turn cuts out,
// just repeats the time before it, starting from `now`.
pub fn times(duty: Duty, heard: Delivery, now: Time) -> List<Int> {
  claim result.size == duty.calls.size
  claim every time in result { time >= now }

  // Each call that the bus will make is as late as the report implies.
  claim if heard.report.is_possible(duty) {
    every at in heard.report.next..result.size {
      if heard.report.turn is not some(turn) or at <= turn.last or at >= turn.resume {
        result[at] == max(now, duty.calls[at].time + lateness(duty, heard, at, now))
      }
    }
  }

  // Times never run backward, within a trip or from one trip to the next.
  claim every later in 0..result.size {
    every earlier in 0..later { result[earlier] <= result[later] }
  }

  // No trip is predicted to start early, or before the driver has had time to turn round. If the
  // bus is already waiting, that time runs from when it got there.
  claim every at in heard.report.next..result.size {
    if (duty.starts_trip(at) or heard.report.resumes_at(at)) and not heard.report.cuts_out(at) {
      result[at] >= duty.calls[at].time
        and (at == heard.report.next
          or result[at]
            == if layover_under_way(duty, heard) is some(layover) and layover.start == at {
              max(result[at - 1], layover.ends)
            } else {
              max(duty.calls[at].time, result[at - 1] + turnaround)
            })
    }
  }

  report = heard.report
  var expected = List<Int>(), time: Int = now, delay: Int = report.delay
  for at, call in duty.calls {
    invariant if report.is_possible(duty) {
      last = if report.turn is some(turn) and turn.last < at <= turn.resume {
        Int(turn.last)
      } else {
        at - 1
      }

      if at <= report.next {
        time == now and delay == report.delay
      } else {
        delay == lateness(duty, heard, last, now)
          and time == max(now, duty.calls[last].time + delay)
      }
    }

    if at >= report.next and not report.cuts_out(at) {
      if at == report.next {
        delay = delay_at_next(duty, heard)
      } else if report.sets_off_at(duty, at) {
        delay = start_time(duty, heard, at, gets_in: time) - call.time
      }

      time = max(time, call.time + delay)
    }

    expected.push(time)
  }

  expected
}

// The spec functions below judge the code above, so they share no helper or constant with it.

// The break that a waiting bus is taking before it joins its next trip, at the call `start`. It's
// overrun if the bus was still there after both its scheduled start and its two minutes.
pub spec data Layover { start: Int, ends: Int, is_overrun: Bool }

pub spec fn layover_under_way(duty: Duty, heard: Delivery) -> Layover? {
  report = heard.report
  is_turning = report.turn?.last == report.next
  start = if report.turn is some(turn) and is_turning { Int(turn.resume) } else { report.next + 1 }
  (here, first) = (try duty.calls.get(report.next), try duty.calls.get(start))
  (got_there, still_there) = (here.time + report.delay, min(report.sent, heard.arrives))
  if got_there >= still_there or (first.trip == here.trip and not is_turning) { return none }

  Layover {
    start,
    ends: max(first.time, max(got_there + 120, still_there)),
    is_overrun: still_there > first.time and still_there > got_there + 120,
  }
}

// How far behind the timetable the bus will be at a call that it has yet to make.
pub spec fn lateness(duty: Duty, heard: Delivery, call: Int, now: Int) -> Int {
  decreases call

  calls = duty.calls
  report = heard.report
  if not (report.next <= call < calls.size) { return 0 }
  before = if report.turn is some(turn) and turn.resume == call { Int(turn.last) } else { call - 1 }
  if before >= call { return 0 }
  is_starting = before < 0 or calls[before].trip != calls[call].trip

  if call == report.next {
    late = max(report.delay, min(report.sent, heard.arrives) - calls[call].time)
    return if is_starting { max(late, 0) } else { late }
  }

  late_before = lateness(duty, heard, before, now)
  if not is_starting { return late_before }

  if layover_under_way(duty, heard) is some(layover) and layover.start == call {
    return layover.ends - calls[call].time
  }

  max(max(now, calls[before].time + late_before) + 120 - calls[call].time, 0)
}

// A bus makes up none of its delay within a trip, from any call that it will make.
pub proof fn delay_lasts_the_trip(duty: Duty, heard: Delivery, from: Int, call: Int, now: Int) {
  require heard.report.is_possible(duty), heard.report.next <= from <= call < duty.calls.size
  require duty.calls[call].trip == duty.calls[from].trip, not heard.report.cuts_out(from)
  decreases call

  claim lateness(duty, heard, call, now) == lateness(duty, heard, from, now)

  if call > from { delay_lasts_the_trip(duty, heard, from, call - 1, now) }
}

// A call on the bus's present trip holds up all that follow it.
pub proof fn delay_is_carried(duty: Duty, heard: Delivery, from: Int, call: Int, now: Int) {
  require heard.report.is_possible(duty), heard.report.next <= from <= call < duty.calls.size
  require duty.calls[from].trip == duty.calls[heard.report.next].trip
  require not heard.report.cuts_out(from), not heard.report.cuts_out(call)
  decreases call

  spec layover = if duty.calls[from].trip == duty.calls[call].trip { 0 } else { 120 }
  claim duty.calls[call].time + lateness(duty, heard, call, now)
    >= duty.calls[from].time + heard.report.delay + layover

  if call == from {
    delay_lasts_the_trip(duty, heard, heard.report.next, call, now)
  } else {
    before = if heard.report.turn is some(turn) and turn.resume == call {
      Int(turn.last)
    } else {
      call - 1
    }

    delay_is_carried(duty, heard, from, before, now)
  }
}

// A bus that's early waits for its time before it starts another trip.
pub proof fn later_trips_are_never_early(duty: Duty, heard: Delivery, call: Int, now: Int) {
  require heard.report.is_possible(duty), heard.report.next <= call < duty.calls.size
  require duty.calls[call].trip != duty.calls[heard.report.next].trip

  claim lateness(duty, heard, call, now) >= 0

  if duty.calls[call - 1].trip == duty.calls[call].trip {
    later_trips_are_never_early(duty, heard, call - 1, now)
  }
}
