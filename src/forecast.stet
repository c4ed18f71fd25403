// Works out from one report when a bus will be at each of its calls.
import ./day { Delivery }
import ./timetable { Duty, Time, minute }

// The least time that a driver needs between ending one trip and starting the next.
pub const turnaround = 2 * minute

// A bus that has got to where it ends its trip or turns back, and has yet to leave.
pub data Wait {
  start: Size,  // The call at which it joins its next trip. After its last, that's the duty's size.
  rested: Int,  // When the driver has had time to turn round.
}

// A bus may go on naming a call while it waits there, and its delay then says when it got there.
pub fn wait(duty: Duty, heard: Delivery) -> Wait? {
  report = heard.report
  got_there = (try duty.calls.get(report.next)).time + report.delay
  if got_there >= heard.as_of() { return none }

  rested = got_there + turnaround
  if report.turn is some(turn) and turn.last == report.next {
    return Wait { start: turn.resume, rested }
  }

  if duty.ends_trip(report.next) { Wait { start: report.next + 1, rested } } else { none }
}

// Gives a time for each of the duty's calls. One that the bus has passed, or that a turn cuts out,
// just repeats the time before it, starting from `now`.
pub fn times(duty: Duty, heard: Delivery, now: Time) -> List<Int> {
  claim result.size == duty.calls.size
  claim every time in result { time >= now }

  // Each call that the bus will make is as late as the report implies.
  claim if heard.report.is_possible(duty) {
    every at in heard.report.next..result.size {
      if heard.report.turn is not some(turn) or at <= turn.last or at >= turn.resume {
        result[at] == max(now, duty.calls[at].time + lateness(duty, heard, at, now))
      }
    }
  }

  // Times never run backward, within a trip or from one trip to the next.
  claim every later in 0..result.size {
    every earlier in 0..later { result[earlier] <= result[later] }
  }

  // No trip is predicted to start early, or before the driver has had time to turn round. If the
  // bus is already waiting, that time runs from when it got there.
  claim every at in heard.report.next..result.size {
    if (duty.starts_trip(at) or heard.report.resumes_at(at)) and not heard.report.cuts_out(at) {
      result[at] >= duty.calls[at].time
        and (at == heard.report.next or {
          ready = if wait(duty, heard) is some(waiting) and waiting.start == at {
            max(result[at - 1], max(waiting.rested, heard.as_of()))
          } else {
            result[at - 1] + turnaround
          }

          result[at] == max(duty.calls[at].time, ready)
        })
    }
  }

  report = heard.report
  present_wait = wait(duty, heard)
  var expected = List<Int>(), time: Int = now, delay: Int = report.delay
  for at, call in duty.calls {
    invariant if report.is_possible(duty) {
      last = if report.turn is some(turn) and turn.last < at <= turn.resume {
        Int(turn.last)
      } else {
        at - 1
      }

      if at <= report.next {
        time == now and delay == report.delay
      } else {
        delay == lateness(duty, heard, last, now)
          and time == max(now, duty.calls[last].time + delay)
      }
    }

    if at >= report.next and not report.cuts_out(at) {
      is_next = at == report.next

      // Whatever delay it reports, a bus that hadn't left a call on time is at least that late.
      if is_next { delay = max(delay, heard.as_of() - call.time) }

      // A layover absorbs what it can of the delay, and a bus that's early waits for its time.
      if duty.starts_trip(at) or report.resumes_at(at) {
        ready = if is_next {
          call.time + delay
        } else if present_wait is some(waiting) and waiting.start == at {
          max(waiting.rested, heard.as_of())
        } else {
          time + turnaround
        }

        delay = max(0, ready - call.time)
      }

      time = max(time, call.time + delay)
    }

    expected.push(time)
  }

  expected
}

// How far behind the timetable the bus will be at a call that it has yet to make. This judges
// `times`, so it shares no helper or constant with it.
pub spec fn lateness(duty: Duty, heard: Delivery, call: Int, now: Int) -> Int {
  decreases call

  calls = duty.calls
  report = heard.report
  if not (report.next <= call < calls.size) { return 0 }
  before = if report.turn is some(turn) and turn.resume == call { Int(turn.last) } else { call - 1 }
  if before >= call { return 0 }
  is_starting = before < 0 or calls[before].trip != calls[call].trip

  if call == report.next {
    late = max(report.delay, min(report.sent, heard.arrives) - calls[call].time)
    return if is_starting { max(late, 0) } else { late }
  }

  late_before = lateness(duty, heard, before, now)
  if not is_starting { return late_before }

  got_there = calls[before].time + report.delay
  still_there = min(report.sent, heard.arrives)
  if before == report.next and got_there < still_there {
    return max(max(got_there + 120, still_there) - calls[call].time, 0)
  }

  max(max(now, calls[before].time + late_before) + 120 - calls[call].time, 0)
}

// A bus makes up none of its delay within a trip, from any call that it will make.
pub proof fn delay_lasts_the_trip(duty: Duty, heard: Delivery, from: Int, call: Int, now: Int) {
  require heard.report.is_possible(duty), heard.report.next <= from <= call < duty.calls.size
  require duty.calls[call].trip == duty.calls[from].trip, not heard.report.cuts_out(from)
  decreases call

  claim lateness(duty, heard, call, now) == lateness(duty, heard, from, now)

  if call > from { delay_lasts_the_trip(duty, heard, from, call - 1, now) }
}

// A call on the bus's present trip holds up all that follow it.
pub proof fn delay_is_carried(duty: Duty, heard: Delivery, from: Int, call: Int, now: Int) {
  require heard.report.is_possible(duty), heard.report.next <= from <= call < duty.calls.size
  require duty.calls[from].trip == duty.calls[heard.report.next].trip
  require not heard.report.cuts_out(from), not heard.report.cuts_out(call)
  decreases call

  spec layover = if duty.calls[from].trip == duty.calls[call].trip { 0 } else { 120 }
  claim duty.calls[call].time + lateness(duty, heard, call, now)
    >= duty.calls[from].time + heard.report.delay + layover

  if call == from {
    delay_lasts_the_trip(duty, heard, heard.report.next, call, now)
  } else {
    before = if heard.report.turn is some(turn) and turn.resume == call {
      Int(turn.last)
    } else {
      call - 1
    }

    delay_is_carried(duty, heard, from, before, now)
  }
}

// A bus that's early waits for its time before it starts another trip.
pub proof fn later_trips_are_never_early(duty: Duty, heard: Delivery, call: Int, now: Int) {
  require heard.report.is_possible(duty), heard.report.next <= call < duty.calls.size
  require duty.calls[call].trip != duty.calls[heard.report.next].trip

  claim lateness(duty, heard, call, now) >= 0

  if duty.calls[call - 1].trip == duty.calls[call].trip {
    later_trips_are_never_early(duty, heard, call - 1, now)
  }
}
