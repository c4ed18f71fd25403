// Works out from one report when a bus will be at each of its calls.
import ./reports { Report }
import ./timetable { Duty, Time, minute }

// The least time that a driver needs between ending one trip and starting the next.
pub const turnaround = 2 * minute

// Gives a time for each of the duty's calls. One that the bus has passed, or that a turn cuts out,
// just repeats the time before it, starting from `now`.
pub fn times(duty: Duty, report: Report, now: Time) -> List<Int> {
  claim result.size == duty.calls.size
  claim every time in result { time >= now }

  // Times never run backward, within a trip or from one trip to the next.
  claim every later in 0..result.size {
    every earlier in 0..later { result[earlier] <= result[later] }
  }

  // No trip is predicted to start early, or before the driver has had time to turn round.
  claim every at in report.next..result.size {
    if (duty.starts_trip(at) or report.resumes_at(at)) and not report.cuts_out(at) {
      result[at] >= duty.calls[at].time
        and (at == report.next
          or result[at] == max(duty.calls[at].time, result[at - 1] + turnaround))
    }
  }

  var expected = List<Int>(), time: Int = now, delay: Int = report.delay
  for at, call in duty.calls {
    if at >= report.next and not report.cuts_out(at) {
      is_next = at == report.next

      // Whatever delay it reports, a bus that hadn't left a call on time is at least that late.
      if is_next { delay = max(delay, report.sent - call.time) }

      // A layover absorbs what it can of the delay, and a bus that's early waits for its time.
      if duty.starts_trip(at) or report.resumes_at(at) {
        delay = max(0, if is_next { delay } else { time + turnaround - call.time })
      }

      time = max(time, call.time + delay)
    }

    expected.push(time)
  }

  expected
}
