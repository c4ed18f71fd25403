// What a day's log shows of what the buses really did. Neither board is told.
import ./day { Day }
import ./timetable { CallId, Duty, Time, Timetable }

// A log may start late, stop early or be cut short, so a missing pickup needn't mean that there was
// none.
pub type Outcome = left(Time) | never_picked_up | unknown

// The outcome of every call, by the bus and then the call.
pub type Outcomes = List<List<Outcome>>

// Whether the log has word of the bus from both before this call and after it. A report that it's
// done is word from after, but only if its pickups go on into its last trip.
spec fn spans(day: Day, duty: Duty, id: CallId) -> Bool {
  CallId { bus, call } = id
  calls = duty.calls
  is_done = any heard in day.deliveries {
    heard.report.bus == bus and heard.report.next == calls.size
  }

  (any earlier in 0..call { day.pickups.has(CallId { bus, call: earlier }) })
    and any other in 0..calls.size {
      day.pickups.has(CallId { bus, call: other })
        and (other > call or (is_done and calls[other].trip == calls[calls.size - 1].trip))
    }
}

spec fn Outcome.is_shown_by(self, day: Day, duty: Duty, id: CallId) -> Bool {
  match self {
    :left(time) => day.pickups.get(id) == time
    :never_picked_up => not day.pickups.has(id) and spans(day, duty, id)
    :unknown => not day.pickups.has(id) and not spans(day, duty, id)
  }
}

fn of_bus(day: Day, bus: Size, duty: Duty) -> List<Outcome> {
  claim result.size == duty.calls.size
  claim every call, outcome in result { outcome.is_shown_by(day, duty, CallId { bus, call }) }

  calls = duty.calls
  left = List.filled_by(calls.size, call => day.left(bus, call))
  first = left.find_where(time => time is not none)
  last = left.find_last_where(time => time is not none)
  is_complete = last is some(call)
    and calls[call].trip == calls[calls.size - 1].trip
    and day.deliveries.any(heard => heard.report.bus == bus and heard.report.next == calls.size)

  List.filled_by(calls.size, call => {
    if left[call] is some(time) { return Outcome.left(time) }
    is_spanned =
      first is some(from) and last is some(to) and from < call and (call < to or is_complete)
    if is_spanned { Outcome.never_picked_up } else { Outcome.unknown }
  })
}

// Gives none if the log has no pickups, since it needn't say what really happened.
pub fn find_outcomes(town: Timetable, day: Day) -> Outcomes? {
  claim (result is none) == day.pickups.is_empty()
  claim if result is some(found) {
    found.size == town.duties.size and every bus, duty in town.duties {
      found[bus].size == duty.calls.size and every call, outcome in found[bus] {
        outcome.is_shown_by(day, duty, CallId { bus, call })
      }
    }
  }

  if day.pickups.is_empty() { return none }
  List.filled_by(town.duties.size, bus => of_bus(day, bus, town.duties[bus]))
}
