// Finds why the old desk and the new predictions disagree about one departure.
import ./bus { Bus }
import ./day { Delivery }
import ./forecast
import ./reports { Report }
import ./timetable { Duty, Time }

// If several causes apply, the one with the lowest precedence is given.
pub table Cause | title: Str         | precedence: Int {
  silent        | "silent bus"       | 3
  skipped_stop  | "skipped stop"     | 1
  turned_early  | "early turnaround" | 2
  carried_delay | "carried delay"    | 4
  early_start   | "early start"      | 5
  overdue       | "overdue bus"      | 6
  older_report  | "older report"     | 7
  fast_clock    | "fast clock"       | 0
}

// Whether the old desk, holding this report, would treat the call just as the new board does. That
// desk/ follows this rule is only tested.
spec fn desk_agrees(bus: Bus, held: Report, call: Int, now: Int) -> Bool {
  calls = bus.duty.calls
  if not (held.next <= call < calls.size) { return not bus.is_still_coming(call, now) }
  delay = if calls[call].trip == calls[held.next].trip { Int(held.delay) } else { 0 }
  bus.is_still_coming(call, now)
    and not bus.is_silent(now)
    and bus.goes_to(call) == calls[call].destination
    and bus.expected_time(call, now) == max(now, calls[call].time + delay)
}

// Whether what the printout says for this cause is true of the bus, by its newest report.
spec fn Cause.is_true_of(self, bus: Bus, call: Int, at_desk: Delivery?, now: Int) -> Bool {
  if self is :fast_clock {
    return at_desk is some(held) and held.arrives + 60 < held.report.sent
  }

  heard = bus.newest else return false
  report = heard.report
  if self is :older_report {
    return at_desk is some(held) and not says_the_same(held.report, report)
  }

  if not (report.next <= call < bus.duty.calls.size) { return false }

  match self {
    :skipped_stop => any skipped in report.skips { skipped == call }
    :turned_early => report.turn is some(turn)
      and (turn.last <= call < turn.resume or bus.goes_to(call) != bus.duty.calls[call].destination)
    :silent => bus.is_silent(now)
    :carried_delay =>
      is_late_on_later_trip(bus, call, now) and not follows_overrun_layover(bus.duty, heard, call)
    :early_start => is_later_than_reported(bus, call, now)
      and bus.expected_time(call, now) == max(now, bus.duty.calls[call].time)
      and is_yet_to_start(bus.duty, heard)
    :overdue => (is_later_than_reported(bus, call, now) and was_behind_its_delay(bus.duty, heard))
      or (is_late_on_later_trip(bus, call, now) and follows_overrun_layover(bus.duty, heard, call))
    :older_report | :fast_clock => false
  }
}

// Whether the call is on the bus's present trip, and is expected later than its delay alone says.
spec fn is_later_than_reported(bus: Bus, call: Int, now: Int) -> Bool {
  bus.newest?.report is some(report)
    and bus.duty.calls.get(call) is some(scheduled)
    and bus.duty.calls.get(report.next)?.trip == scheduled.trip
    and bus.expected_time(call, now) > max(now, scheduled.time + report.delay)
}

// Whether the call is on a later trip, and is expected later than the timetable says.
spec fn is_late_on_later_trip(bus: Bus, call: Int, now: Int) -> Bool {
  bus.newest?.report is some(report)
    and bus.duty.calls.get(call) is some(scheduled)
    and bus.duty.calls.get(report.next)?.trip != scheduled.trip
    and bus.expected_time(call, now) > max(now, scheduled.time)
}

// Whether the bus's next call begins a trip, and it reported no later than that was scheduled.
spec fn is_yet_to_start(duty: Duty, heard: Delivery) -> Bool {
  report = heard.report
  duty.calls.get(report.next) is some(next)
    and (duty.calls.get(report.next - 1)?.trip != next.trip or report.turn?.resume == report.next)
    and min(report.sent, heard.arrives) <= next.time
}

// Whether the bus, when it reported, should already have left its next call by its own delay.
spec fn was_behind_its_delay(duty: Duty, heard: Delivery) -> Bool {
  duty.calls.get(heard.report.next) is some(next)
    and min(heard.report.sent, heard.arrives) > next.time + heard.report.delay
}

// Whether the call is on the trip that a waiting bus has stayed too long to start.
spec fn follows_overrun_layover(duty: Duty, heard: Delivery, call: Int) -> Bool {
  forecast.layover_under_way(duty, heard) is some(layover)
    and layover.is_overrun
    and duty.calls.get(layover.start)?.trip == duty.calls.get(call)?.trip
}

// The old desk keeps nothing else of a report.
spec fn says_the_same(one: Report, other: Report) -> Bool {
  one.sent == other.sent and one.next == other.next and one.delay == other.delay
}

// `at_desk` is the report that the old desk holds, and when it arrived. Gives none if the two sides
// ought to agree.
pub fn find(bus: Bus, call: Size, at_desk: Delivery?, now: Time) -> Cause? {
  require call < bus.duty.calls.size, not bus.duty.ends_trip(call)

  // The cause is true, and is the first of those that are.
  claim if result is some(cause) { cause.is_true_of(bus, call, at_desk, now) }
  claim every other: Cause {
    if other.is_true_of(bus, call, at_desk, now) {
      result is some(cause) and cause.precedence <= other.precedence
    }
  }

  // Short of a fast clock, an older report gets the blame only if the newest would have put the
  // desk right, and a new rule only if it wouldn't have.
  claim if bus.newest is some(newest) and result is some(cause) and cause is not :fast_clock {
    (cause is :older_report) == desk_agrees(bus, newest.report, call, now)
  }

  // Whatever its clock says, a bus is called overdue only if it was by the time that we heard.
  claim if result is some(:overdue) {
    bus.newest is some(heard)
      and heard.arrives > bus.duty.calls[heard.report.next].time + heard.report.delay
  }

  // No difference is left without a cause.
  claim if result is none and bus.newest is not none and at_desk is some(held) {
    desk_agrees(bus, held.report, call, now)
  }

  if at_desk is some(last) and last.is_from_the_future() { return :fast_clock }

  newest = try bus.newest
  if new_rule(bus, newest, call, now) is some(cause) { return cause }

  held = try at_desk?.report
  kept = newest.report
  is_newest = (held.sent, held.next, held.delay) == (kept.sent, kept.next, kept.delay)
  if is_newest { none } else { :older_report }
}

// The rule that would set the two sides apart even if both had the newest report. If there are
// several, the first one is given.
fn new_rule(bus: Bus, heard: Delivery, call: Size, now: Time) -> Cause? {
  proved require bus.newest == heard

  calls = bus.duty.calls
  report = heard.report
  if call < report.next { return none }
  if report.skips.has(call) { return :skipped_stop }
  if report.turns_back_by(call) or bus.destination(call) != calls[call].destination {
    return :turned_early
  }

  if not bus.is_live(now) { return :silent }

  time = bus.times(now)[call]
  next = calls[report.next]
  if calls[call].trip > next.trip {
    proof forecast.later_trips_are_never_early(bus.duty, heard, call, now)
    if time <= max(now, calls[call].time) { return none }

    // A bus that's still waiting when it could have left isn't late because of its last trip.
    return if forecast.has_overstayed(bus.duty, heard, call) { :overdue } else { :carried_delay }
  }

  proof forecast.delay_lasts_the_trip(bus.duty, heard, report.next, call, now)
  if time == max(now, calls[call].time + report.delay) { return none }
  is_starting = report.sets_off_at(bus.duty, report.next)
  if is_starting and report.delay < 0 and heard.as_of() <= next.time { return :early_start }
  if heard.as_of() > next.time + report.delay { :overdue } else { none }
}
