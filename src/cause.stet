// Finds why the old desk and the new predictions disagree about one departure.
import ./bus { Bus }
import ./day { Delivery }
import ./forecast
import ./reports { Report }
import ./timetable { Time }

// If several causes apply, the one with the lowest precedence is given.
pub table Cause | title: Str         | precedence: Int {
  silent        | "silent bus"       | 3
  skipped_stop  | "skipped stop"     | 1
  turned_early  | "early turnaround" | 2
  carried_delay | "carried delay"    | 4
  early_start   | "early start"      | 5
  overdue       | "overdue bus"      | 6
  older_report  | "older report"     | 7
  fast_clock    | "fast clock"       | 0
}

// Whether the old desk, holding this report, would treat the call just as the new board does. That
// desk/ follows this rule is only tested.
spec fn desk_agrees(bus: Bus, held: Report, call: Int, now: Int) -> Bool {
  calls = bus.duty.calls
  if not (held.next <= call < calls.size) { return not bus.is_still_coming(call, now) }
  delay = if calls[call].trip == calls[held.next].trip { Int(held.delay) } else { 0 }
  bus.is_still_coming(call, now)
    and not bus.is_silent(now)
    and bus.goes_to(call) == calls[call].destination
    and bus.expected_time(call, now) == max(now, calls[call].time + delay)
}

// Whether what the printout says for this cause is true of the bus, by its newest report.
spec fn Cause.is_true_of(self, bus: Bus, call: Int, at_desk: Delivery?, now: Int) -> Bool {
  if self is :fast_clock {
    return at_desk is some(held) and held.arrives + 60 < held.report.sent
  }

  calls = bus.duty.calls
  Delivery { arrives, report } = bus.newest else return false
  if self is :older_report {
    return at_desk is some(held) and not says_the_same(held.report, report)
  }

  if not (report.next <= call < calls.size) { return false }

  next = calls[report.next]
  is_this_trip = calls[call].trip == next.trip
  time = bus.expected_time(call, now)
  not_left_by = min(report.sent, arrives)
  is_put_back = is_this_trip and time > max(now, calls[call].time + report.delay)
  is_late_later = not is_this_trip and time > max(now, calls[call].time)

  // Whether the bus was still waiting to start this call's trip after it could have left.
  start = if report.turn is some(turn) and turn.last == report.next {
    Int(turn.resume)
  } else {
    report.next + 1
  }

  has_overstayed = calls.get(start) is some(first)
    and first.trip == calls[call].trip
    and not_left_by > first.time
    and not_left_by > next.time + report.delay + 120

  match self {
    :skipped_stop => any skipped in report.skips { skipped == call }
    :turned_early => report.turn is some(turn)
      and (turn.last <= call < turn.resume or bus.goes_to(call) != calls[call].destination)
    :silent => bus.is_silent(now)
    :carried_delay => is_late_later and not has_overstayed
    :early_start => is_put_back
      and time == max(now, calls[call].time)
      and not_left_by <= next.time
      and (report.next == 0
        or calls[report.next - 1].trip != next.trip
        or report.turn?.resume == report.next)
    :overdue =>
      (is_put_back and not_left_by > next.time + report.delay) or (is_late_later and has_overstayed)
    :older_report | :fast_clock => false
  }
}

// The old desk keeps nothing else of a report.
spec fn says_the_same(one: Report, other: Report) -> Bool {
  one.sent == other.sent and one.next == other.next and one.delay == other.delay
}

// `at_desk` is the report that the old desk holds, and when it arrived. Gives none if the two sides
// ought to agree.
pub fn find(bus: Bus, call: Size, at_desk: Delivery?, now: Time) -> Cause? {
  require call < bus.duty.calls.size, not bus.duty.ends_trip(call)

  // The cause is true, and is the first of those that are.
  claim if result is some(cause) { cause.is_true_of(bus, call, at_desk, now) }
  claim every other: Cause {
    if other.is_true_of(bus, call, at_desk, now) {
      result is some(cause) and cause.precedence <= other.precedence
    }
  }

  // Short of a fast clock, an older report gets the blame only if the newest would have put the
  // desk right, and a new rule only if it wouldn't have.
  claim if bus.newest is some(newest) and result is some(cause) and cause is not :fast_clock {
    (cause is :older_report) == desk_agrees(bus, newest.report, call, now)
  }

  // Whatever its clock says, a bus is called overdue only if it was by the time that we heard.
  claim if result is some(:overdue) {
    bus.newest is some(heard)
      and heard.arrives > bus.duty.calls[heard.report.next].time + heard.report.delay
  }

  // No difference is left without a cause.
  claim if result is none and bus.newest is not none and at_desk is some(held) {
    desk_agrees(bus, held.report, call, now)
  }

  if at_desk is some(last) and last.is_from_the_future() { return :fast_clock }

  newest = try bus.newest
  if new_rule(bus, newest, call, now) is some(cause) { return cause }

  held = try at_desk?.report
  kept = newest.report
  is_newest = (held.sent, held.next, held.delay) == (kept.sent, kept.next, kept.delay)
  if is_newest { none } else { :older_report }
}

// The rule that would set the two sides apart even if both had the newest report. If there are
// several, the first one is given.
fn new_rule(bus: Bus, heard: Delivery, call: Size, now: Time) -> Cause? {
  proved require bus.newest == heard

  calls = bus.duty.calls
  report = heard.report
  if call < report.next { return none }
  if report.skips.has(call) { return :skipped_stop }
  if report.turns_back_by(call) or bus.destination(call) != calls[call].destination {
    return :turned_early
  }

  if not bus.is_live(now) { return :silent }

  time = bus.times(now)[call]
  next = calls[report.next]
  if calls[call].trip > next.trip {
    proof forecast.later_trips_are_never_early(bus.duty, heard, call, now)
    if time <= max(now, calls[call].time) { return none }

    // A bus that's still waiting when it could have left isn't late because of its last trip.
    has_overstayed = forecast.wait(bus.duty, heard) is some(waiting)
      and calls[waiting.start].trip == calls[call].trip
      and heard.as_of() > max(calls[waiting.start].time, waiting.rested)
    return if has_overstayed { :overdue } else { :carried_delay }
  }

  proof forecast.delay_lasts_the_trip(bus.duty, heard, report.next, call, now)
  if time == max(now, calls[call].time + report.delay) { return none }
  is_starting = bus.duty.starts_trip(report.next) or report.resumes_at(report.next)
  if is_starting and report.delay < 0 and heard.as_of() <= next.time { return :early_start }
  if heard.as_of() > next.time + report.delay { :overdue } else { none }
}
