// Finds why the old desk and the new predictions disagree about one departure.
import ./bus { Bus }
import ./reports { Report }
import ./timetable { Time }

pub table Cause | title: Str {
  silent        | "silent bus"
  skipped_stop  | "skipped stop"
  turned_early  | "early turnaround"
  carried_delay | "carried delay"
  early_start   | "early start"
  overdue       | "overdue bus"
  older_report  | "older report"
}

// `at_desk` is the report that the old desk holds. Gives none if the two sides ought to agree.
pub fn find(bus: Bus, call: Size, at_desk: Report?, now: Time) -> Cause? {
  require call < bus.duty.calls.size

  newest = try bus.newest
  if new_rule(bus, newest, call, now) is some(cause) { return cause }

  held = try at_desk
  is_newest = (held.sent, held.next, held.delay) == (newest.sent, newest.next, newest.delay)
  if is_newest { none } else { :older_report }
}

// The rule that would set the two sides apart even if both had the newest report. If there are
// several, the first one is given.
fn new_rule(bus: Bus, report: Report, call: Size, now: Time) -> Cause? {
  calls = bus.duty.calls
  if call < report.next { return none }
  if report.skips.has(call) { return :skipped_stop }
  if report.turns_back_by(call) or bus.destination(call) != calls[call].destination {
    return :turned_early
  }

  if not bus.is_live(now) { return :silent }

  time = bus.times(now)[call]
  next = calls[report.next]
  if calls[call].trip > next.trip {
    return if time > max(now, calls[call].time) { :carried_delay } else { none }
  }

  if time == max(now, calls[call].time + report.delay) { return none }
  is_starting = bus.duty.starts_trip(report.next) or report.resumes_at(report.next)
  if is_starting and report.delay < 0 and report.sent <= next.time { return :early_start }
  if report.sent > next.time + report.delay { :overdue } else { none }
}
