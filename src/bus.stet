// What the new board knows of one bus: its duty, and its newest report.
import ./reports { Report }
import ./timetable { Duty, Time }

pub type Bus { pub readonly duty: Duty, pub readonly newest: Report? = none }

pub type Receipt = kept | outdated | from_the_future | impossible

pub fn Bus.new(take duty: Duty) -> Bus { Bus { duty } }

// This is the only way that a Bus changes.
pub fn Bus.receive(edit self, report: Report, now: Time) -> Receipt {
  // A report from a clock that's fast would shut out the true ones, and keep a silent bus live.
  if report.sent > now { return :from_the_future }
  if not report.fits(@duty) { return :impossible }
  if @newest is some(held) and not report.is_newer_than(held) { return :outdated }

  @newest = report
  :kept
}
