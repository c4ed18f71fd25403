// Joins the moments at which one stop's two boards differ into stretches of time.
import ./board { Departure }
import ./timetable { Time }

// The boards are redrawn this often, in seconds, so each thing that they show lasts this long.
pub const redraw = 15

pub table Cause | title: Str {
  silent        | "silent bus"
  skipped_stop  | "skipped stop"
  turned_early  | "early turnaround"
  carried_delay | "carried delay"
  early_start   | "early start"
  older_report  | "older report"
}

// What the first disagreement between two boards is about.
pub data Dispute { bus: Size, call: Size, cause: Cause }

// The boards are as they stood at `from`.
pub data Difference {
  dispute: Dispute,
  from: Time,
  until: Time,
  old_board: List<Departure>,
  new_board: List<Departure>,
}

pub fn Difference.seconds(self) -> Int { @until - @from }

pub type History { pub readonly differences: List<Difference> = [] }

pub fn History.new() -> History { History {} }

// Records that the boards drawn at `now` differ. A difference goes on while its dispute is the
// same.
pub fn History.record(
  edit self,
  now: Time,
  dispute: Dispute,
  old_board: [Departure],
  new_board: [Departure],
) {
  require @differences.last() is not some(last) or last.until <= now

  until = now + redraw
  if edit @differences.last() is some(last) and last.until == now and last.dispute == dispute {
    last.until = until
  } else {
    @differences.push(Difference { dispute, from: now, until, old_board, new_board })
  }
}
