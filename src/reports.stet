// What a bus says about itself. Each report is complete, and replaces all that earlier ones said.
import ./timetable { Duty, Time, hour }

// Seconds behind the timetable. It's negative for a bus that's running early.
pub type Delay = Int where -48 * hour <= it <= 48 * hour

// An early turnaround. The bus ends one trip at the call `last`, and joins its next trip at the
// same stop, at the call `resume`. It makes none of the calls in between.
pub data Turn { last: Size, resume: Size }

pub data Report {
  bus: Size,
  sent: Time,
  next: Size,  // The first call that it hasn't left. After its last one, this is the duty's size.
  delay: Delay = 0,  // How late it expects to be at that call, or was, if it's now waiting there.
  skips: List<Size> = [],  // Calls that it won't stop for, as on a diversion.
  turn: Turn? = none,
}

pub fn Report.cuts_out(self, call: Size) -> Bool {
  @turn is some(turn) and turn.last < call < turn.resume
}

// Whether the bus only sets down at this call in order to turn, or has turned before it.
pub fn Report.turns_back_by(self, call: Size) -> Bool {
  @turn is some(turn) and turn.last <= call < turn.resume
}

pub fn Report.resumes_at(self, call: Size) -> Bool { @turn is some(turn) and call == turn.resume }

// Whether the bus begins a trip at this call, either from the trip's start or after a turn.
pub fn Report.sets_off_at(self, duty: Duty, call: Size) -> Bool {
  duty.starts_trip(call) or @resumes_at(call)
}

// Which reports have to be believed, written apart from `fits`, which it judges. A report may name
// only calls that the duty has, and a turn has to join one trip to the next at the same stop, with
// the bus on one side of it or the other. No delay is too long to be true.
pub spec fn Report.is_possible(self, duty: Duty) -> Bool {
  calls = duty.calls
  @next <= calls.size
    and (every skipped in @skips { skipped < calls.size })
    and (@turn is not some(turn)
      or (turn.last < turn.resume < calls.size
        and calls[turn.last].trip < calls[turn.resume].trip
        and not (any call in calls { calls[turn.last].trip < call.trip < calls[turn.resume].trip })
        and calls[turn.resume].stop == calls[turn.last].stop
        and (@next <= turn.last or @next >= turn.resume)))
}

// Whether the report describes something that a bus on this duty could do.
pub fn Report.fits(self, duty: Duty) -> Bool {
  claim result == @is_possible(duty)

  calls = duty.calls
  if @next > calls.size or @skips.any(call => call >= calls.size) { return false }
  turn = @turn else return true
  if not (turn.last < turn.resume < calls.size) { return false }

  (ended, joined) = (calls[turn.last], calls[turn.resume])
  ended.trip != joined.trip
    and calls[turn.last..turn.resume].all(
      call => call.trip == ended.trip or call.trip == joined.trip
    )
    and ended.stop == joined.stop
    and not @cuts_out(@next)
}

// Whether it tells of a skip or a turn. This is for claims, which judge `has_skip_or_turn`.
pub spec fn Report.warns(self) -> Bool { @skips.size > 0 or @turn is not none }

fn Report.has_skip_or_turn(self) -> Bool { not @skips.is_empty() or @turn is not none }

// Of two reports sent in the same second, the one from further along is the newer. If they're from
// the same place too, one with a skip or a turn is newer than one with neither.
pub fn Report.is_newer_than(self, other: Report) -> Bool {
  if @sent != other.sent { return @sent > other.sent }
  if @next != other.next { return @next > other.next }
  @has_skip_or_turn() and not other.has_skip_or_turn()
}
