// Joins the moments at which one stop's two boards differ into stretches of time.
import ./board { Departure }
import ./cause { Cause }
import ./timetable { CallId, Time, minute }

// The boards are redrawn this often, in seconds, so each thing that they show lasts this long.
pub const redraw = 15

// The departure that gets the blame when two boards differ, and why.
pub data Dispute { about: CallId, cause: Cause }

// A stop's two boards, as they were drawn at one moment.
pub data Snapshot { at: Time, old_board: List<Departure>, new_board: List<Departure> }

// A delay often begins as one minute and grows, so `widest` has the boards from the first moment at
// which they were furthest apart.
pub data Difference { dispute: Dispute, from: Time, until: Time, widest: Snapshot }

pub fn Difference.seconds(self) -> Int { @until - @from }

// How many minutes apart the boards are over the disputed departure. A board that doesn't list it
// is judged by what it has on that line, and the gap is 0 if it stops short of that.
fn Snapshot.gap(self, dispute: Dispute) -> Int {
  // If both boards list it, on whichever lines, that's the gap between its own two times.
  claim if board.has_no_repeats(@old_board) and board.has_no_repeats(@new_board) {
    every by_old in @old_board {
      every by_new in @new_board {
        if by_old.id == dispute.about and by_new.id == dispute.about {
          result == (by_old.time / 60 - by_new.time / 60).abs()
        }
      }
    }
  }

  old_line = @old_board.find_where(shown => shown.id == dispute.about)
  new_line = @new_board.find_where(shown => shown.id == dispute.about)
  line = old_line else new_line else return 0
  by_old = @old_board.get(line) else return 0
  by_new = @new_board.get(new_line else line) else return 0
  (by_old.time / minute - by_new.time / minute).abs()
}

pub type History { pub readonly differences: List<Difference> = [] }
  // Differences are in order, and no moment is in two of them.
  claim every one in @differences { one.from < one.until }
  claim every at in 1..@differences.size { @differences[at - 1].until <= @differences[at].from }

pub spec fn History.covers(self, moment: Int) -> Bool {
  any one in @differences { one.from <= moment < one.until }
}

spec fn total_seconds(differences: [Difference]) -> Int {
  differences.sum(one => one.until - one.from)
}

pub fn History.new() -> History {
  claim result.differences.is_empty()

  History {}
}

// The difference that was going on at this moment.
pub fn History.at(self, moment: Time) -> Difference? {
  claim (result is not none) == @covers(moment)
  claim if result is some(one) { @differences.has(one) and one.from <= moment < one.until }

  @differences.first_where(one => one.from <= moment < one.until)
}

// Records a redraw at which the boards differed.
pub fn History.record(edit self, dispute: Dispute, take seen: Snapshot) {
  require @differences.last() is not some(last) or last.until <= seen.at

  claim total_seconds(@differences) == total_seconds(old @differences) + redraw
  claim every moment: Int {
    @covers(moment) == ((old self).covers(moment) or old seen.at <= moment < old seen.at + 15)
  }

  claim @differences.last() is some(last)
    and last.dispute == dispute
    and last.from <= old seen.at
    and last.until == old seen.at + redraw

  // The last difference goes on exactly when it reaches this redraw and has the same dispute. It
  // keeps its boards unless these are further apart. No earlier difference changes.
  claim if @differences.last() is some(last) {
    if (old @differences).last() is some(before)
        and before.until == old seen.at
        and before.dispute == dispute {
      is_wider = (old seen).gap(dispute) > before.widest.gap(dispute)
      @differences[..@differences.size - 1] + [before] == old @differences
        and last.from == before.from
        and last.widest == if is_wider { old seen } else { before.widest }
    } else {
      @differences == old @differences + [last]
        and last.from == old seen.at
        and last.widest == old seen
    }
  }

  until = seen.at + redraw
  if edit @differences.last() is some(last) and last.until == seen.at and last.dispute == dispute {
    last.until = until
    if seen.gap(dispute) > last.widest.gap(dispute) { last.widest = seen }
  } else {
    @differences.push(Difference { dispute, from: seen.at, until, widest: seen })
  }
}
