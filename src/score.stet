// Marks one side's boards against what the buses really did.
import ./board { Departure }
import ./day { Day }
import ./differences { redraw }
import ./outcomes { Outcome, Outcomes }
import ./sign
import ./timetable { CallId, Time, minute }

// "Due" is taken as true if the bus really leaves within this long of it, before or after.
const patience = 2 * minute

pub data Score {
  falsely_due: Set<CallId> = Set(),
  falsely_due_seconds: Int = 0,
  due_unknown: Set<CallId> = Set(),  // These were Due, and the log can't tell if they came.
  pickups: Int = 0,                  // How many departures a board could have listed as they left.
  shown_on_leaving: Int = 0,         // How many of those it did.
}

pub fn Score.new(day: Day) -> Score { Score { pickups: day.pickups_while_open() } }

// How many buses left while they weren't on their stop's board.
pub fn Score.missed(self) -> Int { @pickups - @shown_on_leaving }

fn Score.mark_line(edit self, shown: Departure, outcomes: Outcomes, now: Time) {
  outcome = outcomes[shown.id.bus][shown.id.call]
  if outcome is :left(time) and now < time <= now + redraw { @shown_on_leaving += 1 }
  if sign.when(shown, now) is not :due { return }

  match outcome {
    :left(time) if (time - now).abs() <= patience => {}
    :left(_) | :never_picked_up => {
      @falsely_due.add(shown.id)
      @falsely_due_seconds += redraw
    }
    :unknown => @due_unknown.add(shown.id)
  }
}

// Marks one redraw of every stop's board.
pub fn Score.mark(edit self, boards: [List<Departure>], outcomes: Outcomes, now: Time) {
  claim @is_after_marking(boards, old self, outcomes, now)

  for stop, here in boards {
    invariant @is_after_marking(boards[..stop], old self, outcomes, now)

    spec before = self
    for line, shown in here {
      invariant @is_after_marking([here[..line]], before, outcomes, now)

      @mark_line(shown, outcomes, now)
    }
  }
}

// The rest is for the claims above. A Score has a set of calls for each of these faults.
type Fault = falsely_due | due_unknown

spec fn Score.has(self, fault: Fault, id: CallId) -> Bool {
  match fault {
    :falsely_due => @falsely_due.has(id)
    :due_unknown => @due_unknown.has(id)
  }
}

spec fn outcome_of(shown: Departure, outcomes: Outcomes) -> Outcome? {
  (try outcomes.get(shown.id.bus)).get(shown.id.call)
}

// Whether the bus really picked up for this departure at some time in `from..=until`.
spec fn leaves_within(shown: Departure, outcomes: Outcomes, from: Int, until: Int) -> Bool {
  outcome_of(shown, outcomes) is some(:left(time)) and from <= time <= until
}

// Gives none unless the departure is shown as Due, and the log doesn't bear that out.
spec fn fault_of(shown: Departure, outcomes: Outcomes, now: Int) -> Fault? {
  is_due = shown.is_live and shown.time / 60 == now / 60
  if not is_due or leaves_within(shown, outcomes, now - 120, now + 120) { return none }
  if outcome_of(shown, outcomes) is some(:unknown) { :due_unknown } else { :falsely_due }
}

// Whether this score is exactly the one `before`, with the marks for these boards added.
spec fn Score.is_after_marking(
  self,
  boards: [List<Departure>],
  before: Score,
  outcomes: Outcomes,
  now: Int,
) -> Bool {
  false_lines =
    boards.sum(here => here.count(shown => fault_of(shown, outcomes, now) == :falsely_due))

  // A bus is counted at the last redraw before it leaves.
  leaving =
    boards.sum(here => here.count(shown => leaves_within(shown, outcomes, now + 1, now + 15)))

  @falsely_due_seconds == before.falsely_due_seconds + 15 * false_lines
    and @shown_on_leaving == before.shown_on_leaving + leaving
    and @pickups == before.pickups
    and every fault: Fault {
      every id: CallId {
        @has(fault, id)
          == (before.has(fault, id) or any here in boards {
            any shown in here { shown.id == id and fault_of(shown, outcomes, now) == fault }
          })
      }
    }
}
