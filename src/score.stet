// Marks one side's boards against what the buses really did.
import ./board { Departure }
import ./differences { redraw }
import ./outcomes { Outcome, Outcomes }
import ./sign
import ./timetable { CallId, Time, minute }

// "Due" is taken as true if the bus really leaves within this long of it, before or after.
const patience = 2 * minute

pub data Score {
  falsely_due: Set<CallId> = Set(),
  falsely_due_seconds: Int = 0,
  shown_on_leaving: Int = 0,         // How many departures were on their stop's board as they left.
  due_unknown: Set<CallId> = Set(),  // These were Due, and the log can't tell if they came.
}

spec fn outcome_of(shown: Departure, outcomes: Outcomes) -> Outcome? {
  (try outcomes.get(shown.id.bus)).get(shown.id.call)
}

// Whether the bus really picked up for this departure at some time in `from..=until`.
spec fn leaves_within(shown: Departure, outcomes: Outcomes, from: Int, until: Int) -> Bool {
  outcome_of(shown, outcomes) is some(:left(time)) and from <= time <= until
}

spec fn is_due(shown: Departure, now: Int) -> Bool { shown.is_live and shown.time / 60 == now / 60 }

spec fn is_falsely_due(shown: Departure, outcomes: Outcomes, now: Int) -> Bool {
  is_due(shown, now)
    and outcome_of(shown, outcomes) is not some(:unknown)
    and not leaves_within(shown, outcomes, now - 120, now + 120)
}

spec fn falsely_lists(board: [Departure], id: CallId, outcomes: Outcomes, now: Int) -> Bool {
  any shown in board { shown.id == id and is_falsely_due(shown, outcomes, now) }
}

spec fn lists_unknown(board: [Departure], id: CallId, outcomes: Outcomes, now: Int) -> Bool {
  any shown in board {
    shown.id == id and is_due(shown, now) and outcome_of(shown, outcomes) is some(:unknown)
  }
}

// Marks one redraw of every stop's board.
pub fn Score.mark(edit self, boards: [List<Departure>], outcomes: Outcomes, now: Time) {
  claim @falsely_due_seconds
    == old @falsely_due_seconds
      + 15 * boards.sum(here => here.count(shown => is_falsely_due(shown, outcomes, now)))

  claim every id: CallId {
    @falsely_due.has(id)
      == ((old @falsely_due).has(id)
        or any here in boards { falsely_lists(here, id, outcomes, now) })
  }

  claim every id: CallId {
    @due_unknown.has(id)
      == ((old @due_unknown).has(id)
        or any here in boards { lists_unknown(here, id, outcomes, now) })
  }

  // A bus is counted at the last redraw before it leaves.
  claim @shown_on_leaving
    == old @shown_on_leaving
      + boards.sum(here => here.count(shown => leaves_within(shown, outcomes, now + 1, now + 15)))

  for stop, shown in boards {
    invariant every id: CallId {
      @falsely_due.has(id)
        == ((old @falsely_due).has(id)
          or any here in boards[..stop] { falsely_lists(here, id, outcomes, now) })
    }

    invariant every id: CallId {
      @due_unknown.has(id)
        == ((old @due_unknown).has(id)
          or any here in boards[..stop] { lists_unknown(here, id, outcomes, now) })
    }

    spec before = self
    for at, departure in shown {
      invariant every id: CallId {
        @falsely_due.has(id)
          == (before.falsely_due.has(id) or falsely_lists(shown[..at], id, outcomes, now))
      }

      invariant every id: CallId {
        @due_unknown.has(id)
          == (before.due_unknown.has(id) or lists_unknown(shown[..at], id, outcomes, now))
      }

      outcome = outcomes[departure.id.bus][departure.id.call]
      if outcome is :left(time) and now < time <= now + redraw { @shown_on_leaving += 1 }
      if sign.when(departure, now) is not :due { continue }

      match outcome {
        :left(time) if (time - now).abs() <= patience => {}
        :left(_) | :never_picked_up => {
          @falsely_due.add(departure.id)
          @falsely_due_seconds += redraw
        }
        :unknown => @due_unknown.add(departure.id)
      }
    }
  }
}
