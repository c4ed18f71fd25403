// Marks one side's boards against what the buses really did.
import ./board { Departure }
import ./day { Pickups }
import ./differences { redraw }
import ./sign
import ./timetable { Time, minute }

// "Due" is taken as true if the bus really leaves within this long of it, before or after.
const patience = 2 * minute

pub data Score {
  falsely_due: Set<(Int, Int)> = Set(),  // Each is a bus and its call.
  falsely_due_seconds: Int = 0,
  shown_on_leaving: Int = 0,  // How many departures were on their stop's board as they left.
}

// Whether the bus really picked up for this departure at some time in `from..=until`.
spec fn leaves_within(shown: Departure, pickups: Pickups, from: Int, until: Int) -> Bool {
  pickups.get((shown.bus, shown.call)) is some(time) and from <= time <= until
}

spec fn is_falsely_due(shown: Departure, pickups: Pickups, now: Int) -> Bool {
  shown.is_live
    and shown.time / 60 == now / 60
    and not leaves_within(shown, pickups, now - 120, now + 120)
}

spec fn falsely_lists(board: [Departure], key: (Int, Int), pickups: Pickups, now: Int) -> Bool {
  any shown in board {
    (shown.bus, shown.call) == key and is_falsely_due(shown, pickups, now)
  }
}

// Marks one redraw of every stop's board.
pub fn Score.mark(edit self, boards: [List<Departure>], pickups: Pickups, now: Time) {
  claim @falsely_due_seconds
    == old @falsely_due_seconds
      + 15 * boards.sum(here => here.count(shown => is_falsely_due(shown, pickups, now)))

  claim every key: (Int, Int) {
    @falsely_due.has(key)
      == ((old @falsely_due).has(key)
        or any here in boards { falsely_lists(here, key, pickups, now) })
  }

  // A bus is counted at the last redraw before it leaves.
  claim @shown_on_leaving
    == old @shown_on_leaving
      + boards.sum(here => here.count(shown => leaves_within(shown, pickups, now + 1, now + 15)))

  for stop, shown in boards {
    invariant every key: (Int, Int) {
      @falsely_due.has(key)
        == ((old @falsely_due).has(key)
          or any here in boards[..stop] { falsely_lists(here, key, pickups, now) })
    }

    spec before = @falsely_due
    for at, departure in shown {
      invariant every key: (Int, Int) {
        @falsely_due.has(key) == (before.has(key) or falsely_lists(shown[..at], key, pickups, now))
      }

      left = pickups.get((departure.bus, departure.call))
      if left is some(time) and now < time <= now + redraw { @shown_on_leaving += 1 }

      is_near = left is some(time) and (time - now).abs() <= patience
      if sign.when(departure, now) is :due and not is_near {
        @falsely_due.add((departure.bus, departure.call))
        @falsely_due_seconds += redraw
      }
    }
  }
}
