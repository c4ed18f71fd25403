// Marks one side's boards against what the buses really did.
import ./board { Departure }
import ./differences { redraw }
import ./journey { Journey }
import ./sign
import ./timetable { Time, minute }

// "Due" is taken as true if the bus really leaves within this long of it, before or after.
const patience = 2 * minute

pub data Score {
  falsely_due: Set<(Int, Int)> = Set(),  // Each is a bus and its call.
  falsely_due_seconds: Int = 0,
  shown_on_leaving: Int = 0,  // How many departures were on their stop's board as they left.
}

// Marks one redraw of every stop's board.
pub fn Score.mark(edit self, boards: [List<Departure>], journeys: [Journey], now: Time) {
  for shown in boards {
    for departure in shown {
      left = journeys[departure.bus].left(departure.call)
      if left is some(time) and now < time <= now + redraw { @shown_on_leaving += 1 }

      is_near = left is some(time) and (time - now).abs() <= patience
      if sign.when(departure, now) is :due and not is_near {
        @falsely_due.add((departure.bus, departure.call))
        @falsely_due_seconds += redraw
      }
    }
  }
}
