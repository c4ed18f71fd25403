// A stop's board. The old desk and the new predictions both fill one in.
import ./timetable { CallId }

// How many departures a board has room for.
pub const lines = 3

pub data Departure {
  id: CallId,
  stop: Size,
  destination: Size,
  time: Int,
  is_live: Bool,  // If it isn't live, the time is the scheduled one.
}

// A board lists the soonest departure first. The old desk breaks ties in the same way.
pub fn Departure.rank(self) -> (Int, Int, Int) { (@time, @id.bus, @id.call) }

// Whether this is listed ahead of that call would be, at that time. It judges `rank`.
pub spec fn Departure.is_ahead_of(self, time: Int, id: CallId) -> Bool {
  @time < time
    or (@time == time and (@id.bus < id.bus or (@id.bus == id.bus and @id.call < id.call)))
}

pub spec fn has_no_repeats(departures: [Departure]) -> Bool {
  departures.all_distinct(departure => departure.id)
}

// The stop's next few departures.
pub fn at_stop(departures: [Departure], stop: Size) -> List<Departure> {
  claim result.size <= lines
  claim every shown in result { shown.stop == stop and departures.has(shown) }
  claim every at in 1..result.size { result[at - 1].time <= result[at].time }
  claim if has_no_repeats(departures) {
    every later, below in result {
      every above in result[..later] { above.is_ahead_of(below.time, below.id) }
    }
  }

  // A departure is left off only if the board is full of others that come before it.
  claim every departure in departures {
    if departure.stop == stop and not result.has(departure) {
      result.size == lines
        and every shown in result { not departure.is_ahead_of(shown.time, shown.id) }
    }
  }

  var board = departures.filter(departure => departure.stop == stop)
  board.sort_by(departure => departure.rank())
  board.truncate(lines)
  board
}
