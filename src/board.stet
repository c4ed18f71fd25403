// A stop's board. The old desk and the new predictions both fill one in.

// How many departures a board has room for.
pub const lines = 3

pub data Departure {
  bus: Size,
  call: Size,
  stop: Size,
  destination: Size,
  time: Int,
  is_live: Bool,  // If it isn't live, the time is the scheduled one.
}

// A board lists the soonest departure first. The old desk breaks ties in the same way.
pub fn Departure.rank(self) -> (Int, Int, Int) { (@time, @bus, @call) }

// The stop's next few departures.
pub fn at_stop(departures: [Departure], stop: Size) -> List<Departure> {
  var board = departures.filter(departure => departure.stop == stop)
  board.sort_by(departure => departure.rank())
  board.truncate(lines)
  board
}
