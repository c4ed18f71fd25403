// What a waiting passenger sees of a board. Two boards differ only if they read differently here.
import ./board { Departure }
import ./timetable { Time, Timetable, minute }

// A live bus counts down in whole minutes. Any other has its scheduled minute of the day, so a sign
// never counts down to a bus that it knows nothing about.
pub type When = due | minutes_away(Int) | scheduled(Int)

pub data Line { route: Text, destination: Text, when: When }

// A countdown is the difference between two clock minutes, so both signs tick at the same moment.
pub fn when(departure: Departure, now: Time) -> When {
  claim (result is :scheduled(_)) == not departure.is_live
  claim match result {
    :due => departure.time / 60 == now / 60
    :minutes_away(count) => count != 0 and now / 60 + count == departure.time / 60
    :scheduled(at) => at == departure.time / 60
  }

  if not departure.is_live { return :scheduled(departure.time / minute) }
  away = departure.time / minute - now / minute
  if away == 0 { :due } else { :minutes_away(away) }
}

pub fn line(town: Timetable, departure: Departure, now: Time) -> Line {
  Line {
    route: town.duties[departure.id.bus].route,
    destination: town.stops[departure.destination],
    when: when(departure, now),
  }
}

pub fn lines(town: Timetable, board: [Departure], now: Time) -> List<Line> {
  board.map(departure => line(town, departure, now))
}

// Whether a passenger couldn't tell two lines apart. It's written without `line`, which it judges.
spec fn read_alike(town: Timetable, one: Departure, other: Departure) -> Bool {
  town.duties.get(one.id.bus)?.route == town.duties.get(other.id.bus)?.route
    and town.stops.get(one.destination) == town.stops.get(other.destination)
    and one.is_live == other.is_live
    and one.time / 60 == other.time / 60
}

pub spec fn look_alike(town: Timetable, first: [Departure], second: [Departure]) -> Bool {
  first.size == second.size and every at, one in first { read_alike(town, one, second[at]) }
}

// Whether the board leaves this departure out, or says something else about it.
spec fn contradicts(town: Timetable, board: [Departure], shown: Departure) -> Bool {
  every other in board { other.id != shown.id or not read_alike(town, shown, other) }
}

// Whether one of the two boards has this departure, and the other contradicts it.
spec fn is_contested(
  town: Timetable,
  first: [Departure],
  second: [Departure],
  shown: Departure,
) -> Bool {
  (first.has(shown) and contradicts(town, second, shown))
    or (second.has(shown) and contradicts(town, first, shown))
}

// Whether the board has this departure too, and it reads the same there.
fn confirms(town: Timetable, board: [Departure], shown: Departure, now: Time) -> Bool {
  board.any(other => other.id == shown.id and line(town, other, now) == line(town, shown, now))
}

// The departure that gets the blame, or none if the boards read the same.
pub fn disputed(town: Timetable, first: [Departure], second: [Departure], now: Time) -> Departure? {
  claim (result is none) == (lines(town, first, now) == lines(town, second, now))
  claim (result is none) == look_alike(town, first, second)
  claim if result is some(departure) { first.has(departure) or second.has(departure) }

  // If a passenger could see that the boards disagree about any departure, the soonest such one
  // gets the blame, and not a bus that has only moved by seconds.
  claim every other: Departure {
    if result is some(blamed) and is_contested(town, first, second, other) {
      is_contested(town, first, second, blamed) and not other.is_ahead_of(blamed.time, blamed.id)
    }
  }

  if lines(town, first, now) == lines(town, second, now) { return none }

  // A later departure may be missing from a board only because a sooner one has pushed it off.
  contested = first.filter(shown => not confirms(town, second, shown, now))
    + second.filter(shown => not confirms(town, first, shown, now))
  if contested.min_by(shown => shown.rank()) is some(soonest) { return soonest }

  // Only the order differs. The later of two has just been pushed down by the sooner.
  for at, one in first {
    other = second[at]
    if one.id != other.id {
      return if one.rank() <= other.rank() { one } else { other }
    }
  }

  panic("a board lists no departure twice")
}
