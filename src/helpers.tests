// The timetables and the kinds of generated values that several test files use.
import ./reports { Turn }
import ./timetable { Call, Duty, Timetable, minute }

// These three are for the town's timetable, which is in desk/.
pub type AnyBus = Int where 0 <= it <= 7
pub type MinuteOfService = Int where 6 * 60 <= it <= 23 * 60  // Counted from midnight.
pub type MorningCall = Int where 0 <= it <= 14  // One of the first three trips of bus 101 or 102.

// The turn of a bus that turns back at the call `last`. Its next trip makes the same stops in
// reverse, so it leaves out as many calls at the start of that trip as at the end of this one.
pub fn turn_at(last: Size, calls_per_trip: Size) -> Turn {
  next_trip = (last / calls_per_trip + 1) * calls_per_trip
  left_out = next_trip - 1 - last
  Turn { last, resume: next_trip + left_out }
}

expect turn_at(2, calls_per_trip: 4) == Turn { last: 2, resume: 5 }
expect turn_at(8, calls_per_trip: 5) == Turn { last: 8, resume: 11 }

// Three trips between stops 0 and 3, with 5 minutes between stops and 6 at each end.
//
//   call     0   1   2   3  |  4   5   6   7  |  8   9  10  11
//   stop     0   1   2   3  |  3   2   1   0  |  0   1   2   3
//   minute  10  15  20  25  | 31  36  41  46  | 52  57  62  67
pub fn shuttle(bus: Str = "A", minutes_later: Int = 0) -> Duty {
  calls = List.filled_by(12, at => {
    trip = at / 4
    is_outward = trip % 2 == 0
    Call {
      trip,
      stop: if is_outward { at % 4 } else { 3 - at % 4 },
      destination: if is_outward { 3 } else { 0 },
      time: (10 + minutes_later + 21 * trip + 5 * (at % 4)) * minute,
    }
  })

  Duty { bus, route: "9", calls }
}

// Two shuttles, of which the second runs 8 minutes after the first.
pub fn village() -> Timetable {
  Timetable { stops: ["Quay", "Church", "School", "Farm"], duties: [shuttle(), shuttle("B", 8)] }
}
