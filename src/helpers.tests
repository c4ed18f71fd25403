import ./timetable { Call, Duty, Timetable, minute }

// Three trips between stops 0 and 3, with 5 minutes between stops and 6 at each end.
//
//   call     0   1   2   3  |  4   5   6   7  |  8   9  10  11
//   stop     0   1   2   3  |  3   2   1   0  |  0   1   2   3
//   minute  10  15  20  25  | 31  36  41  46  | 52  57  62  67
pub fn shuttle(bus: Str = "A", minutes_later: Int = 0) -> Duty {
  calls = List.filled_by(12, at => {
    trip = at / 4
    is_outward = trip % 2 == 0
    Call {
      trip,
      stop: if is_outward { at % 4 } else { 3 - at % 4 },
      destination: if is_outward { 3 } else { 0 },
      time: (10 + minutes_later + 21 * trip + 5 * (at % 4)) * minute,
    }
  })

  Duty { bus, route: "9", calls }
}

// Two shuttles, of which the second runs 8 minutes after the first.
pub fn village() -> Timetable {
  Timetable { stops: ["Quay", "Church", "School", "Farm"], duties: [shuttle(), shuttle("B", 8)] }
}
