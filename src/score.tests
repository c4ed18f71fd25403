// Marks a board that has just one live departure, drawn this many seconds after the bus really
// left.
fn marked(seconds_after: Int, minutes_away: Int = 0) -> Score {
  var pickups = Pickups(), score = Score {}
  pickups[(0, 0)] = 10 * minute
  now = 10 * minute + seconds_after
  time = now + minutes_away * minute
  shown = Departure { bus: 0, call: 0, stop: 0, destination: 3, time, is_live: true }
  score.mark([[shown]], pickups, now)
  score
}

test "Due is false if the bus is over two minutes off, or left over two minutes ago" {
  expect marked(each(-120, 120)) == Score {}
  expect marked(each(-121, 121)) == Score { falsely_due: Set.of([(0, 0)]), falsely_due_seconds: 15 }
  expect marked(-121, minutes_away: 1) == Score {}
}

test "a bus counts as shown on leaving at just one redraw" {
  expect [-16, -15, -1, 0].map(seconds => marked(seconds).shown_on_leaving) == [0, 1, 1, 0]
}
