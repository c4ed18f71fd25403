// Marks a board that has just one live departure, drawn this many seconds after the bus really
// left.
fn marked(seconds_after: Int, minutes_away: Int = 0) -> Score {
  var score = Score {}
  now = 10 * minute + seconds_after
  time = now + minutes_away * minute
  shown = Departure { id: CallId { bus: 0, call: 0 }, stop: 0, destination: 3, time, is_live: true }
  score.mark([[shown]], [[:left(10 * minute)]], now)
  score
}

test "Due is false if the bus is over two minutes off, or left over two minutes ago" {
  expect marked(each(-120, 120)) == Score {}
  expect marked(each(-121, 121))
    == Score { falsely_due: Set.of([CallId { bus: 0, call: 0 }]), falsely_due_seconds: 15 }
  expect marked(-121, minutes_away: 1) == Score {}
}

test "a bus counts as shown on leaving at just one redraw" {
  expect [-16, -15, -1, 0].map(seconds => marked(seconds).shown_on_leaving) == [0, 1, 1, 0]
}

test "with no pickup, Due is false if there never was one, and else is counted apart, once" {
  due = Departure {
    id: CallId { bus: 0, call: 0 },
    stop: 0,
    destination: 3,
    time: minute,
    is_live: true,
  }

  board: List<Departure> = [
    due,
    Departure { ..due, id: CallId { bus: 0, call: 1 } },
    Departure { ..due, id: CallId { bus: 0, call: 2 }, time: 2 * minute },
  ]

  var score = Score {}
  for now in [minute, minute + redraw] {
    score.mark([board], [[:never_picked_up, :unknown, :unknown]], now)
  }

  expect score == Score {
    falsely_due: Set.of([CallId { bus: 0, call: 0 }]),
    falsely_due_seconds: 30,
    due_unknown: Set.of([CallId { bus: 0, call: 1 }]),
  }
}
