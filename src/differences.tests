const one = Dispute { about: CallId { bus: 0, call: 1 }, cause: :silent }
const another = Dispute { about: CallId { bus: 0, call: 1 }, cause: :skipped_stop }

// Each item is one redraw's dispute, if it had any.
fn stretches(redraws: [Dispute?]) -> List<(Int, Int)> {
  var history = History.new()
  for at, seen in redraws {
    if seen is some(dispute) {
      history.record(dispute, Snapshot { at: at * redraw, old_board: [], new_board: [] })
    }
  }

  history.differences.map(difference => (Int(difference.from), difference.seconds()))
}

test "a difference lasts until the boards agree, or differ over something else" {
  expect stretches([none, one, one, one, none]) == [(15, 45)]
  expect stretches([one, none, one]) == [(0, 15), (30, 15)]
  expect stretches([one, one, another, one]) == [(0, 30), (30, 15), (45, 15)]
}

test "a difference is going on from its first second until just before its end" {
  var history = History.new()
  for (at, dispute) in [(15, one), (30, another)] {
    history.record(dispute, Snapshot { at, old_board: [], new_board: [] })
  }

  expect [14, 15, 29, 30, 44, 45].map(moment => history.at(moment)?.dispute)
    == [none, one, one, another, another, none]
}

test "a difference keeps the boards from when they were first furthest apart" {
  by_old = Departure { id: one.about, stop: 1, destination: 3, time: 5 * minute, is_live: true }
  var history = History.new()
  for at, late in [1, 4, 4, 2] {
    by_new = Departure { ..by_old, time: by_old.time + late * minute }
    history.record(one, Snapshot { at: at * redraw, old_board: [by_old], new_board: [by_new] })
  }

  expect history.differences.map(difference => difference.widest.at) == [redraw]
}

test "the boards are furthest apart when the disputed bus is, though another takes its line" {
  by_old = Departure { id: one.about, stop: 1, destination: 3, time: 5 * minute, is_live: true }
  other = Departure { ..by_old, id: CallId { bus: 1, call: 1 }, time: 7 * minute }
  var history = History.new()
  for at, late in [3, 11, 4] {
    by_new = Departure { ..by_old, time: by_old.time + late * minute }
    seen = Snapshot { at: at * redraw, old_board: [by_old, other], new_board: [other, by_new] }
    history.record(one, seen)
  }

  expect history.differences.map(difference => difference.widest.at) == [redraw]
}

test "a board that leaves the disputed bus out is judged by what it has on that line" {
  ghost = Departure { id: one.about, stop: 1, destination: 3, time: 5 * minute, is_live: true }
  sooner = Departure { ..ghost, id: CallId { bus: 1, call: 1 }, time: minute }
  later = Departure { ..ghost, id: CallId { bus: 2, call: 1 }, time: 12 * minute }
  with_ghost: List<Departure> = [sooner, ghost]
  expect Snapshot { at: 0, old_board: with_ghost, new_board: [sooner, later] }.gap(one) == 7
  expect Snapshot { at: 0, old_board: [sooner, later], new_board: with_ghost }.gap(one) == 7
  expect Snapshot { at: 0, old_board: with_ghost, new_board: [sooner] }.gap(one) == 0
}
