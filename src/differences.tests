const one = Dispute { bus: 0, call: 1, cause: :silent }
const another = Dispute { bus: 0, call: 1, cause: :skipped_stop }

// Each item is one redraw's dispute, if it had any.
fn stretches(redraws: [Dispute?]) -> List<(Int, Int)> {
  var history = History.new()
  for at, seen in redraws {
    if seen is some(dispute) { history.record(at * redraw, dispute, [], []) }
  }

  history.differences.map(difference => (Int(difference.from), difference.seconds()))
}

test "a difference lasts until the boards agree, or differ over something else" {
  expect stretches([none, one, one, one, none]) == [(15, 45)]
  expect stretches([one, none, one]) == [(0, 15), (30, 15)]
  expect stretches([one, one, another, one]) == [(0, 30), (30, 15), (45, 15)]
}

test "a difference keeps the boards that it began with" {
  first = Departure { bus: 0, call: 1, stop: 1, destination: 3, time: 60, is_live: true }
  var history = History.new()
  history.record(0, one, [first], [])
  history.record(redraw, one, [Departure { ..first, time: 90 }], [])
  expect history.differences
    == [Difference { dispute: one, from: 0, until: 30, old_board: [first], new_board: [] }]
}
