import ./helpers { village }
import ./reports { Turn }

fn Fleet.newest(self) -> List<Report?> { @buses.map(bus => bus.newest) }

test "an older report doesn't replace a newer one" {
  var fleet = Fleet.new(village())
  newer = Report { bus: 0, sent: 930, next: 2 }
  expect fleet.receive(newer, 935) == :kept
  expect fleet.receive(Report { bus: 0, sent: 890, next: 1 }, 940) == :outdated
  expect fleet.receive(newer, 945) == :outdated
  expect fleet.newest() == [newer, none]
}

test "of two reports sent in the same second, the one from further along is kept" {
  var fleet = Fleet.new(village())
  first = each(1, 2)
  for next in [first, 3 - first] { _ = fleet.receive(Report { bus: 0, sent: 900, next }, 905) }
  expect fleet.buses[0].newest?.next == 2
}

test "a newer report can correct a wrong position" {
  var fleet = Fleet.new(village())
  _ = fleet.receive(Report { bus: 0, sent: 700, next: 9 }, 700)
  expect fleet.receive(Report { bus: 0, sent: 730, next: 1 }, 730) == :kept
}

test "a report that can't be true is refused, and doesn't shut out later ones" {
  var fleet = Fleet.new(village())
  good = Report { bus: 0, sent: 700, next: 1 }
  expect fleet.receive(Report { ..good, bus: 2 }, 700) == :impossible
  expect fleet.receive(Report { ..good, sent: 701 }, 700) == :from_the_future
  for report in [
    Report { ..good, next: 13 },
    Report { ..good, skips: [12] },
    Report { ..good, turn: Turn { last: 5, resume: 2 } },
    Report { ..good, turn: Turn { last: 2, resume: 12 } },
    Report { ..good, turn: Turn { last: 2, resume: 6 } },           // It's another stop.
    Report { ..good, turn: Turn { last: 2, resume: 10 } },          // It isn't the next trip.
    Report { ..good, next: 3, turn: Turn { last: 2, resume: 5 } },  // It's past the turn.
  ] {
    expect fleet.receive(report, 700) == :impossible
  }

  expect fleet.newest() == [none, none]
  expect fleet.receive(Report { ..good, turn: Turn { last: 2, resume: 5 } }, 700) == :kept
}

type Few = Int where 0 <= it <= 3

test "the order in which reports arrive doesn't matter" (said: List<(Bool, Few, Few)>) {
  sent =
    said.map(((is_second, sent, next)) => Report { bus: if is_second { 1 } else { 0 }, sent, next })
  var forward = Fleet.new(village()), backward = Fleet.new(village())
  for report in sent { _ = forward.receive(report, 10) }
  for report in sent.reversed() { _ = backward.receive(report, 10) }
  expect forward.newest() == backward.newest()
  for report in sent {
    expect forward.buses[report.bus].newest is some(held) and held.sent >= report.sent
  }
}
