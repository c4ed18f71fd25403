import ./helpers { village }
import ./timetable { CallId }

const now = 10 * minute + 45

fn live(bus: Size, time: Int) -> Departure {
  Departure { id: CallId { bus, call: 1 }, stop: 1, destination: 3, time, is_live: true }
}

test "a live bus counts down, and any other has its scheduled time" {
  expect when(live(0, 10 * minute + 59), now) == :due
  expect when(live(0, 11 * minute), now) == :minutes_away(1)
  expect when(Departure { ..live(0, now), is_live: false }, now) == :scheduled(10)
}

test "boards agree if only their seconds differ, or which bus it is" {
  expect disputed(village(), [live(0, 15 * minute)], [live(1, 15 * minute + 59)], now) is none
  expect disputed(village(), [], [], now) is none
}

test "boards differ by a minute, a label, a destination or a missing line" {
  bus = live(0, 15 * minute)
  for other in [
    live(0, 16 * minute),
    Departure { ..bus, is_live: false },
    Departure { ..bus, destination: 2 },
  ] {
    expect disputed(village(), [bus], [other], now) == bus
  }

  expect disputed(village(), [bus], [], now) == bus
  expect disputed(village(), [], [bus], now) == bus
}

test "the disputed bus is the extra one, and not the one that it pushed down" {
  real = live(1, 15 * minute + 30)
  ghost = live(0, each(now, 15 * minute))
  expect disputed(village(), [ghost, real], [real], now) == ghost
  expect disputed(village(), [real], [ghost, real], now) == ghost
}

test "a bus that has only moved by seconds isn't blamed for another's lost minute" {
  steady = live(0, 15 * minute + 40)
  slipping = Departure { ..live(1, 15 * minute + 20), destination: 0 }
  before = [slipping, steady]
  after = [
    Departure { ..steady, time: 15 * minute + 5 },
    Departure { ..slipping, time: 16 * minute },
  ]

  expect disputed(village(), before, after, now) == slipping
  expect disputed(village(), after, before, now) == slipping
}

test "two buses that look alike and change places aren't blamed for a later line" {
  (one, other) = (live(0, 15 * minute), live(1, 15 * minute + 20))
  late = Departure { ..live(0, 40 * minute), id: CallId { bus: 0, call: 6 } }
  after = [
    other,
    Departure { ..one, time: 15 * minute + 40 },
    Departure { ..late, time: 50 * minute },
  ]
  expect disputed(village(), [one, other, late], after, now) == late
}

test "if only the order differs, the bus that lost its place is blamed" {
  slipping = live(0, 15 * minute)
  steady = Departure { ..live(1, 15 * minute + 20), destination: 0 }
  after = [steady, Departure { ..slipping, time: 15 * minute + 40 }]
  expect disputed(village(), [slipping, steady], after, now) == slipping
}
