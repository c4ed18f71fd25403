import ./helpers { shuttle, village }
import ./reports { Turn }
import ./timetable { Call, hour, minute }

fn Fleet.newest(self) -> List<Report?> { @buses.map(bus => bus.newest?.report) }

test "an older report doesn't replace a newer one" {
  var fleet = Fleet.new(village())
  newer = Report { bus: 0, sent: 930, next: 2 }
  expect fleet.receive(newer, 935) == :kept
  expect fleet.receive(Report { bus: 0, sent: 890, next: 1 }, 940) == :outdated
  expect fleet.receive(newer, 945) == :outdated
  expect fleet.newest() == [newer, none]
}

test "of two reports sent in the same second, the one from further along is kept" {
  var fleet = Fleet.new(village())
  first = each(1, 2)
  for next in [first, 3 - first] { _ = fleet.receive(Report { bus: 0, sent: 900, next }, 905) }
  expect fleet.buses[0].newest?.report.next == 2
}

test "of two reports from the same second and the same place, the first to arrive stays" {
  var fleet = Fleet.new(village())
  first = Report { bus: 0, sent: 900, next: 1, delay: each(0, 60) }
  expect fleet.receive(first, 905) == :kept
  expect fleet.receive(Report { ..first, delay: 30 }, 906) == :outdated
  expect fleet.newest() == [first, none]
}

test "in such a tie, a report with a skip or a turn beats one with neither, but not another" {
  plain = Report { bus: 0, sent: 900, next: 1 }
  skipping = Report { ..plain, skips: [2] }
  turning = Report { ..plain, turn: Turn { last: 2, resume: 5 } }
  (first, second, kept) = each(
    (plain, skipping, skipping),
    (plain, turning, turning),
    (skipping, plain, skipping),
    (turning, plain, turning),
    (skipping, turning, skipping),
    (turning, Report { ..turning, skips: [1] }, turning),
    (skipping, Report { ..plain, next: 2 }, Report { ..plain, next: 2 }),
    (skipping, Report { ..plain, sent: 901 }, Report { ..plain, sent: 901 }),
  )

  var fleet = Fleet.new(village())
  _ = fleet.receive(first, 905)
  _ = fleet.receive(second, 906)
  expect fleet.newest() == [kept, none]
}

test "a report is kept however late or early it says that the bus is" {
  var fleet = Fleet.new(village())
  delay = each(-48 * hour, -hour - 1, hour + 1, 5 * hour, 48 * hour)
  report = Report { bus: 0, sent: 700, next: each(0, 11, 12), delay }
  expect fleet.receive(report, each(700, 48 * hour)) == :kept
  expect fleet.newest() == [report, none]
}

test "a newer report can correct a wrong position" {
  var fleet = Fleet.new(village())
  _ = fleet.receive(Report { bus: 0, sent: 700, next: 9 }, 700)
  expect fleet.receive(Report { bus: 0, sent: 730, next: 1 }, 730) == :kept
}

test "a report that can't be true is refused, and doesn't shut out later ones" {
  var fleet = Fleet.new(village())
  good = Report { bus: 0, sent: 700, next: 1 }
  expect fleet.receive(Report { ..good, bus: 2 }, 700) == :impossible
  expect fleet.receive(Report { ..good, sent: 761 }, 700) == :from_the_future
  for report in [
    Report { ..good, next: 13 },
    Report { ..good, skips: [12] },
    Report { ..good, turn: Turn { last: 5, resume: 2 } },
    Report { ..good, turn: Turn { last: 2, resume: 12 } },
    Report { ..good, turn: Turn { last: 2, resume: 6 } },           // It's another stop.
    Report { ..good, turn: Turn { last: 2, resume: 10 } },          // It isn't the next trip.
    Report { ..good, next: 3, turn: Turn { last: 2, resume: 5 } },  // It's past the turn.
  ] {
    expect fleet.receive(report, 700) == :impossible
  }

  expect fleet.newest() == [none, none]
  expect fleet.receive(Report { ..good, turn: Turn { last: 2, resume: 5 } }, 700) == :kept
}

test "a report that's dated up to a minute ahead is kept, with the date that it gives" {
  var fleet = Fleet.new(village())
  report = Report { bus: 0, sent: each(701, 760), next: 1 }
  expect fleet.receive(report, 700) == :kept
  expect fleet.newest() == [report, none]
}

test "of two reports from a fast clock, the one that's dated later is newer" {
  var fleet = Fleet.new(village())
  newer = Report { bus: 0, sent: 950, next: 2 }
  expect fleet.receive(newer, 900) == :kept
  expect fleet.receive(Report { bus: 0, sent: 920, next: 1 }, each(900, 910, 930)) == :outdated
  expect fleet.newest() == [newer, none]

  // It may arrive in the same second, and put the bus further back.
  var corrected = Fleet.new(village())
  _ = corrected.receive(newer, 900)
  expect corrected.receive(Report { bus: 0, sent: 951, next: 1 }, 900) == :kept
}

type Few = Int where 0 <= it <= 3

test "the order in which reports arrive doesn't matter" (said: List<(Bool, Few, Few)>) {
  sent =
    said.map(((is_second, sent, next)) => Report { bus: if is_second { 1 } else { 0 }, sent, next })
  var forward = Fleet.new(village()), backward = Fleet.new(village())
  for report in sent { _ = forward.receive(report, 10) }
  for report in sent.reversed() { _ = backward.receive(report, 10) }
  expect forward.newest() == backward.newest()
  for report in sent {
    expect forward.buses[report.bus].newest is some(held) and held.report.sent >= report.sent
  }
}

const church = 1
const school = 2
const farm = 3

fn fleet_after(report: Report) -> Fleet {
  var fleet = Fleet.new(village())
  if fleet.receive(report, report.sent) != :kept { panic("a test's report should be kept") }
  fleet
}

// Each line has the bus, its destination, its time in minutes and whether it's live.
fn Fleet.lines(self, stop: Size, now: Time) -> List<Text> {
  town = village()
  @boards(now)[stop].map(line => {
    label = if line.is_live { " live" } else { "" }
    "{town.duties[line.id.bus].bus} {town.stops[line.destination]} {line.time / minute}{label}"
  })
}

test "before any report, a board has the next three scheduled departures, and no arrivals" {
  fleet = Fleet.new(village())
  expect fleet.lines(church, 15 * minute) == ["A Farm 15", "B Farm 23", "A Quay 41"]
  expect fleet.lines(church, 15 * minute + 1) == ["B Farm 23", "A Quay 41", "B Quay 49"]
  expect fleet.lines(farm, 0) == ["A Quay 31", "B Quay 39"]
}

test "a late bus is listed behind one that will come first, and is late on its way back" {
  fleet = fleet_after(Report { bus: 0, sent: 20 * minute, next: 1, delay: 10 * minute })
  expect fleet.lines(church, 20 * minute) == ["B Farm 23", "A Farm 25 live", "A Quay 47 live"]
}

test "a delay of hours reaches the board, less four minutes for each layover" {
  fleet = fleet_after(Report { bus: 0, sent: hour, next: 1, delay: 3 * hour })
  expect fleet.lines(church, hour) == ["B Farm 65", "A Farm 195 live", "A Quay 217 live"]
  expect fleet.lines(school, hour + minute) == ["B Farm 70", "A Farm 200 live", "A Quay 212 live"]
}

test "of buses that are due in the same second, the timetable's first three are listed" {
  duties = ["A", "B", "C", "D"].map(name => shuttle(name))
  var fleet = Fleet.new(Timetable { ..village(), duties })
  expect fleet.boards(0)[church].map(shown => shown.id.bus) == [0, 1, 2]

  // One second is enough to take a place.
  _ = fleet.receive(Report { bus: 3, sent: 11 * minute, next: 1, delay: -1 }, 11 * minute)
  expect fleet.boards(11 * minute)[church].map(shown => shown.id.bus) == [3, 0, 1]
}

test "a bus that passed early isn't shown, even after it goes silent" {
  fleet = fleet_after(Report { bus: 0, sent: 12 * minute, next: 2, delay: -3 * minute })
  expect fleet.lines(church, 13 * minute) == ["B Farm 23", "A Quay 41 live", "B Quay 49"]
  expect fleet.lines(church, 15 * minute) == ["B Farm 23", "A Quay 41", "B Quay 49"]
}

test "a bus isn't shown where it will skip, even after it goes silent" {
  fleet = fleet_after(Report { bus: 0, sent: 9 * minute, next: 0, skips: [1] })
  expect fleet.lines(church, 10 * minute) == ["B Farm 23", "A Quay 41 live", "B Quay 49"]
  expect fleet.lines(church, 14 * minute) == ["B Farm 23", "A Quay 41", "B Quay 49"]
  expect fleet.lines(school, 10 * minute)[0] == "A Farm 20 live"
}

test "a bus that will turn back is shown as going only that far, and isn't shown beyond" {
  turn = Turn { last: 2, resume: 5 }
  fleet = fleet_after(Report { bus: 0, sent: 26 * minute, next: 1, delay: 15 * minute, turn })
  now = 26 * minute
  expect fleet.lines(church, now) == ["A School 30 live", "A Quay 42 live", "B Quay 49"]
  expect fleet.lines(school, now) == ["B Farm 28", "A Quay 37 live", "B Quay 44"]
  expect fleet.lines(farm, now) == ["B Quay 39"]
  expect fleet.lines(farm, now + 4 * minute) == ["B Quay 39"]
}

test "after two minutes of silence, a bus goes back to its scheduled time" {
  fleet = fleet_after(Report { bus: 0, sent: 14 * minute, next: 1, delay: 3 * minute })
  expect fleet.lines(school, 16 * minute)[0] == "A Farm 23 live"
  expect fleet.lines(school, 16 * minute + 1)[0] == "A Farm 20"
  expect fleet.lines(school, 20 * minute + 1)[0] == "B Farm 28"
}

test "a report that was held up doesn't make a bus live" {
  var fleet = Fleet.new(village())
  expect fleet.receive(Report { bus: 0, sent: 11 * minute, next: 1 }, 14 * minute) == :kept
  expect fleet.lines(church, 14 * minute)[0] == "A Farm 15"
}

test "a report that's dated ahead ages from when it first arrived" {
  var fleet = Fleet.new(village())
  report = Report { bus: 0, sent: 14 * minute + each(1, 45, 60), next: 1, delay: 3 * minute }
  expect fleet.receive(report, 14 * minute) == :kept
  expect fleet.receive(report, 15 * minute) == :outdated
  expect fleet.lines(school, 16 * minute)[0] == "A Farm 23 live"
  expect fleet.lines(school, 16 * minute + 1)[0] == "A Farm 20"
}

test "a turn is followed though the timetable's trip numbers have gaps" {
  var duty = shuttle()
  duty.calls = duty.calls.map(call => Call { ..call, trip: call.trip * 10 })
  var fleet = Fleet.new(Timetable { ..village(), duties: [duty] })
  report = Report { bus: 0, sent: 26 * minute, next: 1, delay: 15 * minute }

  // It can join its next trip, but not the one after that.
  expect fleet.receive(Report { ..report, turn: Turn { last: 2, resume: 10 } }, report.sent)
    == :impossible
  expect fleet.receive(Report { ..report, turn: Turn { last: 2, resume: 5 } }, report.sent) == :kept
  expect fleet.lines(school, report.sent) == ["A Quay 37 live", "A Farm 62 live"]
  expect fleet.lines(farm, report.sent).is_empty()
}
