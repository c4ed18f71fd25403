import ./timetable { hour, minute }

test "the town's timetable comes out of Go" {
  town = Desk.open().timetable()
  expect town.stops.size == 11 and town.duties.size == 8

  duty = town.duties[0]
  expect (duty.bus, duty.route) == ("101", "1")
  expect duty.calls[..7].map(call => (town.stops[call.stop], (call.time - 6 * hour) / minute)) == [
    ("Harbor", 0),
    ("Fish Market", 6),
    ("Town Hall", 12),
    ("Station", 17),
    ("Hospital", 24),
    ("Hospital", 30),
    ("Station", 37),
  ]
}

test "each trip ends at its destination, and the next one starts there" {
  for duty in Desk.open().timetable().duties {
    for at, call in duty.calls {
      expect duty.ends_trip(at) == (call.stop == call.destination)
      if at > 0 {
        expect duty.starts_trip(at) == (call.stop == duty.calls[at - 1].stop)
      }
    }
  }
}
