import ./fleet { Fleet }
import ./timetable { CallId, hour, minute }

test "the town's timetable comes out of Go" {
  town = Desk.open().timetable()
  expect town.stops.size == 11 and town.duties.size == 8

  duty = town.duties[0]
  expect (duty.bus, duty.route) == ("101", "1")
  expect duty.calls[..7].map(call => (town.stops[call.stop], (call.time - 6 * hour) / minute)) == [
    ("Harbor", 0),
    ("Fish Market", 6),
    ("Town Hall", 12),
    ("Station", 17),
    ("Hospital", 24),
    ("Hospital", 30),
    ("Station", 37),
  ]
}

test "each trip ends at its destination, and the next one starts there" {
  for duty in Desk.open().timetable().duties {
    for at, call in duty.calls {
      expect duty.ends_trip(at) == (call.stop == call.destination)
      if at > 0 {
        expect duty.starts_trip(at) == (call.stop == duty.calls[at - 1].stop)
      }
    }
  }
}

const six = 6 * hour
const fish_market = 1

// The time that Fish Market's board gives for a call of bus 101, in minutes after six. That bus is
// scheduled there at 06:06 by its call 1, and at 06:48 by its call 8.
fn Desk.minutes_shown(self, call: Size, now: Time) -> Int? {
  line = try @boards(now)[fish_market].first_where(line => line.id == CallId { bus: 0, call })
  (line.time - six) / minute
}

test "with no reports, the old boards and the new ones are the same" {
  desk = Desk.open()
  now = each(0, six + 6 * minute, six + 6 * minute + 1, 12 * hour, 22 * hour, 24 * hour)
  expect desk.boards(now) == Fleet.new(desk.timetable()).boards(now)
}

test "the old desk applies a delay to the current trip only" {
  var desk = Desk.open()
  desk.receive(Report { bus: 0, sent: six + 30 * minute, next: 4, delay: 15 * minute })
  expect desk.minutes_shown(call: 8, now: six + 30 * minute) == 48

  desk.receive(Report { bus: 0, sent: six + 42 * minute, next: 5, delay: 11 * minute })
  expect desk.minutes_shown(call: 8, now: six + 42 * minute) == 59
}

test "the old desk keeps a silent bus live, and due" {
  var desk = Desk.open()
  desk.receive(Report { bus: 0, sent: six, next: 1 })
  now = six + 20 * minute
  expect desk.boards(now)[fish_market][0] == Departure {
    id: CallId { bus: 0, call: 1 },
    stop: fish_market,
    destination: 4,
    time: now,
    is_live: true,
  }
}

test "the old desk shows a bus at a stop that it will skip" {
  var desk = Desk.open()
  desk.receive(Report { bus: 0, sent: six, next: 1, skips: [1] })
  expect desk.minutes_shown(call: 1, now: six) == 6
}

test "the old desk believes whichever report arrived last" {
  var desk = Desk.open()
  now = six + 7 * minute
  expect desk.last_report(0) is none

  desk.receive(Report { bus: 0, sent: now, next: 2 })
  expect desk.minutes_shown(call: 1, now) is none

  desk.receive(Report { bus: 0, sent: six, next: 1 })
  expect desk.minutes_shown(call: 1, now) == 7
  expect desk.last_report(0) == Report { bus: 0, sent: six, next: 1 }
}
