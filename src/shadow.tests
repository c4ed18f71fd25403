import ./cause { Cause }
import ./helpers { AnyBus }
import ./made_up_day
import ./reports { Report, Turn }
import ./timetable { hour, minute }

// Bus 101 leaves Harbor at 06:00 by call 0, Fish Market at 06:06, Town Hall at 06:12 and Station at
// 06:17. It's at Hospital from 06:24 to 06:30, and back at Station at 06:37 by call 6.
const six = 6 * hour
const harbor = 0
const fish_market = 1
const station = 3
const hospital = 4

fn on_time(report: Report) -> Delivery { Delivery { arrives: report.sent, report } }

// Bus 101 says the same thing every 30 seconds, between these minutes after six.
fn repeated(from: Int, until: Int, report: Report) -> List<Delivery> {
  List.filled_by((until - from) * 2, at => on_time(Report {
    ..report,
    sent: six + from * minute + at * 30,
  }))
}

// The stop's differences up to a minute after six, each with its cause, call, start and length.
fn found(stop: Size, until: Int, deliveries: [Delivery]) -> List<(Cause, Int, Int, Int)> {
  var shadow = Shadow.new()
  shadow.play(Day { opens: six, closes: six + until * minute, deliveries }, (_, _) => {})
  shadow.histories[stop].differences.map(difference => {
    dispute = difference.dispute
    (dispute.cause, Int(dispute.about.call), difference.from - six, difference.seconds())
  })
}

const leaving_harbor = Report { bus: 0, sent: six, next: 1 }

test "the boards agree about a bus that's on time and reporting" {
  expect found(each(0..11), until: 6, repeated(0, 6, leaving_harbor)).is_empty()
}

test "a silent bus is disputed from the first redraw after two minutes, until it reports" {
  deliveries = [
    on_time(leaving_harbor),
    on_time(Report { bus: 0, sent: six + 10 * minute, next: 2 }),
  ]
  expect found(fish_market, until: 11, deliveries) == [(:silent, 1, 135, 465)]
}

test "a skipped stop is disputed until the bus is past it" {
  deliveries = repeated(0, 6, Report { ..leaving_harbor, skips: [1] })
    + repeated(6, 8, Report { ..leaving_harbor, next: 2 })
  expect found(fish_market, until: 8, deliveries) == [(:skipped_stop, 1, 0, 360)]
}

test "a report that was overtaken is disputed until the next one" {
  passed = repeated(6, 8, Report { ..leaving_harbor, next: 2 })
  late = Delivery { arrives: six + 6 * minute + 10, report: leaving_harbor }
  expect found(fish_market, until: 8, passed[..1] + [late] + passed[1..])
    == [(:older_report, 1, 375, 15)]
}

test "a delay that the layover can't absorb is disputed on the next trip" {
  late = Report { ..leaving_harbor, next: 4, delay: 10 * minute }
  expect found(hospital, until: 33, repeated(27, 33, late)) == [(:carried_delay, 5, 1620, 360)]
}

test "a bus that has turned round early is disputed while it waits" {
  early = Report { ..leaving_harbor, next: 5, delay: -2 * minute }
  expect found(hospital, until: 27, repeated(22, 27, early)) == [(:early_start, 5, 1320, 300)]
}

test "an old report isn't blamed if the newest would have misled the desk as much" {
  waiting = repeated(22, 27, Report { ..leaving_harbor, next: 5, delay: -2 * minute })
  late = Delivery { arrives: six + 24 * minute + 10, report: waiting[0].report }
  expect found(hospital, until: 27, waiting[..5] + [late] + waiting[5..])
    == [(:early_start, 5, 1320, 300)]
}

test "silence isn't blamed if the newest report had already taken the bus off the board" {
  passed = on_time(Report { bus: 0, sent: six + 6 * minute, next: 2 })
  late = Delivery { arrives: six + 6 * minute + 10, report: leaving_harbor }
  expect found(fish_market, until: 12, [passed, late]) == [(:older_report, 1, 375, 345)]
}

test "a report from the same second, but further back, is blamed as the older" {
  passed = Report { bus: 0, sent: six + 6 * minute, next: 2 }
  deliveries = [on_time(passed), on_time(Report { ..passed, next: 1 })]
  expect found(fish_market, until: 7, deliveries) == [(:older_report, 1, 360, 60)]
}

test "a bus that's later than it says isn't taken for an early one" {
  stuck = on_time(Report { ..leaving_harbor, sent: six + 9 * minute })
  expect found(station, until: 10, [stuck]) == [(:overdue, 3, 540, 60)]
}

test "a waiting bus is overdue only once it's there after its time, and after its two minutes" {
  (late, sent, cause) = each(
    (330, 31 * minute + 30, Cause.carried_delay),
    (329, 31 * minute + 30, Cause.overdue),
    (0, 31 * minute + 30, Cause.overdue),
  )

  waiting = Report { bus: 0, sent: six + sent, next: 4, delay: late }
  expect found(station, until: 32, [on_time(waiting)]) == [(cause, 6, 1890, 30)]
}

test "a bus that waits too long is overdue on its next trip, and carries that into the one after" {
  waiting = Report { bus: 0, sent: six + 40 * minute, next: 4 }
  expect found(station, until: 41, [on_time(waiting)]) == [(:overdue, 6, 2400, 60)]
  expect found(harbor, until: 41, [on_time(waiting)]) == [(:carried_delay, 10, 2400, 60)]
}

test "a turn isn't blamed for what happens on an earlier trip" {
  turning = Report { ..leaving_harbor, turn: Turn { last: 8, resume: 11 } }
  expect found(fish_market, until: 3, [on_time(turning)]).last() == (:silent, 1, 135, 45)
}

test "a bus that will turn back is disputed at the turn and beyond it" {
  turning = Report {
    ..leaving_harbor,
    next: 2,
    delay: 10 * minute,
    turn: Turn { last: 3, resume: 6 },
  }

  deliveries = repeated(17, 22, turning)
  expect found(station, until: 22, deliveries) == [(:turned_early, 3, 1020, 300)]
  expect found(hospital, until: 22, deliveries) == [(:turned_early, 5, 1020, 300)]
}

test "the boards agree about a punctual bus whose clock is up to a minute fast" {
  fast = each(1, 60)
  deliveries = repeated(0, 6, leaving_harbor)
    .map(one => Delivery { ..one, report: Report { ..one.report, sent: one.arrives + fast } })

  expect found(each(0..11), until: 6, deliveries).is_empty()
}

test "a bus that's waiting to start isn't taken for an overdue one because its clock is fast" {
  arrives = six + 29 * minute + 30
  early = Report { bus: 0, sent: arrives + minute, next: 5, delay: -2 * minute }
  expect found(station, until: 30, [Delivery { arrives, report: early }])
    == [(:early_start, 6, 1770, 30)]
}

test "a report that's dated ahead isn't undone by an older one, which gets the blame" {
  passed = Report { bus: 0, sent: six + 6 * minute + 50, next: 2 }
  older = Report { ..leaving_harbor, sent: passed.sent - 30 }
  deliveries = [
    Delivery { arrives: six + 6 * minute, report: passed },
    Delivery { arrives: six + 6 * minute + 10, report: older },
  ]
  expect found(fish_market, until: 7, deliveries) == [(:older_report, 1, 375, 45)]
}

test "a report from the future is disputed until the next one, even after its date has come" {
  fast = Delivery { arrives: six, report: Report { ..leaving_harbor, sent: six + each(61, 120) } }
  expect found(fish_market, until: 6, [fast] + repeated(4, 6, leaving_harbor))
    == [(:fast_clock, 1, 0, 240)]
}

test "a fast clock is blamed ahead of a skip, for as long as the desk holds its report" {
  skipping = Report { ..leaving_harbor, skips: [1] }
  fast = Delivery { arrives: six + minute, report: Report { ..leaving_harbor, sent: six + hour } }
  expect found(fish_market, until: 3, [on_time(skipping), fast] + repeated(2, 3, skipping))
    == [(:skipped_stop, 1, 0, 60), (:fast_clock, 1, 60, 60), (:skipped_stop, 1, 120, 60)]
}

test "one bus's fast clock isn't blamed for another bus" {
  fast = Delivery { arrives: six, report: Report { bus: 3, sent: six + hour, next: 0 } }
  expect found(fish_market, until: 3, [on_time(leaving_harbor), fast]) == [(:silent, 1, 135, 45)]
}

test "all day, a redraw is in one difference if the signs read differently, and else in none" {
  var shadow = Shadow.new()
  town = copy shadow.town
  var differing = town.stops.map(_ => List<Int>())
  shadow.play(made_up_day.make(town, each(1, 2)), (now, boards) => {
    for stop, edit times in differing {
      if sign.lines(town, boards.by_old[stop], now) != sign.lines(town, boards.by_new[stop], now) {
        times.push(now)
      }
    }
  })

  for stop, history in shadow.histories {
    var covered = List<Int>()
    for difference in history.differences {
      for now in difference.from..difference.until by redraw { covered.push(now) }
    }

    expect not covered.is_empty() and covered == differing[stop]
  }
}

test "all day, the new boards keep their rules against what really happened" {
  set_time_limit(120s)
  var shadow = Shadow.new()
  day = made_up_day.make(shadow.town, each(1..=4))
  var heard = shadow.town.duties.map(_ => Report { bus: 0, sent: 0, next: 0 }), delivered = 0
  shadow.play(day, (now, boards) => {
    while day.deliveries.get(delivered) is some(delivery) and delivery.arrives <= now {
      report = delivery.report
      if report.sent > heard[report.bus].sent { heard[report.bus] = report }
      delivered += 1
    }

    for shown in boards.by_new {
      for departure in shown {
        CallId { bus, call } = departure.id
        newest = heard[bus]
        expect call >= newest.next and not newest.skips.has(call)
        expect departure.is_live == (now - newest.sent <= 2 * minute)

        // A bus that leaves unheard, or early and silent, can linger, but only for two minutes.
        left = day.left(bus, call)
        if left is some(time) { expect now <= time + 2 * minute }
      }
    }
  })
}

type EarlyTrip = Int where 0 <= it <= 30        // Any but the last.
type SecondsLate = Int where -300 <= it <= 240  // The shortest layover absorbs all of these.
type SecondsFast = Int where 0 <= it <= 60

test "the boards agree about a bus that got in with time to spare, for as long as it waits" (
  bus: AnyBus,
  trip: EarlyTrip,
  late: SecondsLate,
  fast: SecondsFast,
) {
  var shadow = Shadow.new()
  calls = copy shadow.town.duties[bus].calls
  end = calls.find_last_where(call => call.trip == trip) else panic("each bus has 32 trips")
  (got_there, leaves) = (calls[end].time + late, calls[end + 1].time)
  var deliveries = List<Delivery>()
  for arrives in got_there + 1..=leaves by 30 {
    deliveries.push(Delivery {
      arrives,
      report: Report { bus, sent: arrives + fast, next: end, delay: late },
    })
  }

  shadow.play(Day { opens: got_there, closes: leaves + 1, deliveries }, (_, _) => {})
  expect shadow.histories.all(history => history.differences.is_empty())
}
