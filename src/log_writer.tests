import ./helpers { village }
import ./old_desk { Desk }
import ./reports { Report, Turn }
import ./timetable { CallId, hour, minute }

test "a day is written as its hours, its reports and its pickups" {
  turn = Turn { last: 2, resume: 5 }
  troubled = Report { bus: 0, sent: 601, next: 1, delay: -30, skips: [1, 6], turn }
  var day = Day {
    opens: 5 * minute,
    closes: 25 * hour,
    deliveries: [
      Delivery { arrives: 604, report: troubled },
      Delivery { arrives: 24 * hour + 7, report: Report { bus: 1, sent: 24 * hour, next: 12 } },
    ],
  }

  day.pickups[CallId { bus: 1, call: 0 }] = 18 * minute + 59
  expect write(village(), day) == """
    hours 00:05 25:00
    report 00:10:04 A 00:10:01 00:15 -30 skip 00:15 skip 00:41 turn 00:20
    report 24:00:07 B 24:00:00 done 0
    left 00:18:59 B 00:18

    """
}

test "a log can name every bus and call in the town" {
  duties = Desk.open().timetable().duties
  expect Set.of(duties.map(duty => duty.bus)).size == duties.size
  for duty in duties {
    expect not duty.bus.is_empty() and not duty.bus.has(' ')
    expect duty.calls.all(call => call.time % minute == 0 and call.time < 48 * hour)
    expect Set.of(duty.calls.map(call => call.time)).size == duty.calls.size
  }
}
