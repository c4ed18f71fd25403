import ./helpers { shuttle }
import ./reports { Report, Turn }

// The shuttle's times in minutes, from its next call on, as they stand when the report is sent.
fn minutes(sent: Int, next: Size, late: Int, turn: Turn? = none) -> List<Int> {
  report = Report { bus: 0, sent: sent * minute, next, delay: late * minute, turn }
  heard = Delivery { arrives: report.sent, report }
  times(shuttle(), heard, report.sent)[next..].map(time => time / minute)
}

test "a bus that's on time keeps to the timetable" {
  expect minutes(sent: 12, next: 1, late: 0) == [15, 20, 25, 31, 36, 41, 46, 52, 57, 62, 67]
}

test "a layover absorbs a small delay" {
  expect minutes(sent: 20, next: 2, late: 4) == [24, 29, 31, 36, 41, 46, 52, 57, 62, 67]
}

test "a long delay is carried into the next trips, less what each layover absorbs" {
  expect minutes(sent: 20, next: 2, late: 10) == [30, 35, 37, 42, 47, 52, 54, 59, 64, 69]
}

test "a bus that's early stays early on this trip, and starts the next one on time" {
  expect minutes(sent: 15, next: 2, late: -3) == [17, 22, 31, 36, 41, 46, 52, 57, 62, 67]
  expect minutes(sent: 23, next: 4, late: -3) == [31, 36, 41, 46, 52, 57, 62, 67]
}

test "a bus that turns back early saves the time of the calls that it cuts out" {
  turn = Turn { last: 2, resume: 5 }
  expect minutes(sent: 30, next: 2, late: 17, turn) == [37, 37, 37, 39, 44, 49, 52, 57, 62, 67]
}

test "a bus that turns back early doesn't resume ahead of the timetable" {
  turn = Turn { last: 2, resume: 5 }
  expect minutes(sent: 25, next: 2, late: 8, turn) == [28, 28, 28, 36, 41, 46, 52, 57, 62, 67]
  expect minutes(sent: 29, next: 5, late: -6, turn) == [36, 41, 46, 52, 57, 62, 67]
}

test "a bus that's overdue is late, even if it says that it isn't" {
  expect minutes(sent: 60, next: 9, late: 0) == [60, 65, 70]
}

test "a waiting bus leaves on time, two minutes after it got there, or when it last reported" {
  expect minutes(sent: 30, next: 3, late: 0) == [30, 31, 36, 41, 46, 52, 57, 62, 67]
  expect minutes(sent: 32, next: 3, late: 6) == [32, 33, 38, 43, 48, 52, 57, 62, 67]
  expect minutes(sent: 38, next: 3, late: 0) == [38, 38, 43, 48, 53, 55, 60, 65, 70]
  expect minutes(sent: 70, next: 11, late: 0) == [70]

  turn = Turn { last: 2, resume: 5 }
  expect minutes(sent: 35, next: 2, late: 0, turn) == [35, 35, 35, 36, 41, 46, 52, 57, 62, 67]
  expect minutes(sent: 36, next: 2, late: 15, turn) == [36, 36, 36, 37, 42, 47, 52, 57, 62, 67]
}

test "a bus that's only due at its terminus as it reports is still on its way" {
  (late, leaves) = each((299, 31 * minute + 59), (300, 33 * minute))
  heard = Delivery {
    arrives: 30 * minute,
    report: Report { bus: 0, sent: 30 * minute + each(0, 60), next: 3, delay: late },
  }

  expect times(shuttle(), heard, 31 * minute)[4] == leaves
}

test "a report that's dated ahead makes a bus only as overdue as it was when that arrived" {
  late = each(0, 1, 30)
  arrives = 57 * minute + late
  heard = Delivery { arrives, report: Report { bus: 0, sent: arrives + each(1, 60), next: 9 } }
  expect times(shuttle(), heard, arrives)[9..] == [arrives, 62 * minute + late, 67 * minute + late]
}

test "no time is in the past" {
  report = Report { bus: 0, sent: 56 * minute, next: 9 }
  heard = Delivery { arrives: report.sent, report }
  expect times(shuttle(), heard, 58 * minute)[9..] == [58 * minute, 62 * minute, 67 * minute]
}
