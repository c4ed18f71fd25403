import ./fleet { Fleet }
import ./old_desk { Desk }

test "a seed decides the day" {
  town = Desk.open().timetable()
  expect make(town, 1) == make(town, 1)
  expect make(town, 1).deliveries != make(town, 2).deliveries
}

test "the first day has every kind of trouble" {
  day = make(Desk.open().timetable(), 1)
  reports = day.deliveries.map(delivery => delivery.report)
  expect reports.any(report => report.delay > 10 * minute)
  expect reports.any(report => report.delay < 0)
  expect reports.any(report => not report.skips.is_empty())
  expect reports.any(report => report.turn is not none)

  var gaps = List<Int>(), last_sent = Map<Int, Int>()
  for report in reports {
    if last_sent.put(report.bus, report.sent) is some(before) { gaps.push(report.sent - before) }
  }

  expect gaps.any(gap => gap < 0) and gaps.any(gap => gap > 10 * minute)
}

test "every report is possible, and is true to the journey" (seed: Int) {
  town = Desk.open().timetable()
  day = make(town, seed)
  var fleet = Fleet.new(town)
  for delivery in day.deliveries {
    report = delivery.report
    expect fleet.receive(report, delivery.arrives) is :kept | :outdated

    calls = town.duties[report.bus].calls
    if report.next < calls.size and day.left(report.bus, report.next) is some(time) {
      expect time > report.sent
    }

    if report.next > 0 and day.left(report.bus, report.next - 1) is some(time) {
      expect time <= report.sent
    }

    for call in report.skips { expect day.left(report.bus, call) is none }
  }
}
