// Writes a day as the desk's log.
import ./day { Day, Delivery }
import ./timetable { Time, Timetable, hour, minute }

// Unlike a clock, a log goes on counting the hours past midnight, as in 24:05.
fn to_minute(time: Time) -> Text {
  "{(time / hour).zero_pad(2)}:{(time / minute % 60).zero_pad(2)}"
}

pub fn to_second(time: Time) -> Text { "{to_minute(time)}:{(time % minute).zero_pad(2)}" }

fn report_line(town: Timetable, delivery: Delivery) -> Text {
  report = delivery.report
  duty = town.duties[report.bus]
  next = duty.calls.get(report.next).map(call => to_minute(call.time)) else "done"
  var line = "report {to_second(delivery.arrives)} {duty.bus} {to_second(report.sent)}"
  line.add(" {next} {report.delay}")
  for call in report.skips { line.add(" skip {to_minute(duty.calls[call].time)}") }
  if report.turn is some(turn) { line.add(" turn {to_minute(duty.calls[turn.last].time)}") }
  line
}

pub fn write(town: Timetable, day: Day) -> Text {
  var text = "hours {to_minute(day.opens)} {to_minute(day.closes)}\n"
  for delivery in day.deliveries { text.add("{report_line(town, delivery)}\n") }
  for (bus, call), time in day.pickups {
    duty = town.duties[bus]
    text.add("left {to_second(time)} {duty.bus} {to_minute(duty.calls[call].time)}\n")
  }

  text
}
