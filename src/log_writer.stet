// Writes a day as the desk's log.
import ./day { Day, Delivery }
import ./time_text { format_hh_mm, format_hh_mm_ss }
import ./timetable { Timetable }

fn report_line(town: Timetable, delivery: Delivery) -> Text {
  report = delivery.report
  duty = town.duties[report.bus]
  next = duty.calls.get(report.next).map(call => format_hh_mm(call.time)) else "done"
  (arrived, sent) = (format_hh_mm_ss(delivery.arrives), format_hh_mm_ss(report.sent))
  var line = "report {arrived} {duty.bus} {sent} {next} {report.delay}"
  for call in report.skips { line.add(" skip {format_hh_mm(duty.calls[call].time)}") }
  if report.turn is some(turn) { line.add(" turn {format_hh_mm(duty.calls[turn.last].time)}") }
  line
}

pub fn write(town: Timetable, day: Day) -> Text {
  var text = "hours {format_hh_mm(day.opens)} {format_hh_mm(day.closes)}\n"
  for delivery in day.deliveries { text.add("{report_line(town, delivery)}\n") }
  for id, time in day.pickups {
    duty = town.duties[id.bus]
    text.add("left {format_hh_mm_ss(time)} {duty.bus} {format_hh_mm(duty.calls[id.call].time)}\n")
  }

  text
}
