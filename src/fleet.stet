// The new departure board's view of all the buses.
import ./bus { Bus, Receipt }
import ./reports { Report }
import ./timetable { Time, Timetable }

pub type Fleet { pub readonly buses: List<Bus> }

pub fn Fleet.new(timetable: Timetable) -> Fleet {
  Fleet { buses: timetable.duties.map(duty => Bus.new(duty)) }
}

pub fn Fleet.receive(edit self, report: Report, now: Time) -> Receipt {
  if report.bus >= @buses.size { return :impossible }
  @buses[report.bus].receive(report, now)
}
