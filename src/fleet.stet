// The new departure board's view of all the buses.
import ./board { Departure }
import ./bus { Bus, Receipt }
import ./reports { Report }
import ./timetable { Time, Timetable }

pub type Fleet { pub readonly buses: List<Bus>, pub readonly stop_count: Size }

pub fn Fleet.new(timetable: Timetable) -> Fleet {
  Fleet { buses: timetable.duties.map(duty => Bus.new(duty)), stop_count: timetable.stops.size }
}

pub fn Fleet.receive(edit self, report: Report, now: Time) -> Receipt {
  if report.bus >= @buses.size { return :impossible }
  @buses[report.bus].receive(report, now)
}

fn Fleet.departures(self, now: Time) -> List<Departure> {
  var departures = List<Departure>()
  for number, bus in @buses { departures.append(bus.departures(number, now)) }
  departures
}

// The board at each stop.
pub fn Fleet.boards(self, now: Time) -> List<List<Departure>> {
  departures = @departures(now)
  List.filled_by(@stop_count, stop => board.at_stop(departures, stop))
}
