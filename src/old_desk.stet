// The information desk's older Go module, which is in desk/. old_desk.go answers the port.
import ./board { Departure }
import ./reports { Report }
import ./timetable { Time, Timetable }

pub foreign type Desk

pub port OldDesk {
  Desk.open() -> Desk
  Desk.timetable(self) readonly -> Timetable
  Desk.receive(edit self, report: Report)

  // When the report that the desk holds for this bus was sent.
  Desk.last_report_sent(self, bus: Size) readonly -> Time?

  // The board at each stop, by the old predictions.
  Desk.boards(self, now: Time) readonly -> List<List<Departure>>
}
