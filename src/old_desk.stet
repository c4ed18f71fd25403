// The information desk's older Go module, which is in desk/. old_desk.go answers the port.
import ./board { Departure }
import ./reports { Report }
import ./timetable { Time, Timetable }

pub foreign type Desk

pub port OldDesk {
  Desk.open() -> Desk
  Desk.timetable(self) readonly -> Timetable
  Desk.receive(edit self, report: Report)

  // The report that the desk holds for this bus. It keeps no skips and no turn.
  Desk.last_report(self, bus: Size) readonly -> Report?

  // The board at each stop, by the old predictions.
  Desk.boards(self, now: Time) readonly -> List<List<Departure>>
}
