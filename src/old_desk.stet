// The information desk's older Go module, which is in desk/. old_desk.go answers the port.
import ./timetable { Timetable }

pub foreign type Desk

pub port OldDesk {
  Desk.open() -> Desk
  Desk.timetable(self) readonly -> Timetable
}
