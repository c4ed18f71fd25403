// The Go side of old_desk.stet. It only translates between Stet's types and the desk's.
package main

import "desk"

type Desk struct{ old *desk.Desk }

func DeskOpen() *Desk {
	return &Desk{desk.New(desk.Town())}
}

func (d *Desk) Timetable() Timetable {
	old := d.old.Timetable()
	timetable := Timetable{Stops: old.Stops}
	for _, block := range old.Blocks {
		duty := Duty{Bus: block.Vehicle, Route: block.Route}
		for _, call := range block.Calls {
			duty.Calls = append(duty.Calls, Call(call))
		}
		timetable.Duties = append(timetable.Duties, duty)
	}
	return timetable
}
