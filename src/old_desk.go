// The Go side of old_desk.stet. It only translates between Stet's types and the desk's.
package main

import "desk"

type Desk struct{ old *desk.Desk }

func DeskOpen() *Desk {
	return &Desk{desk.New(desk.Town())}
}

func (d *Desk) Timetable() Timetable {
	old := d.old.Timetable()
	timetable := Timetable{Stops: old.Stops}
	for _, block := range old.Blocks {
		duty := Duty{Bus: block.Vehicle, Route: block.Route}
		for _, call := range block.Calls {
			duty.Calls = append(duty.Calls, Call(call))
		}
		timetable.Duties = append(timetable.Duties, duty)
	}
	return timetable
}

// The desk has nowhere to put a report's skips or its turn.
func (d *Desk) Receive(report Report) {
	d.old.Receive(report.Bus, desk.Report{Sent: report.Sent, Next: report.Next, Delay: report.Delay})
}

func (d *Desk) LastReport(bus Int) *Report {
	if report, ok := d.old.LastReport(bus); ok {
		return &Report{Bus: bus, Sent: report.Sent, Next: report.Next, Delay: report.Delay}
	}
	return nil
}

func (d *Desk) Boards(now Int) [][]Departure {
	boards := make([][]Departure, len(d.old.Timetable().Stops))
	for stop := range boards {
		for _, line := range d.old.Board(stop, now) {
			boards[stop] = append(boards[stop], Departure{
				ID:          CallId{Bus: line.Vehicle, Call: line.Call},
				Stop:        stop,
				Destination: line.Destination,
				Time:        line.Time,
				IsLive:      line.Live,
			})
		}
	}
	return boards
}
