// Package desk is the information desk's older departure board.
//
// Its predictions are the ones being replaced, and their faults are kept so that they can be
// measured. It believes whichever report arrived last, for as long as no other arrives. It starts
// every trip afresh, on time. It knows nothing of diversions or of turning back early.
package desk

import "sort"

// BoardLines is how many departures a board has room for.
const BoardLines = 3

// A Report is a vehicle's account of where it is.
type Report struct {
	Sent  int
	Next  int // the first call in its block that it hasn't left
	Delay int // seconds behind the timetable
}

// A Line is one departure on a board. Call indexes the vehicle's block.
type Line struct {
	Vehicle     int
	Call        int
	Destination int
	Time        int
	Live        bool
}

// A Desk holds the timetable and each vehicle's last report. It isn't safe to call Receive at the
// same time as any other method.
type Desk struct {
	timetable Timetable
	last      map[int]Report
}

// New returns a desk that works from the timetable, and has heard from no vehicle yet.
func New(timetable Timetable) *Desk {
	return &Desk{timetable: timetable, last: map[int]Report{}}
}

// Timetable returns the desk's timetable, which the caller must not change.
func (d *Desk) Timetable() Timetable {
	return d.timetable
}

// Receive records a vehicle's report.
func (d *Desk) Receive(vehicle int, report Report) {
	d.last[vehicle] = report
}

// LastReport returns the vehicle's report that arrived last, if any has.
func (d *Desk) LastReport(vehicle int) (Report, bool) {
	report, ok := d.last[vehicle]
	return report, ok
}

// Board returns the next departures from a stop, soonest first.
func (d *Desk) Board(stop, now int) []Line {
	var lines []Line
	for vehicle, block := range d.timetable.Blocks {
		report, live := d.last[vehicle]
		for i := report.Next; i < len(block.Calls); i++ {
			call := block.Calls[i]
			if call.Stop != stop || call.Destination == stop {
				continue
			}
			time := call.Time
			if live {
				if call.Trip == block.Calls[report.Next].Trip {
					time += report.Delay
				}
				time = max(time, now)
			}
			if time >= now {
				lines = append(lines, Line{vehicle, i, call.Destination, time, live})
			}
		}
	}
	sort.SliceStable(lines, func(a, b int) bool { return lines[a].Time < lines[b].Time })
	return lines[:min(len(lines), BoardLines)]
}
