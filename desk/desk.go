// Package desk is the information desk's older departure board.
package desk

// A Desk holds the timetable.
type Desk struct {
	timetable Timetable
}

// New returns a desk that works from the timetable.
func New(timetable Timetable) *Desk {
	return &Desk{timetable: timetable}
}

// Timetable returns the desk's timetable, which the caller must not change.
func (d *Desk) Timetable() Timetable {
	return d.timetable
}
