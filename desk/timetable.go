package desk

// Times are in seconds after midnight.
const (
	minute = 60
	hour   = 60 * minute
)

// A Call is one scheduled visit to a stop. Stop and Destination index Timetable.Stops.
type Call struct {
	Trip        int
	Stop        int
	Destination int
	Time        int
}

// A Block is one vehicle's work for the day: the calls of all its trips, in order.
type Block struct {
	Vehicle string
	Route   string
	Calls   []Call
}

// A Timetable is a day's service. A vehicle is known by its index in Blocks.
type Timetable struct {
	Stops  []string
	Blocks []Block
}

const (
	harbor = iota
	fishMarket
	townHall
	station
	hospital
	university
	library
	millLane
	airport
	orchardPark
	stadium
)

var stopNames = []string{
	harbor:      "Harbor",
	fishMarket:  "Fish Market",
	townHall:    "Town Hall",
	station:     "Station",
	hospital:    "Hospital",
	university:  "University",
	library:     "Library",
	millLane:    "Mill Lane",
	airport:     "Airport",
	orchardPark: "Orchard Park",
	stadium:     "Stadium",
}

// A timing is a stop, and how many minutes it is from the start of the outward trip.
type timing struct{ stop, minutes int }

type route struct {
	name     string
	first    int // when the first vehicle sets out
	vehicles []string
	timings  []timing
}

var routes = []route{
	{"1", 6 * hour, []string{"101", "102", "103"},
		[]timing{{harbor, 0}, {fishMarket, 6}, {townHall, 12}, {station, 17}, {hospital, 24}}},
	{"2", 6*hour + 5*minute, []string{"201", "202", "203"},
		[]timing{{university, 0}, {library, 5}, {townHall, 11}, {millLane, 16}, {airport, 24}}},
	{"7", 6*hour + 12*minute, []string{"701", "702"},
		[]timing{{orchardPark, 0}, {library, 8}, {station, 15}, {stadium, 23}}},
}

// Each vehicle goes out and back once an hour, and a route's vehicles are evenly spaced.
const (
	tripSpacing = 30 * minute
	tripsPerDay = 32
)

// Town returns the town's weekday timetable.
func Town() Timetable {
	timetable := Timetable{Stops: stopNames}
	for _, r := range routes {
		headway := 2 * tripSpacing / len(r.vehicles)
		for i, vehicle := range r.vehicles {
			block := Block{Vehicle: vehicle, Route: r.name}
			for trip := range tripsPerDay {
				block.Calls = append(block.Calls, r.calls(trip, r.first+i*headway+trip*tripSpacing)...)
			}
			timetable.Blocks = append(timetable.Blocks, block)
		}
	}
	return timetable
}

// calls lists one trip's calls. Even trips run outward, and odd ones run back.
func (r route) calls(trip, start int) []Call {
	last := len(r.timings) - 1
	calls := make([]Call, len(r.timings))
	for i := range calls {
		if trip%2 == 0 {
			at := r.timings[i]
			calls[i] = Call{trip, at.stop, r.timings[last].stop, start + at.minutes*minute}
		} else {
			at := r.timings[last-i]
			minutes := r.timings[last].minutes - at.minutes
			calls[i] = Call{trip, at.stop, r.timings[0].stop, start + minutes*minute}
		}
	}
	return calls
}
