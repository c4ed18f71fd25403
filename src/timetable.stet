// The timetable, as it's read from the old desk. Its rules are tested as it comes out of Go.

pub const minute = 60
pub const hour = 60 * minute

// Seconds after the midnight that begins the day. A day's service may run on past the next one.
pub type Time = Int where 0 <= it <= 48 * hour

// One scheduled visit to a stop. `stop` and `destination` are positions in the timetable's stops.
pub data Call { trip: Size, stop: Size, destination: Size, time: Time }

// One bus's work for the day: the calls of all its trips, in order.
pub data Duty { bus: Text, route: Text, calls: List<Call> }
  where every i in 1..calls.size {
    calls[i - 1].time <= calls[i].time and calls[i - 1].trip <= calls[i].trip
  }

// Elsewhere, a bus is known by its position in `duties`, and a call by its position in the duty.
pub data Timetable { stops: List<Text>, duties: List<Duty> }
  where every duty in duties {
    every call in duty.calls { call.stop < stops.size and call.destination < stops.size }
  }

// Names one call of one bus.
pub data CallId { bus: Size, call: Size }

pub fn Duty.starts_trip(self, call: Size) -> Bool {
  require call < @calls.size

  call == 0 or @calls[call - 1].trip != @calls[call].trip
}

pub fn Duty.ends_trip(self, call: Size) -> Bool {
  require call < @calls.size

  call == @calls.size - 1 or @calls[call + 1].trip != @calls[call].trip
}
