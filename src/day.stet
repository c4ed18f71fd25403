// A day to play through both boards, whether it's made up or really happened.
import ./reports { Report }
import ./timetable { CallId, Time, minute }

// Bus clocks drift, so a report may be dated this long after it arrives, and still be believed.
const clock_allowance = minute

pub data Delivery { arrives: Time, report: Report }

pub fn Delivery.is_from_the_future(self) -> Bool { @report.sent - @arrives > clock_allowance }

// The second that the report speaks for. Whatever its date, it wasn't made after it arrived.
pub fn Delivery.as_of(self) -> Time { min(@report.sent, @arrives) }

// When each bus really picked up at each call. Neither board is told.
pub type Pickups = Map<CallId, Time>

pub data Day {
  opens: Time,
  closes: Time,
  deliveries: List<Delivery>,  // In order of arrival.
  pickups: Pickups = Map(),
}

// When the bus really left this call, if the day has that pickup.
pub fn Day.left(self, bus: Size, call: Size) -> Time? { @pickups.get(CallId { bus, call }) }

// How many pickups a board could have announced, at the last redraw before each.
pub fn Day.pickups_while_open(self) -> Int { @pickups.count((_, time) => @opens < time <= @closes) }
