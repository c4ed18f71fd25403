// What the new board knows of one bus: its duty, and its newest report.
import ./board { Departure }
import ./forecast
import ./reports { Report }
import ./timetable { Duty, Time, minute }

// A bus reports every 30 seconds, and is silent once its newest report is older than this.
const silence_limit = 2 * minute

pub type Bus { pub readonly duty: Duty, pub readonly newest: Report? = none }

pub type Receipt = kept | outdated | from_the_future | impossible

pub fn Bus.new(take duty: Duty) -> Bus { Bus { duty } }

// This is the only way that a Bus changes.
pub fn Bus.receive(edit self, report: Report, now: Time) -> Receipt {
  // A report from a clock that's fast would shut out the true ones, and keep a silent bus live.
  if report.sent > now { return :from_the_future }
  if not report.fits(@duty) { return :impossible }
  if @newest is some(held) and not report.is_newer_than(held) { return :outdated }

  @newest = report
  :kept
}

// The age of a report runs from when it was sent, so one that was held up doesn't look fresh.
pub fn Bus.is_live(self, now: Time) -> Bool {
  @newest is some(report) and now - report.sent <= silence_limit
}

// Whether someone could still board at this call. What a bus last said holds after it goes silent.
fn Bus.picks_up(self, call: Size) -> Bool {
  if @duty.ends_trip(call) { return false }
  report = @newest else return true
  call >= report.next and not report.skips.has(call) and not report.turns_back_by(call)
}

// A bus that will turn back early is only going as far as the turn.
fn Bus.destination(self, call: Size) -> Size {
  calls = @duty.calls
  if @newest?.turn is some(turn)
      and call < turn.last
      and calls[call].trip == calls[turn.last].trip {
    return calls[turn.last].stop
  }

  calls[call].destination
}

fn Bus.times(self, now: Time) -> List<Int> {
  if @is_live(now) and @newest is some(report) { return forecast.times(@duty, report, now) }
  @duty.calls.map(call => Int(call.time))
}

// The departures that the bus has left to make, in order. `number` is its place in the timetable.
pub fn Bus.departures(self, number: Size, now: Time) -> List<Departure> {
  times = @times(now)
  var departures = List<Departure>()
  for at, call in @duty.calls {
    if times[at] >= now and @picks_up(at) {
      departures.push(Departure {
        bus: number,
        call: at,
        stop: call.stop,
        destination: @destination(at),
        time: times[at],
        is_live: @is_live(now),
      })
    }
  }

  departures
}
