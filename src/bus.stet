// What the new board knows of one bus: its duty, and its newest report with when that arrived.
part bus_rules

import ./board { Departure }
import ./day { Delivery }
import ./forecast
import ./reports { Report }
import ./timetable { CallId, Duty, Time, minute }

// A bus reports every 30 seconds, and is silent once its newest report is older than this.
const silence_limit = 2 * minute

pub type Bus { pub readonly duty: Duty, pub readonly newest: Delivery? = none }
  claim @newest is not some(held) or held.report.is_possible(@duty)

pub type Receipt = kept | outdated | from_the_future | impossible

pub fn Bus.new(take duty: Duty) -> Bus { Bus { duty } }

// This is the only way that a Bus changes.
pub fn Bus.receive(edit self, report: Report, now: Time) -> Receipt {
  // The report is kept, whole, exactly when it has to be. Nothing else changes.
  claim (result is :kept) == (old self).must_keep(report, now)
  claim @duty == old @duty
    and @newest == if result is :kept { Delivery { arrives: now, report } } else { old @newest }

  // The rest are a passenger's rules. They don't use `must_keep`, so they'd catch a slip in it.

  // A report that's dated over a minute ahead is never kept.
  claim if report.sent > now + 60 { result is not :kept }

  // An older report never undoes a newer one. Nor does one from the same second bring the bus back
  // to a stop that it had passed, or lose a skip or a turn.
  claim if old @newest is some(held) {
    @newest is some(kept)
      and (kept.report.sent, kept.report.next) >= (held.report.sent, held.report.next)
      and not @has_lost_warning(held.report)
  }

  // A report that could be true is only passed over for one that was sent at least as late, and
  // never so that its skip or its turn is lost.
  claim if report.sent <= now + 60 and report.is_possible(@duty) {
    @newest is some(kept) and kept.report.sent >= report.sent and not @has_lost_warning(report)
  }

  // However late or early a bus says that it is, fresh word of where it is gets through, even if
  // its clock is a minute fast. This doesn't use `is_possible` either.
  claim if now <= report.sent <= now + 60
      and (old @newest is not some(held) or held.report.sent < report.sent)
      and report.next <= @duty.calls.size
      and report.skips.is_empty()
      and report.turn is none {
    result is :kept
  }

  // A report from a clock that's far ahead would shut out the true ones until its date came.
  heard = Delivery { arrives: now, report }
  if heard.is_from_the_future() { return :from_the_future }
  if not report.fits(@duty) { return :impossible }
  if @newest is some(held) and not report.is_newer_than(held.report) { return :outdated }

  @newest = heard
  :kept
}

// Neither a report that was held up nor one that's dated ahead looks fresher than it is.
pub fn Bus.is_live(self, now: Time) -> Bool {
  @newest is some(held) and now - held.as_of() <= silence_limit
}

// Whether someone could still board at this call. What a bus last said holds after it goes silent.
fn Bus.picks_up(self, call: Size) -> Bool {
  if @duty.ends_trip(call) { return false }
  report = @newest?.report else return true
  call >= report.next and not report.skips.has(call) and not report.turns_back_by(call)
}

// A bus that will turn back early is only going as far as the turn.
pub fn Bus.destination(self, call: Size) -> Size {
  claim result == @goes_to(call)

  calls = @duty.calls
  if @newest?.report.turn is some(turn)
      and call < turn.last
      and calls[call].trip == calls[turn.last].trip {
    return calls[turn.last].stop
  }

  calls[call].destination
}

pub fn Bus.times(self, now: Time) -> List<Int> {
  claim result.size == @duty.calls.size
  claim every later in 0..result.size {
    every earlier in 0..later { result[earlier] <= result[later] }
  }

  claim every at, time in result {
    if @is_silent(now) { time == @duty.calls[at].time } else { time >= now }
  }

  claim every at, time in result {
    if not @has_passed_or_will_skip(at) { time == @expected_time(at, now) }
  }

  if @is_live(now) and @newest is some(held) { return forecast.times(@duty, held, now) }
  @duty.calls.map(call => Int(call.time))
}

// The departures that the bus has left to make, in order. `number` is its place in the timetable.
pub fn Bus.departures(self, number: Size, now: Time) -> List<Departure> {
  claim every shown in result { shown.id.bus == number and @may_show(shown, now) }
  claim every shown in result { @could_make(shown) } by { @shows_what_it_could_make(shown, now) }
  claim every call in 0..@duty.calls.size {
    if @is_still_coming(call, now) {
      any shown in result { shown.id.call == call }
    }
  }

  claim every later in 0..result.size {
    every earlier in 0..later { result[earlier].id.call < result[later].id.call }
  }

  claim every one in result {
    every other in result {
      if one.id.call <= other.id.call { one.time <= other.time }
    }
  }

  times = @times(now)
  var departures = List<Departure>()
  for at, call in @duty.calls {
    if times[at] >= now and @picks_up(at) {
      departures.push(Departure {
        id: CallId { bus: number, call: at },
        stop: call.stop,
        destination: @destination(at),
        time: times[at],
        is_live: @is_live(now),
      })
    }
  }

  departures
}
