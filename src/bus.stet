// What the new board knows of one bus: its duty, and its newest report with when that arrived.
import ./board { Departure }
import ./day { Delivery }
import ./forecast
import ./reports { Report }
import ./timetable { CallId, Duty, Time, minute }

// A bus reports every 30 seconds, and is silent once its newest report is older than this.
const silence_limit = 2 * minute

pub type Bus { pub readonly duty: Duty, pub readonly newest: Delivery? = none }
  claim @newest is not some(held) or held.report.is_possible(@duty)

pub type Receipt = kept | outdated | from_the_future | impossible

pub fn Bus.new(take duty: Duty) -> Bus { Bus { duty } }

// Whether the report has to replace the one that's held. It has to be possible, dated at most a
// minute ahead, and either sent later, or sent in the same second from further along, or else from
// the same second and place, with a skip or a turn where the held one has neither.
pub spec fn Bus.must_keep(self, report: Report, now: Int) -> Bool {
  report.is_possible(@duty)
    and report.sent <= now + 60
    and (@newest?.report is not some(held)
      or (report.sent, report.next, report.warns()) > (held.sent, held.next, held.warns()))
}

// Whether this report told of a skip or a turn, and the bus has nothing to take its place. That
// takes a report that was sent later or from further along, or one from the same second and place
// that has a skip or a turn too.
spec fn Bus.has_lost_warning(self, report: Report) -> Bool {
  held = @newest?.report else return report.warns()
  is_superseded = (held.sent, held.next) > (report.sent, report.next)
  is_matched = (held.sent, held.next) == (report.sent, report.next) and held.warns()
  report.warns() and not is_superseded and not is_matched
}

// This is the only way that a Bus changes.
pub fn Bus.receive(edit self, report: Report, now: Time) -> Receipt {
  // The report is kept, whole, exactly when it has to be. Nothing else changes.
  claim (result is :kept) == (old self).must_keep(report, now)
  claim @duty == old @duty
    and @newest == if result is :kept { Delivery { arrives: now, report } } else { old @newest }

  // The rest are a passenger's rules. They don't use `must_keep`, so they'd catch a slip in it.

  // A report that's dated over a minute ahead is never kept.
  claim if report.sent > now + 60 { result is not :kept }

  // An older report never undoes a newer one. Nor does one from the same second bring the bus back
  // to a stop that it had passed, or lose a skip or a turn.
  claim if old @newest is some(held) {
    @newest is some(kept)
      and (kept.report.sent, kept.report.next) >= (held.report.sent, held.report.next)
      and not @has_lost_warning(held.report)
  }

  // A report that could be true is only passed over for one that was sent at least as late, and
  // never so that its skip or its turn is lost.
  claim if report.sent <= now + 60 and report.is_possible(@duty) {
    @newest is some(kept) and kept.report.sent >= report.sent and not @has_lost_warning(report)
  }

  // However late or early a bus says that it is, fresh word of where it is gets through, even if
  // its clock is a minute fast. This doesn't use `is_possible` either.
  claim if now <= report.sent <= now + 60
      and (old @newest is not some(held) or held.report.sent < report.sent)
      and report.next <= @duty.calls.size
      and report.skips.is_empty()
      and report.turn is none {
    result is :kept
  }

  // A report from a clock that's far ahead would shut out the true ones until its date came.
  heard = Delivery { arrives: now, report }
  if heard.is_from_the_future() { return :from_the_future }
  if not report.fits(@duty) { return :impossible }
  if @newest is some(held) and not report.is_newer_than(held.report) { return :outdated }

  @newest = heard
  :kept
}

// Neither a report that was held up nor one that's dated ahead looks fresher than it is.
pub fn Bus.is_live(self, now: Time) -> Bool {
  @newest is some(held) and now - held.as_of() <= silence_limit
}

// Whether someone could still board at this call. What a bus last said holds after it goes silent.
fn Bus.picks_up(self, call: Size) -> Bool {
  if @duty.ends_trip(call) { return false }
  report = @newest?.report else return true
  call >= report.next and not report.skips.has(call) and not report.turns_back_by(call)
}

// A bus that will turn back early is only going as far as the turn.
pub fn Bus.destination(self, call: Size) -> Size {
  claim result == @goes_to(call)

  calls = @duty.calls
  if @newest?.report.turn is some(turn)
      and call < turn.last
      and calls[call].trip == calls[turn.last].trip {
    return calls[turn.last].stop
  }

  calls[call].destination
}

pub fn Bus.times(self, now: Time) -> List<Int> {
  claim result.size == @duty.calls.size
  claim every later in 0..result.size {
    every earlier in 0..later { result[earlier] <= result[later] }
  }

  claim every at, time in result {
    if @is_silent(now) { time == @duty.calls[at].time } else { time >= now }
  }

  claim every at, time in result {
    if not @has_passed_or_will_skip(at) { time == @expected_time(at, now) }
  }

  if @is_live(now) and @newest is some(held) { return forecast.times(@duty, held, now) }
  @duty.calls.map(call => Int(call.time))
}

// The rules in a passenger's terms. They're written apart from the code above, which they judge.
pub spec fn Bus.has_passed_or_will_skip(self, call: Int) -> Bool {
  @newest?.report is some(report)
    and (call < report.next
      or (any skipped in report.skips { skipped == call })
      or (report.turn is some(turn) and turn.last <= call < turn.resume))
}

pub spec fn Bus.is_silent(self, now: Int) -> Bool {
  @newest is not some(held) or now > held.report.sent + 120 or now > held.arrives + 120
}

pub spec fn Bus.is_still_coming(self, call: Int, now: Int) -> Bool {
  calls = @duty.calls
  0 <= call < calls.size - 1
    and calls[call].trip == calls[call + 1].trip
    and not @has_passed_or_will_skip(call)
    and (not @is_silent(now) or calls[call].time >= now)
}

pub spec fn Bus.expected_time(self, call: Int, now: Int) -> Int {
  scheduled = @duty.calls.get(call)?.time else return now
  if @newest is some(held) and not @is_silent(now) {
    max(now, scheduled + forecast.lateness(@duty, held, call, now))
  } else {
    scheduled
  }
}

// Where the bus will put down someone who boards at this call and stays on.
pub spec fn Bus.goes_to(self, call: Int) -> Int {
  boarded = @duty.calls.get(call) else return 0
  if @newest?.report.turn is some(turn)
      and @duty.calls.get(turn.last) is some(turning)
      and turning.trip == boarded.trip
      and turn.last > call {
    turning.stop
  } else {
    boarded.destination
  }
}

pub spec fn Bus.may_show(self, shown: Departure, now: Int) -> Bool {
  @is_still_coming(shown.id.call, now)
    and shown.stop == @duty.calls[shown.id.call].stop
    and shown.destination == @goes_to(shown.id.call)
    and shown.time == @expected_time(shown.id.call, now)
    and shown.time >= now
    and shown.is_live == not @is_silent(now)
    and (shown.is_live or shown.time == @duty.calls[shown.id.call].time)
}

// The harm of a lost delay, stated without the forecast's rule. A bus is at least as late as it
// says at each call that it will make on this trip, and needs two minutes more to be on a later
// trip.
pub spec fn Bus.could_make(self, shown: Departure) -> Bool {
  calls = @duty.calls
  report = @newest?.report else return true
  if not shown.is_live or shown.id.call >= calls.size { return true }
  every at in report.next..=shown.id.call {
    if calls[at].trip == calls[report.next].trip and not report.cuts_out(at) {
      layover = if calls[at].trip == calls[shown.id.call].trip { 0 } else { 120 }
      shown.time >= calls[at].time + report.delay + layover
    }
  }
}

proof fn Bus.shows_what_it_could_make(self, shown: Departure, now: Int) {
  require @may_show(shown, now)

  claim @could_make(shown)

  if shown.is_live and @newest is some(held) {
    calls = @duty.calls
    report = held.report
    prove every at in report.next..=shown.id.call {
      if calls[at].trip == calls[report.next].trip and not report.cuts_out(at) {
        layover = if calls[at].trip == calls[shown.id.call].trip { 0 } else { 120 }
        shown.time >= calls[at].time + report.delay + layover
      }
    } by {
      forecast.delay_is_carried(@duty, held, at, shown.id.call, now)
    }
  }
}

// The harm of a fast clock. If a bus says that it's on time, and that's heard before it's due at
// its next call, it keeps to the timetable for the rest of its trip, whatever the report's date.
pub proof fn Bus.is_shown_on_time(self, heard: Delivery, shown: Departure, now: Int) {
  require @newest == heard, @may_show(shown, now)
  require heard.report.delay == 0, heard.arrives <= @duty.calls[heard.report.next].time
  require @duty.calls[shown.id.call].trip == @duty.calls[heard.report.next].trip

  claim shown.time == max(now, @duty.calls[shown.id.call].time)

  forecast.delay_lasts_the_trip(@duty, heard, heard.report.next, shown.id.call, now)
}

// The harm of a wait that's taken for a delay. A bus says that it has got to the end of its trip,
// or to its turn, in time to start the next one at the call `start`. Until it's due to leave, it
// keeps to the timetable for all of that trip, however long it has been waiting.
pub proof fn Bus.is_shown_leaving_on_time(
  self,
  heard: Delivery,
  start: Int,
  shown: Departure,
  now: Int,
) {
  spec calls = @duty.calls
  spec report = heard.report

  require @newest == heard, @may_show(shown, now), report.next < start <= shown.id.call
  require if report.turn is some(turn) and turn.last == report.next {
    start == turn.resume
  } else {
    start == report.next + 1 and calls[start].trip != calls[report.next].trip
  }

  spec got_there = calls[report.next].time + report.delay

  require got_there < min(report.sent, heard.arrives), got_there + 120 <= calls[start].time
  require heard.arrives <= now <= calls[start].time, calls[shown.id.call].trip == calls[start].trip

  claim shown.time == calls[shown.id.call].time

  forecast.delay_lasts_the_trip(@duty, heard, start, shown.id.call, now)
}

// The departures that the bus has left to make, in order. `number` is its place in the timetable.
pub fn Bus.departures(self, number: Size, now: Time) -> List<Departure> {
  claim every shown in result { shown.id.bus == number and @may_show(shown, now) }
  claim every shown in result { @could_make(shown) } by { @shows_what_it_could_make(shown, now) }
  claim every call in 0..@duty.calls.size {
    if @is_still_coming(call, now) {
      any shown in result { shown.id.call == call }
    }
  }

  claim every later in 0..result.size {
    every earlier in 0..later { result[earlier].id.call < result[later].id.call }
  }

  claim every one in result {
    every other in result {
      if one.id.call <= other.id.call { one.time <= other.time }
    }
  }

  times = @times(now)
  var departures = List<Departure>()
  for at, call in @duty.calls {
    if times[at] >= now and @picks_up(at) {
      departures.push(Departure {
        id: CallId { bus: number, call: at },
        stop: call.stop,
        destination: @destination(at),
        time: times[at],
        is_live: @is_live(now),
      })
    }
  }

  departures
}
