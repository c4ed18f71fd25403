// The rules in a passenger's terms. They're written apart from the code in bus.stet, which they
// judge.
part of bus

// Whether the report has to replace the one that's held. It has to be possible, dated at most a
// minute ahead, and either sent later, or sent in the same second from further along, or else from
// the same second and place, with a skip or a turn where the held one has neither.
pub spec fn Bus.must_keep(self, report: Report, now: Int) -> Bool {
  report.is_possible(@duty)
    and report.sent <= now + 60
    and (@newest?.report is not some(held)
      or (report.sent, report.next, report.warns()) > (held.sent, held.next, held.warns()))
}

// Whether this report told of a skip or a turn, and the bus has nothing to take its place. That
// takes a report that was sent later or from further along, or one from the same second and place
// that has a skip or a turn too.
spec fn Bus.has_lost_warning(self, report: Report) -> Bool {
  held = @newest?.report else return report.warns()
  is_superseded = (held.sent, held.next) > (report.sent, report.next)
  is_matched = (held.sent, held.next) == (report.sent, report.next) and held.warns()
  report.warns() and not is_superseded and not is_matched
}

pub spec fn Bus.has_passed_or_will_skip(self, call: Int) -> Bool {
  @newest?.report is some(report)
    and (call < report.next
      or (any skipped in report.skips { skipped == call })
      or (report.turn is some(turn) and turn.last <= call < turn.resume))
}

pub spec fn Bus.is_silent(self, now: Int) -> Bool {
  @newest is not some(held) or now > held.report.sent + 120 or now > held.arrives + 120
}

pub spec fn Bus.is_still_coming(self, call: Int, now: Int) -> Bool {
  calls = @duty.calls
  0 <= call < calls.size - 1
    and calls[call].trip == calls[call + 1].trip
    and not @has_passed_or_will_skip(call)
    and (not @is_silent(now) or calls[call].time >= now)
}

pub spec fn Bus.expected_time(self, call: Int, now: Int) -> Int {
  scheduled = @duty.calls.get(call)?.time else return now
  if @newest is some(held) and not @is_silent(now) {
    max(now, scheduled + forecast.lateness(@duty, held, call, now))
  } else {
    scheduled
  }
}

// Where the bus will put down someone who boards at this call and stays on.
pub spec fn Bus.goes_to(self, call: Int) -> Int {
  boarded = @duty.calls.get(call) else return 0
  if @newest?.report.turn is some(turn)
      and @duty.calls.get(turn.last) is some(turning)
      and turning.trip == boarded.trip
      and turn.last > call {
    turning.stop
  } else {
    boarded.destination
  }
}

pub spec fn Bus.may_show(self, shown: Departure, now: Int) -> Bool {
  @is_still_coming(shown.id.call, now)
    and shown.stop == @duty.calls[shown.id.call].stop
    and shown.destination == @goes_to(shown.id.call)
    and shown.time == @expected_time(shown.id.call, now)
    and shown.time >= now
    and shown.is_live == not @is_silent(now)
    and (shown.is_live or shown.time == @duty.calls[shown.id.call].time)
}

// The harm of a lost delay, stated without the forecast's rule. A bus is at least as late as it
// says at each call that it will make on this trip, and needs two minutes more to be on a later
// trip.
pub spec fn Bus.could_make(self, shown: Departure) -> Bool {
  calls = @duty.calls
  report = @newest?.report else return true
  if not shown.is_live or shown.id.call >= calls.size { return true }
  every at in report.next..=shown.id.call {
    if calls[at].trip == calls[report.next].trip and not report.cuts_out(at) {
      layover = if calls[at].trip == calls[shown.id.call].trip { 0 } else { 120 }
      shown.time >= calls[at].time + report.delay + layover
    }
  }
}

proof fn Bus.shows_what_it_could_make(self, shown: Departure, now: Int) {
  require @may_show(shown, now)

  claim @could_make(shown)

  if shown.is_live and @newest is some(held) {
    calls = @duty.calls
    report = held.report
    prove every at in report.next..=shown.id.call {
      if calls[at].trip == calls[report.next].trip and not report.cuts_out(at) {
        layover = if calls[at].trip == calls[shown.id.call].trip { 0 } else { 120 }
        shown.time >= calls[at].time + report.delay + layover
      }
    } by {
      forecast.delay_is_carried(@duty, held, at, shown.id.call, now)
    }
  }
}

// The harm of a fast clock. If a bus says that it's on time, and that's heard before it's due at
// its next call, it keeps to the timetable for the rest of its trip, whatever the report's date.
pub proof fn Bus.is_shown_on_time(self, heard: Delivery, shown: Departure, now: Int) {
  require @newest == heard, @may_show(shown, now)
  require heard.report.delay == 0, heard.arrives <= @duty.calls[heard.report.next].time
  require @duty.calls[shown.id.call].trip == @duty.calls[heard.report.next].trip

  claim shown.time == max(now, @duty.calls[shown.id.call].time)

  forecast.delay_lasts_the_trip(@duty, heard, heard.report.next, shown.id.call, now)
}

// The harm of a wait that's taken for a delay. A bus says that it has got to the end of its trip,
// or to its turn, in time to start the next one at the call `start`. Until it's due to leave, it
// keeps to the timetable for all of that trip, however long it has been waiting.
pub proof fn Bus.is_shown_leaving_on_time(
  self,
  heard: Delivery,
  start: Int,
  shown: Departure,
  now: Int,
) {
  spec calls = @duty.calls
  spec report = heard.report

  require @newest == heard, @may_show(shown, now), report.next < start <= shown.id.call
  require if report.turn is some(turn) and turn.last == report.next {
    start == turn.resume
  } else {
    start == report.next + 1 and calls[start].trip != calls[report.next].trip
  }

  spec got_there = calls[report.next].time + report.delay

  require got_there < min(report.sent, heard.arrives), got_there + 120 <= calls[start].time
  require heard.arrives <= now <= calls[start].time, calls[shown.id.call].trip == calls[start].trip

  claim shown.time == calls[shown.id.call].time

  forecast.delay_lasts_the_trip(@duty, heard, start, shown.id.call, now)
}
