// The new departure board's view of all the buses.
import ./board { Departure }
import ./bus { Bus, Receipt }
import ./day { Delivery }
import ./reports { Report }
import ./timetable { CallId, Time, Timetable }

pub type Fleet { pub readonly buses: List<Bus>, pub readonly stop_count: Size }
  // Every call has a board to appear on.
  claim every bus in @buses {
    every call in bus.duty.calls { call.stop < @stop_count }
  }

pub fn Fleet.new(timetable: Timetable) -> Fleet {
  claim result.stop_count == timetable.stops.size and result.buses.size == timetable.duties.size
  claim every at, bus in result.buses { bus.duty == timetable.duties[at] and bus.newest is none }

  Fleet { buses: timetable.duties.map(duty => Bus.new(duty)), stop_count: timetable.stops.size }
}

// Whether the bus's report is one that tells of a skip or a turn as recently as this one does, or
// is later word that may have withdrawn it.
spec fn heeds(bus: Bus, warning: Report) -> Bool {
  bus.newest?.report is some(held)
    and (held.sent, held.next) >= (warning.sent, warning.next)
    and (held.warns() or (held.sent, held.next) != (warning.sent, warning.next))
}

pub fn Fleet.receive(edit self, report: Report, now: Time) -> Receipt {
  claim @buses.size == (old @buses).size and @stop_count == old @stop_count
  claim every at, bus in @buses { at == report.bus or bus == (old @buses)[at] }

  // The report is kept, whole, exactly when it has to be. Nothing else changes.
  claim (result is :kept)
    == ((old @buses).get(report.bus) is some(bus) and bus.must_keep(report, now))
  claim every at, bus in old @buses {
    @buses[at].duty == bus.duty
      and @buses[at].newest
        == if at == report.bus and result is :kept {
          Delivery { arrives: now, report }
        } else {
          bus.newest
        }
  }

  // A report that's dated over a minute ahead changes nothing that the boards are drawn from.
  claim if report.sent > now + 60 { @buses == old @buses }

  // No bus's report is ever replaced by an older one.
  claim every at, bus in old @buses {
    if bus.newest is some(held) {
      @buses[at].newest is some(kept) and kept.report.sent >= held.report.sent
    }
  }

  // A report that could be true is only passed over for one that's at least as new.
  claim if @buses.get(report.bus) is some(bus)
      and report.sent <= now + 60
      and report.is_possible(bus.duty) {
    bus.newest is some(kept) and kept.report.sent >= report.sent
  }

  // However late or early a bus says that it is, fresh word of where it is gets through, even if
  // its clock is a minute fast.
  claim if (old @buses).get(report.bus) is some(bus)
      and now <= report.sent <= now + 60
      and (bus.newest is not some(held) or held.report.sent < report.sent)
      and report.next <= bus.duty.calls.size
      and report.skips.is_empty()
      and report.turn is none {
    @buses[report.bus].newest == Delivery { arrives: now, report }
  }

  // Within one second, a report never brings a bus back to a stop that it had passed.
  claim every at, bus in old @buses {
    if bus.newest is some(held)
        and @buses[at].newest is some(kept)
        and kept.report.sent == held.report.sent {
      kept.report.next >= held.report.next
    }
  }

  // Whichever arrives first, word of a skip or a turn is never lost to a report with neither,
  // unless that was sent later or from further along.
  claim if @buses.get(report.bus) is some(bus)
      and report.sent <= now + 60
      and report.is_possible(bus.duty)
      and report.warns() {
    heeds(bus, report)
  }

  claim every at, bus in old @buses {
    if bus.newest?.report is some(held) and held.warns() { heeds(@buses[at], held) }
  }

  if report.bus >= @buses.size { return :impossible }
  @buses[report.bus].receive(report, now)
}

spec fn is_in_order(one: Departure, other: Departure) -> Bool {
  if one.id.bus == other.id.bus and one.id.call <= other.id.call {
    one.time <= other.time
  } else {
    true
  }
}

spec fn lists(departures: [Departure], id: CallId) -> Bool {
  any shown in departures { shown.id == id }
}

fn Fleet.departures(self, now: Time) -> List<Departure> {
  claim every shown in result {
    shown.id.bus < @buses.size and @buses[shown.id.bus].may_show(shown, now)
  }

  claim every shown in result { @buses[shown.id.bus].could_make(shown) }
  claim board.has_no_repeats(result)

  claim every one in result {
    every other in result { is_in_order(one, other) }
  }

  claim every number, bus in @buses {
    every call in 0..bus.duty.calls.size {
      if bus.is_still_coming(call, now) { lists(result, CallId { bus: number, call }) }
    }
  }

  var departures = List<Departure>()
  for number, bus in @buses { departures.append(bus.departures(number, now)) }
  departures
}

// The board at each stop.
pub fn Fleet.boards(self, now: Time) -> List<List<Departure>> {
  claim result.size == @stop_count

  // No bus is shown where it has passed or will skip. Each has its true destination, and the time
  // that its report implies, or its scheduled time if it's silent.
  claim every stop, here in result {
    every shown in here {
      shown.stop == stop
        and shown.id.bus < @buses.size
        and @buses[shown.id.bus].may_show(shown, now)
    }
  }

  // No live bus is promised sooner than its delay allows, on this trip or a later one.
  claim every here in result {
    every shown in here { @buses[shown.id.bus].could_make(shown) }
  }

  // Across all the boards, a bus's times never run backward.
  claim every here in result {
    every there in result {
      every one in here {
        every other in there { is_in_order(one, other) }
      }
    }
  }

  // A board has at most three lines, soonest first, and lists no departure twice.
  claim every here in result {
    here.size <= 3 and every later, below in here {
      every above in here[..later] {
        above.is_ahead_of(below.time, below.id) and above.id != below.id
      }
    }
  }

  // A bus that's still coming is on its stop's board, unless three that come before it fill that.
  claim every number, bus in @buses {
    every at, call in bus.duty.calls {
      if bus.is_still_coming(at, now) {
        here = result[call.stop]
        id = CallId { bus: number, call: at }
        lists(here, id)
          or (here.size == 3
            and every shown in here { shown.is_ahead_of(bus.expected_time(at, now), id) })
      }
    }
  }

  departures = @departures(now)
  List.filled_by(@stop_count, stop => board.at_stop(departures, stop))
}
