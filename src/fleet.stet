// The new departure board's view of all the buses.
import ./board { Departure }
import ./bus { Bus, Receipt }
import ./day { Delivery }
import ./reports { Report }
import ./timetable { CallId, Time, Timetable }

pub type Fleet { pub readonly buses: List<Bus>, pub readonly stop_count: Size }
  // Every call has a board to appear on.
  claim every bus in @buses {
    every call in bus.duty.calls { call.stop < @stop_count }
  }

pub fn Fleet.new(timetable: Timetable) -> Fleet {
  claim result.stop_count == timetable.stops.size and result.buses.size == timetable.duties.size
  claim every at, bus in result.buses { bus.duty == timetable.duties[at] and bus.newest is none }

  Fleet { buses: timetable.duties.map(duty => Bus.new(duty)), stop_count: timetable.stops.size }
}

// Hands the report to its bus. The passenger's rules for which reports are kept are on Bus.receive.
pub fn Fleet.receive(edit self, report: Report, now: Time) -> Receipt {
  claim @buses.size == (old @buses).size and @stop_count == old @stop_count

  // The report is kept, whole, exactly when it has to be. Nothing else changes.
  claim (result is :kept)
    == ((old @buses).get(report.bus) is some(bus) and bus.must_keep(report, now))
  claim every at, bus in old @buses {
    @buses[at].duty == bus.duty
      and @buses[at].newest
        == if at == report.bus and result is :kept {
          Delivery { arrives: now, report }
        } else {
          bus.newest
        }
  }

  if report.bus >= @buses.size { return :impossible }
  @buses[report.bus].receive(report, now)
}

spec fn is_in_order(one: Departure, other: Departure) -> Bool {
  if one.id.bus == other.id.bus and one.id.call <= other.id.call {
    one.time <= other.time
  } else {
    true
  }
}

spec fn lists(departures: [Departure], id: CallId) -> Bool {
  any shown in departures { shown.id == id }
}

fn Fleet.departures(self, now: Time) -> List<Departure> {
  claim every shown in result {
    shown.id.bus < @buses.size and @buses[shown.id.bus].may_show(shown, now)
  }

  claim every shown in result { @buses[shown.id.bus].could_make(shown) }
  claim board.has_no_repeats(result)

  claim every one in result {
    every other in result { is_in_order(one, other) }
  }

  claim every number, bus in @buses {
    every call in 0..bus.duty.calls.size {
      if bus.is_still_coming(call, now) { lists(result, CallId { bus: number, call }) }
    }
  }

  var departures = List<Departure>()
  for number, bus in @buses { departures.append(bus.departures(number, now)) }
  departures
}

// The board at each stop.
pub fn Fleet.boards(self, now: Time) -> List<List<Departure>> {
  claim result.size == @stop_count

  // No bus is shown where it has passed or will skip. Each has its true destination, and the time
  // that its report implies, or its scheduled time if it's silent.
  claim every stop, here in result {
    every shown in here {
      shown.stop == stop
        and shown.id.bus < @buses.size
        and @buses[shown.id.bus].may_show(shown, now)
    }
  }

  // No live bus is promised sooner than its delay allows, on this trip or a later one.
  claim every here in result {
    every shown in here { @buses[shown.id.bus].could_make(shown) }
  }

  // Across all the boards, a bus's times never run backward.
  claim every here in result {
    every there in result {
      every one in here {
        every other in there { is_in_order(one, other) }
      }
    }
  }

  // A board has at most three lines, soonest first, and lists no departure twice.
  claim every here in result {
    here.size <= 3 and every later, below in here {
      every above in here[..later] {
        above.is_ahead_of(below.time, below.id) and above.id != below.id
      }
    }
  }

  // A bus that's still coming is on its stop's board, unless three that come before it fill that.
  claim every number, bus in @buses {
    every at, call in bus.duty.calls {
      if bus.is_still_coming(at, now) {
        here = result[call.stop]
        id = CallId { bus: number, call: at }
        lists(here, id)
          or (here.size == 3
            and every shown in here { shown.is_ahead_of(bus.expected_time(at, now), id) })
      }
    }
  }

  departures = @departures(now)
  List.filled_by(@stop_count, stop => board.at_stop(departures, stop))
}
