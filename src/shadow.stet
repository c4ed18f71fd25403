// Runs the old desk and the new predictions side by side, on the same reports.
import ./board { Departure }
import ./bus { Bus }
import ./differences { Cause, Dispute, History, Snapshot, redraw }
import ./fleet { Fleet }
import ./made_up_day { Day, Delivery }
import ./old_desk { Desk }
import ./sign
import ./timetable { Time, Timetable }

pub type Shadow {
  pub readonly town: Timetable,
  pub readonly histories: List<History>,  // One for each stop.
  desk: Desk,
  fleet: Fleet,
}

// What each side drew at each stop.
pub data Boards { by_old: List<List<Departure>>, by_new: List<List<Departure>> }

pub fn Shadow.new() -> Shadow {
  desk = Desk.open()
  town = desk.timetable()
  fleet = Fleet.new(town)
  histories = town.stops.map(_ => History.new())
  Shadow { town, histories, desk, fleet }
}

// Plays the day through, and shows `watch` the boards each time that they're redrawn.
pub fn Shadow.play(edit self, day: Day, watch: fn(Time, Boards)) {
  var delivered = 0
  for now in day.opens.round_up(redraw)..day.closes by redraw {
    while day.deliveries.get(delivered) is some(delivery) and delivery.arrives <= now {
      @deliver(delivery)
      delivered += 1
    }

    boards = Boards { by_old: @desk.boards(now), by_new: @fleet.boards(now) }
    @compare(boards, now)
    watch(now, boards)
  }
}

fn Shadow.deliver(edit self, delivery: Delivery) {
  @desk.receive(delivery.report)
  match @fleet.receive(delivery.report, delivery.arrives) {
    :kept | :outdated => {}
    :from_the_future | :impossible => panic("a made-up day's reports are all possible")
  }
}

fn Shadow.compare(edit self, boards: Boards, now: Time) {
  for stop, new_board in boards.by_new {
    old_board = boards.by_old[stop]
    Departure { bus, call, .. } = sign.disputed(@town, old_board, new_board, now) else continue
    why = cause(@fleet.buses[bus], call, @desk.last_report_sent(bus), now)
    @histories[stop].record(
      Dispute { bus, call, cause: why },
      Snapshot { at: now, old_board, new_board },
    )
  }
}

// Why the two sides disagree about this call. If there are several reasons, the first one is given.
fn cause(bus: Bus, call: Size, desk_report_sent: Time?, now: Time) -> Cause {
  report = bus.newest else panic("both sides show a bus that hasn't reported by its timetable")
  calls = bus.duty.calls
  if call >= report.next {
    if report.skips.has(call) { return :skipped_stop }
    if report.turn is some(turn) and call < turn.resume { return :turned_early }
  }

  if not bus.is_live(now) { return :silent }
  if call >= report.next and calls[call].trip > calls[report.next].trip { return :carried_delay }
  if desk_report_sent != report.sent { :older_report } else { :early_start }
}
