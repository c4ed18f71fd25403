// Runs the old desk and the new predictions side by side, on the same reports.
import ./board { Departure }
import ./cause
import ./day { Day, Delivery }
import ./differences { Dispute, History, Snapshot, redraw }
import ./fleet { Fleet }
import ./old_desk { Desk }
import ./sign
import ./timetable { CallId, Time, Timetable }

pub type Shadow {
  pub readonly town: Timetable,
  pub readonly histories: List<History>,  // One for each stop.
  desk: Desk,
  arrivals: List<Time>,  // When each bus's last report arrived, which the desk doesn't keep.
  fleet: Fleet,
}

// What each side drew at each stop.
pub data Boards { by_old: List<List<Departure>>, by_new: List<List<Departure>> }

pub fn Shadow.new() -> Shadow {
  desk = Desk.open()
  town = desk.timetable()
  fleet = Fleet.new(town)
  histories = town.stops.map(_ => History.new())
  arrivals = town.duties.map(_ => Time(0))
  Shadow { town, histories, desk, arrivals, fleet }
}

// Plays the day through, and shows `watch` the boards each time that they're redrawn.
pub fn Shadow.play(edit self, day: Day, watch: fn(Time, Boards)) {
  var delivered = 0
  for now in day.opens.round_up(redraw)..day.closes by redraw {
    while day.deliveries.get(delivered) is some(delivery) and delivery.arrives <= now {
      @deliver(delivery)
      delivered += 1
    }

    boards = Boards { by_old: @desk.boards(now), by_new: @fleet.boards(now) }
    @compare(boards, now)
    watch(now, boards)
  }
}

// Plays the whole day through, and gives a stop's boards from the last redraw at or before `time`.
pub fn Shadow.play_for_snapshot(edit self, day: Day, stop: Size, time: Time) -> Snapshot {
  require day.opens <= time < day.closes

  var seen: Snapshot? = none
  @play(day, (now, boards) => {
    if now <= time {
      seen = Snapshot { at: now, old_board: boards.by_old[stop], new_board: boards.by_new[stop] }
    }
  })

  seen else panic("a day opens on a whole minute, and so with a redraw")
}

fn Shadow.deliver(edit self, delivery: Delivery) {
  @desk.receive(delivery.report)
  @arrivals[delivery.report.bus] = delivery.arrives
  match @fleet.receive(delivery.report, delivery.arrives) {
    :kept | :outdated | :from_the_future => {}
    :impossible => panic("a day's reports are all possible")
  }
}

fn Shadow.compare(edit self, boards: Boards, now: Time) {
  // Each stop's history gains the 15 seconds of this redraw if its boards look different, and no
  // other moment.
  claim @histories.size == (old @histories).size
  claim every stop, new_board in boards.by_new {
    if stop < @histories.size and stop < boards.by_old.size {
      is_different = not sign.look_alike(@town, boards.by_old[stop], new_board)
      every moment: Int {
        @histories[stop].covers(moment)
          == ((old @histories)[stop].covers(moment) or (is_different and now <= moment < now + 15))
      }
    }
  }

  for stop, new_board in boards.by_new {
    old_board = boards.by_old[stop]
    blamed = sign.disputed(@town, old_board, new_board, now) else continue
    CallId { bus, call } = blamed.id
    at_desk = @desk.last_report(bus).map(report => Delivery { arrives: @arrivals[bus], report })
    why = cause.find(@fleet.buses[bus], call, at_desk, now)
      else panic("the two sides differ in a way that has no known cause")

    @histories[stop].record(
      Dispute { about: blamed.id, cause: why },
      Snapshot { at: now, old_board, new_board },
    )
  }
}
