// The claims in cause.stet take the old desk's rule on trust. These tests use the Go desk itself.
import ./board { Departure }
import ./day { Day, Delivery }
import ./differences { Dispute, redraw }
import ./helpers { MorningCall, turn_at }
import ./made_up_day
import ./old_desk { Desk }
import ./shadow { Shadow }
import ./timetable { Call, CallId, hour, minute }

// A stop at one redraw. `by_informed` is from a second old desk, which gets no overtaken report.
data Seen {
  now: Time,
  by_old: List<Departure>,
  by_new: List<Departure>,
  by_informed: List<Departure>,
  newest: List<Report?>,
}

fn recency(report: Report) -> (Int, Int, Bool) {
  (report.sent, report.next, report.skips.size > 0 or report.turn is not none)
}

// Plays the day, and gives each dispute with what was seen, once for each redraw that it lasted.
fn disputes(edit shadow: Shadow, day: Day) -> List<(Dispute, Seen)> {
  var informed = Desk.open(), newest = List<Report?>(), delivered = 0
  newest.grow_to(shadow.town.duties.size, none)
  var seen = Map<(Int, Int), Seen>()
  shadow.play(day, (now, boards) => {
    while day.deliveries.get(delivered) is some(delivery) and delivery.arrives <= now {
      report = delivery.report
      if newest[report.bus] is not some(held) or recency(report) > recency(held) {
        newest[report.bus] = report
        informed.receive(report)
      }

      delivered += 1
    }

    for stop, by_informed in informed.boards(now) {
      by_old = boards.by_old[stop]
      by_new = boards.by_new[stop]
      if by_old != by_new {
        seen[(stop, now)] = Seen { now, by_old, by_new, by_informed, newest }
      }
    }
  })

  var found = List<(Dispute, Seen)>()
  for stop, history in shadow.histories {
    for difference in history.differences {
      for now in difference.from..difference.until by redraw {
        found.push(
          (difference.dispute, seen.get((stop, now)) else panic("the boards were the same"))
        )
      }
    }
  }

  found
}

fn listed(board: [Departure], dispute: Dispute) -> Departure? {
  board.first_where(shown => shown.id == dispute.about)
}

// An older report is blamed if the newest would have put the desk right, and not otherwise.
fn expect_fair_blame(dispute: Dispute, seen: Seen) {
  by_new = listed(seen.by_new, dispute)
  by_informed = listed(seen.by_informed, dispute)
  expect listed(seen.by_old, dispute) != by_new
  if dispute.cause is :older_report { expect seen.by_informed != seen.by_old }

  // A departure that's missing from either board may only have been pushed off it.
  if by_informed is not none and by_new is not none {
    expect (by_informed == by_new) == (dispute.cause is :older_report)
  }
}

test "all day, each cause is true of what the bus really did" {
  set_time_limit(120s)
  var shadow = Shadow.new(), causes = Set<Cause>()
  day = made_up_day.make(shadow.town, each(1, 56))
  for (dispute, seen) in disputes(edit shadow, day) {
    expect_fair_blame(dispute, seen)
    causes.add(dispute.cause)

    CallId { bus, call } = dispute.about
    calls = shadow.town.duties[bus].calls
    Call { trip, time, .. } = calls[call]
    newest = seen.newest[bus] else panic("a disputed bus has reported")
    by_old = listed(seen.by_old, dispute)
    by_new = listed(seen.by_new, dispute)

    // A trip has five calls, and a bus that turns back does so at the fourth.
    turning_call = trip * 5 + 3
    match dispute.cause {
      :skipped_stop => expect day.left(bus, call) is none and newest.turn is none
      :turned_early => expect newest.turn is not none
        and (day.left(bus, call) is none or day.left(bus, turning_call) is none)
      :silent => expect seen.now - newest.sent > 2 * minute and call >= newest.next
      :carried_delay => {
        expect calls[newest.next].trip < trip and newest.delay > 0
        expect by_new is not some(shown) or (shown.is_live and shown.time > time)
      }
      :early_start => {
        expect day.left(bus, newest.next) == calls[newest.next].time
        expect by_old is some(shown) and shown.time < time
      }
      :overdue | :older_report | :fast_clock => {}
    }
  }

  expect causes == Set.of(Cause.all.filter(cause => cause is not :overdue | :fast_clock))
}

type Tick = Int where 0 <= it <= 8
type Lag = Int where -2 <= it <= 8  // It's negative if the bus's clock is a little fast.
type HalfMinutesLate = Int where -10 <= it <= 60
type TurningCall = Int where 0 <= it <= 9
type Start = Int where 0 <= it <= 70

// A report from bus 101 or 102 that fits its duty, but says things that no made-up bus would.
data OddReport {
  is_second_bus: Bool,
  sent: Tick,
  lag: Lag,
  next: MorningCall,
  late: HalfMinutesLate,
  skip: MorningCall?,
  turn: TurningCall?,
}

fn OddReport.delivery(self, opens: Time) -> Delivery {
  turn = @turn.map(last => turn_at(last, calls_per_trip: 5))
  report = Report {
    bus: if @is_second_bus { 1 } else { 0 },
    sent: opens + @sent * 30,
    next: if turn is some(cut) and cut.last < @next < cut.resume { cut.resume } else { @next },
    delay: @late * 30,
    skips: if @skip is some(call) { [call] } else { [] },
    turn,
  }

  Delivery { arrives: report.sent + @lag * 30, report }
}

test "whatever the buses say, each difference has a cause" (said: List<OddReport>, start: Start) {
  set_time_limit(120s)
  opens: Time = 6 * hour + start * minute
  deliveries = said.map(one => one.delivery(opens)).sorted_by(delivery => delivery.arrives)
  var shadow = Shadow.new()
  day = Day { opens, closes: opens + 9 * minute, deliveries }
  for (dispute, seen) in disputes(edit shadow, day) { expect_fair_blame(dispute, seen) }
}
