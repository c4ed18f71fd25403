// Checks what's printed for a part of a made-up day's log against what really happened that day.
import ./runner
import ../day { Day }
import ../helpers { MinuteOfService }
import ../log_writer
import ../made_up_day
import ../old_desk { Desk }
import ../timetable { Timetable, minute }

// Each difference's sentences, and each board's count of Due buses that didn't come. A log with no
// pickups has no such count.
data Verdicts { accounts: List<Text>, did_not_come: List<Int> }

fn verdicts(town: Timetable, day: Day) -> Verdicts {
  output = runner.replay(log_writer.write(town, day)).printout()
  Verdicts {
    accounts: runner.differences(output).map(one => one.account),
    did_not_come: runner.row(output, "buses shown as Due that didn't come") else [],
  }
}

type Minutes = Int where 1 <= it <= 30

test "a log that stops or starts partway never says that a bus didn't come when it did" (
  seed: Int,
  start: MinuteOfService,
  length: Minutes,
) {
  set_time_limit(120s)
  town = Desk.open().timetable()
  real = made_up_day.make(town, seed)
  opens = start * minute
  closes = opens + length * minute
  deliveries = real.deliveries.filter(one => opens <= one.arrives <= closes)

  // Both logs draw the same boards. One has all the day's pickups, and the other only some.
  whole = Day { opens, closes, deliveries, pickups: real.pickups }
  var part = copy whole
  part.pickups.retain((_, time) => opens <= time <= closes)
  (truth, said) = (verdicts(town, whole), verdicts(town, part))

  expect said.accounts.size == truth.accounts.size
  for at, account in said.accounts {
    if account.contains("It never") or account.contains("It really") {
      expect account == truth.accounts[at]
    }
  }

  for side, count in said.did_not_come { expect count <= truth.did_not_come[side] }
}
