// Works out a day's printed figures another way, and compares them with what the command prints.
import ./board { Departure }
import ./command/runner { Listed, figure, row }
import ./day { Day, Pickups }
import ./journey { Journey }
import ./made_up_day
import ./shadow { Shadow }
import ./timetable { CallId, Timetable }

// When each bus left each call at which someone could board. It follows each bus second by second,
// without asking Journey.left, which the totals rely on.
fn pickups(town: Timetable, journeys: [Journey]) -> Pickups {
  var found = Pickups()
  for bus, driven in journeys {
    var before = driven.report(driven.start())
    for now in driven.start()..=driven.end() {
      after = driven.report(now)
      if after.next == before.next { continue }
      call = town.duties[bus].calls[before.next]
      is_ending = call.stop == call.destination or before.turn?.last == before.next
      if not is_ending and not before.skips.has(before.next) {
        found[CallId { bus, call: before.next }] = now
      }

      before = after
    }
  }

  found
}

// The calls that the day's log couldn't speak for. A made-up bus always makes its first pickup and
// one on its last trip, so they're those after its last pickup, if it wasn't heard to be done.
fn untold_calls(town: Timetable, day: Day, left: Pickups) -> Set<CallId> {
  var found = Set<CallId>()
  for bus, duty in town.duties {
    size = duty.calls.size
    if day.deliveries.any(one => one.report.bus == bus and one.report.next == size) { continue }
    for call in reverse 0..size {
      if left.has(CallId { bus, call }) { break }
      found.add(CallId { bus, call })
    }
  }

  found
}

// One side's false promises, those that can't be judged, and the departures that were on its board
// as they left.
data Marks {
  promises: List<CallId> = [],
  unjudged: Set<CallId> = Set(),
  announced: Set<CallId> = Set(),
}

fn Marks.add(edit self, boards: [List<Departure>], left: Pickups, untold: Set<CallId>, now: Int) {
  for shown in boards.flat_map(board => board) {
    came = left.get(shown.id) is some(time) and now - 120 <= time <= now + 120
    if shown.is_live and shown.time - shown.time % 60 <= now and not came {
      if untold.has(shown.id) { @unjudged.add(shown.id) } else { @promises.push(shown.id) }
    }

    if left.get(shown.id) is some(time) and (time - 1) / 15 * 15 == now { @announced.add(shown.id) }
  }
}

fn reading(town: Timetable, board: [Departure]) -> List<(Text, Int, Int, Bool)> {
  board.map(
    shown => (
      copy town.duties[shown.id.bus].route,
      Int(shown.destination),
      shown.time / 60,
      shown.is_live,
    )
  )
}

// Reads 07:42 or 07:42:15.
fn seconds_of_day(clock: Str) -> Int {
  parts = clock.split(':').map(part => part.to_int() else panic("that isn't a time"))
  parts[0] * 3600 + parts[1] * 60 + (parts.get(2) else 0)
}

fn between(line: Str, from: Str, until: Str) -> Text {
  (_, some(rest)) = line.cut_text(from) else panic("a line isn't worded as expected")
  rest.cut_text(until).0
}

const wordings: List<(Text, Text)> = [
  ("silent bus", "had gone silent"),
  ("skipped stop", "was going to skip this stop"),
  ("early turnaround", "was turning back early"),
  ("carried delay", "was still late from an earlier trip"),
  ("early start", "was early, and had to wait to start"),
  ("older report", "had an old report arrive late"),
  ("all causes", ""),
]

test "the printed figures agree with a second count of the day" {
  set_time_limit(120s)
  seed = each(2, 56, -7, 75)  // On day 75, a bus skips its last pickup, and isn't heard to be done.
  output = runner.run(["--seed", "{seed}"]).printout()

  var shadow = Shadow.new(), by_old = Marks {}, by_new = Marks {}, differing = 0
  town = copy shadow.town
  day = made_up_day.make(town, seed)
  left = pickups(town, made_up_day.run_buses(town, seed).0)
  untold = untold_calls(town, day, left)
  shadow.play(day, (now, boards) => {
    by_old.add(boards.by_old, left, untold, now)
    by_new.add(boards.by_new, left, untold, now)
    for stop, board in boards.by_old {
      if reading(town, board) != reading(town, boards.by_new[stop]) { differing += 1 }
    }
  })

  sides = [by_old, by_new]
  expect row(output, "buses shown as Due that didn't come")
    == sides.map(side => Set.of(side.promises).size)
  expect row(output, "time that they were shown so") == sides.map(side => 15 * side.promises.size)
  expect row(output, "buses that left while not on the board")
    == sides.map(side => left.size - side.announced.size)
  unjudged = sides.map(side => Int(side.unjudged.size))
  if seed == 75 {
    expect row(output, "buses shown as Due, outcome unknown") == unjudged
  } else {
    expect unjudged == [0, 0] and not output.contains("outcome unknown")
  }

  expect (try row(output, "all causes"))[1] == 15 * differing

  // Each difference has the right length and outcome, and is counted in the row for its cause.
  var printed = List<(Text, Int)>()
  for listed in runner.differences(output) {
    Listed { heading, account } = listed
    seconds = figure(between(heading, ", for ", "\n"))
    expect seconds
      == seconds_of_day(between(heading, " to ", ",")) - seconds_of_day(between(heading, ", ", " "))

    bus = town.duties.find_where(duty => duty.bus == between(account, "Bus ", ","))
      else panic("there's no such bus")
    scheduled = seconds_of_day(between(account, "scheduled for ", ","))
    call = town.duties[bus].calls.find_where(call => call.time == scheduled)
      else panic("there's no such call")
    expect heading.starts_with("{town.stops[town.duties[bus].calls[call].stop]}, ")
    match left.get(CallId { bus, call }) {
      some(time) =>
        expect seconds_of_day(between(account, "It really left at ", ".")) == time - time % 60
      none if untold.has(CallId { bus, call }) =>
        expect account.ends_with("It may or may not have picked up here.")
      none => expect account.ends_with("It never picked up here.")
    }

    printed.push((account, seconds))
  }

  for (title, wording) in wordings {
    lengths = printed.filter(one => one.0.contains(wording)).map(one => one.1)
    var expected: List<Int> = [lengths.size, lengths.sum()]
    if lengths.max() is some(longest) { expected.push(longest) }
    expect row(output, title) == expected
  }
}
