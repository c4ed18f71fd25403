// Words the differences for a reader.
import unicode
import ./board { Departure }
import ./cause { Cause }
import ./differences { Difference, Dispute, History, Snapshot }
import ./outcomes { Outcomes }
import ./score { Score }
import ./sign
import ./time_text { format_hh_mm, format_hh_mm_ss, on_clock }
import ./timetable { CallId, Time, Timetable, hour, minute }

// These have room for "99 min", and a longer countdown widens both.
const time_width = 6
const board_width = 36

fn length(seconds: Int) -> Text {
  rest = "{(seconds % minute).zero_pad(2)}s"
  if seconds < minute { return "{seconds}s" }
  if seconds < hour { return "{seconds / minute}m {rest}" }
  "{seconds / hour}h {(seconds / minute % 60).zero_pad(2)}m {rest}"
}

table explanation(cause: Cause) -> Str {
  :silent        => "had gone silent"
  :skipped_stop  => "was going to skip this stop"
  :turned_early  => "was turning back early"
  :carried_delay => "was still late from an earlier trip"
  :early_start   => "was early, and had to wait to start"
  :overdue       => "was later than it said"
  :older_report  => "had an old report arrive late"
  :fast_clock    => "had a report dated in the future"
}

fn when_text(when: sign.When) -> Text {
  match when {
    :due => "Due"
    :minutes_away(count) => "{count} min"
    :scheduled(at) => format_hh_mm(on_clock(at * minute))
  }
}

// How much wider than usual a board's column of times has to be, to fit its longest countdown.
fn widening(shown: [Departure], now: Time) -> Int {
  longest = shown.map(departure => when_text(sign.when(departure, now)).size).max() else return 0
  max(longest - time_width, 0)
}

fn sign_text(line: sign.Line, widened_by: Int) -> Text {
  time = when_text(line.when).pad_start(time_width + widened_by)
  label = if line.when is :scheduled(_) { "scheduled" } else { "live" }
  "{line.route.pad_end(2)} {line.destination.pad_end(12)} {time} {label}"
}

// One board, with a mark on any disputed departure.
fn board_text(town: Timetable, shown: [Departure], now: Time, dispute: Dispute?) -> List<Text> {
  if shown.is_empty() { return ["  No more departures"] }
  widened_by = widening(shown, now)
  shown.map(departure => {
    mark = if dispute?.about == departure.id { "*" } else { " " }
    "{mark} {sign_text(sign.line(town, departure, now), widened_by)}"
  })
}

fn side_by_side(left: [Text], right: [Text], left_width: Int) -> Text {
  var text = ""
  for at in 0..max(left.size, right.size) {
    row = "  " + (left.get(at) else "").pad_end(left_width) + (right.get(at) else "")
    text.add("{row.trim_end()}\n")
  }

  text
}

fn both_boards(town: Timetable, seen: Snapshot, dispute: Dispute?) -> Text {
  width = board_width + widening(seen.old_board, seen.at)
  drawn_at = format_hh_mm_ss(on_clock(seen.at))
  side_by_side(["  Old board at {drawn_at}"], ["  New board"], width) + side_by_side(
    board_text(town, seen.old_board, seen.at, dispute),
    board_text(town, seen.new_board, seen.at, dispute),
    width,
  )
}

// When and why the boards differed, and what really happened.
fn heading(town: Timetable, outcomes: Outcomes?, stop: Size, found: Difference) -> Text {
  CallId { bus, call } = found.dispute.about
  duty = town.duties[bus]
  outcome = match outcomes.map(all => all[bus][call]) {
    some(:left(time)) => " It really left at {format_hh_mm(on_clock(time))}."
    some(:never_picked_up) => " It never picked up here."
    some(:unknown) => " It may or may not have picked up here."
    none => ""
  }

  (from, until) = (format_hh_mm_ss(on_clock(found.from)), format_hh_mm_ss(on_clock(found.until)))
  scheduled = format_hh_mm(on_clock(duty.calls[call].time))
  "{town.stops[stop]}, {from} to {until}, for {length(found.seconds())}\n"
    + "  Bus {duty.bus}, scheduled for {scheduled}, {explanation(found.dispute.cause)}.{outcome}\n"
}

// A difference, with both boards at their furthest apart.
pub fn difference(town: Timetable, outcomes: Outcomes?, stop: Size, found: Difference) -> Text {
  heading(town, outcomes, stop, found) + both_boards(town, found.widest, found.dispute)
}

// A stop's boards at one redraw, under the difference that was going on then.
pub fn snapshot(
  town: Timetable,
  outcomes: Outcomes?,
  stop: Size,
  seen: Snapshot,
  found: Difference?,
) -> Text {
  title =
    found.map(one => heading(town, outcomes, stop, one)) else "{town.stops[stop]}, no difference\n"
  title + both_boards(town, seen, found?.dispute)
}

fn totals_row(title: Str, found: [Difference]) -> List<Text> {
  longest = found.map(one => one.seconds()).max()
  [
    title,
    "{found.size}",
    length(found.sum(one => one.seconds())),
    longest.map(n => length(n)) else "-",
  ]
}

// How often and for how long each cause made boards differ, added up over every stop.
pub fn causes(histories: [History]) -> Text {
  found = histories.flat_map(history => history.differences)
  var rows: List<List<Text>> = [["Cause, at all stops", "Differences", "In all", "Longest"]]
  for cause in Cause.all {
    of_cause = found.filter(one => one.dispute.cause == cause)

    // No made-up bus does either of these, so their rows would be empty on every made-up day.
    if cause is :overdue | :fast_clock and of_cause.is_empty() { continue }
    rows.push(totals_row(cause.title, of_cause))
  }

  rows.push(totals_row("all causes", found))
  unicode.format_table(rows, [:left, :right, :right, :right])
}

// How each side did against what the buses really did.
pub fn scores(by_old: Score, by_new: Score) -> Text {
  var rows: List<List<Text>> = [
    ["Against what really happened", "Old board", "New board"],
    [
      "buses shown as Due that didn't come",
      "{by_old.falsely_due.size}",
      "{by_new.falsely_due.size}",
    ],
    [
      "time that they were shown so",
      length(by_old.falsely_due_seconds),
      length(by_new.falsely_due_seconds),
    ],
    ["buses that left while not on the board", "{by_old.missed()}", "{by_new.missed()}"],
  ]

  (old_unknown, new_unknown) = (by_old.due_unknown.size, by_new.due_unknown.size)
  if old_unknown > 0 or new_unknown > 0 {
    rows.push(["buses shown as Due, outcome unknown", "{old_unknown}", "{new_unknown}"])
  }

  unicode.format_table(rows, [:left, :right, :right])
}
