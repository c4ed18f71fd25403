// shadow [--seed N | --log FILE] [--stop NAME] [--longest N]
// shadow [--seed N | --log FILE] --stop NAME --at HH:MM:SS
// shadow [--seed N] --print-log
//
// Gives a day's reports to the old desk and to the new predictions, and prints where they differ.
import cli
import io
import system
import ./day { Day }
import ./desk_log { DeskLog, SetAside }
import ./differences { Difference }
import ./log_writer
import ./made_up_day
import ./outcomes { find_outcomes }
import ./printout
import ./score { Score }
import ./shadow { Shadow }
import ./time_text { format_hh_mm_ss, parse_hh_mm_ss }
import ./timetable { Time, Timetable }

// Plays a made-up day or a log through the old departure board and the new one, and prints each
// difference that a waiting passenger would have seen.
data Options {
  seed: Int?,       // which day to make up (1 by default)
  log: cli.File?,   // play this log instead
  stop: Text?,      // list only this stop's differences
  longest: Count?,  // list only the N longest differences, longest first
  at: Text?,        // print only the stop's two boards at this time
  print_log: Bool,  // print only the made-up day, as a log
}
  where not print_log or (log is none and stop is none and longest is none and at is none),
    "--print-log takes no option but --seed",
    log is none or seed is none, "--log can't be used with --seed",
    at is none or stop is not none, "--at needs --stop",
    at is none or longest is none, "--at can't be used with --longest"

type Count = Int where it >= 0, "can't be negative"

Options is cli.Cli {
  seed as "--seed N",
  log as "--log FILE",
  stop as "--stop NAME",
  longest as "--longest N",
  at as "--at HH:MM:SS"
}

// The differences that were asked for, each with its stop.
fn chosen(shadow: Shadow, only_stop: Size?, longest: Count?) -> List<(Size, Difference)> {
  var found = List<(Size, Difference)>()
  for stop, history in shadow.histories {
    if only_stop is some(wanted) and stop != wanted { continue }
    for difference in history.differences { found.push((stop, difference)) }
  }

  found.sort_by_int(((_, difference)) => difference.from)
  if longest is some(count) {
    found.sort_by_int(((_, difference)) => -difference.seconds())
    found.truncate(min(count, found.size))
  }

  found
}

fn find_stop(stops: [Text], name: Str) -> Size {
  stops.find_where(stop => stop.equals_no_case_ascii(name)) else fail cli.invalid(
    "shadow",
    "--stop has to be one of {system.unquoted_line(stops.join(", "))}",
  )
}

fn find_time(day: Day, text: Str) -> Time {
  if parse_hh_mm_ss(text) is some(time) and day.opens <= time < day.closes { return time }
  fail cli.invalid(
    "shadow",
    system.unquoted_line(
      "--at has to be a time from {format_hh_mm_ss(day.opens)}, "
        + "and before {format_hh_mm_ss(day.closes)}"
    ),
  )
}

// Why the log can't be played. Like a wrong option, it ends the run before anything is printed.
type BadLog { reason: LogLine }

fn read_log(town: Timetable, path: Path) -> DeskLog {
  contents = io.reader(path).read_all() catch e { fail BadLog { reason: "{e}" } }
  desk_log.read(town, contents) catch e {
    fail BadLog {
      reason: match e {
        :malformed(line, mistake) => "line {line}: {mistake.message}"
        :no_hours => "the log doesn't give its hours"
      },
    }
  }
}

// The day to play. Only a log can have lines that are set aside.
fn find_day(town: Timetable, options: Options) -> (Day, List<SetAside>) {
  file = options.log else return (made_up_day.make(town, options.seed else 1), [])
  DeskLog { day, set_aside } = take read_log(town, file.path())
  (day, set_aside)
}

// Prints the differences that were asked for, and then the totals.
fn list_differences(
  edit shadow: Shadow,
  day: Day,
  lines_set_aside: Size,
  only_stop: Size?,
  longest: Count?,
) {
  outcomes = find_outcomes(shadow.town, day)
  var old_score = Score.new(day), new_score = Score.new(day)
  shadow.play(day, (now, boards) => {
    if outcomes is some(all) {
      old_score.mark(boards.by_old, all, now)
      new_score.mark(boards.by_new, all, now)
    }
  })

  io.with_stdout(add => {
    for (stop, difference) in chosen(shadow, only_stop, longest) {
      add(printout.difference(shadow.town, outcomes, stop, difference) + "\n")
    }

    add(printout.causes(shadow.histories))
    if outcomes is not none { add("\n" + printout.scores(old_score, new_score)) }
    if lines_set_aside > 0 { add("\nLines set aside: {lines_set_aside}\n") }
  })
}

// Prints what one stop showed at one time.
fn show_stop(edit shadow: Shadow, day: Day, stop: Size, time: Time) {
  seen = shadow.play_for_snapshot(day, stop, time)
  found = shadow.histories[stop].at(seen.at)
  outcomes = find_outcomes(shadow.town, day)
  io.with_stdout(add => add(printout.snapshot(shadow.town, outcomes, stop, seen, found)))
}

fn run(options: Options) {
  var shadow = Shadow.new()
  only_stop: Size? = if options.stop is some(name) {
    find_stop(shadow.town.stops, name)
  } else {
    none
  }

  (day, set_aside) = find_day(shadow.town, options)
  at: Time? = if options.at is some(text) { find_time(day, text) } else { none }
  for aside in set_aside {
    Log.line("shadow: line {aside.line} is set aside: {aside.misfit.message}")
  }

  if options.print_log {
    io.with_stdout(add => add(log_writer.write(shadow.town, day)))
  } else if at is some(time) {
    show_stop(edit shadow, day, only_stop else panic("--at needs --stop"), time)
  } else {
    list_differences(edit shadow, day, set_aside.size, only_stop, options.longest)
  }
}

fn main() -> u8 {
  run(cli.read<Options>("shadow")) catch e {
    return match e {
      cli.Error(mistake) => cli.report(mistake)
      BadLog(bad) => io.report(2, "shadow: {bad.reason}")
      io.Error(reason) => io.report(1, "shadow: the output is incomplete: {reason}")
    }
  }

  0
}
