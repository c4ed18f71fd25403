// shadow [--seed N] [--stop NAME] [--longest N]
// shadow [--seed N] --print-log
//
// Gives a made-up day to the old desk and to the new predictions, and prints where they differ.
import cli
import io
import system
import ./differences { Difference }
import ./log_writer
import ./made_up_day
import ./printout
import ./score { Score }
import ./shadow { Shadow }

// Plays a made-up day through the old departure board and the new one, and prints each difference
// that a waiting passenger would have seen.
data Options {
  seed: Int = 1,    // which day to make up
  stop: Text?,      // list only this stop's differences
  longest: Count?,  // list only the N longest differences, longest first
  print_log: Bool,  // print only the made-up day, as a log
}
  where not print_log or (stop is none and longest is none),
    "--print-log takes no option but --seed"

type Count = Int where it >= 0, "can't be negative"

Options is cli.Cli {
  seed as "--seed N", stop as "--stop NAME", longest as "--longest N"
}

// The differences that were asked for, each with its stop.
fn chosen(trial: Shadow, only_stop: Size?, longest: Count?) -> List<(Size, Difference)> {
  var found = List<(Size, Difference)>()
  for stop, history in trial.histories {
    if only_stop is some(wanted) and stop != wanted { continue }
    for difference in history.differences { found.push((stop, difference)) }
  }

  found.sort_by_int(((_, difference)) => difference.from)
  if longest is some(count) {
    found.sort_by_int(((_, difference)) => -difference.seconds())
    found.truncate(min(count, found.size))
  }

  found
}

fn find_stop(stops: [Text], name: Str) -> Size {
  stops.find_where(stop => stop.equals_no_case_ascii(name)) else fail cli.invalid(
    "shadow",
    "--stop has to be one of {system.unquoted_line(stops.join(", "))}",
  )
}

fn run(options: Options) {
  var trial = Shadow.new()
  only_stop: Size? = if options.stop is some(name) {
    find_stop(trial.town.stops, name)
  } else {
    none
  }

  day = made_up_day.make(trial.town, options.seed)
  if options.print_log {
    io.with_stdout(add => add(log_writer.write(trial.town, day)))
    return
  }

  var old_score = Score {}, new_score = Score {}
  trial.play(day, (now, boards) => {
    old_score.mark(boards.by_old, day.pickups, now)
    new_score.mark(boards.by_new, day.pickups, now)
  })

  io.with_stdout(add => {
    for (stop, difference) in chosen(trial, only_stop, options.longest) {
      add(printout.difference(trial.town, day, stop, difference) + "\n")
    }

    add(printout.causes(trial.histories) + "\n")
    add(printout.scores(day, old_score, new_score))
  })
}

fn main() -> u8 {
  run(cli.read<Options>("shadow")) catch e {
    return match e {
      cli.Error(mistake) => cli.report(mistake)
      io.Error(reason) => io.report(1, "shadow: the output is incomplete: {reason}")
    }
  }

  0
}
