// Runs the whole command on a fake machine, and reads what it printed.
import system { FakeDisk, FakeEnv, FakeLog, FakeStdin, FakeStdout }
import ../main

pub data Run { exit_code: u8, output: Text, errors: List<Text> }

// Runs the command in a folder whose only file is day.log.
pub fn run(arguments: [Text], day_log: [u8] = []) -> Run {
  with Env = FakeEnv.new(), Log = FakeLog.new(), Stdout, Console = FakeStdout.new() {
    with Fs, Disk, FileInfo, FileControl = FakeDisk.new(), Stdin = FakeStdin.new("") {
      Env.arguments = copy arguments
      Fs.files["day.log"] = copy day_log
      exit_code = main.main()
      Run {
        exit_code,
        output: Stdout.out.utf8() else panic("the output is text"),
        errors: Log.lines,
      }
    }
  }
}

pub fn replay(log: [u8], options: [Text] = []) -> Run { run(["--log", "day.log"] + options, log) }

// The output of a run that has to succeed, with nothing on standard error.
pub fn Run.printout(self) -> Text {
  expect @exit_code == 0 and @errors.is_empty()
  @output
}

// Whether the run exited with 2 and printed nothing, and standard error gave this reason.
pub fn Run.is_refused(self, reason: Str) -> Bool {
  @exit_code == 2 and @output == "" and @errors[0].contains(reason)
}

// The two lines above a difference's boards. The heading has its stop and its times, and the
// account has its bus, its cause and its outcome.
pub data Listed { heading: Text, account: Text }

pub fn differences(output: Str) -> List<Listed> {
  lines = output.lines()
  var found = List<Listed>()
  for at, heading in lines {
    if heading.contains(", for ") { found.push(Listed { heading, account: lines[at + 1] }) }
  }

  found
}

// The figures in the row of totals that has this title, leaving out any "-".
pub fn row(output: Str, title: Str) -> List<Int>? {
  line = try output.lines().first_where(one => one.starts_with(title))
  cells = line[title.size..].split_text("  ").map(cell => cell.trim())
  cells.filter(cell => cell != "" and cell != "-").map(cell => figure(cell))
}

// Reads a count, or a length such as "1h 02m 05s" as seconds.
pub fn figure(cell: Str) -> Int {
  cell.words().list().sum(word => {
    unit = if word.ends_with("h") { 3600 } else if word.ends_with("m") { 60 } else { 1 }
    unit * (word.trim_chars(ascii_set("hms")).to_int() else panic("that isn't a figure"))
  })
}
