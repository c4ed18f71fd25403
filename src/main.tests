import system { FakeEnv, FakeLog, FakeStdout }

with Env = FakeEnv.new(), Log = FakeLog.new(), Stdout, Console = FakeStdout.new()

// The first line of each difference that was printed.
fn headings() -> List<Text> {
  Stdout.out.lines().map(line => line.utf8_lossy()).filter(line => line.contains(", for "))
}

test "a difference has its stop, its length, its cause and both boards" {
  Env.arguments = ["--stop", "library"]
  expect main() == 0
  expect headings().all(heading => heading.starts_with("Library, ")) and headings().is_sorted()
  expect Stdout.out.starts_with("""
    Library, 06:12:30 to 06:12:45, for 15s
      Bus 201, scheduled for 06:10, had an old report arrive late. It really left at 06:10.
        Old board at 06:12:30               New board
      * 2  Airport         Due live         7  Stadium       8 min live
        7  Stadium       8 min live         2  Airport       06:30 scheduled
        2  Airport       06:30 scheduled    2  Airport       06:50 scheduled
    """)
}

test "--longest lists that many, longest first" {
  Env.arguments = ["--longest", "2"]
  expect main() == 0
  expect headings() == [
    "Hospital, 17:20:00 to 18:28:30, for 1h 08m 30s",
    "Harbor, 17:06:30 to 18:00:30, for 54m 00s",
  ]
}

test "an unknown stop is refused, with the names of the real ones" {
  Env.arguments = ["--stop", "Moon"]
  expect main() == 2 and Stdout.out == ""
  expect Log.lines.any(line => line.contains("--stop has to be one of Harbor, Fish Market"))
}

test "a bad number is refused" {
  Env.arguments = each(["--longest", "-1"], ["--seed", "x"])
  expect main() == 2 and Stdout.out == ""
}
