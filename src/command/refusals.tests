// Options and logs that end the run before anything is printed. Those of --at are in at.tests.
import ./runner { Run, replay, run }

test "an unknown stop is refused, with the names of the real ones" {
  expect run(["--stop", "Moon"]).is_refused("--stop has to be one of Harbor, Fish Market")
}

test "a bad number is refused" {
  (option, number) = each(("--longest", "-1"), ("--seed", "x"))
  expect run([option, number]).is_refused(option)
}

test "--print-log takes no option but --seed" {
  option = each("--stop=Harbor", "--longest=1", "--log=day.log", "--at=08:00:00")
  expect run(["--print-log", option]).is_refused("--print-log takes no option but --seed")
}

test "--log can't be used with --seed, even the usual one" {
  expect replay("hours 08:00 08:01", ["--seed", "1"]).is_refused("--log can't be used with --seed")
}

test "a file that can't be read is refused" {
  expect run(["--log", "gone.log"])
    == Run { exit_code: 2, output: "", errors: [`shadow: "gone.log": no such file or folder`] }
}

test "a log that can't be used prints nothing, and names only its first bad line" {
  (log, why) = each(
    (
      "hours 08:00 08:05\n# The next line has no delay.\nreport 08:02:00 101 08:01:57 08:06\n",
      "line 3: expected report ARRIVED BUS SENT NEXT DELAY",
    ),
    (
      "hours 08:00 08:05\nleft 08:00:00 999 08:00\nhours 08:00 08:05\noops",
      "line 3: the hours were already given",
    ),
    ("left 08:00:00 999 08:00", "the log doesn't give its hours"),
  )

  expect replay(log) == Run { exit_code: 2, output: "", errors: ["shadow: {why}"] }
}
