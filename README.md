# Departure board in shadow
Passengers complain about buses that count down to zero and never come. This command measures
whether new predictions would serve them better than the information desk's old ones. It plays a day
of bus reports through both, and prints each time that someone waiting at a stop would have seen two
different boards, with the cause and how long it lasted.

The old desk is a Go module, in desk/, which also holds the town's timetable. Unlike the old desk,
the new predictions carry a delay into a bus's next trips, follow skipped stops and early
turnarounds, and go back to scheduled times when a bus's reports stop.

## Trying it
Build the program with `stet build`, which needs Go 1.23 or later and a C compiler. It writes
tmp/main, which needs the folder tmp/main.foreign beside it. Then save this log as day.log:

    # Bus 101 is ten minutes late into Hospital.
    hours 08:30 08:34
    report 08:29:55 101 08:29:50 08:24 600
    report 08:31:25 101 08:31:20 08:24 600
    report 08:32:55 101 08:32:50 08:24 600
    left 08:27:00 101 08:17
    left 08:36:00 101 08:30
    left 08:32:00 102 08:32

Bus 101 says three times that it will be 600 seconds late for its 08:24 call, and the `left` lines
say when buses really picked up. Ask what a passenger at Hospital would have seen:

    tmp/main --log day.log --stop Hospital

It prints:

    Hospital, 08:30:00 to 08:34:00, for 4m 00s
      Bus 101, scheduled for 08:30, was still late from an earlier trip. It really left at 08:36.
        Old board at 08:30:00               New board
      * 1  Harbor          Due live       * 1  Harbor        6 min live
        1  Harbor        08:50 scheduled    1  Harbor        08:50 scheduled
        1  Harbor        09:10 scheduled    1  Harbor        09:10 scheduled

    Cause, at all stops  Differences   In all  Longest
    silent bus                     0       0s        -
    skipped stop                   0       0s        -
    early turnaround               0       0s        -
    carried delay                  5  20m 00s   4m 00s
    early start                    0       0s        -
    older report                   0       0s        -
    all causes                     5  20m 00s   4m 00s

    Against what really happened            Old board  New board
    buses shown as Due that didn't come             1          0
    time that they were shown so               4m 00s         0s
    buses that left while not on the board          0          0

The old board said "Due" for four minutes, while the new one counted down to when the bus really
left. The totals always cover the whole town, where this bus made five stops' boards differ.

## Options
| Option | What it does |
|-|-|
| `--log FILE` | Plays this log. It can't be used with `--seed`. |
| `--seed N` | Plays a made-up day, which takes about a second. With neither option, the seed is 1. |
| `--stop NAME` | Lists only this stop's differences. |
| `--longest N` | Lists only the N longest differences, longest first. Otherwise they're in order of time. |
| `--at HH:MM:SS` | Prints only one stop's two boards at this time. It needs `--stop`, and can't be used with `--longest`. |
| `--print-log` | Prints only the made-up day, as a log. It takes no option but `--seed`. |

The time for `--at` has to be within the day. Its boards are from the last redraw at or before that
time, and are headed by the whole difference that was going on, or by "no difference".

The command exits with 0 however many differences it finds, 2 for a wrong option or a log that it
can't use, and 1 if its printout couldn't be written. A pipe that closes early, as with `| head`,
ends it quietly with 141.

## Reading the printout
A board has three lines, and is redrawn every 15 seconds. Two boards differ only if their routes,
destinations, minutes or labels do, line by line. The `*` marks the soonest departure that reads
differently on the two, or is missing from one. If only their order differs, it marks the first
that's out of place. A difference lasts while that's the same departure for the same cause. The
boards that are printed are from when they were first furthest apart over that departure. A board
that leaves it out is judged by what it has on that line.

| Cause | What it means |
|-|-|
| silent bus | The bus's newest report is over two minutes old, so the new board has gone back to its scheduled time. |
| skipped stop | The bus has said that it won't stop here, and the old board still lists it. |
| early turnaround | The bus will turn back before the end of its route, so it misses this stop or has a nearer destination. |
| carried delay | The bus is still late from an earlier trip, and the old board has it on time. |
| early start | The bus is early, but has to wait to start its trip, and the old board has it leaving early. |
| overdue bus | The bus still hadn't left a stop when, by its own delay, it should have. |
| older report | A report arrived after a newer one, and the old desk believed it. |
| fast clock | The old desk believed a report that was dated over a minute after it arrived. |

The last table compares each board with what the buses really did. A bus "didn't come" if it was
shown as Due, and didn't pick up there within two minutes either side. It "left while not on the
board" if the last redraw before its pickup didn't list it. On the new board that happens when a
late bus goes silent, since it's dropped once its scheduled time has gone by.

A missing pickup means "It never picked up here" only if that bus has pickups at both an earlier and
a later call. A `done` report will do for the later one, if the bus has a pickup on its last trip.
Otherwise "It may or may not have picked up here", and it isn't counted as a bus that didn't come.
If a board showed it as Due, it counts once in a last row, "buses shown as Due, outcome unknown",
which is left out when both boards have none. A made-up day is judged as its log would be.

## Writing a log
A log is played on the town's timetable. A *call* is one of a bus's visits to a stop, and is named
by its scheduled time. Hours run from 00 to 47. The lines may come in any order, and may end in
CRLF. Blank ones and those that start with `#` are ignored, and there are three other kinds:

- `hours FROM UNTIL` comes exactly once. Boards are redrawn from FROM, stopping before UNTIL.
- `report ARRIVED BUS SENT NEXT DELAY` is what a bus said. NEXT is the first call that it hasn't
  left, or `done`. DELAY is in seconds, negative if early, and two days at most. Any number of
  `skip CALL` may follow, then at most one `turn CALL`, where the bus turns back and joins its next
  trip. Reports are heard in order of arrival, with ties in the file's order, even those from before
  FROM.
- `left TIME BUS CALL` says when the bus really picked up. "Buses that left while not on the board"
  counts only those after FROM and no later than UNTIL. If no `left` line is kept, nothing is
  printed about what really happened.

A bus may go on naming its terminus, or the stop where it turns back, as NEXT while it waits there.
Its DELAY then says when it got there.

Bus clocks drift, so the new board believes a report that's dated up to 60 seconds after it arrived.
It ignores one that's dated further ahead.

A line is set aside if it names a bus or a call that the timetable lacks, a turn that can't be made,
or a pickup that's at a trip's end or was already given. So is a `done` report that arrives before
its bus's first scheduled call. Neither board sees such a line. Each is named on standard error, and
the printout ends with their count.

If the file can't be read, a line is malformed, or `hours` is missing or repeated, nothing is
printed. Standard error says why, and names the first such line. NOTES.md has the finer rules.

## Limits
- A slow clock looks like silence.
- A waiting bus whose DELAY keeps growing looks as if it's still on its way.
- A waiting bus that turns back at a trip's first call may be shown up to two minutes late.
- A log that has a bus's `done`, but only some of its last trip's pickups, says "never" of the
  missing ones.
- Last night's reports, other than `done`, are taken as today's, so start a log after them.

## What's proved
`stet prove` shows that these hold for every input. Reading a log is proved never to panic. The
other proofs cover the calls that return, so they don't rule out a panic.

The new board:
- It never shows a bus at a stop that the bus's newest report says it has passed or will skip.
- A bus's times never run backward from one stop to the next, and none is in the past.
- An older report never replaces a newer one, and one that's dated over a minute ahead is ignored.
  Any other report that fits the bus's timetable is kept if it's newer, however long its delay.
- A bus is live exactly when its newest report is at most two minutes old. Otherwise it has its
  scheduled time.
- A live time is exactly what the newest report implies, by the rules in NOTES.md, and is never
  sooner than the reported delay allows.
- If a waiting bus says that it got there at least two minutes before its next trip, that trip is
  shown on time until it's due to start.
- A bus that's still coming is on its stop's board, unless three that come before it fill the board,
  or it's silent and its scheduled time has gone by.

The comparison, at each redraw:
- A stop's differences gain those 15 seconds exactly when its two boards read differently.
- If any departure reads differently or is missing from a board, the soonest such one is blamed.
- The cause that's found for a departure is true of that bus by its reports, and is the first that
  applies.
- "It never picked up here", "didn't come" and "outcome unknown" are decided by the rules above.

## What's only tested
`stet test --scripts` runs the tests. These parts have no proof:
- **The day's loop** hands both sides each report, and has every redraw compared, given its causes
  and scored. It's tested on whole made-up days and on generated logs, which also check that playing
  a log never panics and that `--at` agrees with the listed differences.
- **A log's text** is tested by examples, for how each line is read and which are set aside.
  Made-up days are tested to read back from their logs, and to print the same.
- **The old desk's rule** is described in the proofs of causes. That the Go code follows that
  description is tested, on the town's timetable only.
- **The blame when only the order differs** has examples, and so does the choice of boards to print
  when one of them leaves the departure out.
- **The printout** has its totals, including "buses that left while not on the board", checked
  against a second count on four days. Generated logs of a stretch of a day test that it doesn't say
  that a bus never came when it did. Its wording has examples.
- **The Go module and the made-up day** have tests of their own.

The new boards are also tested against a slow model. Three things are checked as the command runs,
and stop it if they fail: that the timetable is in order and names only stops that exist, that each
difference has a cause, and that the new board is given no report that it refuses as impossible.

## Where things are
The code is in src/, where a module's own tests are beside it. The tests in src/command/ run the
whole command, with a file for each subject, such as fast clocks or `--at`. The scripts in test/ run
the built program.
