# Departure board in shadow
Plays a day of bus reports, made up or from a log, through an information desk's older Go module and
through new predictions, and prints each time that a waiting passenger would have seen two different
boards.

The Go module, in desk/, holds the timetable and each vehicle's last report. The new predictions
read their timetable from it. They carry a delay into the bus's next trips, follow diversions and
early turnarounds, and go back to scheduled times when a bus's reports stop.

## Running it
Build it with `stet build`, which needs Go 1.23 or later and a C compiler. Keep tmp/main.foreign
beside the program. A day takes about a second.

    tmp/main                                     # every difference, in order of time
    tmp/main --seed 2 --longest 0                # another day, and only its totals
    tmp/main --stop "Fish Market" --longest 1    # one stop's longest difference

The last of those prints:

    Fish Market, 07:42:15 to 08:12:15, for 30m 00s
      Bus 101, scheduled for 08:06, was still late from an earlier trip. It really left at 08:30.
        Old board at 08:05:15               New board
      * 1  Hospital      1 min live         1  Harbor        5 min live
        1  Harbor        5 min live       * 1  Hospital     14 min live
        1  Hospital     21 min live         1  Hospital     21 min live

    Cause, at all stops  Differences       In all     Longest
    silent bus                    53   7h 27m 00s     17m 30s
    skipped stop                   5   1h 08m 15s     23m 00s
    early turnaround              20   2h 38m 30s     28m 00s
    carried delay                 79  18h 22m 00s  1h 08m 30s
    early start                  151  11h 27m 15s      7m 30s
    older report                  50      16m 15s         30s
    all causes                   358  41h 19m 15s  1h 08m 30s

    Against what really happened             Old board  New board
    buses shown as Due that didn't come             62          0
    time that they were shown so            4h 41m 15s         0s
    buses that left while not on the board           0          4

A board has three lines, and is redrawn every 15 seconds. Two boards differ only if their routes,
destinations, minutes or labels do, line by line. The `*` marks the soonest departure that reads
differently on the two, or is missing from one. If only their order differs, it marks the first
that's out of place. A difference lasts while that's the same departure for the same cause. The
boards that are printed are from when they were first furthest apart over that departure. A board
that leaves it out is judged by what it has on that line.

A bus "didn't come" if it was shown as Due, and didn't pick up there within two minutes either side.
The totals always cover the whole town.

A missing pickup means "It never picked up here" only if that bus has pickups at both an earlier and
a later call. A `done` report will do for the later one, if the bus has a pickup on its last trip.
Otherwise "It may or may not have picked up here", and it isn't counted as a bus that didn't come.
If a board showed it as Due, it counts once in a last row, "buses shown as Due, outcome unknown",
which is left out when both boards have none. A made-up day is judged as its log would be.

It exits with 0 however many differences it finds, 2 for a wrong option or a log that it can't use,
and 1 if its printout couldn't be written. A pipe that closes early, as with `| head`, ends it
quietly with 141.

## Playing a log
    tmp/main --log day.log                       # with --stop or --longest, but not --seed
    tmp/main --seed 2 --print-log > day.log      # a made-up day, as a log

A log is played on the same timetable. Its lines come in any order, and may end in CRLF. Blank ones
and those that start with `#` are ignored. Hours run from 00 to 47, and a call is named by its bus's
scheduled time there.

    hours 08:00 08:30
    report 08:00:04 101 08:00:00 08:06 240 skip 08:12 turn 08:17
    left 08:10:05 101 08:06

- `hours FROM UNTIL` comes exactly once. Boards are redrawn from FROM, stopping before UNTIL.
- `report ARRIVED BUS SENT NEXT DELAY`. NEXT is the first call that the bus hasn't left, or `done`.
  DELAY is in seconds, negative if early, and two days at most. Any number of `skip CALL` may
  follow, then at most one `turn CALL`, where the bus turns back and joins its next trip. Reports
  are heard in order of arrival, with ties in the file's order, even those from before FROM.
- `left TIME BUS CALL` says when the bus really picked up. "Buses that left while not on the board"
  counts only those after FROM and no later than UNTIL. If no `left` line is kept, nothing is
  printed about what really happened.

A line is set aside if it names a bus or a call that the timetable lacks, a turn that can't be made,
or a pickup that's at a trip's end or was already given. So is a `done` report that arrives before
its bus's first scheduled call. Neither board sees such a line. Each is named on standard error, and
the printout ends with their count.

A bus may go on naming its terminus, or the stop where it turns back, as NEXT while it waits there.
Its DELAY then says when it got there.

Bus clocks drift, so the new board believes a report that's dated up to 60 seconds after it arrived,
as of the second when it arrived. One that's dated further ahead is believed by the old desk, and
ignored by the new board. While the old desk holds one of those, any difference over that bus is put
down to a "fast clock".

A file that can't be read, a malformed line, or a missing or second `hours` prints nothing. Standard
error says why, and names the first such line.

## What a stop showed at one time
    tmp/main --stop "Fish Market" --at 08:08:20  # with --log or --seed, but not --longest

This prints only that stop's two boards, from the last redraw at or before that time, which has to
be within the day. They're headed by the whole difference that was going on, or by "no difference".

    Fish Market, 07:42:15 to 08:12:15, for 30m 00s
      Bus 101, scheduled for 08:06, was still late from an earlier trip. It really left at 08:30.
        Old board at 08:08:15               New board
      * 1  Hospital        Due live         1  Harbor        5 min live
        1  Harbor        5 min live       * 1  Hospital     11 min live
        1  Hospital     18 min live         1  Hospital     19 min live

## Limits
- A slow clock looks like silence.
- A waiting bus whose DELAY keeps growing looks as if it's still on its way.
- A waiting bus that turns back at a trip's first call may be shown up to two minutes late.
- A log that has a bus's `done`, but only some of its last trip's pickups, says "never" of the
  missing ones.
- Last night's reports, other than `done`, are taken as today's, so start a log after them.

## What's proved
Of reading a log, whatever its bytes:
- Reading it never panics. If it's accepted, its hours run forward, its reports are in order of
  arrival, and each of them fits its bus's duty. No `done` among them arrived before its bus's first
  call.
- Looking a report up in the timetable loses nothing: it keeps its bus, times, next call, delay,
  skips and turn. Reading those from the line's text is only tested, and so is that every good line
  gets played.
- A turn at one of the bus's calls is refused only if the bus couldn't make it.
- A later line never changes a pickup.

Of the reports that reach the new board, for any timetable that's in order:
- A report is kept, whole, exactly when it fits its bus's duty, is dated at most a minute after it
  arrived, and is newer than the one that's held. The size of its delay never matters, and it
  changes no other bus.
- A report that's dated over a minute ahead changes nothing that the new boards are drawn from.
- A report never replaces one that's dated later. Of two from the same second, the one from further
  along wins. If they're from the same place, one with a skip or a turn wins over one with neither,
  whichever arrives first, and otherwise the first stays.

Of the new boards, for any reports. A bus's "newest report" is the one that those rules kept:
- A bus is never shown at a stop that its newest report says it has passed or will skip, including
  those beyond an early turnaround. On the trip where it will turn back, its destination is the
  turning stop.
- A live time is exactly what the newest report implies. For the rest of its trip, the bus is as
  late as it says, or as overdue as it was at its next call when it reported, whichever is more. It
  starts no trip early. It starts each later trip on time, or two minutes after it ends the one
  before, whichever is later, and keeps that delay to the trip's end. If it's already waiting, its
  next trip's two minutes run from when it got there, and that trip starts no sooner than the second
  that its report speaks for.
- If a waiting bus says that it got there at least two minutes before it's due to join its next
  trip, then until that time it's shown at its scheduled times for all of that trip.
- No live bus is promised sooner than its reported delay allows, on this trip or a later one.
- A fast clock doesn't make a bus late if its newest report says that it's on time, and arrived by
  the time that it was due at its next call. For the rest of that trip it's shown at its scheduled
  times, or as Due once they've gone by. If the report arrived later, a fast clock can make a
  punctual bus look late.
- Across all the boards at one moment, a bus's times never run backward, and none is in the past.
- A bus is live exactly when its newest report is at most two minutes old, both by its date and by
  its arrival. Otherwise it has its scheduled time.
- A bus that's still coming is on its stop's board, unless three that come before it fill the board,
  or it's silent and its scheduled time has gone by. A board is in order of time, with ties in the
  timetable's order, and lists no departure twice.

Of the comparison, for each redraw:
- A stop's differences gain those 15 seconds exactly when its two boards differ in a route, a
  destination, a minute, a label or their number of lines. They gain no other moment, and never
  overlap.
- If the boards differ, and any departure reads differently on them or is missing from one, the
  soonest such departure gets the blame.
- A difference goes on exactly when it ran up to this redraw, over the same departure and for the
  same cause. Otherwise a new one begins, and no earlier one changes.
- A difference keeps its boards until a redraw's are further apart. If both list the departure, that
  goes by its own two times.
- The cause that's found for a departure is true of that bus by its reports, and is the first that
  applies, in the order that NOTES.md gives. It's a fast clock exactly when the old desk's report is
  dated over a minute after it arrived. A bus is called overdue only if it already was when its
  report arrived.
- An older report is blamed only if the old desk holds one other than the newest, and the newest
  would have put it right. Once both sides hold a report from a bus, every departure of it that they
  treat differently has a cause. Both of these rest on a description of the old desk's rule. That
  the Go code follows it is only tested, and only on the town's timetable.
- Asked for a moment, a stop's differences give the one that covers it, and none if none does.
- A call's outcome is its pickup, if the day has one. If not, it's "never" exactly when the rule
  above says so, and otherwise unknown.
- A bus is counted as "Due that didn't come" exactly when it's shown as Due, and either never picked
  up there or did so over two minutes before or after. Each such redraw adds 15 seconds to the time
  that it was shown so. It's counted as "outcome unknown" exactly when it's shown as Due and its
  outcome is unknown.
- A bus is counted as on the board when it left exactly when the last redraw before its pickup
  listed it. Getting "buses that left while not on the board" from that count is only tested, and so
  are a made-up day's pickups, and the wording of each outcome.

Apart from reading a log, the proofs cover the calls that return, so they don't rule out a panic.

## What's only tested, or checked as it runs
- **The day's loop,** which hands both sides each report, notes when it arrived, and has every
  redraw compared, given its causes and marked. Whole days test that each differing redraw is
  recorded, and that no bus stays on a new board for over two minutes after it really left.
- **A log's format,** the order of reports that arrive together, and that the right lines are kept
  and named, have examples.
- **That a made-up day's log replays as that day.** Generated days read back equal from their logs,
  and four days' printouts are compared.
- **That playing a log never panics, and that `--at` agrees with the listed differences.** Both are
  tried on generated logs, as are the new board's four rules. A script plays a dirty log of 48
  hours.
- **That a fast clock is handled from the log to the boards.** Generated logs draw the same new
  boards without their reports that are over a minute ahead. A script plays a whole day with one
  bus's clock 20, 60 and 90 seconds fast.
- **Which departure gets the blame when only the order differs,** and how far apart the boards are
  when one of them leaves it out.
- **That the blame and the cause are recorded as they were found.** Whole days test each cause
  against what the bus really did, and against a second Go desk that gets no overtaken reports.
  Generated reports, of kinds that no made-up bus sends, are tested against that desk too.
- **That a log of a stretch of time never says that a bus didn't come when it did.** Generated
  stretches of made-up days are checked against all of those days' pickups. A log that has a bus's
  `done`, and only some of its last trip's pickups, can still say so.
- **The printout.** On four days, every total, and each difference's length and outcome, is checked
  against a second count. Generated boards test that the columns line up, and the wording of a sign
  has examples.
- **The Go module and the made-up day.**

The new boards are also tested against a slow model. That the timetable is in order, and names only
stops that exist, is checked as it's read from Go. That each difference has a cause is checked as
it's recorded, and the command panics if one doesn't. It also panics if a made-up day has a report
that the new board refuses as impossible.
