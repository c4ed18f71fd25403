# Departure board in shadow
Plays a made-up day of bus reports through an information desk's older Go module and through new
predictions, and prints each time that a waiting passenger would have seen two different boards.

The Go module, in desk/, holds the timetable and each vehicle's last report. The new predictions
read their timetable from it. They carry a delay into the bus's next trips, follow diversions and
early turnarounds, and go back to scheduled times when a bus's reports stop.

## Running it
Build it with `stet build`, which needs Go 1.23 or later and a C compiler. Keep tmp/main.foreign
beside the program. A day takes about a second.

    tmp/main                                     # every difference, in order of time
    tmp/main --seed 2 --longest 0                # another day, and only its totals
    tmp/main --stop "Fish Market" --longest 1    # one stop's longest difference

The last of those prints:

    Fish Market, 07:42:15 to 08:12:15, for 30m 00s
      Bus 101, scheduled for 08:06, was still late from an earlier trip. It really left at 08:30.
        Old board at 08:05:15               New board
      * 1  Hospital      1 min live         1  Harbor        5 min live
        1  Harbor        5 min live       * 1  Hospital     14 min live
        1  Hospital     21 min live         1  Hospital     21 min live

    Cause, at all stops  Differences       In all     Longest
    silent bus                    53   7h 27m 00s     17m 30s
    skipped stop                   5   1h 08m 15s     23m 00s
    early turnaround              20   2h 38m 30s     28m 00s
    carried delay                 79  18h 22m 00s  1h 08m 30s
    early start                  151  11h 27m 15s      7m 30s
    older report                  50      16m 15s         30s
    all causes                   358  41h 19m 15s  1h 08m 30s

    Against what really happened             Old board  New board
    buses shown as Due that didn't come             62          0
    time that they were shown so            4h 41m 15s         0s
    buses that left while not on the board           0          4

A board has three lines, and is redrawn every 15 seconds. Two boards differ only if their routes,
destinations, minutes or labels do, line by line. The `*` marks the soonest departure that reads
differently on the two, or is missing from one. If only their order differs, it marks the first
that's out of place. A difference lasts while that's the same departure for the same cause. The
boards that are printed are from when they were first furthest apart over that departure. A board
that leaves it out is judged by what it has on that line.

A bus "didn't come" if it was shown as Due, and didn't pick up there within two minutes either side.
The totals always cover the whole town.

It exits with 0 however many differences it finds, 2 for a wrong option, and 1 if its printout
couldn't be written. A pipe that closes early, as with `| head`, ends it quietly with 141.

## What's proved
Of the reports, for any timetable that's in order:
- A report is kept, whole, exactly when it fits its bus's duty, isn't from the future, and is newer
  than the one that's held. The size of its delay never matters, and it changes no other bus.
- A report never replaces one that was sent later. Of two from the same second, the one from further
  along wins, and if they're from the same place, the first stays.

Of the new boards, for any reports:
- A bus is never shown at a stop that its newest report says it has passed or will skip, including
  those beyond an early turnaround. One that will turn back has the turning stop as its destination.
- A live time is exactly what the newest report implies. The bus is as late as it says, or as it
  already was, for the rest of its trip, and starts no trip early. It starts each later trip on time,
  or two minutes after it ends the one before, whichever is later, and keeps that delay to the end.
- No live bus is promised sooner than its reported delay allows, on this trip or a later one.
- Across all the boards at one moment, a bus's times never run backward, and none is in the past.
- A bus is live exactly when its newest report is at most two minutes old. Otherwise it has its
  scheduled time.
- A bus that's still coming is on its stop's board, unless three that come before it fill the board,
  or it's silent and its scheduled time has gone by. A board is in order of time, with ties in the
  timetable's order, and lists no departure twice.

Of the comparison, for each redraw:
- A stop's differences gain those 15 seconds exactly when its two boards differ in a route, a
  destination, a minute, a label or their number of lines. They gain no other moment, and never
  overlap.
- If the boards differ, and any departure reads differently on them or is missing from one, the
  soonest such departure gets the blame.
- A difference goes on exactly when it ran up to this redraw, over the same departure and for the
  same cause. Otherwise a new one begins, and no earlier one changes.
- A difference keeps its boards until a redraw's are further apart. If both list the departure, that
  goes by its own two times.
- The cause that's found for a departure is true of that bus by its reports, and is the first that
  applies. An older report is blamed only if the old desk holds one other than the newest, and the
  newest would have put it right. Once both sides hold a report from a bus, no departure of it that
  they treat differently lacks a cause. Those last two rest on a description of the old desk's rule.
  That the Go code follows it is only tested, and only on the town's timetable.
- The totals against what really happened gain exactly the lines that were falsely Due, and those
  whose bus left before the next redraw. Finding when a bus really left is only tested.

The proofs cover the calls that return, so they don't rule out a panic.

## What's only tested, or checked as it runs
- **The day's loop,** which hands both sides each report, and has every redraw compared, given its
  causes and marked. Whole days test that each differing redraw is recorded, and that no bus stays
  on a new board for over two minutes after it really left.
- **Which departure gets the blame when only the order differs,** and how far apart the boards are
  when one of them leaves it out.
- **That the blame and the cause are recorded as they were found.** Whole days test each cause
  against what the bus really did, and against a second Go desk that gets no overtaken reports.
  Generated reports, of kinds that no made-up bus sends, are tested against that desk too.
- **The printout.** On three days, every total, and each difference's length and outcome, is checked
  against a second count. The layout and the wording of a sign have examples.
- **The Go module and the made-up day.**

The new boards are also tested against a slow model. That the timetable is in order, and names only
stops that exist, is checked as it's read from Go. That each difference has a cause is checked as
it's recorded, and the command panics if one doesn't. It also panics if the made-up day has a report
that the new board refuses as impossible or from the future.
