# Departure board in shadow
Plays a made-up day of bus reports through an information desk's older Go module and through new
predictions, and prints each time that a waiting passenger would have seen two different boards.

The Go module, in desk/, holds the timetable and each vehicle's last report. The new predictions
read their timetable from it. They carry a delay into the bus's next trips, follow diversions and
early turnarounds, and go back to scheduled times when a bus's reports stop.

## Running it
Build it with `stet build`, which needs Go 1.23 or later and a C compiler. Keep tmp/main.foreign
beside the program. A day takes about a second.

    tmp/main                                     # every difference, in order of time
    tmp/main --seed 2 --longest 0                # another day, and only its totals
    tmp/main --stop "Fish Market" --longest 1    # one stop's longest difference

The last of those prints:

    Fish Market, 07:42:15 to 08:12:15, for 30m 00s
      Bus 101, scheduled for 08:06, was still late from an earlier trip. It really left at 08:30.
        Old board at 08:06:30               New board
      * 1  Hospital        Due live         1  Harbor        6 min live
        1  Harbor        6 min live       * 1  Hospital     13 min live
        1  Hospital     20 min live         1  Hospital     20 min live

    Cause, at all stops  Differences       In all     Longest
    silent bus                    53   7h 27m 00s     17m 30s
    skipped stop                   5   1h 08m 15s     23m 00s
    early turnaround              20   2h 38m 30s     28m 00s
    carried delay                 79  18h 22m 00s  1h 08m 30s
    early start                  151  11h 27m 15s      7m 30s
    older report                  50      16m 15s         30s
    all causes                   358  41h 19m 15s  1h 08m 30s

    Against what really happened             Old board  New board
    buses shown as Due that didn't come             62          0
    time that they were shown so            4h 41m 15s         0s
    buses that left while not on the board           0          4

A board has three lines, and is redrawn every 15 seconds. Two boards differ only if their routes,
destinations, minutes or labels do. The `*` marks the bus behind the first disagreement, and a
difference lasts while that's the same bus for the same cause. The boards that are printed are from
when they were furthest apart over it. A bus "didn't come" if it was shown as Due, and didn't pick up
there within two minutes either side. The totals always cover the whole town.

It exits with 0 however many differences it finds, 2 for a wrong option, and 1 if output was lost.

## What's proved
Of the new boards, for any timetable that's in order, and any reports:
- A bus is never shown at a stop that its newest report says it has passed or will skip, including
  those beyond an early turnaround.
- Across all the boards at one moment, a bus's times never run backward, and none is in the past.
- A report never replaces one that was sent later.
- A bus whose newest report is over two minutes old is never live, and has its scheduled time.
- A bus that's still coming is on its stop's board, unless the board is full, or the bus is silent
  and its scheduled time has gone by.

Of the forecast: a bus starts each later trip on time, or two minutes after it ends the one before,
whichever is later. That the boards show the forecast's times is only tested.

Of the comparison: a dispute is found exactly when the two signs read differently. One stop's
differences never overlap, and each redraw that's recorded adds exactly 15 seconds to them.

## What's only tested, or checked as it runs
The exact times within a trip, and the destination of a bus that turns back, are tested against a
slow model. Whole days test that every differing redraw gets recorded, and that no bus stays on a new
board for over two minutes after it really left. The Go module, the made-up day, the wording of a
sign, the causes, the totals and the printing are only tested. That the timetable is in order, and
names only stops that exist, is checked as it's read from Go.
