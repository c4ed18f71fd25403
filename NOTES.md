# Notes

## Rules that must always hold
The first five bind only the new board, since the old desk's faults are what's being measured.

1. I'm never shown a bus that has already passed my stop, or that will skip it. That goes by the
   bus's newest report, however old.
2. A bus is never due at a later stop before it's due at an earlier one.
3. A report that arrives late never undoes a newer one.
4. A bus that has gone silent is never called live. I'm shown its scheduled time.
5. A bus that's still coming isn't left off my board, unless sooner ones fill it, or it's silent
   and its scheduled time has gone by.
6. Every moment at which the two boards read differently is counted once, and no other moment is.
7. Replaying a made-up day's log prints exactly what that day prints.
8. No log crashes the program, or makes the new board break one of these rules.
9. What `--at` shows agrees with the listed differences.
10. A report that's dated over a minute ahead never changes a new board.
11. A waiting bus that got there on time is shown on time until it's due to leave, unless it reports
    otherwise.
12. The printout never says that a bus didn't come unless the log shows it.

## Other rules
### Reports
- A report speaks for the earlier of its SENT and its ARRIVED. Its age runs from then, and it says
  that the bus hadn't left NEXT by then.
- Which of two reports is newer goes by SENT, even if they're dated ahead. So a second copy doesn't
  keep a bus live for longer, and when a fast clock is put right, its reports are passed over as
  older ones for up to a minute. Within one second, the report from further along is newer, and then
  one with a skip or a turn is newer than one with neither. Otherwise the first to arrive stays.
- A newer report replaces all that the last one said, whatever the size of its delay. It withdraws
  any skip or turn that it leaves out, and if it puts the bus further back, the bus returns to those
  boards.

### The new board
- A bus is as late for the rest of its trip as it says, or as it already was at NEXT when it
  reported, whichever is more. So a stuck bus that goes on saying that it's on time stays Due.
- A bus may run early within a trip, but never starts one early. It starts each later trip on time,
  or two minutes after it ends the one before, whichever is later.
- A bus is waiting if NEXT is where its trip ends or it turns back, and that call's time plus DELAY
  is before the second that the report speaks for. Its two minutes then run from when it got there,
  and its next trip starts no sooner than that second.
- A bus that will turn back has the turning stop as its destination on that trip. A skip doesn't
  change the destination.
- A bus isn't listed at the stop where its trip ends.
- Once a bus is live, all its remaining trips are, on both boards.
- Buses that are due in the same second are listed in the timetable's order.

### Differences and their causes
- Of two things that are wrong on a board at once, only the sooner is listed. So a short difference
  can hide a long one, or cut it in two.
- A difference gets the first cause that applies of: a fast clock, a skipped stop, an early
  turnaround, a silent bus, a carried delay, an early start and an overdue bus. It's put down to an
  older report only if the old desk would have been right about that departure with the newest.
- A fast clock stays the cause until the old desk gets another report from that bus, even after the
  report's date has come.
- If a waiting bus is still there after both its next trip's scheduled start and its two minutes,
  what would be a carried delay on that trip is an overdue bus. On later trips it's a carried delay.
- The town has no circular route. One in desk/ would need a cause of its own, or the command panics.
- A made-up day ends when the last bus finishes, rounded up to a minute. A difference that's still
  going on when a day ends is printed as ending then.

### The printout
- The totals leave out the rows for an overdue bus and a fast clock when they're empty.
- Any `done` report that isn't set aside can stand for a later pickup. It doesn't matter how it's
  dated, whether a newer report follows it, or if it arrives after UNTIL.
- A countdown of 100 minutes or more widens its board's column of times, on all of that board's
  lines. If it's the old board, the new board and its heading move right by as much.
- Nothing follows the boards of `--at`, not even the count of lines set aside.
- Times after midnight print as a clock shows them. So a difference that's listed at 00:30:00 is
  asked for by `--at 24:30:00`.

### Logs
- Each part of a time has two digits. `hours` and a call have no seconds, and every other time has
  them. A delay has no plus sign, and one of over two days, late or early, is malformed.
- Any number of spaces separate the fields, but a tab doesn't. A line may be indented, even a
  comment. Lines are numbered from 1, counting blank ones and comments.
- A line that's malformed stops the run even if it would also have been set aside. Then no other
  line is named.
- A turn can't be made on a bus's last trip, or if NEXT is one of the calls that it cuts out. One
  that the bus has already made is fine, and so is one at either end of a trip.
- A pickup was given on an earlier line if that has the same bus and call, whatever its time.
