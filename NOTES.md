# Notes

## Open questions
- **Should `done` stand for a later pickup in a log that's cut short within a bus's last trip?** It
  does, so the pickups that were cut off count as "never". Without the last line of seed 1's log,
  each board has one more Due bus that "didn't come", though it did.
- **Should last night's other reports be set aside, like its `done`?** They aren't. After only
  `report 00:10:00 101 00:10:00 21:54 0`, from its last terminus, bus 101 is off the boards all day.
- **Which is a waiting bus's next trip, if it turns back at a trip's first call?** It's taken to be
  the one that it joins, at that trip's end, so it needs two minutes more there. After
  `report 08:59:00 101 08:59:00 08:00 0 turn 08:00`, its 09:00 is shown a minute late.

## Rules that must always hold
1. I'm never shown a bus that has already passed my stop, or that will skip it.
2. A bus is never due at a later stop before it's due at an earlier one.
3. A report that arrives late never undoes a newer one.
4. A bus that has gone silent is never called live. I'm shown its scheduled time.
5. A bus that's still coming isn't left off my board, unless sooner ones fill it, or it's silent
   and its scheduled time has gone by.
6. Every moment at which the two boards read differently is counted once, and no other moment is.
7. Replaying a made-up day's log prints exactly what that day prints.
8. No log crashes the program, or makes the new board break one of these rules.
9. What `--at` shows agrees with the listed differences.
10. A report that's dated over a minute ahead never changes a new board.
11. A waiting bus that got there on time is shown on time until it's due to leave, unless it reports
    otherwise.
12. The printout never says that a bus didn't come unless the log shows it.

## Other rules
- Rules 1 to 5 bind the new board only. The old desk's faults are what's being measured.
- A board only knows what it's been told, so rule 1 goes by the bus's newest report, however old.
- A newer report that puts a bus further back is a correction, so the bus returns to those boards.
- A bus that's stuck, and goes on reporting that it's on time, stays Due on both boards.
- An early turnaround is a bus that turns back before the end of its route. One that reaches the end
  ahead of time is handled too, as an early start.
- Two boards differ if they have the same lines in another order.
- Of two things that are wrong on a board at once, only the sooner is listed. So a short difference
  can hide a long one, or cut it in two.
- The town has no circular route. One in desk/ would need a cause of its own, or the command panics.
- A report is dated ahead if its SENT is after its ARRIVED. The new board believes one that's up to
  60 seconds ahead, 60 included. Beyond that it's dated in the future.
- A report speaks for the second when it was sent, or for the second when it arrived if it's dated
  ahead. Its age runs from then, and it says that the bus hadn't left NEXT by then.
- Which of two reports is newer goes by SENT, even if they're dated ahead. So a second copy of a
  report doesn't keep its bus live for longer.
- When a fast clock is put right, the new board passes over the reports that are dated before the
  one that it holds, for a minute at most. A difference that comes of it is an older report.
- Of two reports sent in the same second, the one from further along counts as newer. If they're
  from the same place too, one with a skip or a turn counts as newer than one with neither.
  Otherwise the first to arrive stays.
- The new board ignores a report that's dated in the future, or that doesn't fit the bus's duty.
  It never ignores one for the size of its delay.
- Each report is complete, so one that leaves out an earlier skip or turn withdraws it. Those in a
  silent bus's last report still hold.
- A silent bus leaves the board when its scheduled time goes by, even if it was last heard running
  late. That's where the new board's "buses that left while not on the board" come from.
- A bus is waiting if NEXT is where its trip ends or it turns back, and that call's time plus DELAY
  is before the second that the report speaks for. It's believed to have got there then. Its next
  trip starts at the latest of its scheduled time, two minutes after it got there, and the second
  that the report speaks for.
- Any other bus that hasn't left a stop by its time is taken to be at least that late, whatever it
  reports.
- A bus may run early within a trip, but is never predicted to start one early.
- A bus that will turn back has the turning stop as its destination. A skip doesn't change the
  destination.
- A bus isn't listed at the stop where its trip ends.
- Once a bus is live, all its remaining trips are, on both boards.
- Buses that are due in the same second are listed in the timetable's order.
- A made-up day ends when the last bus finishes, rounded up to a minute. A difference that's still
  going on when a day ends is printed as ending then.
- A report that's dated in the future stays so once that time has gone by. Until the old desk gets
  another from that bus, any difference over it is a "fast clock". One that's up to a minute ahead
  never is.
- Any other difference is put down to an older report only if the old desk would have been right
  about that departure with the newest. Otherwise it gets the first that applies of: a skip, a turn,
  silence, a carried delay, an early start, and a bus that's later than it says ("overdue bus").
- If a waiting bus is still there after both its next trip's scheduled start and its two minutes,
  what would be a carried delay on that trip is an overdue bus. On later trips it's a carried delay.
- The totals leave out the rows for an overdue bus and a fast clock when they're empty.
- Any `done` report that isn't set aside can stand for a later pickup. It doesn't matter how it's
  dated, whether a newer report follows it, or if it arrives after UNTIL.
- A countdown of 100 minutes or more widens its board's column of times, on all of that board's
  lines. If it's the old board, the new board and its heading move right by as much.
- Nothing follows the boards of `--at`, not even the count of lines set aside.
- Times after midnight print as a clock shows them. So a difference that's listed at 00:30:00 is
  asked for by `--at 24:30:00`.
- In a log, each part of a time has two digits. `hours` and a call have no seconds, and every other
  time has them. A delay has no plus sign, and one of over two days, late or early, is malformed.
- Any number of spaces separate a log's fields, but a tab doesn't. A line may be indented, even a
  comment. Lines are numbered from 1, counting blank ones and comments.
- A line that's malformed stops the run even if it would also have been set aside. Then no other
  line is named.
- A turn can't be made on a bus's last trip, or if NEXT is one of the calls that it cuts out. One
  that the bus has already made is fine, and so is one at either end of a trip.
- A pickup was given on an earlier line if that has the same bus and call, whatever its time.
