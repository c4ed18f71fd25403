# Notes

## Open questions
- **What should the board say of a bus that's stuck, and goes on reporting that it's on time?** Once
  its time has come, the new board shows it as Due for as long as that lasts, as the old one does.
  That's the passengers' complaint, and no made-up bus does it, so the new board's count of buses
  that didn't come leaves it out. The board could say "Delayed" after a few minutes instead.
- **Do two boards differ if they have the same lines in another order?** They're taken to, as when
  two buses that are due in the same minute change places. That could be ignored instead.
- **Should two things that are wrong on a board at once both be listed?** Only the sooner is, so a
  short difference can hide a long one or cut it in two. Listing both would give each its full
  length, but count some moments twice.
- **Will the town have a circular route?** It's taken not to. The old desk leaves a bus off the
  board at its own destination, even as it sets out, and there's no cause for that. So with such a
  route in desk/ the tests fail and the command panics. It would need a cause of its own.
- **Do the rules bind the old desk too?** They're taken to bind the new board only. The old desk
  has the faults that passengers complain of, such as keeping whichever report arrived last, since
  those are what the shadow run is there to measure.
- **What's an early turnaround?** It could be a bus that turns back before the end of its route, or
  one that reaches the end ahead of time. Both are handled.
- **What if a newer report puts a bus behind where an older one did?** Then rules 1 and 3 pull
  apart. The newer report is taken as a correction, so the bus comes back onto those boards.
  Otherwise one wrong position could hide a bus for hours.
- **What does "has passed" mean between reports?** A board only knows what it's been told, so rule 1
  goes by the bus's newest report, however old that is.

## Rules that must always hold
1. I'm never shown a bus that has already passed my stop, or that will skip it.
2. A bus is never due at a later stop before it's due at an earlier one.
3. A report that arrives late never undoes a newer one.
4. A bus that has gone silent is never called live. I'm shown its scheduled time.
5. A bus that's still coming isn't left off my board, unless sooner ones fill it, or it's silent
   and its scheduled time has gone by.
6. Every moment at which the two boards read differently is counted once, and no other moment is.

## Other rules
- A report's age runs from when it was sent, and not from when it arrived.
- Of two reports sent in the same second, the one from further along counts as newer. If
  they're from the same place too, the first to arrive stays.
- The new board ignores a report that's dated in the future, or that doesn't fit the bus's duty.
  It never ignores one for the size of its delay.
- Each report is complete, so one that leaves out an earlier skip or turn withdraws it. Those in a
  silent bus's last report still hold.
- A silent bus leaves the board when its scheduled time goes by, even if it was last heard running
  late. That's where the new board's "buses that left while not on the board" come from.
- A bus that hasn't left a stop by its time is taken to be at least that late, whatever it reports.
- A bus may run early within a trip, but is never predicted to start one early.
- A bus that will turn back has the turning stop as its destination. A skip doesn't change the
  destination.
- A bus isn't listed at the stop where its trip ends.
- Once a bus is live, all its remaining trips are, on both boards.
- Buses that are due in the same second are listed in the timetable's order.
- The day ends when the last bus finishes, rounded up to a minute. A difference that's still going
  on is printed as ending then.
- A difference is put down to an older report only if the old desk would have been right about that
  departure with the newest. Otherwise it gets the first that applies of: a skip, a turn, silence,
  a carried delay, an early start, and a bus that's later than it says ("overdue bus"). No made-up
  bus is that, so the totals leave out that row when it's empty.
