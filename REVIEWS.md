# Reviews

## 2027-01-07, at b6a1db8
No bug was found.

### What was tried
- 3,000 random logs, against a separate model in Python that was written after reading the code.
  Every listed difference, total and set-aside line agreed, as did one `--at` for each log. They had
  clocks 59, 60 and 61 seconds fast, reports 120 and 121 seconds old, ties, repeats, delays of two
  days, skips, turns at either end of a trip, and hours that ran past midnight.
- Seeds -100 to 699. None panicked, and no new board had a Due bus that didn't come. Every fourth
  day was piped back in as a log, and printed the same.
- A log that was given twice, cut short, replaced during the run, reached through links, oddly
  named, or in CRLF, CR or UTF-16. Odd numbers, wrong options, and a full or closed output.
- 48 hours with a million reports took 6 seconds. With every call skipped in each report, it took 4.

### For the owner to decide
Each of these follows the written rules, but could hurt a user. The worst is first. "Seed 1" is the
log of that day, with only bus 101's SENT changed.

1. **A log that's cut short gives wrong totals, with no warning.** Its `left` lines are taken as
   complete, and `--print-log` puts them last. Without the last 400 lines of seed 1's log, "buses
   shown as Due that didn't come" goes from 62 and 0 to 451 and 394, and it exits with 0. A last line
   that's cut from a delay of `240` to `24` is believed too. Should it warn of a bus that has
   reports but no pickups, or of a last line with no newline?
2. **A slow clock does the harm that a fast one used to.** With seed 1's clock 3 minutes slow, the
   bus is "silent" all day, and the new board's "buses that left while not on the board" goes from 4
   to 74. At 100 seconds slow it flickers, for 3,162 "silent bus" differences in place of 53. Nothing
   in the printout points to the clock. Should it be allowed for, or named?
3. **A late bus that goes silent vanishes while it's still coming.** After only
   `report 08:05:00 101 08:05:00 08:06 600`, Fish Market's new board has dropped it by 08:07:15,
   though it's expected at 08:16. The new board missed a bus on 796 of the 800 days, and 19 on seed
   422. NOTES.md has this as a rule. Is it still wanted?
4. **A clock that's over a minute fast is believed just when its report was held up.** That report
   then looks fresh. With seed 1's clock 90 seconds fast, the new board shows 2 buses as Due that
   didn't come, where it had none. Should a bus stay distrusted after a report from the future?
5. **A fast clock and a held-up report together make a punctual bus look overdue.** A bus that's 60
   seconds fast says at 08:06:00 that it's on time, and that takes a minute to arrive:
   `report 08:07:00 101 08:07:00 08:06 0`. Town Hall then shows it a minute late, as "later than it
   said". With a true clock there's no difference. One report alone can't show that the clock is off.
6. **A bus whose fast clock is put right is shown at a stop that it has passed.** After
   `report 08:05:50 101 08:06:50 08:06 0` and `report 08:06:10 101 08:06:10 08:12 0`, Fish Market's
   new board has it Due until 08:08:00 if no more is heard, and blames an old report. This is the
   open question in NOTES.md.
7. **A skip is lost if it's sent in the same second as another report from the same place.** After
   `report 08:01:00 101 08:01:00 08:06 0` and `report 08:01:01 101 08:01:00 08:06 0 skip 08:06`, the
   bus stays on Fish Market's new board. Should the later arrival win that tie?
8. **A bus that will skip its last stop still has it as its destination.** After
   `report 08:05:00 101 08:05:00 08:06 0 skip 08:24`, Fish Market's new board says Hospital.

## 2027-01-07, at 5ab9c08
No bug was found. This second review looked where the one above didn't.

### What was tried
- The ticket's "prints exactly as before", against a build of 314bd45. Seeds 1 to 30, and 500 random
  logs with no report dated ahead, printed the same bytes. The 15 given cases pass too.
- 1,000 random logs, each compared with itself and not with a model. Shuffled lines changed nothing.
  Hours that were split in two gave the same differing moments and causes, and the halves' Due time
  and missed buses added up. Later reports never changed an earlier difference, and nor did `left`
  lines. `--stop`, `--longest` and `--at` each gave just their part of the whole list.
- 3,000 seeds from the whole 64-bit range, as logs. No bus went backward, started a trip early,
  picked up where it had said that it wouldn't, or reported a place that its pickups contradict.
- A run that was paused for 70 seconds, or interrupted, and 24 runs at once. Closed standard input
  and error, an empty environment, and a link to the program. With the Go process killed, or
  main.foreign missing, it says so and fails.
- A 48-hour log with 115,706 differences took 4 seconds. All of 300,000 set-aside lines were named
  to a reader of standard error that started 10 seconds late.

### For the owner to decide
These are new, and like the eight above they follow the written rules. The worst is first.

9. **A punctual bus is shown late if it names its terminus as NEXT while it waits there.** That's a
   fair reading of "the first call that the bus hasn't left", though no made-up bus does it. With
   `hours 08:25 08:35` and `report 08:29:55 101 08:29:55 08:24 0`, Hospital's new board says "2 min"
   at 08:30:00, as the bus leaves on time. It's called "still late from an earlier trip", and the
   old board is right. A punctual day of bus 101 goes from no differences to 124. With all of seed
   1's buses reporting so, "carried delay" goes from 79 to 794. When do real buses change NEXT?
10. **A log of part of a day says "It never picked up here" of buses that did.** Take seed 1's lines
    that are timed from 08:00:00 to 08:30:00, under `hours 08:00 08:30`. It says so of 23 of its 28
    differences, and that's true of only 4. One is bus 101's 08:06 at Fish Market, which left at
    08:30:16. Another is a call that isn't scheduled until 08:35. Unlike in 1, the log is whole for
    its hours. Should the sentence be left out if the bus could have come after UNTIL?
11. **A small difference hides a skipped stop from the list and the totals.** With
    `hours 08:00 08:02` and `report 08:00:00 102 08:00:00 08:02 0 skip 08:26`, "skipped stop" has 2
    minutes. Add `report 08:00:00 101 08:00:00 08:00 -60` and it has none, though Fish Market's old
    board still offers the 08:26. NOTES.md names this gap, but the totals don't. Is that enough?
12. **Last night's `done` keeps a silent bus off both boards all day.** With `hours 06:00 23:00` and
    only `report 00:10:00 101 00:10:00 done 0`, Harbor lists neither its 06:00 nor its 12:00. With
    no report it would have its scheduled times. Should a `done` from before its first trip count?
13. **One wrong skip loses the good ones in its report.** After
    `report 08:05:30 101 08:05:30 08:06 0 skip 08:06 skip 08:13`, the bus stays on Fish Market's new
    board. The line is named on standard error, as the ticket for logs asked.
14. **A bus that has turned is shown early if it stops mentioning the turn.** After
    `report 08:29:30 101 08:29:30 08:37 -300 turn 08:17`, Station's new board holds it to 08:37. The
    same report at 08:30:00 without the turn makes that "2 min". Do real buses go on sending it?

## Since those reviews
Points 7, 9, 10 and 12 are fixed, and so are the wrong totals in 1. The owner has left the rest as
they are.
