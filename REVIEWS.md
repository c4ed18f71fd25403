# Reviews

## 2027-01-07, at b6a1db8
No bug was found.

### What was tried
- 3,000 random logs, against a separate model in Python that was written after reading the code.
  Every listed difference, total and set-aside line agreed, as did one `--at` for each log. They had
  clocks 59, 60 and 61 seconds fast, reports 120 and 121 seconds old, ties, repeats, delays of two
  days, skips, turns at either end of a trip, and hours that ran past midnight.
- Seeds -100 to 699. None panicked, and no new board had a Due bus that didn't come. Every fourth
  day was piped back in as a log, and printed the same.
- A log that was given twice, cut short, replaced during the run, reached through links, oddly
  named, or in CRLF, CR or UTF-16. Odd numbers, wrong options, and a full or closed output.
- 48 hours with a million reports took 6 seconds. With every call skipped in each report, it took 4.

### For the owner to decide
Each of these follows the written rules, but could hurt a user. The worst is first. "Seed 1" is the
log of that day, with only bus 101's SENT changed.

1. **A log that's cut short gives wrong totals, with no warning.** Its `left` lines are taken as
   complete, and `--print-log` puts them last. Without the last 400 lines of seed 1's log, "buses
   shown as Due that didn't come" goes from 62 and 0 to 451 and 394, and it exits with 0. A last line
   that's cut from a delay of `240` to `24` is believed too. Should it warn of a bus that has
   reports but no pickups, or of a last line with no newline?
2. **A slow clock does the harm that a fast one used to.** With seed 1's clock 3 minutes slow, the
   bus is "silent" all day, and the new board's "buses that left while not on the board" goes from 4
   to 74. At 100 seconds slow it flickers, for 3,162 "silent bus" differences in place of 53. Nothing
   in the printout points to the clock. Should it be allowed for, or named?
3. **A late bus that goes silent vanishes while it's still coming.** After only
   `report 08:05:00 101 08:05:00 08:06 600`, Fish Market's new board has dropped it by 08:07:15,
   though it's expected at 08:16. The new board missed a bus on 796 of the 800 days, and 19 on seed
   422. NOTES.md has this as a rule. Is it still wanted?
4. **A clock that's over a minute fast is believed just when its report was held up.** That report
   then looks fresh. With seed 1's clock 90 seconds fast, the new board shows 2 buses as Due that
   didn't come, where it had none. Should a bus stay distrusted after a report from the future?
5. **A fast clock and a held-up report together make a punctual bus look overdue.** A bus that's 60
   seconds fast says at 08:06:00 that it's on time, and that takes a minute to arrive:
   `report 08:07:00 101 08:07:00 08:06 0`. Town Hall then shows it a minute late, as "later than it
   said". With a true clock there's no difference. One report alone can't show that the clock is off.
6. **A bus whose fast clock is put right is shown at a stop that it has passed.** After
   `report 08:05:50 101 08:06:50 08:06 0` and `report 08:06:10 101 08:06:10 08:12 0`, Fish Market's
   new board has it Due until 08:08:00 if no more is heard, and blames an old report. This is the
   open question in NOTES.md.
7. **A skip is lost if it's sent in the same second as another report from the same place.** After
   `report 08:01:00 101 08:01:00 08:06 0` and `report 08:01:01 101 08:01:00 08:06 0 skip 08:06`, the
   bus stays on Fish Market's new board. Should the later arrival win that tie?
8. **A bus that will skip its last stop still has it as its destination.** After
   `report 08:05:00 101 08:05:00 08:06 0 skip 08:24`, Fish Market's new board says Hospital.
