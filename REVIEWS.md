# Reviews

## 2027-01-08, at 4baf065

There are three bugs. Two ask for another person where none is needed, and one loses a trainee's
hours. No draft broke a safety rule or hid a gap, and nothing panicked.

### What I tried
- About 113,000 random short shifts of up to 5 positions, at `--searches 1`, with rushes, overlapping
  merges, closings, trainees, midnight and logs that break rules. A separate checker read back the
  board, gaps, totals and exit code. Nearly a third were replanned from their own `--log`. That found bug 1.
- About 5,800 shifts of up to 3 positions, against a separate, bounded search for full cover. Of the
  3,263 known to be coverable, the default missed 7, and 200 searches missed 2. That led to bug 2.
- By hand: rushes against limits, training and `now`, the next shift's file, odd names, CRLF, an empty
  or doubled file, a folder, and the program piped into itself.
- 12 positions and 20 people over 24 hours, with 36 rushes. It took 56 seconds, and its log was accepted.

### Bugs
Each input also has the lines `max-work 2h`, `min-break 30m` and `handover 5m`.

**1. When a merge of three ends, the controller drops a position that she may still work.**

    shift 06:00-08:00
    position LC
    position GC
    position CD
    traffic 06:00-07:00 LC 2 GC 2 CD 1
    traffic 07:00-08:00 LC 4 GC 30 CD 1
    combine LC GC CD below 10
    combine LC CD below 10
    controller Ana LC GC CD
    no-relief CD 07:03-08:00

- Right: Ana keeps LC and CD, and only GC is a gap. LC+CD is quiet all shift, any one line that allows
  a merge is enough (NOTES.md), and whoever is in charge stays until they're relieved or have to leave
  (README.md). The program gives that draft if CD is listed before GC.
- Got: CD is flagged too, for 07:00-08:00. Without the `no-relief` line it's flagged for 07:00-07:05,
  and "Ana takes CD from whoever fills the gap" starts in the very minute that she left it. More
  searches don't help.

**2. A shift with time to spare gets a gap, if one position of a merged desk closes early.**

    shift 06:00-08:30
    position LC
    position GC
    position CD 06:00-07:15
    traffic 06:00-07:30 LC 2 GC 2 CD 2
    traffic 07:30-08:30 LC 20 GC 20
    combine LC GC CD below 10
    controller Ana LC GC CD
    controller Ben LC GC CD

- Right: full cover and exit code 0. Ana opens all three, hands them to Ben at 06:30-06:35, rests, and
  takes LC at 07:25-07:30. The program prints just that if Ana is made *less* available, by
  `duty Ana 06:00-06:50 07:20-08:30`.
- Got: GC needs another person for 07:30-07:50, with exit code 1, even at `--searches 10000`. The
  default draft also hands LC over three times in 45 minutes, and nobody rests until 07:15. README.md
  warns that hundreds of searches may miss a shift "without a minute to spare", but this isn't one.

**3. The relief that would bring in an instructor isn't moved ahead of a rush.**

    shift 06:00-08:00
    position LC
    controller Ana LC
    controller Ben LC
    controller Tim
    duty Ben 06:15-08:00
    duty Tim 07:00-08:00
    instructor Ben LC
    training Tim LC 45m
    no-relief LC 07:00-08:00

- Right: Ben takes LC before 07:00, and Tim gets his 45 minutes. The ticket says that a relief "comes
  earlier or later", and that "trainees come and go as usual". He gets them without the `no-relief`
  line, or with it and `duty Ana 06:00-07:00`.
- Got: Ana works the whole shift, Ben never works, and Tim gets "0m of 45m", even at
  `--searches 10000`. It's the mildest, since the shortfall is printed, and README.md warns that hours
  can be missed.

### For the owner to decide
These look deliberate, but each could hurt. I ran them all.

1. **A second `duty` line adds to the first, so someone who has gone home can still be drafted.**
   README.md suggests a line like `duty Cy 06:00-07:18`, and doesn't say that an old one must go. Add
   its `--log 08:00` and `duty Dee 07:00-08:00` to examples/morning.txt. It says that everything is
   covered, and has Dee on LC as late as 11:00. Replacing her old line flags 08:00-08:40. Should
   overlapping duty be refused?
2. **`--log` needs the same `--searches` as the draft that was followed,** as README.md now says. For
   examples/morning.txt, `--log 09:00` has Ben open LC, and with `--searches 100` it has Ana. A replan
   from the wrong one counts on breaks that nobody had.
3. **A rush as long as `max-time` leaves a gap, even with people free,** since the handovers on each
   side count too. With `max-time LC 1h`, `no-relief LC 07:00-08:00` and three people for 06:00-10:00,
   the controller leaves at 07:55, and 07:55-08:05 is flagged with no reason given (NOTES.md, question 1).
4. **Nobody takes an early break to be back for a rush.** The case in NOTES.md's question 3 does flag
   60 minutes where 25 would do.
5. **A position can change hands in the middle of a rush, at `now`.** With `no-relief LC 07:00-07:45`,
   `now 07:20` and `sat Ben LC 07:15-07:20`, Ben takes over at 07:20, though Ana could have stayed.
6. **One gap may take more than one person.** An eight-hour gap is one line under "NEEDS ANOTHER
   PERSON", though `max-work` is 2h. And time off duty counts as a break, even if it's spent in a
   meeting. An earlier ticket settled both.
