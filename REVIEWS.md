# Reviews

Four of these bugs are still open: the first review's bug 3, and the second's bugs 3, 4 and 5. The
others are fixed, and overlapping `duty` lines are now refused. The other questions are settled as built.

## 2027-01-08, at 4baf065

There are three bugs. Two ask for another person where none is needed, and one loses a trainee's
hours. No draft broke a safety rule or hid a gap, and nothing panicked.

### What I tried
- About 113,000 random short shifts of up to 5 positions, at `--searches 1`, with rushes, overlapping
  merges, closings, trainees, midnight and logs that break rules. A separate checker read back the
  board, gaps, totals and exit code. Nearly a third were replanned from their own `--log`. That found bug 1.
- About 5,800 shifts of up to 3 positions, against a separate, bounded search for full cover. Of the
  3,263 known to be coverable, the default missed 7, and 200 searches missed 2. That led to bug 2.
- By hand: rushes against limits, training and `now`, the next shift's file, odd names, CRLF, an empty
  or doubled file, a folder, and the program piped into itself.
- 12 positions and 20 people over 24 hours, with 36 rushes. It took 56 seconds, and its log was accepted.

### Bugs
Each input also has the lines `max-work 2h`, `min-break 30m` and `handover 5m`.

**1. When a merge of three ends, the controller drops a position that she may still work.**

    shift 06:00-08:00
    position LC
    position GC
    position CD
    traffic 06:00-07:00 LC 2 GC 2 CD 1
    traffic 07:00-08:00 LC 4 GC 30 CD 1
    combine LC GC CD below 10
    combine LC CD below 10
    controller Ana LC GC CD
    no-relief CD 07:03-08:00

- Right: Ana keeps LC and CD, and only GC is a gap. LC+CD is quiet all shift, any one line that allows
  a merge is enough (NOTES.md), and whoever is in charge stays until they're relieved or have to leave
  (README.md). The program gives that draft if CD is listed before GC.
- Got: CD is flagged too, for 07:00-08:00. Without the `no-relief` line it's flagged for 07:00-07:05,
  and "Ana takes CD from whoever fills the gap" starts in the very minute that she left it. More
  searches don't help.

**2. A shift with time to spare gets a gap, if one position of a merged desk closes early.**

    shift 06:00-08:30
    position LC
    position GC
    position CD 06:00-07:15
    traffic 06:00-07:30 LC 2 GC 2 CD 2
    traffic 07:30-08:30 LC 20 GC 20
    combine LC GC CD below 10
    controller Ana LC GC CD
    controller Ben LC GC CD

- Right: full cover and exit code 0. Ana opens all three, hands them to Ben at 06:30-06:35, rests, and
  takes LC at 07:25-07:30. The program prints just that if Ana is made *less* available, by
  `duty Ana 06:00-06:50 07:20-08:30`.
- Got: GC needs another person for 07:30-07:50, with exit code 1, even at `--searches 10000`. The
  default draft also hands LC over three times in 45 minutes, and nobody rests until 07:15. README.md
  warns that hundreds of searches may miss a shift "without a minute to spare", but this isn't one.

**3. The relief that would bring in an instructor isn't moved ahead of a rush.**

    shift 06:00-08:00
    position LC
    controller Ana LC
    controller Ben LC
    controller Tim
    duty Ben 06:15-08:00
    duty Tim 07:00-08:00
    instructor Ben LC
    training Tim LC 45m
    no-relief LC 07:00-08:00

- Right: Ben takes LC before 07:00, and Tim gets his 45 minutes. The ticket says that a relief "comes
  earlier or later", and that "trainees come and go as usual". He gets them without the `no-relief`
  line, or with it and `duty Ana 06:00-07:00`.
- Got: Ana works the whole shift, Ben never works, and Tim gets "0m of 45m", even at
  `--searches 10000`. It's the mildest, since the shortfall is printed, and README.md warns that hours
  can be missed.

### For the owner to decide
These look deliberate, but each could hurt. I ran them all.

1. **A second `duty` line adds to the first, so someone who has gone home can still be drafted.**
   README.md suggests a line like `duty Cy 06:00-07:18`, and doesn't say that an old one must go. Add
   its `--log 08:00` and `duty Dee 07:00-08:00` to examples/morning.txt. It says that everything is
   covered, and has Dee on LC as late as 11:00. Replacing her old line flags 08:00-08:40. Should
   overlapping duty be refused?
2. **`--log` needs the same `--searches` as the draft that was followed,** as README.md now says. For
   examples/morning.txt, `--log 09:00` has Ben open LC, and with `--searches 100` it has Ana. A replan
   from the wrong one counts on breaks that nobody had.
3. **A rush as long as `max-time` leaves a gap, even with people free,** since the handovers on each
   side count too. With `max-time LC 1h`, `no-relief LC 07:00-08:00` and three people for 06:00-10:00,
   the controller leaves at 07:55, and 07:55-08:05 is flagged with no reason given (NOTES.md, question 1).
4. **Nobody takes an early break to be back for a rush.** The case in NOTES.md's question 3 does flag
   60 minutes where 25 would do.
5. **A position can change hands in the middle of a rush, at `now`.** With `no-relief LC 07:00-07:45`,
   `now 07:20` and `sat Ben LC 07:15-07:20`, Ben takes over at 07:20, though Ana could have stayed.
6. **One gap may take more than one person.** An eight-hour gap is one line under "NEEDS ANOTHER
   PERSON", though `max-work` is 2h. And time off duty counts as a break, even if it's spent in a
   meeting. An earlier ticket settled both.

## 2027-01-08, a second review, at bcd91fc

There are five more bugs. One drafts handovers that serve nobody, three ask for another person where
none is needed, and one loses a trainee's hours. Nothing panicked. The code is the same as for the
review above, so its bugs and questions still stand.

### What I tried
- About 53,000 short shifts with extreme limits (1m to the largest), positions that reopen and split
  duty. A separate checker read back the reliefs and their wording, each day's work, the hours and the
  quiet periods. It also read 19,000 ordinary shifts of up to 3 hours. That found bug 1.
- About 34,000 replans of a covered draft from its own `--log`, in or at the end of a handover. That
  found bug 2.
- 960 shifts of 6 to 10 hours. Adding a person never uncovered one, and leaving out a `combine` line or
  the hours wanted never covered one that had under 90 minutes of gap.
- By hand: logged swaps and overlapping handovers, `combine` lines that take turns, trainees who are
  qualified elsewhere, and short staffing. That found bugs 3 to 5.
- A link, a pipe, a closed output, one core and `--searches 65535`, which were all fine. A file cut at
  each byte in turn never crashed it.

### Bugs
Each input also has `max-work 2h` and `handover 5m`, and `min-break 30m` unless it gives its own.
Each bug shows by default, and at `--searches 10000` too.

**1. A position is passed back and forth, and the reliefs contradict themselves.**

    shift 06:00-09:00
    position LC
    position GC
    max-time GC 1h
    controller Ana LC
    controller Ben LC
    controller Cy LC GC

- Right: Cy rests at 07:00 and has GC again at 07:35, with a second gap from 08:30. "A gap is filled as
  soon as it can be, and nobody is held back to join two gaps" (NOTES.md, settled by a ticket). The
  program gives that draft for `controller Cy GC`.
- Got: Cy is kept at LC until 07:30 while Ana is free, so GC is one gap, 07:00-08:05. That saves no
  minute of gap, and LC changes hands four times in half an hour. Two of the lines give it to both people:

      07:00-07:05  Cy takes LC from Ben, who keeps LC
      07:05-07:10  Ben takes LC from Cy, who keeps LC
      07:10-07:15  Cy takes LC from Ben, who takes a break
      07:25-07:30  Ana takes LC from Cy, who takes a break

  Of 6,912 other random shifts of 2 to 4 hours, 19 had such a line.

**2. A covered draft gets a gap when it's replanned from its own log, with nothing changed.**

    shift 06:00-08:30
    min-break 15m
    position LC
    position GC
    position CD 07:15-08:30
    traffic 06:00-08:30 GC 7 CD 7
    combine GC CD below 15
    controller Ana LC GC
    controller Ben LC CD
    controller Cy LC GC
    practice Ben CD 90m
    training Cy CD 60m
    now 06:16
    worked Ana LC 06:00-06:16
    worked Cy GC 06:00-06:16
    sat Ben LC 06:15-06:16

- Right: full cover and exit code 0. The last four lines are what `--log 06:16` prints for the others,
  whose draft is covered: Ben has LC from 06:20, Ana has GC from 06:40, and Cy has LC from 07:00.
- Got: GC needs another person for 08:00-08:20, with exit code 1. It takes a `combine` line, two people
  who want hours, and a handover under way. Without the `combine` line or the `training` line, the
  default covers it, though nobody here can use either. So it's more than the unlucky search that
  README.md warns of. Eleven of the random shifts had a replan that 3,000 searches didn't cover.

**3. A handover under way is dropped, though it would end just as the traffic rises.**

    shift 06:00-08:00
    position LC
    position GC
    traffic 06:00-07:00 LC 2 GC 2
    traffic 07:00-08:00 LC 20 GC 20
    combine LC GC below 10
    no-relief LC 07:00-07:45
    controller Ana LC
    controller Ben LC GC
    controller Cy GC
    duty Ana 06:00-07:00
    now 06:58
    worked Ana LC 06:00-06:58
    worked Ben GC 06:00-06:58
    sat Cy GC 06:55-06:58
    sat Ben LC 06:55-06:58

- Right: both handovers end at 07:00, with full cover. "A handover under way carries on if it can
  finish" (NOTES.md), and Ben is at two positions only while they're quiet. The program gives that
  draft if the traffic rises at 07:01.
- Got: Ben's handover is dropped with two minutes to go, and he "takes a break". LC needs another
  person for the whole rush, 07:00-07:50. Without the `no-relief` line, the gap is 07:00-07:05.

**4. A merged desk isn't handed over whole as one `combine` line gives way to another.**

    shift 06:00-08:00
    position LC
    position GC
    position CD 07:00-08:00
    traffic 06:00-07:00 LC 6 GC 6
    traffic 07:00-08:00 LC 4 GC 4 CD 12
    combine LC GC below 10
    combine LC GC CD below 15
    controller Ana LC GC
    controller Ben LC GC
    controller Cy CD
    duty Ana 06:00-07:00
    duty Ben 06:55-08:00

- Right: Ben takes LC+GC at 06:55-07:00, with full cover. The second line allows that desk until 07:00
  and the first from then on, and "any one line that allows a merge is enough" (NOTES.md). The program
  gives that draft with `below 13` in place of `below 10`.
- Got: Ben takes only LC, and GC needs another person for 07:00-07:05.

**5. A trainee who is working another position isn't relieved so that he can train.**

    shift 06:00-08:00
    position LC
    position GC
    controller Ana LC
    controller Tim GC
    controller Cy GC
    duty Cy 06:30-08:00
    instructor Ana LC
    training Tim LC 45m

- Right: Cy takes GC, and Tim rests and then gets his 45 minutes, since the draft "favors people who
  need practice hours" (SPEC.md). He gets them under a *tighter* limit, `max-time GC 119m`.
- Got: Tim stays on GC, Cy never works, and Tim gets "0m of 45m". No rush is involved, unlike bug 3
  of the review above. A replan of the last 1h45m of an eight-hour shift did the same. It's the
  mildest, since the shortfall is printed, and README.md warns that hours can be missed.

### For the owner to decide
I ran each of these.

1. **A short-staffed draft can empty the whole tower at once.** With three positions and three fully
   qualified people for 06:00-14:00, all three are flagged for 08:00-08:35, 10:30-11:05 and
   13:00-13:35. That reads as three people to call in, but add one `controller` line and it's all
   covered. Should breaks be staggered, or the draft say how many people it would take?
2. **The most important position can be the one that's left empty.** The order of positions settles
   only which is kept when a merge ends. With `position LC 06:15-08:00`, then `position CD`, and one
   person for both over 06:00-08:00, she works CD and LC is never staffed.
3. **Someone rested can be kept on a break beside a gap,** though NOTES.md says that a gap is filled as
   soon as it can be. If CD opens at 06:00, and a quiet LC+GC at 06:30, the only controller waits for
   LC+GC. She could have worked CD until then, but nobody leaves a position before they must.
4. **From 12 hours into a shift, a slip in the log can be read as yesterday, with no warning.** In
   06:00-22:00 at `now 19:00`, `sat Tim LC 19:00-19:00` for someone who has just sat down is 24 hours.
   His training shows as "13h of 1h", met, and none is drafted. A period after `now` is accepted too.
   That follows the replanning ticket. Should a logged period with equal ends be refused?
