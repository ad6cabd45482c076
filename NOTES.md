# Notes

## Open questions
Neither SPEC.md nor a ticket settles these, so the program does what each says.

1. With equal minutes, and nobody held back, is one gap better than two? Today the number of gaps
   counts for nothing, so hours wanted, handovers and an even share of work decide. A draft may flag
   two gaps of 5 minutes where another rotation would leave one of 10.
2. Should a replan with a gap also redraft the whole shift, to see whether the first draft still fits
   the log? That would stop the rare needless gap when nothing has changed, but would make every replan
   with a gap slower than a first draft. Today it doesn't.

## Rules that must always hold
These are about what's drafted, from `now` on. The log is fact, even where it broke one of them.

1. Every open position has exactly one responsible controller at each minute, who is qualified for
   it and on duty, or that minute is flagged as needing another person.
2. Nobody takes over a position without first sitting through the whole handover with the person
   that they take it from, even if that's whoever fills a gap. The log and the draft count together.
3. Nobody is drafted to work a minute past the time limits without a full break, counting the log and
   the draft together. Handover minutes count as work for both people, and so does training.
4. Nobody is at two positions at once, unless the supervisor allows that combination and its traffic
   is known to be below her limit.
5. A trainee is never on a position without an instructor for that position.
6. In a controller's printed day, "standing by" appears exactly where they're on duty in a rest
   that's too short to be a full break.
7. No unbroken run of work and standing by in a printed day is longer than `max-work`.
8. What `--log` prints before the shift's end is accepted in place of that file's own `now`, `worked`
   and `sat` lines, and says exactly who was where.
9. No drafted minute of a position's handover falls in one of its `no-relief` periods.
10. A file is never drafted if two of one person's `duty` lines overlap.
11. When a merge ends, nobody leaves a position empty that they could still work with the ones that
    they keep.
12. Nobody is drafted to start taking over a position in the minute that they stop being in charge
    of it.

## Other rules
- Everyone is rested unless the log says otherwise, and time that isn't logged is rest.
- The periods on one `duty` line add up, even if they overlap.
- Whoever opens a position needs no handover. The handovers with the shifts before and after aren't
  planned, unless the log has someone in charge up to the shift's start.
- Whoever is logged in charge up to `now` stays until they're relieved or must leave, which may be at
  `now`. Anyone else then needs a handover, even if the file has the position opening at `now`.
- A position that was already open, with nobody logged in charge up to `now`, is a gap until someone
  has had a whole handover.
- A handover is under way if someone qualified sat there up to `now`. The minutes that count are the
  unbroken ones with the same person in charge, or with nobody. If that person has to leave before
  it ends, it starts afresh in the gap.
- Minutes sat with nobody logged in charge count as a handover with whoever fills the gap, even if
  some of them came before the position opened or the shift began.
- A handover under way carries on if it can finish, unless dropping it gives more cover or a clearly
  better draft. If it's already whole, the position changes hands at `now`, and the relief shows
  its last `handover` minutes.
- A handover under way is dropped if it would need a drafted minute in a `no-relief` period. One
  that's already whole needs none, so it may end at `now` even in such a period.
- Whoever is in charge when a `no-relief` period starts, or opens the position during it, stays until
  it ends or the position closes. They leave sooner only for a time limit, the end of their duty, or
  the end of a merge with another position that's in such a period too. The gap then lasts until a
  handover after the period.
- `--log` goes back 24 hours even at the shift's end, though the next shift's file takes only 12.
- Logged time within the shift counts toward hours wanted, each "works" total and the even share of
  work, even where it broke a rule. Time before the shift counts only toward limits and rests.
- A rest is all the time from the end of someone's work to the start of their next work. Time off
  duty is part of it, even if it's spent in a meeting.
- Each on-duty part of a rest of `min-break` or longer is shown as "break", however short that part
  is. A shorter rest counts toward `max-work`, and each on-duty part of it is shown as "standing by".
- Time on duty before someone's first work, logged or drafted, or after their last, is shown as
  "break". So is the duty of someone who never works. Time off duty gets no line.
- When a controller reaches a limit and has no relief, they leave, and the gap is flagged. No limit
  is stretched for cover. Nobody with no relief leaves before they must, even to be back for a rush.
- A gap lasts until the next controller has had a whole handover from whoever fills it. That extra
  person's own handover at the start, and their breaks in a long gap, aren't planned.
- Fewer minutes of gap always beat fewer gaps, and nobody is held back or given other work to join two
  gaps. Take one controller for 06:00-10:00, with `max-work 95m`, `min-break 25m` and `handover 5m`.
  The draft flags 07:35-08:05 and 09:35-10:00, though a longer break would make them one gap.
- The planner runs no more searches than it's asked to, even if the draft has a gap.
- A relief says that someone "goes off duty" if their duty ends then, even if they're back at work
  before a full break.
- A combination of three positions allows any two of them, but the traffic that's compared with the
  limit is still that of all three. Any one line that allows a merge is enough.
- Quiet positions merge even when there are enough people to keep them apart, where that saves
  enough work to be worth the handovers. Leave out the `combine` line to prevent it.
- A merge has to be quiet during its handovers too, and is split by the minute that it stops being so.
- When a merge ends with no relief, the controller keeps the position that's listed first. Going on in
  order, they also keep each other one that any `combine` line still allows with those kept. That goes
  for positions that the log has together at `now` too. But a position that's in a `no-relief` period,
  even its first minute, comes before any that isn't.
- Someone may be relieved of a position that they could have kept until it closed, alone or with the
  rest of their desk, so that they're rested for later.
- A closed position with no traffic figure counts as having no traffic.
- Cover comes first. Next is that nobody leaves in a rush. Then comes that nobody who could start on a
  gap stays idle after a full break, trains or relieves a colleague instead. After those, the planner
  weighs training, practice, few handovers, an even share of work, and reliefs that start on a
  multiple of five minutes.
- Meeting someone's hours in full counts for more than the minutes alone. Someone who still needs
  hours may make way for another, and a merged desk may be split so that its instructor can teach.
- Time in charge of merged positions counts as practice on each. Time spent taking over doesn't count.
- While a trainee works, the instructor is responsible, and sits with one trainee on one position
  that isn't merged.
- Training stops when the hours asked for are reached. Missed hours are reported, but aren't a gap.
- A trainee starts a session only after a full break, and leaves it if they're needed on a position
  that they're qualified for. A session that's logged up to `now` may carry on, for one trainee at
  each position.
- The same file and options always give the same draft.
- A shift lasts at most 24 hours, and its times take no account of clock changes.
