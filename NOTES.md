# Notes

## Rules that must always hold
These are about what's drafted, from `now` on. The log is fact, even where it broke one of them.

1. Every open position has exactly one responsible controller at each minute, who is qualified for
   it and on duty, or that minute is flagged as needing another person.
2. Nobody takes over a position without first sitting through the whole handover with the person
   that they take it from, even if that's whoever fills a gap. The log and the draft count together.
3. Nobody is drafted to work a minute past the time limits without a full break, counting the log and
   the draft together. Handover minutes count as work for both people, and so does training.
4. Nobody is at two positions at once, unless the supervisor allows that combination and its traffic
   is known to be below her limit.
5. A trainee is never on a position without an instructor for that position.
6. In a controller's printed day, "standing by" appears exactly where they're on duty in a rest
   that's too short to be a full break.
7. No unbroken run of work and standing by in a printed day is longer than `max-work`.
8. What `--log` prints before the shift's end is accepted in place of that file's own `now`, `worked`
   and `sat` lines, and says exactly who was where.
9. No drafted minute of a position's handover falls in one of its `no-relief` periods.
10. A file is never drafted if two of one person's `duty` lines overlap.
11. When a merge ends, nobody leaves a position empty that they could still work with the ones that
    they keep.
12. Nobody is drafted to start taking over a position in the minute that they stop being in charge
    of it.

## Other rules
These are the ones that neither SPEC.md nor README.md gives.

### The shift
- A shift lasts at most 24 hours, and its times take no account of clock changes.
- The periods on one `duty` line add up, even if they overlap.

### Rests
- A rest is all the time between two spells of someone's work. Time off duty is part of it, even if
  it's spent in a meeting. A rest that's shorter than `min-break` counts toward `max-work`. Everyone
  starts rested, unless the log says otherwise.
- A relief says that someone "goes off duty" if their duty ends then, even if they're back at work
  before a full break.

### Reliefs and gaps
- Whoever is in charge, or is logged in charge up to `now`, stays until they're relieved or must
  leave, which may be at `now`. No limit is stretched for cover, and nobody without a relief leaves
  early, even to be back for a rush.
- Whoever opens a position needs no handover, unless the log has someone else in charge of it up to
  then. That goes for the shift's start too. The handover to the next shift isn't planned.
- A handover is under way if someone qualified sat there up to `now`. The minutes that count are the
  unbroken ones with the same person in charge, or with nobody. Those with nobody are a handover with
  whoever fills the gap, even if some came before the position opened or the shift began. It carries
  on if it can finish, unless dropping it gives more cover or a clearly better draft. If its giver has
  to leave before it ends, it starts afresh in the gap. If it's already whole, the position changes
  hands at `now`, even in a rush, and the relief shows its last `handover` minutes.
- Someone may be relieved of a position that they could have kept until it closed, alone or with the
  rest of their desk, so that they're rested for later.

### Merges
- Any one `combine` line that allows a merge is enough. A line of three positions allows any two of
  them, but the traffic that's compared with the limit is still that of all three. A closed position
  with no traffic figure counts as having no traffic.
- Quiet positions merge even when there are enough people to keep them apart, where that saves
  enough work to be worth the handovers. Leave out the `combine` line to prevent it.
- A merge has to be quiet during its handovers too, and is split by the minute that it stops being
  so. That goes for positions that the log has together at `now` as well. With no relief, its
  controller keeps those in a `no-relief` period, even in its first minute, ahead of the listed order.

### Practice and training
- Time in charge of merged positions counts as practice on each. Time spent taking over doesn't count.
- An instructor sits with one trainee at a time. A trainee starts a session only after a full break,
  though one that's logged up to `now` may carry on. They leave it when the hours asked for are
  reached, or if they're needed on a position that they're qualified for.
- Meeting someone's hours in full counts for more than the minutes alone. Someone who still needs
  hours may make way for another, and a merged desk may be split so that its instructor can teach.
  Missed hours are reported, but aren't a gap.

### Choosing between drafts
- The fewest minutes of gap come first. Next is that nobody leaves in a rush. Then comes that nobody
  who could start on a gap stays idle after a full break, trains or relieves a colleague instead.
  After those, the planner weighs training, practice, few handovers, an even share of work, and
  reliefs that start on a multiple of five minutes. The number of gaps counts for nothing, so nobody
  is held back or given other work to join two of them.
- Logged time within the shift counts toward the even share of work, as it does toward totals and
  hours, even where it broke a rule. Time before the shift counts only toward limits and rests.
