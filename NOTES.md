# Notes

## Open questions
SPEC.md leaves these open. Each has the answer that the program gives today.

- **Does a combination of three positions allow any two of them?** Yes, but the traffic that's
  compared with the limit is still that of all three. Any one line that allows a merge is enough.
- **Should quiet positions merge when there are enough people to keep them apart?** They do, where
  that saves enough work to be worth the handovers. Leave out the `combine` line to prevent it.
- **Who is responsible while a trainee works?** The instructor, who sits with one trainee on one
  position that isn't merged.
- **What did people do before the shift?** Everyone is taken to start rested, and whoever opens a
  position needs no handover. The handovers with the shifts before and after aren't planned.
- **Is time off duty in the middle of a shift a break?** Yes, even if it's spent in a meeting.

## Rules that must always hold
1. Every open position has exactly one responsible controller at each minute, who is qualified for
   it and on duty, or that minute is flagged as needing another person.
2. Nobody takes over a position without sitting through the whole handover first.
3. Nobody works past the time limits without a full break. Handover minutes count as work for both
   people, and so does training.
4. Nobody is at two positions at once, unless the supervisor allows that combination and its traffic
   is known to be below her limit.
5. A trainee is never on a position without an instructor for that position.

## Other rules
- When a controller reaches a limit and has no relief, they leave, and the gap is flagged. No limit
  is stretched for cover.
- A gap lasts until the next controller has had a whole handover from whoever fills it. That extra
  person's own handover at the start, and their breaks in a long gap, aren't planned.
- A pause that's shorter than a full break is shown as "standing by", and counts toward `max-work`.
- A merge has to be quiet during its handovers too, and is split by the minute that it stops being so.
- A closed position with no traffic figure counts as having no traffic.
- Cover comes first. After it, the planner weighs training, practice, few handovers, an even share
  of work, and reliefs that start on a multiple of five minutes.
- Time in charge of merged positions counts as practice on each. Time spent taking over doesn't count.
- Training stops when the hours asked for are reached. Missed hours are reported, but aren't a gap.
- A trainee starts a session only after a full break, and leaves it if they're needed on a position
  that they're qualified for.
- The same file and options always give the same draft.
- A shift lasts at most 24 hours, and its times take no account of clock changes.
