# Notes

## Open questions
SPEC.md doesn't settle these, so the program does what each says.

1. Should a flagged period include the extra person's own handover and breaks? Today it's just the
   minutes with nobody in charge. For `08:00-12:00`, they'd have to be there at 07:55, and with
   `max-work 2h` one person can't fill it. The draft says neither. Adding them to the file and
   running it again plans both.
2. Should time off duty count as a break? Today it does, so two hours on position, a 20-minute
   meeting and two more hours pass `max-work 2h` with `min-break 20m`. Everyone starts the shift
   rested too, even if they stay on from the last one. The file has no way to say otherwise.
3. Should the planner keep a fit controller off a position, if that makes for fewer or shorter gaps?
   Today it fills a gap as soon as it can, and nobody leaves before they must unless they're
   relieved. Take one controller for 06:00-10:00, with `max-work 95m`, `min-break 25m` and
   `handover 5m`. The draft flags 07:35-08:05 and 09:35-10:00. Keeping her on her break until 08:25
   would leave the same 55 minutes as one gap, so someone would be called in once.
4. When a merge has to end and there's no relief, which positions should the controller keep? Today
   it's those that are listed first. So someone with LC, GC and CD keeps a busy LC and leaves two
   gaps, where keeping a quiet GC and CD would leave one.
5. Should the planner search longer by itself before it flags a gap? The default misses up to one in
   a hundred tight shifts that can be covered, and `--searches 200` covers nearly all of those. Doing
   that unasked would slow down every shift that really is short of people.

## Rules that must always hold
1. Every open position has exactly one responsible controller at each minute, who is qualified for
   it and on duty, or that minute is flagged as needing another person.
2. Nobody takes over a position without first sitting through the whole handover with the person
   that they take it from, even if that's whoever fills a gap.
3. Nobody works past the time limits without a full break. Handover minutes count as work for both
   people, and so does training.
4. Nobody is at two positions at once, unless the supervisor allows that combination and its traffic
   is known to be below her limit.
5. A trainee is never on a position without an instructor for that position.
6. In a controller's printed day, "standing by" appears exactly where they're on duty in a rest
   that's too short to be a full break.
7. No unbroken run of work and standing by in a printed day is longer than `max-work`.

## Other rules
- Everyone starts the shift rested, and whoever opens a position needs no handover. The handovers
  with the shifts before and after aren't planned.
- A rest is all the time from the end of someone's work to the start of their next work. Time off
  duty is part of it, even if it's spent in a meeting.
- Each on-duty part of a rest of `min-break` or longer is shown as "break", however short that part
  is. A shorter rest counts toward `max-work`, and each on-duty part of it is shown as "standing by".
- Time on duty before someone's first work, or after their last, is shown as "break". So is the duty
  of someone who never works. Time off duty gets no line.
- When a controller reaches a limit and has no relief, they leave, and the gap is flagged. No limit
  is stretched for cover.
- A gap lasts until the next controller has had a whole handover from whoever fills it. That extra
  person's own handover at the start, and their breaks in a long gap, aren't planned.
- A relief says that someone "goes off duty" if their duty ends then, even if they're back at work
  before a full break.
- A combination of three positions allows any two of them, but the traffic that's compared with the
  limit is still that of all three. Any one line that allows a merge is enough.
- Quiet positions merge even when there are enough people to keep them apart, where that saves
  enough work to be worth the handovers. Leave out the `combine` line to prevent it.
- A merge has to be quiet during its handovers too, and is split by the minute that it stops being so.
- A closed position with no traffic figure counts as having no traffic.
- Cover comes first. After it, the planner weighs training, practice, few handovers, an even share
  of work, and reliefs that start on a multiple of five minutes.
- Meeting someone's hours in full counts for more than the minutes alone. Someone who still needs
  hours may make way for another, and a merged desk may be split so that its instructor can teach.
- Time in charge of merged positions counts as practice on each. Time spent taking over doesn't count.
- While a trainee works, the instructor is responsible, and sits with one trainee on one position
  that isn't merged.
- Training stops when the hours asked for are reached. Missed hours are reported, but aren't a gap.
- A trainee starts a session only after a full break, and leaves it if they're needed on a position
  that they're qualified for.
- The same file and options always give the same draft.
- A shift lasts at most 24 hours, and its times take no account of clock changes.
