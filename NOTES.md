# Notes

## Open questions
SPEC.md leaves these open. Each has the answer that the program gives today.

- **Does a combination of three positions allow any two of them?** Yes, but the traffic that's
  compared with the limit is still that of all three.
- **Who is responsible while a trainee works?** The instructor, who sits with one trainee on one
  position that isn't merged.
- **What did people do before the shift?** Everyone is taken to start rested, and whoever opens a
  position needs no handover. The handovers with the shifts before and after aren't planned.
- **Is time off duty in the middle of a shift a break?** Yes, even if it's spent in a meeting.

## Rules that must always hold
1. Every open position has exactly one responsible controller at each minute, who is qualified for
   it and on duty, or that minute is flagged as needing another person.
2. Nobody takes over a position without sitting through the whole handover first.
3. Nobody works past the time limits without a full break. Handover minutes count as work for both
   people, and so does training.
4. Nobody is at two positions at once, unless the supervisor allows that combination and its traffic
   is known to be below her limit.
5. A trainee is never on a position without an instructor for that position.
