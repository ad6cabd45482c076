// Whether a covered draft stays covered when it's replanned from its own `--log`, with nothing
// changed.
import random { Rng }
import ./examples { shift_from }
import ./planner
import ./position_log
import ./times { Span }
import ./worlds { World, WorldCombination, WorldPerson, WorldPosition, about, indexes }

// Three people for three positions, so they all need their breaks before the last one opens. They
// each want some hours, and there's a `combine` line that's never quiet.
fn late_opening_world(edit rng: Rng) -> World {
  min_break = about(edit rng, 10, 20)
  opening = 3 * (min_break + 5) + about(edit rng, 15, 30)
  length = about(edit rng, 135, 150)
  periods: List<worlds.Periods> = [[], [], [Span { start: opening, end: length }]]
  World {
    start: 6 * 60,
    length,
    max_work: 120,
    min_break,
    handover: 5,
    positions: periods.map(open => WorldPosition { open, max_time: none, traffic: [] }),
    people: List.filled_by(3, who => WorldPerson {
      duty: [],
      is_qualified: indexes(3)
        .map(position => position == who or position == (who + 1) % 2 or rng.chance(0.2)),
      instructs: [false, false, false],
      wanted: [none, none, about(edit rng, 30, 90)],
    }),
    combinations: [WorldCombination { members: rng.sample(indexes(3), 2), limit: 10 }],
  }
}

// The seeds are fixed, since a replan is a new search, which may miss a rare shift.
test "a covered draft is covered again from its own log, in or out of a handover" {
  set_time_limit(120s)
  var rng = random.new(each(0..40))
  file = late_opening_world(edit rng).file()
  draft = planner.plan(shift_from(file), planner.default_searches)
  expect draft.is_fully_covered()

  first_relief = draft.rows.find_where(row => row.any(seat => seat.incoming is not none))
    else panic("nobody can work the whole shift")
  for now in [first_relief + rng.between(1, 5), rng.between(1, draft.rows.size - 1)] {
    replanned = shift_from(file + position_log.render(draft, now))
    expect planner.plan(replanned, planner.default_searches).is_fully_covered()
  }
}
