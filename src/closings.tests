// Whether the planner rests someone whose positions close before their break is due. Each shift is
// made from a known rotation, in which the opener hands a whole desk over, has a break, and comes
// back for a position when the quiet spell ends. They couldn't last the shift without that break.
import random { Rng }
import ./known_rotations { approved, person_for }
import ./planner
import ./rotation { Rotation, Rows, Seat }
import ./times { Span }
import ./worlds { Periods, World, WorldCombination, WorldPerson, WorldPosition, about, indexes }

const handover = 5
const quiet_until = 90
const opener = 0

// They may come on duty before they're needed, and stay to the end.
fn duty_for(rows: Rows, who: Int, edit rng: Rng) -> Periods {
  first = rows.find_where(row => row.any(seat => seat.has(who))) else 0
  [Span { start: about(edit rng, first / 2, first), end: rows.size }]
}

fn hand_over(edit rows: Rows, position: Int, taker: Int, takeover: Int) {
  for edit row in rows[takeover - handover..takeover] { row[position].incoming = taker }
  for edit row in rows[takeover..] {
    if row[position].responsible is not none { row[position].responsible = taker }
  }
}

// One or two of the positions close early. The opener comes back to another, which either opens
// then or is split off.
fn known_rotation(seed: Int) -> Rotation {
  var rng = random.new(seed)
  max_work = about(edit rng, 90, 120)
  min_break = about(edit rng, 20, 30)
  relieved = about(edit rng, 35, quiet_until - handover - min_break)
  length = relieved - handover + max_work
  count = rng.between(2, 4)
  order = rng.sample(indexes(count), count)
  var rows: Rows = List.filled(length, List.filled(count, Seat {}))
  var periods = List.filled(count, Span { start: 0, end: length })
  periods[order[0]].end = about(edit rng, quiet_until - 15, quiet_until)
  if count == 4 {
    periods[order[1]].end = about(edit rng, relieved + 1, quiet_until)
  }

  last = order[count - 1]
  if count == 2 or rng.chance(0.3) { periods[last].start = quiet_until }
  for position, Span { start, end } in periods {
    for edit row in rows[start..end] { row[position].responsible = opener }
    if start > 0 { continue }
    hand_over(edit rows, position, if rng.chance(0.8) { 1 } else { 2 }, relieved)
    if position == last { hand_over(edit rows, position, opener, quiet_until) }
  }

  world = World {
    start: 6 * 60,
    length,
    max_work,
    min_break,
    handover,
    positions: periods.map(period => WorldPosition {
      open: [period],
      max_time: none,
      traffic: List.filled(quiet_until / 15, some(1)),
    }),
    people: indexes(3).map(who => person_for(rows, who, duty_for(rows, who, edit rng))),
    combinations: [WorldCombination { members: indexes(count), limit: 10 }],
  }

  approved(world, rows)
}

test "a shift that can be covered by a break before a closing is" {
  set_time_limit(120s)
  known = known_rotation(each(0..100))
  expect known.is_fully_covered()
  expect planner.plan(known.shift, planner.default_searches).is_fully_covered()
}
