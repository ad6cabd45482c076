// Whether the planner finds cover that takes chains, merges and splits. Each shift is made from a
// known rotation in which desks are regrouped at random, and allows little else: people have just
// the qualifications that it uses, and only its merges are quiet.
import random { Rng }
import ./known_rotations { approved, logged_until, person_for, with_rushes }
import ./planner
import ./rotation { Rotation, Rows, Seat, positions_where }
import ./times { Span }
import ./worlds { Periods, World, WorldCombination, WorldPerson, WorldPosition, indexes }

const length = 90
const handover = 5
const minutes_between_moves = 15

// Someone takes part or all of another's desk. It's a newcomer, or someone who is already there.
fn start_move(edit seats: List<Seat>, edit people: Int, edit rng: Rng) {
  first = rng.below(seats.size)
  giver = seats[first].responsible
  var taker = rng.below(people + 1)
  if giver == taker { taker = people }
  people = max(people, taker + 1)
  for position, edit seat in seats {
    if position == first or (seat.responsible == giver and rng.chance(0.3)) {
      seat.incoming = taker
    }
  }
}

// Returns the rotation, and how many people it has.
fn regrouping_rows(edit rng: Rng) -> (Rows, Int) {
  var people = 2, rows: Rows = []
  var seats = List.filled_by(rng.between(3, 4), position => Seat { responsible: position % 2 })
  for minute in 0..length {
    match minute % minutes_between_moves {
      0 if minute > 0 => start_move(edit seats, edit people, edit rng)
      chains.handover => for edit seat in seats {
        seat.responsible = seat.incoming.take() else seat.responsible
      }
      else => {}
    }

    rows.push(seats)
  }

  (rows, people)
}

// They come ten minutes before their first work, and go straight after their last.
fn duty_for(rows: Rows, who: Int) -> Periods {
  spells = times.marked_spans(rotation.minutes_worked(rows, who))
  [Span { start: max(spells[0].start - 10, 0), end: spells[spells.size - 1].end }]
}

fn world_for(rows: Rows, people: Int) -> World {
  var combinations = List<WorldCombination>()
  for row in rows {
    for who in 0..people {
      members = positions_where(row, seat => seat.has(who))
      if members.size > 1 {
        combinations.push_unique(WorldCombination { members, limit: 10 })
      }
    }
  }

  quiet = WorldPosition { open: [], max_time: none, traffic: List.filled(length / 15, some(1)) }
  World {
    start: 6 * 60,
    length,
    max_work: 120,
    min_break: 20,
    handover,
    positions: List.filled(rows[0].size, quiet),
    people: List.filled_by(people, who => person_for(rows, who, duty_for(rows, who))),
    combinations,
  }
}

fn known_rotation(seed: Int) -> Rotation {
  var rng = random.new(seed)
  (rows, people) = regrouping_rows(edit rng)
  approved(world_for(rows, people), rows)
}

test "a shift that can be covered by regrouping desks is" {
  set_time_limit(120s)
  known = known_rotation(each(0..100))
  expect known.is_fully_covered()
  expect planner.plan(known.shift, planner.default_searches).is_fully_covered()
}

// The log ends at some point of a move, from just before its handover to just after.
test "a shift that's being regrouped at now is covered" {
  set_time_limit(120s)
  seed = each(0..70)
  now = minutes_between_moves * (1 + seed % 5) + seed % (handover + 2)
  known = logged_until(known_rotation(seed), now)
  expect planner.plan(known.shift, planner.default_searches).is_fully_covered()
}

test "a shift that can be covered by regrouping desks between their rushes is" {
  set_time_limit(120s)
  seed = each(0..70)
  known = with_rushes(known_rotation(seed), seed)
  expect planner.plan(known.shift, planner.default_searches).is_fully_covered()
}
