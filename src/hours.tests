// Whether people get their hours where they could. Each shift is made from a known rotation, in
// which they take turns to practice or train on one position, and each asks for part of their turn.
import random { Rng }
import ./known_rotations { approved }
import ./planner
import ./rotation { Rotation, Rows, Seat }
import ./times { Span }
import ./worlds { World, WorldCombination, WorldPerson, WorldPosition, about, indexes }

const length = 120
const handover = 5

// The instructor starts with both positions. The helper may come late, and takes the second.
const instructor = 0
const helper = 1

fn tower_with_helper_from(arrival: Int) -> World {
  quiet = WorldPosition { open: [], max_time: none, traffic: List.filled(length / 15, some(1)) }
  World {
    start: 6 * 60,
    length,
    max_work: length,
    min_break: 20,
    handover,
    positions: [quiet, quiet],
    people: [
      WorldPerson {
        duty: [],
        is_qualified: [true, true],
        instructs: [true, false],
        wanted: [none, none],
      },
      WorldPerson {
        duty: [Span { start: arrival, end: length }],
        is_qualified: [false, true],
        instructs: [false, false],
        wanted: [none, none],
      },
    ],
    combinations: [WorldCombination { members: [0, 1], limit: 10 }],
  }
}

// They're on duty for the whole shift, or just for their turn.
fn learner(start: Int, end: Int, edit rng: Rng) -> WorldPerson {
  WorldPerson {
    duty: if rng.chance(0.5) { [] } else { [Span { start, end }] },
    is_qualified: [rng.chance(0.5), false],
    instructs: [false, false],
    wanted: [about(edit rng, 15, end - start - 2 * handover), none],
  }
}

// Someone who practices takes the position from the instructor, and hands it back.
fn seat_turn(edit turn: [List<Seat>], who: Int, is_qualified: Bool) {
  last_handover = turn.size - handover
  for minute, edit row in turn {
    if not is_qualified {
      row[0].trainee = who
    } else if minute < handover {
      row[0].incoming = who
    } else {
      row[0].responsible = who
      if minute >= last_handover { row[0].incoming = instructor }
    }
  }
}

fn known_rotation(seed: Int) -> Rotation {
  var rng = random.new(seed)
  arrival = about(edit rng, 0, 20)
  split = arrival + handover
  var world = tower_with_helper_from(arrival)
  var rows: Rows = List.filled(length, List.filled(2, Seat { responsible: instructor }))
  for edit row in rows[arrival..split] { row[1].incoming = helper }
  for edit row in rows[split..] { row[1].responsible = helper }

  var turns = indexes(rng.between(1, 3))
  rng.shuffle(edit turns)
  turn_length = (length - split) / turns.size
  for turn in turns {
    start = split + turn * turn_length
    person = learner(start, start + turn_length, edit rng)
    seat_turn(edit rows[start..start + turn_length], world.people.size, person.is_qualified[0])
    world.people.push(person)
  }

  approved(world, rows)
}

fn minutes_short(rotation: Rotation) -> Int {
  indexes(rotation.shift.controllers.size).sum(who => {
    controller = rotation.shift.controllers[who]
    done = rotation.rows.count(row => row[0].responsible == who or row[0].trainee == who)
    (controller.practice + controller.training).sum(goal => max(goal.minutes - done, 0))
  })
}

test "everyone gets their hours, if they can by taking turns" {
  set_time_limit(120s)
  known = known_rotation(each(0..100))
  expect known.is_fully_covered() and minutes_short(known) == 0
  draft = planner.plan(known.shift, planner.default_searches)
  expect draft.is_fully_covered()
  expect minutes_short(draft) == 0
}
