// Where gaps can't be avoided, whether the planner flags more than it has to. A slow model tries
// every rotation of one position, in steps of five minutes.
import random { Rng }
import ./examples { shift_from }
import ./planner
import ./worlds { Periods, World, WorldPerson, WorldPosition, is_during }

// Every time in these shifts is a multiple of this, and a handover takes just this long.
const step = 5

// The minutes since someone's last full break, and since their last work. Both are 0 when rested.
data Tiredness { since_break: Int = 0, since_work: Int = 0 }

// All that matters to the steps that follow.
data State { responsible: Int?, incoming: Int?, is_gap: Bool, people: List<Tiredness> }

fn Tiredness.after_step(self, world: World, is_working: Bool) -> Tiredness {
  if is_working { return Tiredness { since_break: @since_break + step } }
  if @since_break == 0 or @since_work + step >= world.min_break { return Tiredness {} }
  Tiredness { since_break: @since_break + step, since_work: @since_work + step }
}

fn can_work(world: World, state: State, who: Int, minute: Int) -> Bool {
  is_during(world.people[who].duty, minute)
    and state.people[who].since_break + step <= world.max_work
}

// Every way to seat people for the step that starts at this minute.
fn next_states(world: World, state: State, minute: Int) -> List<State> {
  is_open = is_during(world.positions[0].open, minute)
  is_opening = minute == 0 or not is_during(world.positions[0].open, minute - 1)
  var choices: List<Int?> = [none], states = List<State>()
  for who in 0..world.people.size {
    if is_open and can_work(world, state, who, minute) { choices.push(who) }
  }

  for responsible in choices {
    is_known =
      responsible is none or responsible == state.responsible or responsible == state.incoming
    if not is_known and not is_opening { continue }
    for incoming in choices {
      if incoming is not none and incoming == responsible { continue }
      if incoming is not none and world.is_in_rush(0, minute) { continue }
      people = List.filled_by(world.people.size, who => {
        state.people[who].after_step(world, responsible == who or incoming == who)
      })

      states.push(State { responsible, incoming, is_gap: is_open and responsible is none, people })
    }
  }

  states
}

// Fewer minutes come first, and then fewer gaps.
data Shortfall { minutes: Int = 0, gaps: Int = 0 }

Shortfall is Ordered

// Whether this step keeps to two rules of NOTES.md: nobody leaves a gap before they must, and a gap
// is filled as soon as it can be.
fn holds_nobody_back(world: World, state: State, next: State, minute: Int) -> Bool {
  if not next.is_gap { return true }
  if [state.responsible, state.incoming].any(seated => {
    seated is some(who) and can_work(world, state, who, minute)
  }) {
    return false
  }

  next.incoming is not none or world.is_in_rush(0, minute) or every who, person in world.people {
    state.people[who] != Tiredness {}
      or not (is_during(person.duty, minute) and is_during(person.duty, minute + step))
  }
}

fn least_shortfall(world: World, may_hold_back: Bool = true) -> Shortfall {
  rested = world.people.map(_ => Tiredness {})
  var best = Map<State, Shortfall>()
  best[State { responsible: none, incoming: none, is_gap: false, people: rested }] = Shortfall {}
  for minute in 0..world.length by step {
    var reached = Map<State, Shortfall>()
    for state, so_far in best {
      for next in next_states(world, state, minute) {
        if not may_hold_back and not holds_nobody_back(world, state, next, minute) { continue }
        shortfall = Shortfall {
          minutes: so_far.minutes + step * Int(next.is_gap),
          gaps: so_far.gaps + Int(next.is_gap and not state.is_gap),
        }

        edit least = reached.get_or_insert(next, shortfall)
        if shortfall < least { least = shortfall }
      }
    }

    best = reached
  }

  best.values().min() else panic("a rotation with nobody in it is always allowed")
}

fn some_periods(edit rng: Rng, length: Int, most: Int) -> Periods {
  List.filled_by(rng.between(0, most), _ => {
    start = step * rng.below(length / step)
    (start, min(start + step * rng.between(4, 36), length) - 1)
  })
}

// One position with one or two people, who may come and go.
fn short_staffed_world(seed: Int) -> World {
  var rng = random.new(seed)
  length = step * rng.between(36, 72)
  World {
    start: 6 * 60,
    length,
    max_work: step * rng.between(12, 24),
    min_break: step * rng.between(3, 6),
    handover: step,
    positions: [
      WorldPosition {
        open: if rng.chance(0.3) { some_periods(edit rng, length, 2) } else { [] },
        max_time: none,
        traffic: [],
      },
    ],
    people: List.filled_by(rng.between(1, 2), _ => WorldPerson {
      duty: some_periods(edit rng, length, 2),
      is_qualified: [true],
      instructs: [false],
      wanted: [none],
    }),
    combinations: [],
  }
}

// The planner fills a gap as soon as it can, and nobody leaves a position before they must unless
// they're relieved. The model is free to do both differently, and so beats it on these seeds.
// NOTES.md has that as a rule. Take a seed out when the planner catches up with it.
const seeds_with_one_more_gap = [
  4, 7, 30, 34, 35, 42, 45, 53, 60, 73, 88, 108, 115, 119, 122, 126, 129, 137, 163, 181, 186, 206,
  230, 233, 243, 245,
]

table known_excess(seed: Int) -> Shortfall {
  110 or 132 or 249 => Shortfall { minutes: 5, gaps: -1 }
  226               => Shortfall { minutes: 20 }
  else              => Shortfall { gaps: Int(seeds_with_one_more_gap.has(seed)) }
}

test "a draft has the fewest minutes of gap and the fewest gaps, but for the known misses" {
  set_time_limit(120s)
  seed = each(0..250)
  world = short_staffed_world(seed)
  gaps = planner.plan(shift_from(world.file()), 2).gaps(0)
  least = least_shortfall(world)
  expect gaps.sum(gap => gap.length()) - least.minutes == known_excess(seed).minutes
  expect gaps.size - least.gaps == known_excess(seed).gaps
}

fn rushed_world(seed: Int) -> World {
  var world = short_staffed_world(seed), rng = random.new(-seed)
  for _ in 0..rng.between(1, 3) {
    start = step * rng.below(world.length / step)
    end = min(start + step * rng.between(1, 15), world.length)
    world.rushes.push(worlds.WorldRush { position: 0, start, end })
  }

  world
}

// Each gap counts for a handover too, as it does for the planner. On two seeds the model uses a
// stand-in who has to go before the person relieved can be back, which the planner never does.
test "around rushes, only a rotation that holds someone back leaves less to fill" {
  set_time_limit(120s)
  seed = each(0..250)
  world = rushed_world(seed)
  gaps = planner.plan(shift_from(world.file()), 2).gaps(0)
  least = least_shortfall(world, may_hold_back: false)
  excess = gaps.sum(gap => gap.length() + step) - (least.minutes + step * least.gaps)
  match seed {
    54 => expect excess == 10
    226 => expect excess == 20
    else => expect excess <= 0
  }
}
