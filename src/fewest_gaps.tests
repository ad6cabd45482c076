// Where gaps can't be avoided, whether the planner flags more than it has to. A slow model tries
// every rotation of one position, in steps of five minutes.
import random { Rng }
import ./examples { gap_minutes, shift_from }
import ./planner
import ./rotation { Rotation }
import ./times { Span }
import ./worlds { Periods, World, WorldPerson, WorldPosition, is_during }

// Every time in these shifts is a multiple of this, and a handover takes just this long.
const step = 5

// The minutes since someone's last full break, and since their last work. Both are 0 when rested.
data Tiredness { since_break: Int = 0, since_work: Int = 0 }

// All that matters to the steps that follow.
data State { responsible: Int?, incoming: Int?, is_gap: Bool, people: List<Tiredness> }

fn Tiredness.after_step(self, world: World, is_working: Bool) -> Tiredness {
  if is_working { return Tiredness { since_break: @since_break + step } }
  if @since_break == 0 or @since_work + step >= world.min_break { return Tiredness {} }
  Tiredness { since_break: @since_break + step, since_work: @since_work + step }
}

fn can_work(world: World, state: State, who: Int, minute: Int) -> Bool {
  is_during(world.people[who].duty, minute)
    and state.people[who].since_break + step <= world.max_work
}

// Every way to seat people for the step that starts at this minute.
fn next_states(world: World, state: State, minute: Int) -> List<State> {
  is_open = is_during(world.positions[0].open, minute)
  is_opening = minute == 0 or not is_during(world.positions[0].open, minute - 1)
  var choices: List<Int?> = [none], states = List<State>()
  for who in 0..world.people.size {
    if is_open and can_work(world, state, who, minute) { choices.push(who) }
  }

  for responsible in choices {
    is_known =
      responsible is none or responsible == state.responsible or responsible == state.incoming
    if not is_known and not is_opening { continue }
    for incoming in choices {
      if incoming is not none and (incoming == responsible or incoming == state.responsible) {
        continue
      }

      if incoming is not none and world.is_in_rush(0, minute) { continue }
      people = List.filled_by(world.people.size, who => {
        state.people[who].after_step(world, responsible == who or incoming == who)
      })

      states.push(State { responsible, incoming, is_gap: is_open and responsible is none, people })
    }
  }

  states
}

// A gap holds someone back if whoever was at the position could have stayed, or if nobody is taking
// it over though someone rested could start. NOTES.md rules out the first, and prefers a draft
// without the second.
fn holds_nobody_back(world: World, state: State, next: State, minute: Int) -> Bool {
  if not next.is_gap { return true }
  if [state.responsible, state.incoming].any(seated => {
    seated is some(who) and can_work(world, state, who, minute)
  }) {
    return false
  }

  next.incoming is not none or world.is_in_rush(0, minute) or every who, person in world.people {
    state.people[who] != Tiredness {}
      or not (is_during(person.duty, minute) and is_during(person.duty, minute + step))
  }
}

fn fewest_gap_minutes(world: World, may_hold_back: Bool = true) -> Int {
  rested = world.people.map(_ => Tiredness {})
  var best = Map<State, Int>()
  best[State { responsible: none, incoming: none, is_gap: false, people: rested }] = 0
  for minute in 0..world.length by step {
    var reached = Map<State, Int>()
    for state, so_far in best {
      for next in next_states(world, state, minute) {
        if not may_hold_back and not holds_nobody_back(world, state, next, minute) { continue }
        minutes = so_far + step * Int(next.is_gap)
        edit least = reached.get_or_insert(next, minutes)
        least = min(least, minutes)
      }
    }

    best = reached
  }

  best.values().min() else panic("a rotation with nobody in it is always allowed")
}

fn some_periods(edit rng: Rng, length: Int, most: Int) -> Periods {
  List.filled_by(rng.between(0, most), _ => {
    start = step * rng.below(length / step)
    Span { start, end: min(start + step * rng.between(4, 36), length) }
  })
}

// One position with one or two people, who may come and go.
fn short_staffed_world(seed: Int) -> World {
  var rng = random.new(seed)
  length = step * rng.between(36, 72)
  World {
    start: 6 * 60,
    length,
    max_work: step * rng.between(12, 24),
    min_break: step * rng.between(3, 6),
    handover: step,
    positions: [
      WorldPosition {
        open: if rng.chance(0.3) { some_periods(edit rng, length, 2) } else { [] },
        max_time: none,
        traffic: [],
      },
    ],
    people: List.filled_by(rng.between(1, 2), _ => WorldPerson {
      duty: some_periods(edit rng, length, 2),
      is_qualified: [true],
      instructs: [false],
      wanted: [none],
    }),
    combinations: [],
  }
}

fn draft_for(world: World) -> Rotation { planner.plan(shift_from(world.file()), 2) }

// Nobody leaves a position before they must unless they're relieved, as NOTES.md says. The model is
// freer, and so beats the planner on one seed.
test "a draft has the fewest minutes of gap, but for a known miss" {
  set_time_limit(120s)
  seed = each(0..250)
  world = short_staffed_world(seed)
  minutes = gap_minutes(draft_for(world))
  expect minutes - fewest_gap_minutes(world) == if seed == 226 { 20 } else { 0 }
}

fn rushed_world(seed: Int) -> World {
  var world = short_staffed_world(seed), rng = random.new(-seed)
  for _ in 0..rng.between(1, 3) {
    start = step * rng.below(world.length / step)
    end = min(start + step * rng.between(1, 15), world.length)
    world.rushes.push(worlds.WorldRush { position: 0, start, end })
  }

  world
}

// Whether a gap ever has nobody taking it over, though someone who has had a full break could
// start.
fn leaves_someone_waiting(world: World, draft: Rotation) -> Bool {
  any gap in draft.gaps(0) {
    any minute in gap.start..min(gap.end, world.length - step) {
      draft.rows[minute][0].incoming is none and any who, person in world.people {
        draft.rows[..minute].last_items(world.min_break).all(row => not row[0].has(who))
          and every later in minute..minute + step + 1 {
            is_during(person.duty, later) and is_during(world.positions[0].open, later)
          }
      }
    }
  }
}

// It could save minutes to hold someone back, but it doesn't on any of these shifts.
test "nobody who is rested is held back from a gap" {
  set_time_limit(120s)
  world = short_staffed_world(each(0..250))
  draft = draft_for(world)
  expect not leaves_someone_waiting(world, draft)
}

// Two people can cover the second position by themselves, so there's no call for the specialist
// there.
test "the only person for a position is back at it after each break, whatever else they could work" {
  set_time_limit(120s)
  seed = each(0..40)
  var rng = random.new(-seed)
  max_time = step * rng.between(6, 12)
  specialist = WorldPerson {
    duty: [],
    is_qualified: [true, true],
    instructs: [false, false],
    wanted: [none, none],
  }

  colleague = WorldPerson { ..specialist, is_qualified: [false, true] }
  world = World {
    ..short_staffed_world(seed),
    positions: [some(max_time), none].map(limit => WorldPosition {
      open: [],
      max_time: limit,
      traffic: [],
    }),
    people: [specialist, colleague, colleague],
  }

  var breaks = List<Span>()
  for start in max_time..world.length by max_time + world.min_break {
    breaks.push(Span { start, end: min(start + world.min_break + step, world.length) })
  }

  expect draft_for(world).gaps(0) == breaks
}

// On two seeds the model uses a stand-in who has to go before the person relieved can be back,
// which the planner never does.
test "around rushes, only a rotation that holds someone back leaves less to fill" {
  set_time_limit(120s)
  seed = each(0..250)
  world = rushed_world(seed)
  minutes = gap_minutes(draft_for(world))
  excess = minutes - fewest_gap_minutes(world, may_hold_back: false)
  match seed {
    54 => expect excess == 10
    226 => expect excess == 20
    else => expect excess <= 0
  }
}
