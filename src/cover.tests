// Whether the planner finds cover where cover is possible. Each shift here is made from a rotation
// that passes the check, so a draft with more gaps than that would call someone in for nothing.
import random { Rng }
import ./examples { gap_minutes }
import ./known_rotations { approved, logged_until, with_rushes }
import ./planner
import ./rotation { Rotation, Rows, Seat }
import ./times { Span }
import ./worlds { World, WorldCombination, WorldPerson, WorldPosition, about, indexes }

// One person's turn at a desk. They arrive at `start`, and are in charge from `takeover`.
data Stint { desk: List<Int>, start: Int, takeover: Int, end: Int }

// Which freedom the planner gets, beyond what the known rotation uses.
table Staff | is_all_day: Bool | is_all_round: Bool {
  roomy     | true             | true
  narrow    | true             | false
  part_time | false            | true
  tight     | false            | false
}

// A tower with no staff yet, where each position is open for one period.
fn empty_tower(edit rng: Rng) -> World {
  length = about(edit rng, 4 * 60, 8 * 60)
  World {
    start: about(edit rng, 0, 24 * 60 - 1),
    length,
    max_work: about(edit rng, 75, 120),
    min_break: about(edit rng, 15, 30),
    handover: rng.between(2, 5),
    positions: List.filled_by(rng.between(1, 4), _ => {
      period = Span { start: about(edit rng, 0, 90), end: length - about(edit rng, 0, 90) }
      WorldPosition {
        open: if rng.chance(0.3) { [period] } else { [] },
        max_time: if rng.chance(0.25) { about(edit rng, 60, 90) } else { none },
        traffic: [],
      }
    }),
    people: [],
    combinations: [],
  }
}

// Makes the first two positions quiet enough to merge, from the start until this minute.
fn allow_merge(edit world: World, until: Int) {
  world.combinations.push(WorldCombination { members: [0, 1], limit: 10 })
  for edit position in world.positions[..2] {
    position.open = []
    position.traffic =
      List.filled_by(world.length.ceil_div(15), quarter => if 15 * quarter < until { 4 } else { 5 })
  }
}

// Cuts the minutes in `from..to` into turns at this desk, of anything from half the limit to all of
// it. The last is left long enough to hand over from.
fn cut_stints(world: World, desk: [Int], from: Int, to: Int, edit rng: Rng) -> List<Stint> {
  limits = desk.filter_map(position => world.positions[position].max_time)
  longest = min(limits.min() else world.max_work, world.max_work) - world.handover
  var stints = List<Stint>(), takeover = from
  while takeover < to {
    planned_end = min(takeover + about(edit rng, longest / 2, longest), to - 15)
    end = if to - takeover <= longest { to } else { planned_end }
    is_opening = takeover == 0 or not worlds.is_during(world.positions[desk[0]].open, takeover - 1)
    start = if is_opening { takeover } else { takeover - world.handover }
    stints.push(Stint { desk: copy desk, start, takeover, end })
    takeover = end
  }

  stints
}

// Stints that cover every position. Sometimes the first two start as one desk.
fn cover_tower(edit world: World, edit rng: Rng) -> List<Stint> {
  split = if world.positions.size > 1 and rng.chance(0.4) { 15 * rng.between(4, 12) } else { 0 }
  var stints = List<Stint>()
  if split > 0 {
    allow_merge(edit world, split)
    stints.append(cut_stints(world, [0, 1], 0, split, edit rng))
  }

  for position, details in world.positions {
    unmerged = Span { start: if position < 2 { split } else { 0 }, end: world.length }
    period = details.open.first() else unmerged
    stints.append(cut_stints(world, [position], period.start, period.end, edit rng))
  }

  stints
}

// Gives each stint to someone who has had a full break, and takes on a new person only if there's
// nobody. Returns each person's stints.
fn share_out(stints: [Stint], min_break: Int, edit rng: Rng) -> List<List<Stint>> {
  var days = List<List<Stint>>()
  for stint in stints.sorted_by(stint => stint.start) {
    rested =
      indexes(days.size).filter(who => days[who].all(done => done.end + min_break <= stint.start))
    if rng.choice(rested) is some(who) { days[who].push(stint) } else { days.push([stint]) }
  }

  rng.shuffle(edit days)
  days
}

// Someone who can work these stints. They may want practice or training too, which mustn't cost
// any cover.
fn person_for_stints(day: [Stint], staff: Staff, positions: Int, edit rng: Rng) -> WorldPerson {
  WorldPerson {
    duty: if staff.is_all_day {
      []
    } else {
      [Span { start: day[0].start, end: day[day.size - 1].end }]
    },
    is_qualified: indexes(positions).map(position => {
      staff.is_all_round or day.any(stint => stint.desk.has(position))
    }),
    instructs: List.filled_by(positions, _ => rng.chance(0.3)),
    wanted: List.filled_by(positions, _ => if rng.chance(0.15) {
      about(edit rng, 30, 240)
    } else {
      none
    }),
  }
}

// A shift, with a rotation that covers it all apart from the stints of those who are absent.
fn known_rotation(seed: Int, staff: Staff, absent: Int) -> Rotation {
  var rng = random.new(seed), world = empty_tower(edit rng)
  days = share_out(cover_tower(edit world, edit rng), world.min_break, edit rng)
  var rows: Rows = List.filled(world.length, List.filled(world.positions.size, Seat {}))
  for who, day in days[absent..] {
    world.people.push(person_for_stints(day, staff, world.positions.size, edit rng))
    for stint in day {
      for position in stint.desk {
        for minute in stint.start..stint.takeover { rows[minute][position].incoming = who }
        for minute in stint.takeover..stint.end { rows[minute][position].responsible = who }
      }
    }
  }

  approved(world, rows)
}

// The default runs the first two searches too, so the rest are only tried if those fall short.
fn expect_no_worse_than(known: Rotation) {
  if gap_minutes(planner.plan(known.shift, 2)) > gap_minutes(known) {
    expect gap_minutes(planner.plan(known.shift, planner.default_searches)) <= gap_minutes(known)
  }
}

// The seeds are fixed, since the search is known to miss a rare shift, as in the last test.
test "a shift that can be covered is" {
  set_time_limit(120s)
  known = known_rotation(each(0..25), each(Staff.all), absent: 0)
  expect known.is_fully_covered()
  expect_no_worse_than(known)
}

test "an absence leaves no more to fill than that person's own stints" {
  set_time_limit(120s)
  known = known_rotation(each(0..25), :tight, absent: 1)
  expect not known.is_fully_covered()
  expect_no_worse_than(known)
}

// The log ends during a handover, or just as one is whole.
test "a shift that can still be covered after its log is" {
  set_time_limit(120s)
  seed = each(0..25)
  known = known_rotation(seed, each(Staff.all), absent: 0)
  handovers = indexes(known.rows.size)
    .filter(minute => known.rows[minute].any(seat => seat.incoming is not none))
  var rng = random.new(seed)
  last = rng.choice(handovers) else panic("nobody can work a whole shift")
  rest = logged_until(known, last + 1)

  // The default leaves a gap of two minutes on this seed, as it does on the rare shifts below.
  if seed == 0 {
    expect planner.plan(rest.shift, 48).is_fully_covered()
  } else {
    expect_no_worse_than(rest)
  }
}

test "a shift that can be covered around its rushes is" {
  set_time_limit(1200s)
  seed = each(0..25)
  staff = each(Staff.narrow, Staff.tight)
  known = with_rushes(known_rotation(seed, staff, absent: 0), seed)

  // The default leaves a gap of 13 minutes on this shift, and so do 48 searches.
  if seed == 6 and staff is :tight {
    expect planner.plan(known.shift, 100).is_fully_covered()
  } else {
    expect_no_worse_than(known)
  }
}

// As few as one search in ten covers these shifts, so the default of eight can miss them.
test "more searches find cover that the default can miss" {
  set_time_limit(120s)
  known = known_rotation(each(159, 204), :part_time, absent: 0)
  expect planner.plan(known.shift, 48).is_fully_covered()
}
