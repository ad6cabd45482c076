// Generated shifts. A World has the facts in a form of its own, so that a test can judge a draft
// without the program's parser.
import random { Rng }
import ./times { Span }

pub data World {
  start: Int,  // in minutes after midnight
  length: Int,
  max_work: Int,
  min_break: Int,
  handover: Int,
  positions: List<WorldPosition>,
  people: List<WorldPerson>,
  combinations: List<WorldCombination>,
  now: Int = 0,
  log: List<WorldEntry> = [],
  rushes: List<WorldRush> = [],
}

// A `no-relief` line. `end` isn't included.
pub data WorldRush { position: Int, start: Int, end: Int }

// A line of the log. Minutes before the shift are negative, and `end` isn't included.
pub data WorldEntry { who: Int, position: Int, is_in_charge: Bool, start: Int, end: Int }

// `traffic` has a figure for each quarter of an hour.
pub data WorldPosition { open: Periods, max_time: Int?, traffic: List<Int?> }
pub data WorldCombination { members: List<Int>, limit: Int }

// Each list has an item for each position. `instructs` only counts where they're qualified.
// `wanted` is practice there, and training elsewhere.
pub data WorldPerson {
  duty: Periods,
  is_qualified: List<Bool>,
  instructs: List<Bool>,
  wanted: List<Int?>,
}

// No periods at all means the whole shift.
pub type Periods = List<Span>

// This doesn't call `Span.has`, since the tests judge the program by it.
pub fn is_during(periods: Periods, minute: Int) -> Bool {
  periods.is_empty() or periods.any(period => period.start <= minute < period.end)
}

// The shift file, with positions P0, P1 and so on, and controllers C0, C1 and so on.
pub fn World.file(self) -> Text {
  var text = "shift {@period_text(0, @length)}\n"
  text.add("max-work {@max_work}m\nmin-break {@min_break}m\nhandover {@handover}m\n")
  for index, position in @positions {
    text.add("position P{index} {@periods_text(position.open)}\n")
    if position.max_time is some(minutes) { text.add("max-time P{index} {minutes}m\n") }
    for quarter, traffic in position.traffic {
      movements = traffic else continue
      period = @period_text(15 * quarter, min(15 * quarter + 15, @length))
      text.add("traffic {period} P{index} {movements}\n")
    }
  }

  for rush in @rushes {
    text.add("no-relief P{rush.position} {@period_text(rush.start, rush.end)}\n")
  }

  for combination in @combinations {
    text.add("combine {position_names(combination.members)} below {combination.limit}\n")
  }

  for index, person in @people {
    qualified = indexes(@positions.size).filter(position => person.is_qualified[position])
    text.add("controller C{index} {position_names(qualified)}\n")
    if not person.duty.is_empty() { text.add("duty C{index} {@periods_text(person.duty)}\n") }
    for position, wanted in person.wanted {
      is_qualified = person.is_qualified[position]
      if is_qualified and person.instructs[position] {
        text.add("instructor C{index} P{position}\n")
      }

      kind = if is_qualified { "practice" } else { "training" }
      if wanted is some(minutes) { text.add("{kind} C{index} P{position} {minutes}m\n") }
    }
  }

  for entry in @log { text.add(@entry_text(entry)) }
  if @now > 0 { text.add("now {@time_text(@now)}\n") }
  text
}

pub fn World.entry_text(self, entry: WorldEntry) -> Text {
  keyword = if entry.is_in_charge { "worked" } else { "sat" }
  "{keyword} C{entry.who} P{entry.position} {@period_text(entry.start, entry.end)}\n"
}

pub fn World.time_text(self, minute: Int) -> Text { times.format_time(@start + minute + 24 * 60) }

fn World.period_text(self, start: Int, end: Int) -> Text { "{@time_text(start)}-{@time_text(end)}" }

fn World.periods_text(self, periods: Periods) -> Text {
  periods.map(period => @period_text(period.start, period.end)).join(" ")
}

fn position_names(positions: [Int]) -> Text { positions.map(position => "P{position}").join(" ") }

pub fn indexes(count: Int) -> List<Int> { List.filled_by(count, index => index) }

// A small world, where limits and periods often collide. It's an hour long and passes midnight.
pub data SmallWorld {
  max_work: Minutes,
  min_break: FewMinutes,
  handover: FewMinutes,
  positions: [SmallPosition; 3],
  people: List<SmallPerson>,
  combinations: List<SmallCombination>,
}

pub data SmallPosition { open: SmallPeriods, max_time: Minutes?, traffic: [Movements?; 4] }
pub data SmallCombination { left_out: SmallIndex?, limit: Minutes }

pub data SmallPerson {
  duty: SmallPeriods,
  is_qualified: [Bool; 3],
  instructs: [Bool; 3],
  wanted: [Minutes?; 3],
}

pub type SmallIndex = Int where 0 <= it < 3
pub type Movements = Int where 0 <= it <= 5
pub type Minutes = Int where 1 <= it <= 40
pub type FewMinutes = Int where 1 <= it <= 8
pub type Minute = Int where 0 <= it < 60
pub type SmallPeriods = List<(Minute, Minute)> where it.size <= 2

// Each pair gives the shortest period that has both its minutes, so that any pair will do.
fn periods_from(pairs: SmallPeriods) -> Periods {
  pairs.map(((a, b)) => Span { start: min(a, b), end: max(a, b) + 1 })
}

pub fn SmallWorld.world(self) -> World {
  World {
    start: 23 * 60 + 30,
    length: 60,
    max_work: @max_work,
    min_break: @min_break,
    handover: @handover,
    positions: @positions.map(position => WorldPosition {
      open: periods_from(position.open),
      max_time: position.max_time,
      traffic: position.traffic.map(figure => figure.map(movements => Int(movements))),
    }),
    people: @people.map(person => WorldPerson {
      duty: periods_from(person.duty),
      is_qualified: copy person.is_qualified[..],
      instructs: copy person.instructs[..],
      wanted: person.wanted.map(goal => goal.map(minutes => Int(minutes))),
    }),
    combinations: @combinations.map(combination => WorldCombination {
      members: indexes(3).filter(position => combination.left_out != position),
      limit: combination.limit,
    }),
  }
}

// A shift as a tower might have it, with limits to match. Most last four to twelve hours, and a few
// the whole day. The staff ranges from too few to plenty.
pub fn ordinary_world(edit rng: Rng) -> World {
  length = if rng.chance(0.1) { 24 * 60 } else { about(edit rng, 4 * 60, 12 * 60) }
  positions = rng.between(1, 8)
  combinations = if positions == 1 { 0 } else { rng.between(0, 4) }
  World {
    start: about(edit rng, 0, 24 * 60 - 1),
    length,
    max_work: about(edit rng, 60, 150),
    min_break: about(edit rng, 10, 45),
    handover: rng.between(1, 10),
    positions: List.filled_by(positions, _ => ordinary_position(edit rng, length)),
    people: List.filled_by(rng.between(positions, 2 * positions + 2), _ => {
      ordinary_person(edit rng, length, positions)
    }),
    combinations: List.filled_by(combinations, _ => WorldCombination {
      members: rng.sample(indexes(positions), rng.between(2, min(positions, 4))),
      limit: rng.between(10, 50),
    }),
  }
}

// A few people for more positions, with `combine` lines that overlap and are quiet by turns.
pub fn merging_world(edit rng: Rng) -> World {
  length = about(edit rng, 2 * 60, 4 * 60)
  positions = rng.between(3, 5)
  World {
    ..ordinary_world(edit rng),
    length,
    positions: List.filled_by(positions, _ => ordinary_position(edit rng, length)),
    people: List.filled_by(rng.between(1, 3), _ => WorldPerson {
      ..ordinary_person(edit rng, length, positions),
      is_qualified: List.filled_by(positions, _ => rng.chance(0.9)),
    }),
    combinations: List.filled_by(rng.between(2, 5), _ => WorldCombination {
      members: rng.sample(indexes(positions), rng.between(2, positions)),
      limit: rng.between(20, 50),
    }),
  }
}

// Usually a multiple of five, as a supervisor would write it, so that times often coincide.
pub fn about(edit rng: Rng, low: Int, high: Int) -> Int {
  minutes = rng.between(low, high)
  if rng.chance(0.8) { max(minutes / 5 * 5, low) } else { minutes }
}

// They may overlap, and are in no order.
fn ordinary_periods(edit rng: Rng, length: Int) -> Periods {
  List.filled_by(if rng.chance(0.6) { 0 } else { rng.between(1, 3) }, _ => {
    start = if rng.chance(0.3) { 0 } else { about(edit rng, 0, length - 1) }
    Span { start, end: min(start + about(edit rng, 15, length), length) }
  })
}

fn ordinary_position(edit rng: Rng, length: Int) -> WorldPosition {
  var movements: Int? = rng.between(0, 20)
  WorldPosition {
    open: ordinary_periods(edit rng, length),
    max_time: if rng.chance(0.3) { about(edit rng, 30, 120) } else { none },
    traffic: List.filled_by(length.ceil_div(15), _ => {
      if rng.chance(0.15) {
        movements = if rng.chance(0.1) { none } else { rng.between(0, 20) }
      }

      movements
    }),
  }
}

fn ordinary_person(edit rng: Rng, length: Int, positions: Int) -> WorldPerson {
  WorldPerson {
    duty: ordinary_periods(edit rng, length),
    is_qualified: List.filled_by(positions, _ => rng.chance(0.7)),
    instructs: List.filled_by(positions, _ => rng.chance(0.4)),
    wanted: List.filled_by(positions, _ => {
      if rng.chance(0.15) { about(edit rng, 30, 240) } else { none }
    }),
  }
}

pub fn World.is_in_rush(self, position: Int, minute: Int) -> Bool {
  @rushes.any(rush => rush.position == position and rush.start <= minute < rush.end)
}

// They may touch, overlap, or be too long for anyone to see through. Many start as traffic changes.
pub fn World.add_any_rushes(edit self, edit rng: Rng) {
  for _ in 0..rng.between(1, 3 * @positions.size) {
    minute = about(edit rng, 0, @length - 1)
    start = if rng.chance(0.3) { minute / 15 * 15 } else { minute }
    end = min(start + about(edit rng, 1, @max_work + 5), @length)
    @rushes.push(WorldRush { position: rng.below(@positions.size), start, end })
  }
}

// Chooses `now`, and a log that may break any rule but those that get it refused. Most of its
// periods run up to `now`, and many of those in which someone sat are about as long as a handover.
pub fn World.add_any_log(edit self, edit rng: Rng) {
  @now = if rng.chance(0.2) { 0 } else { about(edit rng, 0, @length - 1) }
  earliest = max(-12 * 60, @now - 24 * 60)
  for _ in 0..rng.between(0, 4 * @people.size) {
    who = rng.below(@people.size)
    position = rng.below(@positions.size)
    is_qualified = @people[who].is_qualified[position]
    if not is_qualified and @people[who].wanted[position] is none { continue }
    is_in_charge = is_qualified and rng.chance(0.6)
    longest = if not is_in_charge and rng.chance(0.7) { @handover + 1 } else { @max_work + 2 }
    ago = if rng.chance(0.6) {
      0
    } else {
      rng.between(1, if rng.chance(0.8) { 2 * @min_break } else { @now - earliest - 1 })
    }

    end = @now - ago
    start = max(end - rng.between(1, longest), earliest)
    entry = WorldEntry { who, position, is_in_charge, start, end }
    if not @log.any(other => clash(entry, other)) { @log.push(entry) }
  }
}

fn clash(one: WorldEntry, other: WorldEntry) -> Bool {
  if one.position != other.position or one.end <= other.start or other.end <= one.start {
    return false
  }

  if one.who == other.who {
    one.is_in_charge != other.is_in_charge
  } else {
    one.is_in_charge and other.is_in_charge
  }
}
