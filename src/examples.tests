// Shifts for the tests: written out, or built from generated values.
import ./rotation { Rows, Seat }
import ./shift { Shift }
import ./shift_file
import ./times

pub const usual_limits = "max-work 2h\nmin-break 20m\nhandover 5m\n"

pub fn shift_from(text: Str) -> Shift {
  shift_file.parse(text) catch e { panic("{e.message}") }
}

// Each position is drawn as "responsible incoming trainee", with a letter or a dot for each minute.
// A role that's left out is empty.
pub fn draw(positions: [Str]) -> Rows {
  List.filled_by(positions[0].find_or_end(' '), minute => positions.map(roles => Seat {
    responsible: occupant(roles, 0, minute),
    incoming: occupant(roles, 1, minute),
    trainee: occupant(roles, 2, minute),
  }))
}

fn occupant(roles: Str, role: Int, minute: Int) -> Int? {
  letter = (try roles.split(' ').get(role))[minute]
  if letter == '.' { none } else { Int(letter - 'A') }
}

// A small world, where limits and periods often collide. It's an hour long and passes midnight.
pub data World {
  max_work: Minutes,
  min_break: FewMinutes,
  handover: FewMinutes,
  positions: [WorldPosition; 3],
  people: List<WorldPerson>,
  combinations: List<WorldCombination>,
}

pub data WorldPosition { open: Periods, max_time: Minutes?, traffic: [Movements?; 4] }
pub data WorldCombination { left_out: WorldIndex?, limit: Minutes }

// `instructs` only counts where they're qualified. `wanted` is practice there, and training
// elsewhere.
pub data WorldPerson {
  duty: Periods,
  is_qualified: [Bool; 3],
  instructs: [Bool; 3],
  wanted: [Minutes?; 3],
}

pub type WorldIndex = Int where 0 <= it < 3
pub type Movements = Int where 0 <= it <= 5
pub type Minutes = Int where 1 <= it <= 40
pub type FewMinutes = Int where 1 <= it <= 8
pub type Minute = Int where 0 <= it < world_length

// Each pair is the first and last minute of a period, in either order.
pub type Periods = List<(Minute, Minute)> where it.size <= 2

pub const world_length = 60
pub const world_start = 23 * 60 + 30

fn period_text(a: Int, b: Int) -> Text {
  "{times.format_time(world_start + min(a, b))}-{times.format_time(world_start + max(a, b) + 1)}"
}

fn periods_text(periods: Periods) -> Text { periods.map(((a, b)) => period_text(a, b)).join(" ") }

fn position_names(is_included: [Bool]) -> Text {
  [0, 1, 2].filter(position => is_included[position]).map(position => "P{position}").join(" ")
}

// The shift file, with positions P0 to P2 and controllers C0, C1 and so on.
pub fn World.file(self) -> Text {
  var text = "shift {period_text(0, world_length - 1)}\n"
  text.add("max-work {@max_work}m\nmin-break {@min_break}m\nhandover {@handover}m\n")
  for index, position in @positions {
    text.add("position P{index} {periods_text(position.open)}\n")
    if position.max_time is some(minutes) { text.add("max-time P{index} {minutes}m\n") }
    for quarter, traffic in position.traffic {
      movements = traffic else continue
      text.add("traffic {period_text(15 * quarter, 15 * quarter + 14)} P{index} {movements}\n")
    }
  }

  for combination in @combinations {
    names = position_names([0, 1, 2].map(position => combination.left_out != position))
    text.add("combine {names} below {combination.limit}\n")
  }

  for index, person in @people {
    text.add("controller C{index} {position_names(person.is_qualified)}\n")
    if not person.duty.is_empty() { text.add("duty C{index} {periods_text(person.duty)}\n") }
    for position, wanted in person.wanted {
      is_qualified = person.is_qualified[position]
      if is_qualified and person.instructs[position] {
        text.add("instructor C{index} P{position}\n")
      }

      kind = if is_qualified { "practice" } else { "training" }
      if wanted is some(minutes) { text.add("{kind} C{index} P{position} {minutes}m\n") }
    }
  }

  text
}
