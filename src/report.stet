// Prints a rotation for the supervisor.
import unicode
import ./itinerary
import ./rotation { Rotation, minutes_worked }
import ./shift { Goal, Shift }
import ./times { Span }

type Table = List<List<Text>>

pub fn render(rotation: Rotation) -> Text {
  drafted = Span { start: rotation.shift.now(), end: rotation.shift.length }
  var text = "Draft rotation for {rotation.shift.format_span(drafted)}\n"
  if rotation.is_fully_covered() { text.add("\nEvery open position is covered.\n") }
  text.add(section("NEEDS ANOTHER PERSON", gap_table(rotation)))
  text.add(
    section(
      `BOARD ("A > B" is a handover from A to B, and "A + T" is A instructing T)`,
      board(rotation),
    )
  )
  text.add(section("RELIEFS", relief_table(rotation)))
  text.add(section("CONTROLLERS", day_table(rotation)))
  text.add(section("HOURS WANTED", goal_table(rotation)))
  text.add(section("QUIET ENOUGH TO MERGE", quiet_table(rotation.shift)))
  text
}

// A section with no rows is left out.
fn section(title: Str, rows: Table) -> Text {
  if rows.is_empty() { return "" }
  var text = "\n{title}\n"
  for line in unicode.format_table(rows, []).lines() { text.add("  {line}\n") }
  text
}

fn gap_table(rotation: Rotation) -> Table {
  shift = rotation.shift
  var gaps = List<(Span, Int)>()
  for position in 0..shift.positions.size {
    for span in rotation.gaps(position) { gaps.push((span, position)) }
  }

  gaps.sort_by(((span, _)) => span.start)
  gaps.map(((span, position)) => {
    [shift.format_span(span), shift.positions[position].name, times.format_length(span.length())]
  })
}

// A column for each position, and a row for each minute at which anything changes.
fn board(rotation: Rotation) -> Table {
  shift = rotation.shift
  var rows: Table = [["From"]]
  rows[0].extend(shift.positions.map(position => position.name))
  var previous = List<Text>()
  for minute in shift.now()..shift.length {
    cells = List.filled_by(shift.positions.size, position => board_cell(rotation, minute, position))
    if cells != previous { rows.push([shift.format_time(minute)] + cells) }
    previous = cells
  }

  rows
}

fn board_cell(rotation: Rotation, minute: Int, position: Int) -> Text {
  shift = rotation.shift
  if not shift.positions[position].is_open(minute) { return "-" }
  seat = rotation.rows[minute][position]
  var cell: Text = if seat.responsible is some(who) { shift.controllers[who].name } else { "GAP" }
  if seat.trainee is some(who) { cell.add(" + {shift.controllers[who].name}") }
  if seat.incoming is some(who) { cell.add(" > {shift.controllers[who].name}") }
  cell
}

fn goal_table(rotation: Rotation) -> Table {
  lead_in = rotation.shift.lead_in
  var rows: Table = []
  for who, controller in rotation.shift.controllers {
    for goal in controller.practice {
      done = rotation.rows[lead_in..].count(row => row[goal.position].responsible == who)
      rows.push([controller.name, "practice"] + goal_cells(rotation.shift, goal, done))
    }

    for goal in controller.training {
      done = rotation.rows[lead_in..].count(row => row[goal.position].has(who))
      rows.push([controller.name, "training"] + goal_cells(rotation.shift, goal, done))
    }
  }

  rows
}

fn goal_cells(shift: Shift, goal: Goal, done: Int) -> List<Text> {
  [
    shift.positions[goal.position].name,
    "{times.format_length(done)} of {times.format_length(goal.minutes)}",
    if done >= goal.minutes { "met" } else { "{times.format_length(goal.minutes - done)} short" },
  ]
}

fn quiet_table(shift: Shift) -> Table {
  shift.combinations.map(combination => {
    is_quiet = List.filled_by(shift.length, minute => {
      minute >= shift.now() and shift.is_quiet(combination, minute)
    })

    periods = times.marked_spans(is_quiet).map(span => shift.format_span(span))
    [
      shift.desk_name(combination.positions),
      "below {combination.limit}",
      if periods.is_empty() { "never" } else { periods.join(" ") },
    ]
  })
}

fn relief_table(rotation: Rotation) -> Table {
  itinerary.reliefs(rotation).map(entry => [rotation.shift.format_span(entry.span), entry.text])
}

// Each person's day, headed by their name and their total for the whole shift.
fn day_table(rotation: Rotation) -> Table {
  var rows: Table = []
  for who, controller in rotation.shift.controllers {
    total = minutes_worked(rotation.rows, who)[rotation.shift.lead_in..].count(it => it)
    rows.push([controller.name, "works {times.format_length(total)}"])
    for entry in itinerary.day(rotation, who) {
      rows.push(["", rotation.shift.format_span(entry.span), entry.text])
    }
  }

  rows
}
