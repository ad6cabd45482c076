// Reads the printed rotation back, and holds it to SPEC.md's rules. The rules are written here
// afresh, from the generated facts, so they don't rely on the program's parser or on its check.
import random
import ./examples { shift_from }
import ./planner
import ./worlds { SmallWorld, World, WorldCombination, indexes, is_during }

data Cell { is_open: Bool, responsible: Int?, incoming: Int?, trainee: Int? }
type Board = List<List<Cell>>

fn section_lines(output: Str, title: Str) -> List<Str> {
  text = output.split_text("\n\n").first_where(text => text.starts_with(title)) else return []
  copy text.lines()[1..]
}

fn columns(line: Str) -> List<Str> {
  line.split_text("  ").map(cell => cell.trim()).filter(cell => not cell.is_empty())
}

fn read_minute(world: World, time: Str) -> Int {
  hours = time[..2].to_int() else panic("not a time")
  minutes = time[3..5].to_int() else panic("not a time")
  (hours * 60 + minutes - world.start).floor_mod(24 * 60)
}

// A period that ends at the time of day at which the shift began ends a whole day later.
fn read_span(world: World, text: Str) -> Span {
  end = read_minute(world, text[6..])
  Span { start: read_minute(world, text), end: if end == 0 { 24 * 60 } else { end } }
}

fn length_text(minutes: Int) -> Text {
  match (minutes / 60, minutes % 60) {
    (0, _) => "{minutes}m"
    (hours, 0) => "{hours}h"
    (hours, rest) => "{hours}h{rest.zero_pad(2)}m"
  }
}

fn desk_text(desk: [Int]) -> Text { desk.map(position => "P{position}").join("+") }

fn read_person(name: Str) -> Int? {
  if name == "GAP" or name == "-" { none } else { name[1..].to_int() else panic("not a name") }
}

fn read_cell(text: Str) -> Cell {
  words = text.words().list()
  Cell {
    is_open: text != "-",
    responsible: read_person(words[0]),
    incoming: if words.find(">") is some(at) { read_person(words[at + 1]) } else { none },
    trainee: if words.find("+") is some(at) { read_person(words[at + 1]) } else { none },
  }
}

fn read_board(world: World, output: Str) -> Board {
  changes = section_lines(output, "BOARD")[1..].map(line => columns(line))
  List.filled_by(world.length, minute => {
    latest =
      changes.last_where(row => read_minute(world, row[0]) <= minute) else panic("no first row")
    latest[1..].map(cell => read_cell(cell))
  })
}

// What a person's printed day says of each minute, if it has a line for it.
fn read_day(world: World, output: Str, who: Int) -> List<Str?> {
  rows = section_lines(output, "CONTROLLERS").map(line => columns(line))
  heading = rows.find_where(row => row[0] == "C{who}") else panic("no day")
  var day = List<Str?>()
  for row in rows[heading + 1..] {
    if row[1].starts_with("works ") { break }
    Span { start, end } = read_span(world, row[0])
    expect day.size <= start < end
    day.grow_to(start, none)
    day.grow_to(end, row[1])
  }

  day.grow_to(world.length, none)
  day
}

fn Cell.people(self) -> List<Int> {
  [@responsible, @incoming, @trainee].filter_map(person => person)
}

fn desk_where(row: [Cell], is_there: fn(Cell) -> Bool) -> List<Int> {
  indexes(row.size).filter(position => is_there(row[position]))
}

fn desk_of(row: [Cell], who: Int) -> List<Int> { desk_where(row, cell => cell.people().has(who)) }

// The longest runs of minutes that pass the test.
fn spans_where(world: World, holds: fn(Int) -> Bool) -> List<Span> {
  var spans = List<Span>()
  for minute in 0..world.length {
    if not holds(minute) { continue }
    if minute == 0 or not holds(minute - 1) { spans.push(Span { start: minute, end: minute }) }
    spans[spans.size - 1].end += 1
  }

  spans
}

fn is_quiet(world: World, combination: WorldCombination, minute: Int) -> Bool {
  var total = 0
  for member in combination.members {
    position = world.positions[member]
    if position.traffic[minute / 15] is some(movements) {
      total += movements
    } else if is_during(position.open, minute) {
      return false
    }
  }

  total < combination.limit
}

fn may_merge(world: World, desk: [Int], minute: Int) -> Bool {
  world.combinations.any(combination => {
    desk.all(position => combination.members.has(position)) and is_quiet(world, combination, minute)
  })
}

fn expect_cover(world: World, output: Str, board: Board) {
  for minute, row in board {
    for position, cell in row {
      expect cell.is_open == is_during(world.positions[position].open, minute)
      for who in cell.people() {
        expect world.people[who].is_qualified[position] == (cell.trainee != who)
        expect is_during(world.people[who].duty, minute)
        desk = desk_of(row, who)
        expect cell.people().count(other => other == who) == 1
        expect desk.size == 1 or may_merge(world, desk, minute)
      }
    }
  }

  expect output.contains("Every open position is covered.") != output.contains("GAP")
}

// Each gap is listed once and whole, with its length, and the earliest comes first.
fn expect_gaps(world: World, output: Str, board: Board) {
  var expected = List<(Span, Text, Text)>()
  for position in 0..world.positions.size {
    is_gap = board.map(row => row[position].is_open and row[position].responsible is none)
    for gap in spans_where(world, minute => is_gap[minute]) {
      expected.push((gap, "P{position}", length_text(gap.end - gap.start)))
    }
  }

  printed: List<(Span, Text, Text)> = section_lines(output, "NEEDS ANOTHER PERSON").map(line => {
    row = columns(line)
    (read_span(world, row[0]), "{row[1]}", "{row[2]}")
  })

  expect printed == expected.sorted_by(gap => gap.0.start)
}

fn expect_handovers(world: World, board: Board) {
  for minute in 1..world.length {
    for position, cell in board[minute] {
      before = board[minute - 1][position]
      if cell.responsible is none or not before.is_open { continue }
      if cell.responsible == before.responsible { continue }
      for ago in 1..=world.handover {
        expect board[minute - ago][position].responsible == before.responsible
        expect board[minute - ago][position].incoming == cell.responsible
      }
    }
  }
}

fn minutes_on_board(board: Board, who: Int) -> List<Int> {
  indexes(board.size).filter(minute => board[minute].any(cell => cell.people().has(who)))
}

fn expect_breaks(world: World, board: Board) {
  for who in 0..world.people.size {
    var stretch = List<Int>()
    for minute in minutes_on_board(board, who) {
      if stretch.last() is some(last) and minute - last > world.min_break { stretch.clear() }
      stretch.push(minute)
      expect minute - stretch[0] < world.max_work
      for position, details in world.positions {
        max_time = details.max_time else continue
        expect stretch.count(earlier => board[earlier][position].people().has(who)) <= max_time
      }
    }
  }
}

// Whether the rest that this minute is in lies between two spells of work, and is no full break.
fn is_short_rest(world: World, worked: [Int], minute: Int) -> Bool {
  worked.last_where(other => other < minute) is some(last)
    and worked.first_where(other => other > minute) is some(next)
    and next - last <= world.min_break
}

// What the board has this person doing, in the words of a day.
fn work_text(row: [Cell], who: Int) -> Text {
  roles = [
    ("", desk_where(row, cell => cell.responsible == who)),
    ("taking over ", desk_where(row, cell => cell.incoming == who)),
    ("training on ", desk_where(row, cell => cell.trainee == who)),
  ]

  held = roles.filter(role => not role.1.is_empty()).map(role => "{role.0}{desk_text(role.1)}")
  pupils = row.filter(cell => cell.responsible == who).filter_map(cell => cell.trainee)
  (held + pupils.map(pupil => "instructing C{pupil}")).join(", ")
}

fn expect_days(world: World, output: Str, board: Board) {
  for who, person in world.people {
    worked = minutes_on_board(board, who)
    for minute, text in read_day(world, output, who) {
      if not is_during(person.duty, minute) {
        expect text is none
      } else if worked.has(minute) {
        expect text is some(work) and work == work_text(board[minute], who)
      } else {
        expect text == if is_short_rest(world, worked, minute) { "standing by" } else { "break" }
      }
    }
  }
}

fn expect_totals(world: World, output: Str, board: Board) {
  headings = section_lines(output, "CONTROLLERS").filter(line => line.contains(" works "))
  expect headings.map(line => columns(line).join(" ")) == List.filled_by(world.people.size, who => {
    "C{who} works {length_text(minutes_on_board(board, who).size)}"
  })
}

// Where the board has this person at this minute, just after they've handed something over.
fn next_step(world: World, board: Board, who: Int, minute: Int) -> Text {
  desk = desk_of(board[minute], who)
  if desk.any(position => not board[minute - 1][position].people().has(who)) {
    "moves on to {desk_text(desk)}"
  } else if not desk.is_empty() {
    "keeps {desk_text(desk)}"
  } else if not is_during(world.people[who].duty, minute) {
    "goes off duty"
  } else if is_short_rest(world, minutes_on_board(board, who), minute) {
    "stands by"
  } else {
    "takes a break"
  }
}

// Every change of hands on the board has one line, in order of time, and there are no others.
fn expect_reliefs(world: World, output: Str, board: Board) {
  var expected = List<(Span, Text)>()
  for minute in 1..world.length {
    before = board[minute - 1]
    changes = List.filled_by(before.size, position => {
      (before[position].responsible, board[minute][position].responsible)
    })

    for position, change in changes {
      (giver, some(taker)) = change else continue
      if giver == taker or not before[position].is_open { continue }
      desk = desk_where(before, cell => cell.is_open).filter(other => changes[other] == change)
      if position != desk[0] { continue }
      source = match giver {
        some(who) => "C{who}, who {next_step(world, board, who, minute)}"
        none => "whoever fills the gap"
      }

      span = Span { start: minute - world.handover, end: minute }
      expected.push((span, "C{taker} takes {desk_text(desk)} from {source}"))
    }
  }

  rows = section_lines(output, "RELIEFS").map(line => columns(line))
  expect rows.map(row => (read_span(world, row[0]), "{row[1]}")) == expected
}

fn expect_quiet_periods(world: World, output: Str) {
  rows = section_lines(output, "QUIET ENOUGH TO MERGE").map(line => columns(line))
  expect rows.size == world.combinations.size
  for index, combination in world.combinations {
    row = rows[index]
    expect row[0] == desk_text(combination.members) and row[1] == "below {combination.limit}"
    periods = if row[2] == "never" {
      List<Span>()
    } else {
      row[2].words().map(word => read_span(world, word))
    }

    expect periods == spans_where(world, minute => is_quiet(world, combination, minute))
  }
}

// A supervisor who adds up the lines of a day never finds it over the limit.
fn expect_days_within_limit(world: World, output: Str) {
  for who in 0..world.people.size {
    var unbroken = 0
    for text in read_day(world, output, who) {
      unbroken = if text is none or text == "break" { 0 } else { unbroken + 1 }
      expect unbroken <= world.max_work
    }
  }
}

fn expect_instructors(world: World, board: Board) {
  for row in board {
    for position, cell in row {
      trainee = cell.trainee else continue
      expect world.people[trainee].wanted[position] is not none
      expect cell.responsible is some(who) and world.people[who].instructs[position]
      expect row.count(
        other => other.people().any(who => who == trainee or cell.responsible == who)
      ) == 1
    }
  }
}

fn expect_hours(world: World, output: Str, board: Board) {
  var expected = List<Text>()
  for who, person in world.people {
    for position, wanted in person.wanted {
      minutes = wanted else continue
      kind = if person.is_qualified[position] { "practice" } else { "training" }
      done = board.count(row => row[position].responsible == who or row[position].trainee == who)
      outcome = if done < minutes { "{length_text(minutes - done)} short" } else { "met" }
      expected.push(
        "C{who}|{kind}|P{position}|{length_text(done)} of {length_text(minutes)}|{outcome}"
      )
    }
  }

  printed = section_lines(output, "HOURS WANTED").map(line => columns(line).join("|"))
  expect printed.sorted() == expected.sorted()
}

fn expect_every_rule(world: World, output: Str) {
  board = read_board(world, output)
  expect_cover(world, output, board)
  expect_gaps(world, output, board)
  expect_handovers(world, board)
  expect_reliefs(world, output, board)
  expect_breaks(world, board)
  expect_days_within_limit(world, output)
  expect_days(world, output, board)
  expect_totals(world, output, board)
  expect_instructors(world, board)
  expect_hours(world, output, board)
  expect_quiet_periods(world, output)
}

test "the printed rotation keeps every rule" (small: SmallWorld) {
  world = small.world()
  expect_every_rule(world, render(planner.plan(shift_from(world.file()), 1)))
}

test "the printed rotation keeps every rule on a shift of ordinary length" (seed: Int) {
  var rng = random.new(seed)
  world = worlds.ordinary_world(edit rng)
  expect_every_rule(world, render(planner.any_draft(shift_from(world.file()), edit rng)))
}

test "the quiet periods are listed" {
  facts = """
    position LC
    position GC
    traffic 06:00-06:20 LC 1 GC 1
    traffic 06:40-07:00 LC 2 GC 1
    combine GC LC below 4
    combine LC GC below 2
    """
  output = render(planner.plan(shift_from("shift 06:00-07:00\n{examples.usual_limits}{facts}"), 1))
  expect section_lines(output, "QUIET").map(line => line.trim())
    == ["GC+LC  below 4  06:00-06:20 06:40-07:00", "LC+GC  below 2  never"]
}
