// Reads the printed rotation back, and holds it to SPEC.md's rules. The rules are written here
// afresh, from the generated facts, so they don't rely on the program's parser or on its check.
import ./examples { Periods, World, shift_from, world_length, world_start }
import ./planner

data Cell { is_open: Bool, responsible: Int?, incoming: Int?, trainee: Int? }
type Board = List<List<Cell>>

fn section_lines(output: Str, title: Str) -> List<Str> {
  text = output.split_text("\n\n").first_where(text => text.starts_with(title)) else return []
  copy text.lines()[1..]
}

fn columns(line: Str) -> List<Str> {
  line.split_text("  ").map(cell => cell.trim()).filter(cell => not cell.is_empty())
}

fn read_minute(time: Str) -> Int {
  hours = time[..2].to_int() else panic("not a time")
  minutes = time[3..5].to_int() else panic("not a time")
  (hours * 60 + minutes - world_start).floor_mod(24 * 60)
}

fn read_person(name: Str) -> Int? {
  if name == "GAP" or name == "-" { none } else { name[1..].to_int() else panic("not a name") }
}

fn read_cell(text: Str) -> Cell {
  words = text.words().list()
  Cell {
    is_open: text != "-",
    responsible: read_person(words[0]),
    incoming: if words.find(">") is some(at) { read_person(words[at + 1]) } else { none },
    trainee: if words.find("+") is some(at) { read_person(words[at + 1]) } else { none },
  }
}

fn read_board(output: Str) -> Board {
  changes = section_lines(output, "BOARD")[1..].map(line => columns(line))
  List.filled_by(world_length, minute => {
    latest = changes.last_where(row => read_minute(row[0]) <= minute) else panic("no first row")
    latest[1..].map(cell => read_cell(cell))
  })
}

fn is_flagged(output: Str, position: Int, minute: Int) -> Bool {
  section_lines(output, "NEEDS ANOTHER PERSON").any(line => {
    row = columns(line)
    row[1] == "P{position}" and read_minute(row[0]) <= minute < read_minute(row[0][6..])
  })
}

// What a person's printed day says of each minute, if it has a line for it.
fn read_day(output: Str, who: Int) -> List<Str?> {
  rows = section_lines(output, "CONTROLLERS").map(line => columns(line))
  heading = rows.find_where(row => row[0] == "C{who}") else panic("no day")
  var day = List<Str?>()
  for row in rows[heading + 1..] {
    if row[1].starts_with("works ") { break }
    start = read_minute(row[0])
    end = read_minute(row[0][6..])
    expect day.size <= start < end
    day.grow_to(start, none)
    day.grow_to(end, row[1])
  }

  day.grow_to(world_length, none)
  day
}

fn is_during(periods: Periods, minute: Int) -> Bool {
  periods.is_empty() or periods.any(((a, b)) => min(a, b) <= minute <= max(a, b))
}

fn Cell.people(self) -> List<Int> {
  [@responsible, @incoming, @trainee].filter_map(person => person)
}

fn may_merge(world: World, desk: [Int], minute: Int) -> Bool {
  world.combinations.any(combination => {
    var total = 0
    for index, position in world.positions {
      if combination.left_out == index {
        if desk.has(index) { return false }
      } else if position.traffic[minute / 15] is some(movements) {
        total += movements
      } else if is_during(position.open, minute) {
        return false
      }
    }

    total < combination.limit
  })
}

fn expect_cover(world: World, output: Str, board: Board) {
  for minute, row in board {
    for position, cell in row {
      expect cell.is_open == is_during(world.positions[position].open, minute)
      expect is_flagged(output, position, minute) == (cell.is_open and cell.responsible is none)
      for who in cell.people() {
        expect world.people[who].is_qualified[position] == (cell.trainee != who)
        expect is_during(world.people[who].duty, minute)
        desk = [0, 1, 2].filter(other => row[other].people().has(who))
        expect cell.people().count(other => other == who) == 1
        expect desk.size == 1 or may_merge(world, desk, minute)
      }
    }
  }

  expect output.contains("Every open position is covered.") != output.contains("GAP")
}

fn expect_handovers(world: World, board: Board) {
  for minute in 1..world_length {
    for position, cell in board[minute] {
      before = board[minute - 1][position]
      if cell.responsible is none or not before.is_open { continue }
      if cell.responsible == before.responsible { continue }
      for ago in 1..=world.handover {
        expect board[minute - ago][position].incoming == cell.responsible
      }
    }
  }
}

fn minutes_on_board(board: Board, who: Int) -> List<Int> {
  List
    .filled_by(world_length, minute => minute)
    .filter(minute => board[minute].any(cell => cell.people().has(who)))
}

fn expect_breaks(world: World, board: Board) {
  for who in 0..world.people.size {
    var stretch = List<Int>()
    for minute in minutes_on_board(board, who) {
      if stretch.last() is some(last) and minute - last > world.min_break { stretch.clear() }
      stretch.push(minute)
      expect minute - stretch[0] < world.max_work
      for position, details in world.positions {
        max_time = details.max_time else continue
        expect stretch.count(earlier => board[earlier][position].people().has(who)) <= max_time
      }
    }
  }
}

fn expect_days(world: World, output: Str, board: Board) {
  for who, person in world.people {
    worked = minutes_on_board(board, who)
    for minute, text in read_day(output, who) {
      if not is_during(person.duty, minute) {
        expect text is none
      } else if worked.has(minute) {
        expect text is some(work) and work != "break" and work != "standing by"
      } else {
        is_short = worked.last_where(other => other < minute) is some(last)
          and worked.first_where(other => other > minute) is some(next)
          and next - last <= world.min_break
        expect text == if is_short { "standing by" } else { "break" }
      }
    }
  }
}

// A supervisor who adds up the lines of a day never finds it over the limit.
fn expect_days_within_limit(world: World, output: Str) {
  for who in 0..world.people.size {
    var unbroken = 0
    for text in read_day(output, who) {
      unbroken = if text is none or text == "break" { 0 } else { unbroken + 1 }
      expect unbroken <= world.max_work
    }
  }
}

fn expect_instructors(world: World, board: Board) {
  for row in board {
    for position, cell in row {
      trainee = cell.trainee else continue
      expect world.people[trainee].wanted[position] is not none
      expect cell.responsible is some(who) and world.people[who].instructs[position]
      expect row.count(
        other => other.people().any(who => who == trainee or cell.responsible == who)
      ) == 1
    }
  }
}

fn expect_hours(world: World, output: Str, board: Board) {
  var expected = List<Text>()
  for who, person in world.people {
    for position, wanted in person.wanted {
      minutes = wanted else continue
      kind = if person.is_qualified[position] { "practice" } else { "training" }
      done = board.count(row => row[position].responsible == who or row[position].trainee == who)
      outcome = if done < minutes { "{minutes - done}m short" } else { "met" }
      done_text = if done == 60 { "1h" } else { "{done}m" }
      expected.push("C{who}|{kind}|P{position}|{done_text} of {minutes}m|{outcome}")
    }
  }

  printed = section_lines(output, "HOURS WANTED").map(line => columns(line).join("|"))
  expect printed.sorted() == expected.sorted()
}

test "the printed rotation keeps every rule" (world: World) {
  output = render(planner.plan(shift_from(world.file()), 1))
  board = read_board(output)
  expect_cover(world, output, board)
  expect_handovers(world, board)
  expect_breaks(world, board)
  expect_days_within_limit(world, output)
  expect_days(world, output, board)
  expect_instructors(world, board)
  expect_hours(world, output, board)
}

test "the quiet periods are listed" {
  facts = """
    position LC
    position GC
    traffic 06:00-06:20 LC 1 GC 1
    traffic 06:40-07:00 LC 2 GC 1
    combine GC LC below 4
    combine LC GC below 2
    """
  output = render(planner.plan(shift_from("shift 06:00-07:00\n{examples.usual_limits}{facts}"), 1))
  expect section_lines(output, "QUIET").map(line => line.trim())
    == ["GC+LC  below 4  06:00-06:20 06:40-07:00", "LC+GC  below 2  never"]
}
