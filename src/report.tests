// Reads the printed rotation back, and holds it to SPEC.md's rules. The rules are written here
// afresh, from the generated facts, so they don't rely on the program's parser or on its check.
import random
import ./examples { shift_from }
import ./planner
import ./position_log
import ./worlds { SmallWorld, World, WorldCombination, WorldEntry, indexes, is_during }

data Cell { is_open: Bool, responsible: Int?, incoming: Int?, trainee: Int?, sat: List<Int> = [] }

// The world's log and then the printed board, from the minute `first`, which is before the shift.
data Board { first: Int, rows: List<List<Cell>> }

fn Board.at(self, minute: Int) -> [Cell] { @rows[minute - @first] }
fn Board.from(self, minute: Int) -> [List<Cell>] { @rows[minute - @first..] }

fn section_lines(output: Str, title: Str) -> List<Str> {
  text = output.split_text("\n\n").first_where(text => text.starts_with(title)) else return []
  copy text.lines()[1..]
}

fn columns(line: Str) -> List<Str> {
  line.split_text("  ").map(cell => cell.trim()).filter(cell => not cell.is_empty())
}

fn read_minute(world: World, time: Str) -> Int {
  hours = time[..2].to_int() else panic("not a time")
  minutes = time[3..5].to_int() else panic("not a time")
  (hours * 60 + minutes - world.start).floor_mod(24 * 60)
}

// A period that ends at the time of day at which the shift began ends a whole day later.
fn read_span(world: World, text: Str) -> Span {
  end = read_minute(world, text[6..])
  Span { start: read_minute(world, text), end: if end == 0 { 24 * 60 } else { end } }
}

fn length_text(minutes: Int) -> Text {
  match (minutes / 60, minutes % 60) {
    (0, _) => "{minutes}m"
    (hours, 0) => "{hours}h"
    (hours, rest) => "{hours}h{rest.zero_pad(2)}m"
  }
}

fn desk_text(desk: [Int]) -> Text { desk.map(position => "P{position}").join("+") }

fn read_person(name: Str) -> Int? {
  if name == "GAP" or name == "-" { none } else { name[1..].to_int() else panic("not a name") }
}

fn read_cell(text: Str) -> Cell {
  words = text.words().list()
  Cell {
    is_open: text != "-",
    responsible: read_person(words[0]),
    incoming: if words.find(">") is some(at) { read_person(words[at + 1]) } else { none },
    trainee: if words.find("+") is some(at) { read_person(words[at + 1]) } else { none },
  }
}

fn read_board(world: World, output: Str) -> Board {
  changes = section_lines(output, "BOARD")[1..].map(line => columns(line))
  expect read_minute(world, changes[0][0]) == world.now
  first = min(world.log.map(entry => entry.start).min() else 0, 0) - 1
  rows = List.filled_by(world.length - first, index => {
    minute = first + index
    if minute < world.now {
      return indexes(world.positions.size).map(position => logged_cell(world, minute, position))
    }

    latest =
      changes.last_where(row => read_minute(world, row[0]) <= minute) else panic("no first row")
    latest[1..].map(cell => read_cell(cell))
  })

  Board { first, rows }
}

fn logged_cell(world: World, minute: Int, position: Int) -> Cell {
  here = world.log.filter(entry => entry.position == position and entry.start <= minute < entry.end)
  responsible = here.first_where(entry => entry.is_in_charge)?.who
  Cell {
    is_open: responsible is not none
      or (minute >= 0 and is_during(world.positions[position].open, minute)),
    responsible,
    incoming: none,
    trainee: none,
    sat: here.filter(entry => not entry.is_in_charge).map(entry => entry.who),
  }
}

// What a person's printed day says of each minute, if it has a line for it.
fn read_day(world: World, output: Str, who: Int) -> List<Str?> {
  rows = section_lines(output, "CONTROLLERS").map(line => columns(line))
  heading = rows.find_where(row => row[0] == "C{who}") else panic("no day")
  var day = List<Str?>()
  for row in rows[heading + 1..] {
    if row[1].starts_with("works ") { break }
    Span { start, end } = read_span(world, row[0])
    expect day.size <= start < end
    day.grow_to(start, none)
    day.grow_to(end, row[1])
  }

  day.grow_to(world.length, none)
  day
}

fn Cell.people(self) -> List<Int> {
  [@responsible, @incoming, @trainee].filter_map(person => person) + @sat
}

fn desk_where(row: [Cell], is_there: fn(Cell) -> Bool) -> List<Int> {
  indexes(row.size).filter(position => is_there(row[position]))
}

fn desk_of(row: [Cell], who: Int) -> List<Int> { desk_where(row, cell => cell.people().has(who)) }

// The longest runs of minutes from `now` on that pass the test.
fn spans_where(world: World, holds: fn(Int) -> Bool) -> List<Span> {
  var spans = List<Span>()
  for minute in world.now..world.length {
    if not holds(minute) { continue }
    if minute == world.now or not holds(minute - 1) {
      spans.push(Span { start: minute, end: minute })
    }

    spans[spans.size - 1].end += 1
  }

  spans
}

fn is_quiet(world: World, combination: WorldCombination, minute: Int) -> Bool {
  var total = 0
  for member in combination.members {
    position = world.positions[member]
    if position.traffic[minute / 15] is some(movements) {
      total += movements
    } else if is_during(position.open, minute) {
      return false
    }
  }

  total < combination.limit
}

fn may_merge(world: World, desk: [Int], minute: Int) -> Bool {
  world.combinations.any(combination => {
    desk.all(position => combination.members.has(position)) and is_quiet(world, combination, minute)
  })
}

fn expect_cover(world: World, output: Str, board: Board) {
  for minute in world.now..world.length {
    row = board.at(minute)
    for position, cell in row {
      expect cell.is_open == is_during(world.positions[position].open, minute)
      for who in cell.people() {
        expect world.people[who].is_qualified[position] == (cell.trainee != who)
        expect is_during(world.people[who].duty, minute)
        desk = desk_of(row, who)
        expect cell.people().count(other => other == who) == 1
        expect desk.size == 1 or may_merge(world, desk, minute)
      }
    }
  }

  expect output.contains("Every open position is covered.") != output.contains("GAP")
}

// Each gap is listed once and whole, with its length, and the earliest comes first.
fn expect_gaps(world: World, output: Str, board: Board) {
  var expected = List<(Span, Text, Text)>()
  for position in 0..world.positions.size {
    is_gap = board.from(0).map(row => row[position].is_open and row[position].responsible is none)
    for gap in spans_where(world, minute => is_gap[minute]) {
      expected.push((gap, "P{position}", length_text(gap.end - gap.start)))
    }
  }

  printed: List<(Span, Text, Text)> = section_lines(output, "NEEDS ANOTHER PERSON").map(line => {
    row = columns(line)
    (read_span(world, row[0]), "{row[1]}", "{row[2]}")
  })

  expect printed == expected.sorted_by(gap => gap.0.start)
}

fn expect_handovers(world: World, board: Board) {
  for minute in world.now..world.length {
    for position, cell in board.at(minute) {
      expect cell.incoming is none or not world.is_in_rush(position, minute)
      before = board.at(minute - 1)[position]
      expect cell.incoming is none or cell.incoming != before.responsible
      if cell.responsible is none or not before.is_open { continue }
      if cell.responsible == before.responsible { continue }
      for ago in 1..=world.handover {
        earlier = board.at(minute - ago)[position]
        expect earlier.responsible == before.responsible
        expect earlier.incoming == cell.responsible
          or earlier.sat.any(who => cell.responsible == who)
      }
    }
  }
}

fn minutes_on_board(board: Board, who: Int) -> List<Int> {
  indexes(board.rows.size)
    .map(index => board.first + index)
    .filter(minute => board.at(minute).any(cell => cell.people().has(who)))
}

fn expect_breaks(world: World, board: Board) {
  for who in 0..world.people.size {
    var stretch = List<Int>()
    for minute in minutes_on_board(board, who) {
      if stretch.last() is some(last) and minute - last > world.min_break { stretch.clear() }
      stretch.push(minute)
      if minute < world.now { continue }
      expect minute - stretch[0] < world.max_work
      for position, details in world.positions {
        max_time = details.max_time else continue
        if not board.at(minute)[position].people().has(who) { continue }
        expect stretch.count(earlier => board.at(earlier)[position].people().has(who)) <= max_time
      }
    }
  }
}

// Whoever is in charge leaves a gap only if they have to: for a limit, the end of their duty, or a
// position that mayn't be worked with those that they keep ahead of it. Positions in a rush come
// first, and then those that are listed first.
fn expect_people_to_stay(world: World, board: Board) {
  for minute in world.now..world.length {
    before = board.at(minute - 1)
    row = board.at(minute)
    for position, cell in row {
      who = before[position].responsible else continue
      if cell.responsible is not none or not cell.is_open { continue }
      var stretch = List<Int>()
      for worked in minutes_on_board(board, who).filter(other => other < minute) {
        if stretch.last() is some(last) and worked - last > world.min_break { stretch.clear() }
        stretch.push(worked)
      }

      time_here = stretch.count(earlier => board.at(earlier)[position].people().has(who))
      desk = indexes(row.size).filter(other => {
        is_kept = row[other].responsible == who and before[other].people().has(who)
        is_ahead = (not world.is_in_rush(other, minute), other)
          < (not world.is_in_rush(position, minute), position)
        other == position or (is_kept and is_ahead)
      })

      expect minute - stretch[0] >= world.max_work
        or (world.positions[position].max_time is some(max_time) and time_here >= max_time)
        or not is_during(world.people[who].duty, minute)
        or (desk.size > 1 and not may_merge(world, desk, minute))
    }
  }
}

// Whether the rest that this minute is in lies between two spells of work, and is no full break.
fn is_short_rest(world: World, worked: [Int], minute: Int) -> Bool {
  worked.last_where(other => other < minute) is some(last)
    and worked.first_where(other => other > minute) is some(next)
    and next - last <= world.min_break
}

// What the board has this person doing, in the words of a day.
fn work_text(row: [Cell], who: Int) -> Text {
  roles = [
    ("", desk_where(row, cell => cell.responsible == who)),
    ("taking over ", desk_where(row, cell => cell.incoming == who)),
    ("training on ", desk_where(row, cell => cell.trainee == who)),
  ]

  held = roles.filter(role => not role.1.is_empty()).map(role => "{role.0}{desk_text(role.1)}")
  pupils = row.filter(cell => cell.responsible == who).filter_map(cell => cell.trainee)
  (held + pupils.map(pupil => "instructing C{pupil}")).join(", ")
}

fn expect_days(world: World, output: Str, board: Board) {
  for who, person in world.people {
    worked = minutes_on_board(board, who)
    for minute, text in read_day(world, output, who) {
      if minute < world.now or not is_during(person.duty, minute) {
        expect text is none
      } else if worked.has(minute) {
        expect text is some(work) and work == work_text(board.at(minute), who)
      } else {
        expect text == if is_short_rest(world, worked, minute) { "standing by" } else { "break" }
      }
    }
  }
}

fn expect_totals(world: World, output: Str, board: Board) {
  headings = section_lines(output, "CONTROLLERS").filter(line => line.contains(" works "))
  expect headings.map(line => columns(line).join(" ")) == List.filled_by(world.people.size, who => {
    "C{who} works {length_text(minutes_on_board(board, who).count(minute => minute >= 0))}"
  })
}

// Where the board has this person at this minute, just after they've handed something over.
fn next_step(world: World, board: Board, who: Int, minute: Int) -> Text {
  desk = desk_of(board.at(minute), who)
  if desk.any(position => not board.at(minute - 1)[position].people().has(who)) {
    "moves on to {desk_text(desk)}"
  } else if not desk.is_empty() {
    "keeps {desk_text(desk)}"
  } else if not is_during(world.people[who].duty, minute) {
    "goes off duty"
  } else if is_short_rest(world, minutes_on_board(board, who), minute) {
    "stands by"
  } else {
    "takes a break"
  }
}

// Every change of hands on the board has one line, in order of time, and there are no others.
fn expect_reliefs(world: World, output: Str, board: Board) {
  var expected = List<(Text, Text)>()
  for minute in world.now..world.length {
    before = board.at(minute - 1)
    changes = List.filled_by(before.size, position => {
      (before[position].responsible, board.at(minute)[position].responsible)
    })

    for position, change in changes {
      (giver, some(taker)) = change else continue
      if giver == taker or not before[position].is_open { continue }
      desk = desk_where(before, cell => cell.is_open).filter(other => changes[other] == change)
      if position != desk[0] { continue }
      source = match giver {
        some(who) => "C{who}, who {next_step(world, board, who, minute)}"
        none => "whoever fills the gap"
      }

      span = "{world.time_text(minute - world.handover)}-{world.time_text(minute)}"
      expected.push((span, "C{taker} takes {desk_text(desk)} from {source}"))
    }
  }

  rows = section_lines(output, "RELIEFS").map(line => columns(line))
  expect rows.map(row => ("{row[0]}", "{row[1]}")) == expected
}

fn expect_quiet_periods(world: World, output: Str) {
  rows = section_lines(output, "QUIET ENOUGH TO MERGE").map(line => columns(line))
  expect rows.size == world.combinations.size
  for index, combination in world.combinations {
    row = rows[index]
    expect row[0] == desk_text(combination.members) and row[1] == "below {combination.limit}"
    periods = if row[2] == "never" {
      List<Span>()
    } else {
      row[2].words().map(word => read_span(world, word))
    }

    expect periods == spans_where(world, minute => is_quiet(world, combination, minute))
  }
}

// A supervisor who adds up the lines of a day never finds it over the limit.
fn expect_days_within_limit(world: World, output: Str) {
  for who in 0..world.people.size {
    var unbroken = 0
    for text in read_day(world, output, who) {
      unbroken = if text is none or text == "break" { 0 } else { unbroken + 1 }
      expect unbroken <= world.max_work
    }
  }
}

fn expect_instructors(world: World, board: Board) {
  for row in board.from(world.now) {
    for position, cell in row {
      trainee = cell.trainee else continue
      expect world.people[trainee].wanted[position] is not none
      expect cell.responsible is some(who) and world.people[who].instructs[position]
      expect row.count(
        other => other.people().any(who => who == trainee or cell.responsible == who)
      ) == 1
    }
  }
}

fn expect_hours(world: World, output: Str, board: Board) {
  var expected = List<Text>()
  for who, person in world.people {
    for position, wanted in person.wanted {
      minutes = wanted else continue
      kind = if person.is_qualified[position] { "practice" } else { "training" }
      done = board.from(0).count(row => {
        cell = row[position]
        cell.responsible == who or cell.trainee == who or (kind == "training" and cell.sat.has(who))
      })

      outcome = if done < minutes { "{length_text(minutes - done)} short" } else { "met" }
      expected.push(
        "C{who}|{kind}|P{position}|{length_text(done)} of {length_text(minutes)}|{outcome}"
      )
    }
  }

  printed = section_lines(output, "HOURS WANTED").map(line => columns(line).join("|"))
  expect printed.sorted() == expected.sorted()
}

fn expect_every_rule(world: World, output: Str) {
  board = read_board(world, output)
  expect output.starts_with(
    "Draft rotation for {world.time_text(world.now)}-{world.time_text(world.length)}\n"
  )
  expect_cover(world, output, board)
  expect_gaps(world, output, board)
  expect_handovers(world, board)
  expect_reliefs(world, output, board)
  expect_breaks(world, board)
  expect_people_to_stay(world, board)
  expect_days_within_limit(world, output)
  expect_days(world, output, board)
  expect_totals(world, output, board)
  expect_instructors(world, board)
  expect_hours(world, output, board)
  expect_quiet_periods(world, output)
}

test "the printed rotation keeps every rule" (small: SmallWorld) {
  world = small.world()
  expect_every_rule(world, render(planner.plan(shift_from(world.file()), 1)))
}

test "the printed rotation keeps every rule on a shift of ordinary length" (seed: Int) {
  var rng = random.new(seed)
  world = worlds.ordinary_world(edit rng)
  expect_every_rule(world, render(planner.any_draft(shift_from(world.file()), edit rng)))
}

// Every unbroken period in the 24 hours before `end`, in the order that `--log` has them.
fn entries_until(world: World, board: Board, end: Int) -> List<WorldEntry> {
  first = max(board.first, end - 24 * 60)
  var entries = List<WorldEntry>()
  for start in first..end {
    for who in 0..world.people.size {
      for position in 0..world.positions.size {
        role = role_of(board, who, position, start)
        is_in_charge = role else continue
        if start > first and role_of(board, who, position, start - 1) == role { continue }
        var until = start
        while until < end and role_of(board, who, position, until) == role { until += 1 }
        entries.push(WorldEntry { who, position, is_in_charge, start, end: until })
      }
    }
  }

  entries
}

// Whether this person is in charge, if they're at the position at all.
fn role_of(board: Board, who: Int, position: Int, minute: Int) -> Bool? {
  cell = board.at(minute)[position]
  if cell.people().has(who) { cell.responsible == who } else { none }
}

// Drafts from any log, prints the log up to a later time, and drafts again from that.
fn expect_replans_to_keep_every_rule(take world: World, edit rng: random.Rng) {
  world.add_any_log(edit rng)
  for _ in 0..3 {
    rotation = planner.any_draft(shift_from(world.file()), edit rng)
    output = render(rotation)
    expect_every_rule(world, output)

    // It's often during a handover, or just as one ends.
    board = read_board(world, output)
    handovers = indexes(world.length)
      .filter(minute => board.at(minute).any(cell => cell.incoming is not none))
    last = if rng.chance(0.5) { rng.choice(handovers) } else { none }
    world.now = (last else rng.between(world.now, world.length - 1)) + 1
    world.log = entries_until(world, board, world.now)
    time = world.time_text(world.now)
    end = position_log.end_minute(rotation.shift, time) else panic("the time was refused")
    expect position_log.render(rotation, end)
      == "now {time}\n" + world.log.map(entry => world.entry_text(entry)).join("")
    if world.now == world.length { return }
  }
}

test "a replan keeps every rule, and so does one from its own log" (small: SmallWorld, seed: Int) {
  var rng = random.new(seed)
  expect_replans_to_keep_every_rule(small.world(), edit rng)
}

test "replans keep every rule on a shift of ordinary length" (seed: Int) {
  set_time_limit(120s)
  var rng = random.new(seed)
  expect_replans_to_keep_every_rule(worlds.ordinary_world(edit rng), edit rng)
}

// Drafts the whole shift with any rushes, and then replans it.
fn expect_rushes_to_keep_every_rule(take world: World, edit rng: random.Rng) {
  world.add_any_rushes(edit rng)
  expect_every_rule(world, render(planner.any_draft(shift_from(world.file()), edit rng)))
  expect_replans_to_keep_every_rule(world, edit rng)
}

test "drafts with rushes keep every rule" (small: SmallWorld, seed: Int) {
  var rng = random.new(seed)
  expect_rushes_to_keep_every_rule(small.world(), edit rng)
}

test "drafts with rushes keep every rule on a shift of ordinary length" (seed: Int) {
  set_time_limit(120s)
  var rng = random.new(seed)
  expect_rushes_to_keep_every_rule(worlds.ordinary_world(edit rng), edit rng)
}

test "drafts keep every rule where merges come and go" {
  set_time_limit(120s)
  var rng = random.new(each(0..200))
  world = worlds.merging_world(edit rng)
  expect_every_rule(world, render(planner.any_draft(shift_from(world.file()), edit rng)))
  expect_rushes_to_keep_every_rule(world, edit rng)
}

test "the quiet periods are listed" {
  facts = """
    position LC
    position GC
    traffic 06:00-06:20 LC 1 GC 1
    traffic 06:40-07:00 LC 2 GC 1
    combine GC LC below 4
    combine LC GC below 2
    """
  output = render(planner.plan(shift_from("shift 06:00-07:00\n{examples.usual_limits}{facts}"), 1))
  expect section_lines(output, "QUIET").map(line => line.trim())
    == ["GC+LC  below 4  06:00-06:20 06:40-07:00", "LC+GC  below 2  never"]
}
