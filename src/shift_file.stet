// Reads the shift file, which has one fact on each line. README.md describes it.
import unicode
import ./rotation { Rows, Seat }
import ./shift { Combination, Controller, Goal, Length, Limits, Position, Shift, Traffic }
import ./times { Span }

const most_hours_before_shift = 12  // how early a logged period may start

// What's wrong with the file. There's no line number if the mistake is something that's missing.
pub data Mistake { line: Int?, message: Text }

// A mistake on the line that's being read.
data BadLine { message: Text }

table Keyword | word: Str    | operands: Str {
  shift       | "shift"      | "PERIOD"
  max_work    | "max-work"   | "LENGTH"
  min_break   | "min-break"  | "LENGTH"
  handover    | "handover"   | "LENGTH"
  position    | "position"   | "NAME [PERIOD...]"
  max_time    | "max-time"   | "POSITION LENGTH"
  controller  | "controller" | "NAME [POSITION...]"
  duty        | "duty"       | "CONTROLLER PERIOD..."
  traffic     | "traffic"    | "PERIOD POSITION COUNT [POSITION COUNT...]"
  combine     | "combine"    | "POSITION POSITION... below COUNT"
  practice    | "practice"   | "CONTROLLER POSITION LENGTH"
  instructor  | "instructor" | "CONTROLLER POSITION..."
  training    | "training"   | "CONTROLLER POSITION LENGTH"
  now         | "now"        | "TIME"
  worked      | "worked"     | "CONTROLLER POSITION PERIOD..."
  sat         | "sat"        | "CONTROLLER POSITION PERIOD..."
  no_relief   | "no-relief"  | "POSITION PERIOD..."
}

// The `now` line, which may stand anywhere. Its time is in minutes after midnight.
data NowLine { line: Int, time: Int }

// One period of the log, in minutes after midnight. Its day isn't known until `now` is.
data Logged { line: Int, who: Int, position: Int, is_in_charge: Bool, period: Span }

// The facts that have been read so far.
type Reader {
  hours: Span? = none,
  max_work: Length? = none,
  min_break: Length? = none,
  handover: Length? = none,
  positions: List<Position> = [],
  controllers: List<Controller> = [],
  combinations: List<Combination> = [],
  now: NowLine? = none,
  logged: List<Logged> = [],
}

pub fn parse(text: Str) -> Shift {
  var reader = Reader {}
  for index, line in text.trim_prefix("\u{feff}").lines() {
    (content, _) = line.cut('#')
    words = unicode.words(content)
    if words.is_empty() { continue }
    reader.read_line(index + 1, words[0], words[1..]) catch e {
      fail Mistake { line: index + 1, message: e.message }
    }
  }

  reader.finish()
}

fn Reader.read_line(edit self, line: Int, word: Str, operands: [Str]) {
  keyword = Keyword.all.first_where(known => known.word == word) else {
    known = Keyword.all.map(known => known.word).join(", ")
    fail BadLine { message: "'{word}' isn't one of {known}" }
  }

  match (keyword, operands) {
    (:shift, [period]) => set_once(edit @hours, parse_period(period))
    (:max_work, [length]) => set_once(edit @max_work, parse_length(length))
    (:min_break, [length]) => set_once(edit @min_break, parse_length(length))
    (:handover, [length]) => set_once(edit @handover, parse_length(length))
    (:position, [name, ..]) => @add_position(name, operands[1..])
    (:max_time, [name, length]) => {
      position = @find_position(name)
      set_once(edit @positions[position].max_time, parse_length(length))
    }
    (:controller, [name, ..]) => @add_controller(name, operands[1..])
    (:duty, [name, _, ..]) => @add_duty(name, operands[1..])
    (:traffic, [period, _, _, ..]) if operands.size % 2 == 1 => @add_traffic(period, operands[1..])
    (:combine, [_, _, .., "below", count]) => {
      positions = @find_positions(operands[..operands.size - 2])
      @combinations.push(Combination { positions, limit: parse_count(count) })
    }
    (:practice, [name, position, length]) => @add_practice(name, position, length)
    (:instructor, [name, _, ..]) => @add_instructor(name, operands[1..])
    (:training, [name, position, length]) => @add_training(name, position, length)
    (:now, [time]) => set_once(edit @now, NowLine { line, time: parse_time(time) })
    (:worked | :sat, [name, position, _, ..]) => {
      @add_logged(line, keyword is :worked, name, position, operands[2..])
    }
    (:no_relief, [name, _, ..]) => @add_rushes(name, operands[1..])
    else => fail BadLine { message: "expected '{keyword.word} {keyword.operands}'" }
  }
}

fn Reader.add_position(edit self, name: Str, periods: [Str]) {
  check_new_name(name, @positions.map(position => position.name))
  open = periods.map(period => @period_in_shift(period))
  @positions.push(Position { name, open })
}

fn Reader.add_rushes(edit self, name: Str, periods: [Str]) {
  position = @find_position(name)
  spans = periods.map(period => @period_in_shift(period))
  @positions[position].rushes.extend(spans)
}

fn Reader.add_controller(edit self, name: Str, positions: [Str]) {
  check_new_name(name, @controllers.map(controller => controller.name))
  qualified = @find_positions(positions)
  @controllers.push(Controller { name, duty: [], qualified })
}

fn Reader.add_duty(edit self, name: Str, periods: [Str]) {
  // A line that's meant to cut someone's duty short is never taken as adding to it.
  claim if succeeds {
    every who, before in old @controllers {
      every added in @controllers[who].duty[before.duty.size..] {
        every minute in added.start..added.end { not before.is_on_duty(minute) }
      }
    }
  }

  who = @find_controller(name)
  spans = periods.map(period => @period_in_shift(period))
  edit person = @controllers[who]
  if spans.find_where(span => person.duty.any(earlier => earlier.overlaps(span))) is some(at) {
    clash = "{person.name} already has duty for part of {periods[at]}"
    fail BadLine { message: "{clash}, so change the earlier duty line instead" }
  }

  person.duty.extend(spans)
}

fn Reader.add_traffic(edit self, period: Str, pairs: [Str]) {
  span = @period_in_shift(period)
  for pair in pairs.chunks(2) {
    index = @find_position(pair[0])
    edit position = @positions[index]
    if position.traffic.any(earlier => earlier.span.overlaps(span)) {
      fail BadLine { message: "{position.name} already has traffic for part of {period}" }
    }

    position.traffic.push(Traffic { span, movements: parse_count(pair[1]) })
  }
}

fn Reader.add_practice(edit self, name: Str, position_name: Str, length: Str) {
  who = @find_controller(name)
  position = @find_qualification(who, position_name)
  add_goal(edit @controllers[who].practice, Goal { position, minutes: parse_length(length) })
}

fn Reader.add_instructor(edit self, name: Str, position_names: [Str]) {
  who = @find_controller(name)
  positions = position_names.map(position_name => @find_qualification(who, position_name))
  @controllers[who].instructs.extend(positions)
}

fn Reader.add_training(edit self, name: Str, position_name: Str, length: Str) {
  who = @find_controller(name)
  position = @find_position(position_name)
  if @controllers[who].qualified.has(position) {
    fail BadLine { message: "{name} is already qualified on {position_name}, so use 'practice'" }
  }

  add_goal(edit @controllers[who].training, Goal { position, minutes: parse_length(length) })
}

fn add_goal(edit goals: List<Goal>, goal: Goal) {
  if goals.any(earlier => earlier.position == goal.position) { fail already_set() }
  goals.push(goal)
}

fn Reader.add_logged(
  edit self,
  line: Int,
  is_in_charge: Bool,
  name: Str,
  position_name: Str,
  periods: [Str],
) {
  who = @find_controller(name)
  position = if is_in_charge {
    @find_qualification(who, position_name)
  } else {
    @find_position(position_name)
  }

  for period in periods {
    @logged.push(Logged { line, who, position, is_in_charge, period: parse_period(period) })
  }
}

fn Reader.finish(take self) -> Shift {
  hours = @hours else fail missing(:shift)
  limits = Limits {
    max_work: @max_work else fail missing(:max_work),
    min_break: @min_break else fail missing(:min_break),
    handover: @handover else fail missing(:handover),
  }

  if @positions.is_empty() { fail missing(:position) }
  now = @now_in(hours)
  log = @log_until(hours, now)
  lead_in = log.size - now

  // Where no periods were given, the whole shift is meant. Then every period is moved, to count
  // from the start of the log.
  whole_shift = Span { start: 0, end: hours.length() }
  var positions = take @positions, controllers = take @controllers
  for edit position in positions {
    if position.open.is_empty() { position.open.push(whole_shift) }
    for edit span in position.open { span.delay(lead_in) }
    for edit span in position.rushes { span.delay(lead_in) }
    for edit entry in position.traffic { entry.span.delay(lead_in) }
  }

  for edit controller in controllers {
    if controller.duty.is_empty() { controller.duty.push(whole_shift) }
    for edit span in controller.duty { span.delay(lead_in) }
  }

  Shift {
    starts_at: (hours.start - lead_in).floor_mod(times.minutes_per_day),
    lead_in,
    length: lead_in + hours.length(),
    limits,
    positions,
    controllers,
    combinations: take @combinations,
    log,
  }
}

// Returns `now` in minutes from the start of the shift.
fn Reader.now_in(self, hours: Span) -> Int {
  NowLine { line, time } = @now else return 0
  now = (time - hours.start).floor_mod(times.minutes_per_day)
  if now >= hours.length() {
    fail Mistake { line, message: "now has to be from the shift's start to before its end" }
  }

  now
}

// Returns a row for each minute before `now`, from the start of the shift or the first minute
// that's logged, whichever is earlier.
fn Reader.log_until(self, hours: Span, now: Int) -> Rows {
  longest_lead_in = most_hours_before_shift * 60
  nobody = List.filled(@positions.size, Seat {})
  var log: Rows = List.filled(longest_lead_in + now, nobody)
  for entry in @logged {
    @record(edit log, entry, hours.start + now) catch e {
      fail Mistake { line: entry.line, message: e.message }
    }
  }

  first = log[..longest_lead_in].find_where(row => row != nobody) else longest_lead_in
  log.split_off(first)
}

// Adds a period to a log that ends at this time of day.
fn Reader.record(self, edit log: Rows, entry: Logged, ends_at: Int) {
  period = "{times.format_time(entry.period.start)}-{times.format_time(entry.period.end)}"
  start = log.size - times.minutes_since(entry.period.start, ends_at)
  end = start + entry.period.length()
  if end > log.size { fail BadLine { message: "{period} doesn't end by now" } }
  if start < 0 {
    fail BadLine {
      message: "{period} isn't before now, or starts over {most_hours_before_shift} hours before the shift",
    }
  }

  person = @controllers[entry.who]
  position = @positions[entry.position].name
  if not person.qualified.has(entry.position)
      and not person.training.any(goal => goal.position == entry.position) {
    fail BadLine { message: "{person.name} is neither qualified nor training on {position}" }
  }

  for edit row in log[start..end] {
    edit seat = row[entry.position]
    if entry.is_in_charge and seat.responsible is some(other) and other != entry.who {
      fail BadLine {
        message: "{@controllers[other].name} is in charge of {position} for part of {period}",
      }
    }

    if entry.is_in_charge { seat.responsible = entry.who } else { seat.sat.push_unique(entry.who) }
    if seat.responsible == entry.who and seat.sat.has(entry.who) {
      fail BadLine {
        message: "{person.name} both worked and sat at {position} for part of {period}",
      }
    }
  }
}

fn missing(keyword: Keyword) -> Mistake {
  Mistake { line: none, message: "there's no line '{keyword.word} {keyword.operands}'" }
}

// Returns the period in minutes from the start of the shift.
fn Reader.period_in_shift(self, text: Str) -> Span {
  hours = @hours else fail BadLine { message: "the shift line has to come before any other period" }
  period = parse_period(text)
  start = (period.start - hours.start).floor_mod(times.minutes_per_day)
  end = start + period.length()
  if end > hours.length() { fail BadLine { message: "{text} isn't within the shift" } }
  Span { start, end }
}

fn Reader.find_position(self, name: Str) -> Int {
  @positions.find_where(position => is_same_name(position.name, name))
    else fail BadLine { message: "no earlier line declares the position '{name}'" }
}

fn Reader.find_positions(self, names: [Str]) -> List<Int> {
  var found = List<Int>()
  for name in names {
    position = @find_position(name)
    if found.has(position) { fail BadLine { message: "'{name}' is listed twice" } }
    found.push(position)
  }

  found
}

fn Reader.find_qualification(self, who: Int, position_name: Str) -> Int {
  position = @find_position(position_name)
  if not @controllers[who].qualified.has(position) {
    fail BadLine { message: "{@controllers[who].name} isn't qualified on {position_name}" }
  }

  position
}

fn Reader.find_controller(self, name: Str) -> Int {
  @controllers.find_where(controller => is_same_name(controller.name, name))
    else fail BadLine { message: "no earlier line declares the controller '{name}'" }
}

fn is_same_name(a: Str, b: Str) -> Bool { unicode.name_key(a) == unicode.name_key(b) }

// The rotation uses punctuation and GAP as marks, so a name mustn't look like one.
fn check_new_name(name: Str, taken: [Text]) {
  chars = name.char_list()
  starts_well = unicode.is_letter(chars[0]) or chars[0].is_digit()
  if not starts_well or chars.any(c => c is '+' | '>' | ',' | ':' or c.is_unsafe_to_print()) {
    fail BadLine { message: "a name starts with a letter or a digit, and has none of + > , :" }
  }

  if name == "GAP" {
    fail BadLine { message: "GAP marks a gap, so it can't be a name" }
  }

  if taken.any(other => is_same_name(other, name)) {
    fail BadLine { message: "'{name}' is already declared" }
  }
}

fn set_once<T>(edit setting: T?, take value: T) {
  if setting is not none { fail already_set() }
  setting = value
}

fn already_set() -> BadLine { BadLine { message: "an earlier line already sets this" } }

fn parse_time(text: Str) -> Int {
  times.parse_time(text) else fail BadLine { message: "'{text}' isn't a time like 10:00" }
}

fn parse_period(text: Str) -> Span {
  times.parse_period(text) else fail BadLine { message: "'{text}' isn't a period like 06:00-14:00" }
}

fn parse_length(text: Str) -> Length {
  minutes = times.parse_length(text)
    else fail BadLine { message: "'{text}' isn't a length like 20m, 2h or 1h30m" }
  Length.of(minutes) else fail BadLine { message: "a length has to be at least 1m" }
}

fn parse_count(text: Str) -> u32 {
  number = text.parse_digits(10) else fail BadLine { message: "'{text}' isn't a whole number" }
  u32.of(number) else fail BadLine { message: "{text} is too large" }
}
