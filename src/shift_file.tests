import random

// Its lines are numbered 1 to 7.
const night = """
  shift 22:00-06:00  # over midnight
  max-work 2h
  min-break 20m
  handover 5m
  position LC
  position GC 22:00-00:30 05:00-06:00
  controller Ana LC gc

  """

// Returns the message for a file that has these lines after those of `night`.
fn mistake_in(lines: Str) -> Text {
  _ = parse(night + lines) catch e { return "{e.line else 0}: {e.message}" }
  "accepted"
}

test "a shift is read in minutes from its start" {
  shift = parse(night + "max-time LC 1h\n\ncontroller Ben GC\nduty ben 23:00-01:00\n")
  expect shift.starts_at == 22 * 60 and shift.length == 480
  expect shift.limits == Limits { max_work: 120, min_break: 20, handover: 5 }
  expect shift.positions == [
    Position { name: "LC", open: [Span { start: 0, end: 480 }], max_time: 60 },
    Position { name: "GC", open: [Span { start: 0, end: 150 }, Span { start: 420, end: 480 }] },
  ]

  expect shift.controllers == [
    Controller { name: "Ana", duty: [Span { start: 0, end: 480 }], qualified: [0, 1] },
    Controller { name: "Ben", duty: [Span { start: 60, end: 180 }], qualified: [1] },
  ]
}

test "a file from Windows reads the same" {
  expect parse("\u{feff}" + night.replace("\n", "\r\n")) == parse(night)
}

test "a mistake is reported with its line" {
  expect mistake_in("lunch 12:00").starts_with("8: 'lunch' isn't one of shift, max-work, ")
  expect mistake_in("duty Ana") == "8: expected 'duty CONTROLLER PERIOD...'"
  expect mistake_in("handover 3m") == "8: an earlier line already sets this"
  expect mistake_in("max-time LC 60") == "8: '60' isn't a length like 20m, 2h or 1h30m"
  expect mistake_in("max-time LC 0m") == "8: a length has to be at least 1m"
  expect mistake_in("duty Ana 22-23") == "8: '22-23' isn't a period like 06:00-14:00"
  expect mistake_in("duty Ana 21:59-23:00") == "8: 21:59-23:00 isn't within the shift"
  expect mistake_in("duty Ana 02:00-01:00") == "8: 02:00-01:00 isn't within the shift"
  expect mistake_in("duty Bo 22:00-23:00") == "8: no earlier line declares the controller 'Bo'"
  expect mistake_in("controller Bo CD") == "8: no earlier line declares the position 'CD'"
  expect mistake_in("controller Bo LC LC") == "8: 'LC' is listed twice"
  expect mistake_in("controller ANA") == "8: 'ANA' is already declared"
  expect mistake_in("controller GAP") == "8: GAP marks a gap, so it can't be a name"
  expect mistake_in(each("position LC+GC", "controller -", "controller A\u{1b}"))
    == "8: a name starts with a letter or a digit, and has none of + > , :"
}

test "no limit is made up" {
  expect parse(night.replace("min-break 20m", "")) fails Mistake {
    line: none,
    message: "there's no line 'min-break LENGTH'",
  }
}

test "no other limit or position is made up either" {
  expect parse(night.replace("max-work 2h", "")) fails Mistake {
    line: none,
    message: "there's no line 'max-work LENGTH'",
  }

  expect parse(night.replace("handover 5m", "")) fails Mistake {
    line: none,
    message: "there's no line 'handover LENGTH'",
  }

  expect parse(night.cut_text("position").0) fails Mistake {
    line: none,
    message: "there's no line 'position NAME [PERIOD...]'",
  }
}

test "a period can't be read before the shift is known" {
  expect parse("position LC 06:00-07:00\nshift 06:00-07:00") fails Mistake {
    line: 1,
    message: "the shift line has to come before any other period",
  }
}

test "several lines about one person add up" {
  lines = "duty Ana 22:00-23:00\nduty Ana 01:00-02:00\ninstructor Ana LC\ninstructor Ana GC"
  ana = parse(night + lines).controllers[0]
  expect ana.duty == [Span { start: 0, end: 60 }, Span { start: 180, end: 240 }]
  expect ana.instructs == [0, 1]
}

// The periods all lie within a quarter of an hour over midnight, so they often touch or overlap.
test "duty lines add up, unless two of one person's share a minute" (seed: Int) {
  var rng = random.new(seed), file = night + "controller Ben\n", on_duty = Set<(Int, Int)>()
  loop {
    who = rng.below(2)
    file.add("duty {[["Ana", "ANA"], ["Ben", "ben"]][who][rng.below(2)]}")
    var named = Set<(Int, Int)>()
    for _ in 0..rng.between(1, 3) {
      start = rng.between(114, 126)
      end = start + rng.between(1, 3)
      file.add(" {times.format_time(22 * 60 + start)}-{times.format_time(22 * 60 + end)}")
      for minute in start..end { named.add((who, minute)) }
    }

    file.add("\n")
    if on_duty.has_any(named) { break }
    on_duty.add_all(named)
    person = parse(file).controllers[who]
    expect every minute in 0..480 { person.is_on_duty(minute) == on_duty.has((who, minute)) }
  }

  expect mistake_in(file[night.size..]).starts_with("{file.count("\n")}: ")
}

test "traffic and combinations are read" {
  shift =
    parse(night + "traffic 22:00-23:00 LC 4 GC 0\ntraffic 23:00-00:00 LC 9\ncombine GC LC below 8")
  expect shift.combinations == [Combination { positions: [1, 0], limit: 8 }]
  expect [59, 60, 120].map(minute => shift.positions[0].traffic_at(minute)) == [4, 9, none]
  expect [59, 60, 150].map(minute => shift.positions[1].traffic_at(minute)) == [0, none, 0]
}

test "traffic has to be clear" {
  expect mistake_in("traffic 22:00-23:00 LC 4\ntraffic 22:59-00:00 LC 1")
    == "9: LC already has traffic for part of 22:59-00:00"
  expect mistake_in("traffic 22:00-23:00 LC -1") == "8: '-1' isn't a whole number"
  expect mistake_in("traffic 22:00-23:00 LC 5000000000") == "8: 5000000000 is too large"
  expect mistake_in("traffic 22:00-23:00 LC 4 GC").starts_with("8: expected 'traffic PERIOD ")
  expect mistake_in(each("combine LC below 5", "combine LC GC", "combine LC GC above 5"))
    == "8: expected 'combine POSITION POSITION... below COUNT'"
}

test "practice is for someone who is qualified" {
  expect parse(night + "practice Ana GC 16h").controllers[0].practice
    == [Goal { position: 1, minutes: 960 }]
  expect mistake_in("controller Bo GC\npractice Bo LC 1h") == "9: Bo isn't qualified on LC"
  expect mistake_in("practice Ana LC 1h\npractice Ana LC 2h")
    == "9: an earlier line already sets this"
}

test "an instructor is qualified, and a trainee isn't" {
  shift = parse(night + "instructor Ana GC\ncontroller Tim\ntraining Tim GC 2h")
  expect shift.controllers[0].instructs == [1]
  expect shift.controllers[1].training == [Goal { position: 1, minutes: 120 }]
  expect mistake_in("controller Bo GC\ninstructor Bo GC LC") == "9: Bo isn't qualified on LC"
  expect mistake_in("training Ana LC 1h") == "8: Ana is already qualified on LC, so use 'practice'"
}

test "now is the shift's start unless it's given, and comes before its end" {
  expect parse(night).now() == 0 and parse(night + "now 22:00") == parse(night)
  expect parse(night + "now 05:59").now() == 479 and parse("now 24:00\n" + night).now() == 120
  expect mistake_in(each("now 21:59", "now 06:00"))
    == "8: now has to be from the shift's start to before its end"
  expect mistake_in("now 23:00\nnow 23:00") == "9: an earlier line already sets this"
  expect mistake_in("now 23") == "8: '23' isn't a time like 10:00"
  expect mistake_in(each("now", "now 23:00 23:30")) == "8: expected 'now TIME'"
}

// Draws who is logged in charge of LC, with a letter or a dot for each hour from the log's start.
fn hourly_log(lines: Str) -> Text {
  log = parse(night + "controller Ben LC\n" + lines).log
  log.chunks(60)
    .map(hour => if hour[0][0].responsible is some(who) { ["A", "B"][who] } else { "." })
    .join("")
}

test "a logged period starts at the last such time before now, wherever that line stands" {
  expect hourly_log("worked Ana LC 20:00-22:00") == "AA"
  expect hourly_log("worked Ana LC 21:00-23:00 01:00-02:00\nnow 03:00") == "AA..A."
  expect hourly_log("now 00:00\nworked ben lc 23:00-24:00") == ".B"
  expect hourly_log("worked Ben LC 10:00-11:00") == "B..........."
}

test "repeated minutes count once, and one person may follow another at once" {
  lines =
    "worked Ana LC 18:00-20:00 19:00-21:00\nworked Ben LC 21:00-22:00\nworked Ana LC 18:00-19:00"
  expect hourly_log(lines) == "AAAB"
}

test "a log from before the shift moves every period along with it" {
  shift = parse(night + "worked Ana LC 21:30-21:40\ntraffic 22:00-23:00 LC 4\nnow 22:10")
  expect shift.lead_in == 30 and shift.now() == 40 and shift.own_length() == 480
  expect shift.format_span(shift.positions[1].open[0]) == "22:00-00:30"
  expect shift.format_span(shift.positions[0].traffic[0].span) == "22:00-23:00"
  expect shift.format_span(shift.controllers[0].duty[0]) == "22:00-06:00"
}

test "a logged period ends by now, and starts at most 12 hours before the shift" {
  expect mistake_in("worked Ana LC 22:00-23:01\nnow 23:00") == "8: 22:00-23:01 doesn't end by now"
  expect mistake_in("worked Ana LC 09:59-11:00")
    == "8: 09:59-11:00 isn't before now, or starts over 12 hours before the shift"
  expect mistake_in("now 23:00\nworked Ana LC 22:00-22:30 23:00-23:30")
    == "9: 23:00-23:30 isn't before now, or starts over 12 hours before the shift"
  expect mistake_in("worked Ana LC") == "8: expected 'worked CONTROLLER POSITION PERIOD...'"
}

test "only one person, who is qualified, can have been in charge" {
  expect mistake_in("controller Bo GC\nworked Bo LC 21:00-22:00") == "9: Bo isn't qualified on LC"
  expect mistake_in("controller Bo LC\nworked Bo LC 20:59-22:00\nworked Ana LC 20:00-21:00")
    == "10: Bo is in charge of LC for part of 20:00-21:00"
}

test "any number of people may have sat at a position, if they're qualified or training there" {
  lines = """
    controller Bo LC
    controller Tim
    sat Tim LC 21:58-22:00 21:59-22:00
    sat Bo LC 21:59-22:00
    worked Ana LC 21:59-22:00
    training Tim LC 1h
    """
  expect parse(night + lines).log.map(row => row[0])
    == [Seat { sat: [2] }, Seat { responsible: 0, sat: [2, 1] }]
  expect mistake_in(lines + "\nsat Tim GC 21:00-22:00")
    == "14: Tim is neither qualified nor training on GC"
}

test "nobody both worked and sat at one position at once" {
  (first, second) = each(("worked", "sat"), ("sat", "worked"))
  expect mistake_in("{first} Ana LC 20:00-21:01\n{second} Ana LC 21:00-22:00")
    == "9: Ana both worked and sat at LC for part of 21:00-22:00"
  expect mistake_in("{first} Ana LC 20:00-21:00\n{second} Ana LC 21:00-22:00") == "accepted"
  expect mistake_in("{first} Ana LC 21:00-22:00\n{second} Ana GC 21:00-22:00") == "accepted"
}

test "a position's no-relief periods add up, and move along with a log" {
  lines = "no-relief gc 23:45-00:10 22:00-22:05\nno-relief GC 00:00-06:00\n"
  shift = parse(night + lines + each("", "worked Ana LC 21:30-21:40"))
  expect shift.positions[0].rushes.is_empty()
  is_marked = List.filled_by(shift.length, minute => shift.positions[1].is_in_rush(minute))
  expect times.marked_spans(is_marked).map(span => shift.format_span(span))
    == ["22:00-22:05", "23:45-06:00"]
}

test "no-relief needs a declared position, and periods within the shift" {
  expect mistake_in("no-relief CD 23:00-23:30") == "8: no earlier line declares the position 'CD'"
  expect mistake_in(each("no-relief", "no-relief LC", "no-relief 23:00-23:30"))
    == "8: expected 'no-relief POSITION PERIOD...'"
  period = each("21:59-23:00", "05:30-06:01", "12:00-13:00")
  expect mistake_in("no-relief LC 23:00-23:30 {period}") == "8: {period} isn't within the shift"
}
