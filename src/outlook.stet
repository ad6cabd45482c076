// The shift, with tables of when things next change. The planner asks these questions all the time.
import ./person { Person }
import ./shift { Controller, Shift }
import ./times { Span }

// For each minute, the first minute from then on at which some condition is false.
type Deadlines = List<Int>

pub type Outlook {
  pub readonly shift: Shift,
  pub readonly all_positions: List<Int>,
  pub readonly logged_people: List<Person>,  // as the log leaves them
  pub readonly logged_stint_starts: List<Int>,
  open: List<Deadlines>,
  closed: List<Deadlines>,
  opening: List<List<Bool>>,  // by position and minute
  held_up: List<Deadlines>,   // while a handover that started would run into a rush
  no_new_rush: Deadlines,
  last_rush_end: Int,
  qualified: List<List<List<Int>>>,  // by minute and position, with only those who are on duty
  trainees: List<List<Int>>,
  on_duty: List<Deadlines>,
  minutes_on_duty: List<Int>,
  quiet: List<Deadlines>,
}

pub fn Outlook.new(take shift: Shift) -> Outlook {
  length = shift.length
  Outlook {
    all_positions: List.filled_by(shift.positions.size, position => position),
    logged_people: List.filled_by(shift.controllers.size, who => Person(shift, who)),
    logged_stint_starts: List.filled_by(shift.positions.size, position => {
      shift.stint_start(position)
    }),
    open: shift.positions.map(position => deadlines(length, minute => position.is_open(minute))),
    closed: shift.positions.map(position => {
      deadlines(length, minute => not position.is_open(minute))
    }),
    opening: List.filled_by(shift.positions.size, position => {
      List.filled_by(length, minute => {
        shift.positions[position].is_open(minute) and not shift.was_open(position, minute)
      })
    }),
    held_up: List.filled_by(shift.positions.size, position => {
      deadlines(length, minute => is_held_up(shift, position, minute))
    }),
    no_new_rush: deadlines(length, minute => {
      shift.positions.all(position => position.rushes.all(rush => rush.start != minute))
    }),
    last_rush_end: shift.positions.flat_map(position => position.rushes.map(rush => rush.end)).max()
      else 0,
    qualified: List.filled_by(length, minute => {
      people_by_position(
        shift,
        (person, position) => person.is_on_duty(minute) and person.qualified.has(position),
      )
    }),
    trainees: people_by_position(shift, (person, position) => {
      person.training.any(goal => goal.position == position)
    }),
    on_duty: shift.controllers.map(
      person => deadlines(length, minute => person.is_on_duty(minute))
    ),
    minutes_on_duty: shift.controllers.map(person => {
      List.filled_by(length, minute => Int(person.is_on_duty(minute))).sum()
    }),
    quiet: shift.combinations.map(combination => {
      deadlines(length, minute => shift.is_quiet(combination, minute))
    }),
    shift,
  }
}

// Whoever opens a position needs no handover, so no rush holds them up.
fn is_held_up(shift: Shift, position: Int, start: Int) -> Bool {
  details = shift.positions[position]
  shift.was_open(position, start)
    and details.is_open(start)
    and details.has_rush_in(Span { start, end: start + shift.limits.handover })
}

fn people_by_position(shift: Shift, belongs: fn(Controller, Int) -> Bool) -> List<List<Int>> {
  everyone = List.filled_by(shift.controllers.size, who => who)
  List.filled_by(shift.positions.size, position => {
    everyone.filter(who => belongs(shift.controllers[who], position))
  })
}

fn deadlines(length: Int, holds: fn(Int) -> Bool) -> Deadlines {
  var ends = List.filled(length + 1, length)
  for minute in reverse 0..length {
    ends[minute] = if holds(minute) { ends[minute + 1] } else { minute }
  }

  ends
}

pub fn Outlook.available_for(self, position: Int, minute: Int) -> [Int] {
  @qualified[minute][position]
}

pub fn Outlook.trainees_for(self, position: Int) -> [Int] { @trainees[position] }

pub fn Outlook.duty_minutes(self, who: Int) -> Int { @minutes_on_duty[who] }

// Each of these returns `minute` if the condition is already false.
pub fn Outlook.open_until(self, position: Int, minute: Int) -> Int { @open[position][minute] }
pub fn Outlook.closed_until(self, position: Int, minute: Int) -> Int { @closed[position][minute] }
pub fn Outlook.on_duty_until(self, who: Int, minute: Int) -> Int { @on_duty[who][minute] }

pub fn Outlook.is_open(self, position: Int, minute: Int) -> Bool {
  @open_until(position, minute) > minute
}

pub fn Outlook.is_in_rush(self, position: Int, minute: Int) -> Bool {
  @shift.positions[position].is_in_rush(minute)
}

pub fn Outlook.is_opening(self, position: Int, minute: Int) -> Bool { @opening[position][minute] }

// The first minute from this one on at which a rush starts, at any position.
pub fn Outlook.next_rush(self, minute: Int) -> Int { @no_new_rush[minute] }

// The first minute from this one on at which no rush keeps a relief from starting.
pub fn Outlook.next_relief(self, position: Int, minute: Int) -> Int {
  if minute >= @last_rush_end { minute } else { @held_up[position][minute] }
}

// The last minute in `earliest..=wanted` at which no rush keeps a relief of this desk from
// starting.
pub fn Outlook.last_relief(self, desk: [Int], earliest: Int, wanted: Int) -> Int? {
  if earliest >= @last_rush_end { return wanted }
  var start = wanted
  while start >= earliest {
    held = desk.first_where(position => @next_relief(position, start) > start) else return start

    // Go back past all the minutes that the same rush holds up.
    start = @held_up[held].partition_point(clear => clear <= start) - 1
  }

  none
}

// The minute at which one person could no longer have all these positions.
pub fn Outlook.together_until(self, positions: [Int], minute: Int) -> Int {
  var end = minute
  for index, combination in @shift.combinations {
    if positions.all(position => combination.positions.has(position)) {
      end = max(end, @quiet[index][minute])
    }
  }

  // A merge needn't be split if all but one of its positions have closed by then.
  if positions.count(position => @open_until(position, minute) > end) > 1 {
    end
  } else {
    @shift.length
  }
}

expect deadlines(5, minute => minute != 2) == [2, 2, 2, 5, 5, 5]
