// The shift, with tables of when things next change. The planner asks these questions all the time.
import ./shift { Controller, Shift }
import ./times { Span }

// For each minute, the first minute from then on at which some condition is false.
type Deadlines = List<Int>

pub type Outlook {
  pub readonly shift: Shift,
  open: List<Deadlines>,
  closed: List<Deadlines>,
  held_up: List<Deadlines>,          // while a handover that started would run into a rush
  qualified: List<List<List<Int>>>,  // by minute and position, with only those who are on duty
  trainees: List<List<Int>>,
  on_duty: List<Deadlines>,
  minutes_on_duty: List<Int>,
  quiet: List<Deadlines>,
}

pub fn Outlook.new(take shift: Shift) -> Outlook {
  length = shift.length
  Outlook {
    open: shift.positions.map(position => deadlines(length, minute => position.is_open(minute))),
    closed: shift.positions.map(position => {
      deadlines(length, minute => not position.is_open(minute))
    }),
    held_up: shift.positions.map(position => {
      deadlines(length, start => {
        position.is_open(start)
          and position.has_rush_in(Span { start, end: start + shift.limits.handover })
      })
    }),
    qualified: List.filled_by(length, minute => {
      people_by_position(
        shift,
        (person, position) => person.is_on_duty(minute) and person.qualified.has(position),
      )
    }),
    trainees: people_by_position(shift, (person, position) => {
      person.training.any(goal => goal.position == position)
    }),
    on_duty: shift.controllers.map(
      person => deadlines(length, minute => person.is_on_duty(minute))
    ),
    minutes_on_duty: shift.controllers.map(person => {
      List.filled_by(length, minute => Int(person.is_on_duty(minute))).sum()
    }),
    quiet: shift.combinations.map(combination => {
      deadlines(length, minute => shift.is_quiet(combination, minute))
    }),
    shift,
  }
}

fn people_by_position(shift: Shift, belongs: fn(Controller, Int) -> Bool) -> List<List<Int>> {
  everyone = List.filled_by(shift.controllers.size, who => who)
  List.filled_by(shift.positions.size, position => {
    everyone.filter(who => belongs(shift.controllers[who], position))
  })
}

fn deadlines(length: Int, holds: fn(Int) -> Bool) -> Deadlines {
  var ends = List.filled(length + 1, length)
  for minute in reverse 0..length {
    ends[minute] = if holds(minute) { ends[minute + 1] } else { minute }
  }

  ends
}

pub fn Outlook.available_for(self, position: Int, now: Int) -> [Int] { @qualified[now][position] }

pub fn Outlook.trainees_for(self, position: Int) -> [Int] { @trainees[position] }

pub fn Outlook.duty_minutes(self, who: Int) -> Int { @minutes_on_duty[who] }

// Each of these returns `now` if the condition is already false.
pub fn Outlook.open_until(self, position: Int, now: Int) -> Int { @open[position][now] }
pub fn Outlook.closed_until(self, position: Int, now: Int) -> Int { @closed[position][now] }
pub fn Outlook.on_duty_until(self, who: Int, now: Int) -> Int { @on_duty[who][now] }

pub fn Outlook.is_open(self, position: Int, now: Int) -> Bool { @open_until(position, now) > now }

pub fn Outlook.is_in_rush(self, position: Int, now: Int) -> Bool {
  @shift.positions[position].is_in_rush(now)
}

pub fn Outlook.is_opening(self, position: Int, now: Int) -> Bool {
  if not @is_open(position, now) { return false }
  if now == @shift.now() { not @shift.was_open(position) } else { not @is_open(position, now - 1) }
}

// The first minute from `now` on at which no rush keeps a relief from starting. Whoever opens a
// position needs no handover, and so needn't wait.
pub fn Outlook.next_relief(self, position: Int, now: Int) -> Int {
  clear = @held_up[position][now]
  if clear > now and not @is_opening(position, now) { clear } else { now }
}

// The minute at which one person could no longer have all these positions.
pub fn Outlook.together_until(self, positions: [Int], now: Int) -> Int {
  var end = now
  for index, combination in @shift.combinations {
    if positions.all(position => combination.positions.has(position)) {
      end = max(end, @quiet[index][now])
    }
  }

  // A merge needn't be split if all but one of its positions have closed by then.
  if positions.count(position => @open_until(position, now) > end) > 1 {
    end
  } else {
    @shift.length
  }
}

expect deadlines(5, minute => minute != 2) == [2, 2, 2, 5, 5, 5]
