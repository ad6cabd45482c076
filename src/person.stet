// One person's clock: how long they've worked, and the hours that they still need.
import ./shift { Shift }

pub data Person {
  working_since: Int? = none,  // the first minute of work since the last full break
  last_worked: Int = 0,
  time_at: List<Int>,   // minutes at each position since the last full break
  total_work: Int = 0,  // within the shift
  wanted: List<Int>,    // minutes of practice or training that they still need at each position
}

// This person as the log leaves them.
pub fn Person.new(shift: Shift, who: Int) -> Person {
  controller = shift.controllers[who]
  var wanted = List.filled(shift.positions.size, 0)
  for goal in controller.practice + controller.training { wanted[goal.position] = goal.minutes }
  var person = Person { time_at: List.filled(shift.positions.size, 0), wanted }
  for minute, row in shift.log {
    for position, seat in row {
      if not seat.has(who) { continue }
      person.work(position, minute)
      is_taking_over = seat.responsible != who and controller.qualified.has(position)
      if minute >= shift.lead_in and not is_taking_over { person.gain_experience(position) }
    }

    if minute < shift.lead_in { person.total_work = 0 }
    person.end_minute(minute, shift.limits.min_break)
  }

  person
}

pub fn Person.is_rested(self) -> Bool { @working_since is none }

pub fn Person.work(edit self, position: Int, minute: Int) {
  if @is_rested() or @last_worked < minute { @total_work += 1 }
  @working_since = @working_since else minute
  @last_worked = minute
  @time_at[position] += 1
}

pub fn Person.gain_experience(edit self, position: Int) {
  if @wanted[position] > 0 { @wanted[position] -= 1 }
}

// Someone whose rest becomes a full break with this minute starts afresh.
pub fn Person.end_minute(edit self, minute: Int, min_break: Int) {
  if not @is_rested() and minute - @last_worked >= min_break {
    @working_since = none
    for edit minutes in @time_at { minutes = 0 }
  }
}
