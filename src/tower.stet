// The tower as the planner steps through the shift: who is where, and how long they may stay.
// Whoever reaches a limit leaves, even if that opens a gap, so no choice of reliefs can overrun
// one.
part resume

import ./outlook { Outlook }
import ./person { Person }
import ./rotation { Seat }
import ./shift { Handover, Shift }

// The positions that one person works together. Usually there's just one.
pub type Desk = List<Int>

// Only `resume` makes one.
pub type Tower {
  pub readonly minute: Int,  // the one being played
  pub readonly seats: List<Seat>,
  // For each position, when its latest handover ends or ended.
  pub readonly taken_at: List<Int>,
  // Who was in charge of each position in the minute before.
  last_holders: List<Int?>,
  // Each minute starts with no trainees seated. These are the ones from the minute before.
  pub readonly last_trainees: List<Int?>,
  pub readonly people: List<Person>,
}

pub fn Tower.is_free(self, who: Int) -> Bool { not @seats.any(seat => seat.has_drafted(who)) }

pub fn Tower.is_merged(self, who: Int) -> Bool { @seats.count(seat => seat.has_drafted(who)) > 1 }

// The positions at which this person is working, in any role.
pub fn Tower.desk_of(self, who: Int) -> Desk {
  rotation.positions_where(@seats, seat => seat.has_drafted(who))
}

// The positions that this person has or is taking, and isn't already handing over.
pub fn Tower.kept_by(self, who: Int) -> Desk {
  rotation.positions_where(@seats, seat => is_kept_by(seat, who))
}

pub fn Tower.keeps_any(self, who: Int) -> Bool { @seats.any(seat => is_kept_by(seat, who)) }

fn is_kept_by(seat: Seat, who: Int) -> Bool {
  seat.incoming == who or (seat.responsible == who and seat.incoming is none)
}

pub fn Tower.is_taking_over(self, who: Int) -> Bool { @seats.any(seat => seat.incoming == who) }

// Whether this person was in charge of any of these positions in the minute before.
pub fn Tower.has_just_held(self, who: Int, desk: [Int]) -> Bool {
  desk.any(position => @last_holders[position] == who)
}

// Whether this person could add a position from the minute `takeover`, without being in two
// handovers that end at different times or go in different directions.
pub fn Tower.can_add_position(self, who: Int, takeover: Int) -> Bool {
  every position, seat in @seats {
    not seat.has_drafted(who)
      or seat.incoming is none
      or (seat.incoming == who and @taken_at[position] == takeover)
  }
}

// Whether putting this person in charge of this position would give someone hours that they need.
pub fn Tower.gains_hours(self, outlook: Outlook, who: Int, position: Int) -> Bool {
  @people[who].wanted[position] > 0 or @has_pupil(outlook, who, position)
}

// Whether this person may instruct on this position, and someone is ready to train there.
pub fn Tower.has_pupil(self, outlook: Outlook, who: Int, position: Int) -> Bool {
  outlook.shift.controllers[who].instructs.has(position)
    and outlook.trainees_for(position)
      .any(trainee => @is_ready_to_train(outlook, trainee, position))
}

// A trainee starts a session only after a full break.
pub fn Tower.is_ready_to_train(self, outlook: Outlook, who: Int, position: Int) -> Bool {
  person = @people[who]
  person.wanted[position] > 0
    and outlook.on_duty_until(who, @minute) > @minute
    and (person.is_rested() or @last_trainees[position] == who)
}

// When this person would have to leave this position, if they were there from this minute on.
pub fn Tower.stay_until(self, outlook: Outlook, who: Int, position: Int) -> Int {
  person = @people[who]
  break_due = (person.working_since else @minute) + outlook.shift.limits.max_work
  end = min(break_due, outlook.on_duty_until(who, @minute))
  max_time = outlook.shift.positions[position].max_time else return end
  min(end, @minute + max_time - person.time_at[position])
}

// The minute from which a relief that starts as soon as it may would be responsible. Whoever opens
// a position needs no handover.
pub fn Tower.takeover_minute(self, outlook: Outlook, position: Int) -> Int {
  if not outlook.is_open(position, @minute) { return outlook.closed_until(position, @minute) }
  if outlook.is_opening(position, @minute) { return @minute }
  outlook.next_relief(position, @minute) + outlook.shift.limits.handover
}

// Whether a handover that starts in this minute would be clear of this position's rushes, and
// whoever is in charge would stay to its end.
pub fn Tower.can_hand_over(self, outlook: Outlook, position: Int) -> Bool {
  outlook.next_relief(position, @minute) == @minute
    and @holder_stays_until(outlook, position, @takeover_minute(outlook, position))
}

// Whether the taker could stay, and the position be open, for a minute after this handover.
pub fn Tower.can_see_through(self, outlook: Outlook, handover: Handover) -> Bool {
  Handover { who, position, takeover } = handover
  takeover < min(@stay_until(outlook, who, position), outlook.open_until(position, @minute))
}

fn Tower.holder_stays_until(self, outlook: Outlook, position: Int, takeover: Int) -> Bool {
  holder = @seats[position].responsible else return true
  if @stay_until(outlook, holder, position) < takeover { return false }
  if not @is_merged(holder) { return true }

  desk = @desk_of(holder)
  every later in outlook.together_until(desk, @minute)..takeover {
    outlook.together_until(@still_held(outlook, holder, later), later) > later
  }
}

// What's left of this person's desk at a later minute, after closings and the handovers under way.
fn Tower.still_held(self, outlook: Outlook, who: Int, later: Int) -> Desk {
  @desk_of(who).filter(position => {
    seat = @seats[position]
    is_handed_over = seat.incoming is some(taker) and taker != who and @taken_at[position] <= later
    outlook.open_until(position, @minute) > later and not is_handed_over
  })
}

pub fn Tower.start_relief(edit self, outlook: Outlook, who: Int, position: Int) {
  @taken_at[position] = @takeover_minute(outlook, position)
  if @taken_at[position] == @minute {
    @seats[position].responsible = who
  } else {
    @seats[position].incoming = who
  }
}

pub fn Tower.seat_trainee(edit self, who: Int, position: Int) { @seats[position].trainee = who }

// Records that the seats were as they are for this minute, and moves to the next.
pub fn Tower.advance(edit self, outlook: Outlook) {
  for position, edit seat in @seats {
    @last_holders[position] = seat.responsible
    @last_trainees[position] = seat.trainee.take()
    for occupant in [seat.responsible, @last_trainees[position]] {
      who = occupant else continue
      @people[who].work(position, @minute)
      @people[who].gain_experience(position)
    }

    if seat.incoming is some(who) { @people[who].work(position, @minute) }
  }

  for edit person in @people { person.end_minute(@minute, outlook.shift.limits.min_break) }
  @minute += 1
  for position in 0..@seats.size { @update_seat(outlook, position) }
  @split_busy_desks(outlook)
}

fn Tower.update_seat(edit self, outlook: Outlook, position: Int) {
  if not outlook.is_open(position, @minute) {
    @seats[position] = Seat {}
    return
  }

  if @taken_at[position] == @minute {
    @seats[position].responsible = @seats[position].incoming.take()
  }

  if @seats[position].responsible is some(who) and @stay_until(outlook, who, position) <= @minute {
    @seats[position].responsible = none
  }
}

// Whether this person is at positions that mayn't be worked together in this minute.
fn Tower.is_overloaded(self, outlook: Outlook, who: Int) -> Bool {
  @is_merged(who) and outlook.together_until(@desk_of(who), @minute) <= @minute
}

fn Tower.split_busy_desks(edit self, outlook: Outlook) {
  for position in 0..@seats.size {
    who = @seats[position].responsible else continue
    if @is_overloaded(outlook, who) { @split_desk(outlook, who) }
  }
}

// Leaves this person each position that may be worked with those that they already keep. Those in
// a rush come first, and then those that are listed first.
fn Tower.split_desk(edit self, outlook: Outlook, who: Int) {
  held = rotation.positions_where(@seats, seat => seat.responsible == who)
  for position in held { @seats[position].responsible = none }
  for position in held.sorted_by(position => not outlook.is_in_rush(position, @minute)) {
    @seats[position].responsible = who
    if @is_overloaded(outlook, who) { @seats[position].responsible = none }
  }
}
