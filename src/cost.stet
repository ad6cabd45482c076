// How the planner compares two rotations.
import ./outlook { Outlook }
import ./shift { Handover }
import ./tower { Tower }

// Lower is better. Cover comes first, so no comfort is worth a minute of gap. Next comes how often
// someone has to leave in a rush, and then the minutes in which someone is held back from a gap.
pub data Cost {
  gap_minutes: Int = 0,
  broken_rushes: Int = 0,
  held_back: Int = 0,
  discomfort: Int = 0,
}

pub Cost is Ordered

// How much of the cost a comparison looks at.
pub type Aim = whole_cost | cover_alone

pub fn Cost.is_worse_than(self, other: Cost, aim: Aim) -> Bool {
  match aim {
    :whole_cost => self > other
    :cover_alone => @gap_minutes > other.gap_minutes
  }
}

// The weights of the discomforts. Only their ratios matter.
const per_minute_of_missed_training = 60
const per_minute_of_missed_practice = 40
const per_unmet_goal = 600  // so that the last few minutes are worth a session or a relief
const per_handover = 150
const per_dropped_handover = 1200  // more than finishing it costs, even after a fleeting stint
const per_training_session = 300
const per_minute_of_workload = 4
const per_fleeting_stint = 600
const per_odd_time = 30

// A stint is hardly worth its handover if more than this many would fit in the work limit.
const stints_per_limit = 4

// Adds up the cost as the shift goes on. It never falls, so a poor attempt can be dropped early.
pub type Meter { pub readonly cost: Cost = Cost {}, stints: List<Stint?> }

// The current run of minutes with one person responsible for an open position, or with nobody.
data Stint { who: Int?, start: Int }

pub fn Meter.new(outlook: Outlook, dropped_handovers: Int) -> Meter {
  shift = outlook.shift
  Meter {
    cost: Cost { discomfort: per_dropped_handover * dropped_handovers },
    stints: List.filled_by(shift.positions.size, position => {
      if not shift.was_open(position, shift.now()) { return none }
      Stint { who: shift.last_in_charge(position), start: outlook.logged_stint_starts[position] }
    }),
  }
}

pub fn Meter.add_minute(edit self, outlook: Outlook, tower: Tower) {
  for position, seat in tower.seats {
    if not outlook.is_open(position, tower.minute) {
      @stints[position] = none
      continue
    }

    if seat.trainee is not none and seat.trainee != tower.last_trainees[position] {
      @cost.discomfort += per_training_session
    }

    if seat.responsible is none {
      @cost.gap_minutes += 1
      if holds_someone_back(tower, outlook, position) { @cost.held_back += 1 }
    }

    if @stints[position] is some(stint) {
      if stint.who == seat.responsible { continue }

      // A gap costs only its minutes. Any charge for the gap itself would reward joining two.
      if stint.who is not none {
        @cost.discomfort += brevity_cost(outlook, tower.minute - stint.start)
      }

      if seat.responsible is not none {
        @cost.discomfort += handover_cost(outlook, tower.minute)
      } else if outlook.is_in_rush(position, tower.minute) {
        @cost.broken_rushes += 1
      }
    }

    @stints[position] = Stint { who: seat.responsible, start: tower.minute }
  }
}

// Whether nobody is taking over this gap, though someone could have started in this minute.
fn holds_someone_back(tower: Tower, outlook: Outlook, position: Int) -> Bool {
  if tower.seats[position].incoming is not none or not tower.can_hand_over(outlook, position) {
    return false
  }

  takeover = tower.takeover_minute(outlook, position)
  outlook.available_for(position, tower.minute).any(who => {
    is_spare(tower, outlook, who)
      and tower.can_see_through(outlook, Handover { who, position, takeover })
  })
}

// Whether this person is idle after a full break, training, or just starting to relieve a
// colleague.
fn is_spare(tower: Tower, outlook: Outlook, who: Int) -> Bool {
  if tower.is_free(who) { return tower.people[who].is_rested() }
  every position, seat in tower.seats {
    seat.responsible != who
      and (seat.incoming != who
        or (seat.responsible is not none
          and tower.taken_at[position] == tower.minute + outlook.shift.limits.handover))
  }
}

fn brevity_cost(outlook: Outlook, minutes: Int) -> Int {
  shift = outlook.shift
  worthwhile = min(shift.limits.max_work, shift.own_length()).ceil_div(stints_per_limit)
  too_short = max(worthwhile - minutes, 0)
  per_fleeting_stint * too_short * too_short / (worthwhile * worthwhile)
}

fn handover_cost(outlook: Outlook, takeover: Int) -> Int {
  shift = outlook.shift
  per_handover
    + if shift.is_round_time(takeover - shift.limits.handover) { 0 } else { per_odd_time }
}

// Adds what can only be judged at the end of the shift. Work is squared, so that it's cheapest when
// everyone works the same share of their time on duty.
pub fn Meter.add_totals(edit self, outlook: Outlook, tower: Tower) {
  for who, person in tower.people {
    work = person.total_work
    @cost.discomfort += per_minute_of_workload * work * work / outlook.duty_minutes(who)
    @cost.discomfort += per_unmet_goal * person.wanted.count(minutes => minutes > 0)
    for goal in outlook.shift.controllers[who].practice {
      @cost.discomfort += per_minute_of_missed_practice * person.wanted[goal.position]
    }

    for goal in outlook.shift.controllers[who].training {
      @cost.discomfort += per_minute_of_missed_training * person.wanted[goal.position]
    }
  }
}
