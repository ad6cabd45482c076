// Builds the tower for the first drafted minute, from where the log leaves off.
part of tower

pub data Resumed { tower: Tower, handovers_carried: Int }

// Returns a tower that's ready to play. Whoever was in charge stays, unless they have to leave at
// once. Those of these handovers that can finish carry on. Those that end soonest have to come
// first.
pub fn resume(outlook: Outlook, handovers: [Handover]) -> Resumed {
  var tower = Tower.as_logged(outlook)
  for position in 0..tower.seats.size { tower.update_seat(outlook, position) }
  handovers_carried = tower.carry_on(outlook, handovers)
  for position in 0..tower.seats.size {
    tower.last_trainees[position] = tower.logged_trainee(outlook, position)
  }

  Resumed { tower, handovers_carried }
}

fn Tower.as_logged(outlook: Outlook) -> Tower {
  shift = outlook.shift
  positions = shift.positions.size
  Tower {
    minute: shift.now(),
    seats: List.filled_by(positions, position => Seat {
      responsible: shift.last_in_charge(position),
    }),
    taken_at: outlook.logged_stint_starts,
    last_holders: List.filled_by(positions, position => shift.last_in_charge(position)),
    last_trainees: List.filled(positions, none),
    people: outlook.logged_people,
  }
}

// Returns how many carry on. Whole ones come first, since they may save a busy desk from a split.
fn Tower.carry_on(edit self, outlook: Outlook, handovers: [Handover]) -> Int {
  useful = handovers.filter(handover => @can_see_through(outlook, handover))
  var carried = @change_hands(outlook, useful.filter(handover => handover.takeover == @minute))
  @split_busy_desks(outlook)
  for handover in useful {
    if handover.takeover > @minute and @can_sit_on(outlook, handover) {
      @seats[handover.position].incoming = handover.who
      @taken_at[handover.position] = handover.takeover
      carried += 1
    }
  }

  carried
}

// Ends these whole handovers together, since one may free the taker of another. Leaves out any that
// would give someone a desk that's too busy, and returns how many positions changed hands.
fn Tower.change_hands(edit self, outlook: Outlook, take whole: List<Handover>) -> Int {
  before = @seats
  loop {
    for handover in reverse whole { @seats[handover.position].responsible = handover.who }
    refused = whole.find_last_where(handover => {
      @seats[handover.position].responsible == handover.who
        and @is_overloaded(outlook, handover.who)
    }) else break

    _ = whole.remove(refused)
    @seats = before
  }

  whole.retain(handover => @seats[handover.position].responsible == handover.who)
  for handover in whole { @taken_at[handover.position] = @minute }
  whole.size
}

// Whether the rest of this handover can be sat, with the same giver and no busy merge. The taker's
// other handovers end no later than this one, so it can't cut them short.
fn Tower.can_sit_on(self, outlook: Outlook, handover: Handover) -> Bool {
  Handover { who, position, takeover } = handover
  @seats[position] == Seat { responsible: outlook.shift.last_in_charge(position) }
    and @holder_stays_until(outlook, position, takeover)
    and outlook.together_until(@desk_of(who) + [position], @minute) > takeover
}

// Of those who trained here up to `now` and could carry on, whoever is furthest from their hours.
fn Tower.logged_trainee(self, outlook: Outlook, position: Int) -> Int? {
  sat = (try outlook.shift.log.last())[position].sat
  outlook.trainees_for(position)
    .filter(who => sat.has(who) and @is_free(who) and @stay_until(outlook, who, position) > @minute)
    .max_by(who => @people[who].wanted[position])
}
