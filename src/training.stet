// Decides who trains in one minute. It runs after the reliefs, so a trainee who is qualified for
// another position is taken off training whenever they're needed there.
import ./outlook { Outlook }
import ./tactic { Tactic }
import ./tower { Tower }

pub fn seat_trainees(edit tower: Tower, outlook: Outlook, tactic: Tactic) {
  if not tactic.trains { return }
  for position in 0..tower.seats.size {
    instructor = tower.seats[position].responsible else continue
    if not outlook.shift.controllers[instructor].instructs.has(position) { continue }
    if tower.is_merged(instructor) { continue }
    var trainee = continuing_trainee(tower, outlook, position)
    if trainee is none or tactic.takes_turns {
      trainee = best_trainee(tower, outlook, tactic, position, instructor) else trainee
    }

    if trainee is some(who) { tower.seat_trainee(who, position) }
  }
}

fn can_train(tower: Tower, outlook: Outlook, who: Int, position: Int) -> Bool {
  tower.is_ready_to_train(outlook, who, position)
    and tower.is_free(who)
    and tower.stay_until(outlook, who, position) > tower.minute
}

fn continuing_trainee(tower: Tower, outlook: Outlook, position: Int) -> Int? {
  who = try tower.last_trainees[position]
  if can_train(tower, outlook, who, position) { who } else { none }
}

// Of those with time for a worthwhile session, chooses whoever the tactic favors, and then whoever
// is furthest from their hours.
fn best_trainee(
  tower: Tower,
  outlook: Outlook,
  tactic: Tactic,
  position: Int,
  instructor: Int,
) -> Int? {
  candidates = outlook.trainees_for(position).filter(who => {
    if not can_train(tower, outlook, who, position) { return false }
    until =
      min(tower.stay_until(outlook, who, position), tower.stay_until(outlook, instructor, position))
    until - tower.minute >= min(tactic.shortest_stint, tower.people[who].wanted[position])
  })

  candidates.max_by(who => (tactic.favor[who], tower.people[who].wanted[position]))
}
