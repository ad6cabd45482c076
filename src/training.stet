// Decides who trains in one minute. It runs after the reliefs, so a trainee who is qualified for
// another position is taken off training whenever they're needed there.
import ./outlook { Outlook }
import ./tactic { Tactic }
import ./tower { Tower }

pub fn seat_trainees(edit tower: Tower, outlook: Outlook, tactic: Tactic) {
  if not tactic.trains { return }
  for position in 0..tower.seats.size {
    instructor = tower.seats[position].responsible else continue
    if not outlook.shift.controllers[instructor].instructs.has(position) { continue }
    if tower.is_merged(instructor) { continue }
    trainee = continuing_trainee(tower, outlook, position)
      else new_trainee(tower, outlook, tactic, position, instructor)
    if trainee is some(who) { tower.seat_trainee(who, position) }
  }
}

fn can_train(tower: Tower, outlook: Outlook, who: Int, position: Int) -> Bool {
  tower.is_ready_to_train(outlook, who, position)
    and tower.is_free(who)
    and tower.stay_until(outlook, who, position) > tower.now
}

fn continuing_trainee(tower: Tower, outlook: Outlook, position: Int) -> Int? {
  who = try tower.last_trainees[position]
  if can_train(tower, outlook, who, position) { who } else { none }
}

// Chooses whoever is furthest from their hours, if there's time for a worthwhile session.
fn new_trainee(
  tower: Tower,
  outlook: Outlook,
  tactic: Tactic,
  position: Int,
  instructor: Int,
) -> Int? {
  var best: Int? = none, most_wanted = 0
  for who in outlook.trainees_for(position) {
    wanted = tower.people[who].wanted[position]
    if wanted <= most_wanted or not can_train(tower, outlook, who, position) { continue }
    until =
      min(tower.stay_until(outlook, who, position), tower.stay_until(outlook, instructor, position))
    if until - tower.now >= min(tactic.shortest_stint, wanted) {
      (best, most_wanted) = (who, wanted)
    }
  }

  best
}
