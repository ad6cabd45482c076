// Decides which reliefs start in one minute.
import ./outlook { Outlook }
import ./tower { Tower }

// A position that will be a gap from the minute `due`, unless someone takes it over.
data Need { position: Int, due: Int }

pub fn start_reliefs(edit tower: Tower, outlook: Outlook) {
  var needs = List<Need>()
  for position in 0..tower.seats.size {
    if need_at(tower, outlook, position) is some(need) { needs.push(need) }
  }

  needs.sort_by(need => need.due)
  for need in needs {
    if best_relief(tower, outlook, need) is some(who) {
      tower.start_relief(outlook, who, need.position)
    }
  }
}

// Returns the position's need, if it's time to meet it.
fn need_at(tower: Tower, outlook: Outlook, position: Int) -> Need? {
  seat = tower.seats[position]
  if seat.incoming is not none { return none }
  due = if seat.responsible is some(who) {
    tower.stay_until(outlook, who, position)
  } else {
    tower.now
  }

  takeover = tower.takeover_minute(outlook, position)
  if due > takeover or takeover >= outlook.open_until(position, tower.now) { return none }
  Need { position, due }
}

// Prefers whoever can stay longest, and then whoever has worked least.
fn best_relief(tower: Tower, outlook: Outlook, need: Need) -> Int? {
  var best: Int? = none, best_rank = (0, 0)
  for who, controller in outlook.shift.controllers {
    if tower.is_working(who) or not controller.qualified.has(need.position) { continue }
    until = tower.stay_until(outlook, who, need.position)
    if until <= tower.takeover_minute(outlook, need.position) { continue }
    rank = (until, -tower.people[who].total_work)
    if best is none or rank > best_rank { (best, best_rank) = (who, rank) }
  }

  best
}
