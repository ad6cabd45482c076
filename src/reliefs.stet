// Decides which reliefs start in one minute.
//
// If nobody who's free can take a position, a chain may: someone returning from a break relieves a
// colleague, who relieves the next, until one of them takes the position in need. Only the first
// link is started. When it has freed its person, the next search finds the rest of the chain.
import ./outlook { Outlook }
import ./tactic { Tactic }
import ./tower { Tower }

// A position that will be a gap from the minute `due`, unless someone takes it over.
data Need { position: Int, due: Int }

// The first link of a chain: `who` takes `position`. A direct relief is a chain of one link.
data Chain { who: Int, position: Int, links: Int }

// What the search for chains reads, and whom it has set aside in this minute.
type Dispatcher { outlook: read Outlook, tactic: read Tactic, reserved: List<Int> = [] }

pub fn start_reliefs(edit tower: Tower, outlook: Outlook, tactic: Tactic) {
  var dispatcher = Dispatcher { outlook, tactic }, needs = List<Need>()
  for position in 0..tower.seats.size {
    if dispatcher.need_at(tower, position) is some(need) { needs.push(need) }
  }

  needs.sort_by(need => need.due - tactic.leads[need.position])
  for need in needs { dispatcher.meet(edit tower, need.position) }
}

fn Dispatcher.need_at(self, tower: Tower, position: Int) -> Need? {
  seat = tower.seats[position]
  if seat.incoming is not none { return none }
  due = match seat.responsible {
    some(who) => tower.stay_until(@outlook, who, position)
    none => @outlook.closed_until(position, tower.now)
  }

  if seat.responsible is not none and due >= @outlook.open_until(position, tower.now) {
    return none
  }

  if due >= @outlook.shift.length { return none }
  Need { position, due }
}

fn Dispatcher.meet(edit self, edit tower: Tower, position: Int) {
  // A link to a position that's just opening takes no time, so the next link follows at once.
  for _ in 0..tower.seats.size {
    need = @need_at(tower, position) else return

    // No chain has more links than there are positions.
    if @slack(tower, need, tower.seats.size) > @lead(tower, position) { return }
    chain = @shortest_chain(tower, need) else return
    if @slack(tower, need, chain.links) > @lead(tower, position) { return }
    if not tower.is_free(chain.who) or not @outlook.is_open(chain.position, tower.now) {
      @reserved.push(chain.who)
      return
    }

    displaced = tower.seats[chain.position].responsible
    tower.start_relief(@outlook, chain.who, chain.position)
    if chain.links == 1 { return }
    if displaced is some(next) and not tower.is_free(next) {
      @reserved.push(next)
      return
    }
  }
}

// How many minutes early a chain for this position may start now.
fn Dispatcher.lead(self, tower: Tower, position: Int) -> Int {
  is_waiting = @tactic.keeps_round_times and not @outlook.shift.is_round_time(tower.now)
  if is_waiting { 0 } else { @tactic.leads[position] }
}

// How many minutes a chain of this length can wait before it has to start.
fn Dispatcher.slack(self, tower: Tower, need: Need, links: Int) -> Int {
  need.due - tower.now - links * @outlook.shift.limits.handover
}

// Whether someone who is free, or soon will be, may start a chain that has this much slack.
fn Dispatcher.may_call(self, tower: Tower, need: Need, who: Int, slack: Int) -> Bool {
  person = tower.people[who]
  if person.is_rested() { return true }
  has_begun_break = person.last_worked < tower.now - 1
  if has_begun_break and @outlook.is_open(need.position, tower.now) {
    slack <= 0 and @tactic.cuts_breaks
  } else {
    slack <= 0 or @tactic.moves_on
  }
}

// Searches outward from the position in need, through the positions of those who could take it.
fn Dispatcher.shortest_chain(self, tower: Tower, need: Need) -> Chain? {
  var frontier: List<Int> = [need.position], visited = List<Int>(), links = 1
  while not frontier.is_empty() {
    var best: Chain? = none, best_rank = (0, 0), further = List<Int>()
    for position in frontier {
      for who in @outlook.qualified_for(position) {
        if @reserved.has(who) or visited.has(who) { continue }
        until = @useful_stay(tower, need, who, position) else continue
        if tower.is_free(who) or tower.is_being_relieved(who) {
          if not @may_call(tower, need, who, @slack(tower, need, links)) { continue }

          // Prefer whoever can stay longest, and then whoever has worked least.
          rank = (until + @tactic.favor[who], -tower.people[who].total_work)
          if best is none or rank > best_rank {
            (best, best_rank) = (Chain { who, position, links }, rank)
          }
        } else if tower.position_held_by(who) is some(held) and held != need.position {
          visited.push(who)
          further.push(held)
        }
      }
    }

    if best is not none { return best }
    frontier = further
    links += 1
  }

  none
}

// Returns how long this person could stay, if that's past the need and worth a handover.
fn Dispatcher.useful_stay(self, tower: Tower, need: Need, who: Int, position: Int) -> Int? {
  takeover = tower.takeover_minute(@outlook, position)
  closing = @outlook.open_until(position, @outlook.closed_until(position, tower.now))
  until = tower.stay_until(@outlook, who, position)
  if min(until, closing) <= takeover or until <= need.due { return none }
  if until < min(takeover + @tactic.shortest_stint, closing) { return none }
  until
}
