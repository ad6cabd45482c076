// Decides which reliefs start in one minute.
//
// If nobody who's free can take a position, a chain may: someone returning from a break relieves a
// colleague, who relieves the next, until one of them takes the position in need. Only the first
// link is started. When it has freed its person, the next search finds the rest of the chain. A
// chain can also begin with someone who merges a quiet position with their own, and a merged desk
// can be handed on whole or a position at a time.
//
// Each link has to end before the next one starts. One that would run into a rush of its desk comes
// before that rush instead, and so do the links that lead up to it.
import ./outlook { Outlook }
import ./tactic { Tactic }
import ./tower { Desk, Tower }

// A position that someone should take over by the minute `due`.
data Need { position: Int, due: Int, reason: Reason = :cover }

type Reason =
  | cover     // it would be a gap
  | hours     // someone else could use the time there
  | teaching  // it's merged with one on which its holder could be instructing
  | rest      // it keeps its holder from a break

// A desk whose relief would begin a chain of this many links, and when that has to start.
data Vacancy { desk: Desk, links: Int, start_by: Int }

// The first link of a chain: `who` takes `desk`. A direct relief is a chain of one link.
data Chain {
  who: Int,
  desk: Desk,
  links: Int,
  start_by: Int,
  is_ready: Bool,  // false if `who` is still handing over, or the desk hasn't opened
  rank: Rank,
}

// Higher is better. Fields are compared in order.
data Rank { merge_preference: Int, score: Int, freshness: Int }

Rank is Ordered

// What the search for chains reads, and whom it has set aside in this minute.
type Dispatcher { outlook: read Outlook, tactic: read Tactic, reserved: List<Int> = [] }

pub fn start_reliefs(edit tower: Tower, outlook: Outlook, tactic: Tactic) {
  var dispatcher = Dispatcher { outlook, tactic }, needs = List<Need>()
  for position in 0..tower.seats.size {
    if dispatcher.need_at(tower, position) is some(need) { needs.push(need) }
  }

  needs.sort_by(need => need.due - tactic.leads[need.position])
  for Need { position, .. } in needs {
    // Handing over one part of a merged desk may have changed the need of another.
    if dispatcher.need_at(tower, position) is some(need) { dispatcher.meet(edit tower, need) }
  }

  for position in 0..tower.seats.size {
    if dispatcher.need_for_rest(tower, position) is some(need) { dispatcher.meet(edit tower, need) }
  }

  if not tactic.seeks_hours or dispatcher.is_waiting_for_round_time(tower) { return }
  for position in 0..tower.seats.size {
    if dispatcher.need_for_hours(tower, position) is some(need) {
      dispatcher.meet(edit tower, need)
    }
  }
}

fn Dispatcher.need_at(self, tower: Tower, position: Int) -> Need? {
  seat = tower.seats[position]
  if seat.incoming is not none { return none }
  who = seat.responsible else {
    due = @outlook.closed_until(position, tower.now)
    return if due < @outlook.shift.length { Need { position, due } } else { none }
  }

  var due = tower.stay_until(@outlook, who, position)
  if tower.is_merged(who) {
    due = min(due, @outlook.together_until(tower.kept_by(who), tower.now))
  }

  if due < @outlook.open_until(position, tower.now) { Need { position, due } } else { none }
}

// Someone who could see a position out may still need a break before their next one. If they're
// handing over part of their desk, the rest is due with it. Otherwise it's due by an early closing.
fn Dispatcher.need_for_rest(self, tower: Tower, position: Int) -> Need? {
  if not @tactic.frees_for_rest or tower.seats[position].incoming is not none { return none }
  holder = try tower.seats[position].responsible
  is_handing_over =
    tower.seats.any(seat => seat.responsible == holder and seat.incoming is not none)
  due = if is_handing_over { tower.now } else { @outlook.open_until(position, tower.now) }
  if due < @outlook.shift.length { Need { position, due, reason: :rest } } else { none }
}

fn Dispatcher.need_for_hours(self, tower: Tower, position: Int) -> Need? {
  seat = tower.seats[position]
  holder = try seat.responsible
  if seat.incoming is not none { return none }
  if tower.now - tower.taken_at[position] < @tactic.shortest_stint { return none }
  if @keeps_from_teaching(tower, holder, position) {
    return Need { position, due: tower.now, reason: :teaching }
  }

  if not @tactic.takes_turns and tower.gains_hours(@outlook, holder, position) { return none }
  if not @outlook.available_for(position, tower.now)
      .any(who => who != holder and tower.gains_hours(@outlook, who, position)) {
    return none
  }

  Need { position, due: tower.now, reason: :hours }
}

fn Dispatcher.keeps_from_teaching(self, tower: Tower, holder: Int, position: Int) -> Bool {
  @tactic.trains and tower.is_merged(holder) and tower.kept_by(holder).any(other => {
    other != position and tower.has_pupil(@outlook, holder, other)
  })
}

fn Dispatcher.meet(edit self, edit tower: Tower, need: Need) {
  lead = @lead(tower, need.position)
  most_links = tower.seats.size

  // Don't search if even the longest chain could wait, and still end before the next rush.
  soonest_end = min(need.due, @outlook.next_rush(tower.now))
  if soonest_end - most_links * @outlook.shift.limits.handover - tower.now > lead { return }

  // A link to a position that's just opening takes no time, so the next link follows at once.
  for _ in 0..most_links {
    chain = @shortest_chain(tower, need) else return
    if chain.start_by - tower.now > lead { return }
    if not chain.is_ready or not chain.desk.all(taken => tower.can_hand_over(@outlook, taken)) {
      @reserved.push(chain.who)
      return
    }

    displaced = tower.seats[chain.desk[0]].responsible
    for taken in chain.desk { tower.start_relief(@outlook, chain.who, taken) }
    if chain.links == 1 { return }
    if displaced is some(next) and not tower.is_free(next) {
      @reserved.push(next)
      return
    }
  }
}

// How many minutes early a chain for this position may start now.
fn Dispatcher.lead(self, tower: Tower, position: Int) -> Int {
  if @is_waiting_for_round_time(tower) { 0 } else { @tactic.leads[position] }
}

fn Dispatcher.is_waiting_for_round_time(self, tower: Tower) -> Bool {
  @tactic.keeps_round_times and not @outlook.shift.is_round_time(tower.now)
}

fn Vacancy.is_urgent(self, tower: Tower, need: Need) -> Bool {
  need.reason is :cover and @start_by <= tower.now
}

// When a direct relief has to start. If it's too late for that, this is as soon as one can.
fn Dispatcher.start_by(self, tower: Tower, need: Need) -> Int {
  @start_before(tower, [need.position], need.due)
    else @outlook.next_relief(need.position, tower.now)
}

// The last start for a handover of this desk that should end by `end`, or that's late already.
// It's none if a rush is in the way from now until then.
fn Dispatcher.start_before(self, tower: Tower, desk: [Int], end: Int) -> Int? {
  wanted = max(end - @outlook.shift.limits.handover, tower.now)
  if @tactic.foresees_rushes { @outlook.last_relief(desk, tower.now, wanted) } else { wanted }
}

// The relief of this desk that would free its holder for the next link, unless a rush prevents it.
fn Dispatcher.vacancy_before(self, tower: Tower, next: Vacancy, take desk: Desk) -> Vacancy? {
  // Opening a position takes no handover, but whoever does it mustn't be in another one by then.
  end = max(next.start_by, @outlook.closed_until(next.desk[0], tower.now))
  start_by = try @start_before(tower, desk, end)
  Vacancy { desk, links: next.links + 1, start_by }
}

// Searches outward from the position in need, through the desks of those who could take it.
fn Dispatcher.shortest_chain(self, tower: Tower, need: Need) -> Chain? {
  direct = Vacancy { desk: [need.position], links: 1, start_by: @start_by(tower, need) }
  var frontier: List<Vacancy> = [direct], visited = List<Int>()
  if tower.seats[need.position].responsible is some(holder) { visited.push(holder) }
  while not frontier.is_empty() {
    var best: Chain? = none, further = List<Vacancy>()
    for vacancy in frontier {
      Vacancy { desk, links, .. } = vacancy
      for who in @outlook.available_for(desk[0], tower.now) {
        if @reserved.has(who) or visited.has(who) or tower.has_just_held(who, desk) { continue }
        if need.reason is :hours
            and links == 1
            and not tower.gains_hours(@outlook, who, need.position) {
          continue
        }

        until = @useful_stay(tower, who, desk, desk) else continue
        if not tower.is_free(who) {
          keep_better(edit best, @merging_link(tower, need, who, vacancy))
        }

        if not @stays_long_enough(tower, need, until) { continue }
        kept = tower.kept_by(who)
        if kept.is_empty() {
          keep_better(edit best, @relieving_link(tower, need, who, vacancy, until))
        } else if kept.all(position => tower.seats[position].responsible == who) {
          visited.push(who)
          if best is not none { continue }  // No longer chain will be needed.
          if @vacancy_before(tower, vacancy, kept) is some(whole) { further.push(whole) }
          if @tactic.splits_desks and kept.size > 1 {
            for position in kept {
              if @vacancy_before(tower, vacancy, [position]) is some(one) { further.push(one) }
            }
          }
        }
      }
    }

    // Only someone who moves on without a break can complete a chain that isn't urgent.
    if best is not none or (need.reason is not :cover and not @tactic.moves_on) { return best }
    frontier = further
  }

  none
}

// A relief helps if it puts the need off, or at least lasts until the person relieved can be back.
fn Dispatcher.stays_long_enough(self, tower: Tower, need: Need, until: Int) -> Bool {
  limits = @outlook.shift.limits
  until > need.due
    or (@tactic.uses_stand_ins and until >= tower.now + limits.min_break + 2 * limits.handover)
}

fn keep_better(edit best: Chain?, take offer: Chain?) {
  chain = offer else return
  if best is not some(earlier) or chain.rank > earlier.rank { best = chain }
}

// Offers someone who is free, or soon will be, and could stay at the desk until this minute.
fn Dispatcher.relieving_link(
  self,
  tower: Tower,
  need: Need,
  who: Int,
  vacancy: Vacancy,
  until: Int,
) -> Chain? {
  Vacancy { desk, links, start_by } = vacancy
  person = tower.people[who]
  is_open = @outlook.is_open(desk[0], tower.now)
  if not person.is_rested() {
    is_urgent = vacancy.is_urgent(tower, need)
    is_on_break = is_open and person.last_worked < tower.now - 1
    is_allowed = if is_on_break {
      is_urgent and @tactic.cuts_breaks
    } else {
      is_urgent or @tactic.moves_on
    }

    if not is_allowed { return none }
  }

  Chain {
    who,
    desk,
    links,
    start_by,
    is_ready: is_open and tower.is_free(who),
    rank: @rank(tower, who, desk, until, 0),
  }
}

// Offers someone who could work the desk together with their own.
fn Dispatcher.merging_link(self, tower: Tower, need: Need, who: Int, vacancy: Vacancy) -> Chain? {
  Vacancy { desk, links, start_by } = vacancy
  if @outlook.shift.combinations.is_empty() { return none }
  if not (@tactic.prefers_merges or need.reason is :rest or vacancy.is_urgent(tower, need)) {
    return none
  }

  if not tower.can_add_position(who, tower.takeover_minute(@outlook, desk[0])) { return none }
  until = try @useful_stay(tower, who, desk, tower.desk_of(who) + desk)
  rank = @rank(tower, who, desk, until, if @tactic.prefers_merges { 1 } else { -1 })
  Chain { who, desk, links, start_by, is_ready: @outlook.is_open(desk[0], tower.now), rank }
}

// Prefers whoever needs the hours, then whoever can stay longest, and then whoever has worked
// least.
fn Dispatcher.rank(
  self,
  tower: Tower,
  who: Int,
  desk: Desk,
  until: Int,
  merge_preference: Int,
) -> Rank {
  var score = until + @tactic.favor[who]
  if @tactic.seeks_hours and desk.any(position => tower.gains_hours(@outlook, who, position)) {
    score += @outlook.shift.limits.max_work
  }

  Rank { merge_preference, score, freshness: -tower.people[who].total_work }
}

// Returns how long this person could stay at the desk, if they're qualified and it's worth a
// handover. `together` has all the positions that they would then be working.
fn Dispatcher.useful_stay(self, tower: Tower, who: Int, desk: [Int], together: [Int]) -> Int? {
  opening = @outlook.closed_until(desk[0], tower.now)
  var until = if together.size > 1 {
    @outlook.together_until(together, opening)
  } else {
    @outlook.shift.length
  }

  for position in desk {
    if not @outlook.shift.controllers[who].qualified.has(position) { return none }
    until = min(until, tower.stay_until(@outlook, who, position))
  }

  is_worthwhile = desk.all(position => {
    takeover = tower.takeover_minute(@outlook, position)
    closing = @outlook.open_until(position, opening)
    takeover < closing and until >= min(takeover + @tactic.shortest_stint, closing)
  })

  if is_worthwhile { until } else { none }
}
