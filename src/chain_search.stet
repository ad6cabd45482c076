// Finds who can meet a need.
//
// If nobody who's free can take a position, a chain may: someone returning from a break relieves a
// colleague, who relieves the next, until one of them takes the position in need. Only the first
// link is started. When it has freed its person, the next search finds the rest of the chain. A
// chain can also begin with someone who merges a quiet position with their own, and a merged desk
// can be handed on whole or a position at a time.
//
// Each link has to end before the next one starts. One that would run into a rush of its desk comes
// before that rush instead, and so do the links that lead up to it.
part of reliefs

// A desk whose relief would begin a chain of this many links, and when that has to start.
data Vacancy { desk: Desk, links: Int, start_by: Int }

// Someone who is qualified for a vacancy, and could stay at it until the minute `until`.
data Candidate { who: Int, vacancy: read Vacancy, until: Int, prospect: Prospect }

// Anyone who is working may offer to merge, whichever of these is theirs.
type Prospect =
  | can_come        // they're free, or are handing over all that they have
  | needs_relief    // they could come if someone took their own desk
  | can_only_merge  // they're taking over elsewhere, or couldn't stay long enough to be a relief

// The first link of a chain: `who` takes `desk`. A direct relief is a chain of one link.
data Chain {
  who: Int,
  desk: Desk,
  links: Int,
  start_by: Int,
  is_ready: Bool,  // false if `who` is still handing over, or the desk hasn't opened
  rank: Rank,
}

// Higher is better. Fields are compared in order.
data Rank { merge_preference: Int, score: Int, freshness: Int }

Rank is Ordered

// Searches outward from the position in need, through the desks of those who could take it.
fn Dispatcher.shortest_chain(self, tower: Tower, need: Need) -> Chain? {
  direct = Vacancy { desk: [need.position], links: 1, start_by: @start_by(tower, need) }
  var vacancies: List<Vacancy> = [direct], visited = List<Int>()
  if tower.seats[need.position].responsible is some(holder) { visited.push(holder) }
  while not vacancies.is_empty() {
    var best: Chain? = none, further = List<Vacancy>()
    @each_candidate(tower, need, vacancies, edit visited, candidate => {
      @weigh_offers(tower, need, candidate, edit best)
      if best is none { @widen(tower, candidate, edit further) }
    })

    // Only someone who moves on without a break can complete a chain that isn't urgent.
    if best is not none or (need.reason is not :cover and not @tactic.moves_on) { return best }
    vacancies = further
  }

  none
}

// Goes through those who could usefully take each desk. Anyone who needs a relief for that is added
// to `visited`, and isn't asked about another desk. A list of them would slow the planner down.
fn Dispatcher.each_candidate(
  self,
  tower: Tower,
  need: Need,
  vacancies: [Vacancy],
  edit visited: List<Int>,
  consider: fn(Candidate),
) {
  for vacancy in vacancies {
    for who in @outlook.available_for(vacancy.desk[0], tower.minute) {
      if visited.has(who) or not @may_ask(tower, need, who, vacancy) { continue }
      until = @useful_stay(tower, who, vacancy.desk, vacancy.desk) else continue
      prospect = @prospect(tower, need, who, until)
      if prospect is :needs_relief { visited.push(who) }
      consider(Candidate { who, vacancy, until, prospect })
    }
  }
}

// A relief for the sake of hours has to give them to someone, but the links before it needn't.
fn Dispatcher.may_ask(self, tower: Tower, need: Need, who: Int, vacancy: Vacancy) -> Bool {
  if @reserved.has(who) or tower.has_just_held(who, vacancy.desk) { return false }
  need.reason is not :hours or vacancy.links > 1 or tower.gains_hours(@outlook, who, need.position)
}

fn Dispatcher.prospect(self, tower: Tower, need: Need, who: Int, until: Int) -> Prospect {
  if not @stays_long_enough(tower, need, until) { return :can_only_merge }
  if not tower.keeps_any(who) { return :can_come }
  if tower.is_taking_over(who) { :can_only_merge } else { :needs_relief }
}

// A relief helps if it puts the need off, or at least lasts until the person relieved can be back.
fn Dispatcher.stays_long_enough(self, tower: Tower, need: Need, until: Int) -> Bool {
  limits = @outlook.shift.limits
  until > need.due
    or (@tactic.uses_stand_ins and until >= tower.minute + limits.min_break + 2 * limits.handover)
}

// Keeps this candidate's offer to merge or to relieve, if it beats the best so far.
fn Dispatcher.weigh_offers(
  self,
  tower: Tower,
  need: Need,
  candidate: Candidate,
  edit best: Chain?,
) {
  Candidate { who, vacancy, until, prospect } = candidate
  keep_better(edit best, @merging_link(tower, need, who, vacancy))
  if prospect is :can_come {
    keep_better(edit best, @relieving_link(tower, need, who, vacancy, until))
  }
}

fn keep_better(edit best: Chain?, take offer: Chain?) {
  chain = offer else return
  if best is not some(earlier) or chain.rank > earlier.rank { best = chain }
}

// Offers someone who is free, or soon will be, and could stay at the desk until this minute.
fn Dispatcher.relieving_link(
  self,
  tower: Tower,
  need: Need,
  who: Int,
  vacancy: Vacancy,
  until: Int,
) -> Chain? {
  Vacancy { desk, links, start_by } = vacancy
  person = tower.people[who]
  is_open = @outlook.is_open(desk[0], tower.minute)
  if not person.is_rested() {
    is_urgent = vacancy.is_urgent(tower, need)
    is_on_break = is_open and person.last_worked < tower.minute - 1
    is_allowed = if is_on_break {
      is_urgent and @tactic.cuts_breaks
    } else {
      is_urgent or @tactic.moves_on
    }

    if not is_allowed { return none }
  }

  Chain {
    who,
    desk,
    links,
    start_by,
    is_ready: is_open and tower.is_free(who),
    rank: @rank(tower, who, desk, until, 0),
  }
}

// Offers someone who could work the desk together with their own.
fn Dispatcher.merging_link(self, tower: Tower, need: Need, who: Int, vacancy: Vacancy) -> Chain? {
  Vacancy { desk, links, start_by } = vacancy
  if @outlook.shift.combinations.is_empty() { return none }
  if not (@tactic.prefers_merges or need.reason is :rest or vacancy.is_urgent(tower, need)) {
    return none
  }

  if tower.is_free(who) { return none }
  if not tower.can_add_position(who, tower.takeover_minute(@outlook, desk[0])) { return none }
  until = try @useful_stay(tower, who, desk, tower.desk_of(who) + desk)
  rank = @rank(tower, who, desk, until, if @tactic.prefers_merges { 1 } else { -1 })
  Chain { who, desk, links, start_by, is_ready: @outlook.is_open(desk[0], tower.minute), rank }
}

// Prefers whoever needs the hours, then whoever can stay longest, and then whoever has worked
// least.
fn Dispatcher.rank(
  self,
  tower: Tower,
  who: Int,
  desk: Desk,
  until: Int,
  merge_preference: Int,
) -> Rank {
  var score = until + @tactic.favor[who]
  if @tactic.seeks_hours and desk.any(position => tower.gains_hours(@outlook, who, position)) {
    score += @outlook.shift.limits.max_work
  }

  Rank { merge_preference, score, freshness: -tower.people[who].total_work }
}

// Returns how long this person could stay at the desk, if they're qualified and it's worth a
// handover. `together` has all the positions that they would then be working.
fn Dispatcher.useful_stay(self, tower: Tower, who: Int, desk: [Int], together: [Int]) -> Int? {
  var until = @outlook.shift.length
  for position in desk {
    if not @outlook.shift.controllers[who].qualified.has(position) { return none }
    until = min(until, tower.stay_until(@outlook, who, position))
  }

  opening = @outlook.closed_until(desk[0], tower.minute)
  if together.size > 1 {
    until = min(until, @outlook.together_until(together, opening))
  }

  is_worthwhile = desk.all(position => {
    takeover = tower.takeover_minute(@outlook, position)
    closing = @outlook.open_until(position, opening)
    takeover < closing and until >= min(takeover + @tactic.shortest_stint, closing)
  })

  if is_worthwhile { until } else { none }
}

// Adds the desks whose relief would free this candidate, and so make a chain one link longer.
fn Dispatcher.widen(self, tower: Tower, candidate: Candidate, edit further: List<Vacancy>) {
  Candidate { who, vacancy, prospect, .. } = candidate
  if prospect is not :needs_relief { return }
  if @vacancy_before(tower, vacancy, tower.kept_by(who)) is some(whole) { further.push(whole) }
  if not @tactic.splits_desks { return }
  kept = tower.kept_by(who)
  if kept.size == 1 { return }
  for position in kept {
    if @vacancy_before(tower, vacancy, [position]) is some(one) { further.push(one) }
  }
}

fn Vacancy.is_urgent(self, tower: Tower, need: Need) -> Bool {
  need.reason is :cover and @start_by <= tower.minute
}

// When a direct relief has to start. If it's too late for that, this is as soon as one can.
fn Dispatcher.start_by(self, tower: Tower, need: Need) -> Int {
  @start_before(tower, [need.position], need.due)
    else @outlook.next_relief(need.position, tower.minute)
}

// The last start for a handover of this desk that should end by `end`, or that's late already.
// It's none if a rush is in the way from this minute until then.
fn Dispatcher.start_before(self, tower: Tower, desk: [Int], end: Int) -> Int? {
  wanted = max(end - @outlook.shift.limits.handover, tower.minute)
  if @tactic.foresees_rushes { @outlook.last_relief(desk, tower.minute, wanted) } else { wanted }
}

// The relief of this desk that would free its holder for the next link, unless a rush prevents it.
fn Dispatcher.vacancy_before(self, tower: Tower, next: Vacancy, take desk: Desk) -> Vacancy? {
  // Opening a position takes no handover, but whoever does it mustn't be in another one by then.
  end = max(next.start_by, @outlook.closed_until(next.desk[0], tower.minute))
  start_by = try @start_before(tower, desk, end)
  Vacancy { desk, links: next.links + 1, start_by }
}
