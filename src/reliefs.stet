// Decides which reliefs start in one minute.
part chain_search

import ./outlook { Outlook }
import ./tactic { Tactic }
import ./tower { Desk, Tower }

// A position that someone should take over by the minute `due`.
data Need { position: Int, due: Int, reason: Reason = :cover }

type Reason =
  | cover     // it would be a gap
  | hours     // someone else could use the time there
  | teaching  // it's merged with one on which its holder could be instructing
  | rest      // it keeps its holder from a break

// What the search for chains reads, and whom it has set aside in this minute.
type Dispatcher { outlook: read Outlook, tactic: read Tactic, reserved: List<Int> = [] }

// Cover has first pick of the people, then breaks, and then hours.
pub fn start_reliefs(edit tower: Tower, outlook: Outlook, tactic: Tactic) {
  var dispatcher = Dispatcher { outlook, tactic }
  dispatcher.meet_each(edit tower, dispatcher.most_urgent_first(tower), Dispatcher.need_for_cover)
  if tactic.frees_for_rest {
    dispatcher.meet_each(edit tower, outlook.all_positions, Dispatcher.need_for_rest)
  }

  if tactic.seeks_hours and not dispatcher.is_waiting_for_round_time(tower) {
    dispatcher.meet_each(edit tower, outlook.all_positions, Dispatcher.need_for_hours)
  }
}

// Each need is found only when its turn comes, since handing over one part of a merged desk may
// change the need of another.
fn Dispatcher.meet_each(
  edit self,
  edit tower: Tower,
  positions: [Int],
  find_need: fn(Dispatcher, Tower, Int) -> Need?,
) {
  for position in positions {
    if find_need(self, tower, position) is some(need) { @meet(edit tower, need) }
  }
}

// The positions that will need cover, in the order that their reliefs may start.
fn Dispatcher.most_urgent_first(self, tower: Tower) -> List<Int> {
  var needs = @outlook.all_positions.filter_map(position => @need_for_cover(tower, position))
  needs.sort_by(need => need.due - @tactic.leads[need.position])
  needs.map(need => need.position)
}

// A position needs cover if it's empty, or its holder has to leave it before it closes.
fn Dispatcher.need_for_cover(self, tower: Tower, position: Int) -> Need? {
  seat = tower.seats[position]
  if seat.incoming is not none { return none }
  who = seat.responsible else {
    due = @outlook.closed_until(position, tower.minute)
    return if due < @outlook.shift.length { Need { position, due } } else { none }
  }

  var due = tower.stay_until(@outlook, who, position)
  if tower.is_merged(who) {
    due = min(due, @outlook.together_until(tower.kept_by(who), tower.minute))
  }

  if due < @outlook.open_until(position, tower.minute) { Need { position, due } } else { none }
}

// Someone who could see a position out may still need a break before their next one. If they're
// handing over part of their desk, the rest is due with it. Otherwise it's due by an early closing.
fn Dispatcher.need_for_rest(self, tower: Tower, position: Int) -> Need? {
  if tower.seats[position].incoming is not none { return none }
  holder = try tower.seats[position].responsible
  is_handing_over =
    tower.seats.any(seat => seat.responsible == holder and seat.incoming is not none)
  due = if is_handing_over { tower.minute } else { @outlook.open_until(position, tower.minute) }
  if due < @outlook.shift.length { Need { position, due, reason: :rest } } else { none }
}

fn Dispatcher.need_for_hours(self, tower: Tower, position: Int) -> Need? {
  seat = tower.seats[position]
  holder = try seat.responsible
  if seat.incoming is not none { return none }
  if tower.minute - tower.taken_at[position] < @tactic.shortest_stint { return none }
  if @keeps_from_teaching(tower, holder, position) {
    return Need { position, due: tower.minute, reason: :teaching }
  }

  if not @tactic.takes_turns and tower.gains_hours(@outlook, holder, position) { return none }
  if not @outlook.available_for(position, tower.minute)
      .any(who => who != holder and tower.gains_hours(@outlook, who, position)) {
    return none
  }

  Need { position, due: tower.minute, reason: :hours }
}

fn Dispatcher.keeps_from_teaching(self, tower: Tower, holder: Int, position: Int) -> Bool {
  @tactic.trains and tower.is_merged(holder) and tower.kept_by(holder).any(other => {
    other != position and tower.has_pupil(@outlook, holder, other)
  })
}

fn Dispatcher.meet(edit self, edit tower: Tower, need: Need) {
  lead = @lead(tower, need.position)
  most_links = tower.seats.size

  // Don't search if even the longest chain could wait, and still end before the next rush.
  soonest_end = min(need.due, @outlook.next_rush(tower.minute))
  if soonest_end - most_links * @outlook.shift.limits.handover - tower.minute > lead { return }

  // A link to a position that's just opening takes no time, so the next link follows at once.
  for _ in 0..most_links {
    chain = @shortest_chain(tower, need) else return
    if chain.start_by - tower.minute > lead { return }
    if not chain.is_ready or not chain.desk.all(taken => tower.can_hand_over(@outlook, taken)) {
      @reserved.push(chain.who)
      return
    }

    displaced = tower.seats[chain.desk[0]].responsible
    for taken in chain.desk { tower.start_relief(@outlook, chain.who, taken) }
    if chain.links == 1 { return }
    if displaced is some(next) and not tower.is_free(next) {
      @reserved.push(next)
      return
    }
  }
}

// How many minutes early a chain for this position may start.
fn Dispatcher.lead(self, tower: Tower, position: Int) -> Int {
  if @is_waiting_for_round_time(tower) { 0 } else { @tactic.leads[position] }
}

fn Dispatcher.is_waiting_for_round_time(self, tower: Tower) -> Bool {
  @tactic.keeps_round_times and not @outlook.shift.is_round_time(tower.minute)
}
