// The choices that a supervisor makes by judgment. The planner tries many of them.
import random
import ./shift { Handover, Shift }

// How to choose reliefs for a while. No tactic can break a rule: a bad one only leaves more gaps.
pub data Tactic {
  leads: List<Int>,  // for each position, how many minutes before it's due a relief may start
  favor: List<Int>,  // for each person, minutes to add when comparing how long people can stay
  dropped: List<Handover> = [],  // handovers under way in the log that don't carry on
  shortest_stint: Int = 1,  // nobody takes a position for less, unless it's about to close
  keeps_round_times: Bool = true,  // whether a relief that isn't urgent waits for a round time
  prefers_merges: Bool = false,  // otherwise a merge is the last resort
  splits_desks: Bool = false,  // whether a chain may split a merged desk to free whoever has it
  frees_for_rest: Bool = false,  // whether to relieve someone just so that their break can start
  seeks_hours: Bool = true,  // whether to relieve someone just to give another the hours they need
  takes_turns: Bool = false,  // whether someone who still needs hours makes way for another
  trains: Bool = true,
  // whether to use someone who can only stay for the length of a break
  uses_stand_ins: Bool = false,
  moves_on: Bool = false,  // whether someone just relieved may go on to a relief that isn't urgent
  cuts_breaks: Bool = true,  // whether an urgent relief may call someone back before they're rested
  foresees_rushes: Bool = true,  // whether a relief that's due in a rush is urgent just before it
}

// Relieves people at the last moment.
pub fn Tactic.plain(shift: Shift) -> Tactic {
  Tactic {
    leads: List.filled(shift.positions.size, 0),
    favor: List.filled(shift.controllers.size, 0),
  }
}

// Relieves people as soon as anyone is rested, which a shift with no slack may need throughout.
pub fn Tactic.eager(shift: Shift) -> Tactic {
  leads = List.filled(shift.positions.size, shift.own_length())
  Tactic { ..Tactic.plain(shift), leads, keeps_round_times: false }
}

pub type Tweak =
  | all_leads(Int)
  | lead(Int, Int)
  | favor(Int, Int)
  | shortest_stint(Int)
  | keeps_round_times(Bool)
  | prefers_merges(Bool)
  | splits_desks(Bool)
  | frees_for_rest(Bool)
  | seeks_hours(Bool)
  | takes_turns(Bool)
  | trains(Bool)
  | uses_stand_ins(Bool)
  | moves_on(Bool)
  | cuts_breaks(Bool)
  | carries_on(Handover, Bool)
  | foresees_rushes(Bool)

pub fn Tweak.random(edit rng: random.Rng, shift: Shift) -> Tweak {
  if has_early_closing(shift) and rng.chance(0.06) { return :frees_for_rest(rng.chance(0.5)) }
  longest = min(shift.limits.max_work, shift.own_length())
  lead = if rng.chance(0.25) { 0 } else { rng.between(0, longest) }
  has_rushes = shift.positions.any(position => not position.rushes.is_empty())

  // The draws that this shift has no other use for go to `:lead`. Merges take three of those, so a
  // shift with merges gets three more.
  draws = 16 + Int(has_rushes) + if shift.combinations.size > 0 { 3 } else { 0 }
  match rng.below(draws) {
    0..=1 => :all_leads(lead)
    2..=3 if shift.controllers.size > 0 => {
      :favor(rng.below(shift.controllers.size), rng.between(-longest, longest))
    }
    4 => :shortest_stint(rng.between(1, longest.ceil_div(3)))
    5 => :moves_on(rng.chance(0.5))
    6 => :cuts_breaks(rng.chance(0.5))
    7 => :keeps_round_times(rng.chance(0.5))
    8..=9 if shift.combinations.size > 0 => :prefers_merges(rng.chance(0.6))
    10 => :seeks_hours(rng.chance(0.5))
    11 => :trains(rng.chance(0.7))
    12 => :uses_stand_ins(rng.chance(0.5))
    13 if shift.combinations.size > 0 => :splits_desks(rng.chance(0.6))
    14 if has_several_learners(shift) => :takes_turns(rng.chance(0.6))
    15 if rng.choice(shift.handovers_under_way()) is some(handover) =>
      :carries_on(handover, rng.chance(0.3))
    16 if has_rushes => :foresees_rushes(rng.chance(0.5))
    else => :lead(rng.below(shift.positions.size), lead)
  }
}

fn has_early_closing(shift: Shift) -> Bool {
  shift.positions.any(position => position.open.any(span => span.end < shift.length))
}

fn has_several_learners(shift: Shift) -> Bool {
  shift.controllers.count(person => person.practice.size + person.training.size > 0) > 1
}

pub fn Tactic.apply(edit self, tweak: Tweak) {
  match tweak {
    :all_leads(minutes) => for edit lead in @leads { lead = minutes }
    :lead(position, minutes) => @leads[position] = minutes
    :favor(who, minutes) => @favor[who] = minutes
    :shortest_stint(minutes) => @shortest_stint = minutes
    :keeps_round_times(is_on) => @keeps_round_times = is_on
    :prefers_merges(is_on) => @prefers_merges = is_on
    :splits_desks(is_on) => @splits_desks = is_on
    :frees_for_rest(is_on) => @frees_for_rest = is_on
    :seeks_hours(is_on) => @seeks_hours = is_on
    :takes_turns(is_on) => @takes_turns = is_on
    :trains(is_on) => @trains = is_on
    :uses_stand_ins(is_on) => @uses_stand_ins = is_on
    :moves_on(is_on) => @moves_on = is_on
    :cuts_breaks(is_on) => @cuts_breaks = is_on
    :carries_on(handover, true) => @dropped.retain(other => other != handover)
    :carries_on(handover, false) => @dropped.push_unique(handover)
    :foresees_rushes(is_on) => @foresees_rushes = is_on
  }
}
