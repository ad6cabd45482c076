// The choices that a supervisor makes by judgment. The planner tries many of them.
import ./shift { Handover, Shift }

// How to choose reliefs for a while. No tactic can break a rule: a bad one only leaves more gaps.
pub data Tactic {
  leads: List<Int>,  // for each position, how many minutes before it's due a relief may start
  favor: List<Int>,  // for each person, minutes to add when comparing how long people can stay
  dropped: List<Handover> = [],  // handovers under way in the log that don't carry on
  shortest_stint: Int = 1,  // nobody takes a position for less, unless it's about to close
  keeps_round_times: Bool = true,  // whether a relief that isn't urgent waits for a round time
  prefers_merges: Bool = false,  // otherwise a merge is the last resort
  splits_desks: Bool = false,  // whether a chain may split a merged desk to free whoever has it
  frees_for_rest: Bool = false,  // whether to relieve someone just so that their break can start
  seeks_hours: Bool = true,  // whether to relieve someone just to give another the hours they need
  takes_turns: Bool = false,  // whether someone who still needs hours makes way for another
  trains: Bool = true,
  // whether to use someone who can only stay for the length of a break
  uses_stand_ins: Bool = false,
  moves_on: Bool = false,  // whether someone just relieved may go on to a relief that isn't urgent
  cuts_breaks: Bool = true,  // whether an urgent relief may call someone back before they're rested
  foresees_rushes: Bool = true,  // whether a relief that's due in a rush is urgent just before it
}

// Relieves people at the last moment.
pub fn Tactic.plain(shift: Shift) -> Tactic {
  Tactic {
    leads: List.filled(shift.positions.size, 0),
    favor: List.filled(shift.controllers.size, 0),
  }
}

// Relieves people as soon as anyone is rested, which a shift with no slack may need throughout.
pub fn Tactic.eager(shift: Shift) -> Tactic {
  leads = List.filled(shift.positions.size, shift.own_length())
  Tactic { ..Tactic.plain(shift), leads, keeps_round_times: false }
}

pub type Tweak =
  | all_leads(Int)
  | lead(Int, Int)
  | favor(Int, Int)
  | shortest_stint(Int)
  | keeps_round_times(Bool)
  | prefers_merges(Bool)
  | splits_desks(Bool)
  | frees_for_rest(Bool)
  | seeks_hours(Bool)
  | takes_turns(Bool)
  | trains(Bool)
  | uses_stand_ins(Bool)
  | moves_on(Bool)
  | cuts_breaks(Bool)
  | carries_on(Handover, Bool)
  | foresees_rushes(Bool)

pub fn Tactic.apply(edit self, tweak: Tweak) {
  match tweak {
    :all_leads(minutes) => for edit lead in @leads { lead = minutes }
    :lead(position, minutes) => @leads[position] = minutes
    :favor(who, minutes) => @favor[who] = minutes
    :shortest_stint(minutes) => @shortest_stint = minutes
    :keeps_round_times(is_on) => @keeps_round_times = is_on
    :prefers_merges(is_on) => @prefers_merges = is_on
    :splits_desks(is_on) => @splits_desks = is_on
    :frees_for_rest(is_on) => @frees_for_rest = is_on
    :seeks_hours(is_on) => @seeks_hours = is_on
    :takes_turns(is_on) => @takes_turns = is_on
    :trains(is_on) => @trains = is_on
    :uses_stand_ins(is_on) => @uses_stand_ins = is_on
    :moves_on(is_on) => @moves_on = is_on
    :cuts_breaks(is_on) => @cuts_breaks = is_on
    :carries_on(handover, true) => @dropped.retain(other => other != handover)
    :carries_on(handover, false) => @dropped.push_unique(handover)
    :foresees_rushes(is_on) => @foresees_rushes = is_on
  }
}
