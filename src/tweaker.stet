// Draws the random tweaks that a search tries. Drafts depend on the exact numbers that are drawn,
// so a change to the odds here, or to the order of rows or of draws, changes what the program
// prints.
import random { Rng }
import ./shift { Shift }
import ./tactic { Tweak }

// What a shift must have for a tweak to be of any use.
type Feature = nothing | people | merges | learners | handovers | rushes | closings

fn Feature.is_in(self, shift: Shift) -> Bool {
  match self {
    :nothing => true
    :people => not shift.controllers.is_empty()
    :merges => not shift.combinations.is_empty()
    :learners => shift.controllers.count(one => one.practice.size + one.training.size > 0) > 1
    :handovers => not shift.handovers_under_way().is_empty()
    :rushes => shift.positions.any(position => not position.rushes.is_empty())
    :closings => shift.positions.any(position => position.open.any(span => span.end < shift.length))
  }
}

// A tweak's kind is drawn from a bag of equally likely lots. A row puts in its `lots` if the shift
// has what it `needs`, and otherwise puts in `lead_lots` for `lead`. That makes 16 to 20 in all.
// At least three are for `lead`: its own if the shift has merges, and else those of the merge rows.
//
// To add a kind, give it a row with no `lead_lots`. Shifts with no use for it then keep their
// drafts.
table Kind          | lots: Int | needs: Feature | lead_lots: Int {
  all_leads         | 2         | :nothing       | 0
  favor             | 2         | :people        | 2
  shortest_stint    | 1         | :nothing       | 0
  moves_on          | 1         | :nothing       | 0
  cuts_breaks       | 1         | :nothing       | 0
  keeps_round_times | 1         | :nothing       | 0
  prefers_merges    | 2         | :merges        | 2
  seeks_hours       | 1         | :nothing       | 0
  trains            | 1         | :nothing       | 0
  uses_stand_ins    | 1         | :nothing       | 0
  splits_desks      | 1         | :merges        | 1
  takes_turns       | 1         | :learners      | 1
  carries_on        | 1         | :handovers     | 1
  foresees_rushes   | 1         | :rushes        | 0
  lead              | 3         | :merges        | 0
}

// Where a position closes early, this share of tweaks is `frees_for_rest`, and the bag has the
// rest. It's about what one lot would give, but a row in the table would change those shifts'
// drafts.
const frees_for_rest_share = 0.06

// The odds for one shift.
pub type Tweaker { shift: read Shift, bag: List<Kind> }

pub fn Tweaker.new(shift: Shift) -> Tweaker {
  bag = Kind.all.flat_map(kind => if kind.needs.is_in(shift) {
    List.filled(kind.lots, kind)
  } else {
    List.filled(kind.lead_lots, Kind.lead)
  })

  Tweaker { shift, bag }
}

pub fn Tweaker.draw(self, edit rng: Rng) -> Tweak {
  if Feature.closings.is_in(@shift) and rng.chance(frees_for_rest_share) {
    return :frees_for_rest(rng.chance(0.5))
  }

  longest = min(@shift.limits.max_work, @shift.own_length())
  lead = if rng.chance(0.25) { 0 } else { rng.between(0, longest) }  // drawn even if it isn't used
  match @bag[rng.below(@bag.size)] {
    :all_leads => :all_leads(lead)
    :favor => :favor(rng.below(@shift.controllers.size), rng.between(-longest, longest))
    :shortest_stint => :shortest_stint(rng.between(1, longest.ceil_div(3)))
    :moves_on => :moves_on(rng.chance(0.5))
    :cuts_breaks => :cuts_breaks(rng.chance(0.5))
    :keeps_round_times => :keeps_round_times(rng.chance(0.5))
    :prefers_merges => :prefers_merges(rng.chance(0.6))
    :seeks_hours => :seeks_hours(rng.chance(0.5))
    :trains => :trains(rng.chance(0.7))
    :uses_stand_ins => :uses_stand_ins(rng.chance(0.5))
    :splits_desks => :splits_desks(rng.chance(0.6))
    :takes_turns => :takes_turns(rng.chance(0.6))
    :carries_on => {
      handover = rng.choice(@shift.handovers_under_way()) else panic("its row needs a handover")
      :carries_on(handover, rng.chance(0.3))
    }
    :foresees_rushes => :foresees_rushes(rng.chance(0.5))
    :lead => :lead(rng.below(@shift.positions.size), lead)
  }
}
