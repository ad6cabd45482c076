// The blocks that a sweep hasn't settled yet, and what it would cost to give them other tactics.
//
// The answer is always what playing to the end of the shift would give, but two shortcuts usually
// find it sooner. A cost never falls, so a trial that's already worse is over. And a tweak that has
// run out, and left the playout just as it was, can change nothing later.
import ./cost { Aim, Cost }
import ./outlook { Outlook }
import ./playout { Playout }
import ./tactic { Tactic }

pub type Remainder {
  pub readonly tactics: List<Tactic>,
  pub readonly cost: Cost,          // of the whole draft, with the settled blocks
  settled: Playout? = none,         // at the end of those blocks, if there are any
  checkpoints: List<Playout> = [],  // at the end of each of the next `reach` blocks
  reach: Int,
}

type Trial = changes_nothing | worse | no_worse(Cost)

// Starts with every block. The second shortcut works for tweaks of up to `reach` blocks.
pub fn Remainder.new(
  outlook: Outlook,
  take tactics: List<Tactic>,
  cost: Cost,
  reach: Int,
) -> Remainder {
  require reach >= 1

  var rest = Remainder { tactics, cost, reach }
  rest.fill_checkpoints(outlook)
  rest
}

pub fn Remainder.adopt_unless_worse(
  edit self,
  outlook: Outlook,
  take tactics: List<Tactic>,
  aim: Aim,
) {
  match @trial(outlook, tactics, aim) {
    :worse => {}
    :changes_nothing => @tactics = tactics
    :no_worse(cost) => {
      @tactics = tactics
      @cost = cost
      @checkpoints.clear()
      @fill_checkpoints(outlook)
    }
  }
}

// Moves past the first block, and returns its tactic.
pub fn Remainder.settle_first_block(edit self, outlook: Outlook) -> Tactic {
  @settled = @checkpoints.remove(0)
  tactic = @tactics.remove(0)
  @fill_checkpoints(outlook)
  tactic
}

// The playout from which these tactics would go on.
fn Remainder.start(self, outlook: Outlook, tactics: [Tactic]) -> Playout {
  @settled else Playout(outlook, tactics[0])
}

fn Remainder.trial(self, outlook: Outlook, tactics: [Tactic], aim: Aim) -> Trial {
  var playout = @start(outlook, tactics), is_same_so_far = true
  for block, tactic in tactics {
    playout.play_block(outlook, tactic, _ => {})
    if playout.meter.cost.is_worse_than(@cost, aim) { return :worse }
    is_same_so_far = is_same_so_far and block < @reach and playout == @checkpoints[block]
    if is_same_so_far and tactics[block + 1..] == @tactics[block + 1..] { return :changes_nothing }
  }

  :no_worse(playout.meter.cost)
}

// Plays on from the last checkpoint, until there are as many as there should be.
fn Remainder.fill_checkpoints(edit self, outlook: Outlook) {
  for block in @checkpoints.size..min(@reach, @tactics.size) {
    var playout = if block == 0 { @start(outlook, @tactics) } else { copy @checkpoints[block - 1] }
    playout.play_block(outlook, @tactics[block], _ => {})
    @checkpoints.push(playout)
  }
}
