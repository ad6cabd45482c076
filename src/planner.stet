// Drafts a rotation for a shift.
//
// What's left of it is cut into blocks, each with its own tactic for choosing reliefs. A sweep goes
// through the blocks in order, and tries tweaks to the tactics from each one on. A search makes two
// sweeps that keep a tweak unless the rotation got worse. If the first leaves a gap, an extra sweep
// comes between them. That one keeps any tweak that adds no minute of gap, and is thrown away whole
// unless it ends up better. The seeds are fixed, so a shift always gets the same draft.
import random
import ./cost { Aim, Cost }
import ./outlook { Outlook }
import ./playout { Playout, block_count }
import ./remainder { Remainder }
import ./rotation { Rotation }
import ./shift { Shift }
import ./tactic { Tactic }
import ./tweaker { Tweaker }

// How many independent searches to run. More of them helps more than longer ones do.
pub type Searches = u16 where it >= 1

pub const default_searches: Searches = 8

const tries_per_block = 20
const most_blocks_in_a_short_tweak = 6

// A tactic for each block, and the cost of the rotation that they give.
data Strategy { tactics: List<Tactic>, cost: Cost }

pub fn plan(shift: Shift, searches: Searches) -> Rotation {
  outlook = Outlook(shift)
  starts =
    [Tactic.plain(shift), Tactic.eager(shift)].map(tactic => Strategy.uniform(outlook, tactic))
  var strategies = List.filled_by(searches, seed => starts[seed % starts.size])

  // Each search makes its own tables, since searches that share them slow each other down.
  strategies.parallel_each((seed, edit strategy) => strategy.improve(Outlook(copy shift), seed))
  best = strategies.min_by(strategy => strategy.cost) else panic("there's at least one search")
  draft(outlook, best.tactics)
}

// Plays out the shift from the end of its log, with a tactic for each block.
fn draft(outlook: Outlook, tactics: [Tactic]) -> Rotation {
  var playout = Playout(outlook, tactics[0]), rows = outlook.shift.log
  for tactic in tactics {
    playout.play_block(outlook, tactic, tower => rows.push(tower.seats))
  }

  rotation.approve(outlook.shift, rows) catch broken { panic("the planner broke a rule: {broken}") }
}

fn Strategy.uniform(outlook: Outlook, tactic: Tactic) -> Strategy {
  tactics = List.filled(block_count(outlook.shift), tactic)
  var playout = Playout(outlook, tactic)
  for _ in tactics {
    playout.play_block(outlook, tactic, _ => {})
  }

  Strategy { tactics, cost: playout.meter.cost }
}

fn Strategy.improve(edit self, outlook: Outlook, seed: Int) {
  var rng = random.new(seed)
  self = @swept(outlook, edit rng, :whole_cost)

  // Closing a gap may take several early reliefs, each of which only adds discomfort by itself.
  if @cost.gap_minutes > 0 {
    careless = @swept(outlook, edit rng, :cover_alone)
    if careless.cost < @cost { self = careless }
  }

  self = @swept(outlook, edit rng, :whole_cost)
}

fn Strategy.swept(take self, outlook: Outlook, edit rng: random.Rng, aim: Aim) -> Strategy {
  tweaker = Tweaker(outlook.shift)
  var settled = List<Tactic>()
  var rest = Remainder(outlook, @tactics, @cost, most_blocks_in_a_short_tweak)
  while not rest.tactics.is_empty() {
    for _ in 0..tries_per_block {
      rest.adopt_unless_worse(outlook, tweaked(rest.tactics, edit rng, tweaker), aim)
    }

    settled.push(rest.settle_first_block(outlook))
  }

  Strategy { tactics: settled, cost: rest.cost }
}

// Makes one or more tweaks, each to the first few tactics or to them all. The first always changes.
fn tweaked(tactics: [Tactic], edit rng: random.Rng, tweaker: Tweaker) -> List<Tactic> {
  var changed = copy tactics
  loop {
    tweak = tweaker.draw(edit rng)
    most_blocks = min(most_blocks_in_a_short_tweak, changed.size)
    blocks = if rng.chance(0.25) { changed.size } else { rng.between(1, most_blocks) }
    for edit tactic in changed[..blocks] { tactic.apply(tweak) }
    if changed[0] != tactics[0] and rng.chance(0.5) { return changed }
  }
}
