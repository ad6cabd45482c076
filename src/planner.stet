// Drafts a rotation for a shift.
//
// What's left of it is cut into blocks, each with its own tactic for choosing reliefs. A search
// goes through the blocks in order, tweaks the tactics from there on, plays out the rest of the
// shift, and keeps the tweak unless the rotation got worse. The seeds are fixed, so a shift always
// gets the same draft.
import random
import ./cost { Cost, Meter }
import ./outlook { Outlook }
import ./reliefs
import ./rotation { Rotation }
import ./shift { Shift }
import ./tactic { Tactic }
import ./tower { Tower }
import ./training
import ./tweaker { Tweaker }

// How many independent searches to run. More of them helps more than longer ones do.
pub type Searches = u16 where it >= 1

pub const default_searches: Searches = 8

const block_minutes = 15
const tries_per_block = 20
const most_blocks_in_a_short_tweak = 6

// A tactic for each block, and the cost of the rotation that they give.
data Strategy { tactics: List<Tactic>, cost: Cost }

// The shift, played as far as the start of some block.
data Playout { tower: Tower, meter: Meter }

pub fn plan(shift: Shift, searches: Searches) -> Rotation {
  outlook = Outlook(shift)
  starts =
    [Tactic.plain(shift), Tactic.eager(shift)].map(tactic => Strategy.uniform(outlook, tactic))
  var strategies = List.filled_by(searches, seed => starts[seed % starts.size])

  // Each search makes its own tables, since searches that share them slow each other down.
  strategies.parallel_each((seed, edit strategy) => strategy.improve(Outlook(copy shift), seed))
  best = strategies.min_by(strategy => strategy.cost) else panic("there's at least one search")
  draft(outlook, best.tactics)
}

// Plays out the shift from the end of its log, with a tactic for each block.
fn draft(outlook: Outlook, tactics: [Tactic]) -> Rotation {
  var playout = Playout(outlook), rows = outlook.shift.log
  for tactic in tactics {
    playout.play_block(outlook, tactic, tower => rows.push(tower.seats))
  }

  rotation.approve(outlook.shift, rows) catch broken { panic("the planner broke a rule: {broken}") }
}

fn block_count(shift: Shift) -> Int { (shift.length - shift.now()).ceil_div(block_minutes) }

fn Strategy.uniform(outlook: Outlook, tactic: Tactic) -> Strategy {
  tactics = List.filled(block_count(outlook.shift), tactic)
  cost = Playout(outlook).final_cost(outlook, tactics, none) else panic("there's no limit to pass")
  Strategy { tactics, cost }
}

fn Strategy.improve(edit self, outlook: Outlook, seed: Int) {
  var rng = random.new(seed)
  @sweep(outlook, edit rng, cost => cost)

  // Closing a gap may take several early reliefs, each of which only adds discomfort by itself.
  if @cost.gap_minutes > 0 {
    var careless = copy self
    careless.sweep(outlook, edit rng, cost => cost.worst_with_same_cover())
    if careless.cost < @cost { self = careless }
  }

  @sweep(outlook, edit rng, cost => cost)
}

// Goes through the blocks once. `allowed` says how high a tweak may take the cost from where it is.
fn Strategy.sweep(edit self, outlook: Outlook, edit rng: random.Rng, allowed: fn(Cost) -> Cost) {
  tweaker = Tweaker(outlook.shift)
  var playout = Playout(outlook)
  for block in 0..@tactics.size {
    var ahead = playout.look_ahead(outlook, @tactics[block..])
    for _ in 0..tries_per_block {
      rest = tweaked(@tactics[block..], edit rng, tweaker)
      var trial = copy playout
      if trial.play_until_different(outlook, rest, @tactics[block..], ahead) is some(played) {
        @cost = trial.final_cost(outlook, rest[played..], allowed(@cost)) else continue
        ahead = playout.look_ahead(outlook, rest)
      }

      @tactics.truncate(block)
      @tactics.append(rest)
    }

    playout.play_block(outlook, @tactics[block], _ => {})
  }
}

// Makes one or more tweaks, each to the first few tactics or to them all. The first always changes.
fn tweaked(tactics: [Tactic], edit rng: random.Rng, tweaker: Tweaker) -> List<Tactic> {
  var changed = copy tactics
  loop {
    tweak = tweaker.draw(edit rng)
    most_blocks = min(most_blocks_in_a_short_tweak, changed.size)
    blocks = if rng.chance(0.25) { changed.size } else { rng.between(1, most_blocks) }
    for edit tactic in changed[..blocks] { tactic.apply(tweak) }
    if changed[0] != tactics[0] and rng.chance(0.5) { return changed }
  }
}

fn Playout.new(outlook: Outlook) -> Playout {
  Playout { tower: Tower(outlook), meter: Meter(outlook) }
}

fn Playout.carry_on(edit self, outlook: Outlook, tactic: Tactic) {
  under_way = outlook.shift.handovers_under_way()
  carried = @tower.carry_on(outlook, under_way.filter(handover => not tactic.dropped.has(handover)))
  @meter.add_dropped_handovers(under_way.size - carried)
}

fn Playout.play_block(edit self, outlook: Outlook, tactic: Tactic, each_minute: fn(Tower)) {
  if @tower.now == outlook.shift.now() { @carry_on(outlook, tactic) }
  for _ in 0..min(block_minutes, outlook.shift.length - @tower.now) {
    reliefs.start_reliefs(edit @tower, outlook, tactic)
    training.seat_trainees(edit @tower, outlook, tactic)
    @meter.add_minute(outlook, @tower)
    each_minute(@tower)
    @tower.advance(outlook)
  }

  if @tower.now == outlook.shift.length { @meter.add_totals(outlook, @tower) }
}

// The shift at the end of each block that a short tweak can reach.
fn Playout.look_ahead(take self, outlook: Outlook, tactics: [Tactic]) -> List<Playout> {
  tactics.first_items(most_blocks_in_a_short_tweak).map(tactic => {
    @play_block(outlook, tactic, _ => {})
    self
  })
}

// Plays the tweaked tactics for as long as they're known to give what the current ones do, and
// returns how many blocks it played. It's none if the tweak ran out without changing anything, so
// that the rest of the shift and its cost stay as they are.
fn Playout.play_until_different(
  edit self,
  outlook: Outlook,
  tactics: [Tactic],
  current: [Tactic],
  ahead: [Playout],
) -> Int? {
  for block, known in ahead {
    @play_block(outlook, tactics[block], _ => {})
    if self != known { return block + 1 }
    if tactics[block + 1..] == current[block + 1..] { return none }
  }

  ahead.size
}

// Plays the rest of the shift. Returns none as soon as the cost is known to be above the limit.
fn Playout.final_cost(take self, outlook: Outlook, tactics: [Tactic], limit: Cost?) -> Cost? {
  for tactic in tactics {
    if limit is some(most) and @meter.cost > most { return none }
    @play_block(outlook, tactic, _ => {})
  }

  if limit is some(most) and @meter.cost > most { none } else { @meter.cost }
}
