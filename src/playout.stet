// Plays a shift a block at a time, and adds up its cost.
import ./cost { Meter }
import ./outlook { Outlook }
import ./reliefs
import ./shift { Shift }
import ./tactic { Tactic }
import ./tower { Tower }
import ./training

const block_minutes = 15

pub fn block_count(shift: Shift) -> Int { (shift.length - shift.now()).ceil_div(block_minutes) }

// The shift, played as far as the start of some block.
pub data Playout { tower: Tower, meter: Meter }

// Starts at `now`. The first block's tactic says which of the log's handovers carry on.
pub fn Playout.new(outlook: Outlook, first: Tactic) -> Playout {
  under_way = outlook.shift.handovers_under_way()
  resumed = tower.resume(outlook, under_way.filter(handover => not first.dropped.has(handover)))
  meter = Meter(outlook, dropped_handovers: under_way.size - resumed.handovers_carried)
  Playout { tower: resumed.tower, meter }
}

pub fn Playout.play_block(edit self, outlook: Outlook, tactic: Tactic, each_minute: fn(Tower)) {
  for _ in 0..min(block_minutes, outlook.shift.length - @tower.minute) {
    reliefs.start_reliefs(edit @tower, outlook, tactic)
    training.seat_trainees(edit @tower, outlook, tactic)
    @meter.add_minute(outlook, @tower)
    each_minute(@tower)
    @tower.advance(outlook)
  }

  if @tower.minute == outlook.shift.length { @meter.add_totals(outlook, @tower) }
}
