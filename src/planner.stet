// Drafts a rotation for a shift.
import ./outlook { Outlook }
import ./reliefs
import ./rotation { Rotation, Rows }
import ./shift { Shift }
import ./tower { Tower }

pub fn plan(shift: Shift) -> Rotation {
  outlook = Outlook(shift)
  var tower = Tower(outlook), rows: Rows = []
  for _ in 0..shift.length {
    reliefs.start_reliefs(edit tower, outlook)
    rows.push(tower.seats)
    tower.advance(outlook)
  }

  rotation.approve(shift, rows) catch broken { panic("the planner broke a rule: {broken}") }
}
