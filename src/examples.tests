// Shifts and rotations that the tests write out.
import ./rotation { Rotation, Rows, Seat }
import ./shift { Shift }
import ./shift_file
import ./worlds { indexes }

pub const usual_limits = "max-work 2h\nmin-break 20m\nhandover 5m\n"

// Three positions that can be merged until 07:30, of which one closes before then.
pub const partly_closing_desk = """
  shift 06:00-08:30
  max-work 2h
  min-break 30m
  handover 5m
  position LC
  position GC
  position CD 06:00-07:15
  traffic 06:00-07:30 LC 2 GC 2 CD 2
  traffic 07:30-08:30 LC 20 GC 20
  combine LC GC CD below 10
  controller Ana LC GC CD
  controller Ben LC GC CD

  """

pub fn shift_from(text: Str) -> Shift {
  shift_file.parse(text) catch e { panic("{e.message}") }
}

// Each position is drawn as "responsible incoming trainee", with a letter or a dot for each minute.
// A role that's left out is empty.
pub fn draw(positions: [Str]) -> Rows {
  List.filled_by(positions[0].find_or_end(' '), minute => positions.map(roles => Seat {
    responsible: occupant(roles, 0, minute),
    incoming: occupant(roles, 1, minute),
    trainee: occupant(roles, 2, minute),
  }))
}

fn occupant(roles: Str, role: Int, minute: Int) -> Int? {
  letter = (try roles.split(' ').get(role))[minute]
  if letter == '.' { none } else { Int(letter - 'A') }
}

pub fn gap_minutes(rotation: Rotation) -> Int {
  gaps = indexes(rotation.shift.positions.size).flat_map(position => rotation.gaps(position))
  gaps.sum(gap => gap.length())
}
