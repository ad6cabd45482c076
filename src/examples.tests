// Shifts and rotations that the tests write out.
import random
import ./rotation { Rotation, Rows, Seat }
import ./shift { Shift }
import ./shift_file
import ./times { Span }

pub const usual_limits = "max-work 2h\nmin-break 20m\nhandover 5m\n"

// Three positions that can be merged until 07:30, of which one closes before then.
pub const partly_closing_desk = """
  shift 06:00-08:30
  max-work 2h
  min-break 30m
  handover 5m
  position LC
  position GC
  position CD 06:00-07:15
  traffic 06:00-07:30 LC 2 GC 2 CD 2
  traffic 07:30-08:30 LC 20 GC 20
  combine LC GC CD below 10
  controller Ana LC GC CD
  controller Ben LC GC CD

  """

pub fn shift_from(text: Str) -> Shift {
  shift_file.parse(text) catch e { panic("{e.message}") }
}

// Each position is drawn as "responsible incoming trainee", with a letter or a dot for each minute.
// A role that's left out is empty.
pub fn draw(positions: [Str]) -> Rows {
  List.filled_by(positions[0].find_or_end(' '), minute => positions.map(roles => Seat {
    responsible: occupant(roles, 0, minute),
    incoming: occupant(roles, 1, minute),
    trainee: occupant(roles, 2, minute),
  }))
}

fn occupant(roles: Str, role: Int, minute: Int) -> Int? {
  letter = (try roles.split(' ').get(role))[minute]
  if letter == '.' { none } else { Int(letter - 'A') }
}

// The same rotation, but with its minutes before `now` as the shift's log.
pub fn logged_until(known: Rotation, now: Int) -> Rotation {
  log: Rows = known.rows[..now].map(row => row.map(seat => Seat {
    responsible: seat.responsible,
    sat: [seat.incoming, seat.trainee].filter_map(occupant => occupant),
  }))

  rotation.approve(Shift { ..known.shift, log }, log + known.rows[now..]) catch broken {
    panic("a log made the rest of its rotation break a rule: {broken}")
  }
}

// The same rotation, but with rushes between some of its handovers. Many run right up to one.
pub fn with_rushes(known: Rotation, seed: Int) -> Rotation {
  var rng = random.new(seed), shift = copy known.shift
  for index, edit position in shift.positions {
    for calm in times.marked_spans(known.rows.map(row => row[index].incoming is none)) {
      if rng.chance(0.5) { continue }
      start = if rng.chance(0.5) { calm.start } else { rng.between(calm.start, calm.end - 1) }
      end = if rng.chance(0.5) { calm.end } else { rng.between(start + 1, calm.end) }
      position.rushes.push(Span { start, end })
    }
  }

  rotation.approve(shift, known.rows) catch broken {
    panic("a rush made its rotation break a rule: {broken}")
  }
}
