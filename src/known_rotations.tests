// For the tests that make a shift from a known rotation, and expect the planner to do as well.
import random
import ./examples { shift_from }
import ./rotation { Rotation, Rows, Seat }
import ./shift { Shift }
import ./times { Span }
import ./worlds { Periods, World, WorldPerson, indexes }

pub fn approved(world: World, rows: Rows) -> Rotation {
  rotation.approve(shift_from(world.file()), rows) catch broken {
    panic("the known rotation broke a rule: {broken}")
  }
}

// Someone who is qualified only where these rows have them work, and wants no hours.
pub fn person_for(rows: Rows, who: Int, duty: Periods) -> WorldPerson {
  positions = indexes(rows[0].size)
  WorldPerson {
    duty,
    is_qualified: positions.map(position => rows.any(row => row[position].has(who))),
    instructs: positions.map(_ => false),
    wanted: positions.map(_ => none),
  }
}

// The same rotation, but with its minutes before `now` as the shift's log.
pub fn logged_until(known: Rotation, now: Int) -> Rotation {
  log: Rows = known.rows[..now].map(row => row.map(seat => Seat {
    responsible: seat.responsible,
    sat: [seat.incoming, seat.trainee].filter_map(occupant => occupant),
  }))

  rotation.approve(Shift { ..known.shift, log }, log + known.rows[now..]) catch broken {
    panic("a log made the rest of its rotation break a rule: {broken}")
  }
}

// The same rotation, but with rushes between some of its handovers. Many run right up to one.
pub fn with_rushes(known: Rotation, seed: Int) -> Rotation {
  var rng = random.new(seed), shift = copy known.shift
  for index, edit position in shift.positions {
    for calm in times.marked_spans(known.rows.map(row => row[index].incoming is none)) {
      if rng.chance(0.5) { continue }
      start = if rng.chance(0.5) { calm.start } else { rng.between(calm.start, calm.end - 1) }
      end = if rng.chance(0.5) { calm.end } else { rng.between(start + 1, calm.end) }
      position.rushes.push(Span { start, end })
    }
  }

  rotation.approve(shift, known.rows) catch broken {
    panic("a rush made its rotation break a rule: {broken}")
  }
}
