// Prints a rotation as the log lines of a shift file, for the supervisor to correct.
import ./rotation { Rotation, Seat }
import ./shift { Shift }
import ./times { Span }

// One unbroken period at one position.
data Line { who: Int, position: Int, is_in_charge: Bool, span: Span }

// Returns the minute that this time of day names, if it's after `now` and by the shift's end.
pub fn end_minute(shift: Shift, time: Str) -> Int? {
  end = shift.now() + times.minutes_since(shift.starts_at + shift.now(), try times.parse_time(time))
  if end <= shift.length { end } else { none }
}

// The `now` line for this minute, and the log that leads up to it.
pub fn render(rotation: Rotation, end: Int) -> Text {
  shift = rotation.shift
  var text = "now {shift.format_time(end)}\n"
  for line in lines(rotation, end).sorted_by(line => (line.span.start, line.who, line.position)) {
    keyword = if line.is_in_charge { "worked" } else { "sat" }
    place = "{shift.controllers[line.who].name} {shift.positions[line.position].name}"
    text.add("{keyword} {place} {shift.format_span(line.span)}\n")
  }

  text
}

// Covers the 24 hours before `end`, since an earlier time would be read as a day later.
fn lines(rotation: Rotation, end: Int) -> List<Line> {
  require 0 <= end <= rotation.rows.size

  // No line puts anyone where they weren't, or in the wrong role.
  claim every line in result {
    max(end - 24 * 60, 0) <= line.span.start < line.span.end <= end
      and every minute in line.span.start..line.span.end {
        rotation.rows[minute].get(line.position) is some(seat)
          and has_role(seat, line.who, line.is_in_charge)
      }
  }

  // No minute of anyone's work is left out.
  claim every who in 0..rotation.shift.controllers.size {
    every position in 0..rotation.shift.positions.size {
      covers(result, rotation, end, who, position)
    }
  }

  var found = List<Line>()
  for who in 0..rotation.shift.controllers.size {
    for position in 0..rotation.shift.positions.size {
      invariant every done in 0..position { covers(found, rotation, end, who, done) }

      worked = periods(rotation, end, who, position, true)
      sat = periods(rotation, end, who, position, false)
      found.append(worked.map(span => Line { who, position, is_in_charge: true, span }))
      found.append(sat.map(span => Line { who, position, is_in_charge: false, span }))
    }
  }

  found
}

// Whether some line has each minute of those 24 hours that this person spent at this position.
spec fn covers(found: [Line], rotation: Rotation, end: Int, who: Int, position: Int) -> Bool {
  every minute in end - 24 * 60..end {
    if rotation.rows.get(minute) is some(row)
        and row.get(position) is some(seat)
        and (has_role(seat, who, true) or has_role(seat, who, false)) {
      any line in found {
        line.who == who and line.position == position and line.span.has(minute)
      }
    }
  }
}

fn periods(
  rotation: Rotation,
  end: Int,
  who: Int,
  position: Int,
  is_in_charge: Bool,
) -> List<Span> {
  require 0 <= end <= rotation.rows.size and 0 <= position < rotation.shift.positions.size

  // They have exactly the minutes of the last 24 hours in which this person had this role here.
  claim every minute, row in rotation.rows {
    result.any(span => span.has(minute))
      == (end - 24 * 60 <= minute < end and has_role(row[position], who, is_in_charge))
  }

  // None is empty, reaches outside those hours, or is split in two.
  claim every span in result { max(end - 24 * 60, 0) <= span.start < span.end <= end }
  claim every at in 1..result.size { result[at - 1].end < result[at].start }

  times.marked_spans(List.filled_by(end, minute => {
    seat = rotation.rows[minute][position]
    minute >= end - times.minutes_per_day
      and seat.has(who)
      and (seat.responsible == who) == is_in_charge
  }))
}

spec fn has_role(seat: Seat, who: Int, is_in_charge: Bool) -> Bool {
  if is_in_charge {
    seat.responsible == who
  } else {
    seat.responsible != who and (seat.incoming == who or seat.trainee == who or seat.sat.has(who))
  }
}
