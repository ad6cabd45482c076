// Tells a rotation from the side of the people in it: who relieves whom, and each person's day.
import ./rotation { Rotation, Seat, positions_where }
import ./times { Span }

pub data Entry { span: Span, text: Text }

// Every relief, in order, with what it frees the other person to do.
pub fn reliefs(rotation: Rotation) -> List<Entry> {
  shift = rotation.shift
  var entries = List<Entry>()
  for minute in 1..shift.length {
    // Positions that pass between the same two people at once are one relief.
    var desks = Map<(Int, Int?), List<Int>>()
    for position, before in rotation.rows[minute - 1] {
      who = before.incoming else continue
      if rotation.rows[minute][position].responsible == who {
        desks.get_or_insert((who, before.responsible), []).push(position)
      }
    }

    for (who, relieved), desk in desks {
      taking = "{shift.controllers[who].name} takes {shift.desk_name(desk)}"
      text = if relieved is some(other) {
        "{taking} from {shift.controllers[other].name}, who {next_step(rotation, other, minute)}"
      } else {
        "{taking} from whoever fills the gap"
      }

      entries.push(Entry {
        span: Span { start: minute - shift.limits.handover, end: minute },
        text,
      })
    }
  }

  entries
}

fn next_step(rotation: Rotation, who: Int, minute: Int) -> Text {
  if desk_where(rotation, minute, seat => seat.has(who)) is some(desk) {
    is_staying = every position, seat in rotation.rows[minute] {
      not seat.has(who) or rotation.rows[minute - 1][position].has(who)
    }

    return if is_staying { "keeps {desk}" } else { "moves on to {desk}" }
  }

  if not rotation.shift.controllers[who].is_on_duty(minute) { return "goes off duty" }
  if is_full_break(rotation, who, minute) { "takes a break" } else { "stands by" }
}

// One person's time on duty, from start to end.
pub fn day(rotation: Rotation, who: Int) -> List<Entry> {
  var entries = List<Entry>()
  activities = List.filled_by(rotation.shift.length, minute => activity(rotation, who, minute))
  var start = 0
  for run in activities.chunks_by(text => text) {
    span = Span { start, end: start + run.size }
    start = span.end
    match run[0] {
      :off_duty => {}
      :working(text) => entries.push(Entry { span, text })
      :idle => {
        text = if is_full_break(rotation, who, span.start) { "break" } else { "standing by" }
        entries.push(Entry { span, text })
      }
    }
  }

  entries
}

type Activity = off_duty | idle | working(Text)

fn activity(rotation: Rotation, who: Int, minute: Int) -> Activity {
  if not rotation.shift.controllers[who].is_on_duty(minute) { return :off_duty }
  var parts = List<Text>()
  if desk_where(rotation, minute, seat => seat.responsible == who) is some(desk) {
    parts.push(desk)
  }

  if desk_where(rotation, minute, seat => seat.incoming == who) is some(desk) {
    parts.push("taking over {desk}")
  }

  if desk_where(rotation, minute, seat => seat.trainee == who) is some(desk) {
    parts.push("training on {desk}")
  }

  for seat in rotation.rows[minute] {
    if seat.responsible == who and seat.trainee is some(trainee) {
      parts.push("instructing {rotation.shift.controllers[trainee].name}")
    }
  }

  if parts.is_empty() { :idle } else { :working(parts.join(", ")) }
}

// Whether this person stays away from work for long enough from this minute, or is done for the
// shift.
fn is_full_break(rotation: Rotation, who: Int, minute: Int) -> Bool {
  ahead = rotation.rows[minute..].first_items(rotation.shift.limits.min_break)
  not ahead.any(row => row.any(seat => seat.has(who)))
}

// Names the positions whose seats pass the test, if there are any.
fn desk_where(rotation: Rotation, minute: Int, is_wanted: fn(Seat) -> Bool) -> Text? {
  desk = positions_where(rotation.rows[minute], is_wanted)
  if desk.is_empty() { none } else { rotation.shift.desk_name(desk) }
}
