// Tells a rotation from the side of the people in it: who relieves whom, and each person's day.
import ./fatigue
import ./rotation { Rotation, Seat, minutes_worked, positions_where }
import ./times { Span }

pub data Entry { span: Span, text: Text }

// Positions that pass between the same two people at once are one relief. There's no giver at the
// end of a gap.
data Pair { taker: Int, giver: Int? }

// Every relief that ends at `now` or later, in order, with what it frees the other person to do.
pub fn reliefs(rotation: Rotation) -> List<Entry> {
  shift = rotation.shift
  var entries = List<Entry>()
  for minute in max(shift.now(), 1)..shift.length {
    for pair, desk in desks_taken(rotation, minute) {
      taking = "{shift.controllers[pair.taker].name} takes {shift.desk_name(desk)}"
      text = if pair.giver is some(other) {
        "{taking} from {shift.controllers[other].name}, who {next_step(rotation, other, minute)}"
      } else {
        "{taking} from whoever fills the gap"
      }

      entries.push(Entry {
        span: Span { start: minute - shift.limits.handover, end: minute },
        text,
      })
    }
  }

  entries
}

// The reliefs whose handovers end at this minute.
fn desks_taken(rotation: Rotation, minute: Int) -> Map<Pair, List<Int>> {
  require max(rotation.shift.now(), 1) <= minute < rotation.rows.size

  // No change of hands is left out.
  claim every position in 0..rotation.shift.positions.size {
    if change_of_hands(rotation, minute, position) is some(pair) {
      result.get(pair) is some(desk) and desk.has(position)
    }
  }

  // Nobody is sent to a position that they don't take, or to relieve the wrong person.
  claim every pair, desk in result {
    not desk.is_empty()
      and every position in desk { change_of_hands(rotation, minute, position) == pair }
  }

  var desks = Map<Pair, List<Int>>()
  for position, before in rotation.rows[minute - 1] {
    invariant every done in 0..position {
      if change_of_hands(rotation, minute, done) is some(pair) {
        desks.get(pair) is some(desk) and desk.has(done)
      }
    }

    taker = rotation.rows[minute][position].responsible else continue
    is_opening =
      before.responsible is none and not rotation.shift.positions[position].is_open(minute - 1)
    if before.responsible != taker and not is_opening {
      desks.get_or_insert(Pair { taker, giver: before.responsible }, []).push(position)
    }
  }

  desks
}

// Who is newly in charge of a position that was already open, and who was until now.
spec fn change_of_hands(rotation: Rotation, minute: Int, position: Int) -> Pair? {
  before = try (try rotation.rows.get(minute - 1)).get(position)
  taker = try (try (try rotation.rows.get(minute)).get(position)).responsible
  was_open = (try rotation.shift.positions.get(position)).is_open(minute - 1)
    or before.responsible is not none
  if was_open and before.responsible != taker {
    Pair { taker, giver: before.responsible }
  } else {
    none
  }
}

fn next_step(rotation: Rotation, who: Int, minute: Int) -> Text {
  if desk_where(rotation, minute, seat => seat.has(who)) is some(desk) {
    is_staying = every position, seat in rotation.rows[minute] {
      not seat.has(who) or rotation.rows[minute - 1][position].has(who)
    }

    return if is_staying { "keeps {desk}" } else { "moves on to {desk}" }
  }

  if not rotation.shift.controllers[who].is_on_duty(minute) { return "goes off duty" }
  if is_full_break(rotation, who, minute) { "takes a break" } else { "stands by" }
}

// One person's time on duty, from `now` to the end.
pub fn day(rotation: Rotation, who: Int) -> List<Entry> {
  require 0 <= who < rotation.shift.controllers.size

  // Every minute on duty from `now` on has a line, and no other does.
  claim every minute in 0..rotation.shift.length {
    result.any(entry => entry.span.has(minute))
      == (minute >= rotation.shift.now() and rotation.shift.controllers[who].is_on_duty(minute))
  }

  // A rest is "standing by" if it's too short to be a full break, and "break" otherwise.
  claim every entry in result {
    every minute in entry.span.start..entry.span.end {
      if is_resting(rotation, who, minute) {
        entry.text == if is_in_short_rest(rotation, who, minute) { "standing by" } else { "break" }
      }
    }
  }

  // A line for work says what they're doing at every minute of it.
  claim every entry in result {
    every minute in entry.span.start..entry.span.end {
      is_resting(rotation, who, minute)
        or (activity(rotation, who, minute) is :working(text) and text == entry.text)
    }
  }

  // No two lines overlap, so nobody is sent to two places at once.
  claim every at in 1..result.size { result[at - 1].span.end <= result[at].span.start }
  claim every entry in result {
    0 <= entry.span.start < entry.span.end <= rotation.shift.length
  }

  // Work and standing by never run on for longer than the limit.
  claim every from in rotation.shift.now()..rotation.shift.length - rotation.shift.limits.max_work {
    any minute in from..from + rotation.shift.limits.max_work + 1 {
      is_resting(rotation, who, minute)
        and every entry in result { not entry.span.has(minute) or entry.text == "break" }
    }
  } by {
    fatigue.short_rests_fit_in_limit(
      minutes_worked(rotation.rows, who),
      rotation.shift.now(),
      from,
      rotation.shift.limits.max_work,
      rotation.shift.limits.min_break,
    )
  }

  var entries = List<Entry>()
  activities = List.filled_by(rotation.shift.length, minute => activity(rotation, who, minute))
  var start = 0
  runs = activities.chunks_by(text => text)
  for at, run in runs {
    invariant 0 <= start <= activities.size
      and runs[at..] == activities[start..].chunks_by(text => text)
    invariant every minute in 0..rotation.shift.length {
      entries.any(entry => entry.span.has(minute))
        == (minute < start and activities[minute] != :unlisted)
    }

    prove every minute in start..start + run.size { activities[minute] == run[0] }
    span = Span { start, end: start + run.size }
    start = span.end
    match run[0] {
      :unlisted => {}
      :working(text) => entries.push(Entry { span, text })
      :idle => {
        text = if is_full_break(rotation, who, span.start) { "break" } else { "standing by" }
        entries.push(Entry { span, text })
      }
    }
  }

  entries
}

// A day doesn't list time off duty, or time before `now`.
type Activity = unlisted | idle | working(Text)

fn activity(rotation: Rotation, who: Int, minute: Int) -> Activity {
  claim (result is :unlisted)
    != (minute >= rotation.shift.now() and rotation.shift.controllers[who].is_on_duty(minute))
  claim if result is not :unlisted { (result is :idle) == is_resting(rotation, who, minute) }

  if minute < rotation.shift.now() { return :unlisted }
  if not rotation.shift.controllers[who].is_on_duty(minute) { return :unlisted }
  var parts = List<Text>()
  if desk_where(rotation, minute, seat => seat.responsible == who) is some(desk) {
    parts.push(desk)
  }

  if desk_where(rotation, minute, seat => seat.incoming == who) is some(desk) {
    parts.push("taking over {desk}")
  }

  if desk_where(rotation, minute, seat => seat.trainee == who) is some(desk) {
    parts.push("training on {desk}")
  }

  for seat in rotation.rows[minute] {
    if seat.responsible == who and seat.trainee is some(trainee) {
      parts.push("instructing {rotation.shift.controllers[trainee].name}")
    }
  }

  if parts.is_empty() { :idle } else { :working(parts.join(", ")) }
}

// Whether the rest that this minute is in, on duty or off, is a full break. The time before
// someone's first work always is, and so is the time after their last.
fn is_full_break(rotation: Rotation, who: Int, minute: Int) -> Bool {
  claim if is_resting(rotation, who, minute) { result != is_in_short_rest(rotation, who, minute) }

  last_worked = rotation.rows[..minute].find_last_where(row => is_seated(row, who)) else return true
  remaining = rotation.rows[minute..].find_where(row => is_seated(row, who)) else return true
  rest = Span { start: last_worked + 1, end: minute + remaining }
  rest.length() >= rotation.shift.limits.min_break
}

fn is_seated(row: [Seat], who: Int) -> Bool { row.any(seat => seat.has(who)) }

spec fn is_resting(rotation: Rotation, who: Int, minute: Int) -> Bool {
  minutes_worked(rotation.rows, who).get(minute) == false
}

spec fn is_in_short_rest(rotation: Rotation, who: Int, minute: Int) -> Bool {
  fatigue.is_in_short_rest(
    minutes_worked(rotation.rows, who),
    minute,
    rotation.shift.limits.min_break,
  )
}

// Names the positions whose seats pass the test, if there are any.
fn desk_where(rotation: Rotation, minute: Int, is_wanted: fn(Seat) -> Bool) -> Text? {
  desk = positions_where(rotation.rows[minute], is_wanted)
  if desk.is_empty() { none } else { rotation.shift.desk_name(desk) }
}
