// A rotation that keeps the rules in NOTES.md from `now` on. The planner only proposes one. Nothing
// is printed unless `approve` accepts it, and the claims on Rotation say what that guarantees.
import ./fatigue
import ./shift { Combination, Shift }
import ./times { Span }

// Who is at one position during one minute. An open position with nobody responsible is a gap.
pub data Seat {
  responsible: Int? = none,
  incoming: Int? = none,  // sitting through the handover before taking over
  trainee: Int? = none,   // working under the responsible controller, who is their instructor

  // The log has this in place of those two, since any number of people may have sat here.
  sat: List<Int> = [],
}

// Whether this person is working here, in any role.
pub fn Seat.has(self, who: Int) -> Bool { @has_drafted(who) or @sat.has(who) }

// The same, for a seat that isn't from the log. The planner spends much of its time asking this.
pub fn Seat.has_drafted(self, who: Int) -> Bool {
  @responsible == who or @incoming == who or @trainee == who
}

// Whether this person is here beside whoever is in charge, and isn't drafted as a trainee.
fn Seat.is_beside(self, occupant: Int?) -> Bool {
  occupant is some(who) and (@incoming == who or @sat.has(who))
}

pub fn positions_where(seats: [Seat], is_wanted: fn(Seat) -> Bool) -> List<Int> {
  claim result.is_empty() == not seats.any(is_wanted)
  claim every position: Int {
    result.has(position) == (seats.get(position) is some(seat) and is_wanted(seat))
  }

  var positions = List<Int>()
  for position, seat in seats {
    if is_wanted(seat) { positions.push(position) }
  }

  positions
}

// A row for each minute, with a seat for each position.
pub type Rows = List<List<Seat>>

// Its rows are the log's, and then the draft's from `now` on.
pub type Rotation { pub readonly shift: Shift, pub readonly rows: Rows }
  claim has_shape(@shift, @rows)
  claim starts_with_the_log(@shift, @rows)
  claim everyone_is_fit(@shift, @rows)
  claim every_handover_is_whole(@shift, @rows)
  claim no_handover_is_in_a_rush(@shift, @rows)
  claim nothing_is_taken_straight_back(@shift, @rows)
  claim merges_only_when_quiet(@shift, @rows)
  claim every_trainee_has_an_instructor(@shift, @rows)
  claim everyone_rests_in_time(@shift, @rows)
  claim everyone_leaves_in_time(@shift, @rows)

pub type Violation =
  | wrong_shape
  | changed_log
  | unfit
  | short_handover
  | handover_in_rush
  | taken_straight_back
  | bad_merge
  | bad_training
  | overworked
  | overstayed

pub fn approve(take shift: Shift, take rows: Rows) -> Rotation {
  claim if succeeds { result.shift == old shift and result.rows == old rows }

  // A refusal stops the program, so a draft that keeps the rules is never refused.
  claim succeeds or not keeps_every_rule(old shift, old rows)

  if not has_shape(shift, rows) { fail Violation.wrong_shape }
  if not starts_with_the_log(shift, rows) { fail Violation.changed_log }
  if not everyone_is_fit(shift, rows) { fail Violation.unfit }
  if not every_handover_is_whole(shift, rows) { fail Violation.short_handover }
  if not no_handover_is_in_a_rush(shift, rows) { fail Violation.handover_in_rush }
  if not nothing_is_taken_straight_back(shift, rows) { fail Violation.taken_straight_back }
  if not keeps_traffic_limits(shift, rows) { fail Violation.bad_merge }
  if not every_trainee_has_an_instructor(shift, rows) { fail Violation.bad_training }
  if not keeps_max_work(shift, rows) { fail Violation.overworked }
  if not keeps_max_times(shift, rows) { fail Violation.overstayed }
  Rotation { shift, rows }
}

spec fn keeps_every_rule(shift: Shift, rows: Rows) -> Bool {
  has_shape(shift, rows)
    and starts_with_the_log(shift, rows)
    and everyone_is_fit(shift, rows)
    and every_handover_is_whole(shift, rows)
    and no_handover_is_in_a_rush(shift, rows)
    and nothing_is_taken_straight_back(shift, rows)
    and merges_only_when_quiet(shift, rows)
    and every_trainee_has_an_instructor(shift, rows)
    and everyone_rests_in_time(shift, rows)
    and everyone_leaves_in_time(shift, rows)
}

// The periods from `now` on in which this position needs another person.
pub fn Rotation.gaps(self, position: Int) -> List<Span> {
  require 0 <= position < @shift.positions.size

  // No open minute is left out, and none is flagged in vain.
  claim every minute, row in @rows {
    result.any(gap => gap.has(minute))
      == (minute >= @shift.now()
        and @shift.positions[position].is_open(minute)
        and row[position].responsible is none)
  }

  claim every gap in result { 0 <= gap.start < gap.end <= @rows.size }

  times.marked_spans(List.filled_by(@rows.size, minute => {
    minute >= @shift.now()
      and @shift.positions[position].is_open(minute)
      and @rows[minute][position].responsible is none
  }))
}

pub fn Rotation.is_fully_covered(self) -> Bool {
  // No gap is hidden, and there's no false alarm.
  claim result == not @has_unstaffed_minute()

  for position in 0..@shift.positions.size {
    gap = @gaps(position).first() else continue

    // No gap is empty, so its first minute is unstaffed.
    prove gap.has(gap.start) and @rows[gap.start][position].responsible is none
    return false
  }

  true
}

// Whether some position is ever open with nobody in charge, from `now` on.
pub spec fn Rotation.has_unstaffed_minute(self) -> Bool {
  any minute, row in @rows {
    minute >= @shift.now() and any position, seat in row {
      seat.responsible is none
        and @shift.positions[position].open.any(span => span.start <= minute < span.end)
    }
  }
}

fn has_shape(shift: Shift, rows: Rows) -> Bool {
  rows.size == shift.length and rows.all(row => row.size == shift.positions.size)
}

fn starts_with_the_log(shift: Shift, rows: Rows) -> Bool {
  shift.now() <= rows.size and every minute, row in shift.log { rows[minute] == row }
}

// Only open positions are staffed, by people who are on duty and qualified.
fn everyone_is_fit(shift: Shift, rows: Rows) -> Bool {
  require has_shape(shift, rows)

  every minute, row in rows {
    minute < shift.now() or every position, seat in row {
      (shift.positions[position].is_open(minute) or seat == Seat {})
        and is_fit(shift, seat.responsible, position, minute)
        and is_fit(shift, seat.incoming, position, minute)
        and (seat.incoming is none or seat.incoming != seat.responsible)
        and seat.sat.is_empty()
    }
  }
}

fn is_fit(shift: Shift, occupant: Int?, position: Int, minute: Int) -> Bool {
  who = occupant else return true
  controller = shift.controllers.get(who) else return false
  controller.is_on_duty(minute) and controller.qualified.has(position)
}

// Whoever takes over a position that was already open has sat through the whole handover, with the
// person that they take it from. At the end of a gap, that's whoever fills the gap. A position
// was open if the log has someone in charge of it, whatever its hours are.
fn every_handover_is_whole(shift: Shift, rows: Rows) -> Bool {
  require has_shape(shift, rows)

  every minute in max(shift.now(), 1)..rows.size {
    every position, seat in rows[minute] {
      seat.responsible is none
        or seat.responsible == rows[minute - 1][position].responsible
        or not (shift.positions[position].is_open(minute - 1)
          or rows[minute - 1][position].responsible is not none)
        or (minute >= shift.limits.handover
          and every earlier in minute - shift.limits.handover..minute {
            rows[earlier][position].is_beside(seat.responsible)
              and rows[earlier][position].responsible == rows[minute - 1][position].responsible
          })
    }
  }
}

// Nobody is drafted to sit through a handover in one of that position's `no-relief` periods.
fn no_handover_is_in_a_rush(shift: Shift, rows: Rows) -> Bool {
  require has_shape(shift, rows)

  every minute, row in rows {
    minute < shift.now() or every position, seat in row {
      seat.incoming is none or not shift.positions[position].is_in_rush(minute)
    }
  }
}

// Nobody starts taking over a position in the minute that they stop being in charge of it.
fn nothing_is_taken_straight_back(shift: Shift, rows: Rows) -> Bool {
  require has_shape(shift, rows)

  every minute in max(shift.now(), 1)..rows.size {
    every position, seat in rows[minute] {
      seat.incoming is none or seat.incoming != rows[minute - 1][position].responsible
    }
  }
}

// Anyone at several positions, even just for a handover, is within one combination that's quiet.
spec fn merges_only_when_quiet(shift: Shift, rows: Rows) -> Bool {
  every minute, row in rows {
    minute < shift.now()
      or every who in 0..shift.controllers.size { merges_quietly(shift, row, who, minute) }
  }
}

spec fn merges_quietly(shift: Shift, row: [Seat], who: Int, minute: Int) -> Bool {
  row.count(seat => seat.has(who)) <= 1 or any combination in shift.combinations {
    shift.is_below_limit(combination, minute) and every position, seat in row {
      if is_seated_at(seat, who) { combination.positions.has(position) }
    }
  }
}

fn keeps_traffic_limits(shift: Shift, rows: Rows) -> Bool {
  claim result == merges_only_when_quiet(shift, rows)

  every minute, row in rows {
    minute < shift.now()
      or every who in 0..shift.controllers.size { keeps_traffic_limit(shift, row, who, minute) }
  }
}

fn keeps_traffic_limit(shift: Shift, row: [Seat], who: Int, minute: Int) -> Bool {
  claim result == merges_quietly(shift, row, who, minute)

  if row.count(seat => seat.has(who)) <= 1 { return true }
  for combination in shift.combinations {
    is_within = every position, seat in row {
      not seat.has(who) or combination.positions.has(position)
    }

    if is_within and shift.is_quiet(combination, minute) { return true }
  }

  false
}

// A trainee is on duty, at a position that they're learning, with an instructor for it in charge.
// Neither of them is anywhere else.
fn every_trainee_has_an_instructor(shift: Shift, rows: Rows) -> Bool {
  every minute, row in rows {
    minute < shift.now() or every position, seat in row {
      seat.trainee is not some(trainee)
        or (seat.responsible is some(instructor)
          and instructor != trainee
          and seat.incoming != trainee
          and shift.controllers.get(instructor) is some(teacher)
          and teacher.instructs.has(position)
          and shift.controllers.get(trainee) is some(learner)
          and learner.is_on_duty(minute)
          and learner.training.any(goal => goal.position == position)
          and row.count(other => other.has(trainee) or other.has(instructor)) == 1)
    }
  }
}

// Whether this person works in each minute.
pub fn minutes_worked(rows: Rows, who: Int) -> List<Bool> {
  claim result.size == rows.size

  // Both sides of a handover count, and so does training.
  claim every minute, row in rows {
    result[minute] == any seat in row {
      seat.responsible == who or seat.incoming == who or seat.trainee == who or seat.sat.has(who)
    }
  }

  rows.map(row => row.any(seat => seat.has(who)))
}

// Whether this person is at this position in each minute.
fn minutes_present(rows: Rows, who: Int, position: Int) -> List<Bool> {
  claim result.size == rows.size

  // Taking the position over counts, and so does training on it.
  claim every minute, row in rows {
    result[minute] == (row.get(position) is some(seat) and is_seated_at(seat, who))
  }

  rows.map(row => row.get(position) is some(seat) and seat.has(who))
}

spec fn everyone_rests_in_time(shift: Shift, rows: Rows) -> Bool {
  every who in 0..shift.controllers.size {
    fatigue.rests_in_time(
      minutes_worked(rows, who),
      shift.now(),
      shift.limits.max_work,
      shift.limits.min_break,
    )
  }
}

fn keeps_max_work(shift: Shift, rows: Rows) -> Bool {
  claim result == everyone_rests_in_time(shift, rows)

  every who in 0..shift.controllers.size {
    fatigue.keeps_max_work(
      minutes_worked(rows, who),
      shift.now(),
      shift.limits.max_work,
      shift.limits.min_break,
    )
  }
}

spec fn everyone_leaves_in_time(shift: Shift, rows: Rows) -> Bool {
  every who in 0..shift.controllers.size {
    every position, details in shift.positions {
      if details.max_time is some(max_time) {
        fatigue.leaves_in_time(
          minutes_worked(rows, who),
          minutes_present(rows, who, position),
          shift.now(),
          max_time,
          shift.limits.min_break,
        )
      }
    }
  }
}

fn keeps_max_times(shift: Shift, rows: Rows) -> Bool {
  claim result == everyone_leaves_in_time(shift, rows)

  every who in 0..shift.controllers.size {
    every position, details in shift.positions {
      details.max_time is not some(max_time)
        or fatigue.keeps_max_time(
          minutes_worked(rows, who),
          minutes_present(rows, who, position),
          shift.now(),
          max_time,
          shift.limits.min_break,
        )
    }
  }
}

// The rest of this file states the harms that the rules are there to prevent, in terms of the seats
// themselves, so a slip in a helper above can't hide one.

// The past isn't redrafted, so nobody is credited with a break that they didn't have.
pub proof fn the_log_is_fact(rotation: Rotation, minute: Int) {
  require 0 <= minute < rotation.shift.log.size
  claim rotation.rows.get(minute) == rotation.shift.log[minute]
}

// Nobody is in the tower's seats for longer than the limit at a stretch, in any mix of roles,
// unless it's all in the log.
pub proof fn nobody_works_straight_through(rotation: Rotation, who: Int, start: Int) {
  require 0 <= who < rotation.shift.controllers.size
  require 0 <= start
    and rotation.shift.now() <= start + rotation.shift.limits.max_work < rotation.rows.size
  claim any minute in start..start + rotation.shift.limits.max_work + 1 {
    every seat in rotation.rows[minute] {
      seat.responsible != who
        and seat.incoming != who
        and seat.trainee != who
        and not seat.sat.has(who)
    }
  }

  // Either they're free at one end, or there's a break between.
  last = start + rotation.shift.limits.max_work
  if rotation.rows[start].any(seat => is_seated_at(seat, who))
      and rotation.rows[last].any(seat => is_seated_at(seat, who)) {
    a_pause_is_no_break(rotation, who, start, last)
  }
}

// Someone who is in a seat at two minutes that are too far apart was in none for a full break
// between them, unless both are in the log.
pub proof fn a_pause_is_no_break(rotation: Rotation, who: Int, first: Int, last: Int) {
  require 0 <= who < rotation.shift.controllers.size
  require 0 <= first and first + rotation.shift.limits.max_work <= last < rotation.rows.size
  require last >= rotation.shift.now()
  require any seat in rotation.rows[first] { is_seated_at(seat, who) }
  require any seat in rotation.rows[last] { is_seated_at(seat, who) }
  claim has_full_break(rotation, who, first, last)

  break_is_out_of_the_seats(rotation, who, first, last)
}

// Someone who is in one position's seats for more minutes of a period than its limit allows, in any
// mix of roles and visits, was in no seat at all for a full break within that period.
// That's unless all those minutes are in the log.
pub proof fn nobody_overstays(rotation: Rotation, who: Int, position: Int, from: Int, to: Int) {
  require 0 <= who < rotation.shift.controllers.size
  require 0 <= position < rotation.shift.positions.size and 0 <= from <= to <= rotation.rows.size
  require rotation.shift.positions[position].max_time is some(max_time)
    and rotation.rows[from..to].count(row => {
      row.get(position) is some(seat) and is_seated_at(seat, who)
    }) > max_time

  require from >= rotation.shift.now()
    or any minute in rotation.shift.now()..to { is_seated_at(rotation.rows[minute][position], who) }

  claim has_full_break(rotation, who, from, to)

  // Shorten the period until it ends with a minute at the position.
  if is_seated_at(rotation.rows[to - 1][position], who) {
    break_is_out_of_the_seats(rotation, who, from, to)
  } else {
    nobody_overstays(rotation, who, position, from, to - 1)
  }
}

proof fn break_is_out_of_the_seats(rotation: Rotation, who: Int, from: Int, to: Int) {
  require 0 <= from <= to <= rotation.rows.size
  require fatigue.has_break(
    minutes_worked(rotation.rows, who),
    from,
    to,
    rotation.shift.limits.min_break,
  )
  claim has_full_break(rotation, who, from, to)
}

spec fn is_seated_at(seat: Seat, who: Int) -> Bool {
  seat.responsible == who or seat.incoming == who or seat.trainee == who or seat.sat.has(who)
}

// Whether the minutes in `from..to` include enough in a row with this person in no seat.
spec fn has_full_break(rotation: Rotation, who: Int, from: Int, to: Int) -> Bool {
  any end in from + rotation.shift.limits.min_break..to + 1 {
    is_away(rotation.rows, who, end - rotation.shift.limits.min_break, end)
  }
}

spec fn is_away(rows: Rows, who: Int, from: Int, to: Int) -> Bool {
  every minute in from..to {
    rows.get(minute) is some(row) and every seat in row { not is_seated_at(seat, who) }
  }
}

// Traffic is never in the hands of someone who has gone home or isn't qualified, even if there's a
// trainee at the position.
pub proof fn whoever_is_in_charge_can_be(rotation: Rotation, minute: Int, position: Int) {
  require rotation.shift.now() <= minute < rotation.rows.size
    and 0 <= position < rotation.shift.positions.size
  claim match rotation.rows[minute][position].responsible {
    some(who) => rotation.shift.controllers[who].qualified.has(position)
      and rotation.shift.controllers[who].duty.any(span => span.start <= minute < span.end)
    none => rotation.rows[minute][position].trainee is none
  }
}

// Whoever is taking a position over is as fit for it as whoever is in charge, and is someone else.
pub proof fn whoever_is_taking_over_can_be(rotation: Rotation, minute: Int, position: Int) {
  require rotation.shift.now() <= minute < rotation.rows.size
    and 0 <= position < rotation.shift.positions.size
  claim if rotation.rows[minute][position].incoming is some(who) {
    rotation.shift.controllers[who].qualified.has(position)
      and rotation.shift.controllers[who].duty.any(span => span.start <= minute < span.end)
      and rotation.rows[minute][position].responsible != who
  }
}

// Nobody has two positions unless one line of the supervisor's allows both, and no position of that
// line is open with its traffic unknown or, by itself, at the limit.
pub proof fn nobody_has_two_busy_positions(
  rotation: Rotation,
  who: Int,
  minute: Int,
  one: Int,
  other: Int,
) {
  require 0 <= who < rotation.shift.controllers.size
    and rotation.shift.now() <= minute < rotation.rows.size
  require 0 <= one < other < rotation.rows[minute].size
  require is_seated_at(rotation.rows[minute][one], who)
  require is_seated_at(rotation.rows[minute][other], who)
  claim any combination in rotation.shift.combinations {
    combination.positions.has(one)
      and combination.positions.has(other)
      and has_no_busy_position(rotation.shift, combination, minute)
  }

  row = rotation.rows[minute]
  prove row[..other].count(seat => seat.has(who)) >= 1
    and row[other..].count(seat => seat.has(who)) >= 1
}

spec fn has_no_busy_position(shift: Shift, combination: Combination, minute: Int) -> Bool {
  every member in combination.positions {
    shift.positions.get(member) is some(position)
      and (position.open.all(span => minute < span.start or span.end <= minute)
        or position.traffic.any(entry => {
          entry.span.start <= minute < entry.span.end and entry.movements < combination.limit
        }))
  }
}

// A trainee is never left alone, or with an instructor whose attention is on another position.
pub proof fn no_trainee_is_left_alone(rotation: Rotation, minute: Int, position: Int, other: Int) {
  require rotation.shift.now() <= minute < rotation.rows.size
  require 0 <= position < rotation.rows[minute].size and 0 <= other < rotation.rows[minute].size
  claim if rotation.rows[minute][position].trainee is some(trainee) {
    rotation.rows[minute][position].responsible is some(instructor)
      and instructor != trainee
      and rotation.shift.controllers[instructor].instructs.has(position)
      and (other == position
        or not (is_seated_at(rotation.rows[minute][other], instructor)
          or is_seated_at(rotation.rows[minute][other], trainee)))
  }
}

// When a position passes from one person to another, both were there for the whole handover, so
// it's work for both. Where the giver is whoever fills a gap, the whole handover is in that gap.
pub proof fn both_sit_through_a_handover(rotation: Rotation, minute: Int, position: Int, ago: Int) {
  require max(rotation.shift.now(), 1) <= minute < rotation.rows.size
  require 0 <= position < rotation.shift.positions.size
  require 1 <= ago <= rotation.shift.limits.handover
  claim if (rotation.shift.positions[position].is_open(minute - 1)
        or rotation.rows[minute - 1][position].responsible is not none)
      and rotation.rows[minute][position].responsible is some(taker)
      and rotation.rows[minute - 1][position].responsible != taker {
    ago <= minute
      and rotation.rows[minute - ago][position].responsible
        == rotation.rows[minute - 1][position].responsible
      and (rotation.rows[minute - ago][position].incoming == taker
        or (minute - ago < rotation.shift.now()
          and rotation.rows[minute - ago][position].sat.has(taker)))
  }

  if ago > 1 {
    both_sit_through_a_handover(rotation, minute, position, ago - 1)
  }
}

// Whoever stops being in charge of a position is then away from it, so no relief can give it to one
// person while the other "keeps" it. The shift file lets nobody train where they're qualified.
pub proof fn whoever_gives_up_a_position_leaves_it(rotation: Rotation, minute: Int, position: Int) {
  require max(rotation.shift.now(), 1) <= minute < rotation.rows.size
  require 0 <= position < rotation.shift.positions.size
  claim if rotation.rows[minute - 1][position].responsible is some(giver)
      and rotation.rows[minute][position].responsible != giver
      and rotation.shift.controllers.get(giver) is some(person)
      and person.training.all(goal => goal.position != position) {
    not is_seated_at(rotation.rows[minute][position], giver)
  }
}

// Nobody has to give a briefing in a rush: only a trainee is ever beside whoever is in charge.
pub proof fn nobody_is_briefed_in_a_rush(
  rotation: Rotation,
  position: Int,
  rush: Span,
  minute: Int,
) {
  require 0 <= position < rotation.shift.positions.size
  require rotation.shift.positions[position].rushes.has(rush) and rush.start <= minute < rush.end
  require rotation.shift.now() <= minute < rotation.rows.size
  claim rotation.rows[minute][position].incoming is none
    and rotation.rows[minute][position].sat.is_empty()
}

// Nobody is dropped into a rush that's under way, however many periods it's made of. While the
// position stays open, whoever is in charge in it, or just after it, has been there all along.
pub proof fn nobody_joins_a_rush(rotation: Rotation, position: Int, from: Int, to: Int) {
  require 0 <= position < rotation.shift.positions.size
  require rotation.shift.now() <= from <= to < rotation.rows.size
  require every minute in from..to {
    rotation.shift.positions[position].is_open(minute)
      and rotation.shift.positions[position].rushes.any(rush => rush.start <= minute < rush.end)
  }

  claim if rotation.rows[to][position].responsible is some(who) {
    rotation.rows[from][position].responsible == who
  }

  if from < to {
    both_sit_through_a_handover(rotation, to, position, 1)
    nobody_joins_a_rush(rotation, position, from, to - 1)
  }
}
