// What the supervisor knows about a shift. Every minute here counts from the start of the shift,
// or of its log if that's earlier. Positions and controllers are named by their places in the
// shift's lists.
import ./rotation { Rows }
import ./times { Span }

pub type Length = Int where 1 <= it <= u32.max_value()  // in minutes

pub data Shift {
  starts_at: Int,  // the time of minute 0, in minutes after midnight
  lead_in: Int,    // the minutes of log before the shift itself starts
  length: Int,     // including the lead-in
  limits: Limits,
  positions: List<Position>,
  controllers: List<Controller>,
  combinations: List<Combination>,
  log: Rows,  // who was where in each minute before the draft starts
}

// Someone who could be in charge of a position from the minute `takeover`.
pub data Handover { who: Int, position: Int, takeover: Int }

// The first minute to draft.
pub fn Shift.now(self) -> Int { @log.size }

pub fn Shift.own_length(self) -> Int { @length - @lead_in }

// Who is logged in charge of this position up to `now`.
pub fn Shift.last_in_charge(self, position: Int) -> Int? { (try @log.last())[position].responsible }

// Since when that person has been in charge, or since when nobody has.
pub fn Shift.stint_start(self, position: Int) -> Int {
  holder = @last_in_charge(position)
  before = @log.find_last_where(row => row[position].responsible != holder) else return 0
  before + 1
}

// Whether this position was already open before this minute, so that taking it needs a handover. It
// was if the log has someone in charge up to then, whatever its hours are.
pub fn Shift.was_open(self, position: Int, minute: Int) -> Bool {
  @positions[position].is_open(minute - 1)
    or (@log.get(minute - 1) is some(row) and row[position].responsible is not none)
}

pub data Limits {
  max_work: Length,  // the longest time from the end of one full break to the start of the next
  min_break: Length,
  handover: Length,
}

pub data Position {
  name: Text,
  open: List<Span>,
  max_time: Length? = none,  // the most minutes that one person may spend here between full breaks
  traffic: List<Traffic> = [],
  rushes: List<Span> = [],  // its `no-relief` periods, which may touch or overlap
}

pub data Traffic { span: Span, movements: u32 }  // movements an hour

// One person may work any of these positions together while the traffic of them all is below the
// limit.
pub data Combination { positions: List<Int>, limit: u32 }

pub data Controller {
  name: Text,
  duty: List<Span>,
  qualified: List<Int>,
  instructs: List<Int> = [],
  practice: List<Goal> = [],  // where they're qualified
  training: List<Goal> = [],  // where they aren't yet
}

// Time that someone should get at a position, if cover allows.
pub data Goal { position: Int, minutes: Length }

// The handovers that the log has under way, with those that would end soonest first. Only minutes
// with the same person in charge count, or with nobody. Any that would need a drafted minute in a
// rush is left out.
pub fn Shift.handovers_under_way(self) -> List<Handover> {
  var handovers = List<Handover>()
  seats = @log.last() else return handovers
  for position, seat in seats {
    if not @was_open(position, @now()) { continue }
    for who in seat.sat.sorted() {
      if not @controllers[who].qualified.has(position) { continue }
      last_away = @log.find_last_where(row => not row[position].sat.has(who)) else -1
      start = max(last_away + 1, @stint_start(position))
      takeover = max(start + @limits.handover, @now())
      if @positions[position].has_rush_in(Span { start: @now(), end: takeover }) { continue }
      handovers.push(Handover { who, position, takeover })
    }
  }

  handovers.sorted_by(handover => handover.takeover)
}

pub fn Position.is_open(self, minute: Int) -> Bool { @open.any(span => span.has(minute)) }
pub fn Position.is_in_rush(self, minute: Int) -> Bool { @rushes.any(span => span.has(minute)) }
pub fn Controller.is_on_duty(self, minute: Int) -> Bool { @duty.any(span => span.has(minute)) }

pub fn Position.has_rush_in(self, minutes: Span) -> Bool {
  minutes.length() > 0 and @rushes.any(rush => rush.overlaps(minutes))
}

// An open position with no forecast has unknown traffic, which isn't the same as no traffic.
pub fn Position.traffic_at(self, minute: Int) -> u32? {
  claim if @traffic.any(entry => entry.span.has(minute)) {
    @traffic.any(entry => entry.span.has(minute) and result == entry.movements)
  } else if @is_open(minute) {
    result is none
  } else {
    result == 0
  }

  if @traffic.first_where(entry => entry.span.has(minute)) is some(entry) { return entry.movements }
  if @is_open(minute) { none } else { 0 }
}

// The traffic of every position in the combination is known, and it adds up to less than the limit.
pub spec fn Shift.is_below_limit(self, combination: Combination, minute: Int) -> Bool {
  combination.positions.all(member => @positions.get(member)?.traffic_at(minute) is not none)
    and combination.positions.sum(member => Int(@positions.get(member)?.traffic_at(minute) else 0))
      < combination.limit
}

pub fn Shift.is_quiet(self, combination: Combination, minute: Int) -> Bool {
  require combination.positions.all(member => 0 <= member < @positions.size)
  claim result == @is_below_limit(combination, minute)

  // Missing figures never pass for quiet, and nor does one busy position beside idle ones.
  claim if result {
    every member in combination.positions {
      not @positions[member].is_open(minute) or @positions[member].traffic.any(entry => {
        entry.span.has(minute) and entry.movements < combination.limit
      })
    }
  }

  var total = 0
  for member in combination.positions {
    total += @positions[member].traffic_at(minute) else return false
  }

  total < combination.limit
}

pub fn Shift.is_round_time(self, minute: Int) -> Bool { (@starts_at + minute) % 5 == 0 }

pub fn Shift.format_time(self, minute: Int) -> Text { times.format_time(@starts_at + minute) }

pub fn Shift.format_span(self, span: Span) -> Text {
  "{@format_time(span.start)}-{@format_time(span.end)}"
}

pub fn Shift.desk_name(self, positions: [Int]) -> Text {
  positions.map(position => @positions[position].name).join("+")
}
