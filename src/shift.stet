// What the supervisor knows about a shift. Every minute here counts from the start of the shift,
// and positions and controllers are named by their places in the shift's lists.
import ./times { Span }

pub type Length = Int where 1 <= it <= u32.max_value()  // in minutes

pub data Shift {
  starts_at: Int,  // in minutes after midnight
  length: Int,
  limits: Limits,
  positions: List<Position>,
  controllers: List<Controller>,
}

pub data Limits {
  max_work: Length,  // the longest time from the end of one full break to the start of the next
  min_break: Length,
  handover: Length,
}

pub data Position {
  name: Text,
  open: List<Span>,
  max_time: Length? = none,  // the most minutes that one person may spend here between full breaks
}

pub data Controller { name: Text, duty: List<Span>, qualified: List<Int> }

pub fn Position.is_open(self, minute: Int) -> Bool { @open.any(span => span.has(minute)) }
pub fn Controller.is_on_duty(self, minute: Int) -> Bool { @duty.any(span => span.has(minute)) }

pub fn Shift.is_round_time(self, minute: Int) -> Bool { (@starts_at + minute) % 5 == 0 }

pub fn Shift.format_time(self, minute: Int) -> Text { times.format_time(@starts_at + minute) }

pub fn Shift.format_span(self, span: Span) -> Text {
  "{@format_time(span.start)}-{@format_time(span.end)}"
}
