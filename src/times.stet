// Times of day and lengths of time, as a supervisor writes and reads them.

pub const minutes_per_day = 24 * 60

// The minutes from `start` up to, but not including, `end`.
pub data Span { start: Int, end: Int }

pub fn Span.length(self) -> Int { @end - @start }
pub fn Span.has(self, minute: Int) -> Bool { @start <= minute < @end }
pub fn Span.overlaps(self, other: Span) -> Bool { @start < other.end and other.start < @end }

pub fn Span.delay(edit self, minutes: Int) {
  self = Span { start: @start + minutes, end: @end + minutes }
}

// Reads a time such as 06:30 as minutes after midnight. 24:00 is the same as 00:00.
pub fn parse_time(text: Str) -> Int? {
  (hour_digits, some(minute_digits)) = text.cut(':') else return none
  if hour_digits.size > 2 or minute_digits.size != 2 { return none }
  hours = try u8.of(try hour_digits.parse_digits(10))
  minutes = try u8.of(try minute_digits.parse_digits(10))
  total = Int(hours) * 60 + minutes
  if minutes >= 60 or total > minutes_per_day { return none }
  total % minutes_per_day
}

// The minutes since the clock last showed `time`, from 1 to a whole day.
pub fn minutes_since(time: Int, now: Int) -> Int { (now - time - 1).floor_mod(minutes_per_day) + 1 }

// Reads a period such as 06:00-14:00 as minutes after midnight. An end that isn't later than the
// start is on the next day.
pub fn parse_period(text: Str) -> Span? {
  (first, some(second)) = text.cut('-') else return none
  start = try parse_time(first)
  end = try parse_time(second)
  Span { start, end: if end > start { end } else { end + minutes_per_day } }
}

// Reads a length such as 90m, 2h or 1h30m as minutes. A bare number could mean either unit, so it's
// refused.
pub fn parse_length(text: Str) -> u32? {
  (hour_digits, minute_part) = match text.cut('h') {
    (before, some(after)) => (before, if after.is_empty() { "0m" } else { after })
    (_, none) => ("0", text)
  }

  hours = try u32.of(try hour_digits.parse_digits(10))
  minute_digits = try minute_part.strip_suffix("m")
  minutes = try u32.of(try minute_digits.parse_digits(10))
  u32.of(Int(hours) * 60 + minutes)
}

pub fn format_time(minutes_after_midnight: Int) -> Text {
  minute = minutes_after_midnight % minutes_per_day
  "{(minute / 60).zero_pad(2)}:{(minute % 60).zero_pad(2)}"
}

pub fn format_length(minutes: Int) -> Text {
  if minutes < 60 { return "{minutes}m" }
  if minutes % 60 == 0 { "{minutes / 60}h" } else { "{minutes / 60}h{(minutes % 60).zero_pad(2)}m" }
}

// Joins the minutes that are marked into periods.
pub fn marked_spans(is_marked: [Bool]) -> List<Span> {
  claim every minute: Int {
    result.any(span => span.has(minute)) == (is_marked.get(minute) == true)
  }

  claim every span in result { 0 <= span.start < span.end <= is_marked.size }

  // The periods are in order, and none is split in two.
  claim every at in 1..result.size { result[at - 1].end < result[at].start }

  var spans = List<Span>(), start = 0
  for minute in 0..is_marked.size {
    invariant 0 <= start <= minute and every open in start..minute { is_marked[open] }
    invariant every span in spans { 0 <= span.start < span.end < start }
    invariant every done: Int {
      spans.any(span => span.has(done)) == (done < start and is_marked.get(done) == true)
    }

    if is_marked[minute] { continue }
    if start < minute { spans.push(Span { start, end: minute }) }
    start = minute + 1
  }

  if start < is_marked.size { spans.push(Span { start, end: is_marked.size }) }
  spans
}
