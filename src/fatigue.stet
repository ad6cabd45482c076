// The time limits, for one person. Each list has an item for every minute of the log and the draft.
// The draft starts at `now`. Earlier work counts toward a limit, but may itself have passed one.

// Any two minutes of work that are too far apart have a full break between them, if the later one
// is drafted.
pub spec fn rests_in_time(worked: [Bool], now: Int, max_work: Int, min_break: Int) -> Bool {
  every last in now..worked.size { is_rested_at(worked, last, max_work, min_break) }
}

spec fn is_rested_at(worked: [Bool], last: Int, max_work: Int, min_break: Int) -> Bool {
  every first in 0..last - max_work + 1 {
    if worked.get(first) == true and worked.get(last) == true {
      has_break(worked, first, last, min_break)
    }
  }
}

// Any period with too many minutes at the position includes a full break, if it ends with a drafted
// minute there.
pub spec fn leaves_in_time(
  worked: [Bool],
  present: [Bool],
  now: Int,
  max_time: Int,
  min_break: Int,
) -> Bool {
  every to in now + 1..present.size + 1 {
    every from in 0..to {
      if present[to - 1] and present[from..to].count(it => it) > max_time {
        has_break(worked, from, to, min_break)
      }
    }
  }
}

// Whether the minutes in `from..to` include a full break.
pub spec fn has_break(worked: [Bool], from: Int, to: Int, min_break: Int) -> Bool {
  any end in from + min_break..to + 1 { is_idle(worked, end - min_break, end) }
}

pub spec fn is_idle(worked: [Bool], from: Int, to: Int) -> Bool {
  every minute in from..to { worked.get(minute) != true }
}

// Whether this minute lies between two minutes of work with no room for a full break between them.
pub spec fn is_in_short_rest(worked: [Bool], minute: Int, min_break: Int) -> Bool {
  worked.get(minute) == false and any last in 0..minute {
    any next in minute + 1..worked.size {
      worked[last] and worked[next] and next - (last + 1) < min_break
    }
  }
}

// Someone who rests in time stays within the limit even if their short rests count as work.
pub proof fn short_rests_fit_in_limit(
  worked: [Bool],
  now: Int,
  from: Int,
  max_work: Int,
  min_break: Int,
) {
  require max_work > 0 and min_break > 0 and rests_in_time(worked, now, max_work, min_break)
  require 0 <= now <= from and from + max_work < worked.size
  claim any minute in from..from + max_work + 1 {
    not worked[minute] and not is_in_short_rest(worked, minute, min_break)
  }
}

pub fn keeps_max_work(worked: [Bool], now: Int, max_work: Int, min_break: Int) -> Bool {
  require now >= 0 and max_work > 0 and min_break > 0
  claim result == rests_in_time(worked, now, max_work, min_break)

  var idle = 0, first_since_break: Int? = none

  // The end of the latest full break. The time before the shift counts as one.
  spec var break_end = 0
  for minute, is_working in worked {
    invariant 0 <= idle <= minute and is_idle(worked, minute - idle, minute)
    invariant 0 <= break_end <= minute and is_idle(worked, break_end - min_break, break_end)
    invariant is_idle(worked, break_end, first_since_break else minute)
    invariant idle == minute or worked[minute - idle - 1]
    invariant if first_since_break is some(since) {
      0 <= since < minute and worked[since] and not has_break(worked, since, minute, min_break)
    }

    if is_working {
      first = first_since_break else minute
      if minute >= now and minute - first >= max_work { return false }
      first_since_break = first
      idle = 0
    } else {
      idle += 1
      if idle >= min_break {
        first_since_break = none
        spec break_end = minute + 1
      }
    }
  }

  true
}

pub fn keeps_max_time(
  worked: [Bool],
  present: [Bool],
  now: Int,
  max_time: Int,
  min_break: Int,
) -> Bool {
  require now >= 0 and max_time > 0 and min_break > 0 and worked.size == present.size
  require every minute in 0..worked.size {
    if present[minute] { worked[minute] }
  }

  claim result == leaves_in_time(worked, present, now, max_time, min_break)

  var idle = 0, total = 0
  spec var break_end = 0
  for minute, is_working in worked {
    invariant 0 <= idle <= minute and is_idle(worked, minute - idle, minute)
    invariant 0 <= break_end <= minute and is_idle(worked, break_end - min_break, break_end)
    invariant idle == minute or worked[minute - idle - 1]
    invariant total == present[break_end..minute].count(it => it)
    invariant not has_break(worked, break_end, minute, min_break)

    // A period that starts too late to hold the latest break has no more than the total.
    invariant every from in max(break_end - min_break, 0)..minute + 1 {
      present[from..minute].count(it => it) <= total
    }

    if present[minute] { total += 1 }
    if minute >= now and present[minute] and total > max_time { return false }
    idle = if is_working { 0 } else { idle + 1 }
    if idle >= min_break {
      total = 0
      spec break_end = minute + 1
    }
  }

  true
}
