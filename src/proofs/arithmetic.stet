// Why a packed sum, once it's corrected by whole gaps, lands where counting frames would.

part of rate

// Whether `to` is some frames after `from`, if no label were skipped. That's under a minute either
// way.
spec fn is_shifted(from: u64, frames: Int, to: u64, per_second: Int) -> Bool {
  minutes = minutes_crossed(from, frames, per_second)
  digits.is_time(to, per_second)
    and into_minute(to, per_second)
      == into_minute(from, per_second)
        + frames
        - (if minutes > 0 { 60 * per_second } else if minutes < 0 { -60 * per_second } else { 0 })
    and minute_of_day(to) == (minute_of_day(from) + minutes + 1440) % 1440
}

spec fn minutes_crossed(from: u64, frames: Int, per_second: Int) -> Int {
  offset = into_minute(from, per_second) + frames
  if offset < 0 { -1 } else if offset < 60 * per_second { 0 } else { 1 }
}

spec fn is_length_of(length: Length, frames: Int, per_second: Int) -> Bool {
  length.per_second() == per_second and is_shifted(0, frames, length.digits(), per_second)
}

spec fn lists_corrections(table: Corrections, skipped: Int, per_second: Int, most: Int) -> Bool {
  every at in 0..table.size {
    gaps = at - max_correction
    if -most <= gaps <= most { is_shifted(0, gaps * skipped, table[at], per_second) }
  }
}

spec fn Rate.can_move(self, label: Label, gaps: Int) -> Bool {
  digits.frames(label.word) < @rule.per_second and -max_correction <= gaps <= max_correction
}

// This is `leads_to`, for a move of less than a day.
spec fn Rate.is_moved(self, from: Label, frames: Int, to: Label) -> Bool {
  error = @rule.number(to.word) - @rule.number(from.word) - frames
  @rule.has(to.word)
    and is_numbered(@rule, to.word)
    and to.has_flags_of(from)
    and (error == 0 or error == @day or error == -@day)
}

spec fn is_numbered(rule: Numbering, word: u64) -> Bool {
  not rule.has(word) or 0 <= rule.number(word) < rule.per_day()
}

spec fn missing_gaps(rule: Numbering, a: u64, b: u64, sum: u64) -> Int {
  opaque
  has_carried = digits.within_hour(sum) < digits.within_hour(a)
  minutes_among(rule.minutes, digits.minutes(sum) + 1)
    - minutes_among(rule.minutes, digits.minutes(a) + 1)
    - minutes_among(rule.minutes, digits.minutes(b) + 1)
    + (if has_carried { minutes_among(rule.minutes, 60) } else { 0 })
}

proof fn gaps_are_short(gaps: Int, skipped: Int) {
  require -max_correction <= gaps <= max_correction, skipped >= 0
  claim if gaps > 0 {
    skipped <= gaps * skipped <= max_correction * skipped
  } else {
    -max_correction * skipped <= gaps * skipped <= 0
  }
}

proof fn gap_fills_frames(time: Digits, gap: Gap, skipped: Int) {
  require digits.is_decimal(time), digits.frames(time) == 0, digits.spells(gap, 0, 0, 0, skipped)
  claim digits.is_in_second_of(time | gap, time, skipped) by bits
}

proof fn sum_in_minutes(a: u64, b: u64, sum: u64, per_second: Int) {
  require digits.is_time(a, per_second), digits.is_time(b, per_second)
  require digits.is_sum(a, b, sum, per_second, 24)

  spec offset = into_minute(a, per_second) + into_minute(b, per_second)
  spec minute = minute_of_day(a) + minute_of_day(b) + Int(offset >= 60 * per_second)
  claim digits.is_time(sum, per_second)
  claim into_minute(sum, per_second) == digits.wrapped(offset, 60 * per_second)
  claim minute_of_day(sum) == digits.wrapped(minute, 1440)
}

proof fn tick_in_second(rule: Numbering, from: u64, frames: Int, to: u64) {
  require digits.is_in_second_of(to, from, digits.frames(from) + frames), rule.has(to)
  claim rule.number(to) == rule.number(from) + frames, is_numbered(rule, to)

  numbering.number_is_in_day(rule, to)
}

// The frame numbers that are lost on the way into a word's minute: its gap, and at midnight a day.
spec fn lost_before(rule: Numbering, word: u64) -> Int {
  rule.skipped_in(digits.minutes(word)) + if minute_of_day(word) == 0 { rule.per_day() } else { 0 }
}

spec fn is_counted(rule: Numbering, from: u64, frames: Int, to: u64) -> Bool {
  minutes = minutes_crossed(from, frames, rule.per_second)
  lost = if minutes > 0 {
    lost_before(rule, to)
  } else if minutes < 0 {
    -lost_before(rule, from)
  } else {
    0
  }

  rule.number(to) == rule.number(from) + frames - lost
    and is_numbered(rule, from)
    and is_numbered(rule, to)
}

proof fn next_minute_is_counted(rule: Numbering, from: u64, to: u64) {
  require digits.is_time(from, rule.per_second), digits.is_time(to, rule.per_second)
  require minute_of_day(to) == (minute_of_day(from) + 1) % 1440

  spec frames =
    60 * rule.per_second + into_minute(to, rule.per_second) - into_minute(from, rule.per_second)
  claim rule.number(to) == rule.number(from) + frames - lost_before(rule, to)

  (hours, minutes) = (digits.hours(from), digits.minutes(from))
  numbering.minute_is_counted(rule, minutes)
}

proof fn shift_is_counted(rule: Numbering, from: u64, frames: Int, to: u64) {
  require digits.is_time(from, rule.per_second), is_shifted(from, frames, to, rule.per_second)
  claim is_counted(rule, from, frames, to)

  minutes = minutes_crossed(from, frames, rule.per_second)
  if rule.has(from) { numbering.number_is_in_day(rule, from) }
  if rule.has(to) { numbering.number_is_in_day(rule, to) }
  if minutes > 0 { next_minute_is_counted(rule, from, to) }
  if minutes < 0 { next_minute_is_counted(rule, to, from) }
}

proof fn short_sum_is_counted(rule: Numbering, from: u64, length: u64, frames: Int, to: u64) {
  require digits.is_time(from, rule.per_second),
    digits.is_sum(from, length, to, rule.per_second, 24)
  require is_shifted(0, frames, length, rule.per_second), frames < 60 * rule.per_second
  claim is_shifted(from, frames, to, rule.per_second), is_counted(rule, from, frames, to)

  digits.zero_is_midnight()
  shift_is_counted(rule, from, frames, to)
}

proof fn tick_back_is_counted(rule: Numbering, from: u64, one_frame: u64, to: u64) {
  require digits.is_time(to, rule.per_second),
    digits.is_sum(to, one_frame, from, rule.per_second, 24)
  require is_shifted(0, 1, one_frame, rule.per_second)
  claim is_shifted(from, -1, to, rule.per_second), is_counted(rule, from, -1, to)

  short_sum_is_counted(rule, to, one_frame, 1, from)
}

proof fn minutes_are_few(set: u64, from: Int, to: Int) {
  require 0 <= from <= to
  decreases to - from
  claim 0 <= minutes_among(set, to) - minutes_among(set, from) <= to - from

  if from < to { minutes_are_few(set, from, to - 1) }
}

// A packed sum is short by a whole number of gaps, and by no more than `max_correction` of them.
proof fn sum_is_counted(rule: Numbering, a: u64, b: u64, sum: u64) {
  require digits.is_time(a, rule.per_second), digits.is_time(b, rule.per_second)
  require digits.is_sum(a, b, sum, rule.per_second, 24)

  spec gaps = missing_gaps(rule, a, b, sum)
  spec lost = rule.number(a) + rule.number(b) - rule.number(sum) - gaps * rule.skipped
  claim lost == 0 or lost == rule.per_day()
  claim -max_correction <= gaps <= max_correction, rule.minutes != 0 or gaps == 0
  claim is_numbered(rule, a), is_numbered(rule, b), is_numbered(rule, sum)

  if rule.has(a) { numbering.number_is_in_day(rule, a) }
  if rule.has(b) { numbering.number_is_in_day(rule, b) }
  if rule.has(sum) { numbering.number_is_in_day(rule, sum) }
  correction_is_small(rule, a, b, sum)
  correction_is_exact(rule, a, b, sum)
}

proof fn correction_is_small(rule: Numbering, a: u64, b: u64, sum: u64) {
  require digits.is_time(a, rule.per_second), digits.is_time(b, rule.per_second)
  require digits.is_sum(a, b, sum, rule.per_second, 24)

  spec gaps = missing_gaps(rule, a, b, sum)
  claim -max_correction <= gaps <= max_correction, rule.minutes != 0 or gaps == 0

  (set, in_a, in_b, in_sum) =
    (rule.minutes, digits.minutes(a) + 1, digits.minutes(b) + 1, digits.minutes(sum) + 1)
  carry_is_seen(a, b, sum, rule.per_second)
  if digits.within_hour(sum) < digits.within_hour(a) {
    minutes_are_few(set, in_sum, in_a)
    minutes_are_few(set, in_a, 60)
    minutes_are_few(set, in_b, 60)
  } else {
    minutes_are_few(set, in_a, in_sum)
    minutes_are_few(set, in_b, in_sum)
  }
}

// The minutes have carried just if a sum is earlier in its hour than its first term.
proof fn carry_is_seen(a: u64, b: u64, sum: u64, per_second: Int) {
  require digits.is_time(a, per_second), digits.is_time(b, per_second)
  require digits.is_sum(a, b, sum, per_second, 24)

  spec carry = Int(digits.within_hour(sum) < digits.within_hour(a))
  claim 0 <= digits.minutes(sum) + 60 * carry - digits.minutes(a) - digits.minutes(b) <= 1
  claim digits.hours(sum) == digits.wrapped(digits.hours(a) + digits.hours(b) + carry, 24)

  digits.order_is_kept(sum, a)
}

proof fn number_by_gaps(rule: Numbering, word: u64) {
  require digits.is_time(word, rule.per_second)

  spec minute = digits.minutes(word)
  claim rule.number(word)
    == digits.hours(word) * rule.per_hour()
      + 60 * minute * rule.per_second
      + into_minute(word, rule.per_second)
      - minutes_among(rule.minutes, minute + 1) * rule.skipped

  numbering.minute_is_counted(rule, minute)
}

proof fn correction_is_exact(rule: Numbering, a: u64, b: u64, sum: u64) {
  require digits.is_time(a, rule.per_second), digits.is_time(b, rule.per_second)
  require digits.is_sum(a, b, sum, rule.per_second, 24)

  spec lost = rule.number(a)
    + rule.number(b)
    - rule.number(sum)
    - missing_gaps(rule, a, b, sum) * rule.skipped
  claim lost == 0 or lost == rule.per_day()

  has_carried = digits.within_hour(sum) < digits.within_hour(a)
  carry_is_seen(a, b, sum, rule.per_second)
  hours = digits.hours(a) + digits.hours(b) - digits.hours(sum)
  minutes = digits.minutes(a) + digits.minutes(b) - digits.minutes(sum)
  frames = into_minute(a, rule.per_second)
    + into_minute(b, rule.per_second)
    - into_minute(sum, rule.per_second)
  prove 60 * minutes * rule.per_second + frames
    == if has_carried { 3600 * rule.per_second } else { 0 }

  prove lost == hours * rule.per_hour() + (if has_carried { rule.per_hour() } else { 0 }) by {
    number_by_gaps(rule, a)
    number_by_gaps(rule, b)
    number_by_gaps(rule, sum)
    prove rule.per_hour() == 3600 * rule.per_second - minutes_among(rule.minutes, 60) * rule.skipped
  }
}
