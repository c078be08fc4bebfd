// Which labels a rate has, and how it numbers them. This is the plain model that the claims about
// labels are stated in, so it uses none of a Rate's tables.

part proofs/numbering

import ./dial { PerSecond }
import ./digits { frames, hours, into_minute, minute_of_day, minutes, seconds }

// Minute m of each hour skips its first `skipped` labels, if bit m of `minutes` is set.
internal data Numbering { per_second: PerSecond, skipped: Int, minutes: u64 }
  where 0 <= skipped < per_second

internal spec fn has_minute(set: u64, minute: Int) -> Bool {
  opaque
  0 <= minute < 60 and (set >> minute) & 1 == 1
}

// How many of the hour's first `count` minutes are in a set.
internal spec fn minutes_among(set: u64, count: Int) -> Int {
  opaque

  claim 0 <= result <= max(count, 0), set != 0 or result == 0

  if count <= 0 {
    0
  } else {
    minutes_among(set, count - 1) + Int(has_minute(set, count - 1))
  }
}

internal spec fn Numbering.skipped_in(self, minute: Int) -> Int {
  if has_minute(@minutes, minute) { @skipped } else { 0 }
}

// Whether a word's digits are a time of day that isn't skipped.
internal spec fn Numbering.has(self, word: u64) -> Bool {
  digits.is_time(word, @per_second)
    and (seconds(word) > 0 or frames(word) >= @skipped_in(minutes(word)))
}

// How many labels the hour skips before a minute.
internal spec fn Numbering.skipped_before(self, minute: Int) -> Int {
  opaque

  claim 0 <= result <= 999 * max(minute, 0), @minutes != 0 or result == 0

  @skipped * minutes_among(@minutes, minute)
}

// How many labels the hour has before a minute.
internal spec fn Numbering.minute_start(self, minute: Int) -> Int {
  opaque

  claim if minute >= 0 { 59 * minute <= result <= 60_000 * minute }

  60 * minute * @per_second - @skipped_before(minute)
}

internal spec fn Numbering.per_hour(self) -> Int { @minute_start(60) }
internal spec fn Numbering.per_day(self) -> Int { 24 * @per_hour() }

// A label's frame number. `numbers_keep_order` and `Rate.from_frame_number` show that these count
// the day's labels in order, from 0 and with none left out.
internal spec fn Numbering.number(self, word: u64) -> Int {
  opaque
  hours(word) * @per_hour() + @into_hour(word)
}

internal spec fn Numbering.into_hour(self, word: u64) -> Int {
  @minute_start(minutes(word)) + into_minute(word, @per_second) - @skipped_in(minutes(word))
}

// Wraps a count of frames at midnight.
internal spec fn Numbering.in_day(self, number: Int) -> Int {
  opaque

  claim 0 <= result < @per_day()
  claim if 0 <= number < 2 * @per_day() { result == digits.wrapped(number, @per_day()) }
  claim if -@per_day() <= number < 0 { result == number + @per_day() }

  number.floor_mod(@per_day())
}
