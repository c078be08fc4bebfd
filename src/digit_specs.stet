// What packed digits mean, for claims to use. Nothing here calls the arithmetic or its tables.

part of digits

spec fn digit(word: u64, at: Int) -> Int {
  opaque

  require 0 <= at < 10
  claim 0 <= result < 16

  Int((word >> (4 * at)) & 0xf)
}

internal spec fn hours(word: u64) -> Int {
  opaque
  10 * digit(word, 9) + digit(word, 8)
}

internal spec fn minutes(word: u64) -> Int {
  opaque
  10 * digit(word, 7) + digit(word, 6)
}

internal spec fn seconds(word: u64) -> Int {
  opaque
  10 * digit(word, 5) + digit(word, 4)
}

internal spec fn frames(word: u64) -> Int {
  opaque
  1000 * digit(word, 3) + 100 * digit(word, 2) + 10 * digit(word, 1) + digit(word, 0)
}

// A number below 100 as two packed digits.
internal spec fn pair(number: Int) -> Int { 16 * (number / 10) + number % 10 }

internal spec fn unpaired(packed: Int) -> Int { 10 * (packed / 16) + packed % 16 }

// Whether two packed digits spell a number below a limit.
internal spec fn is_pair(packed: Int, limit: Int) -> Bool {
  packed % 16 < 10 and unpaired(packed) < limit
}

// The bits above the digits.
internal spec fn flags(word: u64) -> Int {
  opaque
  Int(word >> 40)
}

internal spec fn is_decimal(word: u64) -> Bool {
  opaque
  digit(word, 0) < 10
    and digit(word, 1) < 10
    and digit(word, 2) < 10
    and digit(word, 3) < 10
    and digit(word, 4) < 10
    and digit(word, 5) < 6
    and digit(word, 6) < 10
    and digit(word, 7) < 6
    and digit(word, 8) < 10
    and digit(word, 9) < 10
}

// Whether a word's digits are a time of day, on a clock with so many frames to the second.
internal spec fn is_time(word: u64, per_second: Int) -> Bool {
  is_decimal(word)
    and 0 <= hours(word) < 24
    and 0 <= minutes(word) < 60
    and 0 <= seconds(word) < 60
    and 0 <= frames(word) < per_second
}

internal spec fn minute_of_day(word: u64) -> Int { 60 * hours(word) + minutes(word) }

// How many frames a time is into its minute, and into its day, if no label is skipped.
internal spec fn into_minute(word: u64, per_second: Int) -> Int {
  opaque

  claim if is_time(word, per_second) { 0 <= result < 60 * per_second }
  claim if is_time(word, per_second) {
    if seconds(word) == 0 { result == frames(word) } else { result >= per_second }
  }

  seconds(word) * per_second + frames(word)
}

internal spec fn into_day(word: u64, per_second: Int) -> Int {
  opaque
  60 * per_second * minute_of_day(word) + into_minute(word, per_second)
}

internal spec fn spells(word: u64, h: Int, m: Int, s: Int, f: Int) -> Bool {
  is_decimal(word)
    and hours(word) == h
    and minutes(word) == m
    and seconds(word) == s
    and frames(word) == f
}

// Whether a word is a certain frame of another's second.
internal spec fn is_in_second_of(word: u64, other: u64, frame: Int) -> Bool {
  spells(word, hours(other), minutes(other), seconds(other), frame)
}

// Whether a word has another's digits, whatever their flags.
internal spec fn reads_as(word: u64, other: u64) -> Bool {
  is_in_second_of(word, other, frames(other))
}

// Whether `sum` is what adding two times by hand gives, a field at a time.
internal spec fn is_sum(a: u64, b: u64, sum: u64, per_second: Int, per_day: Int) -> Bool {
  f = frames(a) + frames(b)
  s = seconds(a) + seconds(b) + Int(f >= per_second)
  m = minutes(a) + minutes(b) + Int(s >= 60)
  h = hours(a) + hours(b) + Int(m >= 60)
  spells(sum, wrapped(h, per_day), wrapped(m, 60), wrapped(s, 60), wrapped(f, per_second))
}

internal spec fn wrapped(number: Int, limit: Int) -> Int {
  if number >= limit { number - limit } else { number }
}

internal spec fn Radix.per_second(self) -> Int { frames(@limit) }

internal spec fn Length.per_second(self) -> Int { frames(@time) + frames(@room) + 1 }

internal spec fn Length.digits(self) -> u64 { @time }
