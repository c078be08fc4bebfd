// Why a key stands for one label, and why keys count as labels do within ten seconds.

part of label_keys

proof fn halves_join(word: u64) {
  require is_time(word, digits.max_radix)
  claim digits.from_tens_digits(digits.tens_digits(word)) | (word & low_mask) == word & digits.mask
}

proof fn key_splits(word: u64, per_second: Int) {
  require is_time(word, per_second), per_second <= digits.max_radix

  spec key = key_for(word, per_second)
  claim key >= 0, key / (1 << position_bits) == digits.tens_digits(word)
  claim key % (1 << position_bits) == into_tens(word, per_second)
  claim is_time(word & low_mask, per_second),
    into_day(word & low_mask, per_second) == into_tens(word, per_second)
}

proof fn count_decides(a: Digits, b: Digits, per_second: Int) {
  require is_time(a, per_second),
    is_time(b, per_second),
    into_day(a, per_second) == into_day(b, per_second)
  claim a == b

  offset = digits.into_minute(b, per_second)
  digits.count_splits(a, per_second, digits.minute_of_day(b), offset)
  digits.fields_decide(a, b)
}

internal proof fn keys_are_unique(a: u64, b: u64, per_second: Int) {
  require is_time(a, per_second), is_time(b, per_second), per_second <= digits.max_radix
  claim (key_for(a, per_second) == key_for(b, per_second)) == digits.reads_as(a, b)

  digits.fields_decide(a, b)
  prove (a & digits.mask == b & digits.mask)
    == (digits.tens_digits(a) == digits.tens_digits(b) and a & low_mask == b & low_mask) by bits
  if key_for(a, per_second) == key_for(b, per_second) {
    key_splits(a, per_second)
    key_splits(b, per_second)
    count_decides(a & low_mask, b & low_mask, per_second)
  }
}

// Changing just the last five digits of a label moves it within its ten seconds, where nothing that
// comes later is skipped.
internal proof fn low_digits_count_on(rule: Numbering, from: u64, frames: Int, low: u32) {
  spec per_second = rule.per_second
  spec position = key_for(from, per_second) % (1 << position_bits) + frames

  require rule.has(from), frames >= 0, position < 10 * per_second
  require is_time(low, per_second), into_day(low, per_second) == position

  claim is_later_in_tens(rule, from, frames, (from & ~low_mask) | low)

  word = (from & ~low_mask) | low
  key_splits(from, per_second)
  digits.count_splits(low, per_second, 0, position)
  digits.low_digits_are_replaced(from, low)

  prove digits.into_minute(word, per_second) == digits.into_minute(from, per_second) + frames
}
