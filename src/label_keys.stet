// The keys by which a tape files its labels.

part proofs/label_keys

import ./dial { Dial }
import ./digits { Digits, into_day, is_time }
import ./label { Label }
import ./numbering { Numbering }
import ./span_index { position_bits }

// A label's digits down to the tens of seconds, and then its frame within those ten seconds. Labels
// are only skipped as a minute starts, so within ten seconds, a run's keys count up by one.
internal type Key = u32

// Ten seconds' keys are one group of the index, and those of the next ten never follow on.
claim 10 * digits.max_radix < 1 << position_bits

internal spec fn key_for(word: u64, per_second: Int) -> Int {
  opaque
  (digits.tens_digits(word) << position_bits) + into_tens(word, per_second)
}

spec fn into_tens(word: u64, per_second: Int) -> Int {
  opaque

  claim if is_time(word, per_second) { 0 <= result < 10 * per_second }

  digits.seconds(word) % 10 * per_second + digits.frames(word)
}

internal inline fn key_of(dial: Dial, label: Label) -> Key {
  proved require digits.frames(label.word) < dial.per_second
  claim result == key_for(label.word, dial.per_second), position_of(result) < 10 * dial.per_second

  prove dial.count_in_tens(label.word) == into_tens(label.word, dial.per_second)
  (digits.tens_digits(label.word) << position_bits) | u32(dial.count_in_tens(label.word))
}

// The time of the label that has a key.
internal inline fn time_of(dial: Dial, key: Key, label: ProofOnly<Label>) -> Digits {
  proved require digits.frames(label.word) < dial.per_second
  proved require key == key_for(label.word, dial.per_second)
  claim result == label.time()

  proof key_splits(label.word, dial.per_second)
  low = dial.time_at(u64(position_of(key)))
  proof count_decides(low, label.word & low_mask, dial.per_second)
  proof halves_join(label.word)
  digits.from_tens_digits(key >> position_bits) | low
}

internal inline fn position_of(key: Key) -> Int { key % (1 << position_bits) }

// The digits that count within ten seconds.
internal const low_mask: u64 = 0xf_ffff

// Those digits, for the label that's so many frames into its ten seconds.
internal inline fn low_digits_at(dial: Dial, position: Int) -> u32 {
  proved require 0 <= position < 10 * dial.per_second
  claim is_time(result, dial.per_second), into_day(result, dial.per_second) == position

  time = dial.time_at(u64(position))
  u32(time)
}

// Whether a word is the label that's some frames after another, with the same flags, and its key is
// later by as much.
internal spec fn is_later_in_tens(rule: Numbering, from: u64, frames: Int, word: u64) -> Bool {
  opaque
  rule.has(word)
    and digits.flags(word) == digits.flags(from)
    and rule.number(word) == rule.number(from) + frames
    and key_for(word, rule.per_second) == key_for(from, rule.per_second) + frames
}
