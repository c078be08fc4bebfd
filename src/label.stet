// A timecode label, as decimal digits and flags in one word.

part proofs/label

import ./digits { Digits, Length, Nudge }

// The flags of SMPTE timecode, in the order of their bits. Arithmetic passes them through.
pub type Flag = drop_frame | color_frame | field_mark | group_0 | group_1 | group_2

const flag_count = 6

internal type Flags = u8 where it < 1 << flag_count

// The bits that a label's word can have.
internal const word_bits: u64 = (((1 << flag_count) - 1) << digits.width) | digits.field_bits

// Read in hexadecimal, the word is `GG_HH_MM_SS_0FFF`, where GG is the flags. `==` compares the
// flags too, and `is_same_time` doesn't.
pub type Label { pub readonly word: u64 }
  // Every label is a time of day, so a Rate only has to check its frames.
  claim is_label(@word)

internal spec fn is_label(word: u64) -> Bool {
  digits.is_time(word, digits.max_radix) and 0 <= digits.flags(word) < 1 << flag_count
}

// Returns none unless the word is a time of day and flags. Its frames are left for a Rate to check.
internal inline fn Label.of_word(word: u64) -> Label? {
  claim if result is some(label) { label.word == word } else { not is_label(word) }

  proof word_bits_suffice(word)
  if word & ~word_bits == 0 and digits.is_time_of_day(word & digits.mask) {
    Label { word }
  } else {
    none
  }
}

internal inline fn Label.of_checked(word: u64) -> Label {
  proved require is_label(word)

  Label { word }
}

// The label that a word spells, for claims to use.
internal spec fn label_of(word: u64) -> Label {
  opaque

  claim if is_label(word) { result.word == word }

  proof digits.zero_is_midnight()

  Label { word: if is_label(word) { word } else { 0 } }
}

internal inline fn Label.of_parts(time: Digits, flags: Flags) -> Label {
  proved require digits.is_time(time, digits.max_radix)
  claim digits.reads_as(result.word, time), digits.flags(result.word) == flags

  word = (u64(flags) << digits.width) | time
  Label { word }
}

internal inline fn Label.flags(self) -> Flags {
  claim result == digits.flags(@word)

  u8(@word >> digits.width)
}

internal inline fn Label.time(self) -> Digits {
  claim digits.reads_as(result, @word)

  @word & digits.mask
}

internal inline fn Label.with_time(self, time: Digits) -> Label {
  proved require digits.is_time(time, digits.max_radix)
  claim digits.reads_as(result.word, time), result.has_flags_of(self)

  word = (@word & ~digits.mask) | time
  Label { word }
}

// These move a label as if none were skipped.
internal inline fn Label.plus(self, length: Length) -> Label {
  proved require digits.frames(@word) < length.per_second()
  claim digits.is_sum(@word, length.digits(), result.word, length.per_second(), 24)
  claim result.has_flags_of(self), digits.frames(result.word) < length.per_second()

  Label { word: digits.add(@word, length) }
}

internal inline fn Label.minus(self, length: Length) -> Label {
  proved require digits.frames(@word) < length.per_second()
  claim digits.is_sum(result.word, length.digits(), @word, length.per_second(), 24)
  claim result.has_flags_of(self), digits.frames(result.word) < length.per_second()

  Label { word: digits.subtract(@word, length) }
}

// Returns none if the label would leave its minute.
internal inline fn Label.nudged(self, nudge: Nudge) -> Label? {
  proved require digits.frames(@word) < nudge.length.per_second()
  claim if result is some(moved) {
    digits.is_sum(@word, nudge.length.digits(), moved.word, nudge.length.per_second(), 24)
      and moved.has_flags_of(self)
      and digits.minute_of_day(moved.word) == digits.minute_of_day(@word)
  }

  word = nudge.apply(@word)
  if digits.is_same_minute(word, @word) { Label { word } } else { none }
}

// The neighbors of a label, which have to be in its second.
internal inline fn Label.next_in_second(self) -> Label {
  proved require digits.frames(@word) < digits.max_radix - 1
  claim digits.is_in_second_of(result.word, @word, digits.frames(@word) + 1),
    result.has_flags_of(self)

  Label { word: @word + digits.rise_after(@word) }
}

internal inline fn Label.previous_in_second(self) -> Label {
  proved require digits.frames(@word) > 0
  claim digits.is_in_second_of(result.word, @word, digits.frames(@word) - 1),
    result.has_flags_of(self)

  Label { word: @word - digits.rise_before(@word) }
}

pub fn Label.hours(self) -> Int {
  claim result == digits.hours(@word), 0 <= result < 24

  digits.hours_of(@time())
}

pub fn Label.minutes(self) -> Int {
  claim result == digits.minutes(@word), 0 <= result < 60

  digits.minutes_of(@time())
}

pub fn Label.seconds(self) -> Int {
  claim result == digits.seconds(@word), 0 <= result < 60

  digits.seconds_of(@time())
}

pub fn Label.frames(self) -> Int {
  claim result == digits.frames(@word), 0 <= result < 1000

  digits.frames_of(@time())
}

// Whether two labels have the same digits, whatever their flags.
pub fn Label.is_same_time(self, other: Label) -> Bool {
  claim result == digits.reads_as(@word, other.word)

  @time() == other.time()
}

pub fn Label.has_flag(self, flag: Flag) -> Bool { @word & flag.bit() != 0 }

pub spec fn Label.has_flags_of(self, other: Label) -> Bool {
  digits.flags(@word) == digits.flags(other.word)
}

pub fn Label.with_flag(self, flag: Flag, is_set: Bool = true) -> Label {
  claim digits.reads_as(result.word, @word), result.has_flag(flag) == is_set
  claim result.word & ~flag.bit() == @word & ~flag.bit()

  word = if is_set { @word | flag.bit() } else { @word & ~flag.bit() }
  proof digits.flags_are_ignored(word, @word)
  Label { word }
}

// The flag's bit in a label's word.
pub fn Flag.bit(self) -> u64 { u64(1) << (digits.width + Int(self)) }

// A label prints as 01:02:03:04, or as 01:02:03;04 if it's flagged as drop frame.
pub Label is Shown {
  fn text(self) -> Text {
    clock = "{@hours().zero_pad(2)}:{@minutes().zero_pad(2)}:{@seconds().zero_pad(2)}"
    separator = if @has_flag(:drop_frame) { ";" } else { ":" }
    "{clock}{separator}{@frames().zero_pad(2)}"
  }
}

pub Label is Equal
