// A timecode label, as decimal digits and flags in one word.

import ./digits { Digits, Length, Nudge }

// The flags of SMPTE timecode, in the order of their bits. Arithmetic passes them through.
pub type Flag = drop_frame | color_frame | field_mark | group_0 | group_1 | group_2

const flag_count = 6

// The bits that a label's word can have.
internal const word_bits: u64 = (((1 << flag_count) - 1) << digits.width) | digits.field_bits

// Read in hexadecimal, the word is `GG_HH_MM_SS_0FFF`, where GG is the flags. `==` compares the
// flags too, and `is_same_time` doesn't.
//
// Labels only come from a Rate, so each is a time of day. Another rate only has to check its
// frames.
pub type Label { pub readonly word: u64 }

// Returns none unless the word is a time of day and flags. Its frames are left for a Rate to check.
internal inline fn Label.of_word(word: u64) -> Label? {
  is_label = word >> (digits.width + flag_count) == 0 and digits.is_time_of_day(word & digits.mask)
  if is_label { Label { word } } else { none }
}

// The word has to be known to be a label's.
internal inline fn Label.of_checked(word: u64) -> Label { Label { word } }

internal inline fn Label.of_parts(time: Digits, flags: u8) -> Label {
  Label { word: (u64(flags) << digits.width) | time }
}

internal inline fn Label.flags(self) -> u8 { u8(@word >> digits.width) }
internal inline fn Label.time(self) -> Digits { @word & digits.mask }

internal inline fn Label.with_time(self, time: Digits) -> Label {
  Label { word: (@word & ~digits.mask) | time }
}

// These move a label as if none were skipped.
internal inline fn Label.plus(self, length: Length) -> Label {
  Label { word: digits.add(@word, length) }
}

internal inline fn Label.minus(self, length: Length) -> Label {
  Label { word: digits.subtract(@word, length) }
}

// Returns none if the label would leave its minute.
internal inline fn Label.nudged(self, nudge: Nudge) -> Label? {
  word = nudge.apply(@word)
  if digits.is_same_minute(word, @word) { Label { word } } else { none }
}

// The neighbors of a label, which have to be in its second.
internal inline fn Label.next_in_second(self) -> Label {
  Label { word: @word + digits.rise_after(@word) }
}

internal inline fn Label.previous_in_second(self) -> Label {
  Label { word: @word - digits.rise_before(@word) }
}

pub fn Label.hours(self) -> Int { digits.hours_of(@time()) }
pub fn Label.minutes(self) -> Int { digits.minutes_of(@time()) }
pub fn Label.seconds(self) -> Int { digits.seconds_of(@time()) }
pub fn Label.frames(self) -> Int { digits.frames_of(@time()) }

// Whether two labels have the same digits, whatever their flags.
pub fn Label.is_same_time(self, other: Label) -> Bool { @time() == other.time() }

pub fn Label.has_flag(self, flag: Flag) -> Bool { @word & flag.bit() != 0 }

pub fn Label.with_flag(self, flag: Flag, is_set: Bool = true) -> Label {
  Label { word: if is_set { @word | flag.bit() } else { @word & ~flag.bit() } }
}

// The flag's bit in a label's word.
pub fn Flag.bit(self) -> u64 { u64(1) << (digits.width + Int(self)) }

// A label prints as 01:02:03:04, or as 01:02:03;04 if it's flagged as drop frame.
pub Label is Shown {
  fn text(self) -> Text {
    clock = "{@hours().zero_pad(2)}:{@minutes().zero_pad(2)}:{@seconds().zero_pad(2)}"
    separator = if @has_flag(:drop_frame) { ";" } else { ":" }
    "{clock}{separator}{@frames().zero_pad(2)}"
  }
}

pub Label is Equal
