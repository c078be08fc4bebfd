// Repacks the bits of a frame of SMPTE longitudinal timecode (LTC) as a label's word.

import ./label { Flag }

// Bit n of `bits` is the frame's bit n, in the order played. The digits and flags are moved as they
// are, whether or not they make a label.
internal fn word_of(bits: u64, labels_per_second: Int) -> u64 {
  claim result == plain_word(bits, labels_per_second == 25)

  (group_0, group_2) = if labels_per_second == 25 { (27, 43) } else { (43, 59) }
  flags = flag_at(bits, 10, :drop_frame)
    | flag_at(bits, 11, :color_frame)
    | flag_at(bits, group_0, :group_0)
    | flag_at(bits, 58, :group_1)
    | flag_at(bits, group_2, :group_2)

  flags
    | (digits_at(bits, 48, tens_mask: 0b11) << 32)
    | (digits_at(bits, 32, tens_mask: 0b111) << 24)
    | (digits_at(bits, 16, tens_mask: 0b111) << 16)
    | digits_at(bits, 0, tens_mask: 0b11)
}

// A field's tens begin 8 bits after its units, with user bits between them.
inline fn digits_at(bits: u64, at: Int, tens_mask: u8) -> u64 {
  require 0 <= at <= 48, tens_mask <= 0b111

  (((bits >> (at + 8)) & tens_mask) << 4) | ((bits >> at) & 0xf)
}

inline fn flag_at(bits: u64, at: Int, flag: Flag) -> u64 {
  require 0 <= at < 64

  if (bits >> at) & 1 == 1 { flag.bit() } else { 0 }
}

// The word as a sum, with each of the frame's bits given its worth.
spec fn plain_word(bits: u64, is_25: Bool) -> Int {
  number(bits, 0, 4)
    + 0x10 * number(bits, 8, 2)
    + 0x01_0000 * number(bits, 16, 4)
    + 0x10_0000 * number(bits, 24, 3)
    + 0x01_00_0000 * number(bits, 32, 4)
    + 0x10_00_0000 * number(bits, 40, 3)
    + 0x01_00_00_0000 * number(bits, 48, 4)
    + 0x10_00_00_0000 * number(bits, 56, 2)
    + Flag.drop_frame.bit() * number(bits, 10, 1)
    + Flag.color_frame.bit() * number(bits, 11, 1)
    + Flag.group_0.bit() * (if is_25 { number(bits, 27, 1) } else { number(bits, 43, 1) })
    + Flag.group_1.bit() * number(bits, 58, 1)
    + Flag.group_2.bit() * (if is_25 { number(bits, 43, 1) } else { number(bits, 59, 1) })
}

spec fn number(bits: u64, lowest: Int, count: Int) -> Int {
  require 0 <= lowest < 64, 1 <= count <= 4

  Int(bits >> lowest) % (1 << count)
}
