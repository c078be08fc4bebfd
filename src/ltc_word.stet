// Repacks the bits of a frame of SMPTE longitudinal timecode (LTC) as a label's word.

import ./label { Flag }

// Bit n of `bits` is the frame's bit n, in the order played. The digits and flags are moved as they
// are, whether or not they make a label.
internal fn word_of(bits: u64, labels_per_second: Int) -> u64 {
  (group_0, group_2) = if labels_per_second == 25 { (27, 43) } else { (43, 59) }
  flags = flag_at(bits, 10, :drop_frame)
    | flag_at(bits, 11, :color_frame)
    | flag_at(bits, group_0, :group_0)
    | flag_at(bits, 58, :group_1)
    | flag_at(bits, group_2, :group_2)

  flags
    | (digits_at(bits, 48, tens_mask: 0b11) << 32)
    | (digits_at(bits, 32, tens_mask: 0b111) << 24)
    | (digits_at(bits, 16, tens_mask: 0b111) << 16)
    | digits_at(bits, 0, tens_mask: 0b11)
}

// A field's tens begin 8 bits after its units, with user bits between them.
inline fn digits_at(bits: u64, at: Int, tens_mask: u8) -> u64 {
  require 0 <= at <= 48, tens_mask <= 0b111

  (((bits >> (at + 8)) & tens_mask) << 4) | ((bits >> at) & 0xf)
}

inline fn flag_at(bits: u64, at: Int, flag: Flag) -> u64 {
  require 0 <= at < 64

  if (bits >> at) & 1 == 1 { flag.bit() } else { 0 }
}
