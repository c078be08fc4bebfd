// What a frame's bit adds to the word, but for the two group flags that move.
table value_of(bit: Int) -> u64 {
  0..=3   => u64(0x00_00_00_0001) << bit
  8..=9   => u64(0x00_00_00_0010) << (bit - 8)
  16..=19 => u64(0x00_00_01_0000) << (bit - 16)
  24..=26 => u64(0x00_00_10_0000) << (bit - 24)
  32..=35 => u64(0x00_01_00_0000) << (bit - 32)
  40..=42 => u64(0x00_10_00_0000) << (bit - 40)
  48..=51 => u64(0x01_00_00_0000) << (bit - 48)
  56..=57 => u64(0x10_00_00_0000) << (bit - 56)
  10      => Flag.drop_frame.bit()
  11      => Flag.color_frame.bit()
  58      => Flag.group_1.bit()
  else    => 0
}

test "each bit goes to its own place in the word, or nowhere" {
  (per_second, group_0, group_2) = each((24, 43, 59), (25, 27, 43), (26, 43, 59), (30, 43, 59))
  moving = Map.of_pairs([(group_0, Flag.group_0.bit()), (group_2, Flag.group_2.bit())])
  for bit in 0..64 {
    expect word_of(u64(1) << bit, per_second) == (moving.get(bit) else value_of(bit))
  }
}

test "digits that aren't a label are kept, and the field mark is never set" {
  expect word_of(u64.max_value(), each(25, 30)) == 0x3b_3f_7f_7f_003f
}
