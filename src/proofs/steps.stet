// Why a block's steps can be added a word at a time.

part of steps

// Keeps the steps in a word's first so many bytes.
spec fn mask_for(count: Int) -> u64 {
  if 0 < count <= 8 { u64(0x7f7f_7f7f_7f7f_7f7f) >> (64 - 8 * count) } else { 0 }
}

spec fn byte_of(word: u64, at: Int) -> Int {
  opaque

  require 0 <= at < 8

  Int((word >> (8 * at)) & 0xff)
}

spec fn quad_of(word: u64, at: Int) -> Int {
  opaque

  require 0 <= at < 4

  Int((word >> (16 * at)) & 0xffff)
}

spec fn sum_of_bytes(word: u64) -> Int {
  opaque
  byte_of(word, 0)
    + byte_of(word, 1)
    + byte_of(word, 2)
    + byte_of(word, 3)
    + byte_of(word, 4)
    + byte_of(word, 5)
    + byte_of(word, 6)
    + byte_of(word, 7)
}

proof fn mask_keeps_steps(bytes: [u8], from: Int, count: Int, word: u64) {
  require 0 <= from <= bytes.size - 8, 0 <= count <= 8, word == bytes.load_le64(from)

  spec kept = word & mask_for(count)
  claim kept & ~mask_for(8) == 0
  claim sum_of_bytes(kept) == sum_before(bytes, from + count) - sum_before(bytes, from)

  prove every at in 0..8 {
    byte_of(kept, at) == if at < count { byte_of(word, at) % 128 } else { 0 }
  } by bits

  prove every at in 0..8 {
    byte_of(kept, at)
      == sum_before(bytes, from + min(at + 1, count)) - sum_before(bytes, from + min(at, count))
  }
}

proof fn pairs_add_up(low: u64, high: u64, pairs: u64) {
  require low & ~mask_for(8) == 0, high & ~mask_for(8) == 0, pairs == low +% high
  claim sum_of_bytes(pairs) == sum_of_bytes(low) + sum_of_bytes(high)

  prove every at in 0..8 { byte_of(pairs, at) == byte_of(low, at) + byte_of(high, at) } by bits
}

proof fn quads_add_up(pairs: u64, quads: u64) {
  require quads == (pairs & 0x00ff_00ff_00ff_00ff) + ((pairs >> 8) & 0x00ff_00ff_00ff_00ff)
  claim (quads *% 0x0001_0001_0001_0001) >> 48 == sum_of_bytes(pairs)

  prove every at in 0..4 {
    quad_of(quads, at) == byte_of(pairs, 2 * at) + byte_of(pairs, 2 * at + 1)
  } by bits

  product_adds_quads(quads)
}

proof fn product_adds_quads(quads: u64) {
  require quad_of(quads, 0) <= 510,
    quad_of(quads, 1) <= 510,
    quad_of(quads, 2) <= 510,
    quad_of(quads, 3) <= 510
  claim (quads *% 0x0001_0001_0001_0001) >> 48
    == quad_of(quads, 0) + quad_of(quads, 1) + quad_of(quads, 2) + quad_of(quads, 3)
}
