// A byte for each frame of a tape, whose sum over a range takes no loop. Seven bits are the frame's
// *step*, which is how much longer it is than some base, and the eighth says if it was estimated.

part proofs/steps

import ./lists { fitted }

internal const max_step = 127
const estimated_bit: u8 = 0x80

// Totals are kept modulo 2^16, so they give the exact sum of up to this many steps.
internal const max_summed = 512

claim max_summed * max_step < 0x1_0000

const block = 16

// `totals` has the sum of the steps before each block of bytes. The last block is padded.
internal type Steps { internal readonly bytes: List<u8>, totals: List<u16> }
  claim @bytes.size == block * @totals.size
  claim every index, total in @totals { total == sum_before(@bytes, block * index) % 0x1_0000 }

// The exact sum of the steps before a frame.
internal spec fn sum_before(bytes: [u8], frame: Int) -> Int {
  opaque

  claim result >= 0

  if 0 < frame <= bytes.size { sum_before(bytes, frame - 1) + bytes[frame - 1] % 128 } else { 0 }
}

internal inline fn encode(step: Int, is_estimated: Bool) -> u8 {
  require 0 <= step <= max_step
  claim result % 128 == step, (result >= 128) == is_estimated

  u8(step) | (if is_estimated { estimated_bit } else { 0 })
}

internal fn Steps.new(take encoded: List<u8>) -> Steps {
  claim encoded.is_prefix_of(result.bytes), result.bytes.size > encoded.size

  var bytes = encoded, total = u16(0)
  bytes.grow_to((bytes.size + 1).round_up(block), 0)
  var totals = List.filled(bytes.size / block, u16(0))
  for index in 0..totals.size {
    invariant total == sum_before(bytes, block * index) % 0x1_0000

    totals[index] = total
    total +%= sum_in_block(bytes, index, block)
  }

  Steps { bytes: fitted(bytes), totals }
}

internal inline fn Steps.step(self, frame: Int) -> Int {
  proved require 0 <= frame < @bytes.size
  claim result == @bytes[frame] % 128

  @bytes[frame] & ~estimated_bit
}

internal inline fn Steps.is_estimated(self, frame: Int) -> Bool {
  proved require 0 <= frame < @bytes.size

  @bytes[frame] >= estimated_bit
}

// The sum of all the steps before a frame, modulo 2^16.
internal inline fn Steps.total_before(self, frame: Size) -> u16 {
  proved require frame < @bytes.size
  claim result == sum_before(@bytes, frame) % 0x1_0000

  index = frame / block
  @totals[index] +% sum_in_block(@bytes, index, frame % block)
}

// The 16 bytes from `block - n` on keep the steps of a block's first n bytes.
const step_masks: List<u8> = List.filled_by(2 * block, at => if at < block { 0x7f } else { 0 })

// The sum of the first so many steps of a block.
inline fn sum_in_block(bytes: [u8], index: Size, count: Int) -> u16 {
  spec from = block * index
  require 0 <= count <= block
  proved require from + block <= bytes.size
  claim result == sum_before(bytes, from + count) - sum_before(bytes, from)

  own = bytes[block * index..block * (index + 1)]
  low = own.load_le64(0) & step_masks.load_le64(block - count)
  high = own.load_le64(8) & step_masks.load_le64(block - count + 8)
  proof {
    prove step_masks.load_le64(block - count) == mask_for(min(count, 8))
    prove step_masks.load_le64(block - count + 8) == mask_for(max(count - 8, 0))
    mask_keeps_steps(bytes, from, min(count, 8), own.load_le64(0))
    mask_keeps_steps(bytes, from + 8, max(count - 8, 0), own.load_le64(8))
  }

  sum_of_steps(low, high)
}

// Adds 16 steps in pairs of bytes, then in pairs of those, and then all at once by multiplying.
inline fn sum_of_steps(low: u64, high: u64) -> u16 {
  proved require low & ~mask_for(8) == 0, high & ~mask_for(8) == 0
  claim result == sum_of_bytes(low) + sum_of_bytes(high)

  pairs = low +% high
  quads = (pairs & 0x00ff_00ff_00ff_00ff) + ((pairs >> 8) & 0x00ff_00ff_00ff_00ff)
  proof pairs_add_up(low, high, pairs)
  proof quads_add_up(pairs, quads)
  u16((quads *% 0x0001_0001_0001_0001) >> 48)
}
