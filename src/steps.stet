// A byte for each frame of a tape, whose sum over a range takes no loop. Seven bits are the frame's
// *step*, which is how much longer it is than some base, and the eighth says if it was estimated.

import ./lists { fitted }

internal const max_step = 127
const estimated_bit: u8 = 0x80

// Totals are kept modulo 2^16, so they give the exact sum of up to this many steps.
internal const max_summed = 512

const block = 16

// `totals` has the sum of the steps before each block of bytes. The last block is padded.
internal type Steps { bytes: List<u8>, totals: List<u16> }

internal inline fn encode(step: Int, is_estimated: Bool) -> u8 {
  require 0 <= step <= max_step

  u8(step) | (if is_estimated { estimated_bit } else { 0 })
}

internal fn Steps.new(take encoded: List<u8>) -> Steps {
  var bytes = encoded, total = u16(0)
  bytes.grow_to((bytes.size + 1).round_up(block), 0)
  totals = List.filled_by(bytes.size / block, index => {
    before = total
    total +%= sum_of_first(bytes[block * index..block * (index + 1)], block)
    before
  })

  Steps { bytes: fitted(bytes), totals }
}

internal inline fn Steps.step(self, frame: Int) -> Int { @bytes[frame] & ~estimated_bit }
internal inline fn Steps.is_estimated(self, frame: Int) -> Bool { @bytes[frame] >= estimated_bit }

// The sum of all the steps before a frame, modulo 2^16.
internal inline fn Steps.total_before(self, frame: Size) -> u16 {
  index = frame / block
  @totals[index] +% sum_of_first(@bytes[block * index..block * (index + 1)], frame % block)
}

// The 16 bytes from `block - n` on keep the steps of a block's first n bytes.
const step_masks: List<u8> = List.filled_by(2 * block, at => if at < block { 0x7f } else { 0 })

// Adds 16 steps in pairs of bytes, then in pairs of those, and then all at once by multiplying.
inline fn sum_of_first(bytes: [u8], count: Int) -> u16 {
  require bytes.size == block, 0 <= count <= block

  low = bytes.load_le64(0) & step_masks.load_le64(block - count)
  high = bytes.load_le64(8) & step_masks.load_le64(block - count + 8)
  pairs = low +% high
  quads = (pairs & 0x00ff_00ff_00ff_00ff) + ((pairs >> 8) & 0x00ff_00ff_00ff_00ff)
  u16((quads *% 0x0001_0001_0001_0001) >> 48)
}
