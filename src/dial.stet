// Turns a count of frames from midnight into packed digits, as if no label were skipped. It divides
// by multiplying.

import ./digits { Digits }

internal type PerSecond = Int where 1 <= it <= digits.max_radix

// A day has fewer than 2^27 frames, and ten seconds have fewer than 2^14. With this many bits, a
// reciprocal that's rounded up gives the exact quotient.
const fraction_bits = 41

type Reciprocal = Int where 1 <= it <= 1 << fraction_bits

internal type Dial { per_second: PerSecond, in_seconds: Reciprocal, in_tens: Reciprocal }

internal fn Dial.new(per_second: PerSecond) -> Dial {
  one = 1 << fraction_bits
  Dial { per_second, in_seconds: one.ceil_div(per_second), in_tens: one.ceil_div(10 * per_second) }
}

// The count has to be less than a day's.
internal inline fn Dial.time_at(self, count: Int) -> Digits {
  seconds = (count * @in_seconds) >> fraction_bits
  tens = (count * @in_tens) >> fraction_bits
  u64(((seconds + carried[tens]) << 16) + packed_frames[count - seconds * @per_second])
}

// What packing adds to a count of seconds, which only changes when its last digit carries.
const carried: List<u32> = List.filled_by(8640, tens => {
  u32(Int(digits.pack(tens / 360, tens / 6 % 60, tens % 6 * 10, 0) >> 16) - 10 * tens)
})

const packed_frames: List<u16> =
  List.filled_by(digits.max_radix, frames => u16(digits.pack(0, 0, 0, frames)))
