// Turns a count of frames from midnight into packed digits, as if no label were skipped. It divides
// by multiplying.

part proofs/dial

import ./digits { Digits }

internal type PerSecond = Int where 1 <= it <= digits.max_radix

// A reciprocal that's rounded up gives the exact quotient if it has as many bits as the dividend
// times the divisor. That's at most a day's frames times those of one second, or of ten.
const second_bits = 37
const tens_bits = 40

internal type Count = u64 where it < 86_400 * digits.max_radix

type Reciprocal = u64 where 1 <= it <= 1 << second_bits

internal type Dial {
  internal readonly per_second: PerSecond,
  in_seconds: Reciprocal,
  in_tens: Reciprocal,
}
  claim 0 <= @in_seconds * @per_second - (1 << second_bits) < @per_second
  claim 0 <= @in_tens * 10 * @per_second - (1 << tens_bits) < 10 * @per_second

internal fn Dial.new(per_second: PerSecond) -> Dial {
  claim result.per_second == per_second

  Dial {
    per_second,
    in_seconds: u64((1 << second_bits).ceil_div(per_second)),
    in_tens: u64((1 << tens_bits).ceil_div(10 * per_second)),
  }
}

internal inline fn Dial.time_at(self, count: Count) -> Digits {
  proved require count < 86_400 * @per_second
  claim digits.is_time(result, @per_second), digits.into_day(result, @per_second) == count

  seconds = (count * @in_seconds) >> second_bits
  tens = (count * @in_tens) >> tens_bits
  proof {
    reciprocal_is_exact(count, @per_second, @in_seconds, 1 << second_bits, seconds)
    reciprocal_is_exact(count, 10 * @per_second, @in_tens, 1 << tens_bits, tens)
    prove seconds < 86_400, 10 * tens <= seconds < 10 * tens + 10
    tables_pack(seconds, count - seconds * @per_second, @per_second)
  }

  ((seconds + carried[tens]) << 16) + packed_frames[count - seconds * u64(@per_second)]
}

// How many frames a time is into its ten seconds.
internal inline fn Dial.count_in_tens(self, word: u64) -> Int {
  claim if digits.is_time(word, @per_second) {
    result == digits.seconds(word) % 10 * @per_second + digits.frames(word)
  }

  digits.second_digits(word) % 16 * @per_second + digits.frames_of(word)
}

type Carried = u32 where it <= 0x23_59_59

// What packing adds to a count of seconds, which only changes when its last digit carries.
const carried: List<Carried> = List.filled_by(8640, tens => {
  u32(Int(digits.pack(tens / 360, tens / 6 % 60, tens % 6 * 10, 0) >> 16) - 10 * tens)
})

const packed_frames: List<u16> =
  List.filled_by(digits.max_radix, frames => u16(digits.pack(0, 0, 0, frames)))
