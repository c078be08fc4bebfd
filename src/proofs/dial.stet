// Why a Dial's reciprocals and tables give the exact digits.

part of dial

// A reciprocal that's rounded up is too large by less than one part in `scale`, so its error can't
// reach the next quotient.
proof fn reciprocal_is_exact(
  number: Int,
  divisor: Int,
  reciprocal: Int,
  scale: Int,
  quotient: Int,
) {
  require number >= 0, scale > 0, number * divisor <= scale
  require 0 <= reciprocal * divisor - scale < divisor
  require quotient * scale <= number * reciprocal < (quotient + 1) * scale
  claim quotient * divisor <= number < (quotient + 1) * divisor
}

proof fn tables_pack(second: Int, frame: Int, per_second: Int) {
  require 0 <= second < 86_400, 0 <= frame < per_second <= digits.max_radix

  spec time = (second + carried[second / 10]) * 0x1_0000 + packed_frames[frame]
  claim time <= digits.mask, digits.is_time(u64(time), per_second)
  claim digits.into_day(u64(time), per_second) == second * per_second + frame

  tens = second / 10
  (h, m, s) = (tens / 360, tens / 6 % 60, tens % 6 * 10 + second % 10)
  prove carried[tens] + 10 * tens
    == 0x1_0000 * digits.pair(h) + 0x100 * digits.pair(m) + 16 * (tens % 6)
  prove packed_frames[frame] == 0x100 * (frame / 100) + digits.pair(frame % 100)
  prove time == digits.pack(h, m, s, frame)
  prove second == 3600 * h + 60 * m + s
}
