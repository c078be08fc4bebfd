// Why binary fractions give exact positions, and which lengths are about a frame.

part of timebase

// A number that's at or just above 2 * samples / frames gives the whole part of the exact product,
// since its error is less than the gap between two such products.
proof fn high_fraction_is_exact(
  count: Int,
  units: HalfSamples,
  fraction: u64,
  frames: Term,
  samples: Product,
  whole: Int,
) {
  require 0 <= count < near_frames
  require 0 <= (units * (1 << 64) + fraction) * frames - 2 * samples * (1 << 64) < frames
  require whole * (1 << 64) <= count * (units * (1 << 64) + fraction) < (whole + 1) * (1 << 64)
  claim whole * frames <= 2 * count * samples < (whole + 1) * frames

  prove 0 <= count * ((units * (1 << 64) + fraction) * frames - 2 * samples * (1 << 64)) < 1 << 64
}

// A fraction that's just below frames / (2 * samples) gives the last whole number below the exact
// product, since its error is less than the gap between two such products.
proof fn low_fraction_is_exact(
  count: Int,
  fraction: u64,
  frames: Term,
  samples: Product,
  whole: Int,
) {
  require count > 0, count * samples <= 1 << 63
  require 0 < frames * (1 << 64) - fraction * 2 * samples <= 2 * samples
  require whole * (1 << 64) <= count * fraction < (whole + 1) * (1 << 64)
  claim 2 * whole * samples < count * frames <= 2 * (whole + 1) * samples

  prove whole * (1 << 64) * samples
    <= count * fraction * samples
    < (whole + 1) * (1 << 64) * samples
}

proof fn start_is_bounded(timebase: Timebase, frame: Int, start: Int) {
  require timebase.is_start_of(frame, start)
  claim start.abs() <= frame.abs() * max_frame_samples
}

internal proof fn lengths_between_are_about(
  timebase: Timebase,
  shortest: Int,
  length: Int,
  longest: Int,
) {
  require timebase.lasts_about(shortest, 1),
    timebase.lasts_about(longest, 1),
    shortest <= length <= longest
  claim timebase.lasts_about(length, 1)
}

internal proof fn frames_have_samples(timebase: Timebase, samples: Int, frames: Int) {
  require frames > 0, timebase.lasts_about(samples, frames)
  claim samples >= frames

  mul_monotonic(2 * timebase.rate.frames, timebase.samples, 2 * frames - 1)
}
