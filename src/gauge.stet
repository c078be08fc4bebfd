// Measures the gaps between a timecode track's edges in half bits.

import ./timebase { Timebase }

const half_bits_per_frame = 160

// A frame has at most 2^32 samples, so this is more than any gap that spells a bit.
type Limit = Int where 1 <= it <= 1 << 32

// To the nearest whole number, a gap is 1 half bit, or 2, or else it's damage.
internal type Gap = half | whole | damage

// The fewest samples that round to 1, 2 and 3 half bits.
internal type Gauge { one: Limit, two: Limit, three: Limit }

internal fn Gauge.new(timebase: Timebase) -> Gauge {
  Gauge {
    one: fewest_samples(timebase, 1),
    two: fewest_samples(timebase, 2),
    three: fewest_samples(timebase, 3),
  }
}

// A tie goes up, so this is the first whole number at or above `half_bits - 1/2` half bits.
fn fewest_samples(timebase: Timebase, half_bits: Int) -> Limit {
  require 1 <= half_bits <= 3

  samples = i128(timebase.sample_rate) * timebase.rate.seconds
  parts = 2 * half_bits_per_frame * timebase.rate.frames
  Int(((2 * half_bits - 1) * samples + parts - 1) / parts)
}

internal inline fn Gauge.measure(self, samples: Int) -> Gap {
  if samples < @one or samples >= @three { return :damage }
  if samples < @two { :half } else { :whole }
}
