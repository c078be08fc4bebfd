// Measures the gaps between a timecode track's edges in half bits.

import ./timebase { Timebase }
import ./track { half_bits }

const half_bits_per_frame = 160

// A frame has at most 2^32 samples, so this is more than any gap that spells a bit.
type Limit = Int where 1 <= it <= 1 << 32

// To the nearest whole number, a gap is 1 half bit, or 2, or else it's damage.
internal type Gap = half | whole | damage

// The fewest samples that round to 1, 2 and 3 half bits.
internal type Gauge {
  one: Limit,
  two: Limit,
  three: Limit,
  internal readonly timebase: ProofOnly<Timebase>,
}
  claim is_fewest(@timebase, 1, @one),
    is_fewest(@timebase, 2, @two),
    is_fewest(@timebase, 3, @three)

spec fn is_fewest(timebase: Timebase, count: Int, fewest: Int) -> Bool {
  every samples: Int {
    (half_bits(timebase, samples) >= count) == (samples >= fewest)
  }
}

internal fn Gauge.new(timebase: Timebase) -> Gauge {
  claim identical(result.timebase, timebase)

  Gauge {
    one: fewest_samples(timebase, 1),
    two: fewest_samples(timebase, 2),
    three: fewest_samples(timebase, 3),
    timebase: proof_only(timebase),
  }
}

// A tie goes up, so this is the first whole number at or above `count - 1/2` half bits.
fn fewest_samples(timebase: Timebase, count: Int) -> Limit {
  require 1 <= count <= 3
  claim is_fewest(timebase, count, result)

  samples = i128(timebase.sample_rate) * timebase.rate.seconds
  parts = 2 * half_bits_per_frame * timebase.rate.frames
  Int(((2 * count - 1) * samples + parts - 1) / parts)
}

internal inline fn Gauge.measure(self, samples: Int) -> Gap {
  claim (result == :half) == (half_bits(@timebase, samples) == 1)
  claim (result == :whole) == (half_bits(@timebase, samples) == 2)

  if samples < @one or samples >= @three { return :damage }
  if samples < @two { :half } else { :whole }
}
