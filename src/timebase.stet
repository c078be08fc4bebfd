// Converts between frames and audio samples, for a tape that runs at exactly its nominal speed.
//
// Each position is worked out from frame 0 as an exact fraction and rounded once, so errors can't
// add up. Near frame 0, the division is done by a binary fraction that's precise enough to give the
// same answer.

part proofs/timebase

import ./label { Label }
import ./rate { Rate, Term, max_term }

// With fewer samples than this, rounding alone could move a frame by half its length, which a tape
// would take for a break.
const min_frame_samples = 2

// This keeps a day's samples well inside an Int.
const max_frame_samples = 1 << 32

type Product = Int where 1 <= it <= max_term * max_term

// Up to here, a frame's half samples fit in an Int, and 64 bits of their fraction are enough.
const near_frames = 1 << 29

type HalfSamples = Int where 0 <= it <= 2 * max_frame_samples
type FramesFraction = u64 where it < 1 << 62
type NearSamples = Int where 0 <= it <= 1 << 62

// Exactly `samples` samples go by in `rate.frames` frames.
pub type Timebase {
  pub readonly rate: Rate,
  pub readonly sample_rate: Term,
  samples: Product,

  // The half samples in a frame, with 64 bits of fraction, rounded up.
  half_samples: HalfSamples,
  half_samples_fraction: u64,

  // The frames in half a sample, as the nearest 64-bit fraction below that. It's precise enough for
  // the first `near_samples` samples.
  frames_fraction: FramesFraction,
  near_samples: NearSamples,
} where min_frame_samples * rate.frames <= samples <= max_frame_samples * rate.frames
  claim @samples == @sample_rate * @rate.seconds
  claim 0 <= @scaled_half_samples() * @rate.frames - 2 * @samples * (1 << 64) < @rate.frames
  claim 0 < @rate.frames * (1 << 64) - @frames_fraction * 2 * @samples <= 2 * @samples
  claim @near_samples * @samples <= 1 << 62

spec fn Timebase.scaled_half_samples(self) -> Int {
  @half_samples * (1 << 64) + @half_samples_fraction
}

pub type InvalidTimebase = sample_rate | frame_length

pub InvalidTimebase is Shown {
  fn text(self) -> Text {
    match self {
      :sample_rate => "a sample rate must be 1 to {max_term}"
      :frame_length => "a frame must last {min_frame_samples} to {max_frame_samples} samples"
    }
  }
}

pub fn Timebase.new(rate: Rate, sample_rate: Int) -> Timebase fails InvalidTimebase {
  claim succeeds
    == (1 <= sample_rate <= max_term
      and min_frame_samples * rate.frames
        <= sample_rate * rate.seconds
        <= max_frame_samples * rate.frames)
  claim if succeeds {
    identical(result.rate, rate) and result.sample_rate == sample_rate
  }

  if not 1 <= sample_rate <= max_term { fail :sample_rate }
  samples = sample_rate * rate.seconds
  if not min_frame_samples * rate.frames <= samples <= max_frame_samples * rate.frames {
    fail :frame_length
  }

  (frames, halves) = (u64(rate.frames), 2 * u64(samples))
  Timebase {
    rate,
    sample_rate,
    samples,
    half_samples: Int(halves / frames),
    half_samples_fraction: (halves % frames).div_wide(frames - 1, frames).0,
    frames_fraction: (frames - 1).div_wide(u64.max_value(), halves).0,
    near_samples: (1 << 62) / samples,
  }
}

// The sample at which a frame starts, if frame 0 starts at sample 0. It's the nearest one, and a
// tie goes to the later. Returns none if that doesn't fit in an Int.
pub inline fn Timebase.start_of_frame(self, frame: Int) -> Int? {
  claim if result is some(sample) { @is_start_of(frame, sample) }
  claim if -2_000_000_000 <= frame <= 2_000_000_000 { result is not none }
  claim if result is none {
    every sample: Int { not @is_start_of(frame, sample) }
  }

  if 0 <= frame < near_frames { @start_of_near_frame(frame) } else { @start_of_any_frame(frame) }
}

inline fn Timebase.start_of_near_frame(self, frame: Int) -> Int {
  require 0 <= frame < near_frames
  claim @is_start_of(frame, result)

  halves = frame * @half_samples + Int(u64(frame).mul_high(@half_samples_fraction))
  proof high_fraction_is_exact(
    frame, @half_samples, @half_samples_fraction, @rate.frames, @samples, halves,
  )
  (halves + 1) >> 1
}

fn Timebase.start_of_any_frame(self, frame: Int) -> Int? {
  claim if result is some(sample) { @is_start_of(frame, sample) }
  claim if -2_000_000_000 <= frame <= 2_000_000_000 { result is not none }
  claim if result is none {
    every sample: Int { not @is_start_of(frame, sample) }
  }

  frames = i128(@rate.frames)
  start = (2 * i128(frame) * @samples + frames).floor_div(2 * frames)
  prove @is_start_of(frame, start)
  proof start_is_bounded(self, frame, start)
  Int.of(start)
}

// The frame that a sample belongs to, which is the last one that starts at or before it.
pub inline fn Timebase.frame_at(self, sample: Int) -> Int {
  claim every frame: Int {
    if @is_start_of(frame, sample) { result == frame }
  }

  claim every frame: Int {
    if @is_start_of(frame, sample + 1) { result == frame - 1 }
  }

  claim every frame: Int {
    every start: Int {
      if @is_start_of(frame, start) { (frame <= result) == (start <= sample) }
    }
  }

  unsigned = u64.wrap(sample)
  if unsigned < u64(@near_samples) { return @frame_at_near_sample(Int(unsigned)) }
  @frame_at_any_sample(sample)
}

inline fn Timebase.frame_at_near_sample(self, sample: Int) -> Int {
  require 0 <= sample < @near_samples
  claim 2 * result * @samples < (2 * sample + 1) * @rate.frames <= 2 * (result + 1) * @samples

  frame = Int(u64(2 * sample + 1).mul_high(@frames_fraction))
  proof low_fraction_is_exact(2 * sample + 1, @frames_fraction, @rate.frames, @samples, frame)
  frame
}

fn Timebase.frame_at_any_sample(self, sample: Int) -> Int {
  claim 2 * result * @samples < (2 * sample + 1) * @rate.frames <= 2 * (result + 1) * @samples

  Int(((2 * i128(sample) + 1) * @rate.frames - 1).floor_div(2 * i128(@samples)))
}

// The sample at which a label first starts, in a recording that has `origin` at sample 0. A label
// that's earlier in the day than the origin is reached by way of midnight.
pub inline fn Timebase.sample_of(self, label: Label, origin: Label) -> Int {
  require @rate.has(label), @rate.has(origin)
  claim @is_start_of(@rate.frames_between(origin, label), result), result >= 0

  @start_of_near_frame(@rate.frames_between(origin, label))
}

// The label of any sample, in a recording that has `origin` at sample 0. It has the origin's flags.
pub inline fn Timebase.label_at(self, sample: Int, origin: Label) -> Label {
  require @rate.has(origin)
  claim @rate.leads_to(origin, @frame_at(sample), result)

  @rate.step(origin, @frame_at(sample))
}

// One frame's samples, rounded.
internal fn Timebase.frame_length(self) -> Int {
  claim @is_start_of(1, result), min_frame_samples <= result <= max_frame_samples

  @start_of_near_frame(1)
}

internal inline fn Timebase.is_about(self, samples: Int, frames: Size) -> Bool {
  claim result == @lasts_about(samples, frames)

  (i128(samples) * @rate.frames - i128(frames) * @samples).abs() * 2 < @samples
}

// The fewest and the most samples that are about one frame.
internal fn Timebase.lengths_about_one_frame(self) -> (Int, Int) {
  claim @lasts_about(result.0, 1), @lasts_about(result.1, 1), 0 < result.0

  (samples, halves) = (u64(@samples), 2 * u64(@rate.frames))
  (Int(samples / halves) + 1, Int((3 * samples - 1) / halves))
}

// Whether a sample is within half a sample of a frame's exact start, and isn't the earlier of a
// tie. The error is scaled by `rate.frames`, to keep it whole.
pub spec fn Timebase.is_start_of(self, frame: Int, sample: Int) -> Bool {
  error = sample * @rate.frames - frame * @sample_rate * @rate.seconds
  -@rate.frames < 2 * error <= @rate.frames
}

// Whether a count of samples is less than half a frame from the exact length of some frames.
internal spec fn Timebase.lasts_about(self, samples: Int, frames: Int) -> Bool {
  opaque
  length = @sample_rate * @rate.seconds
  -length < 2 * (samples * @rate.frames - frames * length) < length
}
