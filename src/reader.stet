// Reads SMPTE longitudinal timecode from a tape's audio track, a block at a time.

import ./framer { Framer, Position }
import ./tape { Reading, max_sample }
import ./timebase { Timebase }

// A frame has two bits for the tens of its frames.
const max_labels_per_second = 40

// This gives a half bit 4 samples. With fewer, rounding could turn a clean gap into another.
const min_frame_samples = 640

const max_threshold = 0x7fff_ffff

type Threshold = i32 where it >= 1
type Level = neither | high | low

pub type Reader {
  // How many samples have been read, which is the position of the next one.
  pub readonly position: Position = 0,

  threshold: Threshold,
  level: Level = :neither,
  framer: Framer,
}

pub type InvalidReader = labels_per_second | frame_length | threshold

pub InvalidReader is Shown {
  fn text(self) -> Text {
    match self {
      :labels_per_second => "audio timecode has at most {max_labels_per_second} labels a second"
      :frame_length => "a frame of audio must last at least {min_frame_samples} samples"
      :threshold => "a threshold must be 1 to {max_threshold}"
    }
  }
}

// The level turns high at a sample of `threshold` or more, and low at one of `-threshold` or less.
pub fn Reader.new(timebase: Timebase, threshold: Int) -> Reader fails InvalidReader {
  rate = timebase.rate
  if rate.labels_per_second > max_labels_per_second { fail :labels_per_second }
  if timebase.sample_rate * rate.seconds < min_frame_samples * rate.frames { fail :frame_length }
  if not 1 <= threshold <= max_threshold { fail :threshold }
  Reader { threshold: i32(threshold), framer: Framer.new(timebase) }
}

// Takes the next samples of one channel, and returns the readings that they complete, in order.
pub fn Reader.read(edit self, block: [i32]) -> List<Reading> {
  // This is as far as a tape's samples go. At 192 kHz, it's 380,000 years.
  require @position + block.size <= max_sample

  var readings = List<Reading>()
  for at, sample in block {
    level = level_after(@level, sample, @threshold)
    if level == @level { continue }
    @level = level
    if @framer.add(@position + at) is some(reading) { readings.push(reading) }
  }

  @position += block.size
  readings
}

inline fn level_after(level: Level, sample: i32, threshold: Threshold) -> Level {
  if sample >= threshold { :high } else if sample <= -threshold { :low } else { level }
}
