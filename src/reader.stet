// Reads SMPTE longitudinal timecode from a tape's audio track, a block at a time.

import ./framer { Framer, Position }
import ./tape { Reading, max_sample }
import ./timebase { Timebase }
import ./track { Track, level_of, sample_is_heard }

// A frame has two bits for the tens of its frames.
const max_labels_per_second = 40

// This gives a half bit 4 samples. With fewer, rounding could turn a clean gap into another.
const min_frame_samples = 640

const max_threshold = 0x7fff_ffff

type Threshold = i32 where it >= 1

table Level | sign: Int {
  neither   | 0
  high      | 1
  low       | -1
}

pub type Reader {
  // How many samples have been read, which is the position of the next one.
  pub readonly position: Position = 0,

  threshold: Threshold,
  level: Level = :neither,
  framer: Framer,

  // All that's been read. It's what the other fields stand for.
  internal readonly track: ProofOnly<Track>,
}
  claim @position == @track.audio.size, @threshold == @track.threshold
  claim has_heard(@level, @framer, @track)

spec fn has_heard(level: Level, framer: Framer, track: Track) -> Bool {
  level.sign == level_of(track.audio, track.threshold)
    and identical(framer.edges(), track.edges())
    and framer.is_current()
}

pub type InvalidReader = labels_per_second | frame_length | threshold

pub InvalidReader is Shown {
  fn text(self) -> Text {
    match self {
      :labels_per_second => "audio timecode has at most {max_labels_per_second} labels a second"
      :frame_length => "a frame of audio must last at least {min_frame_samples} samples"
      :threshold => "a threshold must be 1 to {max_threshold}"
    }
  }
}

// The level turns high at a sample of `threshold` or more, and low at one of `-threshold` or less.
pub fn Reader.new(timebase: Timebase, threshold: Int) -> Reader fails InvalidReader {
  claim succeeds
    == (timebase.rate.labels_per_second <= 40
      and timebase.sample_rate * timebase.rate.seconds >= 640 * timebase.rate.frames
      and 1 <= threshold < 1 << 31)
  claim if succeeds {
    identical(result.track, Track { timebase, threshold, audio: [] })
  }

  rate = timebase.rate
  if rate.labels_per_second > max_labels_per_second { fail :labels_per_second }
  if timebase.sample_rate * rate.seconds < min_frame_samples * rate.frames { fail :frame_length }
  if not 1 <= threshold <= max_threshold { fail :threshold }
  Reader {
    threshold: i32(threshold),
    framer: Framer.new(timebase),
    track: proof_only(Track { timebase, threshold, audio: [] }),
  }
}

// Takes the next samples of one channel, and returns the readings that they complete, in order.
pub fn Reader.read(edit self, block: [i32]) -> List<Reading> {
  // This is as far as a tape's samples go. At 192 kHz, it's 380,000 years.
  require @position + block.size <= max_sample
  claim identical(@track, (old @track).followed_by(block))
  claim @track.readings() == (old @track).readings() + result
  claim terminates

  var readings = List<Reading>()
  for at, sample in block {
    invariant has_heard(@level, @framer, @track.followed_by(block[..at]))

    proof sample_is_heard(@track, block, at)
    level = level_after(@level, sample, @threshold)
    if level == @level { continue }
    @level = level
    if @framer.add(@position + at) is some(reading) { readings.push(reading) }
  }

  @position += block.size
  @track = proof_only(@track.followed_by(block))
  readings
}

inline fn level_after(level: Level, sample: i32, threshold: Threshold) -> Level {
  if sample >= threshold { :high } else if sample <= -threshold { :low } else { level }
}
