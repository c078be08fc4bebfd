// Reads SMPTE longitudinal timecode from a tape's audio track, a block at a time.

import ./framer { Framer, Position }
import ./level { Level, Threshold }
import ./multitrack { Multitrack, block_is_stepped_through, step_is_heard }
import ./tape { Reading, max_sample }
import ./timebase { Timebase }
import ./track { Track, level_of, sample_is_heard }

// A frame has two bits for the tens of its frames.
const max_labels_per_second = 40

// This gives a half bit 4 samples. With fewer, rounding could turn a clean gap into another.
const min_readable_frame_samples = 640

const max_threshold = 0x7fff_ffff
const max_channels = 256

type Channels = Int where 1 <= it <= max_channels
type Offset = Int where 0 <= it < max_channels

pub type Reader {
  // How many samples of the timecode's channel have been read, which is the position of the next.
  pub readonly position: Position = 0,

  channels: Channels,

  // Where the timecode's first sample is in the next block. A block may end on any channel.
  offset: Offset,

  threshold: Threshold,
  level: Level,
  framer: Framer,

  // All that's been read. It's what the other fields stand for.
  internal readonly input: ProofOnly<Multitrack>,
}
  claim @position == @input.track().audio.size, @threshold == @input.threshold
  claim @channels == @input.channels, 1 <= @input.channel <= @channels, @offset == @input.offset()
  claim has_heard(@level, @framer, @input.track())

spec fn has_heard(level: Level, framer: Framer, track: Track) -> Bool {
  level.is_sign(level_of(track.audio, track.threshold), track.threshold)
    and identical(framer.edges(), track.edges())
    and framer.is_current()
}

pub type InvalidReader = labels_per_second | frame_length | threshold | channels | channel

pub InvalidReader is Shown {
  fn text(self) -> Text {
    match self {
      :labels_per_second => "audio timecode has at most {max_labels_per_second} labels a second"
      :frame_length => "a frame of audio must last at least {min_readable_frame_samples} samples"
      :threshold => "a threshold must be 1 to {max_threshold}"
      :channels => "audio must have 1 to {max_channels} channels"
      :channel => "the timecode's channel must be one of the audio's, counted from 1"
    }
  }
}

// The level turns high at a sample of `threshold` or more, and low at one of `-threshold` or less.
// The audio has `channels` interleaved, and the timecode is on `channel`, counted from 1.
pub fn Reader.new(timebase: Timebase, threshold: Int, channels: Int = 1, channel: Int = 1) -> Reader
    fails InvalidReader {
  claim succeeds
    == (timebase.rate.labels_per_second <= 40
      and timebase.sample_rate * timebase.rate.seconds >= 640 * timebase.rate.frames
      and 1 <= threshold < 1 << 31
      and 1 <= channel <= channels <= 256)
  claim if succeeds {
    identical(result.input, Multitrack { timebase, threshold, channels, channel, audio: [] })
  }

  rate = timebase.rate
  if rate.labels_per_second > max_labels_per_second { fail :labels_per_second }
  if timebase.sample_rate * rate.seconds < min_readable_frame_samples * rate.frames {
    fail :frame_length
  }

  if not 1 <= threshold <= max_threshold { fail :threshold }
  if not 1 <= channels <= max_channels { fail :channels }
  if not 1 <= channel <= channels { fail :channel }
  Reader {
    channels,
    offset: channel - 1,
    threshold: i32(threshold),
    level: Level.neither(i32(threshold)),
    framer: Framer.new(timebase),
    input: proof_only(Multitrack { timebase, threshold, channels, channel, audio: [] }),
  }
}

// Takes the next samples of the audio, and returns the readings that they complete, in order.
pub fn Reader.read(edit self, block: [i32]) -> List<Reading> {
  // This is as far as a tape's samples go. At 192 kHz, it's 380,000 years.
  require @position + block.size <= max_sample
  claim identical(@input, (old @input).followed_by(block))
  claim @input.track().readings() == (old @input).track().readings() + result
  claim terminates

  spec (before, heard) = (@input.track(), @input.heard_in(block))
  proof block_is_stepped_through(@input, block)
  var readings = List<Reading>(), at: Int = @offset, position = @position
  while at < block.size {
    invariant at == @offset + (position - @position) * @channels
    invariant has_heard(@level, @framer, before.followed_by(heard[..position - @position]))
    invariant @framer.edges().readings_before(@framer.edges().samples.size)
      == before.readings() + readings

    proof step_is_heard(@input, block, position - @position)
    proof sample_is_heard(before, heard, position - @position)
    if @level.is_changed_by(block[at]) {
      @level = Level.after_edge(block[at], @threshold)
      if @framer.add(position) is some(reading) { readings.push(reading) }
    }

    at += @channels
    position += 1
  }

  proof step_is_heard(@input, block, position - @position)
  @position = position
  @offset = at - block.size
  @input = proof_only(@input.followed_by(block))
  readings
}
