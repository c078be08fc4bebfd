// Which samples of interleaved audio are the timecode's. A `Reader` is proved to hear just these.

part proofs/multitrack

import ./timebase { Timebase }
import ./track { Track }

// The arguments of `Reader.new`, and all the audio that's been read, of every channel.
pub spec data Multitrack {
  timebase: Timebase,
  threshold: Int,
  channels: Int,
  channel: Int,
  audio: List<i32>,
}

pub spec fn Multitrack.followed_by(self, block: [i32]) -> Multitrack {
  Multitrack { ..self, audio: @audio + block }
}

// The timecode's channel by itself.
pub spec fn Multitrack.track(self) -> Track {
  Track {
    timebase: @timebase,
    threshold: @threshold,
    audio: channel_of(@audio, @channels, @channel),
  }
}

internal spec fn channel_of(audio: [i32], channels: Int, channel: Int) -> [i32] {
  opaque

  claim result.size <= audio.size

  last = audio.last() else return []
  before = channel_of(audio[..audio.size - 1], channels, channel)
  if is_on_channel(audio.size - 1, channels, channel) { before + [last] } else { before }
}

// The channels take turns, and are counted from 1.
internal spec fn is_on_channel(at: Int, channels: Int, channel: Int) -> Bool {
  channels >= 1 and at % channels + 1 == channel
}
