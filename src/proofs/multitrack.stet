// Stepping through a block by the number of channels visits just one channel's samples.

part of multitrack

// Where a channel's sample is, among those of every channel.
internal spec fn index_of(position: Int, channels: Int, channel: Int) -> Int {
  position * channels + channel - 1
}

// A channel's samples are evenly spaced, and none is left out at the end.
internal proof fn channel_is_every_nth(audio: [i32], channels: Int, channel: Int) {
  require 1 <= channel <= channels
  decreases audio.size

  spec own = channel_of(audio, channels, channel)
  claim 0 <= index_of(own.size, channels, channel) - audio.size < channels
  claim every position, sample in own {
    0 <= index_of(position, channels, channel) < audio.size
      and sample == audio[index_of(position, channels, channel)]
  }

  if audio.size > 0 {
    before = audio[..audio.size - 1]
    channel_is_every_nth(before, channels, channel)
  }
}

// A channel's samples in more audio begin with those that it had.
internal proof fn channel_grows(audio: [i32], block: [i32], channels: Int, channel: Int) {
  decreases block.size
  claim channel_of(audio, channels, channel)
    .is_prefix_of(channel_of(audio + block, channels, channel))

  if block.size > 0 {
    channel_grows(audio, block[..block.size - 1], channels, channel)
  }
}

internal proof fn channel_is_untouched(audio: [i32], other: [i32], channels: Int, channel: Int) {
  require other.size == audio.size
  require every at, sample in other {
    not is_on_channel(at, channels, channel) or sample == audio[at]
  }

  decreases audio.size
  claim channel_of(other, channels, channel) == channel_of(audio, channels, channel)

  if audio.size > 0 {
    channel_is_untouched(audio[..audio.size - 1], other[..other.size - 1], channels, channel)
  }
}

// What a block adds to the timecode's channel.
internal spec fn Multitrack.heard_in(self, block: [i32]) -> [i32] {
  opaque
  whole = @followed_by(block).track().audio
  whole[min(@track().audio.size, whole.size)..]
}

// Where the timecode's first sample is in the next block.
internal spec fn Multitrack.offset(self) -> Int {
  index_of(@track().audio.size, @channels, @channel) - @audio.size
}

internal proof fn block_is_stepped_through(input: Multitrack, block: [i32]) {
  require 1 <= input.channel <= input.channels

  spec (heard, after) = (input.heard_in(block), input.followed_by(block))
  claim identical(after.track(), input.track().followed_by(heard))
  claim after.offset() == input.offset() + heard.size * input.channels - block.size
  claim 0 <= after.offset() < input.channels, 0 <= input.offset() < input.channels

  channel_grows(input.audio, block, input.channels, input.channel)
  channel_is_every_nth(input.audio, input.channels, input.channel)
  channel_is_every_nth(after.audio, input.channels, input.channel)
}

// After `count` steps, the next sample is the channel's next, unless the block has no more of them.
internal proof fn step_is_heard(input: Multitrack, block: [i32], count: Int) {
  require 1 <= input.channel <= input.channels, count >= 0

  spec (heard, at) = (input.heard_in(block), input.offset() + count * input.channels)
  claim (at < block.size) == (count < heard.size), count <= at
  claim if at < block.size { block[at] == heard[count] }

  block_is_stepped_through(input, block)
  channel_is_every_nth(input.audio + block, input.channels, input.channel)
}
