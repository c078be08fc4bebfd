// What a caller can count on from a reader, in terms of the audio that it's given.

part proofs/reader_promises

import ./digits
import ./multitrack { Multitrack, channel_is_every_nth, channel_is_untouched }
import ./reader { Reader }
import ./tape { Reading, max_sample, samples_increase }
import ./timebase { Timebase }
import ./track {
  Track, clean_frames_are_read, edges_in, edges_rise, frame_after_sync_is_read, half_bits, level_of,
  no_frame_is_backward, readings_are_frames, readings_rise,
}

// However the audio is cut into blocks, the readings are those of the timecode's whole track. So
// what's said below of a track's readings holds for every reader.
pub fn blocks_make_no_difference(
  timebase: Timebase,
  threshold: Int,
  channels: Int,
  channel: Int,
  blocks: [List<i32>],
) -> List<Reading> {
  proved require joined(blocks).size <= max_sample
  claim if succeeds {
    result
      == Multitrack { timebase, threshold, channels, channel, audio: joined(blocks) }.track()
        .readings()
  }

  var reader = Reader.new(timebase, threshold, channels, channel), capture = List<Reading>()
  for at, block in blocks {
    invariant identical(reader.input, Multitrack {
      timebase,
      threshold,
      channels,
      channel,
      audio: joined(blocks[..at]),
    })

    invariant capture == reader.input.track().readings()

    capture.append(reader.read(block))
  }

  capture
}

spec fn joined(blocks: [List<i32>]) -> [i32] { blocks.flat_map(block => block) }

// Take the timecode's sample of each moment, including a last moment that's cut short after it. A
// reader of just those, as one channel, has the same readings and the same position.
pub proof fn a_channel_reads_as_it_would_alone(input: Multitrack, own: [i32]) {
  spec (channels, channel) = (input.channels, input.channel)

  require 1 <= channel <= channels
  require own.size == (input.audio.size + channels - channel) / channels
  require every moment, sample in own { input.audio.get(moment * channels + channel - 1) == sample }

  spec alone = Multitrack { ..input, channels: 1, channel: 1, audio: own }
  claim input.track().audio == own, alone.track().audio == own
  claim input.track().readings() == alone.track().readings()

  channel_is_every_nth(input.audio, channels, channel)
  channel_is_every_nth(own, 1, 1)
}

// Whatever is recorded over the other channels, the readings stay the same.
pub proof fn other_channels_make_no_difference(input: Multitrack, other: [i32]) {
  require 1 <= input.channel <= input.channels, other.size == input.audio.size
  require every at, sample in other {
    at % input.channels != input.channel - 1 or sample == input.audio[at]
  }

  claim Multitrack { ..input, audio: other }.track().readings() == input.track().readings()

  channel_is_untouched(input.audio, other, input.channels, input.channel)
}

// The lowest sample has no negative, so upside down it's the highest.
pub proof fn wiring_makes_no_difference(track: Track, inverted: [i32]) {
  require 1 <= track.threshold < 1 << 31, is_upside_down(track.audio, inverted)
  claim Track { ..track, audio: inverted }.readings() == track.readings()

  levels_are_opposite(track.audio, inverted, track.threshold)
}

spec fn is_upside_down(audio: [i32], inverted: [i32]) -> Bool {
  inverted.size == audio.size
    and every at, sample in audio { inverted[at] == min(-Int(sample), (1 << 31) - 1) }
}

// Every reading is a frame that's in the audio, at the edge that begins it.
pub proof fn nothing_is_invented(track: Track, reading: Reading) {
  require track.readings().has(reading)

  spec edges = track.edges()
  claim any last in 0..edges.samples.size {
    any first in 0..last {
      edges.is_frame(first, last) and reading == edges.reading(first, last)
    }
  }

  readings_are_frames(edges, edges.samples.size, reading)
}

// The readings' samples increase and are in range, which is just when `Tape.new` succeeds.
pub proof fn a_tape_accepts_the_readings(track: Track) {
  require track.audio.size <= max_sample
  claim samples_increase(track.readings(), track.readings().size)

  edges_rise(track.audio, track.threshold)
  readings_rise(track.edges(), track.edges().samples.size)
}

// Whatever its bits, a track of whole frames gives each of them once, and nothing else.
pub proof fn a_clean_track_gives_every_frame(track: Track, starts: [Int]) {
  spec edges = track.edges()

  require edges.is_clean(starts), starts.last() == edges.samples.size

  claim track.readings().size == starts.size - 1
  claim every at, reading in track.readings() {
    reading == edges.reading(starts[at], starts[at + 1] - 1)
  }

  clean_frames_are_read(edges, starts, starts.size - 1)
}

// A gap of 1 or 2 half bits is measured right if it's up to 10% too long or too short, and then up
// to a sample more.
pub proof fn speed_makes_no_difference(
  timebase: Timebase,
  threshold: Int,
  count: Int,
  samples: Int,
) {
  spec (length, parts) = (timebase.sample_rate * timebase.rate.seconds, 160 * timebase.rate.frames)

  require Reader.new(timebase, threshold) returns _, 1 <= count <= 2
  require 9 * count * length <= 10 * (samples + 1) * parts
  require 10 * (samples - 1) * parts <= 11 * count * length

  claim half_bits(timebase, samples) == count

  prove length >= 4 * parts
  prove 2 * count * length <= 2 * samples * parts + length < 2 * (count + 1) * length
}

// Whatever came earlier, a label is read if its frame and the sync word before it are whole. So
// damage can only cost the one frame after those that it's in. At over 30 labels a second, that
// isn't always so: see rule 11 in NOTES.md.
pub proof fn damage_does_not_spread(track: Track, from: Int, first: Int, last: Int) {
  spec rate = track.timebase.rate
  spec reading = track.edges().reading(first, last)

  require track.edges().follows_sync(from, first, last)
  require rate.labels_per_second <= 30, rate.accepts(reading.word)

  claim track.readings().has(reading)

  frame_after_sync_is_read(track.edges(), from, first, last)
}

// A clean track of labels gives nothing when it's played backward, from any of its edges, whatever
// its flags and user bits. At over 30 labels a second, that isn't always so: see rule 15 in
// NOTES.md.
pub proof fn backward_audio_gives_nothing(track: Track, starts: [Int], backward: Track, from: Int) {
  spec (edges, per_second) = (track.edges(), track.timebase.rate.labels_per_second)

  require edges.is_clean(starts), starts.last() == edges.samples.size, per_second <= 30
  require every reading in track.readings() { digits.is_time(reading.word, per_second) }
  require backward.edges().reverses(edges, from)

  claim backward.readings().is_empty()

  no_frame_is_backward(edges, starts, backward.edges(), from)
}
