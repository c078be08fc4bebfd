// Times the reader on half an hour of 96 kHz audio, from a clean track to the worst of noise, and
// as one channel of many.

import random { Rng }
import timecode { Reader, Timebase }
import ../support/ltc { square_wave, sync }

const sample_rate = 96_000
const seconds = 1800

// This is a bit's length at 25 frames a second.
const bit_samples = 48.0

// The other channels are loud noise.
fn as_last_of(channels: Size, track: [i32], edit rng: Rng) -> List<i32> {
  List.filled_by(channels * track.size, at => {
    if at % channels == channels - 1 { track[at / channels] } else { i32.wrap(rng.next()) }
  })
}

// Plays the audio over and over, in blocks of this size, and reads its last channel.
fn time_reading(job: Str, audio: [i32], block_size: Size = 4096, channels: Int = 1) {
  timebase = Timebase.new(timecode.fps_25, sample_rate)
  var reader = Reader.new(timebase, 1000, channels, channel: channels), readings = 0
  start = Clock.monotonic()
  while reader.position < seconds * sample_rate {
    for block in audio.chunks(block_size) { readings += reader.read(block).size }
  }

  ms = (Clock.monotonic() - start).ms()
  Console.print("{job.pad_end(32)}{"{ms}".pad_start(6)} ms  ({readings} readings)")
}

fn main() {
  var rng = random.new(1)
  frames = List.filled_by(250, _ => (rng.next() & rng.next()).to_radix(2, 64) + sync)
  track = square_wave(frames.join(""), bit_samples)

  time_reading("a clean track", track)
  time_reading("the same, in blocks of 1", track, block_size: 1)
  time_reading("silence", List.filled(track.size, i32(0)))
  time_reading("nothing but sync words", square_wave(sync.repeat(1250), bit_samples))
  time_reading(
    "an edge at every sample",
    List.filled_by(track.size, at => i32(at % 2 * 16_000 - 8000)),
  )
  time_reading("loud white noise", List.filled_by(track.size, _ => i32(rng.between(-8000, 8000))))

  multitrack = as_last_of(24, track, edit rng)
  time_reading("the last of 24 channels", multitrack, channels: 24)
  time_reading("the same, in blocks of 24", multitrack, block_size: 24, channels: 24)
  time_reading("the last of 256 channels", as_last_of(256, track, edit rng), channels: 256)
}
