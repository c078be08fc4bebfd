// Helpers for the tests that read audio. The audio itself is written by support/ltc.stet.

import timecode { Reader, Reading, Tape, Timebase, fps_25 }

// A frame is 1,920 samples, and a bit is 24.
pub fn pal() -> Timebase { Timebase.new(fps_25, 48_000) }

pub fn silence(samples: Size) -> List<i32> { List.filled(samples, i32(0)) }

pub fn negated(audio: [i32]) -> List<i32> { audio.map(sample => -sample) }

// The first sample of each track in turn, then the second of each, and so on.
pub fn interleaved(tracks: [List<i32>]) -> List<i32> {
  List.filled_by(tracks.size * tracks[0].size, at => tracks[at % tracks.size][at / tracks.size])
}

// Reads audio in blocks of these sizes, which are used over and over. With none, it's one block.
pub fn read(
  timebase: Timebase,
  audio: [i32],
  sizes: [Int] = [],
  threshold: Int = 1000,
  channels: Int = 1,
  channel: Int = 1,
) -> List<Reading> {
  var reader = Reader.new(timebase, threshold, channels, channel), readings = List<Reading>()
  var rest = audio
  while sizes.sum() > 0 and not rest.is_empty() {
    for size in sizes {
      block = rest.first_items(size)
      readings.append(reader.read(block))
      rest = rest[block.size..]
    }
  }

  readings.append(reader.read(rest))
  expect reader.position == (audio.size + channels - channel) / channels
  readings
}

// Reads audio, and maps its readings with dropouts allowed.
pub fn read_tape(audio: [i32], timebase: Timebase = pal()) -> Tape {
  Tape.new(timebase, read(timebase, audio), max_dropout: 10)
}
