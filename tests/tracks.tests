// Writes timecode tracks for tests to read. Bits are text, in the order played.

import timecode { Rate, Reader, Reading, Timebase }

pub const sync = "0011111111111101"

// A frame with a word's digits, and these other bits set. A digit begins at every eighth bit.
pub fn frame(word: u64, ones: [Int] = []) -> Text {
  var bits = [false; 64]
  for bit in ones { bits[bit] = true }
  widths = [4, 2, 4, 3, 4, 3, 4, 2]
  for field, digit in [0, 1, 4, 5, 6, 7, 8, 9] {
    for bit in 0..widths[field] {
      if (word >> (4 * digit + bit)) & 1 == 1 { bits[8 * field + bit] = true }
    }
  }

  bits.map(bit => if bit { "1" } else { "0" }).join("") + sync
}

// So many frames from a label on, each with these other bits set.
pub fn take_bits(rate: Rate, first: Str, frames: Size, ones: [Int] = []) -> Text {
  label = rate.parse(first)
  List.filled_by(frames, i => frame(rate.step(label, i).word, ones)).join("")
}

pub const user_bits: List<Int> = List.filled_by(32, i => 8 * (i / 4) + 4 + i % 4)

// A square wave of ±8,000 that starts high, with each edge at the nearest sample.
pub fn square_wave(bits: Str, bit_samples: F64 = 24.0) -> List<i32> {
  var audio = List<i32>(), level = i32(-8000)
  for half in 0..2 * bits.size {
    if half % 2 == 0 or bits[half / 2] == '1' { level = -level }
    audio.grow_to(nearest(F64(half + 1) * bit_samples / 2.0), level)
  }

  audio
}

pub fn nearest(samples: F64) -> Int { samples.round().to_int() else panic("a track is short") }

pub fn silence(samples: Size) -> List<i32> { List.filled(samples, i32(0)) }

pub fn negated(audio: [i32]) -> List<i32> { audio.map(sample => -sample) }

// The first sample of each track in turn, then the second of each, and so on.
pub fn interleaved(tracks: [List<i32>]) -> List<i32> {
  List.filled_by(tracks.size * tracks[0].size, at => tracks[at % tracks.size][at / tracks.size])
}

// Reads audio in blocks of these sizes, which are used over and over. With none, it's one block.
pub fn read(
  timebase: Timebase,
  audio: [i32],
  sizes: [Int] = [],
  threshold: Int = 1000,
  channels: Int = 1,
  channel: Int = 1,
) -> List<Reading> {
  var reader = Reader.new(timebase, threshold, channels, channel), readings = List<Reading>()
  var rest = audio
  while sizes.sum() > 0 and not rest.is_empty() {
    for size in sizes {
      block = rest.first_items(size)
      readings.append(reader.read(block))
      rest = rest[block.size..]
    }
  }

  readings.append(reader.read(rest))
  expect reader.position == (audio.size + channels - channel) / channels
  readings
}
