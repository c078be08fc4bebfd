// Writes timecode audio for the tests, the scripts in test/ and the benchmarks. Bits are text, in
// the order played.

import timecode { Rate }

pub const sync = "0011111111111101"

pub const user_bits: List<Int> = List.filled_by(32, i => 8 * (i / 4) + 4 + i % 4)

// A frame with a word's digits, and these other bits set. A digit begins at every eighth bit.
pub fn frame(word: u64, ones: [Int] = []) -> Text {
  var bits = [false; 64]
  for bit in ones { bits[bit] = true }
  widths = [4, 2, 4, 3, 4, 3, 4, 2]
  for field, digit in [0, 1, 4, 5, 6, 7, 8, 9] {
    for bit in 0..widths[field] {
      if (word >> (4 * digit + bit)) & 1 == 1 { bits[8 * field + bit] = true }
    }
  }

  bits.map(bit => if bit { "1" } else { "0" }).join("") + sync
}

// A frame for each word, one straight after another.
pub fn frames(words: [u64], ones: [Int] = []) -> Text {
  words.map(word => frame(word, ones)).join("")
}

// So many frames from a label on.
pub fn take_bits(rate: Rate, first: Str, count: Size, ones: [Int] = []) -> Text {
  label = rate.parse(first)
  frames(List.filled_by(count, i => rate.step(label, i).word), ones)
}

// A square wave that's being written. It has reached `level` and `time`, which is in samples.
pub data Wave { audio: List<i32> = [], level: i32, time: F64 = 0.0 }

// Each bit begins with an edge, and a 1 has another in its middle. Each is at the nearest sample.
pub fn Wave.add(edit self, bits: Str, bit_samples: F64) {
  for half in 0..2 * bits.size {
    if half % 2 == 0 or bits[half / 2] == '1' { @level = -@level }
    @audio.grow_to(nearest(@time + F64(half + 1) * bit_samples / 2.0), @level)
  }

  @time += F64(bits.size) * bit_samples
}

// A wave of ±8,000 that starts high. A bit is 24 samples at 25 frames a second and 48 kHz.
pub fn square_wave(bits: Str, bit_samples: F64 = 24.0) -> List<i32> {
  var wave = Wave { level: -8000 }
  wave.add(bits, bit_samples)
  wave.audio
}

pub fn nearest(samples: F64) -> Int { samples.round().to_int() else panic("a track is short") }
