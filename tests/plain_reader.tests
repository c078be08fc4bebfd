// A plain reader to compare the package's with. It keeps every edge, and reads forward from each.

import timecode { Flag, Reading, Timebase }

pub fn read_plainly(timebase: Timebase, audio: [i32], threshold: Int) -> List<Reading> {
  edges = edges_of(audio, threshold)
  gaps =
    List.filled_by(max(edges.size - 1, 0), at => half_bits(timebase, edges[at + 1] - edges[at]))

  var frames = List<Frame>()
  for first in 0..gaps.size {
    if frame_from(gaps, first) is some(frame) { frames.push(frame) }
  }

  var kept = List<Frame>()
  for frame in frames.sorted_by(each => each.end) {
    if not kept.any(other => other.first < frame.end and frame.first < other.end) {
      kept.push(frame)
    }
  }

  per_second = timebase.rate.labels_per_second
  kept.map(frame => Reading { word: word_of(frame.bits, per_second), sample: edges[frame.first] })
}

fn edges_of(audio: [i32], threshold: Int) -> List<Int> {
  var edges = List<Int>(), level = 0
  for at, sample in audio {
    before = level
    if sample >= threshold { level = 1 }
    if sample <= -threshold { level = -1 }
    if level != before { edges.push(at) }
  }

  edges
}

fn half_bits(timebase: Timebase, samples: Int) -> Int {
  frame = timebase.sample_rate * timebase.rate.seconds
  (2 * samples * 160 * timebase.rate.frames + frame) / (2 * frame)
}

// Its gaps are `first..end`.
data Frame { first: Int, end: Int, bits: Text }

fn frame_from(gaps: [Int], first: Int) -> Frame? {
  var bits = "", end = first
  while bits.size < 80 {
    if gaps.get(end) == 2 {
      bits.add("0")
      end += 1
    } else if gaps.get(end) == 1 and (bits.size == 79 or gaps.get(end + 1) == 1) {
      bits.add("1")
      end += if bits.size == 80 { 1 } else { 2 }
    } else {
      return none
    }
  }

  if bits.ends_with("0011111111111101") { Frame { first, end, bits } } else { none }
}

fn word_of(bits: Str, per_second: Int) -> u64 {
  var word = digit(bits, 56, 57) * 0x10_00_00_0000 + digit(bits, 48, 51) * 0x01_00_00_0000
  word += digit(bits, 40, 42) * 0x10_00_0000 + digit(bits, 32, 35) * 0x01_00_0000
  word += digit(bits, 24, 26) * 0x10_0000 + digit(bits, 16, 19) * 0x01_0000
  word += digit(bits, 8, 9) * 0x10 + digit(bits, 0, 3)

  flags: List<Flag> = [:drop_frame, :color_frame, :group_0, :group_1, :group_2]
  for index, bit in if per_second == 25 { [10, 11, 27, 58, 43] } else { [10, 11, 43, 58, 59] } {
    if bits[bit] == '1' { word += flags[index].bit() }
  }

  word
}

fn digit(bits: Str, lowest: Int, highest: Int) -> u64 {
  var value = u64(0)
  for bit in reverse lowest..highest + 1 { value = 2 * value + u64(bits[bit] - '0') }
  value
}
