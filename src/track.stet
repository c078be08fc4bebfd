// What a timecode track's readings have to be, an edge at a time. A `Reader` is proved to give just
// these.

part proofs/backward_track, proofs/clean_track, proofs/damaged_track, proofs/track

import ./digits
import ./ltc_word
import ./tape { Reading, max_sample }
import ./timebase { Timebase }

// One channel's audio, and the settings that it's read with. `Multitrack.track` picks it out of
// what a reader is given.
pub spec data Track { timebase: Timebase, threshold: Int, audio: List<i32> }

pub spec fn Track.followed_by(self, block: [i32]) -> Track {
  Track { ..self, audio: @audio + block }
}

pub spec fn Track.readings(self) -> [Reading] { @edges().readings_before(@edges().samples.size) }

pub spec fn Track.edges(self) -> Edges {
  Edges { timebase: @timebase, samples: edges_in(@audio, @threshold) }
}

// The level after some audio, which is 1 for high, -1 for low and 0 for neither.
internal spec fn level_of(audio: [i32], threshold: Int) -> Int {
  opaque
  last = audio.last() else return 0
  if last >= threshold { return 1 }
  if last <= -threshold { -1 } else { level_of(audio[..audio.size - 1], threshold) }
}

// The positions of the samples that change the level.
internal spec fn edges_in(audio: [i32], threshold: Int) -> [Int] {
  opaque

  claim result.size <= audio.size

  if audio.is_empty() { return [] }
  before = audio[..audio.size - 1]
  if level_of(audio, threshold) == level_of(before, threshold) {
    edges_in(before, threshold)
  } else {
    edges_in(before, threshold) + [before.size]
  }
}

// The nearest whole number of half bits, with a tie going up. A frame has 160.
internal spec fn half_bits(timebase: Timebase, samples: Int) -> Int {
  opaque
  length = timebase.sample_rate * timebase.rate.seconds
  (2 * samples * 160 * timebase.rate.frames + length).floor_div(2 * length)
}

// The positions of a track's edges. Each `at`, `first` and `last` below is an index into them.
pub spec data Edges { timebase: Timebase, samples: List<Int> }

// The readings that the first so many edges complete.
pub spec fn Edges.readings_before(self, count: Int) -> [Reading] {
  opaque
  if count <= 0 { return [] }
  last = count - 1
  first = @first_edge(@first_free(last), last)
  if first < last {
    @readings_before(last) + [@reading(first, last)]
  } else {
    @readings_before(last)
  }
}

// Of the first so many edges, the last that completed a reading, or else 0. A frame that begins
// before it would share a gap with that reading's.
internal spec fn Edges.first_free(self, count: Int) -> Int {
  opaque

  claim 0 <= result <= max(count - 1, 0)

  if count <= 0 { return 0 }
  last = count - 1
  if @first_edge(@first_free(last), last) < last { last } else { @first_free(last) }
}

// The first edge from here on that begins a frame which `last` completes, or else `last`.
internal spec fn Edges.first_edge(self, from: Int, last: Int) -> Int {
  opaque

  decreases max(last - from, 0)
  claim result == last or (from <= result < last and @is_frame(result, last))
  claim every first in from..result { not @is_frame(first, last) }

  if from >= last { return last }
  if @is_frame(from, last) { from } else { @first_edge(from + 1, last) }
}

pub spec fn Edges.reading(self, first: Int, last: Int) -> Reading {
  opaque
  word = ltc_word.word_of(packed(@bits(first, last)), @timebase.rate.labels_per_second)
  Reading { word, sample: @sample(first) }
}

// Whether the gaps between two edges are a frame.
pub spec fn Edges.is_frame(self, first: Int, last: Int) -> Bool {
  opaque
  bits = @bits(first, last)
  @is_unbroken(first, last) and bits.size == 80 and every at in 64..80 { bits[at] == sync_bit(at) }
}

// Whether frames begin at these edges, one straight after another, from the track's first edge.
// The last number is that of the edge after the last frame's.
internal spec fn Edges.is_clean(self, starts: [Int]) -> Bool {
  starts.first() == 0 and every at in 0..starts.size - 1 {
    @is_frame(starts[at], starts[at + 1] - 1) and (at == 0 or @gap(starts[at] - 1) == 1)
  }
}

// Whether a frame comes straight after a whole sync word, which begins at the edge `from`.
internal spec fn Edges.follows_sync(self, from: Int, first: Int, last: Int) -> Bool {
  bits = @bits(from, last)
  @is_frame(first, last) and @is_unbroken(from, last) and bits.size == 96 and has_sync_at(bits, 0)
}

// Whether these gaps are another track's in reverse order, from its edge `from` back. The first may
// be anything, since it begins where that track was cut off, and not at one of its edges.
internal spec fn Edges.reverses(self, other: Edges, from: Int) -> Bool {
  every at in 1..@samples.size - 1 { @gap(at) == other.gap(from - at) }
}

spec fn has_sync_at(bits: [Bool], from: Int) -> Bool {
  0 <= from <= bits.size - 16
    and every at in from..from + 16 { bits[at] == sync_bit(64 + at - from) }
}

// Bits 64 to 79 are 0011111111111101.
internal spec fn sync_bit(at: Int) -> Bool { at != 64 and at != 65 and at != 78 }

// Whether the gaps between two edges spell bits, and end with the first gap of a 1.
internal spec fn Edges.is_unbroken(self, first: Int, last: Int) -> Bool {
  opaque

  decreases max(last - first, 0)
  claim if result { 0 <= first < last < @samples.size }

  if first + 1 >= last { return first + 1 == last and @gap(first) == 1 }
  if @gap(first) == 2 { return @is_unbroken(first + 1, last) }
  @gap(first) == 1 and @gap(first + 1) == 1 and @is_unbroken(first + 2, last)
}

// The bits that unbroken gaps spell, in the order played.
internal spec fn Edges.bits(self, first: Int, last: Int) -> [Bool] {
  opaque

  decreases max(last - first, 0)

  if first >= last { return [] }
  if @gap(first) == 2 { [false] + @bits(first + 1, last) } else { [true] + @bits(first + 2, last) }
}

// The half bits from an edge to the next, or 0 if there's no such gap.
pub spec fn Edges.gap(self, at: Int) -> Int {
  opaque

  claim result == 0 or 0 <= at < @samples.size - 1

  if 0 <= at < @samples.size - 1 { half_bits(@timebase, @sample(at + 1) - @sample(at)) } else { 0 }
}

pub spec fn Edges.sample(self, at: Int) -> Int {
  if 0 <= at < @samples.size and 0 <= @samples[at] <= max_sample { @samples[at] } else { 0 }
}

// The first 64 bits as a number, with the first played as its lowest.
internal spec fn packed(bits: [Bool]) -> u64 {
  opaque
  first = bits.first() else return 0
  (packed(bits[1..]) <<% 1) | u64(first)
}
