// Gaps can be read backward in just one way, and later edges don't change what earlier ones spell.

part of track

// The edge that ends the bit which begins at this one. A 0 is one whole gap, and a 1 is two halves.
spec fn Edges.after_bit(self, first: Int) -> Int {
  if @gap(first) == 2 { first + 1 } else { first + 2 }
}

// Whether the gaps between two edges spell what could be a frame's bits from `index` on.
internal spec fn Edges.is_tail(self, first: Int, last: Int, index: Int) -> Bool {
  bits = @bits(first, last)
  @is_unbroken(first, last)
    and bits.size == 80 - index
    and every at in max(index, 64)..80 { bits[at - index] == sync_bit(at) }
}

// Of the two ways to pair up a series of half bits, only one comes out even.
proof fn halves_pair_one_way(edges: Edges, at: Int, last: Int) {
  require edges.gap(at) == 1, edges.is_unbroken(at, last)
  decreases max(last - at, 0)
  claim not edges.is_unbroken(at + 1, last)

  if edges.is_unbroken(at + 1, last) { halves_pair_one_way(edges, at + 1, last) }
}

// So a longer series has a shorter one's bits at its end, and a whole bit just before them.
proof fn longer_passes_through(edges: Edges, long: Int, short: Int, last: Int) {
  require long < short, edges.is_unbroken(long, last), edges.is_unbroken(short, last)
  decreases short - long
  claim edges.gap(short - 1) == 2
    or (long <= short - 2 and edges.gap(short - 1) == 1 and edges.gap(short - 2) == 1)

  spec (all, rest) = (edges.bits(long, last), edges.bits(short, last))
  claim all.size > rest.size and all[all.size - rest.size - 1] == (edges.gap(short - 1) == 1)

  next = edges.after_bit(long)
  if edges.gap(long) == 1 { halves_pair_one_way(edges, long, last) }
  if next < short { longer_passes_through(edges, next, short, last) }
}

internal proof fn last_gap_is_half(edges: Edges, first: Int, last: Int) {
  require edges.is_unbroken(first, last)
  decreases max(last - first, 0)
  claim edges.gap(last - 1) == 1

  if first + 1 < last { last_gap_is_half(edges, edges.after_bit(first), last) }
}

// Any frame that ends with a tail has it as its own.
internal proof fn frame_has_tail(edges: Edges, first: Int, tail: Int, last: Int, index: Int) {
  require 0 <= index < 80, edges.is_frame(first, last), edges.is_tail(tail, last, index)
  claim if index == 0 {
    first == tail
  } else {
    (first < tail and edges.gap(tail - 1) == 2)
      or (first < tail - 1 and edges.gap(tail - 1) == 1 and edges.gap(tail - 2) == 1)
  }

  claim if index > 64 { sync_bit(index - 1) == (edges.gap(tail - 1) == 1) }

  if first < tail { longer_passes_through(edges, first, tail, last) }
  if tail < first { longer_passes_through(edges, tail, first, last) }
}

internal proof fn tail_grows(edges: Edges, tail: Int, last: Int, index: Int, bit: Bool) {
  require 0 < index < 80, edges.is_tail(tail, last, index)
  require if bit {
    edges.gap(tail - 1) == 1 and edges.gap(tail - 2) == 1
  } else {
    edges.gap(tail - 1) == 2
  }

  require index <= 64 or bit == sync_bit(index - 1)

  spec longer = tail - 1 - Int(bit)
  claim edges.is_tail(longer, last, index - 1)
  claim packed(edges.bits(longer, last)) == (packed(edges.bits(tail, last)) <<% 1) | u64(bit)
}

internal spec fn Edges.is_start_of(self, more: Edges) -> Bool {
  identical(@timebase, more.timebase) and @samples.is_prefix_of(more.samples)
}

proof fn bits_stay(edges: Edges, more: Edges, first: Int, last: Int) {
  require edges.is_start_of(more), last < edges.samples.size
  decreases max(last - first, 0)
  claim edges.is_unbroken(first, last) == more.is_unbroken(first, last)
  claim edges.bits(first, last) == more.bits(first, last)

  if first < last {
    prove edges.gap(first) == more.gap(first)
    bits_stay(edges, more, first + 1, last)
    bits_stay(edges, more, first + 2, last)
  }
}

proof fn first_edge_stays(edges: Edges, more: Edges, from: Int, last: Int) {
  require edges.is_start_of(more), last < edges.samples.size
  decreases max(last - from, 0)
  claim edges.first_edge(from, last) == more.first_edge(from, last)

  if from < last {
    bits_stay(edges, more, from, last)
    first_edge_stays(edges, more, from + 1, last)
  }
}

internal proof fn readings_stay(edges: Edges, more: Edges, count: Int) {
  require edges.is_start_of(more), count <= edges.samples.size
  decreases max(count, 0)
  claim edges.first_free(count) == more.first_free(count)
  claim edges.readings_before(count) == more.readings_before(count)

  if count > 0 {
    last = count - 1
    readings_stay(edges, more, last)
    first_edge_stays(edges, more, edges.first_free(last), last)
    first = edges.first_edge(edges.first_free(last), last)
    bits_stay(edges, more, first, last)
  }
}

// What one more sample of a block does to the level and the edges.
internal proof fn sample_is_heard(track: Track, block: [i32], at: Int) {
  require 0 <= at < block.size

  spec (before, after) = (track.audio + block[..at], track.audio + block[..at + 1])
  spec (was, now) = (level_of(before, track.threshold), level_of(after, track.threshold))
  spec edges = edges_in(before, track.threshold)
  claim now
    == if block[at] >= track.threshold {
      1
    } else if block[at] <= -track.threshold {
      -1
    } else {
      was
    }

  claim edges_in(after, track.threshold) == if now == was { edges } else { edges + [before.size] }
}

internal proof fn readings_are_frames(edges: Edges, count: Int, reading: Reading) {
  require edges.readings_before(count).has(reading)
  decreases max(count, 0)
  claim any last in 0..count {
    any first in 0..last {
      edges.is_frame(first, last) and reading == edges.reading(first, last)
    }
  }

  if edges.readings_before(count - 1).has(reading) {
    readings_are_frames(edges, count - 1, reading)
  }
}

internal spec fn are_rising(samples: [Int], limit: Int) -> Bool {
  every at, sample in samples {
    0 <= sample < limit and every earlier in 0..at { samples[earlier] < sample }
  }
}

internal proof fn edges_rise(audio: [i32], threshold: Int) {
  decreases audio.size
  claim are_rising(edges_in(audio, threshold), audio.size)

  if audio.size > 0 { edges_rise(audio[..audio.size - 1], threshold) }
}

// Each reading is before the first free edge, and the next is at that edge or after it.
internal proof fn readings_rise(edges: Edges, count: Int) {
  require are_rising(edges.samples, max_sample), count <= edges.samples.size
  decreases max(count, 0)

  spec readings = edges.readings_before(count)
  claim every at, reading in readings {
    0 <= reading.sample < edges.sample(edges.first_free(count))
      and (at == 0 or readings[at - 1].sample < reading.sample)
  }

  if count > 0 { readings_rise(edges, count - 1) }
}
