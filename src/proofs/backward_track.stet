// Why a clean track of labels never holds the sync word backward.

part of track

spec fn Edges.has_halves(self, from: Int, count: Int) -> Bool {
  every at in from..from + count { @gap(at) == 1 }
}

// Whether the gaps from an edge on spell a 0, twelve 1s and two 0s. That's the sync word backward,
// without its first bit.
spec fn Edges.has_backward_sync(self, zero: Int) -> Bool {
  @gap(zero) == 2 and @has_halves(zero + 1, 24) and @gap(zero + 25) == 2 and @gap(zero + 26) == 2
}

// Half bits come in pairs, and each pair is a 1.
proof fn halves_are_ones(edges: Edges, first: Int, last: Int, count: Int) {
  spec bits = edges.bits(first, last)

  require edges.is_unbroken(first, last), count >= 0
  decreases count

  claim if count < bits.size {
    edges.has_halves(first, 2 * count) == every at in 0..count { bits[at] }
  }

  claim if edges.has_halves(first, 2 * count) {
    (every at in 0..min(count, bits.size) { bits[at] })
      and if count < bits.size {
        edges.is_unbroken(first + 2 * count, last)
          and edges.bits(first + 2 * count, last) == bits[count..]
      }
  }

  if count > 0 and first + 1 < last and edges.gap(first) == 1 {
    halves_are_ones(edges, first + 2, last, count - 1)
  }
}

// A frame has the gaps of two 0s, twelve 1s and a 0, after its first edge and before its last.
proof fn frame_ends_with_sync(edges: Edges, first: Int, last: Int) {
  spec sync = edges.after_bits(first, 64)

  require edges.is_frame(first, last)

  claim first < sync, sync + 27 < last, edges.gap(sync) == 2, edges.gap(sync + 1) == 2
  claim edges.has_halves(sync + 2, 24), edges.gap(sync + 26) == 2

  bits_are_passed(edges, first, last, 64)
  prove edges.is_tail(sync, last, 64)
  halves_are_ones(edges, sync + 2, last, 12)
  prove edges.is_tail(sync + 26, last, 78)
  longer_ends_with(edges, sync, max(first, sync), last)
}

spec fn Edges.has_time(self, first: Int, last: Int) -> Bool {
  per_second = @timebase.rate.labels_per_second
  per_second <= 30 and digits.is_time(@reading(first, last).word, per_second)
}

// Its first four bits are the units of its frames, which can't be 15.
proof fn label_starts_with_a_zero(edges: Edges, first: Int, last: Int) {
  require edges.is_frame(first, last), edges.has_time(first, last)
  claim not edges.has_halves(first, 8)

  bits = edges.bits(first, last)
  data = packed(bits)
  halves_are_ones(edges, first, last, 4)
  units_have_a_zero(data, edges.timebase.rate.labels_per_second)
  prove every at in 0..4 { ((data >> at) & 1 == 1) == bits[at] } by {
    first_bits_are_packed(bits, at)
  }
}

proof fn units_have_a_zero(data: u64, per_second: Int) {
  require per_second <= 30, digits.is_time(ltc_word.word_of(data, per_second), per_second)
  claim any at in 0..4 { (data >> at) & 1 != 1 }

  prove data & 0xf != 0xf by bits
}

// A label's only twelve 1s in a row are its sync word's, which have a 0 and a 1 after them.
proof fn ones_are_the_sync_words(bits: [Bool], per_second: Int, zero: Int) {
  require bits.size == 80, has_sync_at(bits, 64), 0 <= zero < 80, not bits[zero]
  require per_second <= 30, digits.is_time(ltc_word.word_of(packed(bits), per_second), per_second)
  require every at in zero + 1..min(zero + 13, 80) { bits[at] }
  claim zero == 65 or zero == 78

  if zero < 52 {
    label_has_a_zero(packed(bits), per_second, zero + 1)
    prove every at in zero + 1..zero + 13 { ((packed(bits) >> at) & 1 == 1) == bits[at] } by {
      first_bits_are_packed(bits, at)
    }
  }
}

// So in a label's frame, it could only begin at the last 0, and go on into the next frame.
proof fn backward_sync_straddles(edges: Edges, first: Int, zero: Int, last: Int) {
  require edges.is_frame(first, last), edges.has_time(first, last)
  require first <= zero < last, edges.has_backward_sync(zero)
  claim zero == last - 2

  (bits, rest) = (edges.bits(first, last), edges.bits(zero + 1, last))
  zero_is_in_step(edges, first, zero, last)
  longer_ends_with(edges, first, zero, last)
  at = 79 - rest.size
  halves_are_ones(edges, zero + 1, last, 12)
  ones_are_the_sync_words(bits, edges.timebase.rate.labels_per_second, at)

  // The real sync word's last 0 has a 1 after it, and not another 0.
  if at == 65 { prove edges.is_tail(zero + 26, last, 79) }
}

// Whether every frame of a clean track is a time of day, at up to 30 labels a second.
spec fn Edges.has_times(self, starts: [Int]) -> Bool {
  every at in 0..starts.size - 1 { @has_time(starts[at], starts[at + 1] - 1) }
}

proof fn no_sync_is_backward(edges: Edges, starts: [Int], zero: Int, count: Int) {
  require edges.is_clean(starts), starts.last() == edges.samples.size, edges.has_times(starts)
  require 0 <= count < starts.size, zero < starts[count]
  decreases count
  claim not edges.has_backward_sync(zero)

  if count > 0 and edges.has_backward_sync(zero) {
    (first, last) = (starts[count - 1], starts[count] - 1)
    if zero < first {
      no_sync_is_backward(edges, starts, zero, count - 1)
    } else {
      backward_sync_straddles(edges, first, zero, last)
      if starts.get(count + 1) is some(end) { label_starts_with_a_zero(edges, last + 1, end - 1) }
    }
  }
}

internal proof fn no_frame_is_backward(edges: Edges, starts: [Int], backward: Edges, from: Int) {
  spec per_second = edges.timebase.rate.labels_per_second

  require edges.is_clean(starts),
    starts.last() == edges.samples.size,
    backward.reverses(edges, from)
  require per_second <= 30,
    every reading in edges.readings_before(edges.samples.size) {
      digits.is_time(reading.word, per_second)
    }

  claim backward.readings_before(backward.samples.size).is_empty()

  clean_frames_are_read(edges, starts, starts.size - 1)

  // A backward frame's sync word would be a backward one in the track.
  prove every last in 0..backward.samples.size { backward.first_edge(0, last) == last } by {
    first = backward.first_edge(0, last)
    if first < last {
      frame_ends_with_sync(backward, first, last)
      zero = from - backward.after_bits(first, 64) - 26
      no_sync_is_backward(edges, starts, zero, starts.size - 1)
    }
  }

  nothing_is_read(backward, 0, backward.samples.size)
}
