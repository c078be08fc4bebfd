// Why one whole sync word puts the reader back in step, whatever came before it.

part of track

// The edge that's so many bits after another.
spec fn Edges.after_bits(self, first: Int, count: Int) -> Int {
  opaque
  if count <= 0 { first } else { @after_bits(@after_bit(first), count - 1) }
}

proof fn bits_are_passed(edges: Edges, first: Int, last: Int, count: Int) {
  require edges.is_unbroken(first, last), 0 <= count < edges.bits(first, last).size
  decreases count
  claim edges.is_unbroken(edges.after_bits(first, count), last)
  claim edges.bits(edges.after_bits(first, count), last) == edges.bits(first, last)[count..]

  if count > 0 {
    bits_are_passed(edges, edges.after_bit(first), last, count - 1)
  }
}

// A gap of 2 is always a bit of its own.
proof fn zero_is_in_step(edges: Edges, first: Int, zero: Int, last: Int) {
  require edges.is_unbroken(first, last), first <= zero < last, edges.gap(zero) == 2
  decreases zero - first
  claim edges.is_unbroken(zero, last)

  if first < zero { zero_is_in_step(edges, edges.after_bit(first), zero, last) }
}

proof fn longer_ends_with(edges: Edges, long: Int, short: Int, last: Int) {
  require long <= short, edges.is_unbroken(long, last), edges.is_unbroken(short, last)
  decreases short - long

  spec (all, rest) = (edges.bits(long, last), edges.bits(short, last))
  claim all.size >= rest.size and all[all.size - rest.size..] == rest

  if long < short {
    if edges.gap(long) == 1 { halves_pair_one_way(edges, long, last) }
    longer_ends_with(edges, edges.after_bit(long), short, last)
  }
}

proof fn longer_starts_with(edges: Edges, first: Int, end: Int, last: Int) {
  require end < last, edges.is_unbroken(first, end), edges.is_unbroken(first, last)
  decreases max(end - first, 0)

  spec (some_bits, all) = (edges.bits(first, end), edges.bits(first, last))
  claim some_bits.size < all.size and some_bits.is_prefix_of(all)

  if first + 1 < end { longer_starts_with(edges, edges.after_bit(first), end, last) }
}

// A frame that ended inside this one would have its sync word among these 96 bits.
proof fn no_frame_ends_inside(
  edges: Edges,
  from: Int,
  first: Int,
  last: Int,
  start: Int,
  end: Int,
) {
  spec all = edges.bits(from, last)

  require edges.is_frame(first, last), edges.is_unbroken(from, last), all.size == 96, from < first
  require every at in 1..80 { not has_sync_at(all, at) }
  require first < end < last

  claim not edges.is_frame(start, end)

  if edges.is_frame(start, end) {
    sync = edges.after_bits(start, 64)
    bits_are_passed(edges, start, end, 64)
    prove edges.bits(sync, end).size == 16 and has_sync_at(edges.bits(sync, end), 0)
    each_bit_has_two_halves(edges, sync, end)
    each_bit_has_two_halves(edges, first, last)
    each_bit_has_two_halves(edges, from, last)
    spans_add_up(edges, from, first, last)
    if sync <= from {
      spans_add_up(edges, sync, from, end)
      spans_add_up(edges, from, first, end)
    }

    // It can't begin any earlier, since it's only 16 bits long.
    prove from < sync
    zero_is_in_step(edges, from, sync, last)
    longer_passes_through(edges, from, sync, last)
    longer_ends_with(edges, from, sync, last)
    longer_starts_with(edges, sync, end, last)
    prove has_sync_at(all, 96 - edges.bits(sync, last).size)
  }
}

proof fn first_bits_are_packed(bits: [Bool], at: Int) {
  require 0 <= at < min(bits.size, 64)
  decreases at
  claim ((packed(bits) >> at) & 1 == 1) == bits[at]

  if at > 0 { first_bits_are_packed(bits[1..], at - 1) }
}

// Any twelve bits in a row take in a whole digit, and none of these may be all ones.
proof fn label_has_a_zero(data: u64, per_second: Int, from: Int) {
  require per_second <= 30, digits.is_time(ltc_word.word_of(data, per_second), per_second)
  require 0 <= from <= 52
  claim any at in from..from + 12 { (data >> at) & 1 != 1 }

  prove (data >> from) & 0xfff != 0xfff by bits
}

proof fn label_has_no_sync_word(all: [Bool], per_second: Int, from: Int) {
  require all.size == 96, has_sync_at(all, 0), has_sync_at(all, 80), 0 < from < 80
  require per_second <= 30,
    digits.is_time(ltc_word.word_of(packed(all[16..]), per_second), per_second)
  claim not has_sync_at(all, from)

  // Anywhere else, it would clash with one of the two real sync words.
  if 16 <= from <= 66 {
    label_has_a_zero(packed(all[16..]), per_second, from - 14)
    prove every at in from - 14..from - 2 {
      ((packed(all[16..]) >> at) & 1 == 1) == all[at + 16]
    } by {
      first_bits_are_packed(all[16..], at)
    }
  }
}

proof fn reading_remains(edges: Edges, reading: Reading, count: Int, later: Int) {
  require edges.readings_before(count).has(reading), count <= later
  decreases later - count
  claim edges.readings_before(later).has(reading)

  if count < later { reading_remains(edges, reading, count, later - 1) }
}

internal proof fn frame_after_sync_is_read(edges: Edges, from: Int, first: Int, last: Int) {
  spec per_second = edges.timebase.rate.labels_per_second

  require edges.follows_sync(from, first, last)
  require per_second <= 30, digits.is_time(edges.reading(first, last).word, per_second)

  claim edges.readings_before(edges.samples.size).has(edges.reading(first, last))

  all = edges.bits(from, last)
  if first <= from { longer_ends_with(edges, first, from, last) }
  prove every at in 1..80 { not has_sync_at(all, at) } by {
    label_has_no_sync_word(all, per_second, at)
  }

  free = edges.first_free(first + 1)
  prove every end in first + 1..last { edges.first_edge(free, end) == end } by {
    no_frame_ends_inside(edges, from, first, last, edges.first_edge(free, end), end)
  }

  nothing_is_read(edges, first + 1, last)
  free_frame_is_read(edges, first, last)
  reading_remains(edges, edges.reading(first, last), last + 1, edges.samples.size)
}
