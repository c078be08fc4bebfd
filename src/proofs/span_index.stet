// Why sorting by buckets loses no span, and why a search meets those with its key in order.

part of span_index

// All that matters of this is that it only depends on the group.
spec fn hash(group: Int, bits: Int) -> Int {
  opaque

  claim result >= 0

  if group >= 0 and 0 <= bits <= max_bucket_bits {
    ((group * 0x9e37_79b9 % (1 << 32)) << bits) / (1 << 32)
  } else {
    0
  }
}

spec fn buckets_of(spans: [Span], bits: Int) -> [Int] {
  opaque

  claim result.size == spans.size
  claim every at, bucket in result { bucket == hash(spans[at].first / (1 << position_bits), bits) }

  spans.map(span => hash(span.first / (1 << position_bits), bits))
}

// How many spans are in the buckets before one.
spec fn count_below(buckets: [Int], bucket: Int) -> Int {
  opaque

  claim 0 <= result <= buckets.size, bucket > 0 or result == 0

  buckets.count(each => 0 <= each < bucket)
}

// How many of the spans before a position are in a bucket.
spec fn count_in(buckets: [Int], bucket: Int, position: Int) -> Int {
  opaque

  claim 0 <= result <= max(position, 0)

  if not 0 < position <= buckets.size { return 0 }
  count_in(buckets, bucket, position - 1) + Int(buckets[position - 1] == bucket)
}

spec fn slot_of(buckets: [Int], position: Int) -> Int {
  opaque
  bucket = buckets.get(position) else 0
  count_below(buckets, bucket) + count_in(buckets, bucket, position)
}

// Whether the spans from `from` on are in their slots, and the other slots are empty.
spec fn fills_slots(
  spans: [Span],
  buckets: [Int],
  from: Int,
  firsts: [u32],
  sizes: [u32],
  positions: [Size],
) -> Bool {
  from >= 0
    and positions.size == spans.size
    and firsts.size == spans.size + window
    and sizes.size == firsts.size
    and (every position in from..spans.size {
      slot = slot_of(buckets, position)
      0 <= slot < spans.size
        and firsts[slot] == spans[position].first
        and sizes[slot] == spans[position].size
    })
    and every slot, size in sizes {
      size == 0
        or (slot < spans.size
          and from <= positions[slot] < spans.size
          and slot_of(buckets, positions[slot]) == slot)
    }
}

proof fn bucket_is_counted(buckets: [Int], bucket: Int) {
  require bucket >= 0
  claim count_below(buckets, bucket + 1)
    == count_below(buckets, bucket) + count_in(buckets, bucket, buckets.size)
}

proof fn slot_is_in_bucket(buckets: [Int], position: Int) {
  require 0 <= position < buckets.size, buckets[position] >= 0

  spec bucket = buckets[position]
  claim count_below(buckets, bucket)
    <= slot_of(buckets, position)
    < count_below(buckets, bucket + 1)
}

// Slots are in order of bucket, and then of position.
proof fn slots_are_sorted(buckets: [Int], a: Int, b: Int) {
  require 0 <= a < buckets.size, 0 <= b < buckets.size, buckets[a] >= 0, buckets[b] >= 0
  claim if buckets[a] < buckets[b] + Int(a < b) { slot_of(buckets, a) < slot_of(buckets, b) }
}

proof fn slot_is_filled(
  spans: [Span],
  buckets: [Int],
  position: Size,
  firsts: [u32],
  sizes: [u32],
  positions: [Size],
) {
  require position < spans.size, buckets.size == spans.size, every bucket in buckets { bucket >= 0 }
  require fills_slots(spans, buckets, position + 1, firsts, sizes, positions)

  spec slot = slot_of(buckets, position)
  claim 0 <= slot < spans.size
  claim fills_slots(
    spans,
    buckets,
    position,
    firsts.with_item_at(slot, spans[position].first),
    sizes.with_item_at(slot, spans[position].size),
    positions.with_item_at(slot, position),
  )

  slot_is_in_bucket(buckets, position)
  prove every later in position + 1..spans.size { slot_of(buckets, later) != slot }
}

spec fn SpanIndex.buckets(self) -> [Int] { buckets_of(@spans, @bucket_bits) }

spec fn SpanIndex.bound_for(self, key: u32, is_end: Bool) -> Int {
  count_below(@buckets(), hash(key / (1 << position_bits), @bucket_bits) + Int(is_end))
}

// The test that a search makes of a slot.
spec fn SpanIndex.is_match(self, slot: Int, key: u32) -> Bool {
  opaque
  0 <= slot < @firsts.size and key -% @firsts[slot] < @sizes[slot]
}

spec fn SpanIndex.marks_matches(self, matches: u32, key: u32, from: Int, slot: Int) -> Bool {
  every bit in 0..32 {
    has_bit32(matches, bit) == (slot - from <= bit < window and @is_match(from + bit, key))
  }
}

// Whether, of the spans that have a key, those before a position are those before a slot.
spec fn SpanIndex.divides_at(self, key: u32, passed: Int, slot: Int) -> Bool {
  opaque
  every position, span in @spans {
    if span.has(key) {
      (position < passed) == (slot_of(@buckets(), position) < slot)
    }
  }
}

internal spec fn SpanIndex.is_searching(self, search: Search) -> Bool {
  opaque

  claim if result {
    0 <= search.passed <= @spans.size and search.from <= @spans.size and search.end <= @spans.size
  }

  0 <= search.passed <= @spans.size
    and search.from <= @spans.size
    and search.from <= search.slot <= search.from + window
    and search.end == @bound_for(search.key, true)
    and @marks_matches(search.matches, search.key, search.from, search.slot)
    and @divides_at(search.key, search.passed, search.slot)
}

// A span that has a key is in that key's bucket, so those beyond the bucket's end can't match.
proof fn span_is_matched(index: SpanIndex, key: u32, position: Int) {
  require 0 <= position < index.spans.size, index.spans[position].has(key)

  spec slot = slot_of(index.buckets(), position)
  claim index.buckets()[position] == hash(key / (1 << position_bits), index.bucket_bits)
  claim index.bound_for(key, false) <= slot < index.bound_for(key, true), index.is_match(slot, key)

  slot_is_in_bucket(index.buckets(), position)
}

proof fn match_is_real(index: SpanIndex, key: u32, slot: Int) {
  require index.is_match(slot, key)

  spec position = index.positions[slot]
  claim 0 <= slot < index.spans.size
  claim position < index.spans.size, slot_of(index.buckets(), position) == slot
  claim index.spans[position].has(key),
    key -% index.firsts[slot] == key - index.spans[position].first
}

proof fn window_is_passed(index: SpanIndex, search: Search) {
  require index.is_searching(search), search.matches == 0
  claim index.divides_at(search.key, search.passed, search.from + window)
  claim if search.from + window >= search.end {
    index.lacks(search.key, search.passed, index.spans.size)
  }

  prove every position, span in index.spans {
    if span.has(search.key) { slot_of(index.buckets(), position) < search.end }
  } by {
    span_is_matched(index, search.key, position)
  }
}

proof fn slots_are_passed(index: SpanIndex, search: Search, to: Int) {
  require index.is_searching(search), search.slot <= to <= search.from + window
  require every bit in 0..to - search.from { not has_bit32(search.matches, bit) }
  claim index.divides_at(search.key, search.passed, to)
}

proof fn match_is_taken(index: SpanIndex, search: Search) {
  require index.is_searching(search), search.matches != 0

  spec key = search.key
  spec slot = search.from + search.matches.trailing_zeros()
  spec position = index.positions[slot]
  claim slot < index.spans.size, slot < search.from + window
  claim search.passed <= position < index.spans.size, index.lacks(key, search.passed, position)
  claim index.spans[position].has(key),
    key -% index.firsts[slot] == key - index.spans[position].first
  claim index.divides_at(key, position + 1, slot + 1)
  claim index.marks_matches(search.matches & (search.matches - 1), key, search.from, slot + 1)

  match_is_real(index, key, slot)
  slots_are_passed(index, search, slot)
  prove every other, span in index.spans {
    if span.has(key) {
      (other < position) == (slot_of(index.buckets(), other) < slot)
        and (other > position) == (slot_of(index.buckets(), other) > slot)
    }
  } by {
    slots_are_sorted(index.buckets(), other, position)
    slots_are_sorted(index.buckets(), position, other)
  }
}
