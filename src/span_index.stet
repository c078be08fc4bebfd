// Finds every span that has a key, in the order that the spans were given.

part proofs/span_index

// The keys `first..first + size`.
internal data Span { first: u32, size: u32 }

internal spec fn Span.has(self, key: Int) -> Bool { @first <= key < @first + @size }

internal spec fn Span.is_in_one_group(self) -> Bool {
  @first % (1 << position_bits) + @size <= 1 << position_bits
}

// A key's group is its bits above these.
internal const position_bits = 14

// A search tests this many spans at once, with no branch on any of them. Most buckets have fewer,
// and the spans beyond a bucket's end can't match, since they're of other groups.
const window = 8

// There are only 8640 groups in a day, so more buckets than this would stay empty.
const max_bucket_bits = 15

type BucketBits = Int where 0 <= it <= max_bucket_bits

// The spans are sorted into *slots* by a hash of their groups, and bucket b has those at
// `bounds[b]..bounds[b + 1]`.
internal type SpanIndex {
  bucket_bits: BucketBits,
  bounds: List<Size>,
  firsts: List<u32>,
  sizes: List<u32>,
  positions: List<Size>,
  internal readonly spans: ProofOnly<List<Span>>,
}
  claim every span in @spans { span.is_in_one_group() }
  claim @bounds.size == (1 << @bucket_bits) + 1
  claim every bucket, bound in @bounds {
    bound == count_below(buckets_of(@spans, @bucket_bits), bucket)
  }
  claim fills_slots(@spans, buckets_of(@spans, @bucket_bits), 0, @firsts, @sizes, @positions)

internal fn SpanIndex.new(spans: [Span]) -> SpanIndex {
  proved require every span in spans { span.is_in_one_group() }
  claim result.spans == spans

  count = spans.size
  bucket_bits = min((count / 2).bit_width(), max_bucket_bits)
  spec buckets = buckets_of(spans, bucket_bits)

  // Each bucket is filled from its end, which leaves its bound at its start.
  var bounds = bucket_ends(spans, bucket_bits)
  var firsts = List.filled(count + window, u32(0)), sizes = List.filled(count + window, u32(0))
  var positions = List<Size>.filled(count, 0)
  for position in reverse 0..count {
    invariant every bucket, bound in bounds {
      bound == count_below(buckets, bucket) + count_in(buckets, bucket, position)
    }

    // The spans after this one are in their slots.
    invariant fills_slots(spans, buckets, position, firsts, sizes, positions)

    span = spans[position]
    bucket = bucket_of(span.first, bucket_bits)
    proof slot_is_filled(spans, buckets, position, firsts, sizes, positions)
    at = bounds[bucket] - 1
    (bounds[bucket], firsts[at], sizes[at], positions[at]) = (at, span.first, span.size, position)
  }

  SpanIndex { bucket_bits, bounds, firsts, sizes, positions, spans: proof_only(spans) }
}

inline fn bucket_ends(spans: [Span], bucket_bits: BucketBits) -> List<Size> {
  spec buckets = buckets_of(spans, bucket_bits)
  claim result.size == (1 << bucket_bits) + 1
  claim every bucket, end in result {
    end == count_below(buckets, bucket) + count_in(buckets, bucket, spans.size)
  }

  var ends = List<Size>.filled((1 << bucket_bits) + 1, 0)
  for position, span in spans {
    invariant every bucket, end in ends { end == count_in(buckets, bucket, position) }

    ends[bucket_of(span.first, bucket_bits)] += 1
  }

  for next in 1..ends.size {
    invariant every bucket, end in ends {
      end
        == (if bucket < next { count_below(buckets, bucket) } else { 0 })
          + count_in(buckets, bucket, spans.size)
    }

    proof bucket_is_counted(buckets, next - 1)
    ends[next] += ends[next - 1]
  }

  ends
}

// How far a search for a key has got. Bit k of `matches` is set if slot `from + k` has the key, and
// hasn't been returned yet.
internal type Search {
  internal readonly key: u32,
  from: Size,
  end: Size,
  matches: u32,

  // The spans before this position have been dealt with, and so have the slots before `slot`.
  internal readonly passed: ProofOnly<Int>,
  slot: ProofOnly<Int>,
}

internal inline fn SpanIndex.search(self, key: u32) -> Search {
  claim @is_searching(result), result.key == key, result.passed == 0

  bucket = bucket_of(key, @bucket_bits)
  (from, end) = (@bounds[bucket], @bounds[bucket + 1])
  Search {
    key,
    from,
    end,
    matches: @matches_at(from, key),
    passed: proof_only(0),
    slot: proof_only(from),
  }
}

// Returns the position of the next span that has the key, and how far into it the key is.
internal inline fn SpanIndex.next(self, edit search: Search) -> (Size, Int)? {
  spec key = old search.key
  spec passed = old search.passed
  proved require @is_searching(search)
  claim if result is some((position, offset)) {
    passed <= position < @spans.size
      and @spans[position].has(key)
      and offset == key - @spans[position].first
      and @lacks(key, passed, position)
      and @is_searching(search)
      and search.key == key
      and search.passed == position + 1
  } else {
    @lacks(key, passed, @spans.size)
  }

  while search.matches == 0 {
    decreases @positions.size - search.from

    // No span beyond the bucket's end has the key, so the search can stop there.
    proof window_is_passed(self, search)
    from = search.from + window
    if from >= search.end { return none }
    search = Search {
      ..search,
      from,
      matches: @matches_at(from, search.key),
      slot: proof_only(from),
    }
  }

  at = search.from + search.matches.trailing_zeros()
  proof match_is_taken(self, search)
  position = @positions[at]
  search.matches &= search.matches - 1
  (search.passed, search.slot) = (proof_only(position + 1), proof_only(at + 1))
  (position, search.key -% @firsts[at])
}

// Whether none of the spans at `from..to` has a key.
internal spec fn SpanIndex.lacks(self, key: Int, from: Int, to: Int) -> Bool {
  every position, span in @spans {
    if from <= position < to { not span.has(key) }
  }
}

inline fn SpanIndex.matches_at(self, from: Size, key: u32) -> u32 {
  proved require from <= @spans.size
  claim @marks_matches(result, key, from, from)

  (firsts, sizes) = (@firsts[from..from + window], @sizes[from..from + window])
  var matches = u32(0)
  for k in 0..window {
    invariant every bit in 0..32 {
      has_bit32(matches, bit) == (bit < k and @is_match(from + bit, key))
    }

    proof set_bit_if32(matches, k, key -% firsts[k] < sizes[k])
    matches |= if key -% firsts[k] < sizes[k] { u32(1) <<% k } else { 0 }
  }

  matches
}

// This is Fibonacci hashing.
inline fn bucket_of(key: u32, bucket_bits: BucketBits) -> Size {
  claim result == hash(key / (1 << position_bits), bucket_bits), result < 1 << bucket_bits

  Int((u64((key >> position_bits) *% 0x9e37_79b9) << bucket_bits) >> 32)
}
