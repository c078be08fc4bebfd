// Finds every span that has a key, in the order that the spans were given.

// The keys `first..first + size`. They all have to be in one group.
internal data Span { first: u32, size: u32 }

// A key's group is its bits above these.
internal const position_bits = 14

// A search tests this many spans at once, with no branch on any of them. Most buckets have fewer,
// and the spans beyond a bucket's end can't match, since they're of other groups.
const window = 8

// There are only 8640 groups in a day, so more buckets than this would stay empty.
const max_bucket_bits = 15

type BucketBits = Int where 0 <= it <= max_bucket_bits

// The spans are sorted by a hash of their groups, and bucket b has those at
// `bounds[b]..bounds[b + 1]`.
internal type SpanIndex {
  bucket_bits: BucketBits,
  bounds: List<Size>,
  firsts: List<u32>,
  sizes: List<u32>,
  positions: List<Size>,
}

internal fn SpanIndex.new(count: Size, span_at: fn(Size) -> Span) -> SpanIndex {
  bucket_bits = min((count / 2).bit_width(), max_bucket_bits)
  var bounds = List<Size>.filled((1 << bucket_bits) + 1, 0)
  for position in 0..count { bounds[bucket_of(span_at(position).first, bucket_bits)] += 1 }
  for bucket in 1..bounds.size { bounds[bucket] += bounds[bucket - 1] }

  // Each bucket is filled from its end, which leaves its bound at its start.
  var firsts = List.filled(count + window, u32(0)), sizes = List.filled(count + window, u32(0))
  var positions = List<Size>.filled(count, 0)
  for position in reverse 0..count {
    span = span_at(position)
    edit at = bounds[bucket_of(span.first, bucket_bits)]
    at -= 1
    (firsts[at], sizes[at], positions[at]) = (span.first, span.size, position)
  }

  SpanIndex { bucket_bits, bounds, firsts, sizes, positions }
}

// Calls `found` with the position of each span that has the key, and how far into it the key is.
internal inline fn SpanIndex.find(self, key: u32, found: fn(Size, Int)) {
  bucket = bucket_of(key, @bucket_bits)
  var from = @bounds[bucket]
  loop {
    (firsts, sizes) = (@firsts[from..from + window], @sizes[from..from + window])
    var matches = u32(0)
    for k in 0..window {
      matches |= if key -% firsts[k] < sizes[k] { u32(1) << k } else { 0 }
    }

    while matches != 0 {
      at = from + matches.trailing_zeros()
      found(@positions[at], key -% @firsts[at])
      matches &= matches - 1
    }

    from += window
    if from >= @bounds[bucket + 1] { return }
  }
}

// This is Fibonacci hashing.
inline fn bucket_of(key: u32, bucket_bits: BucketBits) -> Size {
  Int((u64((key >> position_bits) *% 0x9e37_79b9) << bucket_bits) >> 32)
}
