// Finds the first of some rising sample positions that's beyond a sample.

import ./lists { fitted }

// A search counts this many ends with no branch. It only needs more where they're crowded.
const window = 4

type Shift = Int where 0 <= it < 63

// The samples from `origin` are cut into buckets of 2^shift, and `passed[b]` counts the ends that
// are at or before bucket b's first sample. `ends` is padded for the last window.
internal type EndIndex {
  internal readonly origin: Int,
  span: u64,
  shift: Shift,
  passed: List<Size>,
  ends: List<Int>,
  internal readonly rising: ProofOnly<List<Int>>,
}
  claim rises_from(@origin, @rising), @span == (@rising.last() else @origin) - @origin
  claim @ends.size == @rising.size + window
  claim every at, end in @ends {
    end == if at < @rising.size { @rising[at] } else { Int.max_value() }
  }
  claim @passed.size == (@span >> @shift) + 1
  claim every bucket, count in @passed { has_passed(@rising, count, @origin + (bucket << @shift)) }

internal spec fn rises_from(origin: Int, ends: [Int]) -> Bool {
  every later in 0..ends.size {
    0 <= ends[later] - origin <= Int.max_value()
      and every earlier in 0..later { ends[earlier] <= ends[later] }
  }
}

// Whether the first so many ends are at or before a sample.
internal spec fn has_passed(ends: [Int], count: Int, sample: Int) -> Bool {
  count == 0 or (0 < count <= ends.size and ends[count - 1] <= sample)
}

internal fn EndIndex.new(origin: Int, take rising: List<Int>) -> EndIndex {
  proved require rises_from(origin, rising)
  claim result.origin == origin, result.rising == rising

  spec given = rising
  var ends = rising, count = 0
  span = (ends.last() else origin) - origin
  shift = (span / max(ends.size, 2)).bit_width()
  var passed = List<Size>.filled((span >> shift) + 1, 0)
  for bucket in 0..passed.size {
    while count < ends.size and ends[count] <= origin + (bucket << shift) {
      invariant has_passed(ends, count, origin + (bucket << shift))

      count += 1
    }

    passed[bucket] = count
  }

  ends.grow_by(window, Int.max_value())
  EndIndex { origin, span: u64(span), shift, passed, ends: fitted(ends), rising: proof_only(given) }
}

// Returns that end's position and the end, or none if the sample is before the origin or no end is
// beyond it.
internal inline fn EndIndex.find(self, sample: Int) -> (Size, Int)? {
  claim if result is some((at, end)) {
    at < @rising.size and end == @rising[at] and sample < end and has_passed(@rising, at, sample)
  } else {
    sample < @origin or has_passed(@rising, @rising.size, sample)
  }

  offset = u64.wrap(sample -% @origin)  // One that's before the origin wraps to beyond the span.
  if offset >= @span { return none }
  var at = @passed[offset >> @shift]
  near = @ends[at..at + window]
  if near[window - 1] <= sample {
    at += @ends[at..].partition_point(end => end <= sample)
  } else {
    at += Int(near[0] <= sample) + Int(near[1] <= sample) + Int(near[2] <= sample)
  }

  (at, @ends[at])
}
