// Finds the first of some rising sample positions that's beyond a sample.

import ./lists { fitted }

// A search counts this many ends with no branch. It only needs more where they're crowded.
const window = 4

type Shift = Int where 0 <= it < 63

// The samples from `origin` are cut into buckets of 2^shift, and `passed[b]` counts the ends that
// are at or before bucket b's first sample. `ends` is padded for the last window.
internal type EndIndex { origin: Int, span: u64, shift: Shift, passed: List<Size>, ends: List<Int> }

// The ends have to rise from `origin`, by less than 2^63 in all.
internal fn EndIndex.new(origin: Int, take rising: List<Int>) -> EndIndex {
  var ends = rising, count = 0
  span = (ends.last() else origin) - origin
  shift = (span / max(ends.size, 2)).bit_width()
  passed = List<Size>.filled_by((span >> shift) + 1, bucket => {
    while count < ends.size and ends[count] <= origin + (bucket << shift) { count += 1 }
    count
  })

  ends.grow_by(window, Int.max_value())
  EndIndex { origin, span: u64(span), shift, passed, ends: fitted(ends) }
}

// Returns that end's position and the end, or none if the sample is before the origin or no end is
// beyond it.
internal inline fn EndIndex.find(self, sample: Int) -> (Size, Int)? {
  offset = u64.wrap(sample -% @origin)  // One that's before the origin wraps to beyond the span.
  if offset >= @span { return none }
  var at = @passed[offset >> @shift]
  near = @ends[at..at + window]
  if near[window - 1] <= sample {
    at += @ends[at..].partition_point(end => end <= sample)
  } else {
    at += Int(near[0] <= sample) + Int(near[1] <= sample) + Int(near[2] <= sample)
  }

  (at, @ends[at])
}
