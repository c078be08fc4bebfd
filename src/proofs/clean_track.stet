// Why no other frame can get in the way of a clean one.

part of track

// The half bits between two edges.
spec fn Edges.span(self, first: Int, last: Int) -> Int {
  opaque

  decreases max(last - first, 0)

  if first >= last { 0 } else { @gap(first) + @span(first + 1, last) }
}

proof fn spans_add_up(edges: Edges, first: Int, middle: Int, last: Int) {
  require first <= middle <= last
  decreases middle - first
  claim edges.span(first, last) == edges.span(first, middle) + edges.span(middle, last)

  if first < middle { spans_add_up(edges, first + 1, middle, last) }
}

spec fn Edges.has_no_damage(self, first: Int, last: Int) -> Bool {
  every at in first..last { 1 <= @gap(at) <= 2 }
}

proof fn each_gap_counts(edges: Edges, first: Int, last: Int) {
  require first <= last, edges.has_no_damage(first, last)
  decreases last - first
  claim edges.span(first, last) >= last - first

  if first < last { each_gap_counts(edges, first + 1, last) }
}

proof fn each_bit_has_two_halves(edges: Edges, first: Int, last: Int) {
  require edges.is_unbroken(first, last)
  decreases max(last - first, 0)
  claim edges.span(first, last) == 2 * edges.bits(first, last).size - 1
  claim edges.has_no_damage(first, last)

  if first + 1 < last { each_bit_has_two_halves(edges, edges.after_bit(first), last) }
}

// Another frame can't fit inside one, even with the half bit before it.
proof fn no_frame_is_inside(edges: Edges, from: Int, first: Int, last: Int, end: Int) {
  require edges.is_frame(first, last), end < last
  require from == first or (from == first - 1 and edges.gap(from) == 1)
  claim edges.first_edge(from, end) == end

  start = edges.first_edge(from, end)
  if start < end {
    each_bit_has_two_halves(edges, first, last)
    each_bit_has_two_halves(edges, start, end)
    spans_add_up(edges, from, start, last)
    spans_add_up(edges, start, end, last)
    each_gap_counts(edges, end, last)

    // So it ends just a half bit early, which is where this frame's last 0 ends.
    prove end == last - 1
    last_gap_is_half(edges, first, last)
    last_gap_is_half(edges, start, end)
    frame_has_tail(edges, first, last - 1, last, 79)
  }
}

proof fn nothing_is_read(edges: Edges, from: Int, to: Int) {
  require 0 <= from <= to
  require every end in from..to { edges.first_edge(edges.first_free(from), end) == end }
  decreases to - from
  claim edges.first_free(to) == edges.first_free(from)
  claim edges.readings_before(to) == edges.readings_before(from)

  if from < to { nothing_is_read(edges, from, to - 1) }
}

proof fn free_frame_is_read(edges: Edges, first: Int, last: Int) {
  require edges.is_frame(first, last), edges.first_free(last) <= first
  claim edges.first_free(last + 1) == last
  claim edges.readings_before(last + 1)
    == edges.readings_before(last) + [edges.reading(first, last)]

  found = edges.first_edge(edges.first_free(last), last)
  frame_has_tail(edges, found, first, last, 0)
}

internal proof fn clean_frames_are_read(edges: Edges, starts: [Int], count: Int) {
  require edges.is_clean(starts), 0 <= count < starts.size
  decreases count

  spec readings = edges.readings_before(starts[count])
  claim edges.first_free(starts[count]) == if count == 0 { 0 } else { starts[count] - 1 }
  claim readings.size == count
  claim every at, reading in readings { reading == edges.reading(starts[at], starts[at + 1] - 1) }

  if count > 0 {
    clean_frames_are_read(edges, starts, count - 1)
    (first, last) = (starts[count - 1], starts[count] - 1)
    free = edges.first_free(first)
    prove every end in first..last { edges.first_edge(free, end) == end } by {
      no_frame_is_inside(edges, free, first, last, end)
    }

    nothing_is_read(edges, first, last)
    free_frame_is_read(edges, first, last)
  }
}
