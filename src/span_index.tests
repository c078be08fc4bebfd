// Few groups, so that buckets overflow a window, and few positions, so that spans overlap.
type Small = u32 where it < 20

test "it finds what a scan does" (drawn: List<(Small, Small, Small)>) {
  spans = drawn.map(((group, at, size)) => Span { first: (group << position_bits) + at, size })
  index = SpanIndex.new(spans.size, position => spans[position])
  for group in 0..21 {
    for at in 0..41 {
      key = u32((group << position_bits) + at)
      var found = List<(Int, Int)>(), expected = List<(Int, Int)>()
      index.find(key, (position, offset) => found.push((position, offset)))
      for position, span in spans {
        if span.first <= key < span.first + span.size {
          expected.push((position, key - span.first))
        }
      }

      expect found == expected
    }
  }
}

test "a key in very many spans is found once in each, in order" {
  count = each(window - 1, window, window + 1, 100)
  var found = List<Int>()
  SpanIndex
    .new(count, _ => Span { first: 5, size: 1 })
    .find(5, (position, _) => found.push(position))
  expect found == List.filled_by(count, position => position)
}
