// Few groups, so that buckets overflow a window, and few positions, so that spans overlap.
type Small = u32 where it < 20

fn SpanIndex.find_all(self, key: u32) -> List<(Int, Int)> {
  var found = List<(Int, Int)>(), search = @search(key)
  while @next(edit search) is some((position, offset)) { found.push((position, offset)) }
  found
}

test "the span index finds what a scan does" (drawn: List<(Small, Small, Small)>) {
  spans = drawn.map(((group, at, size)) => Span { first: (group << position_bits) + at, size })
  index = SpanIndex.new(spans)
  for group in 0..21 {
    for at in 0..41 {
      key = u32((group << position_bits) + at)
      var expected = List<(Int, Int)>()
      for position, span in spans {
        if span.first <= key < span.first + span.size {
          expected.push((position, key - span.first))
        }
      }

      expect index.find_all(key) == expected
    }
  }
}

test "a key in very many spans is found once in each, in order" {
  count = each(window - 1, window, window + 1, 100)
  index = SpanIndex.new(List.filled(count, Span { first: 5, size: 1 }))
  expect index.find_all(5) == List.filled_by(count, position => (position, 0))
}
