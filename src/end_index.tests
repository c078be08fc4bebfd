type Power = Int where 0 <= it < 50

test "the end index finds what a scan does, however the ends are crowded" (
  origin: i32,
  gaps: List<Power>,
) {
  var ends = List<Int>()
  for gap in gaps { ends.push((ends.last() else origin) + (1 << gap)) }
  index = EndIndex.new(origin, ends)
  for near in ends + [origin, Int.min_value() + 1, Int.max_value() - 1] {
    for sample in [near - 1, near, near + 1] {
      expected = if sample < origin { none } else { ends.find_where(end => end > sample) }
      expect index.find(sample) == expected.map(at => (at, ends[at]))
    }
  }
}
