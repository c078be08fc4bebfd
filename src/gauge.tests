import ./rate { Rate }

test "a gap goes to the nearest half bit, and a tie goes up" {
  gauge = Gauge.new(Timebase.new(Rate.new(25), 48_000))  // A half bit is 12 samples.
  expect [5, 6, 17, 18, 29, 30].map(samples => gauge.measure(samples))
    == [:damage, :half, :half, :whole, :whole, :damage]
}

test "a half bit is measured at the rate's own speed, and needn't be whole samples" {
  gauge = Gauge.new(Timebase.new(Rate.new(30, (30_000, 1001)), 48_000))  // Here it's 10.01.
  expect [5, 6, 15, 16, 25, 26].map(samples => gauge.measure(samples))
    == [:damage, :half, :half, :whole, :whole, :damage]
}

test "the longest frames and the largest terms are measured exactly" {
  longest = Gauge.new(Timebase.new(Rate.new(25, (1, 4)), 1 << 30))
  expect longest.measure((1 << 26) - 1) == :whole and longest.measure(1 << 26) == :damage

  term = 0x7fff_ffff
  largest = Gauge.new(Timebase.new(Rate.new(25, (term, term)), term))
  expect largest.measure(33_554_431) == :whole and largest.measure(33_554_432) == :damage
}
