// A reciprocal's error is largest late in the day, on the last frame before a carry.
test "the ends of the day are exact at every rate" {
  for per_second in 1..=digits.max_radix {
    dial = Dial.new(per_second)
    for second in [0, 1, 9, 10, 86_389, 86_390, 86_398, 86_399] {
      for frames in [0, per_second - 1] {
        expected = digits.pack(second / 3600, second / 60 % 60, second % 60, frames)
        expect dial.time_at(u64(second * per_second + frames)) == expected
      }
    }
  }
}
