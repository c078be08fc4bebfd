test "each total is the sum of the steps before it" (bytes: List<u8>) {
  steps = Steps.new(bytes)
  for frame in 0..=bytes.size {
    expect steps.total_before(frame) == u16.wrap(bytes[..frame].sum(byte => Int(byte) % 128))
  }
}

test "the largest sum is exact, even where the totals wrap" {
  steps = Steps.new(List.filled(3 * max_summed, encode(max_step, is_estimated: true)))
  for from in 0..=2 * max_summed {
    sum = steps.total_before(from + max_summed) -% steps.total_before(from)
    expect sum == max_summed * max_step
    expect steps.step(from) == max_step and steps.is_estimated(from)
  }
}
