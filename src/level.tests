test "each level is changed just by a sample that reaches the threshold on another side" {
  threshold: Threshold = each(1, 1000, i32.max_value())
  (high, low) = (Level.after_edge(threshold, threshold), Level.after_edge(-threshold, threshold))
  for sample in [
    i32.min_value(),
    -threshold,
    1 - threshold,
    threshold - 1,
    threshold,
    i32.max_value(),
  ] {
    expect high.is_changed_by(sample) == (sample <= -threshold)
    expect low.is_changed_by(sample) == (sample >= threshold)
    expect Level.neither(threshold).is_changed_by(sample) == (Int(sample).abs() >= threshold)
  }
}
