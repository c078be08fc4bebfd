// Whether a timecode track is high, low or neither.

internal type Threshold = i32 where it >= 1

// A level is kept as the range of samples that leave it as it is, so that each sample takes one
// comparison. The range is `size` samples, from `lowest` up.
internal type Level { lowest: i32, size: u64 }

// The sign is 1 for high, -1 for low and 0 for neither.
internal spec fn Level.is_sign(self, sign: Int, threshold: Int) -> Bool {
  -1 <= sign <= 1
    and @lowest == (if sign == -1 { -(1 << 31) } else { 1 - threshold })
    and @lowest + @size == (if sign == 1 { (1 << 31) + 1 } else { threshold })
}

internal fn Level.neither(threshold: Threshold) -> Level {
  Level { lowest: 1 - threshold, size: 2 * u64(threshold) - 1 }
}

// High's range ends past the highest sample, so that it's the same size as low's.
internal inline fn Level.after_edge(sample: i32, threshold: Threshold) -> Level {
  lowest = if sample > 0 { 1 - threshold } else { i32.min_value() }
  Level { lowest, size: (1 << 31) + u64(threshold) }
}

// A sample below the range wraps around to far above it.
internal inline fn Level.is_changed_by(self, sample: i32) -> Bool {
  u64.wrap(Int(sample) - @lowest) >= @size
}
