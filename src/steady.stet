// Takes in the steady stretches of a capture, many readings at a time. A frame is *steady* if the
// next reading has the next label and the same flags, and comes a length later that both the run
// and the piece allow. Anything else is left for the Divider, which checks it in full.

part of tape

type Steady {
  // The last five digits of each label in ten seconds.
  low_digits: List<u32>,

  // The lengths that continue a run.
  shortest: Int,
  longest: Int,

  // The numbering that `low_digits` was made for.
  rule: ProofOnly<Numbering>,
}
  claim @shortest > 0, @low_digits.size <= 10 * @rule.per_second
  claim every at, low in @low_digits {
    digits.is_time(low, @rule.per_second) and digits.into_day(low, @rule.per_second) == at
  }

// Whether the frame at a position in `readings` is steady, and has this step.
spec fn Steady.allows(self, base: Int, readings: [Reading], at: Int, step: Int) -> Bool {
  opaque
  0 <= at < readings.size - 1
    and step <= steps.max_step
    and @shortest <= base + step <= @longest
    and readings[at + 1].sample == readings[at].sample + base + step
    and -max_sample <= readings[at].sample
    and readings[at + 1].sample <= max_sample
    and is_later_in_tens(@rule, readings[0].word, at, readings[at].word)
    and is_later_in_tens(@rule, readings[0].word, at + 1, readings[at + 1].word)
}

// What a frame's length may be, and what each word has above its last five digits.
type Pattern { base: Int, max_step: u64, high_digits: u64 }

// Steady frames from here can't take the samples out of range.
const last_steady_start = max_sample - steps.max_summed * (Int(i32.max_value()) + steps.max_step)

const row_size = 16

spec fn Steady.suits(self, timebase: Timebase) -> Bool {
  @rule == timebase.rate.rule
    and timebase.lasts_about(@shortest, 1)
    and timebase.lasts_about(@longest, 1)
}

// A capture of under a second isn't worth making the table for.
fn Steady.new(timebase: Timebase, readings: Size) -> Steady {
  claim result.suits(timebase)

  dial = timebase.rate.dial
  labels = if readings < dial.per_second { 0 } else { 10 * dial.per_second }
  (shortest, longest) = timebase.lengths_about_one_frame()
  Steady {
    low_digits: List.filled_by(labels, n => label_keys.low_digits_at(dial, n)),
    shortest,
    longest,
    rule: timebase.rate.rule,
  }
}

// Pushes the steps of the steady frames at the start of `readings`, and returns how many there are.
simd fn Steady.push_steps(self, piece: Piece, readings: [Reading], edit out: List<u8>) -> Size {
  proved require readings.size > 0, @can_start(piece, readings[0])
  claim result < readings.size, piece.frames + result <= steps.max_summed
  claim (old out).is_prefix_of(out), out.size == old out.size + result
  claim every at in 0..result { @allows(piece.base, readings, at, out[old out.size + at]) }

  next = position_of(piece.key) + piece.frames + 1
  if next >= @low_digits.size or not @shortest <= piece.base <= @longest { return 0 }
  if readings[0].sample > last_steady_start { return 0 }

  most = min(min(@low_digits.size - next, readings.size - 1), steps.max_summed - piece.frames)
  pattern = Pattern {
    base: piece.base,
    max_step: u64(min(@longest - piece.base, steps.max_step)),
    high_digits: readings[0].word & ~low_mask,
  }

  from = out.size
  out.grow_by(most, 0)
  count = pattern.scan(readings[..most + 1], @low_digits[next..next + most], edit out[from..])
  proof stretch_is_steady(self, piece, pattern, readings, out[from..], count)
  out.truncate(from + count)
  count
}

// Returns how many frames are steady. It may write past their steps.
inline fn Pattern.scan(self, readings: [Reading], low_digits: [u32], edit out: [u8]) -> Size {
  require readings.size == out.size + 1, low_digits.size == out.size
  proved require @max_step <= steps.max_step
  claim result <= out.size, @passes(readings, low_digits, out, result)

  if out.size < row_size {
    for at in 0..out.size {
      step = @step(readings[at], readings[at + 1])
      if @is_broken_by(readings[at + 1], low_digits[at], step) { return at }
      out[at] = u8(step)
    }

    return out.size
  }

  for row_start in 0..out.size by row_size {
    // Every frame before this row is steady, and its step has been written.
    invariant @passes(readings, low_digits, out, row_start)

    at = min(row_start, out.size - row_size)  // The last row overlaps the one before it.
    broken = @scan_row(readings, low_digits, at, edit out)
    if broken != 0 { return at + broken.trailing_zeros() }
  }

  out.size
}

// Writes a row's steps, and returns a bit for each of its frames that isn't steady.
inline fn Pattern.scan_row(
  self,
  readings: [Reading],
  low_digits: [u32],
  at: Size,
  edit out: [u8],
) -> u32 {
  require readings.size == out.size + 1, low_digits.size == out.size, at + row_size <= out.size
  proved require @max_step <= steps.max_step, @passes(readings, low_digits, out, at)
  claim result == 0 or result.trailing_zeros() < row_size
  claim @passes(
    readings,
    low_digits,
    out,
    at + if result == 0 { row_size } else { result.trailing_zeros() },
  )

  var row = [u64(0); row_size], broken = u32(0)
  for k in 0..row_size { row[k] = @step(readings[at + k], readings[at + k + 1]) }

  for k in 0..row_size {
    invariant every bit in 0..32 {
      has_bit32(broken, bit) == (bit < k and not @is_met(readings, low_digits, at + bit, row[bit]))
    }

    is_broken = @is_broken_by(readings[at + k + 1], low_digits[at + k], row[k])
    prove is_broken != @is_met(readings, low_digits, at + k, row[k])
    broken |= if is_broken { u32(1) <<% k } else { 0 }
  }

  for k in 0..row_size { out[at + k] = u8.wrap(row[k]) }

  broken
}

// The next sample hasn't been checked. But if this one is in range, a difference that wraps is
// still far too large for a step.
inline fn Pattern.step(self, reading: Reading, next: Reading) -> u64 {
  u64.wrap(next.sample -% reading.sample -% @base)
}

inline fn Pattern.is_broken_by(self, next: Reading, low_digits: u32, step: u64) -> Bool {
  (next.word != @high_digits | low_digits) | (step > @max_step)
}
