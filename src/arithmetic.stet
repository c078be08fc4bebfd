// Adds and subtracts labels without unpacking them.
//
// The digits are first added as if no label were skipped. A *gap* is the labels that one minute
// skips, and the sum is then off by a whole number of gaps, which is put right by another packed
// add.

part of rate

// The label one frame later.
pub inline fn Rate.next(self, label: Label) -> Label {
  require @has(label)

  if not @radix.is_last_of_second(label.time()) { return label.next_in_second() }
  time = @radix.add(label.time(), 1)
  label.with_time(if @is_skipped(time) { time | @gap } else { time })
}

// The label one frame earlier.
pub inline fn Rate.previous(self, label: Label) -> Label {
  require @has(label)

  if digits.frame_digits(label.time()) > @gap { return label.previous_in_second() }
  time = @radix.subtract(label.time(), 1)
  label.with_time(if @is_skipped(time) { @radix.subtract(time, @gap) } else { time })
}

// Moves a label later by `length`, which stands for the frames from midnight up to it. The result
// wraps at midnight, and has the flags of `label`.
pub fn Rate.add(self, label: Label, length: Label) -> Label {
  require @has(label), @has(length)

  (a, b) = (label.time(), length.time())
  sum = @radix.add(a, b)
  if not @skips_labels() { return label.with_time(sum) }
  label.with_time(@move_by_gaps(sum, @uncounted_gaps(a, b, sum)))
}

// Moves a label earlier by `length`, and so undoes `add`. Given the two ends of a take, as in
// `subtract(end, start)`, it returns the take's length.
pub fn Rate.subtract(self, label: Label, length: Label) -> Label {
  require @has(label), @has(length)

  (a, b) = (label.time(), length.time())
  difference = @radix.subtract(a, b)
  if not @skips_labels() { return label.with_time(difference) }
  label.with_time(@move_by_gaps(difference, -@uncounted_gaps(difference, b, a)))
}

// A sum is off by the difference between the gaps in two equal stretches of the hour, and those can
// differ in at most half of its minutes.
const max_correction = 30

// Entry `max_correction + n` is the length of n gaps. A negative one is counted back from midnight,
// so that adding it subtracts.
type Corrections = [Digits; 2 * max_correction + 1]

fn corrections_for(radix: Radix, gap: Digits) -> Corrections {
  var corrections: Corrections = [0; 2 * max_correction + 1], length: Digits = 0
  for gaps in 1..=max_correction {
    length = radix.add(length, gap)
    corrections[max_correction + gaps] = length
    corrections[max_correction - gaps] = radix.subtract(0, length)
  }

  corrections
}

// How many more gaps come before `sum` than before its two terms together. Whole hours cancel out,
// apart from one that the minutes carried into.
inline fn Rate.uncounted_gaps(self, a: Digits, b: Digits, sum: Digits) -> Int {
  has_carried = digits.within_hour(sum) < digits.within_hour(a)
  before_sum = @gaps_through(digits.minutes_of(sum)) + Int(has_carried) * @gaps_through(59)
  before_sum - @gaps_through(digits.minutes_of(a)) - @gaps_through(digits.minutes_of(b))
}

// Moves a time by the length of some gaps. That's under half a minute, so it reaches at most one
// real gap, which it then has to jump.
inline fn Rate.move_by_gaps(self, time: Digits, gaps: Int) -> Digits {
  moved = @radix.add(time, @corrections[max_correction + gaps])
  is_same_minute = digits.minutes_of(moved) == digits.minutes_of(time)
  if is_same_minute and not @is_skipped(moved) { return moved }

  if gaps > 0 {
    if @skips_in_minute_of(moved) { @radix.add(moved, @gap) } else { moved }
  } else {
    if @skips_in_minute_of(time) { @radix.subtract(moved, @gap) } else { moved }
  }
}
