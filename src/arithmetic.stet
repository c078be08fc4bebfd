// Adds and subtracts labels without unpacking them.
//
// The digits are first added as if no label were skipped. A *gap* is the labels that one minute
// skips, and the sum is then off by a whole number of gaps, which is put right by another packed
// add.

part of rate

import hint

// The label one frame later.
pub inline fn Rate.next(self, label: Label) -> Label {
  require @has(label)

  if not @radix.is_last_of_second(label.time()) { return label.next_in_second() }
  next = label.plus(@one_frame)
  if @is_skipped(next.time()) { next.with_time(next.time() | @gap) } else { next }
}

// The label one frame earlier.
pub inline fn Rate.previous(self, label: Label) -> Label {
  require @has(label)

  if digits.frame_digits(label.time()) > @gap { return label.previous_in_second() }
  previous = label.minus(@one_frame)
  if @is_skipped(previous.time()) { @jump_gap(previous, -1) } else { previous }
}

// Moves a label later by `length`, which stands for the frames from midnight up to it. The result
// wraps at midnight, and has the flags of `label`.
pub inline fn Rate.add(self, label: Label, length: Label) -> Label {
  require @has(label), @has(length)

  sum = label.plus(@radix.length(length.time()))
  if not @skips_labels() { return sum }
  @move_by_gaps(sum, @uncounted_gaps(label, length, sum))
}

// Moves a label earlier by `length`, and so undoes `add`. Given the two ends of a take, as in
// `subtract(end, start)`, it returns the take's length.
pub inline fn Rate.subtract(self, label: Label, length: Label) -> Label {
  require @has(label), @has(length)

  difference = label.minus(@radix.length(length.time()))
  if not @skips_labels() { return difference }
  @move_by_gaps(difference, -@uncounted_gaps(difference, length, label))
}

// A sum is off by the difference between the gaps in two equal stretches of the hour, and those can
// differ in at most half of its minutes.
const max_correction = 30

// Entry `max_correction + n` is the length of n gaps. A negative one is counted back from midnight,
// so that adding it subtracts.
type Corrections = [Length; 2 * max_correction + 1]

fn corrections_for(radix: Radix, gap: Digits) -> Corrections {
  var corrections: Corrections = [radix.length(0); 2 * max_correction + 1]
  var later: Digits = 0, earlier: Digits = 0
  one_gap = radix.length(gap)
  for gaps in 1..=max_correction {
    (later, earlier) = (digits.add(later, one_gap), digits.subtract(earlier, one_gap))
    corrections[max_correction + gaps] = radix.length(later)
    corrections[max_correction - gaps] = radix.length(earlier)
  }

  corrections
}

// How many minutes of the hour skip labels, up to and including each one, by its packed digits.
type GapCounts = [u8; 0x80]

fn gap_counts_for(skip: Skip) -> GapCounts {
  var counts: GapCounts = [0; 0x80]
  for minute in 0..60 {
    counts[digits.to_pair(minute)] = u8(skip.gaps_through(minute))
  }

  counts
}

inline fn Rate.gaps_before(self, label: Label) -> Int {
  @gap_counts[digits.minute_digits(label.word)]
}

// How many more gaps come before `sum` than before its two terms together. Whole hours cancel out,
// apart from one that the minutes carried into.
inline fn Rate.uncounted_gaps(self, a: Label, b: Label, sum: Label) -> Int {
  has_carried = digits.within_hour(sum.word) < digits.within_hour(a.word)
  (plain, carried) = (-@gaps_before(b), @gap_counts[0x59] - @gaps_before(b))
  @gaps_before(sum) - @gaps_before(a) + (if has_carried { carried } else { plain })
}

// Moves a label by the length of some gaps. That's under half a minute, so it reaches at most one
// real gap, which it then has to jump.
inline fn Rate.move_by_gaps(self, label: Label, gaps: Int) -> Label {
  if gaps == 0 and digits.within_minute(label.word) >= @gap { return label }
  moved = label.plus(@corrections[max_correction + gaps])
  is_same_minute = digits.minute_digits(moved.word ^ label.word) == 0
  if is_same_minute and not @is_skipped(moved.time()) { return moved }

  hint.cold_path()
  if not @skips_in_minute_of((if gaps > 0 { moved } else { label }).time()) { return moved }
  @jump_gap(moved, if gaps > 0 { 1 } else { -1 })
}

// Moves a label one gap later or earlier. That's rare, so it's kept out of a caller's loop.
fn Rate.jump_gap(self, label: Label, direction: Int) -> Label {
  hint.no_inline()
  label.plus(@corrections[max_correction + direction])
}
