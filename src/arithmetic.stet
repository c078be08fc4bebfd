// Adds and subtracts labels without unpacking them.
//
// The digits are first added as if no label were skipped. A *gap* is the labels that one minute
// skips, and the sum is then off by a whole number of gaps, which is put right by another packed
// add.

part of rate

// The label one frame later.
pub inline fn Rate.next(self, label: Label) -> Label {
  require @has(label)

  if not @radix.is_last_of_second(label.word) { return label.next_in_second() }
  @next_second(label)
}

// The rare cases have functions of their own, which needn't be inlined into a caller's loop.
fn Rate.next_second(self, label: Label) -> Label {
  next = label.plus(@one_frame)
  if @is_skipped(next.word) { next.with_time(next.time() | @gap) } else { next }
}

// The label one frame earlier.
pub inline fn Rate.previous(self, label: Label) -> Label {
  require @has(label)

  if digits.frame_digits(label.word) > @gap { return label.previous_in_second() }
  @previous_near_edge(label)
}

fn Rate.previous_near_edge(self, label: Label) -> Label {
  previous = label.minus(@one_frame)
  if @is_skipped(previous.word) { @plus_gaps(previous, -1) } else { previous }
}

// Moves a label later by `length`, which stands for the frames from midnight up to it. The result
// wraps at midnight, and has the flags of `label`.
pub inline fn Rate.add(self, label: Label, length: Label) -> Label {
  require @has(label), @has(length)

  sum = label.plus(@radix.length(length.time()))
  if not @skips_labels() { return sum }
  @move_by_gaps(sum, @uncounted_gaps(label, length, sum))
}

// Moves a label earlier by `length`, and so undoes `add`. Given the two ends of a take, as in
// `subtract(end, start)`, it returns the take's length.
pub inline fn Rate.subtract(self, label: Label, length: Label) -> Label {
  require @has(label), @has(length)

  difference = label.minus(@radix.length(length.time()))
  if not @skips_labels() { return difference }
  @move_by_gaps(difference, -@uncounted_gaps(difference, length, label))
}

// A sum is off by the difference between the gaps in two equal stretches of the hour, and those can
// differ in at most half of its minutes.
const max_correction = 30

// Entry `max_correction + n` is the length of n gaps. A negative one is counted back from midnight,
// so that adding it subtracts.
type Corrections = [Digits; 2 * max_correction + 1]

fn corrections_for(radix: Radix, gap: Digits) -> Corrections {
  var corrections: Corrections = [0; 2 * max_correction + 1], later: Digits = 0, earlier: Digits = 0
  one_gap = radix.length(gap)
  for gaps in 1..=max_correction {
    (later, earlier) = (digits.add(later, one_gap), digits.subtract(earlier, one_gap))
    corrections[max_correction + gaps] = later
    corrections[max_correction - gaps] = earlier
  }

  corrections
}

inline fn Rate.gaps_before(self, label: Label) -> Int {
  @minutes[digits.minute_digits(label.word)].gaps_through
}

// How many more gaps come before `sum` than before its two terms together. Whole hours cancel out,
// apart from one that the minutes carried into.
inline fn Rate.uncounted_gaps(self, a: Label, b: Label, sum: Label) -> Int {
  has_carried = digits.within_hour(sum.word) < digits.within_hour(a.word)
  (plain, carried) = (-@gaps_before(b), @minutes[0x59].gaps_through - @gaps_before(b))
  @gaps_before(sum) - @gaps_before(a) + (if has_carried { carried } else { plain })
}

// Moves a label by the length of some gaps. In drop frame that's never more than one. Branching on
// the count is faster than looking it up, since it seldom changes from one label to the next.
inline fn Rate.move_by_gaps(self, label: Label, gaps: Int) -> Label {
  nudged: Label? = match gaps {
    0 => label
    1 => label.nudged(@gap_later)
    -1 => label.nudged(@gap_earlier)
    else => none
  }

  if nudged is some(moved) and digits.within_minute(moved.word) >= @gap { return moved }
  @move_by_any_gaps(label, gaps)
}

// The move is under half a minute, so it reaches at most one real gap, which it then has to jump.
fn Rate.move_by_any_gaps(self, label: Label, gaps: Int) -> Label {
  moved = @plus_gaps(label, gaps)
  if digits.is_same_minute(moved.word, label.word) and not @is_skipped(moved.word) { return moved }

  if gaps > 0 {
    if @gap_in_minute_of(moved.word) > 0 { @plus_gaps(moved, 1) } else { moved }
  } else {
    if @gap_in_minute_of(label.word) > 0 { @plus_gaps(moved, -1) } else { moved }
  }
}

fn Rate.plus_gaps(self, label: Label, gaps: Int) -> Label {
  label.plus(@radix.length(@corrections[max_correction + gaps]))
}
