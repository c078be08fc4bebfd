// Adds and subtracts labels without unpacking them.
//
// The digits are first added as if no label were skipped. A *gap* is the labels that one minute
// skips, and the sum is then off by a whole number of gaps, which is put right by another packed
// add.

part of rate

// The label one frame later.
pub inline fn Rate.next(self, label: Label) -> Label {
  require @has(label)
  claim @leads_to(label, 1, result)

  if not @radix.is_last_of_second(label.word) {
    proof tick_in_second(@rule, label.word, 1, label.next_in_second().word)
    return label.next_in_second()
  }

  @next_second(label)
}

// The rare cases have functions of their own, which needn't be inlined into a caller's loop.
fn Rate.next_second(self, label: Label) -> Label {
  proved require @has(label)
  claim @leads_to(label, 1, result)

  next = label.plus(@one_frame)
  proof short_sum_is_counted(@rule, label.word, @one_frame.digits(), 1, next.word)
  if not @is_skipped(next.word) { return next }

  proof gap_fills_frames(next.time(), @gap, @rule.skipped)
  first = next.with_time(next.time() | @gap)
  proof tick_in_second(@rule, next.word, @rule.skipped, first.word)
  first
}

// The label one frame earlier.
pub inline fn Rate.previous(self, label: Label) -> Label {
  require @has(label)
  claim @leads_to(label, -1, result)

  proof digits.order_is_kept(@gap, label.word)
  if digits.frame_digits(label.word) > @gap {
    proof tick_in_second(@rule, label.word, -1, label.previous_in_second().word)
    return label.previous_in_second()
  }

  @previous_near_edge(label)
}

fn Rate.previous_near_edge(self, label: Label) -> Label {
  proved require @has(label)
  claim @leads_to(label, -1, result)

  previous = label.minus(@one_frame)
  proof tick_back_is_counted(@rule, label.word, @one_frame.digits(), previous.word)
  if not @is_skipped(previous.word) { return previous }

  last = @plus_gaps(previous, -1)
  proof shift_is_counted(@rule, previous.word, -@rule.skipped, last.word)
  last
}

// Moves a label later by `length`, which stands for the frames from midnight up to it. The result
// wraps at midnight, and has the flags of `label`.
pub inline fn Rate.add(self, label: Label, length: Label) -> Label {
  require @has(label), @has(length)
  claim @leads_to(label, @frame_number(length), result)

  sum = label.plus(@radix.length(length.time()))
  proof sum_is_counted(@rule, label.word, length.word, sum.word)
  if not @skips_labels() { return sum }
  @move_by_gaps(sum, @uncounted_gaps(label, length, sum))
}

// Moves a label earlier by `length`, and so undoes `add`. Given the two ends of a take, as in
// `subtract(end, start)`, it returns the take's length.
pub inline fn Rate.subtract(self, label: Label, length: Label) -> Label {
  require @has(label), @has(length)
  claim @leads_to(label, -@frame_number(length), result)

  difference = label.minus(@radix.length(length.time()))
  proof sum_is_counted(@rule, difference.word, length.word, label.word)
  if not @skips_labels() { return difference }
  @move_by_gaps(difference, -@uncounted_gaps(difference, length, label))
}

// A sum is off by the difference between the gaps in two equal stretches of the hour, and those can
// differ in at most half of its minutes.
const max_correction = 30

// Entry `max_correction + n` is the length of n gaps. A negative one is counted back from midnight,
// so that adding it subtracts.
type Corrections = [Digits; 2 * max_correction + 1]

fn corrections_for(radix: Radix, gap: Gap) -> Corrections {
  spec skipped = digits.frames(gap)
  spec per_second = radix.per_second()
  proved require digits.spells(gap, 0, 0, 0, skipped), 0 <= skipped < per_second
  claim lists_corrections(result, skipped, per_second, max_correction)

  var corrections: Corrections = [0; 2 * max_correction + 1], later: Digits = 0, earlier: Digits = 0
  one_gap = radix.length(gap)
  proof digits.zero_is_midnight()
  for gaps in 1..max_correction + 1 {
    invariant lists_corrections(corrections, skipped, per_second, gaps - 1)
    invariant is_shifted(0, (gaps - 1) * skipped, later, per_second)
    invariant is_shifted(0, (1 - gaps) * skipped, earlier, per_second)

    prove 0 <= gaps * skipped <= max_correction * skipped
    proof sum_in_minutes(later, gap, digits.add(later, one_gap), per_second)
    proof sum_in_minutes(digits.subtract(earlier, one_gap), gap, earlier, per_second)
    (later, earlier) = (digits.add(later, one_gap), digits.subtract(earlier, one_gap))
    prove is_shifted(0, gaps * skipped, later, per_second)
    prove is_shifted(0, -gaps * skipped, earlier, per_second)
    corrections[max_correction + gaps] = later
    corrections[max_correction - gaps] = earlier
  }

  corrections
}

inline fn Rate.gaps_before(self, label: Label) -> Int {
  claim result == minutes_among(@rule.minutes, digits.minutes(label.word) + 1)

  proof digits.fields_are_pairs(label.word)

  @minutes[digits.minute_digits(label.word)].gaps_through
}

// How many more gaps come before `sum` than before its two terms together. Whole hours cancel out,
// apart from one that the minutes carried into.
inline fn Rate.uncounted_gaps(self, a: Label, b: Label, sum: Label) -> Int {
  claim result == missing_gaps(@rule, a.word, b.word, sum.word)

  // The table's index is packed digits, so this is minute 59, which counts the whole hour's gaps.
  gaps_per_hour = @minutes[0x59].gaps_through
  has_carried = digits.within_hour(sum.word) < digits.within_hour(a.word)
  (plain, carried) = (-@gaps_before(b), gaps_per_hour - @gaps_before(b))
  @gaps_before(sum) - @gaps_before(a) + (if has_carried { carried } else { plain })
}

// Moves a label by the length of some gaps. In drop frame that's never more than one. Branching on
// the count is faster than looking it up, since it seldom changes from one label to the next.
inline fn Rate.move_by_gaps(self, label: Label, gaps: Int) -> Label {
  proved require @can_move(label, gaps)
  claim @is_moved(label, gaps * @rule.skipped, result)

  nudged: Label? = match gaps {
    0 => label
    1 => label.nudged(@gap_later)
    -1 => label.nudged(@gap_earlier)
    else => none
  }

  if nudged is some(moved) and digits.within_minute(moved.word) >= @gap {
    proof {
      digits.order_is_kept(moved.word, @gap)
      if gaps == 1 {
        short_sum_is_counted(
          @rule,
          label.word,
          @gap_later.length.digits(),
          @rule.skipped,
          moved.word,
        )
      }

      if gaps == -1 {
        short_sum_is_counted(
          @rule,
          label.word,
          @gap_earlier.length.digits(),
          -@rule.skipped,
          moved.word,
        )
      }

      numbering.number_is_in_day(@rule, moved.word)
    }

    return moved
  }

  @move_by_any_gaps(label, gaps)
}

// The move is under half a minute, so it reaches at most one real gap, which it then has to jump.
fn Rate.move_by_any_gaps(self, label: Label, gaps: Int) -> Label {
  proved require @can_move(label, gaps)
  claim @is_moved(label, gaps * @rule.skipped, result)

  moved = @plus_gaps(label, gaps)
  proof gaps_are_short(gaps, @rule.skipped)
  proof shift_is_counted(@rule, label.word, gaps * @rule.skipped, moved.word)
  proof digits.fields_decide(moved.word, label.word)
  if digits.is_same_minute(moved.word, label.word) and not @is_skipped(moved.word) { return moved }

  spec jump = if gaps > 0 { 1 } else { -1 }
  proof digits.zero_is_midnight()
  proof shift_is_counted(@rule, moved.word, jump * @rule.skipped, @plus_gaps(moved, jump).word)
  if gaps > 0 {
    if @gap_in_minute_of(moved.word) > 0 { @plus_gaps(moved, 1) } else { moved }
  } else {
    if @gap_in_minute_of(label.word) > 0 { @plus_gaps(moved, -1) } else { moved }
  }
}

fn Rate.plus_gaps(self, label: Label, gaps: Int) -> Label {
  proved require @can_move(label, gaps)
  claim is_shifted(label.word, gaps * @rule.skipped, result.word, @rule.per_second)
  claim result.has_flags_of(label)

  length = @corrections[max_correction + gaps]
  moved = label.plus(@radix.length(length))
  proof short_sum_is_counted(@rule, label.word, length, gaps * @rule.skipped, moved.word)
  moved
}
