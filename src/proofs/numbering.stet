// Facts about frame numbers that hold for every rule of skipped labels.

part of numbering

internal proof fn a_set_has_its_first_minute(set: u64) {
  claim if 0 < set < 1 << 60 {
    set.trailing_zeros() < 60 and has_minute(set, set.trailing_zeros())
  } by bits
}

internal proof fn minute_is_counted(rule: Numbering, minute: Int) {
  require minute >= 0

  spec skipped = rule.skipped_in(minute)
  claim rule.skipped_before(minute + 1) == rule.skipped_before(minute) + skipped
  claim rule.minute_start(minute + 1) == rule.minute_start(minute) + 60 * rule.per_second - skipped
}

internal proof fn minutes_rise(rule: Numbering, from: Int, to: Int) {
  require from >= 0
  decreases max(to - from, 0)
  claim if from <= to { rule.minute_start(from) <= rule.minute_start(to) }

  if from < to { minutes_rise(rule, from, to - 1) }
}

internal proof fn number_is_in_day(rule: Numbering, word: u64) {
  require rule.has(word)
  claim rule.minute_start(minutes(word))
    <= rule.into_hour(word)
    < rule.minute_start(minutes(word) + 1)
  claim 0 <= rule.into_hour(word) < rule.per_hour()
  claim 0 <= rule.number(word) < rule.per_day()

  minute_is_counted(rule, minutes(word))
  minutes_rise(rule, minutes(word) + 1, 60)
}

// Of two labels, the one that's earlier in the day has the lower number.
internal proof fn numbers_keep_order(rule: Numbering, a: u64, b: u64) {
  require rule.has(a), rule.has(b)
  claim (rule.number(a) < rule.number(b)) == (a & digits.mask < b & digits.mask)
  claim (rule.number(a) == rule.number(b)) == digits.reads_as(a, b)
  claim (a == b) == (rule.number(a) == rule.number(b) and digits.flags(a) == digits.flags(b))

  digits.fields_decide(a, b)
  if a & digits.mask < b & digits.mask { number_rises(rule, a, b) }
  if digits.reads_as(a, b) { number_ignores_flags(rule, a, b) }
}

internal proof fn number_ignores_flags(rule: Numbering, a: u64, b: u64) {
  require digits.reads_as(a, b)
  claim rule.number(a) == rule.number(b)
}

proof fn number_rises(rule: Numbering, a: u64, b: u64) {
  require rule.has(a), rule.has(b), a & digits.mask < b & digits.mask
  claim rule.number(a) < rule.number(b)

  digits.order_is_kept(a, b)
  number_is_in_day(rule, a)
  number_is_in_day(rule, b)
  minutes_rise(rule, minutes(a) + 1, minutes(b))
}

internal proof fn days_are_dropped(rule: Numbering, number: Int, days: Int) {
  claim rule.in_day(number + days * rule.per_day()) == rule.in_day(number)
}

// It makes no difference whether a term is wrapped before it's added.
internal proof fn wrapping_can_wait(rule: Numbering, a: Int, b: Int) {
  claim rule.in_day(rule.in_day(a) + b) == rule.in_day(a + b)

  days = a.floor_div(rule.per_day())
  days_are_dropped(rule, rule.in_day(a) + b, days)
}
