// What a Rate's tables hold, and why they count labels as the plain rule does.

part of rate

proof fn minute_is_added(set: u64, minute: Int) {
  require 0 <= minute < 60, set < 1 << 60

  spec added = set | (u64(1) << minute)
  claim added < 1 << 60
  claim every m in 0..60 {
    has_minute(u64(added), m) == (m == minute or has_minute(set, m))
  }
}

proof fn bits_count_minutes(set: u64, minute: Int) {
  require 0 <= minute < 60
  claim (set <<% (63 - minute)).count_ones() == minutes_among(set, minute + 1)

  if minute > 0 {
    bits_count_minutes(set, minute - 1)
    prove (set <<% (63 - minute)).count_ones()
      == (set <<% (64 - minute)).count_ones() + Int(has_minute(set, minute)) by bits
  }
}

// Each of these says that a table, whose index is two packed digits, is filled in below `count`.
spec fn lists_minutes(table: [Minute], rule: Numbering, gap: u64, count: Int) -> Bool {
  every at in 0..table.size {
    if is_pair(at, count) {
      table[at].gap == (if has_minute(rule.minutes, unpaired(at)) { gap } else { 0 })
        and table[at].gaps_through == minutes_among(rule.minutes, unpaired(at) + 1)
    }
  }
}

spec fn lists_multiples(table: [Start], unit: Int, count: Int) -> Bool {
  every at in 0..table.size {
    table[at] == if is_pair(at, count) { unpaired(at) * unit } else { no_start }
  }
}

spec fn lists_minute_starts(table: [Start], rule: Numbering, count: Int) -> Bool {
  every at in 0..table.size {
    table[at]
      == if is_pair(at, count) {
        rule.minute_start(unpaired(at)) - rule.skipped_in(unpaired(at))
      } else {
        no_start
      }
  }
}

proof fn fields_make_label(word: u64) {
  spec frames = frame_starts[word & 0xfff]
  claim frames >= 0
  claim if digits.is_time(word, digits.max_radix) { frames == digits.frames(word) } by bits
  claim if word & ~label.word_bits == 0
      and is_pair(digits.hour_digits(word), 24)
      and is_pair(digits.minute_digits(word), 60)
      and is_pair(digits.second_digits(word), 60)
      and frames != no_start {
    is_label(word)
  } by bits
}

proof fn tables_check_word(rate: Rate, word: u64) {
  spec is_foreign = word & rate.foreign_bits != 0
  claim is_foreign or word & ~label.word_bits == 0
  claim if is_label(word) {
    is_foreign == (rate.rule.minutes == 0 and digits.flags(word) % 2 == 1)
  }

  claim if rate.rule.has(word) { rate.rule.number(word) < rate.day }

  if rate.rule.has(word) { numbering.number_is_in_day(rate.rule, word) }
  label.word_bits_suffice(word)
}

spec fn is_in_minute(rule: Numbering, into_hour: Int, minute: Int) -> Bool {
  0 <= minute < 60 and rule.minute_start(minute) <= into_hour < rule.minute_start(minute + 1)
}

// The minute that a frame of the hour is in.
spec fn minute_at(rule: Numbering, into_hour: Int) -> Int {
  opaque
  range_list(0, 60).find_where(minute => is_in_minute(rule, into_hour, minute)) else 0
}

proof fn minute_is_found(rule: Numbering, into_hour: Int, minute: Int) {
  require is_in_minute(rule, into_hour, minute)
  claim minute_at(rule, into_hour) == minute

  found = minute_at(rule, into_hour)
  prove range_list(0, 60)[minute] == minute
  numbering.minutes_rise(rule, found + 1, minute)
}

// The first frame of a slot.
spec fn slot_start(per_hour: Int, index: Int) -> Int { (index * per_hour + 63) / 64 }

spec fn is_slot(slot: Slot, rule: Numbering, index: Int) -> Bool {
  opaque
  start = slot_start(rule.per_hour(), index)
  minute = minute_at(rule, start)
  is_in_minute(rule, start, minute)
    and slot.end == rule.minute_start(minute + 1)
    and slot.skipped.0 == rule.skipped_before(minute + 1)
    and slot.skipped.1 == rule.skipped_before(min(minute + 2, 60))
}

// A slot ends within its hour, and before the end of the minute after its first.
proof fn slot_is_short(rule: Numbering, index: Int, minute: Int) {
  require 0 <= index < 64, is_in_minute(rule, slot_start(rule.per_hour(), index), minute)

  spec end = slot_start(rule.per_hour(), index + 1)
  claim end < rule.minute_start(minute + 2)
  claim if index < 63 { end < rule.per_hour() } else { end == rule.per_hour() }

  numbering.minute_is_counted(rule, minute + 1)
}

proof fn slot_is_exact(number: Int, per_hour: Int, in_slots: Int, in_day: Int) {
  require 0 <= number < 24 * per_hour, per_hour <= 3600 * digits.max_radix
  require 0 <= in_slots * per_hour - (64 << fraction_bits) < per_hour
  require in_day << fraction_bits <= number * in_slots < (in_day + 1) << fraction_bits

  spec (hours, index) = (in_day / 64, in_day % 64)
  claim in_day >= 0, hours < 24
  claim slot_start(per_hour, index) <= number - hours * per_hour < slot_start(per_hour, index + 1)

  scale = 1 << fraction_bits
  prove 0 <= number * (in_slots * per_hour - 64 * scale) < scale
  prove in_day * scale * per_hour <= number * in_slots * per_hour < (in_day + 1) * scale * per_hour
}

// Whether a count of frames that takes in the skipped labels reaches the label with this number.
spec fn is_count_for(rule: Numbering, count: Int, number: Int) -> Bool {
  0 <= count < 86_400 * rule.per_second and every word: u64 {
    if digits.is_time(word, rule.per_second) and digits.into_day(word, rule.per_second) == count {
      rule.has(word) and rule.number(word) == number
    }
  }
}

proof fn slot_gives_count(rule: Numbering, slot: Slot, index: Int, hours: Int, number: Int) {
  spec into_hour = number - hours * rule.per_hour()

  require 0 <= index < 64, 0 <= hours < 24, is_slot(slot, rule, index)
  require slot_start(rule.per_hour(), index) <= into_hour < slot_start(rule.per_hour(), index + 1)

  spec skipped = if into_hour < slot.end { slot.skipped.0 } else { slot.skipped.1 }
  claim is_count_for(rule, number + hours * rule.skipped_before(60) + skipped, number)

  unfold is_slot(slot, rule, index)
  first = minute_at(rule, slot_start(rule.per_hour(), index))
  minute_gives_count(rule, hours, if into_hour < slot.end { first } else { first + 1 }, number)
}

proof fn minute_gives_count(rule: Numbering, hours: Int, minute: Int, number: Int) {
  spec into_hour = number - hours * rule.per_hour()
  spec count = number + hours * rule.skipped_before(60) + rule.skipped_before(minute + 1)

  require 0 <= hours < 24, is_in_minute(rule, into_hour, minute)

  claim is_count_for(rule, count, number)

  offset = into_hour - rule.minute_start(minute) + rule.skipped_in(minute)
  numbering.minute_is_counted(rule, minute)
  prove every word: u64 {
    if digits.is_time(word, rule.per_second) and digits.into_day(word, rule.per_second) == count {
      rule.has(word) and rule.number(word) == number
    }
  } by {
    digits.count_splits(word, rule.per_second, 60 * hours + minute, offset)
  }
}

proof fn plain_count(rule: Numbering, number: Int) {
  require rule.minutes == 0, 0 <= number < rule.per_day()
  claim is_count_for(rule, number, number)
}
