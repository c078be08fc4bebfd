// Why biased carries add and subtract as one does by hand.

part of digits

// Whether `sum` is what adding by hand gives, a digit at a time.
spec fn is_digit_sum(a: u64, b: u64, sum: u64) -> Bool {
  opaque
  every at in 0..10 { is_column(a, b, sum, at) }
}

spec fn is_column(a: u64, b: u64, sum: u64, at: Int) -> Bool {
  require 0 <= at < 10

  radix = if at == 5 or at == 7 { 6 } else { 10 }
  digit(a, at) + digit(b, at) + carry(a, b, at) == digit(sum, at) + radix * carry(a, b, at + 1)
}

// The carry into a digit.
spec fn carry(a: u64, b: u64, at: Int) -> Int {
  opaque

  require 0 <= at <= 10
  claim 0 <= result <= 1, at > 0 or result == 0

  Int(((a ^ (b +% bias) ^ (a +% b +% bias)) >> (4 * at)) & 1)
}

proof fn columns_add_up(a: u64, b: u64, sum: u64) {
  require is_decimal(sum), is_digit_sum(a, b, sum)
  claim is_sum(a, b, sum, 10_000, 100)
  claim carry(a, b, 10) == Int(hours(sum) < hours(a) + hours(b))

  prove seconds(a) + seconds(b) + carry(a, b, 4) == seconds(sum) + 60 * carry(a, b, 6)

  prove minutes(a) + minutes(b) + carry(a, b, 6) == minutes(sum) + 60 * carry(a, b, 8)

  prove hours(a) + hours(b) + carry(a, b, 8) == hours(sum) + 100 * carry(a, b, 10)
}

internal proof fn fields_are_bounded(word: u64) {
  require is_decimal(word)
  claim 0 <= hours(word) < 100, 0 <= minutes(word) < 60, 0 <= seconds(word) < 60
  claim 0 <= frames(word) < 10_000
}

proof fn biased_sum_is_decimal(a: u64, b: u64, sum: u64) {
  require is_decimal(a), is_decimal(b), sum == add_biased(a, b +% bias)
  claim is_sum(a, b, sum, 10_000, 100)
  claim flags(sum) == wrapped(flags(a) + flags(b) + Int(hours(sum) < hours(a) + hours(b)), 1 << 24)

  prove flags(sum) == wrapped(flags(a) + flags(b) + carry(a, b, 10), 1 << 24) by bits

  // A biased digit overflows just when its column carries.
  prove is_digit_sum(a, b, sum) by bits

  columns_add_up(a, b, sum)
}

proof fn difference_is_decimal(a: u64, b: u64, difference: u64) {
  require is_decimal(a), is_decimal(b), difference == subtract_digits(a, b)
  claim is_decimal(difference), is_sum(difference, b, a, 10_000, 100)
  claim flags(a)
    == wrapped(flags(difference) + flags(b) + Int(hours(a) < hours(difference) + hours(b)), 1 << 24)

  columns_add_up(difference, b, a)
}

// Packed digits compare as the numbers that they spell do.
internal proof fn order_is_kept(a: u64, b: u64) {
  require is_decimal(a), is_decimal(b)

  spec in_second = frames(a) < frames(b)
  spec in_minute = seconds(a) < seconds(b) + Int(in_second)
  spec in_hour = minutes(a) < minutes(b) + Int(in_minute)
  claim (frame_digits(a) < frame_digits(b)) == in_second
  claim (within_minute(a) < within_minute(b)) == in_minute
  claim (within_hour(a) < within_hour(b)) == in_hour
  claim (a & mask < b & mask) == (hours(a) < hours(b) + Int(in_hour))
}

// A length's digits, with the frames or the hours raised to carry at their limits.
spec fn Length.addend(self, in_frames: Bool, in_hours: Bool) -> u64 {
  @time
    +% (if in_frames { u64(@frames_raise) } else { 0 })
    +% (if in_hours { @hours_raise } else { 0 })
}

// Raised hours come with -1 above the digits, which takes back their carry.
spec fn Length.raises(self, in_frames: Bool, in_hours: Bool) -> Bool {
  addend = @addend(in_frames, in_hours)
  h = hours(@time) + if in_hours { 76 } else { 0 }
  f = frames(@time) + if in_frames { 10_000 - @per_second() } else { 0 }
  spells(addend, h, minutes(@time), seconds(@time), f)
    and flags(addend) == if in_hours { 0xff_ffff } else { 0 }
}

// Whether a word has the hours of one word, the minutes and seconds of a second, and the frames of
// a third.
spec fn is_mix(word: u64, high: u64, middle: u64, low: u64) -> Bool {
  (word ^ high) & 0xff_00_00_0000 == 0
    and (word ^ middle) & 0xff_ff_0000 == 0
    and (word ^ low) & 0xffff == 0
}

proof fn fields_mix(word: u64, high: u64, middle: u64, low: u64) {
  require is_decimal(high), is_decimal(middle), is_decimal(low), is_mix(word, high, middle, low)
  claim spells(word, hours(high), minutes(middle), seconds(middle), frames(low))

  prove every at in 0..4 { digit(word, at) == digit(low, at) } by bits
  prove every at in 4..8 { digit(word, at) == digit(middle, at) } by bits
  prove every at in 8..10 { digit(word, at) == digit(high, at) } by bits
}

internal proof fn fields_decide(a: u64, b: u64) {
  require is_decimal(a), is_decimal(b)

  claim (a & mask == b & mask) == reads_as(a, b)
  claim (a == b) == (reads_as(a, b) and flags(a) == flags(b))
  claim is_same_minute(a, b)
    == (flags(a) == flags(b) and hours(a) == hours(b) and minutes(a) == minutes(b)) by bits

  order_is_kept(a, b)
  order_is_kept(b, a)
}

proof fn complement_is_decimal(word: u64, complement: u64) {
  require is_decimal(word), complement == ~(word +% bias) & mask
  claim spells(
    complement,
    99 - hours(word),
    59 - minutes(word),
    59 - seconds(word),
    9999 - frames(word),
  )
}

proof fn raise_is_exact(radix: Radix, time: Digits, raised: u64) {
  require is_time(time, radix.per_second())
  require raised == add_biased(time, (hours_bias | u64(radix.bias)) +% bias)
  claim spells(
    raised,
    hours(time) + 76,
    minutes(time),
    seconds(time),
    frames(time) + 10_000 - radix.per_second(),
  )
  claim flags(raised) == 0

  biases = hours_bias | u64(radix.bias)
  prove spells(hours_bias, 76, 0, 0, 0), flags(biases) == 0, flags(time) == 0 by bits
  fields_mix(biases, hours_bias, hours_bias, radix.bias)
  biased_sum_is_decimal(time, biases, raised)
}

proof fn raise_splits(time: Digits, raised: u64, in_frames: Bool, in_hours: Bool) {
  require is_decimal(time), is_decimal(raised), flags(raised) == 0
  require minutes(raised) == minutes(time),
    seconds(raised) == seconds(time),
    frames(raised) >= frames(time)

  spec raise = raised -% time
  spec addend = time
    +% (if in_frames { u64(u16.wrap(raise)) } else { 0 })
    +% (if in_hours { (raise & ~frames_mask) -% (u64(1) << width) } else { 0 })
  claim spells(
    addend,
    hours(if in_hours { raised } else { time }),
    minutes(time),
    seconds(time),
    frames(if in_frames { raised } else { time }),
  )
  claim flags(addend) == if in_hours { 0xff_ffff } else { 0 }

  raise_splits_in_bits(time, raised, in_frames, in_hours, addend)
  fields_mix(
    addend,
    if in_hours { raised } else { time },
    time,
    if in_frames { raised } else { time },
  )
}

proof fn raise_splits_in_bits(
  time: Digits,
  raised: u64,
  in_frames: Bool,
  in_hours: Bool,
  addend: u64,
) {
  require flags(raised) == 0, frame_digits(raised) >= frame_digits(time)
  require (raised >> 16) & 0xff == (time >> 16) & 0xff, (raised >> 24) & 0xff == (time >> 24) & 0xff

  spec raise = raised -% time

  require addend
    == time
      +% (if in_frames { u64(u16.wrap(raise)) } else { 0 })
      +% (if in_hours { (raise & ~frames_mask) -% (u64(1) << width) } else { 0 })

  claim is_mix(
    addend,
    if in_hours { raised } else { time },
    time,
    if in_frames { raised } else { time },
  ) by bits
  claim flags(addend) == if in_hours { 0xff_ffff } else { 0 } by bits
}

internal proof fn zero_is_midnight() { claim spells(0, 0, 0, 0, 0), flags(0) == 0 }

internal proof fn flags_are_ignored(word: u64, other: u64) {
  require is_decimal(other), word & mask == other & mask
  claim reads_as(word, other)

  prove is_mix(word, other, other, other) by bits
}

// A time's fields are the numbers that their packed digits spell.
internal proof fn fields_are_pairs(word: u64) {
  require is_time(word, max_radix)
  claim is_pair(hour_digits(word), 24), unpaired(hour_digits(word)) == hours(word) by bits
  claim is_pair(minute_digits(word), 60), unpaired(minute_digits(word)) == minutes(word) by bits
  claim is_pair(second_digits(word), 60), unpaired(second_digits(word)) == seconds(word) by bits
}

internal proof fn count_splits(word: u64, per_second: Int, minute: Int, offset: Int) {
  require is_time(word, per_second), minute >= 0, 0 <= offset < 60 * per_second
  require into_day(word, per_second) == minute * 60 * per_second + offset
  claim minute_of_day(word) == minute, into_minute(word, per_second) == offset
}

internal proof fn low_digits_are_replaced(from: u64, low: u32) {
  require is_decimal(from), is_decimal(low), minutes(low) == 0, seconds(low) < 10

  spec word = (from & ~u64(0xf_ffff)) | low
  claim spells(
    word,
    hours(from),
    minutes(from),
    seconds(from) / 10 * 10 + seconds(low),
    frames(low),
  )
  claim flags(word) == flags(from), tens_digits(word) == tens_digits(from)

  prove low <= 0xf_ffff by bits
}
