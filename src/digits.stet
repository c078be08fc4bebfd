// Arithmetic on a time of day in packed decimal, with one digit in each four bits:
//
//   0xHH_MM_SS_0FFF
//
// The zero above the frames is room for a sum's carry. Packed times compare as plain integers do.
// Nothing here knows about skipped labels. A *word* is a time that may have flags above it.

part digit_specs, proofs/digits

internal const width = 40
internal const mask: u64 = 0xff_ff_ff_ffff

// The bits that a time of day can have.
internal const field_bits: u64 = 0x3f_7f_7f_0fff

const frames_mask: u64 = 0xffff

// The lowest bit of each digit.
const low_bits: u64 = 0x11_11_11_1111

// Each digit's bias is 16 less its radix, so a biased digit overflows its four bits just when it
// should carry. The tens of minutes and of seconds have radix 6, and the others 10.
const bias: u64 = 0x66_a6_a6_6666

// The hours carry at 24, which takes two digits to see, so their bias is the decimal 100 - 24.
const hours_bias: u64 = 0x76_00_00_0000

const one_day: u64 = 0x24_00_00_0000

internal type Digits = u64 where it <= mask

// Three digits can number this many frames.
internal const max_radix = 1000

// How many frames make a second, as packed digits, the decimal bias that makes them carry there,
// and the last frame of a second.
internal type Radix { limit: u16, bias: u16, last: u16 }
  claim 1 <= @per_second() <= max_radix, spells(@limit, 0, 0, 0, @per_second())
  claim spells(@bias, 0, 0, 0, 10_000 - @per_second())
  claim spells(@last, 0, 0, 0, @per_second() - 1)

internal fn Radix.new(frames: Int) -> Radix {
  require 1 <= frames <= max_radix
  claim result.per_second() == frames

  Radix {
    limit: to_decimal(frames),
    bias: to_decimal(10_000 - frames),
    last: to_decimal(frames - 1),
  }
}

// Whether the digits are decimal, and spell a time of day if its frames are left aside.
internal inline fn is_time_of_day(time: Digits) -> Bool {
  claim result == is_time(time, 10_000)

  // Each digit's bias is even, so a carry into a digit is all that can change its lowest bit.
  ((time + bias) ^ time) & (low_bits << 4) == 0 and time < one_day
}

// Whether a time of day has fewer frames than make a second.
internal inline fn Radix.has(self, word: u64) -> Bool {
  claim if is_decimal(word) { result == (frames(word) < @per_second()) }

  proof if is_decimal(word) { order_is_kept(word, @limit) }

  frame_digits(word) < @limit
}

internal inline fn Radix.is_last_of_second(self, word: u64) -> Bool {
  claim if is_decimal(word) { result == (frames(word) >= @per_second() - 1) }

  proof if is_decimal(word) { order_is_kept(word, @last) }

  frame_digits(word) >= @last
}

// A time that's ready to be added or subtracted in one pass. Making it takes a pass of its own,
// which a loop that moves many labels by one length only does once.
internal type Length {
  time: Digits,

  // What to add to `time` so that its frames and its hours have their biases.
  frames_raise: u16,
  hours_raise: u64,

  // The latest time that this can be added to without wrapping. In the same way, its frames are the
  // most that won't carry.
  room: Digits,
}
  claim @per_second() <= max_radix, is_time(@time, @per_second())
  claim spells(@room, 23 - hours(@time), 59 - minutes(@time), 59 - seconds(@time), frames(@room))
  claim @raises(false, false), @raises(false, true), @raises(true, false), @raises(true, true)

internal inline fn Radix.length(self, time: Digits) -> Length {
  proved require is_time(time, @per_second())
  claim result.digits() == time, result.per_second() == @per_second()

  raised = add_biased(time, bias + (hours_bias | u64(@bias)))
  raise = raised -% time
  proof {
    raise_is_exact(self, time, raised)
    complement_is_decimal(raised, ~(raised +% bias) & mask)
    raise_splits(time, raised, false, false)
    raise_splits(time, raised, false, true)
    raise_splits(time, raised, true, false)
    raise_splits(time, raised, true, true)
  }

  Length {
    time,
    frames_raise: u16.wrap(raise),

    // Raised hours carry out of the digits, or borrow from above them. This takes that back.
    hours_raise: (raise & ~frames_mask) -% (1 << width),
    room: ~(raised +% bias) & mask,
  }
}

// Adds a length to the time in a word, and wraps at midnight. The bits above the digits are kept.
// The frames and the hours get their biases only if they're going to reach their limits.
internal inline fn add(word: u64, length: Length) -> u64 {
  proved require is_time(word, length.per_second())
  claim is_sum(word, length.digits(), result, length.per_second(), 24), flags(result) == flags(word)

  frames_carry = frame_digits(word) > frame_digits(length.room)
  hours_carry = word & mask > length.room
  sum = add_biased(word, length.raised(bias, frames_carry, hours_carry))
  proof order_is_kept(length.room, word)
  proof biased_sum_is_decimal(word, length.addend(frames_carry, hours_carry), sum)
  sum
}

// Subtracts in the same way. A field that borrows gets 10,000 frames or 100 hours, which is too
// much by just its bias.
internal inline fn subtract(word: u64, length: Length) -> u64 {
  proved require is_time(word, length.per_second())
  claim is_time(result, length.per_second()), flags(result) == flags(word)
  claim is_sum(result, length.digits(), word, length.per_second(), 24)

  frames_borrow = frame_digits(word) < frame_digits(length.time)
  hours_borrow = word & mask < length.time
  difference = subtract_digits(word, length.raised(0, frames_borrow, hours_borrow))
  proof order_is_kept(word, length.time)
  proof difference_is_decimal(word, length.addend(frames_borrow, hours_borrow), difference)
  proof fields_are_bounded(difference)
  difference
}

// A length that's cheaper to add, since it's known whether the hours will carry. That's so for a
// move of a few frames that stays in its minute: never going forward, and always going back.
internal type Nudge {
  plain: u64,
  carrying: u64,
  room: u16,
  internal readonly length: ProofOnly<Length>,
  is_backward: ProofOnly<Bool>,
}
  claim @plain == @length.addend(false, @is_backward) +% bias
  claim @carrying == @length.addend(true, @is_backward) +% bias
  claim @room == frame_digits(@length.room)

internal fn Radix.nudge(self, time: Digits, is_backward: Bool) -> Nudge {
  proved require is_time(time, @per_second())
  claim result.length.per_second() == @per_second()
  claim if is_backward {
    is_sum(result.length.digits(), time, 0, @per_second(), 24)
  } else {
    result.length.digits() == time
  }

  length = @length(if is_backward { subtract(0, @length(time)) } else { time })
  Nudge {
    plain: length.raised(bias, false, is_backward),
    carrying: length.raised(bias, true, is_backward),
    room: u16.wrap(length.room),
    length: proof_only(length),
    is_backward: proof_only(is_backward),
  }
}

// If the result isn't in the word's minute, its hours and flags may be wrong.
internal inline fn Nudge.apply(self, word: u64) -> u64 {
  proved require is_time(word, @length.per_second())
  claim if is_same_minute(result, word) {
    is_sum(word, @length.digits(), result, @length.per_second(), 24)
      and flags(result) == flags(word)
      and minute_of_day(result) == minute_of_day(word)
  }

  (plain, carrying) = (@plain, @carrying)
  sum = add_biased(word, if frame_digits(word) > @room { carrying } else { plain })
  proof order_is_kept(@length.room, word)
  proof biased_sum_is_decimal(word, @length.addend(frame_digits(word) > @room, @is_backward), sum)
  proof fields_decide(sum, word)
  sum
}

inline fn Length.raised(self, by: Digits, in_frames: Bool, in_hours: Bool) -> u64 {
  claim result == @addend(in_frames, in_hours) +% by

  (plain, raised) = (@time + by, @time + by + @frames_raise)
  (if in_frames { raised } else { plain }) +% (if in_hours { @hours_raise } else { 0 })
}

// The difference between a word and the next one in its second. A table spares a branch on whether
// the last digit carries.
internal inline fn rise_after(word: u64) -> u64 {
  proved require is_time(word, max_radix - 1)
  claim is_in_second_of(word +% result, word, frames(word) + 1)
  claim flags(word +% result) == flags(word), word +% result == word + result

  rises[u8.wrap(word)]
}

internal inline fn rise_before(word: u64) -> u64 {
  proved require is_time(word, max_radix), frames(word) > 0
  claim is_in_second_of(word -% result, word, frames(word) - 1)
  claim flags(word -% result) == flags(word), word -% result == word - result

  falls[u8.wrap(word)]
}

const rises: List<u8> = List.filled_by(256, pair => rise_to(from_pair(u8(pair)) + 1))
const falls: List<u8> = List.filled_by(256, pair => rise_to(from_pair(u8(pair))))

// How much the packed frames go up as the count reaches this number. It's more than 1 where a digit
// carries: 0x09 to 0x10 is 7, and 0x099 to 0x100 is 0x67.
fn rise_to(frames: Int) -> u8 {
  if frames % 100 == 0 { 0x67 } else if frames % 10 == 0 { 7 } else { 1 }
}

// Adds all ten digits at once, given b with the bias in it. A digit that carried has used up its
// bias, and the rest give it back.
inline fn add_biased(a: u64, biased: u64) -> u64 {
  sum = a +% biased
  sum -% bias_where(~(a ^ biased ^ sum))
}

// Subtracts all ten digits at once. A digit that borrowed got 16, and gives back its bias.
inline fn subtract_digits(a: u64, b: u64) -> u64 {
  difference = a -% b
  difference -% bias_where(a ^ b ^ difference)
}

// The bias of each digit that has a 1 just above it, where its carry or borrow would show.
inline fn bias_where(carries: u64) -> u64 { bias & (((carries >> 4) & low_bits) * 0xf) }

internal inline fn pack(hours: Int, minutes: Int, seconds: Int, frames: Int) -> Digits {
  require 0 <= hours < 100, 0 <= minutes < 100, 0 <= seconds < 100, 0 <= frames < max_radix
  claim if minutes < 60 and seconds < 60 { spells(result, hours, minutes, seconds, frames) }
  claim result
    == (pair(hours) << 32)
      + (pair(minutes) << 24)
      + (pair(seconds) << 16)
      + 0x100 * (frames / 100)
      + pair(frames % 100)

  (u64(to_pair(hours)) << 32)
    | (u64(to_pair(minutes)) << 24)
    | (u64(to_pair(seconds)) << 16)
    | u64(to_decimal(frames))
}

internal inline fn hours_of(time: Digits) -> Int {
  claim result == hours(time)

  from_pair(u8.wrap(time >> 32))
}

internal inline fn minutes_of(time: Digits) -> Int {
  claim result == minutes(time)

  from_pair(u8.wrap(time >> 24))
}

internal inline fn seconds_of(time: Digits) -> Int {
  claim result == seconds(time)

  from_pair(u8.wrap(time >> 16))
}

internal inline fn frames_of(word: u64) -> Int {
  claim if frames(word) < max_radix { result == frames(word) }

  unpacked_frames[word & 0xfff]
}

const unpacked_frames: List<u16> =
  List.filled_by(0x1000, frames => u16(100 * (frames >> 8) + from_pair(u8.wrap(frames))))

// A field's digits, still packed, as an index for a table. Each has the bits that a time can use.
internal inline fn hour_digits(word: u64) -> Int { Int((word >> 32) & 0x3f) }
internal inline fn minute_digits(word: u64) -> Int { Int((word >> 24) & 0x7f) }
internal inline fn second_digits(word: u64) -> Int { Int((word >> 16) & 0x7f) }

// The hours, the minutes and the tens of seconds, which take 18 bits.
internal inline fn tens_digits(word: u64) -> u32 { u32((word >> 20) & 0x3_ffff) }

internal inline fn from_tens_digits(tens: u32) -> Digits {
  require tens < 1 << 18

  u64(tens) << 20
}

internal inline fn is_same_minute(a: u64, b: u64) -> Bool { a ^ b <= 0xff_ffff }

// Keeps just the frames.
internal inline fn frame_digits(word: u64) -> Digits { word & frames_mask }

// Leaves out the hours.
internal inline fn within_hour(word: u64) -> Digits { word & 0xff_ff_ffff }

// Keeps just the seconds and frames.
internal inline fn within_minute(word: u64) -> Digits { word & 0xff_ffff }

inline fn to_decimal(number: Int) -> u16 {
  require 0 <= number < 10_000
  claim spells(result, 0, 0, 0, number)

  (u16(to_pair(number / 100)) << 8) | u16(to_pair(number % 100))
}

// A packed ten is worth 16, so each one adds 6.
internal inline fn to_pair(number: Int) -> u8 {
  require 0 <= number < 100
  claim result >> 4 == number / 10, result & 0xf == number % 10

  u8(number + 6 * (number / 10))
}

inline fn from_pair(pair: u8) -> Int { 10 * Int(pair >> 4) + Int(pair & 0xf) }
