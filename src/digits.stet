// Arithmetic on a time of day in packed decimal, with one digit in each four bits:
//
//   0xHH_MM_SS_0FFF
//
// The zero above the frames is room for a sum's carry. Packed times compare as plain integers do.
// Nothing here knows about flags or skipped labels.

internal const width = 40
internal const mask: u64 = 0xff_ff_ff_ffff
const frames_mask: u64 = 0xffff

// The lowest bit of each digit.
const low_bits: u64 = 0x11_11_11_1111

// Each digit's bias is 16 less its radix, so a biased digit overflows its four bits just when it
// should carry. The tens of minutes and of seconds have radix 6, and the others 10.
const bias: u64 = 0x66_a6_a6_6666

// The hours carry at 24, which takes two digits to see, so their bias is the decimal 100 - 24.
const hours_bias: u64 = 0x76_00_00_0000

const last_second: u64 = 0x23_59_59_0000
const one_day: u64 = 0x24_00_00_0000

internal type Digits = u64 where it <= mask

// Three digits can number this many frames.
internal const max_radix = 1000

// How many frames make a second, as packed digits, the decimal bias that makes them carry there,
// and the last frame of a second.
internal type Radix { limit: u16, bias: u16, last: u16 }

internal fn Radix.new(frames: Int) -> Radix {
  require 1 <= frames <= max_radix

  Radix {
    limit: to_decimal(frames),
    bias: to_decimal(10_000 - frames),
    last: to_decimal(frames - 1),
  }
}

// Whether the digits are decimal, and spell a time of day if its frames are left aside.
internal inline fn is_time_of_day(time: Digits) -> Bool {
  // Each digit's bias is even, so a carry into a digit is all that can change its lowest bit.
  ((time + bias) ^ time) & (low_bits << 4) == 0 and time < one_day
}

// Whether a time of day has fewer frames than make a second.
internal inline fn Radix.has(self, time: Digits) -> Bool { frame_digits(time) < @limit }

internal inline fn Radix.is_last_of_second(self, time: Digits) -> Bool {
  frame_digits(time) >= @last
}

// Adds two times, and wraps at midnight. The first pass carries between digits, and the second
// carries the frames and the hours if they've reached their limits.
internal inline fn Radix.add(self, a: Digits, b: Digits) -> Digits {
  sum = add_digits(a, b)
  frames_carry = if sum & frames_mask >= @limit { u64(@bias) } else { 0 }
  hours_carry = if sum >= last_second | u64(@limit) { hours_bias } else { 0 }
  add_digits(sum, frames_carry | hours_carry)
}

// Subtracts b from a, and wraps at midnight. A field that borrows gets 10,000 frames or 100 hours,
// which is too much by just its bias.
internal inline fn Radix.subtract(self, a: Digits, b: Digits) -> Digits {
  frames_excess = if a & frames_mask < b & frames_mask { u64(@bias) } else { 0 }
  hours_excess = if a < b { hours_bias } else { 0 }
  subtract_digits(subtract_digits(a, b), frames_excess | hours_excess)
}

// The difference between a word and the next one in its second. A table spares a branch on whether
// the last digit carries.
internal inline fn rise_after(word: u64) -> u64 { rises[u8.wrap(word)] }
internal inline fn rise_before(word: u64) -> u64 { falls[u8.wrap(word)] }

const rises: List<u8> = List.filled_by(256, pair => rise_to(from_pair(u8(pair)) + 1))
const falls: List<u8> = List.filled_by(256, pair => rise_to(from_pair(u8(pair))))

fn rise_to(frames: Int) -> u8 {
  if frames % 100 == 0 { 0x67 } else if frames % 10 == 0 { 7 } else { 1 }
}

// Adds all ten digits at once. A digit that carried has used up its bias, and the rest give it
// back.
inline fn add_digits(a: Digits, b: Digits) -> Digits {
  biased = a + bias
  unused_bias = bias & ~(carries(biased, b) * 0xf)
  ((biased + b) -% unused_bias) & mask
}

// Subtracts all ten digits at once. A digit that borrowed got 16, and gives back its bias.
inline fn subtract_digits(a: Digits, b: Digits) -> Digits {
  difference = a -% b
  borrows = ((a ^ b ^ difference) >> 4) & low_bits
  (difference -% (bias & (borrows * 0xf))) & mask
}

// Returns a 1 in each digit that overflows its four bits in the binary sum a + b.
inline fn carries(a: u64, b: u64) -> u64 { ((a ^ b ^ (a +% b)) >> 4) & low_bits }

internal inline fn pack(hours: Int, minutes: Int, seconds: Int, frames: Int) -> Digits {
  require 0 <= hours < 100, 0 <= minutes < 100, 0 <= seconds < 100, 0 <= frames < max_radix

  (u64(to_pair(hours)) << 32)
    | (u64(to_pair(minutes)) << 24)
    | (u64(to_pair(seconds)) << 16)
    | u64(to_decimal(frames))
}

internal inline fn hours_of(time: Digits) -> Int { from_pair(u8.wrap(time >> 32)) }
internal inline fn minutes_of(time: Digits) -> Int { from_pair(u8.wrap(time >> 24)) }
internal inline fn seconds_of(time: Digits) -> Int { from_pair(u8.wrap(time >> 16)) }

internal inline fn frames_of(time: Digits) -> Int {
  100 * from_pair(u8.wrap(time >> 8)) + from_pair(u8.wrap(time))
}

// Keeps just the frames.
internal inline fn frame_digits(time: Digits) -> Digits { time & frames_mask }

// Leaves out the frames.
internal inline fn whole_seconds(time: Digits) -> Digits { time & ~frames_mask }

// Leaves out the hours.
internal inline fn within_hour(time: Digits) -> Digits { time & 0xff_ff_ffff }

// Keeps just the seconds and frames.
internal inline fn within_minute(time: Digits) -> Digits { time & 0xff_ffff }

inline fn to_decimal(number: Int) -> u16 {
  require 0 <= number < 10_000

  (u16(to_pair(number / 100)) << 8) | u16(to_pair(number % 100))
}

// A packed ten is worth 16, so each one adds 6.
inline fn to_pair(number: Int) -> u8 {
  require 0 <= number < 100

  u8(number + 6 * (number / 10))
}

inline fn from_pair(pair: u8) -> Int { 10 * Int(pair >> 4) + Int(pair & 0xf) }
