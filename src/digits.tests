type FramesPerSecond = Int where 1 <= it <= 1000

// Packs a count of frames by printing it in decimal and reading that as hexadecimal.
fn spelled(count: Int, radix: Int) -> Digits {
  in_day = count.floor_mod(86_400 * radix)
  second = in_day / radix
  clock = second / 3600 * 10_000 + second / 60 % 60 * 100 + second % 60
  u64("{clock}{(in_day % radix).zero_pad(4)}".parse_digits(16) else panic("these are digits"))
}

fn Radix.sum(self, a: u64, b: Digits) -> u64 { add(a, @length(b)) }
fn Radix.difference(self, a: u64, b: Digits) -> u64 { subtract(a, @length(b)) }

test "a packed time reads as itself in hexadecimal" {
  time = pack(23, 45, 16, 119)
  expect time == 0x23_45_16_0119
  expect (hours_of(time), minutes_of(time), seconds_of(time), frames_of(time)) == (23, 45, 16, 119)
}

test "one frame carries and borrows through every digit, at every radix" {
  for frames in 1..=1000 {
    radix = Radix.new(frames)
    expect radix.sum(spelled(-1, frames), spelled(1, frames)) == 0
    expect radix.difference(0, spelled(1, frames)) == spelled(-1, frames)
    expect radix.sum(spelled(-1, frames), spelled(-1, frames)) == spelled(-2, frames)
  }
}

test "packed sums and differences match binary ones" (frames: FramesPerSecond, a: i32, b: i32) {
  radix = Radix.new(frames)
  expect radix.sum(spelled(a, frames), spelled(b, frames)) == spelled(Int(a) + b, frames)
  expect radix.difference(spelled(a, frames), spelled(b, frames)) == spelled(Int(a) - b, frames)
}

test "the bits above the digits are kept, even across midnight" {
  (radix, flags) = (Radix.new(25), u64(each(0, 1, 0x3f)) << width)
  expect radix.sum(flags | 0x23_59_59_0024, 1) == flags
  expect radix.difference(flags, 1) == flags | 0x23_59_59_0024
}

test "each field is checked against its own limit" {
  radix = Radix.new(25)
  for (shift, limit) in [(0, 25), (8, 1), (16, 60), (24, 60), (32, 24)] {
    for byte in 0..256 {
      is_valid = byte.hex(2).to_int() is some(number) and number < limit
      time = u64(byte) << shift
      expect (is_time_of_day(time) and radix.has(time)) == is_valid
    }
  }
}
