// A slow, plain timecode clock to compare the package with. It keeps four separate numbers, and
// only `build` and `time_of` call the package.

import timecode { Label, Rate, Skip }

pub data Time { hours: Int, minutes: Int, seconds: Int, frames: Int }

type PerSecond = Int where 1 <= it <= 1000

// Any rate's way of counting. It's made of numbers that a test can generate freely.
pub data PlainRate { per_second: PerSecond, skip_choice: u16, skips_in: [Bool; 60] }

pub fn PlainRate.of(per_second: Int, skipped: Int, in_minute: fn(Int) -> Bool) -> PlainRate {
  var skips_in = [false; 60]
  for minute in 0..60 { skips_in[minute] = in_minute(minute) }
  PlainRate { per_second, skip_choice: u16(skipped), skips_in }
}

pub fn PlainRate.skipped(self) -> Int { Int(@skip_choice) % @per_second }

pub fn PlainRate.has(self, time: Time) -> Bool {
  is_time_of_day = 0 <= time.hours < 24 and 0 <= time.minutes < 60 and 0 <= time.seconds < 60
  if not is_time_of_day or not 0 <= time.frames < @per_second { return false }
  not (@skips_in[time.minutes] and time.seconds == 0 and time.frames < @skipped())
}

// Turns the clock on like an odometer, until it shows a label that exists.
pub fn PlainRate.tick(self, from: Time) -> Time {
  var time = from
  loop {
    time.frames += 1
    if time.frames == @per_second { (time.frames, time.seconds) = (0, time.seconds + 1) }
    if time.seconds == 60 { (time.seconds, time.minutes) = (0, time.minutes + 1) }
    if time.minutes == 60 { (time.minutes, time.hours) = (0, (time.hours + 1) % 24) }
    if @has(time) { return time }
  }
}

fn PlainRate.skipped_in(self, minute: Int) -> Int {
  if @skips_in[minute] { @skipped() } else { 0 }
}

fn PlainRate.labels_in(self, minute: Int) -> Int { 60 * @per_second - @skipped_in(minute) }

// How many labels there are in the first so many minutes of an hour.
pub fn PlainRate.labels_before(self, minutes: Int) -> Int {
  var total = 0
  for minute in 0..minutes { total += @labels_in(minute) }
  total
}

// The time that is so many frames from midnight, found by counting off a minute at a time.
pub fn PlainRate.time_at(self, number: Int) -> Time {
  per_hour = @labels_before(60)
  var left = number.floor_mod(per_hour), minutes = 0
  while left >= @labels_in(minutes) {
    left -= @labels_in(minutes)
    minutes += 1
  }

  left += @skipped_in(minutes)
  hours = number.floor_div(per_hour).floor_mod(24)
  Time { hours, minutes, seconds: left / @per_second, frames: left % @per_second }
}

// A frame for a test to start from. Most mistakes are near the edge of a minute.
pub type Spot = anywhere(i32) | near_minute(u16, i8)

pub fn PlainRate.number_of(self, spot: Spot) -> Int {
  number = match spot {
    :anywhere(frames) => Int(frames)
    :near_minute(minute, frames) =>
      Int(minute) / 60 * @labels_before(60) + @labels_before(minute % 60) + frames
  }

  number.floor_mod(24 * @labels_before(60))
}

pub fn PlainRate.build(self) -> Rate {
  Rate.new(@per_second, skip: Skip.new(@skipped(), minute => @skips_in[minute]))
}

// The fields alone wouldn't show a digit above 9, so this checks that there's none.
pub fn time_of(label: Label) -> Time {
  expect 10.all_below(digit => (label.word >> (4 * digit)) & 0xf <= 9)
  Time {
    hours: label.hours(),
    minutes: label.minutes(),
    seconds: label.seconds(),
    frames: label.frames(),
  }
}
