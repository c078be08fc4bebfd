// Converts between labels and plain counts of frames.

part of rate

pub fn Rate.labels_per_day(self) -> Int { 24 * @labels_per_hour }

// The day's first label, which is 00:00:00:00 unless that's skipped.
pub fn Rate.midnight(self) -> Label { @from_frame_number(0) }

// How many labels of the day come before this one.
pub inline fn Rate.frame_number(self, label: Label) -> Int {
  require @has(label)

  time = label.time()
  minute = digits.minutes_of(time)
  in_hour = (60 * minute + digits.seconds_of(time)) * @labels_per_second + digits.frames_of(time)
  digits.hours_of(time) * @labels_per_hour + in_hour - @skipped_labels * @gaps_through(minute)
}

// The label that is so many frames from midnight. Any number will do, since the clock wraps.
pub fn Rate.from_frame_number(self, number: Int) -> Label { @flagged(@time_at(@in_day(number))) }

// Moves a label by any number of frames, backward if it's negative, and wraps at midnight.
pub fn Rate.step(self, label: Label, frames: Int) -> Label {
  require @has(label)

  number = @frame_number(label) + @in_day(frames)
  day = @labels_per_day()
  label.with_time(@time_at(if number < day { number } else { number - day }))
}

// How many steps forward lead from one label to another, through midnight if need be.
pub fn Rate.frames_between(self, from: Label, to: Label) -> Int {
  require @has(from), @has(to)

  frames = @frame_number(to) - @frame_number(from)
  if frames < 0 { frames + @labels_per_day() } else { frames }
}

// The test saves a 64-bit division in the usual case.
inline fn Rate.in_day(self, number: Int) -> Int {
  if 0 <= number < @labels_per_day() { number } else { number.floor_mod(@labels_per_day()) }
}

inline fn Rate.time_at(self, number: Int) -> Digits {
  require 0 <= number < @labels_per_day()

  (hours, in_hour) = divide(number, @labels_per_hour)

  // An hour skips less than a minute's labels, so this is the right minute or the one before it.
  per_minute = 60 * @labels_per_second
  (guess, _) = divide(in_hour, per_minute)
  is_later = in_hour + @skipped_labels * @gaps_through(guess) >= (guess + 1) * per_minute
  minutes = guess + Int(is_later)

  in_minute = in_hour + @skipped_labels * @gaps_through(minutes) - minutes * per_minute
  (seconds, frames) = divide(in_minute, @labels_per_second)
  digits.pack(hours, minutes, seconds, frames)
}

// How many minutes of the hour skip labels, up to and including this one.
inline fn Rate.gaps_through(self, minute: Int) -> Int {
  require 0 <= minute < 60

  (@skipping_minutes <<% (63 - minute)).count_ones()
}

// Returns the quotient and the remainder. A day's counts fit in 32 bits, where division is faster.
inline fn divide(count: Int, by: Int) -> (Int, Int) {
  require 0 <= count <= u32.max_value(), 1 <= by <= u32.max_value()

  (Int(u32(count) / u32(by)), Int(u32(count) % u32(by)))
}
