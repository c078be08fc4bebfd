// Converts between labels and plain counts of frames.

part of rate

// Where each hour, minute and second starts, in frames, by its packed digits. A minute starts where
// its first label would be if none of its own were skipped, so the frames can just be added.
type Starts { hours: [u32; 0x40], minutes: [i32; 0x80], seconds: [u16; 0x80] }

fn starts_for(labels_per_second: Int, skip: Skip) -> Starts {
  var starts = Starts { hours: [0; 0x40], minutes: [0; 0x80], seconds: [0; 0x80] }
  for n in 0..60 {
    skipped = skip.labels * skip.gaps_through(n)
    starts.minutes[digits.to_pair(n)] = i32(60 * n * labels_per_second - skipped)
    starts.seconds[digits.to_pair(n)] = u16(n * labels_per_second)
  }

  per_hour = 3600 * labels_per_second - skip.labels * skip.gaps_through(59)
  for n in 0..24 { starts.hours[digits.to_pair(n)] = u32(n * per_hour) }
  starts
}

// Finds how many labels were skipped before a frame.
type SkipFinder {
  per_hour: u32,
  skipped_per_hour: u16,

  // Reciprocals of an hour's labels, and of a whole minute's.
  in_hours: Int,
  in_minutes: Int,

  // Entry m has the labels that an hour skips through minute m, and the frames that it has so far.
  skipped: [u16; 60],
  ends: [u32; 60],
}

// A day has fewer than 2^27 frames, and an hour has fewer than 2^22. With this many bits, a
// reciprocal that's rounded up gives the exact quotient.
const fraction_bits = 49

fn SkipFinder.new(labels_per_second: Int, skip: Skip) -> SkipFinder {
  var skipped = [u16(0); 60], ends = [u32(0); 60]
  for minute in 0..60 {
    skipped[minute] = u16(skip.labels * skip.gaps_through(minute))
    ends[minute] = u32(60 * (minute + 1) * labels_per_second - skipped[minute])
  }

  one = 1 << fraction_bits
  SkipFinder {
    per_hour: ends[59],
    skipped_per_hour: skipped[59],
    in_hours: one.ceil_div(ends[59]),
    in_minutes: one.ceil_div(60 * labels_per_second),
    skipped,
    ends,
  }
}

inline fn SkipFinder.skipped_before(self, number: Int) -> Int {
  hours = (number * @in_hours) >> fraction_bits
  in_hour = number - hours * @per_hour

  // An hour skips less than a minute's labels, so this is the right minute or the one before it.
  guess = (in_hour * @in_minutes) >> fraction_bits
  hours * @skipped_per_hour + @skipped[guess + Int(in_hour >= @ends[guess])]
}

pub fn Rate.labels_per_day(self) -> Int { @day }

// The day's first label, which is 00:00:00:00 unless that's skipped.
pub fn Rate.midnight(self) -> Label { @from_frame_number(0) }

// How many labels of the day come before this one.
pub inline fn Rate.frame_number(self, label: Label) -> Int {
  require @has(label)

  word = label.word
  hour = @starts.hours[digits.hour_digits(word)]
  minute = @starts.minutes[digits.minute_digits(word)]
  Int(hour) + minute + @starts.seconds[digits.second_digits(word)] + digits.frames_of(word)
}

// The label that is so many frames from midnight. Any number will do, since the clock wraps.
pub fn Rate.from_frame_number(self, number: Int) -> Label { @flagged(@time_at(@in_day(number))) }

// Moves a label by any number of frames, backward if it's negative, and wraps at midnight.
pub inline fn Rate.step(self, label: Label, frames: Int) -> Label {
  require @has(label)

  number = @frame_number(label) + @in_day(frames)
  label.with_time(@time_at(if number < @day { number } else { number - @day }))
}

// How many steps forward lead from one label to another, through midnight if need be.
pub inline fn Rate.frames_between(self, from: Label, to: Label) -> Int {
  require @has(from), @has(to)

  frames = @frame_number(to) - @frame_number(from)
  if frames < 0 { frames + @day } else { frames }
}

// The test saves a 64-bit division in the usual case.
inline fn Rate.in_day(self, number: Int) -> Int {
  if 0 <= number < @day { number } else { number.floor_mod(@day) }
}

inline fn Rate.time_at(self, number: Int) -> Digits {
  @dial.time_at(if @skips_labels() { number + @skip_finder.skipped_before(number) } else { number })
}
