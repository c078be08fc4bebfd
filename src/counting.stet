// Converts between labels and plain counts of frames.

part of rate

// The start for digits that a field can't have. It takes any sum past the end of the day.
const no_start = 86_401 * digits.max_radix

type Start = i32 where -digits.max_radix < it <= no_start

// Where each hour, minute and second starts, in frames, by its packed digits. A minute starts where
// its first label would be if none of its own were skipped, so the frames can just be added.
type Starts { hours: [Start; 0x40], minutes: [Start; 0x80], seconds: [Start; 0x80] }

const frame_starts: List<Start> = List.filled_by(0x1000, frames => {
  if digits.is_time_of_day(u64(frames)) { i32(digits.frames_of(u64(frames))) } else { no_start }
})

fn starts_for(labels_per_second: Int, skip: Skip) -> Starts {
  var starts = Starts {
    hours: [no_start; 0x40],
    minutes: [no_start; 0x80],
    seconds: [no_start; 0x80],
  }

  for n in 0..60 {
    starts.minutes[digits.to_pair(n)] = i32(60 * n * labels_per_second - skip.labels_through(n))
    starts.seconds[digits.to_pair(n)] = i32(n * labels_per_second)
  }

  per_hour = 3600 * labels_per_second - skip.labels_through(59)
  for n in 0..24 { starts.hours[digits.to_pair(n)] = i32(n * per_hour) }
  starts
}

// A label's frame number. If a field of the word isn't a time's, it's more than a day.
inline fn Starts.sum(self, word: u64) -> i32 {
  @hours[digits.hour_digits(word)]
    + @minutes[digits.minute_digits(word)]
    + @seconds[digits.second_digits(word)]
    + frame_starts[word & 0xfff]
}

// Finds how many labels were skipped before a frame, from which 64th of its hour it's in.
type SkipFinder { per_hour: u32, skipped_per_hour: u16, in_slots: Reciprocal, slots: [Slot; 64] }

// A slot is shorter than any minute, so at most one minute ends in it. `end` is where its first
// minute ends, in frames of the hour, and `skipped` counts the hour's labels before and after that.
type Slot { end: u32 = 0, skipped: (u16, u16) = (0, 0) }

// A day has fewer than 2^27 frames, and an hour has fewer than 2^22. With this many bits, a
// reciprocal that's rounded up gives the exact quotient.
const fraction_bits = 49

type Reciprocal = Int where 1 <= it <= 1 << fraction_bits

fn SkipFinder.new(labels_per_second: Int, skip: Skip) -> SkipFinder {
  skipped_per_hour = skip.labels_through(59)
  per_hour = 3600 * labels_per_second - skipped_per_hour
  var slots = [Slot {}; 64], minute = 0
  for index, edit slot in slots {
    end = 60 * (minute + 1) * labels_per_second - skip.labels_through(minute)
    skipped = (u16(skip.labels_through(minute)), u16(skip.labels_through(min(minute + 1, 59))))
    slot = Slot { end: u32(end), skipped }
    if end <= ((index + 1) * per_hour).ceil_div(64) { minute += 1 }
  }

  in_slots = (64 << fraction_bits).ceil_div(per_hour)
  SkipFinder { per_hour: u32(per_hour), skipped_per_hour: u16(skipped_per_hour), in_slots, slots }
}

inline fn SkipFinder.skipped_before(self, number: Int) -> Int {
  in_day = (number * @in_slots) >> fraction_bits
  hours = in_day >> 6
  Slot { end, skipped: (before, after) } = @slots[in_day & 63]
  hours * @skipped_per_hour + (if number - hours * @per_hour < end { before } else { after })
}

pub fn Rate.labels_per_day(self) -> Int { @day }

// The day's first label, which is 00:00:00:00 unless that's skipped.
pub fn Rate.midnight(self) -> Label { @from_frame_number(0) }

// How many labels of the day come before this one.
pub inline fn Rate.frame_number(self, label: Label) -> Int {
  require @has(label)

  @starts.sum(label.word)
}

// The label that is so many frames from midnight. Any number will do, since the clock wraps.
pub fn Rate.from_frame_number(self, number: Int) -> Label { @flagged(@time_at(@in_day(number))) }

// Moves a label by any number of frames, backward if it's negative, and wraps at midnight.
pub inline fn Rate.step(self, label: Label, frames: Int) -> Label {
  require @has(label)

  number = @frame_number(label) + @in_day(frames)
  label.with_time(@time_at(if number < @day { number } else { number - @day }))
}

// How many steps forward lead from one label to another, through midnight if need be.
pub inline fn Rate.frames_between(self, from: Label, to: Label) -> Int {
  require @has(from), @has(to)

  frames = @frame_number(to) - @frame_number(from)
  if frames < 0 { frames + @day } else { frames }
}

// The test saves a 64-bit division in the usual case.
inline fn Rate.in_day(self, number: Int) -> Int {
  unsigned = u64.wrap(number)
  if unsigned < u64(@day) { return Int(unsigned) }
  @wrap_into_day(number)
}

fn Rate.wrap_into_day(self, number: Int) -> Int {
  claim 0 <= result < @day

  number.floor_mod(@day)
}

inline fn Rate.time_at(self, number: Int) -> Digits {
  skipped = if @skips_labels() { @skip_finder.skipped_before(number) } else { 0 }

  // Read as unsigned, a count's range takes one test.
  @dial.time_at(u64.wrap(number + skipped))
}
