// Converts between labels and plain counts of frames.

part of rate

// The start for digits that a field can't have. It takes any sum past the end of the day.
const no_start = 86_401 * digits.max_radix

type Start = i32 where -digits.max_radix < it <= no_start

// Where each hour, minute and second starts, in frames, by its packed digits. A minute starts where
// its first label would be if none of its own were skipped, so the frames can just be added.
type Starts {
  hours: [Start; 0x40],
  minutes: [Start; 0x80],
  seconds: [Start; 0x80],
  rule: ProofOnly<Numbering>,
}
  claim lists_multiples(@hours, @rule.per_hour(), 24)
  claim lists_minute_starts(@minutes, @rule, 60)
  claim lists_multiples(@seconds, @rule.per_second, 60)

const frame_starts: List<Start> = List.filled_by(0x1000, frames => {
  if digits.is_time_of_day(u64(frames)) { i32(digits.frames_of(u64(frames))) } else { no_start }
})

fn starts_for(rule: Numbering) -> Starts {
  claim result.rule == rule

  var minutes: [Start; 0x80] = [no_start; 0x80], seconds: [Start; 0x80] = [no_start; 0x80]
  for n in 0..60 {
    proof numbering.minute_is_counted(rule, n)
    minutes[digits.to_pair(n)] = i32(60 * n * rule.per_second - skipped_through(rule, n))
    seconds[digits.to_pair(n)] = i32(n * rule.per_second)
  }

  var hours: [Start; 0x40] = [no_start; 0x40]
  per_hour = labels_per_hour(rule)
  for n in 0..24 {
    // The hours before this one have their starts.
    invariant lists_multiples(hours, per_hour, n)

    hours[digits.to_pair(n)] = i32(n * per_hour)
  }

  Starts { hours, minutes, seconds, rule: proof_only(rule) }
}

// A label's frame number. If a field of the word isn't a time's, it's more than a day.
inline fn Starts.sum(self, word: u64) -> i32 {
  claim if digits.is_time(word, digits.max_radix) { result == @rule.number(word) }
  claim if word & ~label.word_bits == 0 and not is_label(word) { result >= @rule.per_day() }

  proof {
    if digits.is_time(word, digits.max_radix) { digits.fields_are_pairs(word) }
    fields_make_label(word)
  }

  @hours[digits.hour_digits(word)]
    + @minutes[digits.minute_digits(word)]
    + @seconds[digits.second_digits(word)]
    + frame_starts[word & 0xfff]
}

// Finds how many labels were skipped before a frame, from which 64th of its hour it's in.
type SkipFinder {
  per_hour: u32,
  skipped_per_hour: u16,
  in_slots: Reciprocal,
  slots: [Slot; 64],
  rule: ProofOnly<Numbering>,
}
  claim @per_hour == @rule.per_hour(), @skipped_per_hour == @rule.skipped_before(60)
  claim 0 <= @in_slots * @per_hour - (64 << fraction_bits) < @per_hour
  claim every index in 0..64 { is_slot(@slots[index], @rule, index) }

// A slot is shorter than any minute, so at most one minute ends in it. `end` is where its first
// minute ends, in frames of the hour, and `skipped` counts the hour's labels before and after that.
type Slot { end: u32 = 0, skipped: (u16, u16) = (0, 0) }

// A day has fewer than 2^27 frames, and an hour has fewer than 2^22. With this many bits, a
// reciprocal that's rounded up gives the exact quotient.
const fraction_bits = 49

type Reciprocal = Int where 1 <= it <= 1 << fraction_bits

fn SkipFinder.new(rule: Numbering) -> SkipFinder {
  claim result.rule == rule

  per_hour = labels_per_hour(rule)
  var slots = [Slot {}; 64], minute = 0
  for index in 0..64 {
    invariant index == 64 or is_in_minute(rule, slot_start(per_hour, index), minute)

    end = 60 * (minute + 1) * rule.per_second - skipped_through(rule, minute)
    skipped = (u16(skipped_through(rule, minute)), u16(skipped_through(rule, min(minute + 1, 59))))
    prove end == rule.minute_start(minute + 1)
    slots[index] = Slot { end: u32(end), skipped }
    proof slot_is_short(rule, index, minute)
    proof minute_is_found(rule, slot_start(per_hour, index), minute)
    if end <= ((index + 1) * per_hour).ceil_div(64) { minute += 1 }
  }

  SkipFinder {
    per_hour: u32(per_hour),
    skipped_per_hour: u16(skipped_through(rule, 59)),
    in_slots: (64 << fraction_bits).ceil_div(per_hour),
    slots,
    rule: proof_only(rule),
  }
}

inline fn SkipFinder.skipped_before(self, number: Int) -> Int {
  proved require 0 <= number < @rule.per_day()
  claim is_count_for(@rule, number + result, number)

  in_day = (number * @in_slots) >> fraction_bits
  hours = in_day >> 6
  Slot { end, skipped: (before, after) } = @slots[in_day & 63]
  proof {
    slot_is_exact(number, @per_hour, @in_slots, in_day)
    slot_gives_count(@rule, @slots[in_day & 63], in_day & 63, hours, number)
  }

  hours * @skipped_per_hour + (if number - hours * @per_hour < end { before } else { after })
}

pub fn Rate.labels_per_day(self) -> Int { @day }

// The day's first label, which is 00:00:00:00 unless that's skipped.
pub fn Rate.midnight(self) -> Label {
  claim @has(result), @frame_number(result) == 0

  @from_frame_number(0)
}

// How many labels of the day come before this one.
pub inline fn Rate.frame_number(self, label: Label) -> Int {
  require @has(label)
  claim result == @rule.number(label.word), 0 <= result < @labels_per_day()

  proof numbering.number_is_in_day(@rule, label.word)

  @starts.sum(label.word)
}

// The label that is so many frames from midnight. Any number will do, since the clock wraps.
pub fn Rate.from_frame_number(self, number: Int) -> Label {
  claim @has(result), @has_own_flags(result), @frame_number(result) == @rule.in_day(number)

  time = @time_at(@in_day(number))
  proof numbering.number_ignores_flags(@rule, @flagged(time).word, time)
  @flagged(time)
}

// Whether counting some frames from one label, around midnight if need be, reaches another that
// this rate has, with the same flags.
pub spec fn Rate.leads_to(self, from: Label, frames: Int, to: Label) -> Bool {
  @rule.has(to.word)
    and @rule.number(to.word) == @rule.in_day(@rule.number(from.word) + frames)
    and to.has_flags_of(from)
}

// Moves a label by any number of frames, backward if it's negative, and wraps at midnight.
pub inline fn Rate.step(self, label: Label, frames: Int) -> Label {
  require @has(label)
  claim @leads_to(label, frames, result)

  number = @frame_number(label) + @in_day(frames)
  time = @time_at(if number < @day { number } else { number - @day })
  proof numbering.wrapping_can_wait(@rule, frames, @frame_number(label))
  proof numbering.number_ignores_flags(@rule, label.with_time(time).word, time)
  label.with_time(time)
}

// How many steps forward lead from one label to another, through midnight if need be.
pub inline fn Rate.frames_between(self, from: Label, to: Label) -> Int {
  require @has(from), @has(to)
  claim result == @rule.in_day(@frame_number(to) - @frame_number(from))
  claim 0 <= result < @labels_per_day()

  frames = @frame_number(to) - @frame_number(from)
  if frames < 0 { frames + @day } else { frames }
}

// The test saves a 64-bit division in the usual case.
inline fn Rate.in_day(self, number: Int) -> Int {
  claim result == @rule.in_day(number)

  unsigned = u64.wrap(number)
  if unsigned < u64(@day) { return Int(unsigned) }
  @wrap_into_day(number)
}

fn Rate.wrap_into_day(self, number: Int) -> Int {
  claim 0 <= result < @day, result == @rule.in_day(number)

  number.floor_mod(@day)
}

inline fn Rate.time_at(self, number: Int) -> Digits {
  proved require 0 <= number < @day
  claim @rule.has(result), @rule.number(result) == number

  proof if not @skips_labels() { plain_count(@rule, number) }

  skipped = if @skips_labels() { @skip_finder.skipped_before(number) } else { 0 }

  // Read as unsigned, a count's range takes one test.
  @dial.time_at(u64.wrap(number + skipped))
}
