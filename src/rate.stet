// Frame rates: which labels exist, and how fast they go by.

part arithmetic, counting, proofs/arithmetic, proofs/counting

import ./dial { Dial }
import ./digits { Digits, Length, Nudge, Radix, into_minute, is_pair, minute_of_day, unpaired }
import ./label { Flag, Label, is_label }
import ./numbering { Numbering, has_minute, minutes_among }

// The largest term of a speed or a sample rate. It lets any sample position be exact in an i128.
internal const max_term = 0x7fff_ffff

internal type Term = Int where 1 <= it <= max_term

type LabelsPerSecond = Int where 1 <= it <= digits.max_radix
type LabelsPerDay = Int where 1 <= it <= 86_400 * digits.max_radix

// How many labels a minute skips, as packed digits.
type Gap = u64 where it <= 0x999

// A rule for skipped labels. Bit m of `minutes` is set if minute m of each hour skips them.
pub type Skip { labels: Int, minutes: u64 }
  claim @minutes < 1 << 60, @labels > 0 or @minutes == 0

// How many labels a rule skips at the start of a minute.
pub spec fn Skip.labels_in(self, minute: Int) -> Int {
  if has_minute(@minutes, minute) { @labels } else { 0 }
}

// Skips the first `labels` labels of each minute of the hour, 0 to 59, that `in_minute` picks.
pub fn Skip.new(labels: Int, in_minute: fn(Int) -> Bool) -> Skip {
  claim result.labels == labels
  claim every minute in 0..60 {
    result.labels_in(minute) == if labels > 0 and in_minute(minute) { labels } else { 0 }
  }

  var minutes = u64(0)
  for minute in 0..60 {
    invariant every m in 0..60 {
      has_minute(minutes, m) == (m < minute and labels > 0 and in_minute(m))
    }

    proof minute_is_added(minutes, minute)
    if labels > 0 and in_minute(minute) { minutes |= u64(1) << minute }
  }

  Skip { labels, minutes }
}

// How many minutes of the hour skip labels, up to and including this one.
inline fn gaps_through(rule: Numbering, minute: Int) -> Int {
  require 0 <= minute < 60
  claim result == minutes_among(rule.minutes, minute + 1)

  proof bits_count_minutes(rule.minutes, minute)
  (rule.minutes <<% (63 - minute)).count_ones()
}

inline fn skipped_through(rule: Numbering, minute: Int) -> Int {
  require 0 <= minute < 60
  claim result == rule.skipped_before(minute + 1)

  rule.skipped * gaps_through(rule, minute)
}

inline fn labels_per_hour(rule: Numbering) -> Int {
  claim result == rule.per_hour()

  3600 * rule.per_second - skipped_through(rule, 59)
}

// What a minute skips, as packed digits, and how many minutes of the hour have skipped so far.
type Minute { gap: u16 = 0, gaps_through: u16 = 0 }

// The index is a minute's packed digits.
type Minutes = [Minute; 0x80]

fn minutes_for(rule: Numbering, gap: Gap) -> Minutes {
  claim lists_minutes(result, rule, gap, 60)

  var minutes: Minutes = [Minute {}; 0x80]
  for minute in 0..60 {
    minutes[digits.to_pair(minute)] = Minute {
      gap: if (rule.minutes >> minute) & 1 == 1 { u16(gap) } else { 0 },
      gaps_through: u16(gaps_through(rule, minute)),
    }
  }

  minutes
}

// Labels count to `labels_per_second`, while `frames` frames really go by in `seconds` seconds.
pub type Rate {
  pub readonly labels_per_second: LabelsPerSecond,
  pub readonly frames: Term,
  pub readonly seconds: Term,
  radix: Radix,
  gap: Gap,
  skipping_minutes: u64,
  day: LabelsPerDay,

  // No word at this rate has these bits. They include the drop frame flag if nothing is skipped,
  // since counting such labels as plain ones would misplace them by seconds in each hour.
  foreign_bits: u64,
  one_frame: Length,
  gap_later: Nudge,
  gap_earlier: Nudge,
  minutes: Minutes,
  corrections: Corrections,
  starts: Starts,
  skip_finder: SkipFinder,
  internal readonly dial: Dial,
  internal readonly rule: ProofOnly<Numbering>,
}
  // Every field and table agrees with the plain rule.
  claim @labels_per_second == @rule.per_second, @day == @rule.per_day()
  claim @radix.per_second() == @rule.per_second, @dial.per_second == @rule.per_second
  claim digits.spells(@gap, 0, 0, 0, @rule.skipped), @skipping_minutes == @rule.minutes
  claim @foreign_bits == foreign_bits_for(@rule)
  claim lists_minutes(@minutes, @rule, @gap, 60)
  claim @starts.rule == @rule, @skip_finder.rule == @rule
  claim is_length_of(@one_frame, 1, @rule.per_second)
  claim is_length_of(@gap_later.length, @rule.skipped, @rule.per_second)
  claim is_length_of(@gap_earlier.length, -@rule.skipped, @rule.per_second)
  claim lists_corrections(@corrections, @rule.skipped, @rule.per_second, max_correction)

fn foreign_bits_for(rule: Numbering) -> u64 {
  ~label.word_bits | (if rule.minutes == 0 { Flag.drop_frame.bit() } else { 0 })
}

pub type InvalidRate = labels_per_second | speed | skip

pub InvalidRate is Shown {
  fn text(self) -> Text {
    match self {
      :labels_per_second => "a rate needs 1 to {digits.max_radix} labels a second"
      :speed => "a speed's frames and seconds must each be 1 to {max_term}"
      :skip => "the count of skipped labels must be 0 or more, and less than a second's"
    }
  }
}

pub type InvalidLabel = malformed | out_of_range | skipped | not_drop_frame

pub InvalidLabel is Shown {
  fn text(self) -> Text {
    match self {
      :malformed => "a label is written as HH:MM:SS:FF"
      :out_of_range => "the label isn't a time of day at this rate"
      :skipped => "this rate skips that label"
      :not_drop_frame => "the label is marked as drop frame, but this rate skips nothing"
    }
  }
}

// Defines a rate. `speed` is (frames, seconds), such as (30_000, 1001), and can be left out if a
// second of labels takes exactly a second.
pub fn Rate.new(labels_per_second: Int, speed: (Int, Int)? = none, skip: Skip? = none) -> Rate
    fails InvalidRate {
  claim succeeds
    == (1 <= labels_per_second <= 1000
      and 0 <= (skip?.labels else 0) < labels_per_second
      and if speed is some(given) { 1 <= given.0 <= max_term and 1 <= given.1 <= max_term })
  claim if succeeds {
    (result.frames, result.seconds) == (speed else (labels_per_second, 1))
      and result.labels_per_second == labels_per_second
      and every minute in 0..60 {
        result.skipped_in(minute) == if skip is some(given) { given.labels_in(minute) } else { 0 }
      }
  }

  (frames, seconds) = speed else (labels_per_second, 1)
  (skipped, minutes) = (skip?.labels else 0, skip?.minutes else 0)
  if not 1 <= labels_per_second <= digits.max_radix { fail :labels_per_second }
  if not 0 <= skipped < labels_per_second { fail :skip }

  rule = Numbering { per_second: labels_per_second, skipped, minutes }
  radix = Radix.new(labels_per_second)
  gap = digits.pack(0, 0, 0, skipped)
  gap_earlier = radix.nudge(gap, is_backward: true)
  proof digits.zero_is_midnight()
  proof sum_in_minutes(gap_earlier.length.digits(), gap, 0, labels_per_second)
  Rate {
    labels_per_second,
    frames: Term.of(frames) else fail :speed,
    seconds: Term.of(seconds) else fail :speed,
    radix,
    gap,
    skipping_minutes: rule.minutes,
    day: 24 * labels_per_hour(rule),
    foreign_bits: foreign_bits_for(rule),
    one_frame: radix.length(
      if labels_per_second == 1 { digits.pack(0, 0, 1, 0) } else { digits.pack(0, 0, 0, 1) }
    ),
    gap_later: radix.nudge(gap, is_backward: false),
    gap_earlier,
    minutes: minutes_for(rule, gap),
    corrections: corrections_for(radix, gap),
    starts: starts_for(rule),
    skip_finder: SkipFinder.new(rule),
    dial: Dial.new(labels_per_second),
    rule: proof_only(rule),
  }
}

pub fn Rate.skips_labels(self) -> Bool { @skipping_minutes != 0 }

// How many labels this rate skips at the start of a minute.
pub spec fn Rate.skipped_in(self, minute: Int) -> Int { @rule.skipped_in(minute) }

// Whether some fields are a time of day that this rate counts, and doesn't skip.
pub spec fn Rate.has_fields(self, hours: Int, minutes: Int, seconds: Int, frames: Int) -> Bool {
  0 <= hours < 24
    and 0 <= minutes < 60
    and 0 <= seconds < 60
    and 0 <= frames < @labels_per_second
    and (seconds > 0 or frames >= @skipped_in(minutes))
}

// Whether a word is one of this rate's labels, with flags that it allows.
pub spec fn Rate.accepts(self, word: u64) -> Bool {
  @rule.has(word) and is_label(word) and (@rule.minutes != 0 or digits.flags(word) % 2 == 0)
}

// Whether a label's only flag is drop frame, or it has none if this rate skips nothing.
pub spec fn Rate.has_own_flags(self, label: Label) -> Bool {
  digits.flags(label.word) == Int(@rule.minutes != 0)
}

// Whether a label exists at this rate. One that was made by another rate may not, and a rate that
// skips nothing has no label that's marked as drop frame.
pub inline fn Rate.has(self, label: Label) -> Bool {
  claim result == @accepts(label.word)

  proof tables_check_word(self, label.word)

  label.word & @foreign_bits == 0 and @has_frames(label.word)
}

inline fn Rate.has_frames(self, word: u64) -> Bool { @radix.has(word) and not @is_skipped(word) }

// Makes a label from its fields. It's flagged as drop frame if this rate skips labels.
pub fn Rate.label(self, hours: Int, minutes: Int, seconds: Int, frames: Int) -> Label
    fails InvalidLabel {
  claim succeeds == @has_fields(hours, minutes, seconds, frames)
  claim if succeeds {
    @has(result)
      and @has_own_flags(result)
      and digits.spells(result.word, hours, minutes, seconds, frames)
  }

  is_time_of_day = 0 <= hours < 24 and 0 <= minutes < 60 and 0 <= seconds < 60
  if not (is_time_of_day and 0 <= frames < @labels_per_second) { fail :out_of_range }
  time = digits.pack(hours, minutes, seconds, frames)
  if @is_skipped(time) { fail :skipped }
  @flagged(time)
}

// Checks a word, such as one that was captured or saved, and returns it as a label, flags and all.
pub inline fn Rate.from_word(self, word: u64) -> Label fails InvalidLabel {
  claim succeeds == @accepts(word)
  claim (fails :out_of_range) == not (is_label(word) and digits.frames(word) < @labels_per_second)
  claim if fails :skipped { not @rule.has(word) }
  claim if fails :not_drop_frame { @rule.has(word) }
  claim if succeeds { result.word == word and @has(result) }

  proof tables_check_word(self, word)

  // The tables that count a label's frames also check its digits, so a caller may only pay once.
  is_time_of_day = word & @foreign_bits == 0 and @starts.sum(word) < @day
  if is_time_of_day and @has_frames(word) { return Label.of_checked(word) }

  label = Label.of_word(word) else fail :out_of_range
  if not @radix.has(label.word) { fail :out_of_range }
  fail if @is_skipped(label.word) { InvalidLabel.skipped } else { InvalidLabel.not_drop_frame }
}

// Reads a label such as 01:02:03:04. A `;` in place of any `:` says that it's drop frame.
pub fn Rate.parse(self, text: Str) -> Label fails InvalidLabel {
  spec parts = fields_of(text.bytes)
  claim (fails :malformed) == (parts.size != 4 or parts.any(part => part.parse_digits(10) is none))
  claim if succeeds { @has(result) }
  claim if parts.size == 4
      and parts[0].parse_digits(10) is some(h)
      and parts[1].parse_digits(10) is some(m)
      and parts[2].parse_digits(10) is some(s)
      and parts[3].parse_digits(10) is some(f) {
    succeeds == (@has_fields(h, m, s, f) and (@rule.minutes != 0 or not text.has(';')))
      and if succeeds {
        digits.spells(result.word, h, m, s, f) and @has_own_flags(result)
      }
  }

  var fields = [0; 4], count = 0
  for field in text.bytes.split_where(byte => byte is ':' | ';') {
    if count == 4 { fail :malformed }
    fields[count] = field.parse_digits(10) else fail :malformed
    count += 1
  }

  if count < 4 { fail :malformed }
  if text.has(';') and not @skips_labels() { fail :not_drop_frame }
  @label(fields[0], fields[1], fields[2], fields[3])
}

// The parts of a text between its separators.
internal spec fn fields_of(text: [u8]) -> List<List<u8>> {
  opaque
  text.split_where(byte => byte is ':' | ';')
}

inline fn Rate.flagged(self, time: Digits) -> Label {
  proved require digits.is_time(time, digits.max_radix)
  claim digits.reads_as(result.word, time), @has_own_flags(result)

  Label.of_parts(time, flags: 0).with_flag(:drop_frame, @skips_labels())
}

inline fn Rate.is_skipped(self, word: u64) -> Bool {
  claim if digits.is_time(word, digits.max_radix) {
    result
      == (digits.seconds(word) == 0 and digits.frames(word) < @skipped_in(digits.minutes(word)))
  }

  proof if digits.is_decimal(word) { digits.order_is_kept(word, @gap) }

  digits.within_minute(word) < @gap_in_minute_of(word)
}

inline fn Rate.gap_in_minute_of(self, word: u64) -> Digits {
  claim if digits.is_time(word, digits.max_radix) {
    result == if has_minute(@rule.minutes, digits.minutes(word)) { @gap } else { 0 }
  }

  proof if digits.is_time(word, digits.max_radix) { digits.fields_are_pairs(word) }

  @minutes[digits.minute_digits(word)].gap
}
