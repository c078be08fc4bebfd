// Frame rates: which labels exist, and how fast they go by.

part arithmetic, counting

import ./dial { Dial }
import ./digits { Digits, Length, Nudge, Radix }
import ./label { Flag, Label }

// The largest term of a speed or a sample rate. It lets any sample position be exact in an i128.
internal const max_term = 0x7fff_ffff

internal type Term = Int where 1 <= it <= max_term

type LabelsPerSecond = Int where 1 <= it <= digits.max_radix
type LabelsPerDay = Int where 1 <= it <= 86_400 * digits.max_radix

// A rule for skipped labels. Bit m of `minutes` is set if minute m of each hour skips them.
pub type Skip { labels: Int, minutes: u64 }

// Skips the first `labels` labels of each minute of the hour, 0 to 59, that `in_minute` picks.
pub fn Skip.new(labels: Int, in_minute: fn(Int) -> Bool) -> Skip {
  var minutes = u64(0)
  for minute in 0..60 {
    if labels > 0 and in_minute(minute) { minutes |= u64(1) << minute }
  }

  Skip { labels, minutes }
}

// How many minutes of the hour skip labels, up to and including this one.
inline fn Skip.gaps_through(self, minute: Int) -> Int {
  require 0 <= minute < 60

  (@minutes <<% (63 - minute)).count_ones()
}

inline fn Skip.labels_through(self, minute: Int) -> Int { @labels * @gaps_through(minute) }

// What a minute skips, as packed digits, and how many minutes of the hour have skipped so far.
type Minute { gap: u16 = 0, gaps_through: u16 = 0 }

// The index is a minute's packed digits.
type Minutes = [Minute; 0x80]

fn minutes_for(skip: Skip, gap: Digits) -> Minutes {
  var minutes: Minutes = [Minute {}; 0x80]
  for minute in 0..60 {
    minutes[digits.to_pair(minute)] = Minute {
      gap: if (skip.minutes >> minute) & 1 == 1 { u16(gap) } else { 0 },
      gaps_through: u16(skip.gaps_through(minute)),
    }
  }

  minutes
}

// Labels count to `labels_per_second`, while `frames` frames really go by in `seconds` seconds.
pub type Rate {
  pub readonly labels_per_second: LabelsPerSecond,
  pub readonly frames: Term,
  pub readonly seconds: Term,
  radix: Radix,
  gap: Digits,  // This is how many labels a minute skips, as packed digits.
  skipping_minutes: u64,
  day: LabelsPerDay,

  // No word at this rate has these bits. They include the drop frame flag if nothing is skipped,
  // since counting such labels as plain ones would misplace them by seconds in each hour.
  foreign_bits: u64,
  one_frame: Length,
  gap_later: Nudge,
  gap_earlier: Nudge,
  minutes: Minutes,
  corrections: Corrections,
  starts: Starts,
  skip_finder: SkipFinder,
  internal readonly dial: Dial,
}

pub type InvalidRate = labels_per_second | speed | skip

pub InvalidRate is Shown {
  fn text(self) -> Text {
    match self {
      :labels_per_second => "a rate needs 1 to {digits.max_radix} labels a second"
      :speed => "a speed's frames and seconds must each be 1 to {max_term}"
      :skip => "the count of skipped labels must be 0 or more, and less than a second's"
    }
  }
}

pub type InvalidLabel = malformed | out_of_range | skipped | not_drop_frame

pub InvalidLabel is Shown {
  fn text(self) -> Text {
    match self {
      :malformed => "a label is written as HH:MM:SS:FF"
      :out_of_range => "the label isn't a time of day at this rate"
      :skipped => "this rate skips that label"
      :not_drop_frame => "the label is marked as drop frame, but this rate skips nothing"
    }
  }
}

// Defines a rate. `speed` is (frames, seconds), such as (30_000, 1001), and can be left out if a
// second of labels takes exactly a second.
pub fn Rate.new(labels_per_second: Int, speed: (Int, Int)? = none, skip: Skip? = none) -> Rate
    fails InvalidRate {
  claim if succeeds {
    (result.frames, result.seconds) == (speed else (labels_per_second, 1))
  }

  (frames, seconds) = speed else (labels_per_second, 1)
  rule = skip else Skip { labels: 0, minutes: 0 }
  if not 1 <= labels_per_second <= digits.max_radix { fail :labels_per_second }
  if not 0 <= rule.labels < labels_per_second { fail :skip }

  radix = Radix.new(labels_per_second)
  gap = digits.pack(0, 0, 0, rule.labels)
  Rate {
    labels_per_second,
    frames: Term.of(frames) else fail :speed,
    seconds: Term.of(seconds) else fail :speed,
    radix,
    gap,
    skipping_minutes: rule.minutes,
    day: 24 * (3600 * labels_per_second - rule.labels_through(59)),
    foreign_bits: ~label.word_bits | (if rule.minutes == 0 { Flag.drop_frame.bit() } else { 0 }),
    one_frame: radix.length(if labels_per_second == 1 { digits.pack(0, 0, 1, 0) } else { 1 }),
    gap_later: radix.nudge(gap, is_backward: false),
    gap_earlier: radix.nudge(gap, is_backward: true),
    minutes: minutes_for(rule, gap),
    corrections: corrections_for(radix, gap),
    starts: starts_for(labels_per_second, rule),
    skip_finder: SkipFinder.new(labels_per_second, rule),
    dial: Dial.new(labels_per_second),
  }
}

pub fn Rate.skips_labels(self) -> Bool { @skipping_minutes != 0 }

// Whether a label exists at this rate. One that was made by another rate may not.
pub inline fn Rate.has(self, label: Label) -> Bool { @has_frames(label.word) }

inline fn Rate.has_frames(self, word: u64) -> Bool { @radix.has(word) and not @is_skipped(word) }

// Makes a label from its fields. It's flagged as drop frame if this rate skips labels.
pub fn Rate.label(self, hours: Int, minutes: Int, seconds: Int, frames: Int) -> Label
    fails InvalidLabel {
  is_time_of_day = 0 <= hours < 24 and 0 <= minutes < 60 and 0 <= seconds < 60
  if not (is_time_of_day and 0 <= frames < @labels_per_second) { fail :out_of_range }
  time = digits.pack(hours, minutes, seconds, frames)
  if @is_skipped(time) { fail :skipped }
  @flagged(time)
}

// Checks a word, such as one that was captured or saved, and returns it as a label, flags and all.
pub inline fn Rate.from_word(self, word: u64) -> Label fails InvalidLabel {
  claim if succeeds { @has(result) }

  // The tables that count a label's frames also check its digits, so a caller may only pay once.
  is_time_of_day = word & @foreign_bits == 0 and @starts.sum(word) < @day
  if is_time_of_day and @has_frames(word) { return Label.of_checked(word) }

  label = Label.of_word(word) else fail :out_of_range
  if not @radix.has(label.word) { fail :out_of_range }
  fail if @is_skipped(label.word) { InvalidLabel.skipped } else { InvalidLabel.not_drop_frame }
}

// Reads a label such as 01:02:03:04. A `;` in place of any `:` says that it's drop frame.
pub fn Rate.parse(self, text: Str) -> Label fails InvalidLabel {
  var fields = [0; 4], count = 0
  for field in text.split_in(separators) {
    if count == 4 { fail :malformed }
    fields[count] = field.parse_digits(10) else fail :malformed
    count += 1
  }

  if count < 4 { fail :malformed }
  if text.has(';') and not @skips_labels() { fail :not_drop_frame }
  @label(fields[0], fields[1], fields[2], fields[3])
}

const separators = ascii_set(":;")

inline fn Rate.flagged(self, time: Digits) -> Label {
  Label.of_parts(time, flags: 0).with_flag(:drop_frame, @skips_labels())
}

inline fn Rate.is_skipped(self, word: u64) -> Bool {
  digits.within_minute(word) < @gap_in_minute_of(word)
}

inline fn Rate.gap_in_minute_of(self, word: u64) -> Digits {
  @minutes[digits.minute_digits(word)].gap
}
