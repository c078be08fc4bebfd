// The package's promises that take more than one call to state. Each holds at every rate.

part proofs/promises

import ./digits
import ./label { Flag, Label }
import ./numbering
import ./rate { Rate, Skip, fields_of }
import ./timebase { Timebase }

// A rate skips just what its user asked for. `Skip.new` is only proved for the functions that it's
// given here, so this one stands for any choice of minutes.
pub proof fn any_minutes_can_skip(per_second: Int, labels: Int, picks: [Bool; 60]) {
  require 0 <= labels < per_second <= 1000

  spec rate = Rate.new(per_second, skip: Skip.new(labels, minute => picks[minute]))
  claim every minute in 0..60 {
    rate.skipped_in(minute) == if picks[minute] { labels } else { 0 }
  }

  claim rate.skips_labels() == (labels > 0 and picks.has(true))

  numbering.a_set_has_its_first_minute(rate.rule.minutes)
}

// Each call that gives a label claims that its rate has it. So it's a time of day, and isn't
// skipped.
pub proof fn a_rate_has_just_the_labels_it_does_not_skip(rate: Rate, label: Label) {
  claim label.hours() < 24, label.minutes() < 60, label.seconds() < 60
  claim rate.has(label)
    == (label.frames() < rate.labels_per_second
      and not (label.seconds() == 0 and label.frames() < rate.skipped_in(label.minutes()))
      and (rate.skips_labels() or not label.has_flag(:drop_frame)))
}

// A rate counts just the labels that it would read from a word, and whatever it moves one to can be
// saved and read back. Each call that moves a label claims `leads_to`.
pub proof fn a_rate_reads_back_what_it_counts(rate: Rate, label: Label, frames: Int, moved: Label) {
  claim rate.has(label) == (rate.from_word(label.word) returns _)
  claim if rate.has(label) and rate.leads_to(label, frames, moved) {
    rate.from_word(moved.word) returns saved and saved == moved
  }
}

// A label that's written in a log can be read back from it, and has a `;` just if it's drop frame.
pub proof fn a_printed_label_reads_back(rate: Rate, label: Label) {
  require rate.has(label)
  claim rate.parse(label.text()).is_same_time(label)
  claim label.text().has(';') == label.has_flag(:drop_frame)

  (h, m, s, f) = (label.hours(), label.minutes(), label.seconds(), label.frames())
  field_reads_back(h)
  field_reads_back(m)
  field_reads_back(s)
  field_reads_back(f)
  separator: u8 = if label.has_flag(:drop_frame) { ';' } else { ':' }
  fields_are_split(label.text(), field(h), field(m), field(s), separator, field(f))
  prove rate.has_fields(h, m, s, f)
}

// Frame numbers count the day's labels in the order of the clock, with none left out or repeated.
pub proof fn frame_numbers_follow_the_clock(rate: Rate, a: Label, b: Label, number: Int) {
  require rate.has(a), rate.has(b), 0 <= number < rate.labels_per_day()
  claim (rate.frame_number(a) < rate.frame_number(b)) == (clock_order(a) < clock_order(b))
  claim rate.frame_number(rate.from_frame_number(number)) == number
  claim rate.from_frame_number(rate.frame_number(a)).is_same_time(a)

  digits.order_is_kept(a.word, b.word)
  numbering.numbers_keep_order(rate.rule, a.word, b.word)
  numbering.numbers_keep_order(rate.rule, rate.from_frame_number(rate.frame_number(a)).word, a.word)
}

spec fn clock_order(label: Label) -> Int {
  ((label.hours() * 60 + label.minutes()) * 60 + label.seconds()) * 1000 + label.frames()
}

// A tick never passes over a label that the rate has, even at midnight.
pub proof fn next_misses_no_label(rate: Rate, label: Label, other: Label) {
  require rate.has(label), rate.has(other)

  spec from = clock_order(label)
  spec to = clock_order(rate.next(label))
  claim if from < to {
    not from < clock_order(other) < to
  } else {
    to <= clock_order(other) <= from
  }

  frame_numbers_follow_the_clock(rate, label, rate.next(label), 0)
  frame_numbers_follow_the_clock(rate, label, other, 0)
  frame_numbers_follow_the_clock(rate, other, rate.next(label), 0)
}

// Going forward and back, or back and forward, returns the same label with the same flags.
pub proof fn a_tick_can_be_taken_back(rate: Rate, label: Label) {
  require rate.has(label)
  claim rate.previous(rate.next(label)) == label, rate.next(rate.previous(label)) == label

  comes_back(rate, label, 1, rate.next(label), rate.previous(rate.next(label)))
  comes_back(rate, label, -1, rate.previous(label), rate.next(rate.previous(label)))
}

pub proof fn a_step_can_be_taken_back(rate: Rate, label: Label, frames: Int) {
  require rate.has(label), Int.min_value() < frames <= Int.max_value()

  spec moved = rate.step(label, frames)
  claim rate.step(moved, -frames) == label

  comes_back(rate, label, frames, moved, rate.step(moved, -frames))
}

pub proof fn a_sum_can_be_taken_back(rate: Rate, label: Label, length: Label) {
  require rate.has(label), rate.has(length)

  spec sum = rate.add(label, length)
  spec difference = rate.subtract(label, length)
  claim rate.subtract(sum, length) == label, rate.add(difference, length) == label

  comes_back(rate, label, rate.frame_number(length), sum, rate.subtract(sum, length))
  comes_back(rate, label, -rate.frame_number(length), difference, rate.add(difference, length))
}

// A step of n frames is n ticks, and a packed sum or difference is a step by the length's frames.
pub proof fn sums_land_where_counting_does(rate: Rate, label: Label, length: Label, n: Int) {
  require rate.has(label), rate.has(length), Int.min_value() <= n < Int.max_value()

  spec frames = rate.frame_number(length)
  claim rate.step(label, 0) == label, rate.step(label, n + 1) == rate.next(rate.step(label, n))
  claim rate.add(label, length) == rate.step(label, frames)
  claim rate.subtract(label, length) == rate.step(label, -frames)

  numbering.wrapping_can_wait(rate.rule, rate.frame_number(label) + n, 1)
  numbering.numbers_keep_order(rate.rule, rate.step(label, 0).word, label.word)
  numbering.numbers_keep_order(
    rate.rule,
    rate.step(label, n + 1).word,
    rate.next(rate.step(label, n)).word,
  )
  numbering.numbers_keep_order(
    rate.rule,
    rate.add(label, length).word,
    rate.step(label, frames).word,
  )
  numbering.numbers_keep_order(
    rate.rule,
    rate.subtract(label, length).word,
    rate.step(label, -frames).word,
  )
}

// A label's sample leads back to that label, and the sample before it to the label before.
pub proof fn a_sample_leads_back_to_its_label(timebase: Timebase, label: Label, origin: Label) {
  spec rate = timebase.rate

  require rate.has(label), rate.has(origin)

  spec sample = timebase.sample_of(label, origin)
  claim timebase.label_at(sample, origin).is_same_time(label)
  claim timebase.label_at(sample - 1, origin).is_same_time(rate.previous(label))

  // The sample leads back to the count of frames, and only one label has that count.
  prove timebase.frame_at(sample) == rate.frames_between(origin, label)
  numbering.numbers_keep_order(rate.rule, timebase.label_at(sample, origin).word, label.word)
  numbering.numbers_keep_order(
    rate.rule,
    timebase.label_at(sample - 1, origin).word,
    rate.previous(label).word,
  )
}

// Each flag is read from its own bit of the word, so a saved word never changes its meaning.
pub proof fn each_flag_has_its_bit(label: Label) {
  spec flags = digits.flags(label.word)
  claim label.has_flag(:drop_frame) == (flags % 2 == 1)
  claim label.has_flag(:color_frame) == (flags / 2 % 2 == 1)
  claim label.has_flag(:field_mark) == (flags / 4 % 2 == 1)
  claim label.has_flag(:group_0) == (flags / 8 % 2 == 1)
  claim label.has_flag(:group_1) == (flags / 16 % 2 == 1)
  claim label.has_flag(:group_2) == (flags / 32 == 1), flags < 64
}

// What a move claims about its flags holds of each one.
pub proof fn each_flag_is_kept(a: Label, b: Label, flag: Flag) {
  require a.has_flags_of(b)
  claim a.has_flag(flag) == b.has_flag(flag)
}
