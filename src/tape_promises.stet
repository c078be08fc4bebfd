// What a caller can count on from a tape, in terms of its capture and the public calls.

part proofs/tape_promises

import ./label { Label, label_of }
import ./numbering
import ./tape {
  Mapping, Place, Reading, Tape, breaks_rise, frames_before, last_kept_is_last, last_kept_rises,
  misread_is_bridged, neighbors_are_kept, next_kept_is_kept, place_follows, places_are_sorted,
  places_rise, reading_is_counted, rejected_words_are_passed, run_has_no_hole, samples_increase,
  samples_rise, word_is_listed,
}
import ./timebase { Timebase }

// A label is found at every place where it was read, however often that was, unless that reading
// is listed as overruled.
pub proof fn no_reading_is_lost(
  timebase: Timebase,
  capture: [Reading],
  max_dropout: Size,
  at: Size,
) {
  require at < capture.size
  claim if Tape.new(timebase, capture, max_dropout) returns tape
      and timebase.rate.from_word(capture[at].word) returns label
      and not tape.overruled.has(at) {
    tape.place_at(capture[at].sample) is some(place)
      and place.label == label
      and place.start == capture[at].sample
      and not place.is_estimated
      and tape.places_of(label).has(place)
  }

  if Tape.new(timebase, capture, max_dropout) returns tape
      and timebase.rate.accepts(capture[at].word) {
    mapping = Mapping { timebase, capture, max_dropout }
    word_is_listed(mapping, capture.size, at)
    if mapping.is_kept(at) { reading_has_place(mapping, tape, at) }
  }
}

// Each word of a capture is just one of these: rejected, overruled, or found where it was read.
pub proof fn no_word_vanishes(timebase: Timebase, capture: [Reading], max_dropout: Size, at: Size) {
  require at < capture.size
  claim if Tape.new(timebase, capture, max_dropout) returns tape {
    is_found = tape.place_at(capture[at].sample) is some(place)
      and place.start == capture[at].sample
      and not place.is_estimated
    Int(tape.rejected.has(at)) + Int(tape.overruled.has(at)) + Int(is_found) == 1
  }

  if Tape.new(timebase, capture, max_dropout) returns tape {
    mapping = Mapping { timebase, capture, max_dropout }
    word_is_listed(mapping, capture.size, at)
    if mapping.is_kept(at) {
      reading_has_place(mapping, tape, at)
    } else {
      word_has_no_place(mapping, tape, at)
    }
  }
}

// If a reading continues the one before it, whatever rejected words lie between them, neither is
// overruled. So a retake of two frames keeps its places.
pub proof fn a_retake_is_never_overruled(
  timebase: Timebase,
  capture: [Reading],
  max_dropout: Size,
  first: Size,
  second: Size,
  a: Label,
  b: Label,
) {
  spec rate = timebase.rate

  require first < second < capture.size, rate.accepts(a.word), rate.accepts(b.word)
  require a.word == capture[first].word, b.word == capture[second].word
  require every at in first + 1..second { not rate.accepts(capture[at].word) }

  spec frames = rate.frames_between(a, b)
  spec frame = timebase.sample_rate * rate.seconds
  spec gap = (capture[second].sample - capture[first].sample) * rate.frames
  spec continues = 1 <= frames <= max_dropout + 1 and -frame < 2 * (gap - frames * frame) < frame
  claim if continues and Tape.new(timebase, capture, max_dropout) returns tape {
    not tape.overruled.has(first) and not tape.overruled.has(second)
  }

  if continues {
    mapping = Mapping { timebase, capture, max_dropout }
    rejected_words_are_passed(mapping, first + 1, second)
    neighbors_are_kept(mapping, first)
    word_is_listed(mapping, capture.size, first)
    word_is_listed(mapping, capture.size, second)
  }
}

// A reading is only overruled if dropouts are allowed, and never leaves a hole in the tape.
pub proof fn a_misread_leaves_no_hole(
  timebase: Timebase,
  capture: [Reading],
  max_dropout: Size,
  at: Size,
) {
  claim if Tape.new(timebase, capture, max_dropout) returns tape and tape.overruled.has(at) {
    max_dropout > 0 and at < capture.size and tape.place_at(capture[at].sample) is not none
  }

  if Tape.new(timebase, capture, max_dropout) returns tape and tape.overruled.has(at) {
    mapping = Mapping { timebase, capture, max_dropout }
    word_is_listed(mapping, capture.size, at)
    reading_is_in_frame(mapping, tape, at)
  }
}

// A place that's found was really read, unless it's marked as estimated and dropouts were allowed.
pub proof fn no_place_is_invented(
  timebase: Timebase,
  capture: [Reading],
  max_dropout: Size,
  label: Label,
) {
  claim if Tape.new(timebase, capture, max_dropout) returns tape {
    every place in tape.places_of(label) {
      place.label.is_same_time(label) and is_honest(place, capture, max_dropout)
    }
  }

  if Tape.new(timebase, capture, max_dropout) returns tape {
    prove every index, place in tape.places { is_honest(place, capture, max_dropout) } by {
      place_has_reading(Mapping { timebase, capture, max_dropout }, index, place)
    }
  }
}

spec fn is_honest(place: Place, capture: [Reading], max_dropout: Int) -> Bool {
  if place.is_estimated {
    max_dropout > 0
  } else {
    capture.has(Reading { word: place.label.word, sample: place.start })
  }
}

// A place is unconfirmed just when its run has one frame, whichever search finds it.
pub proof fn a_run_of_one_frame_is_unconfirmed(tape: Tape, label: Label, sample: Int) {
  claim every place in tape.places_of(label) { place.is_marked_by(tape.runs) }
  claim if tape.place_at(sample) is some(place) { place.is_marked_by(tape.runs) }
}

// A reading that continues no other, and that no other continues, never passes for a sure one.
pub proof fn a_stray_reading_is_never_trusted(
  timebase: Timebase,
  capture: [Reading],
  max_dropout: Size,
  at: Size,
) {
  require is_stray(Mapping { timebase, capture, max_dropout }, at)
  claim if Tape.new(timebase, capture, max_dropout) returns tape and not tape.overruled.has(at) {
    tape.place_at(capture[at].sample) is some(place) and place.is_unconfirmed
  }

  if Tape.new(timebase, capture, max_dropout) returns tape {
    mapping = Mapping { timebase, capture, max_dropout }
    word_is_listed(mapping, capture.size, at)
    if mapping.is_kept(at) {
      reading_has_place(mapping, tape, at)
      stray_is_a_run(mapping, tape, at)
    }
  }
}

spec fn is_stray(mapping: Mapping, at: Int) -> Bool {
  mapping.is_accepted(at) and every other in 0..mapping.capture.size {
    not mapping.is_accepted(other)
      or not (mapping.carries_on(other, at) or mapping.carries_on(at, other))
  }
}

// A tape's labels can all be given back to its rate, even those that it estimated.
pub proof fn a_tape_gives_only_its_rates_labels(
  timebase: Timebase,
  capture: [Reading],
  max_dropout: Size,
  at: Size,
) {
  claim if Tape.new(timebase, capture, max_dropout) returns tape and at < tape.places.size {
    timebase.rate.has(tape.places[at].label)
  }
}

// A reading that has the next label, and comes a frame later to within half a frame, stays in its
// run. Unless dropouts are allowed, no other reading does.
pub proof fn runs_end_just_at_breaks(
  timebase: Timebase,
  capture: [Reading],
  max_dropout: Size,
  at: Size,
  a: Label,
  b: Label,
) {
  spec rate = timebase.rate

  require at + 1 < capture.size, rate.accepts(a.word), rate.accepts(b.word)
  require a.word == capture[at].word, b.word == capture[at + 1].word

  spec frame = timebase.sample_rate * rate.seconds
  spec gap = (capture[at + 1].sample - capture[at].sample) * rate.frames
  spec is_continuous = rate.next(a).is_same_time(b) and frame < 2 * gap < 3 * frame
  claim if Tape.new(timebase, capture, max_dropout) returns tape {
    tape.place_at(capture[at].sample) is some(first)
      and tape.place_at(capture[at + 1].sample) is some(second)
      and if is_continuous {
        second.run == first.run
      } else {
        max_dropout > 0 or second.run == first.run + 1
      }
  }

  if Tape.new(timebase, capture, max_dropout) returns tape {
    mapping = Mapping { timebase, capture, max_dropout }
    reading_is_in_frame(mapping, tape, at)
    reading_is_in_frame(mapping, tape, at + 1)
    reading_is_counted(mapping, at)
    numbering.numbers_keep_order(rate.rule, rate.next(a).word, b.word)
    prove mapping.frames_between(at, at + 1) == rate.frames_between(a, b)
    prove (mapping.frames_between(at, at + 1) == 1) == rate.next(a).is_same_time(b)
    prove timebase.lasts_about(mapping.sample(at + 1) - mapping.sample(at), 1)
      == (frame < 2 * gap < 3 * frame)
    if is_continuous { neighbors_are_kept(mapping, at) }
    unfold mapping.continues(at)
  }
}

// Within a run, each frame has the next label and starts where the last one ends, even in a
// dropout. Frames of different runs never overlap.
pub proof fn a_run_hides_no_break(
  timebase: Timebase,
  capture: [Reading],
  max_dropout: Size,
  at: Size,
) {
  claim if Tape.new(timebase, capture, max_dropout) returns tape and at + 1 < tape.places.size {
    (a, b) = (tape.places[at], tape.places[at + 1])
    if a.run == b.run {
      a.end == b.start and timebase.rate.next(a.label).is_same_time(b.label)
    } else {
      a.end <= b.start
    }
  }

  if Tape.new(timebase, capture, max_dropout) returns tape and at + 1 < tape.places.size {
    place_follows(tape.rule, tape.places, at + 1)
    next = timebase.rate.next(tape.places[at].label)
    numbering.numbers_keep_order(tape.rule, next.word, tape.places[at + 1].label.word)
  }
}
