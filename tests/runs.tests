// Where a capture breaks into runs, which of its words are rejected, and when it's refused.

import timecode { Reading, Tape, Timebase, fps_29_97_drop }
import ./captures { capture_of, numbered, round_numbers, spans, tape_of }
import ./tracks { pal }

test "an empty capture has no runs" {
  tape = tape_of([])
  expect tape.runs.is_empty() and tape.place_at(0) is none
  expect tape.places_of(numbered(0)).is_empty()
}

test "a jump, a repeat or a step back in the labels begins a run" {
  number = each(6, 7, 9)
  expect spans(tape_of([(6, 0), (7, 100), (number, 200), (number + 1, 300)]))
    == [(0, 200), (200, 400)]
}

test "the next label begins a run if it's half a frame early or late" {
  expect spans(tape_of([(0, 0), (1, 50)])) == [(0, 50), (50, 150)]
  expect spans(tape_of([(0, 0), (1, 51)])) == [(0, 151)]
  expect spans(tape_of([(0, 0), (1, 149)])) == [(0, 249)]
  expect spans(tape_of([(0, 0), (1, 150)])) == [(0, 100), (150, 250)]
}

test "skipped labels, midnight and changing flags don't end a run" {
  rate = fps_29_97_drop
  first = rate.parse(each("00:00:59;20", "23:59:59;20"))
  labels = List.filled_by(20, i => rate.step(first, i).with_flag(:field_mark, i % 3 == 1))
  capture = List.filled_by(20, i => Reading { word: labels[i].word, sample: 1600 * i })
  tape = Tape.new(Timebase.new(rate, 48_000), capture)
  expect tape.runs.map(run => (run.first, run.last, run.frames)) == [(first, labels[19], 20)]
  for i, label in labels { expect tape.place_at(1600 * i)?.label == label }
}

test "a damaged word or a skipped label is rejected" {
  words: [u64] = [0x00_00_59_0029, 0x00_01_00_0000, 0x00_01_00_000f, u64.max_value()]
  capture = List.filled_by(4, i => Reading { word: words[i], sample: 1602 * i })
  tape = Tape.new(Timebase.new(fps_29_97_drop, 48_000), capture)
  expect tape.rejected == [1, 2, 3] and spans(tape) == [(0, 1602)]
}

test "a stray word between two frames doesn't end their run" {
  var capture = capture_of([(0, 0), (1, 100)])
  capture.insert(1, Reading { word: 0xbad, sample: 40 })
  tape = Tape.new(round_numbers(), capture)
  expect tape.rejected == [1] and spans(tape) == [(0, 200)]
}

test "samples have to increase, and be in range" {
  expect tape_of([(0, 0), (1, 100), (2, each(99, 100))]) fails :out_of_order(2)
  expect tape_of([(0, each(Int.min_value(), (1 << 61) + 1))]) fails :out_of_range(0)
  expect tape_of([(0, -(1 << 61)), (1, 1 << 61)]).runs.size == 2
}

test "a bad sample is found wherever it is in a steady stretch" {
  var capture = List.filled_by(100, i => Reading { word: numbered(i).word, sample: 1920 * i })
  (timebase, at) = (pal(), each(1..100))
  for sample in [Int.min_value(), Int.max_value(), Int.min_value() + 1920 * at] {
    capture[at].sample = sample
    expect Tape.new(timebase, capture) fails :out_of_range(at)
  }

  capture[at].sample = capture[at - 1].sample
  expect Tape.new(timebase, capture) fails :out_of_order(at)
  for i, edit reading in capture { reading.sample = (1 << 61) + 1 + 1920 * (i - at) }
  expect Tape.new(timebase, capture) fails :out_of_range(at)
}
