// Which readings a tape overrules as lone misreads, and which it believes.

import timecode { Place, Reading, Tape, Timebase, fps_29_97_drop }
import ./captures { capture_of, numbered, round_numbers, spans, tape_of }

test "a lone misread counts as a dropout" {
  tape = tape_of([(0, 0), (9, 100), (2, 200)], max_dropout: each(1, 5))
  expect spans(tape) == [(0, 300)] and tape.runs[0].frames == 3
  expect tape.overruled == [1] and tape.rejected.is_empty()
  expect tape.places_of(numbered(1))
    == [Place { label: numbered(1), run: 0, start: 100, end: 200, is_estimated: true }]
  expect tape.places_of(numbered(9)).is_empty()
}

test "a lone misread is believed if dropouts aren't allowed" {
  tape = tape_of([(0, 0), (9, 100), (2, 200)])
  expect tape.runs.size == 3 and tape.overruled.is_empty()
  expect tape.place_at(100)?.label == numbered(9) and tape.places_of(numbered(1)).is_empty()
}

test "a misread's neighbors have to agree to within half a frame" {
  tape = tape_of([(0, 0), (9, 100), (2, 249)], max_dropout: 1)
  expect tape.runs.size == 1
  expect tape.places_of(numbered(1))
    == [Place { label: numbered(1), run: 0, start: 125, end: 249, is_estimated: true }]

  late = tape_of([(0, 0), (9, 100), (2, 250)], max_dropout: 1)
  expect late.runs.size == 3 and late.overruled.is_empty()
}

test "a misread among rejected words is part of their dropout" {
  var capture = capture_of([(0, 0), (9, 210), (4, 404)])
  capture.insert(1, Reading { word: 0xbad, sample: 100 })
  capture.insert(3, Reading { word: 0xbad, sample: 300 })
  tape = Tape.new(round_numbers(), capture, max_dropout: 3)
  expect spans(tape) == [(0, 504)] and tape.rejected == [1, 3] and tape.overruled == [2]
  places = [1, 2, 3].flat_map(number => tape.places_of(numbered(number)))
  expect places.map(place => place.start) == [101, 202, 303]
  expect places.all(place => place.is_estimated)

  strict = Tape.new(round_numbers(), capture, max_dropout: 2)
  expect strict.runs.size == 3 and strict.overruled.is_empty()
}

test "a stray label between two frames is overruled, and nothing is estimated" {
  pairs = [(0, 0), (9, 40), (1, 100)]
  tape = tape_of(pairs, max_dropout: 1)
  expect spans(tape) == [(0, 200)] and tape.runs[0].frames == 2 and tape.overruled == [1]
  expect tape.place_at(each(40, 100))?.is_estimated == false
  expect tape_of(pairs).runs.size == 3
}

test "a retake of two frames, or two misreads in a row, are believed" {
  retake = tape_of([(0, 0), (9, 100), (10, 200), (3, 300)], max_dropout: 5)
  expect retake.runs.map(run => run.frames) == [1, 2, 1] and retake.overruled.is_empty()

  misreads = tape_of([(0, 0), (9, 100), (17, 200), (3, 300)], max_dropout: 5)
  expect misreads.runs.size == 4 and misreads.overruled.is_empty()
}

test "a reading is kept if the next continues it, even if that continues the last one too" {
  tape = tape_of([(0, 0), (1, 150), (2, 220)], max_dropout: 5)
  expect spans(tape) == [(0, 100), (150, 320)] and tape.overruled.is_empty()
}

test "a misread at either end of a take is believed" {
  tape = tape_of([(9, 0), (1, 100), (2, 200), (17, 300), (50, 400), (51, 500)], max_dropout: 5)
  expect tape.runs.map(run => run.frames) == [1, 2, 1, 2] and tape.overruled.is_empty()
}

test "an overruled reading has no say about the next one" {
  tape = tape_of([(0, 0), (11, 100), (2, 200), (13, 300), (4, 400), (15, 500)], max_dropout: 1)
  expect tape.overruled == [1, 3] and spans(tape) == [(0, 500), (500, 600)]
  expect tape.runs.map(run => (run.first, run.last))
    == [(numbered(0), numbered(4)), (numbered(15), numbered(15))]
}

test "the frame that replaces a misread doesn't take its flags" {
  rate = fps_29_97_drop
  (lost, next) = (rate.parse("01:01:00;02"), rate.parse("01:01:00;03"))
  capture = [
    Reading { word: rate.parse("01:00:59;29").word, sample: 0 },
    Reading { word: next.with_flag(:color_frame).word, sample: 1602 },
    Reading { word: next.word, sample: 3203 },
  ]

  tape = Tape.new(Timebase.new(rate, 48_000), capture, max_dropout: 1)
  expect tape.overruled == [1]
  expect tape.places_of(lost)
    == [Place { label: lost, run: 0, start: 1602, end: 3203, is_estimated: true }]
  expect tape.places_of(next) == [Place { label: next, run: 0, start: 3203, end: 4805 }]
}

test "a bad sample fails the capture, even on a misread or just after one" {
  expect tape_of([(0, 0), (9, 0), (2, 200)], max_dropout: 1) fails :out_of_order(1)
  expect tape_of([(0, 0), (9, 200), (2, 200)], max_dropout: 1) fails :out_of_order(2)

  far = each(Int.min_value(), Int.max_value())
  expect tape_of([(0, 0), (9, far), (2, 200)], max_dropout: 1) fails :out_of_range(1)
  expect tape_of([(0, 0), (9, 100), (2, far)], max_dropout: 1) fails :out_of_range(2)
}
