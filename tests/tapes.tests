import timecode { Place, Rate, Reading, Tape, Timebase, fps_29_97_drop }
import ./captures { capture_of, numbered, round_numbers, spans, tape_of }

test "an empty capture has no runs" {
  tape = tape_of([])
  expect tape.runs.is_empty() and tape.place_at(0) is none
  expect tape.places_of(numbered(0)).is_empty()
}

test "a jump, a repeat or a step back in the labels begins a run" {
  number = each(6, 7, 9)
  expect spans(tape_of([(6, 0), (7, 100), (number, 200), (number + 1, 300)]))
    == [(0, 200), (200, 400)]
}

test "so does the right label, if it's half a frame early or late" {
  expect spans(tape_of([(0, 0), (1, 50)])) == [(0, 50), (50, 150)]
  expect spans(tape_of([(0, 0), (1, 51)])) == [(0, 151)]
  expect spans(tape_of([(0, 0), (1, 149)])) == [(0, 249)]
  expect spans(tape_of([(0, 0), (1, 150)])) == [(0, 100), (150, 250)]
}

test "skipped labels, midnight and changing flags don't" {
  rate = fps_29_97_drop
  first = rate.parse(each("00:00:59;20", "23:59:59;20"))
  labels = List.filled_by(20, i => rate.step(first, i).with_flag(:field_mark, i % 3 == 1))
  capture = List.filled_by(20, i => Reading { word: labels[i].word, sample: 1600 * i })
  tape = Tape.new(Timebase.new(rate, 48_000), capture)
  expect tape.runs.map(run => (run.first, run.last, run.frames)) == [(first, labels[19], 20)]
  for i, label in labels { expect tape.place_at(1600 * i)?.label == label }
}

test "a sample between runs has no label" {
  tape = tape_of([(0, -100), (9, 500)])
  expect tape.place_at(each(Int.min_value(), -101, 0, 499, 600, Int.max_value())) is none
}

test "a damaged word or a skipped label is set aside" {
  words: [u64] = [0x00_00_59_0029, 0x00_01_00_0000, 0x00_01_00_000f, u64.max_value()]
  capture = List.filled_by(4, i => Reading { word: words[i], sample: 1602 * i })
  tape = Tape.new(Timebase.new(fps_29_97_drop, 48_000), capture)
  expect tape.rejected == [1, 2, 3] and spans(tape) == [(0, 1602)]
}

test "samples have to increase, and be in range" {
  expect tape_of([(0, 0), (1, 100), (2, each(99, 100))]) fails :out_of_order(2)
  expect tape_of([(0, each(Int.min_value(), (1 << 61) + 1))]) fails :out_of_range(0)
  expect tape_of([(0, -(1 << 61)), (1, 1 << 61)]).runs.size == 2
}

test "a label that occurs twice returns both places" {
  tape = tape_of([(24, 0), (25, 100), (26, 200), (25, 1000), (26, 1101)])
  expect tape.places_of(numbered(25).with_flag(:color_frame)) == [
    Place { label: numbered(25), run: 0, start: 100, end: 200 },
    Place { label: numbered(25), run: 1, start: 1000, end: 1101 },
  ]

  expect tape.places_of(numbered(24)).size == 1
  expect tape.places_of(numbered(each(23, 27))).is_empty()
}

test "even in one run that's longer than a day" {
  rate = Rate.new(1)
  capture =
    List.filled_by(86_401, i => Reading { word: rate.from_frame_number(i).word, sample: 2 * i })
  places = Tape.new(Timebase.new(rate, 2), capture).places_of(rate.midnight())
  expect places.map(place => (place.run, place.start)) == [(0, 0), (0, 172_800)]
}

test "a label that the tape's rate doesn't have is nowhere" {
  tape = tape_of(List.filled_by(50, i => (i, 100 * i)))
  expect tape.places_of(fps_29_97_drop.label(0, 0, 0, 27)).is_empty()
}

test "a dropout's frames are spread evenly, and marked as estimated" {
  tape = tape_of([(0, 0), (4, 410)], max_dropout: 3)
  places = [0, 1, 2, 3, 4].flat_map(number => tape.places_of(numbered(number)))
  expect places.map(place => place.start) == [0, 103, 205, 308, 410]
  expect places.map(place => place.is_estimated) == [false, true, true, true, false]
  expect spans(tape) == [(0, 510)]
}

test "a dropout is a break if it's too long, or its labels and samples disagree" {
  expect tape_of([(0, 0), (2, 200)]).runs.size == 2
  expect tape_of([(0, 0), (4, 400)], max_dropout: 2).runs.size == 2
  expect tape_of([(0, 0), (4, each(100, 350, 450))], max_dropout: 3).runs.size == 2
  expect tape_of([(0, 0), (0, 10)], max_dropout: 3).runs.size == 2
}

test "a stray word between two frames doesn't end their run" {
  var capture = capture_of([(0, 0), (1, 100)])
  capture.insert(1, Reading { word: 0xbad, sample: 40 })
  tape = Tape.new(round_numbers(), capture)
  expect tape.rejected == [1] and spans(tape) == [(0, 200)]
}

test "an estimated frame has the flags of the reading before it" {
  var capture = capture_of([(0, 0), (2, 200)])
  capture[0].word = numbered(0).with_flag(:color_frame).word
  tape = Tape.new(round_numbers(), capture, max_dropout: 1)
  expect tape.place_at(100)?.label == numbered(1).with_flag(:color_frame)
}

test "a lone misread counts as a dropout" {
  tape = tape_of([(0, 0), (9, 100), (2, 200)], max_dropout: each(1, 5))
  expect spans(tape) == [(0, 300)] and tape.runs[0].frames == 3
  expect tape.overruled == [1] and tape.rejected.is_empty()
  expect tape.places_of(numbered(1))
    == [Place { label: numbered(1), run: 0, start: 100, end: 200, is_estimated: true }]
  expect tape.places_of(numbered(9)).is_empty()
}

test "it's believed if dropouts aren't allowed" {
  tape = tape_of([(0, 0), (9, 100), (2, 200)])
  expect tape.runs.size == 3 and tape.overruled.is_empty()
  expect tape.place_at(100)?.label == numbered(9) and tape.places_of(numbered(1)).is_empty()
}

test "a misread's neighbors have to agree to within half a frame" {
  tape = tape_of([(0, 0), (9, 100), (2, 249)], max_dropout: 1)
  expect tape.runs.size == 1
  expect tape.places_of(numbered(1))
    == [Place { label: numbered(1), run: 0, start: 125, end: 249, is_estimated: true }]

  late = tape_of([(0, 0), (9, 100), (2, 250)], max_dropout: 1)
  expect late.runs.size == 3 and late.overruled.is_empty()
}

test "a misread among rejected words is part of their dropout" {
  var capture = capture_of([(0, 0), (9, 210), (4, 404)])
  capture.insert(1, Reading { word: 0xbad, sample: 100 })
  capture.insert(3, Reading { word: 0xbad, sample: 300 })
  tape = Tape.new(round_numbers(), capture, max_dropout: 3)
  expect spans(tape) == [(0, 504)] and tape.rejected == [1, 3] and tape.overruled == [2]
  places = [1, 2, 3].flat_map(number => tape.places_of(numbered(number)))
  expect places.map(place => place.start) == [101, 202, 303]
  expect places.all(place => place.is_estimated)

  strict = Tape.new(round_numbers(), capture, max_dropout: 2)
  expect strict.runs.size == 3 and strict.overruled.is_empty()
}

test "a stray label between two frames is overruled, and nothing is estimated" {
  pairs = [(0, 0), (9, 40), (1, 100)]
  tape = tape_of(pairs, max_dropout: 1)
  expect spans(tape) == [(0, 200)] and tape.runs[0].frames == 2 and tape.overruled == [1]
  expect tape.place_at(each(40, 100))?.is_estimated == false
  expect tape_of(pairs).runs.size == 3
}

test "a retake of two frames, or two misreads in a row, are believed" {
  retake = tape_of([(0, 0), (9, 100), (10, 200), (3, 300)], max_dropout: 5)
  expect retake.runs.map(run => run.frames) == [1, 2, 1] and retake.overruled.is_empty()

  misreads = tape_of([(0, 0), (9, 100), (17, 200), (3, 300)], max_dropout: 5)
  expect misreads.runs.size == 4 and misreads.overruled.is_empty()
}

test "a reading is kept if the next continues it, even if that continues the last one too" {
  tape = tape_of([(0, 0), (1, 150), (2, 220)], max_dropout: 5)
  expect spans(tape) == [(0, 100), (150, 320)] and tape.overruled.is_empty()
}

test "a misread at either end of a take is believed" {
  tape = tape_of([(9, 0), (1, 100), (2, 200), (17, 300), (50, 400), (51, 500)], max_dropout: 5)
  expect tape.runs.map(run => run.frames) == [1, 2, 1, 2] and tape.overruled.is_empty()
}

test "an overruled reading has no say about the next one" {
  tape = tape_of([(0, 0), (11, 100), (2, 200), (13, 300), (4, 400), (15, 500)], max_dropout: 1)
  expect tape.overruled == [1, 3] and spans(tape) == [(0, 500), (500, 600)]
  expect tape.runs.map(run => (run.first, run.last))
    == [(numbered(0), numbered(4)), (numbered(15), numbered(15))]
}

test "the frame that replaces a misread doesn't take its flags" {
  rate = fps_29_97_drop
  (lost, next) = (rate.parse("01:01:00;02"), rate.parse("01:01:00;03"))
  capture = [
    Reading { word: rate.parse("01:00:59;29").word, sample: 0 },
    Reading { word: next.with_flag(:color_frame).word, sample: 1602 },
    Reading { word: next.word, sample: 3203 },
  ]

  tape = Tape.new(Timebase.new(rate, 48_000), capture, max_dropout: 1)
  expect tape.overruled == [1]
  expect tape.places_of(lost)
    == [Place { label: lost, run: 0, start: 1602, end: 3203, is_estimated: true }]
  expect tape.places_of(next) == [Place { label: next, run: 0, start: 3203, end: 4805 }]
}

test "a bad sample fails the capture, even on a misread or just after one" {
  expect tape_of([(0, 0), (9, 0), (2, 200)], max_dropout: 1) fails :out_of_order(1)
  expect tape_of([(0, 0), (9, 200), (2, 200)], max_dropout: 1) fails :out_of_order(2)

  far = each(Int.min_value(), Int.max_value())
  expect tape_of([(0, 0), (9, far), (2, 200)], max_dropout: 1) fails :out_of_range(1)
  expect tape_of([(0, 0), (9, 100), (2, far)], max_dropout: 1) fails :out_of_range(2)
}
