// When a tape fills in the frames that weren't read, and what it gives them.

import timecode { Place, Reading, Tape, Timebase, fps_29_97_drop }
import ./captures { capture_of, numbered, round_numbers, spans, tape_of }
import ./tracks { pal }

test "a dropout's frames are spread evenly, and marked as estimated" {
  tape = tape_of([(0, 0), (4, 410)], max_dropout: 3)
  places = [0, 1, 2, 3, 4].flat_map(number => tape.places_of(numbered(number)))
  expect places.map(place => place.start) == [0, 103, 205, 308, 410]
  expect places.map(place => place.is_estimated) == [false, true, true, true, false]
  expect spans(tape) == [(0, 510)]
}

test "a dropout is filled in across midnight" {
  rate = fps_29_97_drop
  capture = [
    Reading { word: rate.parse("23:59:59;28").word, sample: 0 },
    Reading { word: rate.parse("00:00:00;01").word, sample: 4805 },
  ]

  tape = Tape.new(Timebase.new(rate, 48_000), capture, max_dropout: 2)
  expect spans(tape) == [(0, 6407)] and tape.runs[0].frames == 4
  (text, start, end) = each(("23:59:59;29", 1602, 3203), ("00:00:00;00", 3203, 4805))
  label = rate.parse(text)
  expect tape.places_of(label) == [Place { label, run: 0, start, end, is_estimated: true }]
}

test "a dropout is a break if it's too long, or its labels and samples disagree" {
  expect tape_of([(0, 0), (2, 200)]).runs.size == 2
  expect tape_of([(0, 0), (4, 400)], max_dropout: 2).runs.size == 2
  expect tape_of([(0, 0), (4, each(100, 350, 450))], max_dropout: 3).runs.size == 2
  expect tape_of([(0, 0), (0, 10)], max_dropout: 3).runs.size == 2
}

test "an estimated frame has the flags of the reading before it" {
  var capture = capture_of([(0, 0), (2, 200)])
  capture[0].word = numbered(0).with_flag(:color_frame).word
  tape = Tape.new(round_numbers(), capture, max_dropout: 1)
  expect tape.place_at(100)?.label == numbered(1).with_flag(:color_frame)
}

// Flags that keep changing make the tape store its later frames as loose ones.
test "an estimated frame has the last reading's flags where they keep changing, by either search" {
  var capture = List.filled_by(12, i => Reading {
    word: numbered(i).with_flag(:color_frame, i % 2 == 1).word,
    sample: 1920 * i,
  })

  _ = capture.remove(10)
  tape = Tape.new(pal(), capture, max_dropout: 1)
  expect tape.runs.map(run => run.frames) == [12]

  label = numbered(10).with_flag(:color_frame)
  place = Place { label, run: 0, start: 19_200, end: 21_120, is_estimated: true }
  expect tape.places_of(numbered(10)) == [place] and tape.place_at(21_119) == place
}
