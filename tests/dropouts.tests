// When a tape fills in the frames that weren't read, and what it gives them.

import timecode { Tape }
import ./captures { capture_of, numbered, round_numbers, spans, tape_of }

test "a dropout's frames are spread evenly, and marked as estimated" {
  tape = tape_of([(0, 0), (4, 410)], max_dropout: 3)
  places = [0, 1, 2, 3, 4].flat_map(number => tape.places_of(numbered(number)))
  expect places.map(place => place.start) == [0, 103, 205, 308, 410]
  expect places.map(place => place.is_estimated) == [false, true, true, true, false]
  expect spans(tape) == [(0, 510)]
}

test "a dropout is a break if it's too long, or its labels and samples disagree" {
  expect tape_of([(0, 0), (2, 200)]).runs.size == 2
  expect tape_of([(0, 0), (4, 400)], max_dropout: 2).runs.size == 2
  expect tape_of([(0, 0), (4, each(100, 350, 450))], max_dropout: 3).runs.size == 2
  expect tape_of([(0, 0), (0, 10)], max_dropout: 3).runs.size == 2
}

test "an estimated frame has the flags of the reading before it" {
  var capture = capture_of([(0, 0), (2, 200)])
  capture[0].word = numbered(0).with_flag(:color_frame).word
  tape = Tape.new(round_numbers(), capture, max_dropout: 1)
  expect tape.place_at(100)?.label == numbered(1).with_flag(:color_frame)
}
