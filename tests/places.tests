// How a tape finds its places, by a label or by a sample.

import timecode { Place, Rate, Reading, Tape, Timebase, fps_29_97_drop }
import ./captures { numbered, tape_of }

test "a label that occurs twice returns both places" {
  tape = tape_of([(24, 0), (25, 100), (26, 200), (25, 1000), (26, 1101)])
  expect tape.places_of(numbered(25).with_flag(:color_frame)) == [
    Place { label: numbered(25), run: 0, start: 100, end: 200 },
    Place { label: numbered(25), run: 1, start: 1000, end: 1101 },
  ]

  expect tape.places_of(numbered(24)).size == 1
  expect tape.places_of(numbered(each(23, 27))).is_empty()
}

test "a label occurs twice in one run that's longer than a day" {
  rate = Rate.new(1)
  capture =
    List.filled_by(86_401, i => Reading { word: rate.from_frame_number(i).word, sample: 2 * i })
  places = Tape.new(Timebase.new(rate, 2), capture).places_of(rate.midnight())
  expect places.map(place => (place.run, place.start)) == [(0, 0), (0, 172_800)]
}

test "a label that the tape's rate doesn't have is nowhere" {
  tape = tape_of(List.filled_by(50, i => (i, 100 * i)))
  expect tape.places_of(fps_29_97_drop.label(0, 0, 0, 27)).is_empty()
}

test "a sample between runs has no label" {
  tape = tape_of([(0, -100), (9, 500)])
  expect tape.place_at(each(Int.min_value(), -101, 0, 499, 600, Int.max_value())) is none
}
