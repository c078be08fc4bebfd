// Audio that spells a frame which was never recorded there, and what a caller is told of it.

import timecode { Label, Tape, Timebase, fps_25 }
import ./tracks { read, square_wave, take_bits }

// A bit is 24 samples.
fn pal() -> Timebase { Timebase.new(fps_25, 48_000) }

fn take_a() -> List<i32> { square_wave(take_bits(fps_25, "01:00:00:00", 10)) }

fn take_b() -> List<i32> { square_wave(take_bits(fps_25, "02:30:00:00", 4)) }

fn tape_of(audio: [i32], timebase: Timebase = pal()) -> Tape {
  Tape.new(timebase, read(timebase, audio), max_dropout: 10)
}

fn spans(tape: Tape) -> List<(Int, Int)> { tape.runs.map(run => (run.start, run.end)) }

// Where each place of a label starts, and whether it's unconfirmed.
fn marks(tape: Tape, label: Label) -> List<(Int, Bool)> {
  tape.places_of(label).map(place => (place.start, place.is_unconfirmed))
}

test "a punch-in's false place is unconfirmed, and the label's true one isn't" {
  tape = tape_of(take_a()[..6720] + take_b()[960..])
  expect spans(tape) == [(0, 5760), (5760, 7680), (7680, 13_440)]
  expect marks(tape, fps_25.parse("02:30:00:03")) == [(5760, true), (11_520, false)]
  expect tape.place_at(each(5760, 7679))?.is_unconfirmed == true
  expect tape.place_at(each(5759, 7680))?.is_unconfirmed == false
}

test "a label that's in neither take is the only one that's unconfirmed" {
  audio = take_a()[..6816] + take_b()[1056..]
  tape = tape_of(audio)
  expect marks(tape, fps_25.parse("02:00:00:03")) == [(5760, true)]
  for sample in 0..audio.size {
    expect tape.place_at(sample)?.is_unconfirmed == (5760 <= sample < 7680)
  }
}

test "the false place from a dropped buffer is unconfirmed" {
  tape = tape_of(take_a()[..8704] + take_a()[9728..])
  expect marks(tape, fps_25.parse("01:00:00:00")) == [(0, false), (8568, true)]
}
