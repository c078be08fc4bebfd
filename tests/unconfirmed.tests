// Which places are marked as unconfirmed, both in captures and in audio that spells a frame which
// was never recorded there.

import timecode { Place, Rate, Reading, Tape, Timebase, fps_25 }
import ../support/ltc { frames, square_wave, take_bits }
import ./captures { capture_of, marks, numbered, round_numbers, spans, tape_of_frames }
import ./tracks { pal, read_tape }

// Whether each place of these frames is unconfirmed.
fn are_unconfirmed(tape: Tape, numbers: [Int]) -> List<Bool> {
  numbers.flat_map(number => tape.places_of(numbered(number)).map(place => place.is_unconfirmed))
}

test "a misread that's believed leaves three unconfirmed places, and one that's overruled none" {
  expect are_unconfirmed(tape_of_frames([0, 9, 2], max_dropout: 0), [0, 9, 2]) == [true, true, true]

  tape = tape_of_frames([0, 9, 2], max_dropout: 1)
  expect tape.overruled == [1] and are_unconfirmed(tape, [0, 1, 2]) == [false, false, false]
  expect tape.places_of(numbered(1))
    == [Place { label: numbered(1), run: 0, start: 1920, end: 3840, is_estimated: true }]
}

test "a take of two frames is confirmed, and a take of one isn't" {
  tape = tape_of_frames([0, 1, 0, 1, 7], max_dropout: 10)
  expect are_unconfirmed(tape, [each(0, 1)]) == [false, false]
    and are_unconfirmed(tape, [7]) == [true]
}

test "a rejected word doesn't confirm the reading beside it" {
  var capture = capture_of([(1, 100)])
  capture.insert(0, Reading { word: 0xbad, sample: 0 })
  capture.push(Reading { word: 0xbad, sample: 200 })
  expect are_unconfirmed(Tape.new(round_numbers(), capture, max_dropout: each(0, 10)), [1])
    == [true]
}

test "a frame between two dropouts is unconfirmed, unless they're filled in" {
  numbers = [0, 1, 5, 9, 10]
  capture = capture_of(numbers.map(number => (number, 1920 * number)))
  broken = Tape.new(pal(), capture, max_dropout: 2)
  expect spans(broken) == [(0, 3840), (9600, 11_520), (17_280, 21_120)]
  expect are_unconfirmed(broken, numbers) == [false, false, true, false, false]

  filled = Tape.new(pal(), capture, max_dropout: 3)
  expect filled.runs.map(run => run.frames) == [11]
  expect filled.places_of(numbered(5))
    == [Place { label: numbered(5), run: 0, start: 9600, end: 11_520 }]
}

test "labels that go backward are each a run, and are unconfirmed but not overruled" {
  tape = tape_of_frames([5, 4, 3, 2], max_dropout: 10)
  expect tape.runs.map(run => run.frames) == [1, 1, 1, 1] and tape.overruled.is_empty()
  expect are_unconfirmed(tape, [5, 4, 3, 2]) == [true, true, true, true]
}

// A frame of 2^32 samples is too long to pack, so the tape stores it as a loose one.
test "a lone frame of the greatest length is unconfirmed, by either search" {
  timebase = Timebase.new(Rate.new(25, speed: (1, 4)), 1 << 30)
  tape = Tape.new(timebase, capture_of([(7, -5)]))
  place = Place { label: numbered(7), run: 0, start: -5, end: 4_294_967_291, is_unconfirmed: true }
  expect tape.places_of(numbered(7)) == [place]
  expect tape.place_at(each(-5, 4_294_967_290)) == place
  expect tape.place_at(each(-6, 4_294_967_291)) is none
}

fn take_a() -> List<i32> { square_wave(take_bits(fps_25, "01:00:00:00", 10)) }

fn take_b() -> List<i32> { square_wave(take_bits(fps_25, "02:30:00:00", 4)) }

test "a punch-in's false place is unconfirmed, and the label's true one isn't" {
  tape = read_tape(take_a()[..6720] + take_b()[960..])
  expect spans(tape) == [(0, 5760), (5760, 7680), (7680, 13_440)]
  expect marks(tape, fps_25.parse("02:30:00:03")) == [(5760, true), (11_520, false)]
  expect tape.place_at(each(5760, 7679))?.is_unconfirmed == true
  expect tape.place_at(each(5759, 7680))?.is_unconfirmed == false
}

test "a label that's in neither take is the only one that's unconfirmed" {
  audio = take_a()[..6816] + take_b()[1056..]
  tape = read_tape(audio)
  expect marks(tape, fps_25.parse("02:00:00:03")) == [(5760, true)]
  for sample in 0..audio.size {
    expect tape.place_at(sample)?.is_unconfirmed == (5760 <= sample < 7680)
  }
}

test "the false place from a dropped buffer is unconfirmed" {
  tape = read_tape(take_a()[..8704] + take_a()[9728..])
  expect marks(tape, fps_25.parse("01:00:00:00")) == [(0, false), (8568, true)]
}

test "a real take of one frame is unconfirmed" {
  audio = square_wave(frames([0, 1, 2, 1]), 48.0)
  tape = read_tape(audio, Timebase.new(fps_25, 96_000))
  expect marks(tape, numbered(1)) == [(3840, false), (11_520, true)]
}
