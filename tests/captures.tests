// Helpers for the tests that make a tape from a capture, and look at it.

import timecode { Label, Reading, Tape, Timebase, fps_25 }
import ./tracks { pal }

// At 25 frames a second and this sample rate, a frame is 100 samples.
pub fn round_numbers() -> Timebase { Timebase.new(fps_25, 2500) }

pub fn numbered(number: Int) -> Label { fps_25.from_frame_number(number) }

// Each pair is a frame number and a sample.
pub fn capture_of(pairs: [(Int, Int)]) -> List<Reading> {
  pairs.map(((number, sample)) => Reading { word: numbered(number).word, sample })
}

pub fn tape_of(pairs: [(Int, Int)], max_dropout: Size = 0) -> Tape {
  Tape.new(round_numbers(), capture_of(pairs), max_dropout)
}

// A tape at 48 kHz that has these frame numbers, each a frame after the last.
pub fn tape_of_frames(numbers: [Int], max_dropout: Size) -> Tape {
  capture = capture_of(List.filled_by(numbers.size, i => (numbers[i], 1920 * i)))
  Tape.new(pal(), capture, max_dropout)
}

pub fn spans(tape: Tape) -> List<(Int, Int)> { tape.runs.map(run => (run.start, run.end)) }

// Where each place of a label starts, and whether it's unconfirmed.
pub fn marks(tape: Tape, label: Label) -> List<(Int, Bool)> {
  tape.places_of(label).map(place => (place.start, place.is_unconfirmed))
}
