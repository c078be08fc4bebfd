// Tape that plays fast or slow, as the reader hears it and as a Tape maps it. Generated tracks that
// are within 10% are in reader_model.tests.

import timecode { Rate, Tape, Timebase, fps_25 }
import ../support/ltc { square_wave, take_bits }
import ./captures { capture_of, marks, numbered, spans, tape_of }
import ./tracks { read_tape }

test "a clean track that's a little more than 10% off speed is still read" {
  percent = each(-15, -11, 11, 15)
  audio = square_wave(take_bits(fps_25, "01:00:00:00", 10), 0.24 * F64(100 + percent))
  expect read_tape(audio).runs.map(run => ("{run.first}", run.frames)) == [("01:00:00:00", 10)]
}

// Five frames that are 25% too short, so that a 0 is measured as a half bit if it loses a sample.
fn fast_take(first: Str, lost_samples: [Int]) -> List<i32> {
  var audio = square_wave(take_bits(fps_25, first, 5), 18.0)
  for at in reverse lost_samples { _ = audio.remove(at) }
  audio
}

fn real_speed() -> Timebase { Timebase.new(Rate.new(25, speed: (100, 3)), 48_000) }

test "tape that's far off speed may be misread, but isn't at a rate with its real speed" {
  (audio, cue) = (fast_take("01:00:00:00", [100, 1550, 1570]), fps_25.parse("01:00:00:03"))
  expect marks(read_tape(audio), cue) == [(1421, true), (4317, false)]

  tape = read_tape(audio, real_speed())
  expect spans(tape) == [(0, 7197)] and tape.runs[0].frames == 5
  expect marks(tape, cue) == [(4317, false)]
}

test "a misread from fast tape isn't marked as unconfirmed if it leads into a real run" {
  audio = fast_take("00:59:59:24", [100, 1550, 1570, 3000, 4440])
  cue = fps_25.parse("01:00:00:01")
  expect marks(read_tape(audio), cue) == [(1421, false)]
  expect marks(read_tape(audio, real_speed()), cue) == [(2877, false)]
}

test "a tape that runs slow is one run, and doesn't drift" {
  tape = tape_of(List.filled_by(5000, i => (i, 103 * i)))
  expect tape.runs.size == 1 and tape.place_at(103 * 4999)?.label == numbered(4999)
}

test "a dropout is measured at the nominal speed, so a long one splits a slow tape" {
  (length, lost, runs) = each((103, 15, 1), (103, 16, 2), (101, 48, 1), (101, 49, 2))
  var pairs = List.filled_by(200, i => (i, length * i))
  pairs.remove_range(100, 100 + lost)
  expect tape_of(pairs, max_dropout: 50).runs.size == runs
}

test "a rate with a slow tape's real speed fills in a long dropout" {
  var pairs = List.filled_by(200, i => (i, 103 * i))
  pairs.remove_range(100, 140)
  expect tape_of(pairs, max_dropout: 50).runs.size == 2

  slow = Rate.new(25, speed: (2500, 103))
  tape = Tape.new(Timebase.new(slow, 2500), capture_of(pairs), max_dropout: 50)
  expect spans(tape) == [(0, 20_600)] and tape.runs[0].frames == 200
}
