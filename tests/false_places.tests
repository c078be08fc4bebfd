// Audio that spells a frame which was never recorded there, and what a caller is told of it.

import timecode { Rate, Timebase, fps_25 }
import /support/ltc { square_wave, take_bits }
import ./captures { marks, spans }
import ./tracks { read_tape }

fn take_a() -> List<i32> { square_wave(take_bits(fps_25, "01:00:00:00", 10)) }

fn take_b() -> List<i32> { square_wave(take_bits(fps_25, "02:30:00:00", 4)) }

test "a punch-in's false place is unconfirmed, and the label's true one isn't" {
  tape = read_tape(take_a()[..6720] + take_b()[960..])
  expect spans(tape) == [(0, 5760), (5760, 7680), (7680, 13_440)]
  expect marks(tape, fps_25.parse("02:30:00:03")) == [(5760, true), (11_520, false)]
  expect tape.place_at(each(5760, 7679))?.is_unconfirmed == true
  expect tape.place_at(each(5759, 7680))?.is_unconfirmed == false
}

test "a label that's in neither take is the only one that's unconfirmed" {
  audio = take_a()[..6816] + take_b()[1056..]
  tape = read_tape(audio)
  expect marks(tape, fps_25.parse("02:00:00:03")) == [(5760, true)]
  for sample in 0..audio.size {
    expect tape.place_at(sample)?.is_unconfirmed == (5760 <= sample < 7680)
  }
}

test "the false place from a dropped buffer is unconfirmed" {
  tape = read_tape(take_a()[..8704] + take_a()[9728..])
  expect marks(tape, fps_25.parse("01:00:00:00")) == [(0, false), (8568, true)]
}

// Five frames that are 25% too short, so that a 0 is measured as a half bit if it loses a sample.
fn fast_take(first: Str, lost_samples: [Int]) -> List<i32> {
  var audio = square_wave(take_bits(fps_25, first, 5), 18.0)
  for at in reverse lost_samples { _ = audio.remove(at) }
  audio
}

fn real_speed() -> Timebase { Timebase.new(Rate.new(25, speed: (100, 3)), 48_000) }

test "tape that's far off speed may be misread, but isn't at a rate with its real speed" {
  (audio, cue) = (fast_take("01:00:00:00", [100, 1550, 1570]), fps_25.parse("01:00:00:03"))
  expect marks(read_tape(audio), cue) == [(1421, true), (4317, false)]

  tape = read_tape(audio, real_speed())
  expect spans(tape) == [(0, 7197)] and tape.runs[0].frames == 5
  expect marks(tape, cue) == [(4317, false)]
}

test "such a misread isn't marked if it leads into a real run" {
  audio = fast_take("00:59:59:24", [100, 1550, 1570, 3000, 4440])
  cue = fps_25.parse("01:00:00:01")
  expect marks(read_tape(audio), cue) == [(1421, false)]
  expect marks(read_tape(audio, real_speed()), cue) == [(2877, false)]
}

test "a clean track that's a little more than 10% off speed is still read" {
  percent = each(-15, -11, 11, 15)
  audio = square_wave(take_bits(fps_25, "01:00:00:00", 10), 0.24 * F64(100 + percent))
  expect read_tape(audio).runs.map(run => ("{run.first}", run.frames)) == [("01:00:00:00", 10)]
}
