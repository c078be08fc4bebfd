// Compares a Tape with a PlainTape, on long reels with the faults of real tape and with worse ones.

import random { Rng }
import timecode { Rate, Reading, Skip, Tape, Timebase, fps_24, fps_25, fps_29_97_drop }
import ./plain_tape { PlainTape }

// Each `_every` is about how many frames go by between faults. `jitter` is in samples.
data Faults {
  speed: F64 = 1.004,
  wow: F64 = 0.001,
  jitter: Int = 3,
  lost_every: Int = 300,
  misread_every: Int = 200,
  flags_every: Int = 1_000_000,
  rewind_every: Int = 500,
}

table Condition | faults: Faults {
  studio        | Faults {}
  perfect       | Faults { speed: 1.0, jitter: 0, lost_every: 1 << 30, misread_every: 1 << 30, rewind_every: 1 << 30 }
  warbling      | Faults { wow: 0.3 }
  barely_locked | Faults { speed: 1.47, wow: 0.05 }
  racing        | Faults { speed: 0.53, wow: 0.05 }
  unsteady      | Faults { jitter: 40 }
  coarse        | Faults { jitter: 300 }
  flickering    | Faults { flags_every: 3 }
  shedding      | Faults { lost_every: 6, misread_every: 5 }
  stuck         | Faults { rewind_every: 4 }
}

const timebase_count = 8

// The first three are a studio's. The others have the extremes of labels and of samples.
fn timebase_for(choice: Int) -> Timebase {
  match choice {
    0 => Timebase.new(fps_29_97_drop, 48_000)
    1 => Timebase.new(fps_25, 96_000)
    2 => Timebase.new(fps_24, 44_100)
    3 => Timebase.new(Rate.new(1000, skip: Skip.new(999, _ => true)), 192_000)
    4 => Timebase.new(Rate.new(7, skip: Skip.new(3, minute => minute % 2 == 0)), 16)
    5 => Timebase.new(Rate.new(1), 100)
    6 => Timebase.new(Rate.new(60, (1, 4)), 1 << 30)
    else => Timebase.new(Rate.new(120), 384_000)
  }
}

// A reel starts just before a minute or midnight, and may reach either end of the samples' range.
fn record(timebase: Timebase, faults: Faults, frames: Size, edit rng: Rng) -> List<Reading> {
  rate = timebase.rate
  nominal = F64(timebase.sample_rate * rate.seconds) / F64(rate.frames)
  var number = rate.labels_per_day() / 1440 * rng.below(2) * rng.below(1440) - rng.below(frames)
  var capture = List<Reading>(), position = 0.0, lost = 0, flags = u64(0)
  for frame in 0..frames {
    number += 1
    position += nominal * (faults.speed + faults.wow * (F64(frame) / 20.0).sin())
    if rng.below(faults.rewind_every) == 0 { number -= rng.below(2 * faults.rewind_every) }
    if rng.below(faults.flags_every) == 0 { flags = u64(rng.below(32)) << 41 }
    if lost == 0 and rng.below(faults.lost_every) == 0 { lost = 1 + rng.below(12) }
    if lost > 0 {
      lost -= 1
      continue
    }

    misread = if rng.below(faults.misread_every) == 0 { u64(1) << rng.below(48) } else { 0 }
    sample = (position.to_int() else panic("a reel is short")) + rng.below(2 * faults.jitter + 1)
    capture.push(Reading {
      word: (rate.from_frame_number(number).word | flags) ^ misread,
      sample: if capture.last() is some(last) { max(sample, last.sample + 1) } else { sample },
    })
  }

  shift = [0, -(1 << 61), (1 << 61) - (capture.last()?.sample else 0)][rng.below(3)]
  for edit reading in capture { reading.sample += shift }
  capture
}

fn compare(timebase: Timebase, capture: [Reading], max_dropout: Size) {
  (tape, plain) =
    (Tape.new(timebase, capture, max_dropout), PlainTape.new(timebase, capture, max_dropout))
  expect tape.runs == plain.runs() and tape.rejected == plain.rejected
  expect tape.overruled == plain.overruled

  by_time = plain.by_time()
  for _, places in by_time {
    expect tape.places_of(places[0].label) == places
    for label in [timebase.rate.next(places[0].label), timebase.rate.previous(places[0].label)] {
      if not by_time.has(label.word & 0xff_ff_ff_ffff) { expect tape.places_of(label).is_empty() }
    }
  }

  for place in plain.places {
    expect tape.place_at(place.start) == place and tape.place_at(place.end - 1) == place
  }

  for run in tape.runs {
    for sample in [run.start - 1, run.end] {
      expect tape.place_at(sample) == plain.place_at(sample)
    }
  }
}

test "a reel in each condition, at each kind of rate, maps as a plain tape does" {
  timebase = timebase_for(each(0..timebase_count))
  var rng = random.new(1)
  compare(timebase, record(timebase, each(Condition.all).faults, 1500, edit rng), max_dropout: 10)
}

type Frames = Int where 1 <= it <= 700

test "a generated reel maps as a plain tape does" (
  choice: u8,
  condition: Condition,
  frames: Frames,
  most: u8,
  seed: u32,
) {
  timebase = timebase_for(choice % timebase_count)
  var rng = random.new(seed)
  compare(timebase, record(timebase, condition.faults, frames, edit rng), max_dropout: most % 14)
}

test "a reel maps as it would with its overruled readings left out" {
  timebase = timebase_for(each(0..timebase_count))
  var rng = random.new(2)
  capture = record(timebase, Faults { misread_every: 5, flags_every: 20 }, 1500, edit rng)
  tape = Tape.new(timebase, capture, max_dropout: 10)
  expect not tape.overruled.is_empty()

  var cleaned = copy capture
  for at in reverse tape.overruled { _ = cleaned.remove(at) }

  clean = Tape.new(timebase, cleaned, max_dropout: 10)
  expect clean.overruled.is_empty() and clean.runs == tape.runs
  for reading in capture {
    expect tape.place_at(reading.sample) == clean.place_at(reading.sample)
  }
}

test "a half-hour reel of three takes has three runs, though one word in 500 is misread" {
  (rate, take_frames) = (fps_29_97_drop, 18_000)
  labels = List.filled_by(take_frames, i => rate.from_frame_number(100_000 + i))
  var rng = random.new(3), capture = List<Reading>()
  for at in 0..3 * take_frames {
    misread = if at % 500 == 250 { u64(1) << rng.below(40) } else { 0 }
    capture.push(Reading { word: labels[at % take_frames].word ^ misread, sample: 1603 * at })
  }

  tape = Tape.new(Timebase.new(rate, 48_000), capture, max_dropout: 10)
  expect tape.runs.map(run => run.frames) == [take_frames; 3]
  expect tape.overruled.size > 0 and tape.overruled.size + tape.rejected.size == capture.size / 500
  for i, label in labels {
    expect tape.places_of(label).map(place => place.start)
      == [0, 1, 2].map(run => 1603 * (run * take_frames + i))
  }
}
