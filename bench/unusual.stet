// Times inputs that miss the shortcuts, and tiny ones.

import timecode { Label, Rate, Reading, Skip, Tape, Timebase }
import ./timing { time }

const frames = 1_000_000

fn scattered(rate: Rate, stride: Int) -> List<Label> {
  List.filled_by(frames, i => rate.from_frame_number(i * stride))
}

fn time_sums(name: Str, rate: Rate) {
  (labels, lengths) = (scattered(rate, 1_000_003), scattered(rate, 7_654_321))
  time("{name}: add", () => {
    var total = 0
    for i, label in labels { total += rate.add(label, lengths[i]).frames() }
    total
  })
}

fn time_tape(name: Str, timebase: Timebase, reading_at: fn(Int) -> Reading) {
  capture = List.filled_by(frames, i => reading_at(i))
  cues = List.filled_by(frames, i => timebase.rate.from_frame_number(i * 7919 % frames))
  var tape = Tape.new(timebase, [])
  time("{name}: Tape.new", () => {
    tape = Tape.new(timebase, capture, max_dropout: 10) catch _ { panic("the capture is in order") }
    tape.runs.size
  })

  time(
    "{name}: places_of",
    () => cues.sum(label => tape.places_of(label).sum(place => place.start)),
  )
  time("{name}: place_at", () => cues.sum(label => {
    tape.place_at(1920 * timebase.rate.frame_number(label))?.start else 0
  }))
}

fn time_tiny(timebase: Timebase) {
  time("Rate.new, Timebase.new", () => {
    var total = 0
    for i in 0..frames / 10 {
      total += Timebase.new(Rate.new(24 + i % 7), 48_000).frame_at(i) catch _ { 0 }
    }

    total
  })

  capture = List.filled_by(3, i => Reading { word: u64(i), sample: 1920 * i })
  time("three readings: Tape.new", () => {
    var total = 0
    for _ in 0..frames / 10 {
      total += Tape.new(timebase, capture).runs.size catch _ { 0 }
    }

    total
  })
}

fn main() {
  rate = timecode.fps_25
  timebase = Timebase.new(rate, 48_000)
  words = List.filled_by(4 * frames, i => rate.from_frame_number(i).word)
  Console.print("{frames.with_commas()} calls or readings, and a tenth as many of the last two")

  time_sums("drop frame", timecode.fps_29_97_drop)
  time_sums("lopsided skips", Rate.new(12, skip: Skip.new(11, minute => minute < 30)))
  time("negative samples", () => words[..frames].sum(word => timebase.frame_at(-Int(word))))

  time_tape("changing flags", timebase, i => Reading {
    word: words[i] | u64(i % 2) << 42,
    sample: 1920 * i,
  })

  time_tape("coarse samples", timebase, i => Reading {
    word: words[i],
    sample: 1920 * i / 512 * 512,
  })

  time_tape("mostly dropouts", timebase, i => Reading { word: words[4 * i], sample: 4 * 1920 * i })
  time_tape("backward", timebase, i => Reading { word: words[frames - i], sample: 1920 * i })
  time_tape("half misread", timebase, i => Reading {
    word: words[i + i % 2 * (i + 100)],
    sample: 1920 * i,
  })

  time_tiny(timebase)
}
