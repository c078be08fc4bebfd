// Times a studio's batch of half-hour reels, as an ordinary caller would process it. Each reel is
// made up just before it's used, and that isn't timed. The argument is the number of reels.

import math { tau }
import random { Rng }
import timecode { Label, Place, Rate, Reading, Tape, Timebase }

const searches = 5000
const max_dropout = 10

data Reel {
  timebase: Timebase,
  capture: List<Reading>,
  offset: Label,
  cues: List<Label>,
  samples: List<Int>,
}

// The total depends on every answer, so two builds can be compared by it.
data Job { name: Text, time: Duration = 0s, total: Int = 0 }

fn Job.run(edit self, work: fn() -> Int) {
  start = Clock.monotonic()
  @total = @total *% 31 +% work()
  @time += Clock.monotonic() - start
}

fn record(timebase: Timebase, edit rng: Rng) -> List<Reading> {
  rate = timebase.rate
  frames = 1800 * rate.frames / rate.seconds
  take_frames = frames / (5 + rng.below(16)) + 1
  nominal = F64(timebase.sample_rate * rate.seconds) / F64(rate.frames)
  (speed, wow) = (1.0 + 0.008 * (rng.float() - 0.5), 0.001 * rng.float())
  wow_frames = F64(50 + rng.below(500))

  var capture = List<Reading>(), number = rng.below(rate.labels_per_day()), position = 0.0, lost = 0
  capture.reserve(frames)
  for frame in 0..frames {
    // After a pause, half of the takes go back over some of the last one's labels.
    if frame % take_frames == 0 {
      number += if rng.below(2) == 0 { -rng.below(take_frames) } else { rng.below(3000) }
      position += nominal * 100.0 * rng.float()
    }

    number += 1
    position += nominal * (speed + wow * (tau * F64(frame) / wow_frames).sin())
    if lost == 0 and rng.below(1000) == 0 { lost = 1 + rng.below(8) }
    if lost > 0 {
      lost -= 1
      continue
    }

    misread = if rng.below(500) == 0 { u64(1) << rng.below(46) } else { 0 }
    sample = (position.round().to_int() else panic("a reel is short")) + rng.below(7) - 3
    capture.push(Reading { word: rate.from_frame_number(number).word ^ misread, sample })
  }

  capture
}

fn make_reel(index: Int, edit rng: Rng) -> Reel {
  rate = [timecode.fps_29_97_drop, timecode.fps_25, timecode.fps_24][index % 3]
  timebase = Timebase.new(rate, [48_000, 96_000][index % 2])
  capture = record(timebase, edit rng)
  offset = rate.from_frame_number(rng.below(rate.labels_per_day()))
  cues = List.filled_by(searches, _ => {
    rate.from_word(capture[rng.below(capture.size)].word) catch _ { offset }
  })

  samples = List.filled_by(searches, _ => rng.below(capture[capture.size - 1].sample))
  Reel { timebase, capture, offset, cues, samples }
}

fn convert_labels(timebase: Timebase, capture: [Reading], offset: Label) -> Int {
  rate = timebase.rate
  origin = rate.midnight()
  var total = 0
  for reading in capture {
    label = rate.from_word(reading.word) catch _ { continue }
    moved = rate.add(label, offset)
    total +%= Int.wrap(moved.word +% rate.subtract(moved, offset).word)
    total +%= Int.wrap(rate.next(label).word +% rate.previous(label).word)
    sample = timebase.sample_of(label, origin)
    total +%= sample +% Int.wrap(timebase.label_at(sample, origin).word)
  }

  total
}

fn checksum(place: Place) -> Int {
  marks = Int(place.is_estimated) + 2 * Int(place.is_unconfirmed)
  Int.wrap(place.label.word) +% place.run +% place.start +% place.end +% marks
}

fn search_by_label(tape: Tape, cues: [Label]) -> Int {
  var total = 0
  for cue in cues {
    for place in tape.places_of(cue) { total +%= checksum(place) }
  }

  total
}

fn search_by_sample(tape: Tape, samples: [Int]) -> Int {
  var total = 0
  for sample in samples {
    if tape.place_at(sample) is some(place) { total +%= checksum(place) }
  }

  total
}

fn main() {
  reels = Env.args().first()?.to_int() else 1000
  var rng = random.new(1), tapes = List<Tape>(), readings = 0
  var dividing = Job { name: "Tape.new" }, converting = Job { name: "labels" }
  var by_label = Job { name: "places_of" }, by_sample = Job { name: "place_at" }
  for index in 0..reels {
    reel = make_reel(index, edit rng)
    readings += reel.capture.size
    dividing.run(() => {
      tapes.push(Tape.new(reel.timebase, reel.capture, max_dropout) catch _ {
        panic("the capture is in order")
      })

      tapes[index].runs.size + tapes[index].rejected.size
    })

    by_label.run(() => search_by_label(tapes[index], reel.cues))
    by_sample.run(() => search_by_sample(tapes[index], reel.samples))
    converting.run(() => convert_labels(reel.timebase, reel.capture, reel.offset))
  }

  runs = tapes.sum(tape => tape.runs.size)
  Console.print("{readings.with_commas()} readings in {runs.with_commas()} runs")
  var time = 0s
  for job in [dividing, by_label, by_sample, converting] {
    Console.print("{job.name.pad_end(10)}{"{job.time.ms()}".pad_start(6)} ms  (total {job.total})")
    time += job.time
  }

  Console.print("{"in all".pad_end(10)}{"{time.ms()}".pad_start(6)} ms")
}
