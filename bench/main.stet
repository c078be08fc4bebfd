// Times each job on a whole day of drop frame labels.

import timecode { Label, Rate, Reading, Tape, Timebase }
import ./timing { time }

fn time_arithmetic(timebase: Timebase, labels: [Label], shuffled: [Label]) {
  rate = timebase.rate
  length = shuffled[1]
  time("next", () => labels.sum(label => rate.next(label).frames()))
  time("previous", () => labels.sum(label => rate.previous(label).frames()))
  time("add", () => shuffled.sum(label => rate.add(label, length).frames()))
  time("subtract", () => shuffled.sum(label => rate.subtract(label, length).frames()))
  time("step", () => shuffled.sum(label => rate.step(label, 1_000_003).frames()))
  time("sample_of", () => shuffled.sum(label => timebase.sample_of(label, labels[0])))

  samples = List.filled_by(labels.size, i => 1601 * i)
  time("label_at", () => samples.sum(sample => timebase.label_at(sample, labels[0]).frames()))
}

fn time_tape(name: Str, timebase: Timebase, labels: [Label], cues: [Label]) {
  capture = List.filled_by(labels.size, i => Reading { word: labels[i].word, sample: 1602 * i })
  var tape = Tape.new(timebase, [])
  time("{name}: Tape.new", () => {
    tape = Tape.new(timebase, capture) catch _ { panic("the capture is in order") }
    tape.runs.size
  })

  time("{name}: places_of", () => cues.sum(label => tape.places_of(label).size))
  time("{name}: place_at", () => capture.count(each => tape.place_at(each.sample) is not none))
}

fn main() {
  rate = timecode.fps_29_97_drop
  timebase = Timebase.new(rate, 48_000)
  labels = List.filled_by(rate.labels_per_day(), i => rate.from_frame_number(i))
  shuffled = List.filled_by(labels.size, i => rate.from_frame_number(i * 1_000_003))

  Console.print("{labels.size.with_commas()} labels")
  time_arithmetic(timebase, labels, shuffled)
  time_tape("one run", timebase, labels, shuffled)
  time_tape("all breaks", timebase, shuffled, shuffled)
}
