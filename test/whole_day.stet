// Goes through every label of a day at several rates, and then maps a tape that plays the day
// twice.

import timecode { Label, Rate, Reading, Skip, Tape, Timebase }

data Mismatch { job: Text, frame: Int }

fn verify(holds: Bool, job: Str, frame: Int) {
  if not holds { fail Mismatch { job, frame } }
}

// Lists a day's labels without any of the package's arithmetic.
fn every_label(rate: Rate, skipped: Size, in_minute: fn(Int) -> Bool) -> List<Label> {
  var labels = List<Label>()
  for second in 0..86_400 {
    (hours, minutes, seconds) = (second / 3600, second / 60 % 60, second % 60)
    first = if seconds == 0 and in_minute(minutes) { skipped } else { 0 }
    for frames in first..rate.labels_per_second {
      labels.push(rate.label(hours, minutes, seconds, frames))
    }
  }

  labels
}

fn check_arithmetic(rate: Rate, labels: [Label]) {
  for frame, label in labels {
    next = labels[(frame + 1) % labels.size]
    verify(rate.next(label) == next and rate.previous(next) == label, "ticking", frame)
    verify(rate.frame_number(label) == frame, "counting", frame)

    frames = frame * 1_000_003 % labels.size
    sum = labels[(frame + frames) % labels.size]
    verify(rate.add(label, labels[frames]) == sum, "adding", frame)
    verify(rate.subtract(sum, labels[frames]) == label, "subtracting", frame)
    verify(rate.step(label, frames) == sum and rate.step(sum, -frames) == label, "stepping", frame)
  }
}

fn check_tape(timebase: Timebase, labels: [Label]) {
  capture = List.filled_by(2 * labels.size, frame => Reading {
    word: labels[frame % labels.size].word,
    sample: timebase.start_of_frame(frame) else panic("two days' samples fit in an Int"),
  })

  tape = Tape.new(timebase, capture)
  verify(tape.runs.size == 1, "dividing", 0)
  for frame, label in labels {
    (first, second) = (timebase.sample_of(label, labels[0]), capture[frame + labels.size].sample)
    verify(tape.places_of(label).map(place => place.start) == [first, second], "finding", frame)
    verify(tape.place_at(second)?.label == label, "naming a place", frame)
    verify(timebase.label_at(second, labels[0]) == label, "naming a sample", frame)
  }
}

fn check_day(per_second: Int, speed: (Int, Int), skipped: Size, in_minute: fn(Int) -> Bool) {
  rate = Rate.new(per_second, speed, Skip.new(skipped, in_minute))
  labels = every_label(rate, skipped, in_minute)
  verify(labels.size == rate.labels_per_day(), "counting a day", 0)
  check_arithmetic(rate, labels)
  check_tape(Timebase.new(rate, 44_100), labels)
}

fn main() {
  check_day(24, (24, 1), 0, _ => false)
  check_day(30, (30_000, 1001), 2, minute => minute % 10 != 0)
  check_day(30, (30_000, 1001), 4, minute => minute % 2 == 0 and minute % 20 != 0)
  check_day(7, (22, 3), 6, minute => minute < 30)
}
