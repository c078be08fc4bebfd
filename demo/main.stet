// Maps a session reel. The engineer wound the timecode back for a second take, so some labels occur
// twice. The tape also plays a little slow, has lost a few frames to shedding oxide, and ends with
// a misread.

import timecode { Label, Place, Reading, Tape, Timebase }

const rate: timecode.Rate = timecode.fps_29_97_drop

// Stands in for a timecode reader. At the nominal speed, a frame would be 1601.6 samples.
fn read_take(first: Label, frames: Size, start: Int) -> List<Reading> {
  List.filled_by(frames, i => Reading { word: rate.step(first, i).word, sample: start + 1603 * i })
}

fn note_on(place: Place) -> Str {
  if place.is_estimated { return " (estimated)" }
  if place.is_unconfirmed { " (unconfirmed)" } else { "" }
}

fn print_places(tape: Tape, label: Label) {
  places = tape.places_of(label)
  if places.is_empty() { Console.print("{label} isn't on this reel") }
  for place in places {
    Console.print("{label} is in run {place.run}, at sample {place.start}{note_on(place)}")
  }
}

fn main() {
  var capture = read_take(rate.parse("00:59:30;00"), frames: 6000, start: 96_000)
  capture.append(read_take(rate.parse("01:02:00;02"), frames: 5400, start: 10_000_000))
  capture.append(read_take(rate.parse("01:02:30;00"), frames: 1, start: 18_656_200))
  capture.remove_range(899, 903)

  tape = Tape.new(Timebase.new(rate, 48_000), capture, max_dropout: 10)
  for index, run in tape.runs {
    length = rate.subtract(rate.next(run.last), run.first)
    Console.print("run {index}: {run.first} to {run.last}, {length} long, from sample {run.start}")
  }

  for cue in ["01:00:00;00", "01:02:30;00", "02:00:00;00"] { print_places(tape, rate.parse(cue)) }
}
