// Compares a Tape with a *clock tape*, on short captures that are damaged in every way.
//
// This is one of two plain models of a tape. It ticks the plain clock and measures in floats, so it
// shares no arithmetic with the package, but it only suits one small rate. The other, `PlainTape`
// in plain_tape.tests, trusts the package's arithmetic so that it can take any rate and long reels.

import timecode { Place, Reading, Tape, Timebase }
import ./plain { PlainRate, Time, time_of }

type Few = Int where 0 <= it <= 9
type Event = play(Few) | drop_out(Few) | garble | misread(i8) | jump(i8) | rewind(Few) | slip(i8)

// A frame is 12.5 samples, so positions have to be rounded.
const per_second = 4
const sample_rate = 50

data ClockPlace {
  time: Time,
  run: Int,
  start: Int,
  end: Int = 0,
  is_estimated: Bool = false,
  is_unconfirmed: Bool = false,
}

// Plays a tape from a frame number. Each reading is a sample, and a time unless it was garbled.
fn play(plain: PlainRate, first: Int, events: [Event]) -> List<(Int, Time?)> {
  var readings = List<(Int, Time?)>(), number = first, elapsed = 0, slip = 0
  for event in events {
    match event {
      :jump(frames) => number += frames
      :rewind(frames) => number -= frames
      :slip(samples) => slip += samples
      :drop_out(frames) => (number, elapsed) = (number + frames, elapsed + frames)
      :play(_) | :garble | :misread(_) => {}
    }

    for _ in 0..(if event is :play(frames) { frames } else { 1 }) {
      var sample = elapsed * sample_rate / per_second + slip
      if readings.last() is some(last) { sample = max(sample, last.0 + 1) }
      error = if event is :misread(frames) { frames } else { 0 }
      readings.push((sample, if event is :garble { none } else { plain.time_at(number + error) }))
      (number, elapsed) = (number + 1, elapsed + 1)
    }
  }

  readings
}

// The frames that were missed between a place and a reading, or none if the run breaks there.
fn missed(
  plain: PlainRate,
  last: ClockPlace,
  time: Time,
  sample: Int,
  most: Int,
) -> List<ClockPlace>? {
  frames = F64((sample - last.start) * per_second) / F64(sample_rate)
  apart = try frames.round().to_int(1, most + 1)
  var places = List<ClockPlace>(), clock = plain.tick(last.time)
  for ahead in 1..apart {
    offset = try (F64((sample - last.start) * ahead) / F64(apart)).round().to_int()
    places.push(ClockPlace { ..last, time: clock, start: last.start + offset, is_estimated: true })
    clock = plain.tick(clock)
  }

  if clock == time { places } else { none }
}

// Whether the first of some later readings that isn't garbled continues a place's run.
fn is_continued(plain: PlainRate, place: ClockPlace, later: [(Int, Time?)], most: Int) -> Bool {
  for (sample, reading) in later {
    if reading is some(time) { return missed(plain, place, time, sample, most) is not none }
  }

  false
}

// Returns the places, and the positions of the overruled readings.
fn clock_tape(
  plain: PlainRate,
  readings: [(Int, Time?)],
  max_dropout: Int,
) -> (List<ClockPlace>, List<Size>) {
  var places = List<ClockPlace>(), overruled = List<Size>(), run = 0
  for at, (start, reading) in readings {
    time = reading else continue
    if places.last() is some(last) {
      if missed(plain, last, time, start, max_dropout) is some(between) {
        places.extend(between)
      } else if max_dropout > 0
          and is_continued(plain, last, readings[at + 1..], max_dropout)
          and not is_continued(
            plain,
            ClockPlace { time, run, start },
            readings[at + 1..],
            max_dropout,
          ) {
        overruled.push(at)
        continue
      } else {
        run += 1
      }
    }

    places.push(ClockPlace { time, run, start })
  }

  for i in 0..places.size {
    var end = places[i].start + 13
    if places.get(i + 1) is some(next) and (next.run == places[i].run or next.start < end) {
      end = next.start
    }

    places[i].end = end
    places[i].is_unconfirmed = places.count(other => other.run == places[i].run) == 1
  }

  (places, overruled)
}

fn as_clock_place(place: Place) -> ClockPlace {
  Place { label, run, start, end, is_estimated, is_unconfirmed } = place
  ClockPlace { time: time_of(label), run, start, end, is_estimated, is_unconfirmed }
}

test "a tape answers as a clock tape does" (minute: Few, events: List<Event>, max_dropout: Few) {
  plain = PlainRate.of(per_second, 2, each_minute => each_minute % 2 == 0)
  rate = plain.build()
  first = plain.labels_before(minute) - 5
  readings = play(plain, first, events)
  capture = readings.map(((sample, reading)) => {
    time = reading else return Reading { word: 0xbad, sample }
    Reading { word: rate.label(time.hours, time.minutes, time.seconds, time.frames).word, sample }
  })

  tape = Tape.new(Timebase.new(rate, sample_rate), capture, max_dropout)
  (places, overruled) = clock_tape(plain, readings, max_dropout)
  expect tape.overruled == overruled
  expect tape.rejected.size == events.count(event => event is :garble)
  expect tape.runs.sum(run => run.frames) == places.size
  for index, run in tape.runs {
    own = places.filter(place => place.run == index)
    expect (time_of(run.first), run.start, run.frames) == (own[0].time, own[0].start, own.size)
    expect (time_of(run.last), run.end) == (own[own.size - 1].time, own[own.size - 1].end)
  }

  for number in first - 150..first + 150 {
    time = plain.time_at(number)
    found = tape.places_of(rate.from_frame_number(number))
    expect found.map(as_clock_place) == places.filter(place => place.time == time)
  }

  for place in places {
    for sample in [place.start - 1, place.start, place.end - 1, place.end] {
      expected = places.first_where(other => other.start <= sample < other.end)
      expect tape.place_at(sample).map(as_clock_place) == expected
    }
  }
}
