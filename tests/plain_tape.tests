// A plain tape to compare the package's with. It keeps a whole Place for each frame, and goes
// through the capture one reading at a time.
//
// This is one of two plain models of a tape. It counts with the package's own Rate and Timebase, so
// reels.tests can use it at any rate and on long reels, which is what it takes to try how a Tape
// packs its frames. The other, in clock_tape.tests, shares no arithmetic with the package.

import timecode { Label, Place, Reading, Run, Timebase }

pub data PlainTape {
  places: List<Place> = [],
  rejected: List<Size> = [],
  overruled: List<Size> = [],
}

// A word that's a label, and its position in the capture.
data ReadLabel { at: Size, label: Label, start: Int }

pub fn PlainTape.new(timebase: Timebase, capture: [Reading], max_dropout: Size) -> PlainTape {
  var tape = PlainTape {}, readings = List<ReadLabel>()
  for at, reading in capture {
    label = timebase.rate.from_word(reading.word) catch _ {
      tape.rejected.push(at)
      continue
    }

    readings.push(ReadLabel { at, label, start: reading.sample })
  }

  var kept: ReadLabel? = none
  for index, reading in readings {
    is_break = kept is some(last) and not continues(timebase, last, reading, max_dropout)
    if max_dropout > 0
        and is_break
        and kept is some(last)
        and readings.get(index + 1) is some(next)
        and not continues(timebase, reading, next, max_dropout)
        and continues(timebase, last, next, max_dropout) {
      tape.overruled.push(reading.at)
    } else {
      tape.add_reading(timebase, reading.label, reading.start, is_break)
      kept = reading
    }
  }

  runs = tape.runs()
  for edit place in tape.places { place.is_unconfirmed = runs[place.run].frames == 1 }

  tape
}

fn continues(timebase: Timebase, from: ReadLabel, to: ReadLabel, max_dropout: Size) -> Bool {
  apart = timebase.rate.frames_between(from.label, to.label)
  samples = i128(timebase.sample_rate) * timebase.rate.seconds
  error = i128(to.start - from.start) * timebase.rate.frames - apart * samples
  1 <= apart <= max_dropout + 1 and 2 * error.abs() < samples
}

fn PlainTape.add_reading(edit self, timebase: Timebase, label: Label, start: Int, is_break: Bool) {
  end = start + (timebase.start_of_frame(1) else panic("a frame's samples fit in an Int"))
  if @places.is_empty() { return @places.push(Place { label, run: 0, start, end }) }

  last = copy @places[@places.size - 1]
  if is_break {
    @places[@places.size - 1].end = min(last.end, start)
    return @places.push(Place { label, run: last.run + 1, start, end })
  }

  apart = timebase.rate.frames_between(last.label, label)
  for ahead in 1..=apart {
    offset =
      (start - last.start).mul_div(ahead, apart, :half_up) else panic("a part fits in an Int")
    @places[@places.size - 1].end = last.start + offset
    @places.push(Place {
      label: if ahead < apart { timebase.rate.step(last.label, ahead) } else { label },
      run: last.run,
      start: last.start + offset,
      end,
      is_estimated: ahead < apart,
    })
  }
}

pub fn PlainTape.runs(self) -> List<Run> {
  @places.chunks_by(place => place.run).map(own => {
    (first, last) = (own[0], own[own.size - 1])
    Run {
      first: first.label,
      last: last.label,
      frames: own.size,
      start: first.start,
      end: last.end,
    }
  })
}

// The places of each label that occurs, by its digits.
pub fn PlainTape.by_time(self) -> Map<u64, List<Place>> {
  @places.group_by(place => place.label.word & 0xff_ff_ff_ffff)
}

pub fn PlainTape.place_at(self, sample: Int) -> Place? {
  place = try @places.get(@places.partition_point(each => each.end <= sample))
  if place.start <= sample { place } else { none }
}
