// A plain tape to compare the package's with. It keeps a whole Place for each frame, and goes
// through the capture one reading at a time.

import timecode { Label, Place, Reading, Run, Timebase }

pub data PlainTape { places: List<Place> = [], rejected: List<Size> = [] }

pub fn PlainTape.new(timebase: Timebase, capture: [Reading], max_dropout: Size) -> PlainTape {
  var tape = PlainTape {}
  for at, reading in capture {
    label = timebase.rate.from_word(reading.word) catch _ {
      tape.rejected.push(at)
      continue
    }

    tape.add_reading(timebase, label, reading.sample, max_dropout)
  }

  tape
}

fn PlainTape.add_reading(
  edit self,
  timebase: Timebase,
  label: Label,
  start: Int,
  max_dropout: Size,
) {
  end = start + (timebase.start_of_frame(1) else panic("a frame's samples fit in an Int"))
  if @places.is_empty() { return @places.push(Place { label, run: 0, start, end }) }

  last = copy @places[@places.size - 1]
  steps = timebase.rate.frames_between(last.label, label)
  samples = i128(timebase.sample_rate) * timebase.rate.seconds
  error = i128(start - last.start) * timebase.rate.frames - steps * samples
  if not 1 <= steps <= max_dropout + 1 or 2 * error.abs() >= samples {
    @places[@places.size - 1].end = min(last.end, start)
    return @places.push(Place { label, run: last.run + 1, start, end })
  }

  for step in 1..=steps {
    offset = (start - last.start).mul_div(step, steps, :half_up) else panic("a part fits in an Int")
    @places[@places.size - 1].end = last.start + offset
    @places.push(Place {
      label: if step < steps { timebase.rate.step(last.label, step) } else { label },
      run: last.run,
      start: last.start + offset,
      end,
      is_estimated: step < steps,
    })
  }
}

pub fn PlainTape.runs(self) -> List<Run> {
  @places.chunks_by(place => place.run).map(own => {
    (first, last) = (own[0], own[own.size - 1])
    Run {
      first: first.label,
      last: last.label,
      frames: own.size,
      start: first.start,
      end: last.end,
    }
  })
}

// The places of each label that occurs, by its digits.
pub fn PlainTape.by_time(self) -> Map<u64, List<Place>> {
  @places.group_by(place => place.label.word & 0xff_ff_ff_ffff)
}

pub fn PlainTape.place_at(self, sample: Int) -> Place? {
  place = try @places.get(@places.partition_point(each => each.end <= sample))
  if place.start <= sample { place } else { none }
}
