// Goes through a capture once, and turns it into runs and the places of their frames.

part of tape

// A frame whose end isn't known yet.
type Frame { label: Label, start: Sample, is_estimated: Bool = false }

// A run that hasn't ended. It has `frames` frames before `last`, which hasn't been added yet.
type OpenRun { first: Frame, last: Frame, frames: Size = 0 }

type Divider { max_dropout: Size, packer: Packer, runs: List<Run> = [], rejected: List<Size> = [] }

fn Divider.divide(edit self, timebase: Timebase, capture: [Reading]) fails InvalidCapture {
  var latest: OpenRun? = none, at = 0
  while at < capture.size {
    start = Sample.of(capture[at].sample) else fail :out_of_range(at)
    if at > 0 and start <= capture[at - 1].sample { fail :out_of_order(at) }
    label = timebase.rate.from_word(capture[at].word) catch _ {
      @rejected.push(at)
      at += 1
      continue
    }

    frame = Frame { label, start }
    run = if latest is some(open) {
      @follow(timebase, open, frame)
    } else {
      OpenRun { first: frame, last: frame }
    }

    count = @packer.add_steady(@runs.size, label, capture[at..])
    at += count
    last = Frame { label: Label.of_checked(capture[at].word), start: capture[at].sample }
    latest = OpenRun { first: run.first, last, frames: run.frames + count }
    at += 1
  }

  if latest is some(open) { @end_run(timebase, open, Int.max_value()) }
}

// Adds the last frame that was read, now that the next reading shows where it ends. Returns the run
// that the next one is in.
fn Divider.follow(edit self, timebase: Timebase, open: OpenRun, next: Frame) -> OpenRun {
  if distance(timebase, open.last, next) is some(frames) and frames - 1 <= @max_dropout {
    var frame = open.last
    for step in 1..frames {
      estimated = estimate(timebase.rate, open.last, next, step, frames)
      @add(frame, estimated.start)
      frame = estimated
    }

    @add(frame, next.start)
    return OpenRun { first: open.first, last: next, frames: open.frames + frames }
  }

  @end_run(timebase, open, next.start)
  OpenRun { first: next, last: next }
}

// How many frames apart two frames are, if their labels and their samples agree on it.
inline fn distance(timebase: Timebase, from: Frame, to: Frame) -> Int? {
  steps = timebase.rate.frames_between(from.label, to.label)
  if steps > 0 and timebase.is_about(to.start - from.start, steps) { steps } else { none }
}

// The frame that is `step` out of `steps` of the way across a dropout.
fn estimate(rate: Rate, from: Frame, to: Frame, step: Int, steps: Int) -> Frame {
  require 0 < step < steps

  offset =
    (to.start - from.start).mul_div(step, steps, :half_up) else panic("a part fits in an Int")
  Frame { label: rate.step(from.label, step), start: from.start + offset, is_estimated: true }
}

// Nothing marks the end of a run's last frame, so it lasts a nominal frame, or until the next run.
fn Divider.end_run(edit self, timebase: Timebase, open: OpenRun, next_start: Int) {
  OpenRun { first, last, frames } = open
  end = min(last.start + timebase.frame_length(), next_start)
  @add(last, end)
  @runs.push(Run {
    first: first.label,
    last: last.label,
    frames: frames + 1,
    start: first.start,
    end,
  })
}

// Adds a frame to the open run.
inline fn Divider.add(edit self, frame: Frame, end: Int) {
  Frame { label, start, is_estimated } = frame
  @packer.add(Place { label, run: @runs.size, start, end, is_estimated })
}
