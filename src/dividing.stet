// Goes through a capture once, and turns it into runs and pieces.

part of tape

// A frame whose end isn't known yet.
type Frame { label: Label, start: Sample, is_estimated: Bool = false }

// A piece costs about as much as ten loose frames. So once this many have been cut short in a row,
// the next is loose.
const max_misfits = 4

type Divider {
  max_dropout: Size,
  steady: Steady,
  runs: List<Run> = [],
  rejected: List<Size> = [],
  pieces: List<Piece> = [],
  ends: List<Int> = [],
  steps: List<u8> = [],
  loose_frames: List<LooseFrame> = [],
  misfits: Size = 0,
}

fn Divider.divide(edit self, timebase: Timebase, capture: [Reading]) fails InvalidCapture {
  // This leaves room for a few estimated frames, and for the padding.
  @steps.reserve_exact(capture.size + capture.size / 32 + 32)
  var latest: Frame? = none, at = 0
  while at < capture.size {
    start = Sample.of(capture[at].sample) else fail :out_of_range(at)
    if at > 0 and start <= capture[at - 1].sample { fail :out_of_order(at) }
    label = timebase.rate.from_word(capture[at].word) catch _ {
      @rejected.push(at)
      at += 1
      continue
    }

    frame = Frame { label, start }
    if latest is some(last) { @follow(timebase, last, frame) } else { @begin_run(frame) }
    at += @add_steady(timebase.rate, label, capture[at..])
    latest = Frame { label: Label.of_checked(capture[at].word), start: capture[at].sample }
    at += 1
  }

  if latest is some(last) { @end_run(timebase, last, Int.max_value()) }
}

// Adds the steady frames at the start of `readings` to the latest piece, and returns how many. The
// first reading is `first`, which hasn't been added yet.
inline fn Divider.add_steady(edit self, rate: Rate, first: Label, readings: [Reading]) -> Size {
  edit piece = @pieces.last() else return 0
  if piece.is_loose or piece.flags != first.flags() { return 0 }
  if not piece.is_followed_by(@runs.size - 1, key_of(rate.dial, first)) { return 0 }

  count = @steady.push_steps(piece, readings, edit @steps)
  piece.frames += u16(count)
  @ends[@ends.size - 1] = readings[count].sample
  @runs[piece.run].frames += count
  count
}

// Adds the last frame that was read, now that the next reading shows where it ends.
fn Divider.follow(edit self, timebase: Timebase, last: Frame, next: Frame) {
  if distance(timebase, last, next) is some(frames) and frames - 1 <= @max_dropout {
    var frame = last
    for step in 1..frames {
      estimated = estimate(timebase.rate, last, next, step, frames)
      @add(timebase.rate, frame, estimated.start)
      frame = estimated
    }

    @add(timebase.rate, frame, next.start)
  } else {
    @end_run(timebase, last, next.start)
    @begin_run(next)
  }
}

// How many frames apart two frames are, if their labels and their samples agree on it.
inline fn distance(timebase: Timebase, from: Frame, to: Frame) -> Int? {
  steps = timebase.rate.frames_between(from.label, to.label)
  if steps > 0 and timebase.is_about(to.start - from.start, steps) { steps } else { none }
}

// The frame that is `step` out of `steps` of the way across a dropout.
fn estimate(rate: Rate, from: Frame, to: Frame, step: Int, steps: Int) -> Frame {
  require 0 < step < steps

  offset =
    (to.start - from.start).mul_div(step, steps, :half_up) else panic("a part fits in an Int")
  Frame { label: rate.step(from.label, step), start: from.start + offset, is_estimated: true }
}

fn Divider.begin_run(edit self, first: Frame) {
  Frame { label, start, .. } = first
  @runs.push(Run { first: label, last: label, frames: 0, start, end: start })
}

// Nothing marks the end of a run's last frame, so it lasts a nominal frame, or until the next run.
fn Divider.end_run(edit self, timebase: Timebase, last: Frame, next_start: Int) {
  end = min(last.start + timebase.frame_length(), next_start)
  @add(timebase.rate, last, end)
  edit run = @runs[@runs.size - 1]
  (run.last, run.end) = (last.label, end)
}

// Adds a frame to the latest run.
fn Divider.add(edit self, rate: Rate, frame: Frame, end: Int) {
  (key, flags, length) = (key_of(rate.dial, frame.label), frame.label.flags(), end - frame.start)
  if not (@pieces.last() is some(open) and open.is_followed_by(@runs.size - 1, key)) {
    @misfits = 0
    @begin_piece(frame, key, length)
  } else if not @pieces[@pieces.size - 1].can_hold(flags, length) {
    @misfits += 1
    @begin_piece(frame, key, length)
  }

  edit piece = @pieces[@pieces.size - 1]
  if piece.is_loose {
    @loose_frames.push(LooseFrame { end, flags, is_estimated: frame.is_estimated })
  } else {
    @steps.push(steps.encode(length - piece.base, frame.is_estimated))
  }

  piece.frames += 1
  @ends[@ends.size - 1] = end
  @runs[piece.run].frames += 1
}

// The first frame's step is put in the middle of its range, so the others can differ either way.
// But the range starts no lower than a run allows, which saves a test on each steady frame.
fn Divider.begin_piece(edit self, first: Frame, key: Key, length: Int) {
  base = i32.of(max(length - steps.max_step / 2, min(length, @steady.shortest)))
  is_loose = @misfits >= max_misfits or base is none
  @ends.push(first.start)
  @pieces.push(Piece {
    key,
    frames: 0,
    run: @runs.size - 1,
    start: first.start,
    from: if is_loose { @loose_frames.size } else { @steps.size },
    is_loose,
    flags: first.label.flags(),
    base: base else 0,
  })
}

inline fn Piece.is_followed_by(self, run: Int, key: Key) -> Bool {
  @run == run and Int(@key) + @frames == key and @frames < steps.max_summed
}

inline fn Piece.can_hold(self, flags: u8, length: Int) -> Bool {
  @is_loose or (flags == @flags and 0 <= length - @base <= steps.max_step)
}
