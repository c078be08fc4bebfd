// Divides a captured stream of labels into continuous runs, and maps them onto samples.
//
// A tape is never quite at its nominal speed, so each frame keeps the sample at which it was read.

import ./digits { Digits }
import ./label { Label }
import ./rate { Rate }
import ./timebase { Timebase }

// Samples within this of zero can be subtracted, and have a frame added, with no overflow.
const max_sample = 1 << 61

type Sample = Int where -max_sample <= it <= max_sample

// A word from a timecode reader, laid out as a Label's, and the sample at which its frame starts.
pub data Reading { word: u64, sample: Int }

// A stretch of tape whose labels follow one another. Its samples are `start..end`.
pub data Run { first: Label, last: Label, frames: Size, start: Int, end: Int }

// One frame of a tape. Its samples are `start..end`, and `run` is an index into the tape's runs.
// It's estimated if it lies in a dropout, and so was never read.
pub data Place { label: Label, run: Size, start: Int, end: Int, is_estimated: Bool = false }

type Frame { label: Label, start: Sample, is_estimated: Bool = false }

// The part of a run whose labels are all in one second. It's the tape's frames `from..to`,
// and its label with n frames is at `base + n`. Keeping that here saves a search a cache miss.
type Piece { run: Size, from: Size, to: Size, base: Int }

pub type Tape {
  // These are in the order that they were played.
  pub readonly runs: List<Run> = [],

  // The positions in the capture of the readings that weren't labels at this rate.
  pub readonly rejected: List<Size> = [],

  // The frames of all the runs, end to end, and where each run begins among them.
  frames: List<Frame> = [],
  first_frames: List<Size> = [],

  // Each second's pieces, in the order that they were played, so a search needn't visit every run.
  pieces: Map<Digits, List<Piece>> = Map(),
}

// Each case has the position of the reading in the capture.
pub type InvalidCapture = out_of_order(Size) | out_of_range(Size)

pub InvalidCapture is Shown {
  fn text(self) -> Text {
    match self {
      :out_of_order(at) => "reading {at} isn't at a later sample than the one before it"
      :out_of_range(at) => "reading {at} is more than 2^61 samples from zero"
    }
  }
}

// Maps a capture, whose samples have to increase. A reading continues a run if it has the next
// label, and comes one frame later, to within half a frame. Flags make no difference.
//
// A run also carries on over a dropout of up to `max_dropout` unread frames, if the labels and the
// samples agree on how long it was. Those frames are spread evenly across it.
pub fn Tape.new(timebase: Timebase, capture: [Reading], max_dropout: Size = 0) -> Tape
    fails InvalidCapture {
  var tape = Tape {}
  tape.frames.reserve(capture.size)
  for at, reading in capture {
    start = Sample.of(reading.sample) else fail :out_of_range(at)
    if at > 0 and start <= capture[at - 1].sample { fail :out_of_order(at) }
    label = timebase.rate.from_word(reading.word) catch _ {
      tape.rejected.push(at)
      continue
    }

    tape.append(timebase, Frame { label, start }, max_dropout)
  }

  tape.runs = List.filled_by(tape.first_frames.size, run => tape.describe_run(timebase, run))
  for run in 0..tape.runs.size { tape.index_run(timebase.rate.labels_per_second, run) }
  tape
}

// Every place where a label occurs, whatever its flags, in the order that they were played.
pub fn Tape.places_of(self, label: Label) -> List<Place> {
  pieces = @pieces.get(digits.whole_seconds(label.time())) else return []
  pieces.filter_map(piece => {
    frame = piece.base + label.frames()
    if piece.from <= frame < piece.to { @place(piece.run, frame) } else { none }
  })
}

// The frame that a sample belongs to, or none if it's outside every run.
pub fn Tape.place_at(self, sample: Int) -> Place? {
  run = @runs.partition_point(each => each.end <= sample)
  if run == @runs.size or sample < @runs[run].start { return none }
  first = @first_frames[run]
  begun = @frames[first..first + @runs[run].frames].partition_point(frame => frame.start <= sample)
  @place(run, first + begun - 1)
}

inline fn Tape.append(edit self, timebase: Timebase, frame: Frame, max_dropout: Size) {
  if @frames.last() is some(last)
      and distance(timebase, last, frame) is some(steps)
      and steps - 1 <= max_dropout {
    for step in 1..steps {
      @frames.push(estimate(timebase.rate, last, frame, step, steps))
    }
  } else {
    @first_frames.push(@frames.size)
  }

  @frames.push(frame)
}

// How many frames apart two frames are, if their labels and their samples agree on it.
inline fn distance(timebase: Timebase, from: Frame, to: Frame) -> Int? {
  is_next = timebase.rate.next(from.label).is_same_time(to.label)
  steps = if is_next { 1 } else { timebase.rate.frames_between(from.label, to.label) }
  if steps > 0 and timebase.is_about(to.start - from.start, steps) { steps } else { none }
}

// The frame that is `step` out of `steps` of the way across a dropout.
fn estimate(rate: Rate, from: Frame, to: Frame, step: Int, steps: Int) -> Frame {
  require 0 < step < steps

  offset =
    (to.start - from.start).mul_div(step, steps, :half_up) else panic("a part fits in an Int")
  Frame { label: rate.step(from.label, step), start: from.start + offset, is_estimated: true }
}

// Nothing marks the end of a run's last frame, so it lasts a nominal frame, or until the next run.
fn Tape.describe_run(self, timebase: Timebase, run: Size) -> Run {
  (from, to) = (@first_frames[run], @first_frames.get(run + 1) else @frames.size)
  (first, last) = (@frames[from], @frames[to - 1])
  nominal_end = last.start + timebase.frame_length()
  end = if @frames.get(to) is some(next) { min(nominal_end, next.start) } else { nominal_end }
  Run { first: first.label, last: last.label, frames: to - from, start: first.start, end }
}

// Labels are only skipped at the start of a second, so a piece's frames count up by one.
fn Tape.index_run(edit self, labels_per_second: Size, run: Size) {
  var from = @first_frames[run]
  end = from + @runs[run].frames
  while from < end {
    label = @frames[from].label
    base = from - label.frames()
    to = min(base + labels_per_second, end)
    second = digits.whole_seconds(label.time())
    @pieces.get_or_insert(second, []).push(Piece { run, from, to, base })
    from = to
  }
}

inline fn Tape.place(self, run: Size, frame: Size) -> Place {
  is_last = frame + 1 == @first_frames[run] + @runs[run].frames
  end = if is_last { @runs[run].end } else { @frames[frame + 1].start }
  Frame { label, start, is_estimated } = @frames[frame]
  Place { label, run, start, end, is_estimated }
}
