// Divides a captured stream of labels into continuous runs, and maps them onto samples.
//
// A tape is never quite at its nominal speed, so each frame keeps the sample at which it was read.

import ./digits { Digits }
import ./label { Label }
import ./timebase { Timebase }

// Samples within this of zero can be subtracted, and have a frame added, with no overflow.
const max_sample = 1 << 61

type Sample = Int where -max_sample <= it <= max_sample

// A word from a timecode reader, laid out as a Label's, and the sample at which its frame starts.
pub data Reading { word: u64, sample: Int }

// A stretch of tape whose labels follow one another. Its samples are `start..end`.
pub data Run { first: Label, last: Label, frames: Size, start: Int, end: Int }

// One frame of a tape. Its samples are `start..end`, and `run` is an index into the tape's runs.
pub data Place { label: Label, run: Size, start: Int, end: Int }

type Frame { label: Label, start: Sample }

// The part of a run whose labels are all in one second. It's the tape's frames `from..to`.
type Piece { run: Size, from: Size, to: Size }

pub type Tape {
  // These are in the order that they were played.
  pub readonly runs: List<Run> = [],

  // The positions in the capture of the readings that weren't labels at this rate.
  pub readonly rejected: List<Size> = [],

  // The frames of all the runs, end to end, and where each run begins among them.
  frames: List<Frame> = [],
  first_frames: List<Size> = [],

  // Each second's pieces, in the order that they were played, so a search needn't visit every run.
  pieces: Map<Digits, List<Piece>> = Map(),
}

// Each case has the position of the reading in the capture.
pub type InvalidCapture = out_of_order(Size) | out_of_range(Size)

pub InvalidCapture is Shown {
  fn text(self) -> Text {
    match self {
      :out_of_order(at) => "reading {at} isn't at a later sample than the one before it"
      :out_of_range(at) => "reading {at} is more than 2^61 samples from zero"
    }
  }
}

// Maps a capture, whose samples have to increase. A reading continues a run if it has the next
// label, and comes one frame later, to within half a frame. Flags make no difference.
pub fn Tape.new(timebase: Timebase, capture: [Reading]) -> Tape fails InvalidCapture {
  var tape = Tape {}
  tape.frames.reserve(capture.size)
  for at, reading in capture {
    start = Sample.of(reading.sample) else fail :out_of_range(at)
    if at > 0 and start <= capture[at - 1].sample { fail :out_of_order(at) }
    label = timebase.rate.from_word(reading.word) catch _ {
      tape.rejected.push(at)
      continue
    }

    tape.append(timebase, Frame { label, start })
  }

  tape.runs = List.filled_by(tape.first_frames.size, run => tape.describe_run(timebase, run))
  for run in 0..tape.runs.size { tape.index_run(timebase.rate.labels_per_second, run) }
  tape
}

// Every place where a label occurs, whatever its flags, in the order that they were played.
pub fn Tape.places_of(self, label: Label) -> List<Place> {
  pieces = @pieces.get(digits.whole_seconds(label.time())) else return []
  pieces.filter_map(piece => {
    frame = piece.from + label.frames() - @frames[piece.from].label.frames()
    if piece.from <= frame < piece.to { @place(piece.run, frame) } else { none }
  })
}

// The frame that a sample belongs to, or none if it's outside every run.
pub fn Tape.place_at(self, sample: Int) -> Place? {
  run = @runs.partition_point(each => each.end <= sample)
  if run == @runs.size or sample < @runs[run].start { return none }
  first = @first_frames[run]
  begun = @frames[first..first + @runs[run].frames].partition_point(frame => frame.start <= sample)
  @place(run, first + begun - 1)
}

inline fn Tape.append(edit self, timebase: Timebase, frame: Frame) {
  is_continuous = @frames.last() is some(last) and follows(timebase, last, frame)
  if not is_continuous { @first_frames.push(@frames.size) }
  @frames.push(frame)
}

inline fn follows(timebase: Timebase, last: Frame, frame: Frame) -> Bool {
  timebase.rate.next(last.label).is_same_time(frame.label)
    and timebase.is_about(frame.start - last.start, frames: 1)
}

// Nothing marks the end of a run's last frame, so it lasts a nominal frame, or until the next run.
fn Tape.describe_run(self, timebase: Timebase, run: Size) -> Run {
  (from, to) = (@first_frames[run], @first_frames.get(run + 1) else @frames.size)
  (first, last) = (@frames[from], @frames[to - 1])
  nominal_end = last.start + timebase.frame_length()
  end = if @frames.get(to) is some(next) { min(nominal_end, next.start) } else { nominal_end }
  Run { first: first.label, last: last.label, frames: to - from, start: first.start, end }
}

// Labels are only skipped at the start of a second, so a piece's frames count up by one.
fn Tape.index_run(edit self, labels_per_second: Size, run: Size) {
  var from = @first_frames[run]
  end = from + @runs[run].frames
  while from < end {
    label = @frames[from].label
    to = min(from + labels_per_second - label.frames(), end)
    @pieces.get_or_insert(digits.whole_seconds(label.time()), []).push(Piece { run, from, to })
    from = to
  }
}

inline fn Tape.place(self, run: Size, frame: Size) -> Place {
  is_last = frame + 1 == @first_frames[run] + @runs[run].frames
  end = if is_last { @runs[run].end } else { @frames[frame + 1].start }
  Place { label: @frames[frame].label, run, start: @frames[frame].start, end }
}
