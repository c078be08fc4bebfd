// Divides a captured stream of labels into continuous runs, and maps them onto samples.
//
// A tape is never quite at its nominal speed, so each frame keeps the sample at which it was read.
// That usually takes one byte, since a frame is about as long as its neighbors.

part dividing, packing, steady

import ./dial { Dial }
import ./digits { Digits }
import ./end_index { EndIndex }
import ./label { Label }
import ./lists { fitted }
import ./rate { Rate }
import ./span_index { Span, SpanIndex, position_bits }
import ./steps { Steps }
import ./timebase { Timebase }

// Samples within this of zero can be subtracted, and have a frame added, with no overflow.
const max_sample = 1 << 61

type Sample = Int where -max_sample <= it <= max_sample

// A word from a timecode reader, laid out as a Label's, and the sample at which its frame starts.
pub data Reading { word: u64, sample: Int }

// A stretch of tape whose labels follow one another. Its samples are `start..end`.
pub data Run { first: Label, last: Label, frames: Size, start: Int, end: Int }

// One frame of a tape. Its samples are `start..end`, and `run` is an index into the tape's runs.
// It's estimated if it lies in a dropout, and so was never read.
pub data Place { label: Label, run: Size, start: Int, end: Int, is_estimated: Bool = false }

// A label's digits down to the tens of seconds, and then its frame within those ten seconds. Labels
// are only skipped as a minute starts, so within ten seconds, a run's keys count up by one.
type Key = u32

// Ten seconds' keys are one group of the index, and those of the next ten never follow on.
claim 10 * digits.max_radix < 1 << position_bits

// A part of a run whose keys count up from `key`. A frame's length is `base` plus its step, and all
// have the same flags. Frames that vary too much for that are kept in a *loose* piece.
type Piece {
  run: Size,
  start: Int,
  from: Size,  // This is where its frames begin, among the tape's steps or its loose frames.
  key: Key,
  base: i32,
  frames: u16,
  total_before: u16 = 0,  // This is the tape's total of steps at `from`.
  flags: u8,
  is_loose: Bool,
}

type LooseFrame { end: Int, flags: u8, is_estimated: Bool }

pub type Tape {
  // These are in the order that they were played.
  pub readonly runs: List<Run>,

  // The positions in the capture of the readings that weren't labels at this rate.
  pub readonly rejected: List<Size>,

  dial: Dial,

  // These are in the order that they were played.
  pieces: List<Piece>,
  steps: Steps,
  loose_frames: List<LooseFrame>,

  // These find the pieces that have a label or a sample, so a search needn't visit every run.
  by_key: SpanIndex,
  by_end: EndIndex,
}

// Each case has the position of the reading in the capture.
pub type InvalidCapture = out_of_order(Size) | out_of_range(Size)

pub InvalidCapture is Shown {
  fn text(self) -> Text {
    match self {
      :out_of_order(at) => "reading {at} isn't at a later sample than the one before it"
      :out_of_range(at) => "reading {at} is more than 2^61 samples from zero"
    }
  }
}

// Maps a capture, whose samples have to increase. A reading continues a run if it has the next
// label, and comes one frame later, to within half a frame. Flags make no difference.
//
// A run also carries on over a dropout of up to `max_dropout` unread frames, if the labels and the
// samples agree on how long it was. Those frames are spread evenly across it.
pub fn Tape.new(timebase: Timebase, capture: [Reading], max_dropout: Size = 0) -> Tape
    fails InvalidCapture {
  var divider = Divider { max_dropout, packer: Packer.new(timebase, capture.size) }
  divider.divide(timebase, capture)

  all_steps = Steps.new(take divider.packer.steps)
  var pieces = fitted(take divider.packer.pieces)
  for edit piece in pieces {
    if not piece.is_loose { piece.total_before = all_steps.total_before(piece.from) }
  }

  Tape {
    runs: fitted(take divider.runs),
    rejected: fitted(take divider.rejected),
    dial: timebase.rate.dial,
    by_key: SpanIndex.new(pieces.map(piece => Span { first: piece.key, size: piece.frames })),
    by_end: EndIndex.new(pieces.first()?.start else 0, take divider.packer.ends),
    pieces,
    steps: all_steps,
    loose_frames: fitted(take divider.packer.loose_frames),
  }
}

// Every place where a label occurs, whatever its flags, in the order that they were played.
pub fn Tape.places_of(self, label: Label) -> List<Place> {
  if label.frames() >= @dial.per_second { return [] }

  // Making room first is faster than letting the first push do it.
  var places = List<Place>()
  places.reserve_exact(4)
  var search = @by_key.search(key_of(@dial, label))
  while @by_key.next(edit search) is some((index, frame)) {
    places.push(@place(index, frame, label.time()))
  }

  places
}

// The frame that a sample belongs to, or none if it's outside every run.
pub fn Tape.place_at(self, sample: Int) -> Place? {
  (index, end) = try @by_end.find(sample)
  piece = @pieces[index]
  start = piece.start
  if sample < start { return none }
  if piece.is_loose {
    frames = @loose_frames[piece.from..piece.from + piece.frames]
    frame = frames.partition_point(each => each.end <= sample)
    return @place(index, frame, time_of(@dial, piece.key, frame))
  }

  // Guess as if the piece's frames were all one length, and then walk to the right one.
  var frame = (sample - start) * piece.frames / (end - start)
  var begins = start + @offset_of(piece, frame), ends = begins + @length_of(piece, frame)
  while sample < begins {
    frame -= 1
    (begins, ends) = (begins - @length_of(piece, frame), begins)
  }

  while sample >= ends {
    frame += 1
    (begins, ends) = (ends, ends + @length_of(piece, frame))
  }

  Place {
    label: Label.of_parts(time_of(@dial, piece.key, frame), piece.flags),
    run: piece.run,
    start: begins,
    end: ends,
    is_estimated: @steps.is_estimated(piece.from + frame),
  }
}

// The place of a piece's frame, given the time on its label.
inline fn Tape.place(self, index: Size, frame: Int, time: Digits) -> Place {
  piece = @pieces[index]
  if piece.is_loose {
    LooseFrame { end, flags, is_estimated } = @loose_frames[piece.from + frame]
    start = if frame == 0 { piece.start } else { @loose_frames[piece.from + frame - 1].end }
    return Place { label: Label.of_parts(time, flags), run: piece.run, start, end, is_estimated }
  }

  start = piece.start + @offset_of(piece, frame)
  Place {
    label: Label.of_parts(time, piece.flags),
    run: piece.run,
    start,
    end: start + @length_of(piece, frame),
    is_estimated: @steps.is_estimated(piece.from + frame),
  }
}

// How many samples come before a frame, in a piece that isn't loose.
inline fn Tape.offset_of(self, piece: Piece, frame: Int) -> Int {
  frame * piece.base + (@steps.total_before(piece.from + frame) -% piece.total_before)
}

inline fn Tape.length_of(self, piece: Piece, frame: Int) -> Int {
  piece.base + @steps.step(piece.from + frame)
}

// The label's frames have to be fewer than a second's.
inline fn key_of(dial: Dial, label: Label) -> Key {
  (digits.tens_digits(label.word) << position_bits) | u32(dial.count_in_tens(label.word))
}

// The time of the label that is some frames after a key, in the same ten seconds.
inline fn time_of(dial: Dial, key: Key, frames: Int) -> Digits {
  digits.from_tens_digits(key >> position_bits) | dial.time_at(u64(position_of(key) + frames))
}

inline fn position_of(key: Key) -> Int { key % (1 << position_bits) }
