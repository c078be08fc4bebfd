// Divides a captured stream of labels into continuous runs, and maps them onto samples.
//
// A tape is never quite at its nominal speed, so each frame keeps the sample at which it was read.

// This file has the public types and `Tape.new`. The module's parts have the rest:
// - mapping says what a capture's tape has to be, and tape_specs says what holds of every tape.
// - dividing goes through a capture, and packing and steady store the frames that it finds.
// - pieces says how they're stored, and searching finds them again.
part dividing, mapping, packing, pieces, searching, steady, tape_specs
part proofs/dividing, proofs/mapping, proofs/packing, proofs/searching

import ./dial { Dial }
import ./digits { Digits }
import ./end_index { EndIndex }
import ./label { Flags, Label }
import ./label_keys { Key, is_later_in_tens, key_for, key_of, low_mask, position_of, time_of }
import ./lists { fitted }
import ./numbering { Numbering }
import ./rate { Rate }
import ./span_index { Span, SpanIndex }
import ./steps { Steps }
import ./timebase { Timebase }

// Samples within this of zero can be subtracted, and have a frame added, with no overflow.
internal const max_sample = 1 << 61

type Sample = Int where -max_sample <= it <= max_sample

// A word from a timecode reader, laid out as a Label's, and the sample at which its frame starts.
pub data Reading { word: u64, sample: Int }

// A stretch of tape whose labels follow one another. Its samples are `start..end`.
pub data Run { first: Label, last: Label, frames: Size, start: Int, end: Int }

// One frame of a tape. Its samples are `start..end`, and `run` is an index into the tape's runs.
// It's estimated if it lies in a dropout, and so was never read. It's unconfirmed if it's the only
// frame of its run, so that no other reading backs it up, and it may be a misread.
pub data Place {
  label: Label,
  run: Size,
  start: Int,
  end: Int,
  is_estimated: Bool = false,
  is_unconfirmed: Bool = false,
}

pub type Tape {
  // These are in the order that they were played.
  pub readonly runs: List<Run>,

  // The positions in the capture of the readings that weren't labels at this rate.
  pub readonly rejected: List<Size>,

  // The positions in the capture of the labels that were left out as lone misreads, in order.
  pub readonly overruled: List<Size>,

  dial: Dial,

  // These are in the order that they were played.
  pieces: List<Piece>,
  steps: Steps,
  loose_frames: List<LooseFrame>,

  // These find the pieces that have a label or a sample, so a search needn't visit every run.
  by_key: SpanIndex,
  by_end: EndIndex,

  // The place of every frame, in the order that they were played. It's what the pieces stand for.
  pub readonly places: ProofOnly<List<Place>>,
  internal readonly rule: ProofOnly<Numbering>,
}
  claim are_in_order(@rule, @places), @dial.per_second == @rule.per_second
  claim lists_runs(@runs, @places), frames_before(@runs, @runs.size) == @places.size
  claim every place in @places { place.is_marked_by(@runs) }
  claim @layout().is_cut_into(@pieces), has_totals(@pieces, @steps.bytes, @pieces.size)
  claim lists_spans(@by_key.spans, @pieces), lists_ends(@by_end.rising, @pieces, @places)
  claim @by_end.origin == (@places.first()?.start else 0)

// Each case has the position of the reading in the capture.
pub type InvalidCapture = out_of_order(Size) | out_of_range(Size)

pub InvalidCapture is Shown {
  fn text(self) -> Text {
    match self {
      :out_of_order(at) => "reading {at} isn't at a later sample than the one before it"
      :out_of_range(at) => "reading {at} is more than 2^61 samples from zero"
    }
  }
}

// Maps a capture, whose samples have to increase. A reading continues a run if it has the next
// label, and comes one frame later, to within half a frame. Flags make no difference.
//
// A run also carries on over a dropout of up to `max_dropout` unread frames, if the labels and the
// samples agree on how long it was. Those frames are spread evenly across it.
//
// If dropouts are allowed, a lone misread counts as one. That's a reading that doesn't continue the
// run before it, when the next reading does, and doesn't continue it. It's listed in `overruled`.
pub fn Tape.new(timebase: Timebase, capture: [Reading], max_dropout: Size = 0) -> Tape
    fails InvalidCapture {
  claim succeeds == samples_increase(capture, capture.size)
  claim if fails problem { problem.is_first_in(capture) }
  claim if succeeds { Mapping { timebase, capture, max_dropout }.gives(result) }
  claim terminates

  var divider = Divider {
    max_dropout,
    packer: Packer.new(timebase, capture.size),
    mapping: proof_only(Mapping { timebase, capture, max_dropout }),
  }

  divider.divide(timebase, capture)
  Divider { packer, runs, rejected, overruled, .. } = take divider
  Tape.of_parts(packer, runs, rejected, overruled)
}
