// Divides a captured stream of labels into continuous runs, and maps them onto samples.
//
// A tape is never quite at its nominal speed, so each frame keeps the sample at which it was read.
// That usually takes one byte, since a frame is about as long as its neighbors.

part dividing, mapping, packing, steady
part proofs/dividing, proofs/mapping, proofs/packing, proofs/searching

import ./dial { Dial }
import ./digits { Digits }
import ./end_index { EndIndex }
import ./label { Flags, Label }
import ./label_keys { Key, is_later_in_tens, key_for, key_of, low_mask, position_of, time_of }
import ./lists { fitted }
import ./numbering { Numbering }
import ./rate { Rate }
import ./span_index { Span, SpanIndex }
import ./steps { Steps }
import ./timebase { Timebase }

// Samples within this of zero can be subtracted, and have a frame added, with no overflow.
internal const max_sample = 1 << 61

type Sample = Int where -max_sample <= it <= max_sample

// A word from a timecode reader, laid out as a Label's, and the sample at which its frame starts.
pub data Reading { word: u64, sample: Int }

// A stretch of tape whose labels follow one another. Its samples are `start..end`.
pub data Run { first: Label, last: Label, frames: Size, start: Int, end: Int }

// One frame of a tape. Its samples are `start..end`, and `run` is an index into the tape's runs.
// It's estimated if it lies in a dropout, and so was never read. It's unconfirmed if it's the only
// frame of its run, so that no other reading backs it up, and it may be a misread.
pub data Place {
  label: Label,
  run: Size,
  start: Int,
  end: Int,
  is_estimated: Bool = false,
  is_unconfirmed: Bool = false,
}

// A part of a run whose keys count up from `key`. A frame's length is `base` plus its step, and all
// have the same flags. Frames that vary too much for that are kept in a *loose* piece.
type Piece {
  run: Size,
  start: Int,
  from: Size,  // This is where its frames begin, among the tape's steps or its loose frames.
  key: Key,
  base: i32,
  frames: u16,
  total_before: u16 = 0,  // This is the tape's total of steps at `from`.
  flags: Flags,
  is_loose: Bool,
  is_unconfirmed: Bool,   // This is kept here so that a search needn't read the run.
  first: ProofOnly<Int>,  // This is where its frames begin, among the tape's places.
}

type LooseFrame { end: Int, flags: Flags, is_estimated: Bool }

pub type Tape {
  // These are in the order that they were played.
  pub readonly runs: List<Run>,

  // The positions in the capture of the readings that weren't labels at this rate.
  pub readonly rejected: List<Size>,

  // The positions in the capture of the labels that were left out as lone misreads, in order.
  pub readonly overruled: List<Size>,

  dial: Dial,

  // These are in the order that they were played.
  pieces: List<Piece>,
  steps: Steps,
  loose_frames: List<LooseFrame>,

  // These find the pieces that have a label or a sample, so a search needn't visit every run.
  by_key: SpanIndex,
  by_end: EndIndex,

  // The place of every frame, in the order that they were played. It's what the pieces stand for.
  pub readonly places: ProofOnly<List<Place>>,
  internal readonly rule: ProofOnly<Numbering>,
}
  claim are_in_order(@rule, @places), @dial.per_second == @rule.per_second
  claim lists_runs(@runs, @places), frames_before(@runs, @runs.size) == @places.size
  claim every place in @places { place.is_marked_by(@runs) }
  claim @layout().is_cut_into(@pieces), has_totals(@pieces, @steps.bytes, @pieces.size)
  claim lists_spans(@by_key.spans, @pieces), lists_ends(@by_end.rising, @pieces, @places)
  claim @by_end.origin == (@places.first()?.start else 0)

// Whether each place has a label of the rate and some samples, and follows the one before it.
internal spec fn are_in_order(rule: Numbering, places: [Place]) -> Bool {
  opaque
  every at, place in places { can_follow(rule, places.get(at - 1), place) }
}

// Within a run, a place has the next label, and starts just where the one before it ends. Neither
// of the two is unconfirmed.
internal spec fn can_follow(rule: Numbering, before: Place?, place: Place) -> Bool {
  opaque

  claim if result {
    rule.has(place.label.word) and -max_sample <= place.start < place.end <= 2 * max_sample
  }

  rule.has(place.label.word)
    and place.start < place.end <= 2 * max_sample
    and is_next_start(rule, before, place.run, place.label.word, place.start)
    and not (place.is_unconfirmed and before?.run == place.run)
}

spec fn is_next_start(rule: Numbering, before: Place?, run: Int, word: u64, start: Int) -> Bool {
  start >= -max_sample and match before {
    none => run == 0
    some(last) if run == last.run => start == last.end
      and not last.is_unconfirmed
      and rule.number(word) == rule.in_day(rule.number(last.label.word) + 1)
    some(last) => run == last.run + 1 and start >= last.end
  }
}

// Whether each run sums up its own places, which come after those of the runs before it.
internal spec fn lists_runs(runs: [Run], places: [Place]) -> Bool {
  opaque
  every index, run in runs { run.sums_up(index, places, frames_before(runs, index)) }
}

internal spec fn Run.sums_up(self, index: Int, places: [Place], from: Int) -> Bool {
  if not 0 <= from < from + @frames <= places.size { return false }
  (first, last) = (places[from], places[from + @frames - 1])
  first.run == index
    and first.label == @first
    and first.start == @start
    and last.run == index
    and last.label == @last
    and last.end == @end
    and last.is_unconfirmed == (@frames == 1)
}

// Whether a place is unconfirmed just if its run has one frame.
pub spec fn Place.is_marked_by(self, runs: [Run]) -> Bool {
  @run < runs.size and @is_unconfirmed == (runs[@run].frames == 1)
}

internal spec fn frames_before(runs: [Run], index: Int) -> Int {
  opaque

  claim result >= 0, index > 0 or result == 0

  if 0 < index <= runs.size { runs[..index].sum(run => run.frames) } else { 0 }
}

// Each case has the position of the reading in the capture.
pub type InvalidCapture = out_of_order(Size) | out_of_range(Size)

pub InvalidCapture is Shown {
  fn text(self) -> Text {
    match self {
      :out_of_order(at) => "reading {at} isn't at a later sample than the one before it"
      :out_of_range(at) => "reading {at} is more than 2^61 samples from zero"
    }
  }
}

// Maps a capture, whose samples have to increase. A reading continues a run if it has the next
// label, and comes one frame later, to within half a frame. Flags make no difference.
//
// A run also carries on over a dropout of up to `max_dropout` unread frames, if the labels and the
// samples agree on how long it was. Those frames are spread evenly across it.
//
// If dropouts are allowed, a lone misread counts as one. That's a reading that doesn't continue the
// run before it, when the next reading does, and doesn't continue it. It's listed in `overruled`.
pub fn Tape.new(timebase: Timebase, capture: [Reading], max_dropout: Size = 0) -> Tape
    fails InvalidCapture {
  claim succeeds == samples_increase(capture, capture.size)
  claim if fails problem { problem.is_first_in(capture) }
  claim if succeeds { Mapping { timebase, capture, max_dropout }.gives(result) }
  claim terminates

  var divider = Divider {
    max_dropout,
    packer: Packer.new(timebase, capture.size),
    mapping: proof_only(Mapping { timebase, capture, max_dropout }),
  }

  divider.divide(timebase, capture)
  Divider { packer, runs, rejected, overruled, .. } = take divider
  Tape.of_parts(packer, runs, rejected, overruled)
}

inline fn Tape.of_parts(
  take packer: Packer,
  take runs: List<Run>,
  take rejected: List<Size>,
  take overruled: List<Size>,
) -> Tape {
  proved require lists_runs(runs, packer.places),
    frames_before(runs, runs.size) == packer.places.size
  claim result.places == packer.places,
    result.rule == packer.steady.rule,
    result.rejected == rejected,
    result.overruled == overruled

  spec packed = packer
  proof pieces_can_be_indexed(packer)
  proof places_are_marked(packer.steady.rule, runs, packer.places, runs.size)
  Packer { dial, steady, pieces, ends, steps: encoded, loose_frames, places, .. } = take packer
  by_key = SpanIndex.new(pieces.map(piece => Span { first: piece.key, size: piece.frames }))
  by_end = EndIndex.new(pieces.first()?.start else 0, ends)
  all_steps = Steps.new(encoded)
  totaled = with_totals(pieces, all_steps)
  proof totals_keep_pieces(packed, totaled, all_steps.bytes)
  Tape {
    runs: fitted(runs),
    rejected: fitted(rejected),
    overruled: fitted(overruled),
    dial,
    pieces: totaled,
    steps: all_steps,
    loose_frames: fitted(loose_frames),
    by_key,
    by_end,
    places,
    rule: steady.rule,
  }
}

inline fn with_totals(take pieces: List<Piece>, all_steps: Steps) -> List<Piece> {
  proved require every piece in pieces { piece.is_loose or piece.from < all_steps.bytes.size }
  claim differ_in_totals(result, pieces), has_totals(result, all_steps.bytes, result.size)

  var totaled = fitted(pieces)
  for index in 0..totaled.size {
    edit piece = totaled[index]
    if not piece.is_loose { piece.total_before = all_steps.total_before(piece.from) }
  }

  totaled
}

// Every place where a label occurs, whatever its flags, in the order that they were played.
pub fn Tape.places_of(self, label: Label) -> List<Place> {
  claim result == @places.filter(place => place.label.is_same_time(label))
  claim terminates

  proof all_places_are_searched(@places, label)
  if label.frames() >= @dial.per_second {
    proof foreign_label_is_nowhere(@rule, @places, label)
    return []
  }

  // Making room first is faster than letting the first push do it.
  var places = List<Place>()
  places.reserve_exact(4)
  var search = @by_key.search(key_of(@dial, label))
  loop {
    spec passed = search.passed

    invariant places == matches_before(@places, label, places_before_piece(@pieces, search.passed))
    decreases @pieces.size - passed

    (index, frame) = @by_key.next(edit search) else {
      proof pieces_are_passed(self, label, passed, @pieces.size)
      return places
    }

    proof pieces_are_passed(self, label, passed, index)
    proof piece_is_searched(self, label, index)
    places.push(@place(index, frame, label.time()))
  }
}

// The frame that a sample belongs to, or none if it's outside every run.
pub fn Tape.place_at(self, sample: Int) -> Place? {
  claim if result is some(place) {
    @places.has(place) and place.start <= sample < place.end
  } else {
    every place in @places { not place.start <= sample < place.end }
  }

  claim terminates

  (index, end) = try @by_end.find(sample)
  proof gap_is_empty(self, index, sample)
  piece = @pieces[index]
  if sample < piece.start { return none }
  if piece.is_loose { @loose_place_at(index, sample) } else { @packed_place_at(index, end, sample) }
}

inline fn Tape.loose_place_at(self, index: Size, sample: Int) -> Place {
  proved require @is_in_piece(sample, index), @pieces[index].is_loose
  claim @places.has(result), result.start <= sample < result.end

  piece = @pieces[index]
  proof frame_is_stored(self, index, piece.frames - 1)
  frames = @loose_frames[piece.from..piece.from + piece.frames]
  frame = frames.partition_point(each => each.end <= sample)
  prove frame < piece.frames, sample < frames[frame].end
  proof frame_is_stored(self, index, frame)
  @place(index, frame, @time_in(index, frame))
}

// Guesses as if the piece's frames were all one length, and then walks to the right one.
inline fn Tape.packed_place_at(self, index: Size, end: Int, sample: Int) -> Place {
  proved require @is_in_piece(sample, index),
    not @pieces[index].is_loose,
    end == @by_end.rising[index]
  claim @places.has(result), result.start <= sample < result.end

  piece = @pieces[index]
  start = piece.start
  proof frame_is_stored(self, index, piece.frames - 1)
  proof steps_add_up(self, index, piece.frames - 1)
  proof guess_is_in_piece(sample - start, piece.frames, end - start)
  var frame = (sample - start) * piece.frames / (end - start)
  var begins = start + @offset_of(index, frame), ends = begins + @length_of(index, frame)
  while sample < begins {
    invariant @is_frame(index, frame, begins, ends)
    decreases frame

    proof frame_is_stored(self, index, frame)
    frame -= 1
    (begins, ends) = (begins - @length_of(index, frame), begins)
  }

  while sample >= ends {
    invariant @is_frame(index, frame, begins, ends), begins <= sample
    decreases piece.frames - frame

    proof frame_is_stored(self, index, frame + 1)
    frame += 1
    (begins, ends) = (ends, ends + @length_of(index, frame))
  }

  proof frame_is_stored(self, index, frame)
  proof label.parts_make_label(@place_in(index, frame).label)
  place = Place {
    label: Label.of_parts(@time_in(index, frame), piece.flags),
    run: piece.run,
    start: begins,
    end: ends,
    is_estimated: @steps.is_estimated(piece.from + frame),
    is_unconfirmed: piece.is_unconfirmed,
  }

  prove place == @place_in(index, frame)
  place
}

// The place of a piece's frame, given the time on its label.
inline fn Tape.place(self, index: Size, frame: Int, time: Digits) -> Place {
  proved require @has_frame(index, frame), time == @place_in(index, frame).label.time()
  claim result == @place_in(index, frame)

  proof frame_is_stored(self, index, frame)
  proof label.parts_make_label(@place_in(index, frame).label)
  piece = @pieces[index]
  if piece.is_loose {
    proof frame_is_stored(self, index, frame - 1)
    LooseFrame { end, flags, is_estimated } = @loose_frames[piece.from + frame]
    start = if frame == 0 { piece.start } else { @loose_frames[piece.from + frame - 1].end }
    return Place {
      label: Label.of_parts(time, flags),
      run: piece.run,
      start,
      end,
      is_estimated,
      is_unconfirmed: piece.is_unconfirmed,
    }
  }

  start = piece.start + @offset_of(index, frame)
  Place {
    label: Label.of_parts(time, piece.flags),
    run: piece.run,
    start,
    end: start + @length_of(index, frame),
    is_estimated: @steps.is_estimated(piece.from + frame),
    is_unconfirmed: piece.is_unconfirmed,
  }
}

// How many samples come before a frame, in a piece that isn't loose.
inline fn Tape.offset_of(self, index: Size, frame: Int) -> Int {
  proved require @has_frame(index, frame), not @pieces[index].is_loose
  claim result == @place_in(index, frame).start - @pieces[index].start

  proof frame_is_stored(self, index, frame)
  proof steps_add_up(self, index, frame)
  piece = @pieces[index]
  frame * piece.base + (@steps.total_before(piece.from + frame) -% piece.total_before)
}

inline fn Tape.length_of(self, index: Size, frame: Int) -> Int {
  proved require @has_frame(index, frame), not @pieces[index].is_loose
  claim result == @place_in(index, frame).end - @place_in(index, frame).start

  proof frame_is_stored(self, index, frame)
  piece = @pieces[index]
  piece.base + @steps.step(piece.from + frame)
}

inline fn Tape.time_in(self, index: Size, frame: Int) -> Digits {
  proved require @has_frame(index, frame)
  claim result == @place_in(index, frame).label.time()

  proof frame_is_stored(self, index, frame)
  time_of(@dial, u32(@pieces[index].key + frame), proof_only(@place_in(index, frame).label))
}
