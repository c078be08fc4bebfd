// Packs the places of a tape's frames into pieces, as they're found.

part of tape

// A piece costs about as much as ten loose frames. So once this many have been cut short in a row,
// the next is loose.
const max_misfits = 4

type Packer {
  dial: Dial,
  steady: Steady,
  pieces: List<Piece> = [],
  ends: List<Int> = [],
  steps: List<u8> = [],
  loose_frames: List<LooseFrame> = [],
  misfits: Size = 0,
  places: ProofOnly<List<Place>> = proof_only([]),
  rule: ProofOnly<Numbering>,
}
  claim @steady.rule == @rule
  claim are_in_order(@rule, @places), @dial.per_second == @rule.per_second
  claim @layout().is_cut_into(@pieces), lists_ends(@ends, @pieces, @places)
  claim if @pieces.last() is some(open) { @layout().ends_with(open) }
  claim @places.size == @steps.size + @loose_frames.size, @misfits <= @pieces.size

fn Packer.new(timebase: Timebase, readings: Size) -> Packer {
  claim result.places.is_empty(), result.rule == timebase.rate.rule, result.steady.suits(timebase)

  var packer = Packer {
    dial: timebase.rate.dial,
    steady: Steady.new(timebase, readings),
    rule: timebase.rate.rule,
  }

  // This leaves room for a few estimated frames, and for the padding.
  packer.steps.reserve_exact(readings + readings / 32 + 32)
  packer
}

fn Packer.add(edit self, place: Place) {
  proved require can_follow(@rule, @places.last(), place)
  proved require @can_mark(place.run, place.is_unconfirmed)
  claim @places == old @places + [place], identical(@steady, old @steady)

  proof order_is_extended(@rule, @places, place)
  (key, flags, length) = (key_of(@dial, place.label), place.label.flags(), place.end - place.start)
  is_next = @pieces.last() is some(open) and open.is_followed_by(place.run, key)
  if not (is_next and @pieces[@pieces.size - 1].can_hold(flags, length)) {
    misfits = if is_next { @misfits + 1 } else { 0 }
    @pieces.push(@piece_for(place, key, misfits))
    @misfits = misfits
    @ends.push(place.start)
  }

  edit piece = @pieces[@pieces.size - 1]
  if piece.is_loose {
    @loose_frames.push(LooseFrame { end: place.end, flags, is_estimated: place.is_estimated })
  } else {
    @steps.push(steps.encode(length - piece.base, place.is_estimated))
  }

  piece.frames += 1
  @ends[@ends.size - 1] = place.end
  @places = proof_only(@places + [place])
  proof piece_grows(old self, @layout(), @pieces, @ends)
}

// The first frame's step is put in the middle of its range, so the others can differ either way.
// But the range starts no lower than a run allows, which saves a test on each steady frame.
fn Packer.piece_for(self, first: Place, key: Key, misfits: Int) -> Piece {
  proved require 0 < first.end - first.start <= 3 * max_sample
  claim result.frames == 0, result.key == key, result.run == first.run, result.start == first.start
  claim result.first == @places.size, @layout().ends_with(result)
  claim result.is_unconfirmed == first.is_unconfirmed
  claim result.can_hold(first.label.flags(), first.end - first.start)

  length = first.end - first.start
  base = i32.of(max(length - steps.max_step / 2, min(length, @steady.shortest)))
  is_loose = misfits >= max_misfits or base is none
  Piece {
    key,
    frames: 0,
    run: first.run,
    start: first.start,
    from: if is_loose { @loose_frames.size } else { @steps.size },
    is_loose,
    is_unconfirmed: first.is_unconfirmed,
    flags: first.label.flags(),
    base: base else 0,
    first: proof_only(@places.size),
  }
}

// Adds the steady frames at the start of `readings` to the latest piece, and returns how many. The
// first reading is `first`, which hasn't been added yet.
inline fn Packer.add_steady(edit self, run: Size, first: Label, readings: [Reading]) -> Size {
  proved require readings.size > 0, readings[0].word == first.word, @rule.has(first.word)
  proved require is_next_start(@rule, @places.last(), run, first.word, readings[0].sample)
  proved require @can_mark(run, false)
  claim result < readings.size, identical(@steady, old @steady)
  claim @places == old @places + places_as_read(readings, run, result)
  claim every at in 0..result { @steady.is_steady(readings, at) }

  edit piece = @pieces.last() else return 0
  if piece.is_loose or piece.flags != first.flags() { return 0 }
  if not piece.is_followed_by(run, key_of(@dial, first)) { return 0 }

  count = @steady.push_steps(piece, readings, edit @steps)
  piece.frames += u16(count)
  @ends[@ends.size - 1] = readings[count].sample
  @places = proof_only(@places + places_as_read(readings, run, count))
  proof stretch_is_stored(old self, @layout(), readings, run, count)
  proof piece_grows(old self, @layout(), @pieces, @ends)
  count
}

inline fn Piece.is_followed_by(self, run: Int, key: Key) -> Bool {
  @run == run and Int(@key) + @frames == key and @frames < steps.max_summed
}

inline fn Piece.can_hold(self, flags: u8, length: Int) -> Bool {
  @is_loose or (flags == @flags and 0 <= length - @base <= steps.max_step)
}

// Indexes the packed pieces, which finishes a tape.
inline fn Tape.of_parts(
  take packer: Packer,
  take runs: List<Run>,
  take rejected: List<Size>,
  take overruled: List<Size>,
) -> Tape {
  proved require lists_runs(runs, packer.places),
    frames_before(runs, runs.size) == packer.places.size
  proved require are_marked_so_far(runs, packer.places)
  claim result.places == packer.places,
    result.rule == packer.rule,
    result.rejected == rejected,
    result.overruled == overruled

  spec packed = packer
  proof pieces_can_be_indexed(packer)
  proof no_run_is_open(packer.rule, runs, packer.places)
  Packer { dial, pieces, ends, steps: encoded, loose_frames, places, rule, .. } = take packer
  by_key = SpanIndex.new(pieces.map(piece => Span { first: piece.key, size: piece.frames }))
  by_end = EndIndex.new(pieces.first()?.start else 0, ends)
  all_steps = Steps.new(encoded)
  totaled = with_totals(pieces, all_steps)
  proof totals_keep_pieces(packed, totaled, all_steps.bytes)
  Tape {
    runs: fitted(runs),
    rejected: fitted(rejected),
    overruled: fitted(overruled),
    dial,
    pieces: totaled,
    steps: all_steps,
    loose_frames: fitted(loose_frames),
    by_key,
    by_end,
    places,
    rule,
  }
}

inline fn with_totals(take pieces: List<Piece>, all_steps: Steps) -> List<Piece> {
  proved require every piece in pieces { piece.is_loose or piece.from < all_steps.bytes.size }
  claim differ_in_totals(result, pieces), has_totals(result, all_steps.bytes, result.size)

  var totaled = fitted(pieces)
  for index in 0..totaled.size {
    edit piece = totaled[index]
    if not piece.is_loose { piece.total_before = all_steps.total_before(piece.from) }
  }

  totaled
}
