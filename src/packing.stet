// Packs the places of a tape's frames into pieces, as they're found.

part of tape

// A piece costs about as much as ten loose frames. So once this many have been cut short in a row,
// the next is loose.
const max_misfits = 4

type Packer {
  steady: Steady,
  pieces: List<Piece> = [],
  ends: List<Int> = [],
  steps: List<u8> = [],
  loose_frames: List<LooseFrame> = [],
  misfits: Size = 0,
  places: ProofOnly<List<Place>> = proof_only([]),
}

fn Packer.new(timebase: Timebase, readings: Size) -> Packer {
  var packer = Packer { steady: Steady.new(timebase, readings) }

  // This leaves room for a few estimated frames, and for the padding.
  packer.steps.reserve_exact(readings + readings / 32 + 32)
  packer
}

fn Packer.add(edit self, dial: Dial, place: Place) {
  (key, flags, length) = (key_of(dial, place.label), place.label.flags(), place.end - place.start)
  if not (@pieces.last() is some(open) and open.is_followed_by(place.run, key)) {
    @misfits = 0
    @begin_piece(place, key)
  } else if not @pieces[@pieces.size - 1].can_hold(flags, length) {
    @misfits += 1
    @begin_piece(place, key)
  }

  @grow_piece(place)
}

// The first frame's step is put in the middle of its range, so the others can differ either way.
// But the range starts no lower than a run allows, which saves a test on each steady frame.
fn Packer.begin_piece(edit self, first: Place, key: Key) {
  length = first.end - first.start
  base = i32.of(max(length - steps.max_step / 2, min(length, @steady.shortest)))
  is_loose = @misfits >= max_misfits or base is none
  @ends.push(first.start)
  @pieces.push(Piece {
    key,
    frames: 0,
    run: first.run,
    start: first.start,
    from: if is_loose { @loose_frames.size } else { @steps.size },
    is_loose,
    flags: first.label.flags(),
    base: base else 0,
    first: proof_only(@places.size),
  })
}

// Adds a place to the latest piece.
inline fn Packer.grow_piece(edit self, place: Place) {
  Place { label, start, end, is_estimated, .. } = place
  edit piece = @pieces[@pieces.size - 1]
  if piece.is_loose {
    @loose_frames.push(LooseFrame { end, flags: label.flags(), is_estimated })
  } else {
    @steps.push(steps.encode(end - start - piece.base, is_estimated))
  }

  piece.frames += 1
  @ends[@ends.size - 1] = end
}

// Adds the steady frames at the start of `readings` to the latest piece, and returns how many. The
// first reading is `first`, which hasn't been added yet.
inline fn Packer.add_steady(
  edit self,
  dial: Dial,
  run: Size,
  first: Label,
  readings: [Reading],
) -> Size {
  edit piece = @pieces.last() else return 0
  if piece.is_loose or piece.flags != first.flags() { return 0 }
  if not piece.is_followed_by(run, key_of(dial, first)) { return 0 }

  count = @steady.push_steps(piece, readings, edit @steps)
  piece.frames += u16(count)
  @ends[@ends.size - 1] = readings[count].sample
  count
}

inline fn Piece.is_followed_by(self, run: Int, key: Key) -> Bool {
  @run == run and Int(@key) + @frames == key and @frames < steps.max_summed
}

inline fn Piece.can_hold(self, flags: u8, length: Int) -> Bool {
  @is_loose or (flags == @flags and 0 <= length - @base <= steps.max_step)
}
