// How a tape stores its frames, and how one is unpacked as a Place.
//
// A frame usually takes one byte, since it's about as long as its neighbors. That byte has its
// *step*, which is how much longer it is than its piece's base.

part of tape

// A part of a run whose keys count up from `key`. A frame's length is `base` plus its step, and all
// have the same flags. Frames that vary too much for that are kept in a *loose* piece.
type Piece {
  run: Size,
  start: Int,
  from: Size,  // This is where its frames begin, among the tape's steps or its loose frames.
  key: Key,
  base: i32,
  frames: u16,
  total_before: u16 = 0,  // This is the tape's total of steps at `from`.
  flags: Flags,
  is_loose: Bool,
  is_unconfirmed: Bool,   // This is its run's mark, so that a search needn't read the run.
  first: ProofOnly<Int>,  // This is where its frames begin, among the tape's places.
}

type LooseFrame { end: Int, flags: Flags, is_estimated: Bool }

// Every place that a search returns is made here.
inline fn Piece.place(self, label: Label, start: Int, end: Int, is_estimated: Bool) -> Place {
  Place { label, run: @run, start, end, is_estimated, is_unconfirmed: @is_unconfirmed }
}

// The place of a piece's frame, given the time on its label.
inline fn Tape.place(self, index: Size, frame: Int, time: Digits) -> Place {
  proved require @has_frame(index, frame), time == @place_in(index, frame).label.time()
  claim result == @place_in(index, frame)

  if @pieces[index].is_loose { return @loose_place(index, frame, time) }
  start = @pieces[index].start + @offset_of(index, frame)
  @packed_place(index, frame, time, start, start + @length_of(index, frame))
}

inline fn Tape.loose_place(self, index: Size, frame: Int, time: Digits) -> Place {
  proved require @has_frame(index, frame), @pieces[index].is_loose
  proved require time == @place_in(index, frame).label.time()
  claim result == @place_in(index, frame)

  proof frame_is_stored(self, index, frame)
  proof frame_is_stored(self, index, frame - 1)
  proof label.parts_make_label(@place_in(index, frame).label)
  piece = @pieces[index]
  LooseFrame { end, flags, is_estimated } = @loose_frames[piece.from + frame]
  start = if frame == 0 { piece.start } else { @loose_frames[piece.from + frame - 1].end }
  piece.place(Label.of_parts(time, flags), start, end, is_estimated)
}

// The caller gives the frame's samples, since a search by sample has already worked them out.
inline fn Tape.packed_place(
  self,
  index: Size,
  frame: Int,
  time: Digits,
  start: Int,
  end: Int,
) -> Place {
  proved require @is_frame(index, frame, start, end), not @pieces[index].is_loose
  proved require time == @place_in(index, frame).label.time()
  claim result == @place_in(index, frame)

  proof frame_is_stored(self, index, frame)
  proof label.parts_make_label(@place_in(index, frame).label)
  piece = @pieces[index]
  piece.place(
    Label.of_parts(time, piece.flags),
    start,
    end,
    @steps.is_estimated(piece.from + frame),
  )
}

// How many samples come before a frame, in a piece that isn't loose.
inline fn Tape.offset_of(self, index: Size, frame: Int) -> Int {
  proved require @has_frame(index, frame), not @pieces[index].is_loose
  claim result == @place_in(index, frame).start - @pieces[index].start

  proof frame_is_stored(self, index, frame)
  proof steps_add_up(self, index, frame)
  piece = @pieces[index]
  frame * piece.base + (@steps.total_before(piece.from + frame) -% piece.total_before)
}

inline fn Tape.length_of(self, index: Size, frame: Int) -> Int {
  proved require @has_frame(index, frame), not @pieces[index].is_loose
  claim result == @place_in(index, frame).end - @place_in(index, frame).start

  proof frame_is_stored(self, index, frame)
  piece = @pieces[index]
  piece.base + @steps.step(piece.from + frame)
}

inline fn Tape.time_in(self, index: Size, frame: Int) -> Digits {
  proved require @has_frame(index, frame)
  claim result == @place_in(index, frame).label.time()

  proof frame_is_stored(self, index, frame)
  time_of(@dial, u32(@pieces[index].key + frame), proof_only(@place_in(index, frame).label))
}
