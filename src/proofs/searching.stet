// How a tape's pieces stand for its places, and why its searches miss none.

part of tape

// The lists that a piece points into.
spec data Layout {
  per_second: Int,
  places: List<Place>,
  steps: List<u8>,
  loose_frames: List<LooseFrame>,
}

spec fn Tape.layout(self) -> Layout {
  Layout {
    per_second: @rule.per_second,
    places: @places,
    steps: @steps.bytes,
    loose_frames: @loose_frames,
  }
}

// Whether a piece's frame is stored as this place.
spec fn Layout.stores(self, piece: Piece, frame: Int, place: Place) -> Bool {
  at = piece.from + frame
  flags = digits.flags(place.label.word)
  frame >= 0
    and place.run == piece.run
    and place.is_unconfirmed == piece.is_unconfirmed
    and key_for(place.label.word, @per_second) == piece.key + frame
    and if piece.is_loose {
      at < @loose_frames.size
        and @loose_frames[at].end == place.end
        and @loose_frames[at].flags == flags
        and @loose_frames[at].is_estimated == place.is_estimated
    } else {
      at < @steps.size
        and piece.base + @steps[at] % 128 == place.end - place.start
        and piece.flags == flags
        and (@steps[at] >= 128) == place.is_estimated
    }
}

spec fn Layout.holds(self, piece: Piece) -> Bool {
  opaque

  claim if result { @has_room_for(piece) }

  @has_room_for(piece) and every at, place in @places {
    if piece.first <= at < piece.first + piece.frames { @stores(piece, at - piece.first, place) }
  }
}

spec fn Layout.has_room_for(self, piece: Piece) -> Bool {
  1 <= piece.frames <= steps.max_summed
    and 0 <= piece.first <= @places.size - piece.frames
    and piece.start == @places[piece.first].start
    and position_of(piece.key) < 10 * digits.max_radix
    and (piece.is_loose or piece.from < @steps.size)
}

spec fn places_before_piece(pieces: [Piece], index: Int) -> Int {
  if 0 < index <= pieces.size { pieces[index - 1].first + pieces[index - 1].frames } else { 0 }
}

spec fn Layout.is_cut_into(self, pieces: [Piece]) -> Bool {
  opaque

  claim if result { places_before_piece(pieces, pieces.size) == @places.size }

  places_before_piece(pieces, pieces.size) == @places.size and every index, piece in pieces {
    @holds(piece) and piece.first == places_before_piece(pieces, index)
  }
}

spec fn has_totals(pieces: [Piece], bytes: [u8], count: Int) -> Bool {
  every index, piece in pieces {
    if index < count and not piece.is_loose {
      piece.total_before == steps.sum_before(bytes, piece.from) % 0x1_0000
    }
  }
}

spec fn lists_spans(spans: [Span], pieces: [Piece]) -> Bool {
  spans.size == pieces.size and every index, piece in pieces {
    spans[index].first == piece.key and spans[index].size == piece.frames
  }
}

spec fn lists_ends(ends: [Int], pieces: [Piece], places: [Place]) -> Bool {
  opaque

  claim if result { ends.size == pieces.size }

  ends.size == pieces.size and every index, piece in pieces {
    0 < piece.first + piece.frames <= places.size
      and ends[index] == places[piece.first + piece.frames - 1].end
  }
}

spec fn Tape.has_frame(self, index: Int, frame: Int) -> Bool {
  0 <= index < @pieces.size
    and 0 <= frame < @pieces[index].frames
    and 0 <= @pieces[index].first + frame < @places.size
}

spec fn Tape.place_in(self, index: Int, frame: Int) -> Place {
  require @has_frame(index, frame)

  @places[@pieces[index].first + frame]
}

spec fn Tape.is_frame(self, index: Int, frame: Int, start: Int, end: Int) -> Bool {
  @has_frame(index, frame)
    and @place_in(index, frame).start == start
    and @place_in(index, frame).end == end
}

spec fn Tape.is_in_piece(self, sample: Int, index: Int) -> Bool {
  0 <= index < @pieces.size and @pieces[index].start <= sample < @by_end.rising[index]
}

proof fn piece_is_held(tape: Tape, index: Int) {
  require 0 <= index < tape.pieces.size

  spec piece = tape.pieces[index]
  claim tape.layout().holds(piece), piece.first == places_before_piece(tape.pieces, index)
  claim tape.layout().has_room_for(piece)
    and tape.by_end.rising[index] == tape.places[piece.first + piece.frames - 1].end
}

// All that a search needs to know of one frame.
proof fn frame_is_stored(tape: Tape, index: Int, frame: Int) {
  require 0 <= index < tape.pieces.size

  spec piece = tape.pieces[index]
  claim tape.layout().has_room_for(piece)
    and tape.by_end.rising[index] == tape.places[piece.first + piece.frames - 1].end
  claim if tape.has_frame(index, frame) {
    place = tape.place_in(index, frame)
    tape.layout().stores(piece, frame, place)
      and tape.rule.has(place.label.word)
      and place.start
        == if frame == 0 { piece.start } else { tape.places[piece.first + frame - 1].end }
  }

  piece_is_held(tape, index)
}

internal proof fn place_follows(rule: Numbering, places: [Place], at: Int) {
  require are_in_order(rule, places), 0 <= at < places.size

  spec place = places[at]
  claim rule.has(place.label.word), -max_sample <= place.start < place.end <= 2 * max_sample
  claim if at > 0 {
    if places[at - 1].run == place.run {
      places[at - 1].end == place.start
        and rule.number(place.label.word) == rule.in_day(rule.number(places[at - 1].label.word) + 1)
    } else {
      places[at - 1].end <= place.start and places[at - 1].run < place.run
    }
  }
}

// Places never overlap, and their runs never go back.
internal proof fn places_are_sorted(rule: Numbering, places: [Place], a: Int, b: Int) {
  require are_in_order(rule, places)
  decreases max(b - a, 0)
  claim if 0 <= a <= b < places.size {
    places[a].start <= places[b].start
      and places[a].end <= places[b].end
      and places[a].run <= places[b].run
      and (a == b or places[a].end <= places[b].start)
  }

  if 0 <= a < b < places.size { places_are_sorted(rule, places, a, b - 1) }
}

// A sample between two places is in some frame, unless a run ends between them.
internal proof fn run_has_no_hole(
  rule: Numbering,
  places: [Place],
  from: Int,
  to: Int,
  sample: Int,
) {
  require are_in_order(rule, places), 0 <= from <= to < places.size
  decreases to
  claim places[from].run <= places[to].run
  claim if places[from].run == places[to].run and places[from].start <= sample < places[to].end {
    any place in places { place.start <= sample < place.end }
  }

  if from < to { run_has_no_hole(rule, places, from, to - 1, sample) }
}

proof fn sample_is_between(rule: Numbering, places: [Place], next: Int, sample: Int) {
  require are_in_order(rule, places), 0 <= next <= places.size
  require next == 0 or places[next - 1].end <= sample,
    next == places.size or sample < places[next].start
  claim every place in places { not place.start <= sample < place.end }

  prove every at in 0..places.size { not places[at].start <= sample < places[at].end } by {
    places_are_sorted(rule, places, at, next - 1)
  }
}

proof fn gap_is_empty(tape: Tape, index: Int, sample: Int) {
  require 0 <= index < tape.pieces.size, end_index.has_passed(tape.by_end.rising, index, sample)
  claim if sample < tape.pieces[index].start {
    every place in tape.places { not place.start <= sample < place.end }
  }

  piece_is_held(tape, index)
  if sample < tape.pieces[index].start {
    sample_is_between(tape.rule, tape.places, tape.pieces[index].first, sample)
  }
}

// A piece has so few steps that their sum is below 2^16.
proof fn steps_add_up(tape: Tape, index: Int, frame: Int) {
  require tape.has_frame(index, frame), not tape.pieces[index].is_loose
  decreases frame

  spec piece = tape.pieces[index]
  spec sum = steps.sum_before(tape.steps.bytes, piece.from + frame)
    - steps.sum_before(tape.steps.bytes, piece.from)
  claim 0 <= sum <= steps.max_step * frame
  claim tape.place_in(index, frame).start == piece.start + frame * piece.base + sum
  claim tape.place_in(index, frame).start <= piece.start + (frame << 32)

  frame_is_stored(tape, index, frame)
  if frame > 0 {
    frame_is_stored(tape, index, frame - 1)
    steps_add_up(tape, index, frame - 1)
  }
}

proof fn guess_is_in_piece(offset: Int, frames: Int, length: Int) {
  require 0 <= offset < length, frames > 0
  claim 0 <= offset * frames / length < frames
}

// Those of the first so many places that have a label.
spec fn matches_before(places: [Place], label: Label, count: Int) -> [Place] {
  opaque

  claim count != 0 or result.size == 0

  if not 0 < count <= places.size { return [] }
  earlier = matches_before(places, label, count - 1)
  if digits.reads_as(places[count - 1].label.word, label.word) {
    earlier + [places[count - 1]]
  } else {
    earlier
  }
}

proof fn all_places_are_searched(places: [Place], label: Label) {
  claim matches_before(places, label, places.size)
    == places.filter(place => place.label.is_same_time(label))
}

proof fn places_are_passed(places: [Place], label: Label, from: Int, to: Int) {
  require 0 <= from <= to <= places.size
  require every at in from..to { not digits.reads_as(places[at].label.word, label.word) }
  decreases to - from
  claim matches_before(places, label, to) == matches_before(places, label, from)

  if from < to { places_are_passed(places, label, from, to - 1) }
}

proof fn foreign_label_is_nowhere(rule: Numbering, places: [Place], label: Label) {
  require are_in_order(rule, places), digits.frames(label.word) >= rule.per_second
  claim matches_before(places, label, places.size).size == 0
}

proof fn frame_is_searched(tape: Tape, label: Label, index: Int, frame: Int) {
  require 0 <= index < tape.pieces.size, digits.frames(label.word) < tape.rule.per_second
  claim if tape.has_frame(index, frame) {
    digits.reads_as(tape.place_in(index, frame).label.word, label.word)
      == (key_for(label.word, tape.rule.per_second) == tape.pieces[index].key + frame)
  }

  frame_is_stored(tape, index, frame)
  if tape.has_frame(index, frame) {
    label_keys.keys_are_unique(
      tape.place_in(index, frame).label.word,
      label.word,
      tape.rule.per_second,
    )
  }
}

// A piece has a label once if its span has the label's key, and otherwise not at all.
proof fn piece_is_searched(tape: Tape, label: Label, index: Int) {
  require 0 <= index < tape.pieces.size, digits.frames(label.word) < tape.rule.per_second

  spec piece = tape.pieces[index]
  spec frame = key_for(label.word, tape.rule.per_second) - piece.key
  spec before = matches_before(tape.places, label, places_before_piece(tape.pieces, index))
  spec after = matches_before(tape.places, label, places_before_piece(tape.pieces, index + 1))
  claim if 0 <= frame < piece.frames {
    tape.has_frame(index, frame)
      and after == before + [tape.place_in(index, frame)]
      and tape.place_in(index, frame).label.time() == label.time()
  } else {
    after == before
  }

  piece_is_held(tape, index)
  (at, end) = (piece.first + frame, piece.first + piece.frames)
  prove every other in piece.first..end {
    digits.reads_as(tape.places[other].label.word, label.word) == (other == at)
  } by {
    frame_is_searched(tape, label, index, other - piece.first)
  }

  if 0 <= frame < piece.frames {
    places_are_passed(tape.places, label, piece.first, at)
    places_are_passed(tape.places, label, at + 1, end)
    digits.fields_decide(tape.places[at].label.word, label.word)
  } else {
    places_are_passed(tape.places, label, piece.first, end)
  }
}

proof fn pieces_are_passed(tape: Tape, label: Label, from: Int, to: Int) {
  require 0 <= from <= to <= tape.pieces.size, digits.frames(label.word) < tape.rule.per_second
  require tape.by_key.lacks(key_for(label.word, tape.rule.per_second), from, to)
  decreases to - from
  claim matches_before(tape.places, label, places_before_piece(tape.pieces, to))
    == matches_before(tape.places, label, places_before_piece(tape.pieces, from))

  if from < to {
    pieces_are_passed(tape, label, from, to - 1)
    piece_is_searched(tape, label, to - 1)
  }
}
