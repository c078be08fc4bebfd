// Why the Packer's pieces stand for the places that it was given, and why a steady stretch only
// takes readings that continue their run.

part of tape

spec fn Packer.layout(self) -> Layout {
  Layout {
    per_second: @rule.per_second,
    places: @places,
    steps: @steps,
    loose_frames: @loose_frames,
  }
}

// A piece has one mark for all its frames, so a run's next place has to have the same as its last.
spec fn Packer.can_mark(self, run: Int, is_unconfirmed: Bool) -> Bool {
  @places.last()?.run != run or @places.last()?.is_unconfirmed == is_unconfirmed
}

// Whether the next frame of a piece would go at the end of its list.
spec fn Layout.ends_with(self, piece: Piece) -> Bool {
  piece.from + piece.frames == if piece.is_loose { @loose_frames.size } else { @steps.size }
}

spec fn Layout.grows_to(self, later: Layout) -> Bool {
  @per_second == later.per_second
    and @places.is_prefix_of(later.places)
    and @steps.is_prefix_of(later.steps)
    and @loose_frames.is_prefix_of(later.loose_frames)
}

// Whether two pieces only differ in their counts of frames, and their totals.
spec fn Piece.begins_as(self, other: Piece) -> Bool {
  identical(self, Piece { ..other, frames: @frames, total_before: @total_before })
}

proof fn order_is_extended(rule: Numbering, places: [Place], place: Place) {
  require are_in_order(rule, places), can_follow(rule, places.last(), place)
  claim are_in_order(rule, places + [place])
}

// The latest piece, which may be new, has been given some more places.
proof fn piece_grows(was: Packer, layout: Layout, pieces: [Piece], ends: [Int]) {
  spec latest = pieces.size - 1

  require was.layout().grows_to(layout),
    0 <= latest <= was.pieces.size <= pieces.size,
    ends.size == pieces.size
  require every index in 0..latest {
    identical(pieces[index], was.pieces[index]) and ends[index] == was.ends[index]
  }

  spec piece = pieces[latest]

  require if latest < was.pieces.size {
    piece.begins_as(was.pieces[latest])
  } else {
    piece.first == was.places.size and layout.has_room_for(piece)
  }

  require piece.first + piece.frames == layout.places.size, 0 < piece.frames <= steps.max_summed
  require layout.places.last()?.end == ends[latest]
  require every at in was.places.size..layout.places.size {
    layout.stores(piece, at - piece.first, layout.places[at])
  }

  claim layout.is_cut_into(pieces), lists_ends(ends, pieces, layout.places)

  prove every index in 0..pieces.size {
    layout.holds(pieces[index]) and pieces[index].first == places_before_piece(pieces, index)
  } by {
    if index < was.pieces.size { prove was.layout().holds(was.pieces[index]) }
  }
}

proof fn latest_piece_is_held(packer: Packer) {
  require packer.pieces.size > 0

  spec piece = packer.pieces[packer.pieces.size - 1]
  claim packer.layout().has_room_for(piece), packer.places.last()?.run == piece.run
  claim packer.places.last()?.is_unconfirmed == piece.is_unconfirmed
}

// The test that a scan makes of a frame.
spec fn Pattern.is_met(self, readings: [Reading], low_digits: [u32], at: Int, step: u64) -> Bool {
  opaque

  claim if result { step <= @max_step }

  0 <= at < min(readings.size - 1, low_digits.size)
    and step == @step(readings[at], readings[at + 1])
    and not @is_broken_by(readings[at + 1], low_digits[at], step)
}

spec fn Pattern.passes(
  self,
  readings: [Reading],
  low_digits: [u32],
  out: [u8],
  count: Int,
) -> Bool {
  every at, step in out {
    if at < count { @is_met(readings, low_digits, at, step) }
  }
}

// Whether a reading has been checked, and has the label that a piece needs next.
spec fn Steady.can_start(self, piece: Piece, first: Reading) -> Bool {
  @rule.has(first.word)
    and first.sample >= -max_sample
    and key_for(first.word, @rule.per_second) == piece.key + piece.frames
    and piece.frames < steps.max_summed
    and position_of(piece.key) < 10 * digits.max_radix
}

// If a sample is in range, a difference from it that wraps is far too large for a step.
proof fn step_does_not_wrap(pattern: Pattern, reading: Reading, next: Reading) {
  require -max_sample <= reading.sample <= max_sample, 0 < pattern.base <= i32.max_value()
  require pattern.step(reading, next) <= steps.max_step
  claim next.sample == reading.sample + pattern.base + pattern.step(reading, next)
}

proof fn stretch_is_steady(
  steady: Steady,
  piece: Piece,
  pattern: Pattern,
  readings: [Reading],
  out: [u8],
  count: Int,
) {
  spec next = position_of(piece.key) + piece.frames + 1

  require 0 <= count <= out.size < readings.size,
    count <= steps.max_summed,
    next + out.size <= steady.low_digits.size

  spec first = readings[0]
  spec low_digits = steady.low_digits[next..next + out.size]

  require steady.can_start(piece, first), first.sample <= last_steady_start
  require pattern.base == piece.base, pattern.high_digits == first.word & ~low_mask
  require pattern.max_step <= steps.max_step,
    steady.shortest <= piece.base <= steady.longest - pattern.max_step
  require pattern.passes(readings[..out.size + 1], low_digits, out, count)
  decreases count

  claim every at in 0..count { steady.allows(piece.base, readings, at, out[at]) }
  claim 0
    <= readings[count].sample - first.sample
    <= count * (Int(i32.max_value()) + steps.max_step)
  claim is_later_in_tens(steady.rule, first.word, count, readings[count].word)

  if count > 0 {
    at = count - 1
    stretch_is_steady(steady, piece, pattern, readings, out, at)
    prove pattern.is_met(readings[..out.size + 1], low_digits, at, out[at])

    // The last sample was in range, so a small step means that this one is too.
    step_does_not_wrap(pattern, readings[at], readings[count])
    label_keys.low_digits_count_on(steady.rule, first.word, count, steady.low_digits[next + at])
  }
}

// Whether the reading after this one has the next label and the same flags, and comes about a frame
// later.
spec fn Steady.is_steady(self, readings: [Reading], at: Int) -> Bool {
  opaque
  if not 0 <= at < readings.size - 1 { return false }
  (reading, next) = (readings[at], readings[at + 1])
  @rule.has(reading.word)
    and @rule.has(next.word)
    and digits.flags(next.word) == digits.flags(reading.word)
    and @rule.number(next.word) == @rule.number(reading.word) + 1
    and @shortest <= next.sample - reading.sample <= @longest
    and next.sample <= max_sample
}

spec fn place_as_read(readings: [Reading], run: Size, at: Int) -> Place {
  require 0 <= at < readings.size - 1

  Place {
    label: label.label_of(readings[at].word),
    run,
    start: readings[at].sample,
    end: readings[at + 1].sample,
  }
}

// The places of the first so many readings, if each lasts until the next.
spec fn places_as_read(readings: [Reading], run: Size, count: Int) -> [Place] {
  opaque

  require 0 <= count < readings.size
  claim result.size == count
  claim every at, place in result { place == place_as_read(readings, run, at) }

  if count == 0 { return [] }
  places_as_read(readings, run, count - 1) + [place_as_read(readings, run, count - 1)]
}

proof fn frame_is_steady(steady: Steady, base: Int, readings: [Reading], at: Int, step: Int) {
  require steady.allows(base, readings, at, step),
    0 <= at < readings.size - 1,
    label.is_label(readings[0].word)

  spec rule = steady.rule
  spec word = readings[at].word
  claim steady.is_steady(readings, at), label.is_label(word), rule.has(word)
  claim step <= steps.max_step, readings[at + 1].sample == readings[at].sample + base + step
  claim -max_sample <= readings[at].sample < readings[at + 1].sample <= max_sample
  claim digits.flags(word) == digits.flags(readings[0].word)
  claim key_for(word, rule.per_second) == key_for(readings[0].word, rule.per_second) + at
  claim rule.number(readings[at + 1].word) == rule.in_day(rule.number(word) + 1)

  numbering.number_is_in_day(rule, readings[at + 1].word)
}

proof fn stretch_is_stored(
  was: Packer,
  layout: Layout,
  readings: [Reading],
  run: Size,
  count: Int,
) {
  require was.pieces.size > 0, 0 <= count < readings.size

  spec piece = was.pieces[was.pieces.size - 1]
  spec first = readings[0]

  require not piece.is_loose, piece.run == run, piece.flags == digits.flags(first.word)
  require label.is_label(first.word), was.steady.can_start(piece, first), was.can_mark(run, false)
  require is_next_start(was.rule, was.places.last(), run, first.word, first.sample)
  require layout.per_second == was.rule.per_second, layout.steps.size == was.steps.size + count
  require layout.places == was.places + places_as_read(readings, run, count)
  require every at in 0..count {
    was.steady.allows(piece.base, readings, at, layout.steps[was.steps.size + at])
  }

  claim are_in_order(was.rule, layout.places), layout.places.last()?.end == readings[count].sample
  claim every at in was.places.size..layout.places.size {
    layout.stores(piece, at - piece.first, layout.places[at])
  }

  claim every at in 0..count { was.steady.is_steady(readings, at) }

  (steady, places, from) = (was.steady, layout.places, was.steps.size)
  latest_piece_is_held(was)
  prove every at in 0..count { steady.is_steady(readings, at) }

  prove every at in was.places.size..places.size {
    layout.stores(piece, at - piece.first, places[at])
  } by {
    frame = at - was.places.size
    frame_is_steady(steady, piece.base, readings, frame, layout.steps[from + frame])
  }

  prove every at in 0..places.size { can_follow(was.rule, places.get(at - 1), places[at]) } by {
    frame = at - was.places.size
    if frame <= 0 { prove places.get(at - 1) == was.places.get(at - 1) }
    if frame > 0 {
      frame_is_steady(steady, piece.base, readings, frame - 1, layout.steps[from + frame - 1])
    }

    if frame >= 0 {
      frame_is_steady(steady, piece.base, readings, frame, layout.steps[from + frame])
    }
  }
}

spec fn differ_in_totals(pieces: [Piece], others: [Piece]) -> Bool {
  pieces.size == others.size and every index, piece in pieces {
    piece.begins_as(others[index]) and piece.frames == others[index].frames
  }
}

proof fn totals_keep_pieces(packer: Packer, pieces: [Piece], padded: [u8]) {
  require differ_in_totals(pieces, packer.pieces), packer.steps.is_prefix_of(padded)

  spec layout = Layout { ..packer.layout(), steps: padded }
  claim layout.is_cut_into(pieces), lists_ends(packer.ends, pieces, packer.places)

  prove every index in 0..pieces.size {
    layout.holds(pieces[index]) and pieces[index].first == places_before_piece(pieces, index)
  } by {
    prove packer.layout().holds(packer.pieces[index])
  }
}

proof fn pieces_are_sorted(layout: Layout, pieces: [Piece], a: Int, b: Int) {
  require layout.is_cut_into(pieces), 0 <= a <= b <= pieces.size
  decreases b - a
  claim places_before_piece(pieces, a) <= places_before_piece(pieces, b)

  if a < b { pieces_are_sorted(layout, pieces, a, b - 1) }
}

proof fn ends_rise(packer: Packer, a: Int, b: Int) {
  require 0 <= a <= b < packer.pieces.size
  claim -max_sample <= packer.pieces[0].start <= packer.ends[a] <= packer.ends[b] <= 2 * max_sample

  (rule, places, pieces) = (packer.rule, packer.places, packer.pieces)
  (last_a, last_b) =
    (places_before_piece(pieces, a + 1) - 1, places_before_piece(pieces, b + 1) - 1)
  pieces_are_sorted(packer.layout(), pieces, a + 1, b + 1)
  places_are_sorted(rule, places, 0, last_a)
}

proof fn pieces_can_be_indexed(packer: Packer) {
  spec origin = packer.pieces.first()?.start else 0
  claim origin == (packer.places.first()?.start else 0), end_index.rises_from(origin, packer.ends)
  claim every piece in packer.pieces { packer.layout().has_room_for(piece) }

  prove every b in 0..packer.ends.size {
    every a in 0..b { packer.ends[a] <= packer.ends[b] }
  } by {
    ends_rise(packer, a, b)
  }
}
