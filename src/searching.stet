// Finds a tape's places, by a label or by a sample.

part of tape

// Every place where a label occurs, whatever its flags, in the order that they were played.
pub fn Tape.places_of(self, label: Label) -> List<Place> {
  claim result == @places.filter(place => place.label.is_same_time(label))
  claim terminates

  proof all_places_are_searched(@places, label)
  if label.frames() >= @dial.per_second {
    proof foreign_label_is_nowhere(@rule, @places, label)
    return []
  }

  // Making room first is faster than letting the first push do it.
  var places = List<Place>()
  places.reserve_exact(4)
  var search = @by_key.search(key_of(@dial, label))
  loop {
    spec passed = search.passed

    invariant places == matches_before(@places, label, places_before_piece(@pieces, search.passed))
    decreases @pieces.size - passed

    (index, frame) = @by_key.next(edit search) else {
      proof pieces_are_passed(self, label, passed, @pieces.size)
      return places
    }

    proof pieces_are_passed(self, label, passed, index)
    proof piece_is_searched(self, label, index)
    places.push(@place(index, frame, label.time()))
  }
}

// The frame that a sample belongs to, or none if it's outside every run.
pub fn Tape.place_at(self, sample: Int) -> Place? {
  claim if result is some(place) {
    @places.has(place) and place.start <= sample < place.end
  } else {
    every place in @places { not place.start <= sample < place.end }
  }

  claim terminates

  (index, end) = try @by_end.find(sample)
  proof gap_is_empty(self, index, sample)
  piece = @pieces[index]
  if sample < piece.start { return none }
  if piece.is_loose { @loose_place_at(index, sample) } else { @packed_place_at(index, end, sample) }
}

inline fn Tape.loose_place_at(self, index: Size, sample: Int) -> Place {
  proved require @is_in_piece(sample, index), @pieces[index].is_loose
  claim @places.has(result), result.start <= sample < result.end

  piece = @pieces[index]
  proof frame_is_stored(self, index, piece.frames - 1)
  frames = @loose_frames[piece.from..piece.from + piece.frames]
  frame = frames.partition_point(each => each.end <= sample)
  prove frame < piece.frames, sample < frames[frame].end
  proof frame_is_stored(self, index, frame)
  @loose_place(index, frame, @time_in(index, frame))
}

// Guesses as if the piece's frames were all one length, and then walks to the right one.
inline fn Tape.packed_place_at(self, index: Size, end: Int, sample: Int) -> Place {
  proved require @is_in_piece(sample, index),
    not @pieces[index].is_loose,
    end == @by_end.rising[index]
  claim @places.has(result), result.start <= sample < result.end

  piece = @pieces[index]
  start = piece.start
  proof frame_is_stored(self, index, piece.frames - 1)
  proof steps_add_up(self, index, piece.frames - 1)
  proof guess_is_in_piece(sample - start, piece.frames, end - start)
  var frame = (sample - start) * piece.frames / (end - start)
  var begins = start + @offset_of(index, frame), ends = begins + @length_of(index, frame)
  while sample < begins {
    invariant @is_frame(index, frame, begins, ends)
    decreases frame

    proof frame_is_stored(self, index, frame)
    frame -= 1
    (begins, ends) = (begins - @length_of(index, frame), begins)
  }

  while sample >= ends {
    invariant @is_frame(index, frame, begins, ends), begins <= sample
    decreases piece.frames - frame

    proof frame_is_stored(self, index, frame + 1)
    frame += 1
    (begins, ends) = (ends, ends + @length_of(index, frame))
  }

  @packed_place(index, frame, @time_in(index, frame), begins, ends)
}
