// Why a tape that a Mapping gives has each kept reading's place, and no other that was read.

part of tape_promises

proof fn place_is_as_read(mapping: Mapping, at: Int, place: Place) {
  require mapping.is_place(at, 0, place)
  claim place.label.word == mapping.word(at), place.start == mapping.sample(at)
  claim place.run == mapping.breaks_before(at), not place.is_estimated

  unfold mapping.is_place(at, 0, place)
  numbering.number_is_in_day(mapping.rule(), mapping.word(at))
  numbering.numbers_keep_order(mapping.rule(), place.label.word, mapping.word(at))
}

proof fn reading_has_place(mapping: Mapping, tape: Tape, at: Int) {
  require mapping.gives(tape), mapping.is_kept(at)
  claim tape.place_at(mapping.capture[at].sample) is some(place)
    and tape.places.has(place)
    and tape.places.get(mapping.places_before(at)) == place
    and place.label.word == mapping.word(at)
    and place.start == mapping.sample(at)
    and place.run == mapping.breaks_before(at)
    and not place.is_estimated

  (index, sample) = (mapping.places_before(at), mapping.sample(at))
  places_rise(mapping, at, mapping.capture.size)
  own = tape.places[index]
  prove every other in 0..mapping.capture.size {
    if mapping.is_place(other, index - mapping.places_before(other), own) { other == at }
  } by {
    places_rise(mapping, at, other)
    places_rise(mapping, other, at)
  }

  place_is_as_read(mapping, at, own)
  prove every other, place in tape.places {
    (place.start <= sample < place.end) == (other == index)
  } by {
    places_are_sorted(tape.rule, tape.places, other, index)
  }
}

proof fn place_has_reading(mapping: Mapping, index: Int, place: Place) {
  require mapping.has_place(index, place)
  claim is_honest(place, mapping.capture, mapping.max_dropout)

  prove every at in 0..mapping.capture.size {
    if mapping.is_place(at, index - mapping.places_before(at), place) {
      is_honest(place, mapping.capture, mapping.max_dropout)
    }
  } by {
    if not place.is_estimated { place_is_as_read(mapping, at, place) }
  }
}

// A run ends at a stray reading, and another ended at the last kept reading before it.
proof fn stray_has_own_run(mapping: Mapping, at: Int, index: Int, place: Place) {
  require is_stray(mapping, at), mapping.is_kept(at), mapping.has_place(index, place)
  require place.run == mapping.breaks_before(at)
  claim index == mapping.places_before(at)

  next_kept_is_kept(mapping, at + 1)
  prove not mapping.continues(at)
  prove every other in 0..mapping.capture.size {
    if mapping.is_place(other, index - mapping.places_before(other), place) { other == at }
  } by {
    if other > at { breaks_rise(mapping, at + 1, other) }
    if other < at {
      last = mapping.last_kept(at)
      last_kept_rises(mapping, other + 1, at)
      last_kept_is_last(mapping, at)
      breaks_rise(mapping, other, last)
    }
  }
}

proof fn stray_is_a_run(mapping: Mapping, tape: Tape, at: Int) {
  spec index = mapping.breaks_before(at)

  require mapping.gives(tape), is_stray(mapping, at), mapping.is_kept(at)
  require 0 <= index < tape.runs.size

  claim tape.runs[index].frames == 1

  first = frames_before(tape.runs, index)
  last = first + tape.runs[index].frames - 1
  prove tape.runs[index].sums_up(index, tape.places, first)
  stray_has_own_run(mapping, at, first, tape.places[first])
  stray_has_own_run(mapping, at, last, tape.places[last])
}

// Only a kept reading has a place that was read, and no two words share a sample.
proof fn word_has_no_place(mapping: Mapping, tape: Tape, at: Int) {
  require mapping.gives(tape), 0 <= at < mapping.capture.size, not mapping.is_kept(at)
  require samples_increase(mapping.capture, mapping.capture.size)
  claim every place in tape.places { place.is_estimated or place.start != mapping.sample(at) }

  prove every index, place in tape.places {
    place.is_estimated or place.start != mapping.sample(at)
  } by {
    place_is_elsewhere(mapping, index, place, at)
  }
}

proof fn place_is_elsewhere(mapping: Mapping, index: Int, place: Place, at: Int) {
  require mapping.has_place(index, place), 0 <= at < mapping.capture.size, not mapping.is_kept(at)
  require samples_increase(mapping.capture, mapping.capture.size)
  claim place.is_estimated or place.start != mapping.sample(at)

  prove every other in 0..mapping.capture.size {
    if mapping.is_place(other, index - mapping.places_before(other), place) {
      place.is_estimated or place.start != mapping.sample(at)
    }
  } by {
    if other != at { samples_rise(mapping, min(at, other), max(at, other)) }
  }
}

// An overruled reading has no place of its own, but its neighbors' run passes over its sample.
proof fn reading_is_in_frame(mapping: Mapping, tape: Tape, at: Int) {
  require mapping.gives(tape), mapping.is_accepted(at)
  require samples_increase(mapping.capture, mapping.capture.size)
  claim tape.place_at(mapping.capture[at].sample) is some(place)
    and (mapping.is_overruled(at) or place.run == mapping.breaks_before(at))
  claim mapping.max_dropout > 0 or mapping.is_kept(at)

  if mapping.is_kept(at) {
    reading_has_place(mapping, tape, at)
  } else {
    (last, next) = (mapping.last_kept(at), mapping.next_accepted(at + 1))
    misread_is_bridged(mapping, at)
    reading_has_place(mapping, tape, last)
    reading_has_place(mapping, tape, next)
    samples_rise(mapping, last, at)
    samples_rise(mapping, at, next)
    run_has_no_hole(
      tape.rule,
      tape.places,
      mapping.places_before(last),
      mapping.places_before(next),
      mapping.sample(at),
    )
  }
}
