// What follows from a Mapping's rule about which readings are kept.

part of tape

// The first is kept because the second continues it, and so the second continues the last kept one.
internal proof fn neighbors_are_kept(mapping: Mapping, at: Int) {
  spec next = mapping.next_accepted(at + 1)

  require mapping.is_accepted(at), next < mapping.capture.size, mapping.carries_on(at, next)

  claim mapping.is_kept(at), mapping.is_kept(next)

  next_accepted_is_next(mapping, at + 1)
}

internal proof fn word_is_listed(mapping: Mapping, count: Int, at: Int) {
  decreases max(count, 0)
  claim mapping.rejected_before(count).has(at) == (0 <= at < count and not mapping.is_accepted(at))
  claim mapping.overruled_before(count).has(at) == (at < count and mapping.is_overruled(at))

  if count > 0 { word_is_listed(mapping, count - 1, at) }
}

// The readings on each side of an overruled one are both kept, and are in one run.
internal proof fn misread_is_bridged(mapping: Mapping, at: Int) {
  spec last = mapping.last_kept(at)
  spec next = mapping.next_accepted(at + 1)

  require mapping.is_overruled(at)

  claim mapping.max_dropout > 0, last < at < next, mapping.is_kept(last), mapping.is_kept(next)
  claim mapping.breaks_before(last) == mapping.breaks_before(next)

  last_kept_is_last(mapping, at)
  next_accepted_is_next(mapping, at + 1)
}

internal proof fn last_kept_is_last(mapping: Mapping, at: Int) {
  spec last = mapping.last_kept(at)

  require last >= 0, at <= mapping.capture.size
  decreases max(at, 0)

  claim last < at, mapping.is_kept(last), mapping.next_kept(last + 1) == mapping.next_kept(at)
  claim mapping.breaks_before(last + 1) == mapping.breaks_before(at)

  if not mapping.is_kept(at - 1) { last_kept_is_last(mapping, at - 1) }
}

internal proof fn last_kept_rises(mapping: Mapping, from: Int, to: Int) {
  require 0 <= from <= to
  decreases to
  claim mapping.last_kept(from) <= mapping.last_kept(to) < to

  if to > 0 { last_kept_rises(mapping, min(from, to - 1), to - 1) }
}

internal proof fn breaks_rise(mapping: Mapping, from: Int, to: Int) {
  require from <= to
  decreases to - from
  claim mapping.breaks_before(from) <= mapping.breaks_before(to)

  if from < to { breaks_rise(mapping, from, to - 1) }
}

internal proof fn places_rise(mapping: Mapping, from: Int, to: Int) {
  require from >= 0, to <= mapping.capture.size
  decreases max(to - from, 0)
  claim if from < to {
    mapping.places_before(from) + mapping.frames_of(from) <= mapping.places_before(to)
  }

  if from < to { places_rise(mapping, from, to - 1) }
}

internal proof fn next_kept_is_kept(mapping: Mapping, at: Int) {
  decreases max(mapping.capture.size - at, 0)
  claim mapping.next_kept(at) >= mapping.capture.size or mapping.is_kept(mapping.next_kept(at))

  if at < mapping.capture.size and not mapping.is_kept(at) { next_kept_is_kept(mapping, at + 1) }
}

proof fn next_accepted_is_next(mapping: Mapping, at: Int) {
  spec next = mapping.next_accepted(at)

  require at >= 0, next < mapping.capture.size
  decreases max(mapping.capture.size - at, 0)

  claim at <= next, mapping.is_accepted(next), mapping.last_kept(next) == mapping.last_kept(at)
  claim mapping.next_kept(next) == mapping.next_kept(at)
  claim mapping.breaks_before(next) == mapping.breaks_before(at)

  if not mapping.is_accepted(at) { next_accepted_is_next(mapping, at + 1) }
}

internal proof fn samples_rise(mapping: Mapping, from: Int, to: Int) {
  require samples_increase(mapping.capture, mapping.capture.size)
  require 0 <= from < to < mapping.capture.size
  decreases to
  claim mapping.sample(from) < mapping.sample(to)

  if from < to - 1 { samples_rise(mapping, from, to - 1) }
}

internal proof fn rejected_words_are_passed(mapping: Mapping, from: Int, to: Int) {
  require 0 <= from <= to,
    mapping.is_accepted(to),
    every at in from..to { not mapping.is_accepted(at) }
  decreases to - from
  claim mapping.next_accepted(from) == to

  if from < to { rejected_words_are_passed(mapping, from + 1, to) }
}
