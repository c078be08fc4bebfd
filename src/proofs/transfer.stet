// What follows from a Transfer's rule about which readings are kept.

part of tape

// The first is kept because the second continues it, and so the second continues the last kept one.
internal proof fn neighbors_are_kept(transfer: Transfer, at: Int) {
  spec next = transfer.next_read(at + 1)

  require transfer.is_read(at), next < transfer.capture.size, transfer.carries_on(at, next)

  claim transfer.is_kept(at), transfer.is_kept(next)

  next_read_is_next(transfer, at + 1)
}

internal proof fn word_is_listed(transfer: Transfer, count: Int, at: Int) {
  decreases max(count, 0)
  claim transfer.unread_before(count).has(at) == (0 <= at < count and not transfer.is_read(at))
  claim transfer.overruled_before(count).has(at) == (at < count and transfer.is_overruled(at))

  if count > 0 { word_is_listed(transfer, count - 1, at) }
}

// The readings on each side of an overruled one are both kept, and are in one run.
internal proof fn misread_is_bridged(transfer: Transfer, at: Int) {
  spec last = transfer.last_kept(at)
  spec next = transfer.next_read(at + 1)

  require transfer.is_overruled(at)

  claim transfer.max_dropout > 0, last < at < next, transfer.is_kept(last), transfer.is_kept(next)
  claim transfer.breaks_before(last) == transfer.breaks_before(next)

  last_kept_is_last(transfer, at)
  next_read_is_next(transfer, at + 1)
}

internal proof fn last_kept_is_last(transfer: Transfer, at: Int) {
  spec last = transfer.last_kept(at)

  require last >= 0, at <= transfer.capture.size
  decreases max(at, 0)

  claim last < at, transfer.is_kept(last), transfer.next_kept(last + 1) == transfer.next_kept(at)
  claim transfer.breaks_before(last + 1) == transfer.breaks_before(at)

  if not transfer.is_kept(at - 1) { last_kept_is_last(transfer, at - 1) }
}

internal proof fn last_kept_rises(transfer: Transfer, from: Int, to: Int) {
  require 0 <= from <= to
  decreases to
  claim transfer.last_kept(from) <= transfer.last_kept(to) < to

  if to > 0 { last_kept_rises(transfer, min(from, to - 1), to - 1) }
}

internal proof fn breaks_rise(transfer: Transfer, from: Int, to: Int) {
  require from <= to
  decreases to - from
  claim transfer.breaks_before(from) <= transfer.breaks_before(to)

  if from < to { breaks_rise(transfer, from, to - 1) }
}

internal proof fn next_kept_is_kept(transfer: Transfer, at: Int) {
  decreases max(transfer.capture.size - at, 0)
  claim transfer.next_kept(at) >= transfer.capture.size or transfer.is_kept(transfer.next_kept(at))

  if at < transfer.capture.size and not transfer.is_kept(at) { next_kept_is_kept(transfer, at + 1) }
}

proof fn next_read_is_next(transfer: Transfer, at: Int) {
  spec next = transfer.next_read(at)

  require at >= 0, next < transfer.capture.size
  decreases max(transfer.capture.size - at, 0)

  claim at <= next, transfer.is_read(next), transfer.last_kept(next) == transfer.last_kept(at)
  claim transfer.next_kept(next) == transfer.next_kept(at)
  claim transfer.breaks_before(next) == transfer.breaks_before(at)

  if not transfer.is_read(at) { next_read_is_next(transfer, at + 1) }
}

internal proof fn samples_rise(transfer: Transfer, from: Int, to: Int) {
  require samples_increase(transfer.capture, transfer.capture.size)
  require 0 <= from < to < transfer.capture.size
  decreases to
  claim transfer.sample(from) < transfer.sample(to)

  if from < to - 1 { samples_rise(transfer, from, to - 1) }
}

internal proof fn unread_words_are_passed(transfer: Transfer, from: Int, to: Int) {
  require 0 <= from <= to, transfer.is_read(to), every at in from..to { not transfer.is_read(at) }
  decreases to - from
  claim transfer.next_read(from) == to

  if from < to { unread_words_are_passed(transfer, from + 1, to) }
}
