// Why the Divider adds just the places that a Transfer gives.

part of tape

spec fn Divider.keeps(self, was: Divider) -> Bool {
  identical(@transfer, was.transfer)
    and @rejected == was.rejected
    and @overruled == was.overruled
    and @suspect == was.suspect
}

// Whether all that comes before a step of a reading has been added.
spec fn Divider.is_before(self, at: Int, step: Int) -> Bool {
  @packer.places.size == @transfer.places_before(at) + step
    and @runs.size == @transfer.breaks_before(at)
}

spec fn Divider.has_ended(self, at: Int) -> Bool {
  @is_before(at, 0) and frames_before(@runs, @runs.size) == @packer.places.size
}

spec fn Divider.is_next(self, frame: Frame) -> Bool {
  is_next_start(@transfer.rule(), @packer.places.last(), @runs.size, frame.label.word, frame.start)
}

// Whether the open run has so many frames from `first` on, and `next` can be added to it.
spec fn Divider.awaits(self, first: Frame, frames: Int, next: Frame) -> Bool {
  from = frames_before(@runs, @runs.size)
  if frames < 0 or from + frames != @packer.places.size or not @is_next(next) { return false }
  if frames == 0 {
    return first.label == next.label and first.start == next.start
  }

  place = @packer.places[from]
  place.run == @runs.size and place.label == first.label and place.start == first.start
}

spec fn Divider.is_open(self, open: OpenRun) -> Bool {
  @transfer.reads(open.at, open.last)
    and @transfer.is_kept(open.at)
    and @is_before(open.at, 0)
    and @awaits(open.first, open.frames, open.last)
}

// Whether every word before a position has been dealt with, apart from any suspect.
spec fn Divider.has_reached(self, latest: OpenRun?, at: Int) -> Bool {
  suspect = @suspect else return @has_settled(latest, at)
  open = latest else return false
  @has_settled(open, suspect.at)
    and @transfer.reads(suspect.at, suspect.frame)
    and open.last.start < suspect.frame.start
    and not @transfer.carries_on(open.at, suspect.at)
    and @transfer.keeps_none_between(suspect.at, at)
    and @transfer.next_read(suspect.at + 1) == @transfer.next_read(at)
    and @transfer.overruled_before(suspect.at + 1) == @transfer.overruled_before(at)
}

// Whether each word between the open run and a position is known to be left out.
spec fn Divider.has_settled(self, latest: OpenRun?, at: Int) -> Bool {
  if @overruled != @transfer.overruled_before(at) { return false }
  open = latest else return @has_ended(at) and @runs.is_empty() and @transfer.last_kept(at) == -1
  @is_open(open)
    and @transfer.last_kept(at) == open.at
    and @transfer.keeps_none_between(open.at, at)
}

spec fn Transfer.keeps_none_between(self, from: Int, to: Int) -> Bool {
  from < to
    and @sample(from) <= @sample(to - 1)
    and @last_kept(from + 1) == @last_kept(to)
    and @next_kept(from + 1) == @next_kept(to)
    and @places_before(from + 1) == @places_before(to)
    and @breaks_before(from + 1) == @breaks_before(to)
}

spec fn Transfer.comes_next(self, at: Int, frame: Frame) -> Bool {
  @reads(at, frame) and (at == 0 or @sample(at - 1) < frame.start)
}

spec fn Transfer.reads(self, at: Int, frame: Frame) -> Bool {
  @is_read(at)
    and frame.label.word == @word(at)
    and frame.start == @sample(at)
    and not frame.is_estimated
}

spec fn Transfer.is_frame(self, at: Int, step: Int, frame: Frame) -> Bool {
  @timebase.rate.leads_to(label.label_of(@word(at)), step, frame.label)
    and frame.start == @start_of(at, step)
    and frame.is_estimated == (step > 0)
}

// Whether a run goes on from one reading to the next, which is so many frames later.
spec fn Transfer.joins(self, at: Int, last: Frame, frames: Int, next: Frame) -> Bool {
  @reads(at, last)
    and @is_kept(at)
    and @reads(@next_kept(at + 1), next)
    and @continues(at)
    and frames == @frames_after(at)
}

internal proof fn reading_is_counted(transfer: Transfer, at: Int) {
  require 0 <= at < transfer.capture.size

  spec is_read = transfer.is_read(at)
  spec is_kept = transfer.is_kept(at)
  spec overruled = transfer.overruled_before(at)
  spec unread = transfer.unread_before(at)
  claim transfer.places_before(at + 1) == transfer.places_before(at) + transfer.frames_of(at)
  claim transfer.breaks_before(at + 1)
    == transfer.breaks_before(at) + Int(is_kept and not transfer.continues(at))
  claim transfer.unread_before(at + 1) == if is_read { unread } else { unread + [at] }
  claim is_read or transfer.next_read(at) == transfer.next_read(at + 1)
  claim transfer.overruled_before(at + 1)
    == if transfer.is_overruled(at) { overruled + [at] } else { overruled }
  claim transfer.last_kept(at + 1) == if is_kept { at } else { transfer.last_kept(at) }
  claim is_kept or transfer.next_kept(at) == transfer.next_kept(at + 1)
}

proof fn place_is_explained(transfer: Transfer, at: Int, step: Int, place: Place) {
  require 0 <= at < transfer.capture.size, transfer.is_place(at, step, place)
  claim transfer.has_place(transfer.places_before(at) + step, place)
}

proof fn shares_rise(total: Int, part: Int, parts: Int) {
  require 0 <= part < parts <= total
  claim 0 <= share(total, part, parts) < share(total, part + 1, parts) <= total
  claim part + 1 < parts or share(total, part + 1, parts) == total
}

proof fn reading_is_first_frame(transfer: Transfer, at: Int, frame: Frame) {
  require transfer.reads(at, frame)
  claim transfer.is_frame(at, 0, frame), label.label_of(transfer.word(at)) == frame.label

  numbering.number_is_in_day(transfer.rule(), frame.label.word)
}

proof fn bridge_has_ends(transfer: Transfer, at: Int, last: Frame, frames: Int, next: Frame) {
  require transfer.joins(at, last, frames, next)
  claim 1 <= frames <= next.start - last.start
  claim transfer.is_frame(at, 0, last), label.label_of(transfer.word(at)) == last.label
  claim transfer.places_before(at + 1) == transfer.places_before(at) + frames
  claim transfer.breaks_before(at + 1) == transfer.breaks_before(at)

  timebase.frames_have_samples(transfer.timebase, next.start - last.start, frames)
  reading_is_first_frame(transfer, at, last)
}

proof fn frame_is_bridged(
  transfer: Transfer,
  open: OpenRun,
  frames: Int,
  next: Frame,
  step: Int,
  place: Place,
  following: Frame,
) {
  spec rule = transfer.rule()

  require transfer.joins(open.at, open.last, frames, next), 0 <= step < frames
  require transfer.timebase.rate.leads_to(open.last.label, step, place.label),
    place.is_estimated == (step > 0)
  require place.start == transfer.start_of(open.at, step), place.end == following.start
  require place.run == transfer.breaks_before(open.at)
  require if step + 1 < frames {
    transfer.is_frame(open.at, step + 1, following)
  } else {
    following == next
  }

  claim transfer.has_place(transfer.places_before(open.at) + step, place), place.start < place.end
  claim rule.number(following.label.word) == rule.in_day(rule.number(place.label.word) + 1)

  bridge_has_ends(transfer, open.at, open.last, frames, next)
  shares_rise(next.start - open.last.start, step, frames)
  numbering.number_is_in_day(rule, next.label.word)
}

proof fn run_is_ended(transfer: Transfer, at: Int, last: Frame, place: Place) {
  require transfer.reads(at, last),
    transfer.is_kept(at),
    not transfer.continues(at),
    place == Place { ..last.until(place.end, place.run), is_unconfirmed: place.is_unconfirmed }
  require place.run == transfer.breaks_before(at), place.end == transfer.end_of_run(at)
  claim transfer.has_place(transfer.places_before(at), place)
  claim transfer.places_before(at + 1) == transfer.places_before(at) + 1
  claim transfer.breaks_before(at + 1) == transfer.breaks_before(at) + 1

  reading_is_first_frame(transfer, at, last)
}

proof fn last_run_is_over(runs: [Run], places: [Place]) {
  require lists_runs(runs, places), frames_before(runs, runs.size) == places.size
  claim places.last()?.run != runs.size
}

proof fn run_is_listed(runs: [Run], places: [Place], run: Run) {
  spec from = frames_before(runs, runs.size)
  spec longer = runs + [run]

  require lists_runs(runs, places), run.sums_up(runs.size, places, from)

  claim lists_runs(longer, places), frames_before(longer, longer.size) == from + run.frames
}

// No place of a run but its last can be unconfirmed, and the run says whether that one is.
proof fn places_are_marked(rule: Numbering, runs: [Run], places: [Place], count: Int) {
  require are_in_order(rule, places), lists_runs(runs, places), 0 <= count <= runs.size
  decreases count
  claim every at, place in places { at >= frames_before(runs, count) or place.is_marked_by(runs) }

  if count > 0 {
    (from, to) = (frames_before(runs, count - 1), frames_before(runs, count))
    places_are_marked(rule, runs, places, count - 1)
    prove runs[count - 1].sums_up(count - 1, places, from), to == from + runs[count - 1].frames
    prove every at in from..to { places[at].is_marked_by(runs) } by {
      places_are_sorted(rule, places, from, at)
      if at + 1 < to { place_follows(rule, places, at + 1) }
    }
  }
}

// A steady frame passes the full check.
proof fn steady_frame_continues(
  transfer: Transfer,
  steady: Steady,
  capture: [Reading],
  from: Int,
  at: Int,
) {
  require 0 <= from <= at < capture.size - 1,
    transfer.capture == capture,
    steady.suits(transfer.timebase)
  require transfer.is_kept(at), steady.is_steady(capture[from..], at - from)

  spec rule = transfer.rule()
  claim transfer.is_kept(at + 1), transfer.continues(at), transfer.frames_after(at) == 1
  claim transfer.sample(at) < transfer.sample(at + 1) <= max_sample
  claim rule.number(transfer.word(at + 1)) == rule.in_day(rule.number(transfer.word(at)) + 1)

  prove transfer.is_read(at + 1)
  numbering.number_is_in_day(rule, transfer.word(at + 1))
  timebase.lengths_between_are_about(
    transfer.timebase,
    steady.shortest,
    transfer.sample(at + 1) - transfer.sample(at),
    steady.longest,
  )
  neighbors_are_kept(transfer, at)
}

proof fn stretch_is_counted(
  transfer: Transfer,
  steady: Steady,
  capture: [Reading],
  from: Int,
  count: Int,
) {
  spec to = from + count

  require 0 <= from <= to < capture.size,
    transfer.capture == capture,
    steady.suits(transfer.timebase)
  require transfer.is_kept(from), -max_sample <= transfer.sample(from) <= max_sample
  require every at in 0..count { steady.is_steady(capture[from..], at) }
  decreases count

  claim transfer.is_kept(to), -max_sample <= transfer.sample(to) <= max_sample
  claim transfer.places_before(to) == transfer.places_before(from) + count
  claim transfer.breaks_before(to) == transfer.breaks_before(from)
  claim transfer.unread_before(to + 1) == transfer.unread_before(from)
  claim transfer.overruled_before(to + 1) == transfer.overruled_before(from + 1)
  claim transfer.last_kept(to + 1) == to
  claim every at in from + 1..=to { sample_increases(capture, at) }

  if count > 0 {
    stretch_is_counted(transfer, steady, capture, from, count - 1)
    steady_frame_continues(transfer, steady, capture, from, to - 1)
  }
}

proof fn steady_place_is_explained(
  transfer: Transfer,
  steady: Steady,
  capture: [Reading],
  from: Int,
  frame: Int,
  run: Size,
) {
  spec at = from + frame

  require 0 <= from <= at < capture.size - 1,
    transfer.capture == capture,
    steady.suits(transfer.timebase)
  require transfer.is_kept(from),
    -max_sample <= transfer.sample(from) <= max_sample,
    run == transfer.breaks_before(from)
  require every each in 0..=frame { steady.is_steady(capture[from..], each) }

  spec place = place_as_read(capture[from..], run, frame)
  claim transfer.has_place(transfer.places_before(from) + frame, place)
  claim is_next_start(transfer.rule(), place, run, transfer.word(at + 1), transfer.sample(at + 1))

  stretch_is_counted(transfer, steady, capture, from, frame)
  steady_frame_continues(transfer, steady, capture, from, at)
  place_is_explained(transfer, at, 0, place)
}

proof fn stretch_is_explained(was: Divider, open: OpenRun, capture: [Reading], count: Int) {
  spec to = open.at + count

  require was.is_open(open), was.transfer.capture == capture, open.at <= to < capture.size
  require every at in 0..count { was.packer.steady.is_steady(capture[open.at..], at) }

  spec run = was.runs.size
  spec places = was.packer.places + places_as_read(capture[open.at..], run, count)
  claim was.transfer.explains(places)
  claim is_next_start(was.transfer.rule(), places.last(), run, capture[to].word, capture[to].sample)

  if count > 0 {
    steady_place_is_explained(was.transfer, was.packer.steady, capture, open.at, count - 1, run)
  }
}
