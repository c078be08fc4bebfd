// Why the Divider adds just the places that a Mapping gives.

part of tape

// Whether nothing has been rejected, overruled or suspected since an earlier state.
spec fn Divider.has_verdicts_of(self, was: Divider) -> Bool {
  identical(@mapping, was.mapping)
    and @rejected == was.rejected
    and @overruled == was.overruled
    and @suspect == was.suspect
}

// The places of the runs that have ended are rightly marked. The open run's aren't marked, since
// each has a frame after it.
spec fn are_marked_so_far(runs: [Run], places: [Place]) -> Bool {
  every place in places {
    if place.run < runs.size { place.is_marked_by(runs) } else { not place.is_unconfirmed }
  }
}

// Whether all that comes before the frame that's so far ahead of a reading has been added.
spec fn Divider.is_before(self, at: Int, ahead: Int) -> Bool {
  @packer.places.size == @mapping.places_before(at) + ahead
    and @runs.size == @mapping.breaks_before(at)
}

spec fn Divider.has_ended(self, at: Int) -> Bool {
  @is_before(at, 0) and frames_before(@runs, @runs.size) == @packer.places.size
}

spec fn Divider.is_next(self, frame: Frame) -> Bool {
  is_next_start(@mapping.rule(), @packer.places.last(), @runs.size, frame.label.word, frame.start)
}

// Whether the open run has so many frames from `first` on, and `next` can be added to it.
spec fn Divider.awaits(self, first: Frame, frames: Int, next: Frame) -> Bool {
  from = frames_before(@runs, @runs.size)
  if frames < 0 or from + frames != @packer.places.size or not @is_next(next) { return false }
  if frames == 0 {
    return first.label == next.label and first.start == next.start
  }

  place = @packer.places[from]
  place.run == @runs.size and place.label == first.label and place.start == first.start
}

spec fn Divider.is_open(self, open: OpenRun) -> Bool {
  @mapping.reads(open.at, open.last)
    and @mapping.is_kept(open.at)
    and @is_before(open.at, 0)
    and @awaits(open.first, open.frames, open.last)
}

// Whether every word before a position has been dealt with, apart from any suspect.
spec fn Divider.has_reached(self, latest: OpenRun?, at: Int) -> Bool {
  suspect = @suspect else return @has_settled(latest, at)
  open = latest else return false
  @has_settled(open, suspect.at)
    and @mapping.reads(suspect.at, suspect.frame)
    and open.last.start < suspect.frame.start
    and not @mapping.carries_on(open.at, suspect.at)
    and @mapping.keeps_none_between(suspect.at, at)
    and @mapping.next_accepted(suspect.at + 1) == @mapping.next_accepted(at)
    and @mapping.overruled_before(suspect.at + 1) == @mapping.overruled_before(at)
}

// Whether each word between the open run and a position is known to be left out.
spec fn Divider.has_settled(self, latest: OpenRun?, at: Int) -> Bool {
  if @overruled != @mapping.overruled_before(at) { return false }
  open = latest else return @has_ended(at) and @runs.is_empty() and @mapping.last_kept(at) == -1
  @is_open(open) and @mapping.last_kept(at) == open.at and @mapping.keeps_none_between(open.at, at)
}

spec fn Mapping.keeps_none_between(self, from: Int, to: Int) -> Bool {
  from < to
    and @sample(from) <= @sample(to - 1)
    and @last_kept(from + 1) == @last_kept(to)
    and @next_kept(from + 1) == @next_kept(to)
    and @places_before(from + 1) == @places_before(to)
    and @breaks_before(from + 1) == @breaks_before(to)
}

spec fn Mapping.comes_next(self, at: Int, frame: Frame) -> Bool {
  @reads(at, frame) and (at == 0 or @sample(at - 1) < frame.start)
}

spec fn Mapping.reads(self, at: Int, frame: Frame) -> Bool {
  @is_accepted(at)
    and frame.label.word == @word(at)
    and frame.start == @sample(at)
    and not frame.is_estimated
}

spec fn Mapping.is_frame(self, at: Int, ahead: Int, frame: Frame) -> Bool {
  @timebase.rate.leads_to(label.label_of(@word(at)), ahead, frame.label)
    and frame.start == @start_of(at, ahead)
    and frame.is_estimated == (ahead > 0)
}

// Whether a run goes on from one reading to the next, which is so many frames later.
spec fn Mapping.joins(self, at: Int, last: Frame, frames: Int, next: Frame) -> Bool {
  @reads(at, last)
    and @is_kept(at)
    and @reads(@next_kept(at + 1), next)
    and @continues(at)
    and frames == @frames_after(at)
}

internal proof fn reading_is_counted(mapping: Mapping, at: Int) {
  require 0 <= at < mapping.capture.size

  spec is_accepted = mapping.is_accepted(at)
  spec is_kept = mapping.is_kept(at)
  spec overruled = mapping.overruled_before(at)
  spec rejected = mapping.rejected_before(at)
  claim mapping.places_before(at + 1) == mapping.places_before(at) + mapping.frames_of(at)
  claim mapping.breaks_before(at + 1)
    == mapping.breaks_before(at) + Int(is_kept and not mapping.continues(at))
  claim mapping.rejected_before(at + 1) == if is_accepted { rejected } else { rejected + [at] }
  claim is_accepted or mapping.next_accepted(at) == mapping.next_accepted(at + 1)
  claim mapping.overruled_before(at + 1)
    == if mapping.is_overruled(at) { overruled + [at] } else { overruled }
  claim mapping.last_kept(at + 1) == if is_kept { at } else { mapping.last_kept(at) }
  claim is_kept or mapping.next_kept(at) == mapping.next_kept(at + 1)
}

proof fn place_is_explained(mapping: Mapping, at: Int, ahead: Int, place: Place) {
  require 0 <= at < mapping.capture.size, mapping.is_place(at, ahead, place)
  claim mapping.has_place(mapping.places_before(at) + ahead, place)
}

proof fn shares_rise(total: Int, part: Int, parts: Int) {
  require 0 <= part < parts <= total
  claim 0 <= share(total, part, parts) < share(total, part + 1, parts) <= total
  claim part + 1 < parts or share(total, part + 1, parts) == total
}

proof fn reading_is_first_frame(mapping: Mapping, at: Int, frame: Frame) {
  require mapping.reads(at, frame)
  claim mapping.is_frame(at, 0, frame), label.label_of(mapping.word(at)) == frame.label

  numbering.number_is_in_day(mapping.rule(), frame.label.word)
}

proof fn bridge_has_ends(mapping: Mapping, at: Int, last: Frame, frames: Int, next: Frame) {
  require mapping.joins(at, last, frames, next)
  claim 1 <= frames <= next.start - last.start
  claim mapping.is_frame(at, 0, last), label.label_of(mapping.word(at)) == last.label
  claim mapping.places_before(at + 1) == mapping.places_before(at) + frames
  claim mapping.breaks_before(at + 1) == mapping.breaks_before(at)

  timebase.frames_have_samples(mapping.timebase, next.start - last.start, frames)
  reading_is_first_frame(mapping, at, last)
}

proof fn frame_is_bridged(
  mapping: Mapping,
  open: OpenRun,
  frames: Int,
  next: Frame,
  ahead: Int,
  place: Place,
  following: Frame,
) {
  spec rule = mapping.rule()

  require mapping.joins(open.at, open.last, frames, next), 0 <= ahead < frames
  require mapping.timebase.rate.leads_to(open.last.label, ahead, place.label),
    place.is_estimated == (ahead > 0)
  require place.start == mapping.start_of(open.at, ahead), place.end == following.start
  require place.run == mapping.breaks_before(open.at)
  require if ahead + 1 < frames {
    mapping.is_frame(open.at, ahead + 1, following)
  } else {
    following == next
  }

  claim mapping.has_place(mapping.places_before(open.at) + ahead, place), place.start < place.end
  claim rule.number(following.label.word) == rule.in_day(rule.number(place.label.word) + 1)

  bridge_has_ends(mapping, open.at, open.last, frames, next)
  shares_rise(next.start - open.last.start, ahead, frames)
  numbering.number_is_in_day(rule, next.label.word)
}

proof fn run_is_ended(mapping: Mapping, at: Int, last: Frame, place: Place) {
  require mapping.reads(at, last),
    mapping.is_kept(at),
    not mapping.continues(at),
    place == Place { ..last.until(place.end, place.run), is_unconfirmed: place.is_unconfirmed }
  require place.run == mapping.breaks_before(at), place.end == mapping.end_of_run(at)
  claim mapping.has_place(mapping.places_before(at), place)
  claim mapping.places_before(at + 1) == mapping.places_before(at) + 1
  claim mapping.breaks_before(at + 1) == mapping.breaks_before(at) + 1

  reading_is_first_frame(mapping, at, last)
}

proof fn no_run_is_open(rule: Numbering, runs: [Run], places: [Place]) {
  require are_in_order(rule, places), lists_runs(runs, places)
  require frames_before(runs, runs.size) == places.size
  claim every place in places { place.run < runs.size }

  if runs.size > 0 {
    prove runs[runs.size - 1].sums_up(runs.size - 1, places, frames_before(runs, runs.size - 1))
  }

  prove every at, place in places { place.run < runs.size } by {
    places_are_sorted(rule, places, at, places.size - 1)
  }
}

proof fn run_is_listed(runs: [Run], places: [Place], run: Run) {
  spec from = frames_before(runs, runs.size)
  spec longer = runs + [run]

  require lists_runs(runs, places), run.sums_up(runs.size, places, from)

  claim lists_runs(longer, places), frames_before(longer, longer.size) == from + run.frames
}

// A steady frame passes the full check.
proof fn steady_frame_continues(
  mapping: Mapping,
  steady: Steady,
  capture: [Reading],
  from: Int,
  at: Int,
) {
  require 0 <= from <= at < capture.size - 1,
    mapping.capture == capture,
    steady.suits(mapping.timebase)
  require mapping.is_kept(at), steady.is_steady(capture[from..], at - from)

  spec rule = mapping.rule()
  claim mapping.is_kept(at + 1), mapping.continues(at), mapping.frames_after(at) == 1
  claim mapping.sample(at) < mapping.sample(at + 1) <= max_sample
  claim rule.number(mapping.word(at + 1)) == rule.in_day(rule.number(mapping.word(at)) + 1)

  prove mapping.is_accepted(at + 1)
  numbering.number_is_in_day(rule, mapping.word(at + 1))
  timebase.lengths_between_are_about(
    mapping.timebase,
    steady.shortest,
    mapping.sample(at + 1) - mapping.sample(at),
    steady.longest,
  )
  neighbors_are_kept(mapping, at)
}

proof fn stretch_is_counted(
  mapping: Mapping,
  steady: Steady,
  capture: [Reading],
  from: Int,
  count: Int,
) {
  spec to = from + count

  require 0 <= from <= to < capture.size, mapping.capture == capture, steady.suits(mapping.timebase)
  require mapping.is_kept(from), -max_sample <= mapping.sample(from) <= max_sample
  require every at in 0..count { steady.is_steady(capture[from..], at) }
  decreases count

  claim mapping.is_kept(to), -max_sample <= mapping.sample(to) <= max_sample
  claim mapping.places_before(to) == mapping.places_before(from) + count
  claim mapping.breaks_before(to) == mapping.breaks_before(from)
  claim mapping.rejected_before(to + 1) == mapping.rejected_before(from)
  claim mapping.overruled_before(to + 1) == mapping.overruled_before(from + 1)
  claim mapping.last_kept(to + 1) == to
  claim every at in from + 1..=to { sample_increases(capture, at) }

  if count > 0 {
    stretch_is_counted(mapping, steady, capture, from, count - 1)
    steady_frame_continues(mapping, steady, capture, from, to - 1)
  }
}

proof fn steady_place_is_explained(
  mapping: Mapping,
  steady: Steady,
  capture: [Reading],
  from: Int,
  frame: Int,
  run: Size,
) {
  spec at = from + frame

  require 0 <= from <= at < capture.size - 1,
    mapping.capture == capture,
    steady.suits(mapping.timebase)
  require mapping.is_kept(from),
    -max_sample <= mapping.sample(from) <= max_sample,
    run == mapping.breaks_before(from)
  require every each in 0..=frame { steady.is_steady(capture[from..], each) }

  spec place = place_as_read(capture[from..], run, frame)
  claim mapping.has_place(mapping.places_before(from) + frame, place)
  claim is_next_start(mapping.rule(), place, run, mapping.word(at + 1), mapping.sample(at + 1))

  stretch_is_counted(mapping, steady, capture, from, frame)
  steady_frame_continues(mapping, steady, capture, from, at)
  place_is_explained(mapping, at, 0, place)
}

proof fn stretch_is_explained(was: Divider, open: OpenRun, capture: [Reading], count: Int) {
  spec to = open.at + count

  require was.is_open(open), was.mapping.capture == capture, open.at <= to < capture.size
  require every at in 0..count { was.packer.steady.is_steady(capture[open.at..], at) }

  spec run = was.runs.size
  spec places = was.packer.places + places_as_read(capture[open.at..], run, count)
  claim was.mapping.explains(places)
  claim is_next_start(was.mapping.rule(), places.last(), run, capture[to].word, capture[to].sample)

  if count > 0 {
    steady_place_is_explained(was.mapping, was.packer.steady, capture, open.at, count - 1, run)
  }
}
