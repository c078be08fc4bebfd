// Goes through a capture once, and turns it into runs and the places of their frames.

part of tape

// A frame whose end isn't known yet.
type Frame { label: Label, start: Sample, is_estimated: Bool = false }

// A reading that doesn't continue the run before it, and its position in the capture. The next
// reading shows whether it was misread, or begins a run.
type Suspect { frame: Frame, at: Size }

// A run that hasn't ended. It has `frames` frames before `last`, which hasn't been added yet, and
// was read at position `at` of the capture.
type OpenRun { first: Frame, last: Frame, frames: Size = 0, at: ProofOnly<Int> }

type Divider {
  max_dropout: Size,
  packer: Packer,
  runs: List<Run> = [],
  rejected: List<Size> = [],
  overruled: List<Size> = [],
  suspect: Suspect? = none,
  mapping: ProofOnly<Mapping>,
}
  claim @max_dropout == @mapping.max_dropout, @packer.steady.suits(@mapping.timebase)
  claim @mapping.explains(@packer.places), lists_runs(@runs, @packer.places)
  claim are_marked_so_far(@runs, @packer.places)

fn Divider.divide(edit self, timebase: Timebase, capture: [Reading]) fails InvalidCapture {
  proved require identical(@mapping.timebase, timebase), @mapping.capture == capture
  proved require @packer.places.is_empty(), @runs.is_empty(), @rejected.is_empty()
  proved require @overruled.is_empty(), @suspect is none
  claim identical(@mapping, old @mapping), succeeds == samples_increase(capture, capture.size)
  claim if fails problem { problem.is_first_in(capture) }
  claim if succeeds {
    @has_ended(capture.size)
      and @rejected == @mapping.rejected_before(capture.size)
      and @overruled == @mapping.overruled_before(capture.size)
  }

  var latest: OpenRun? = none, at = 0
  while at < capture.size {
    invariant identical(@mapping, old @mapping), 0 <= at <= capture.size
    invariant @has_reached(latest, at), @rejected == @mapping.rejected_before(at)
    decreases capture.size - at

    start = Sample.of(capture[at].sample) else fail :out_of_range(at)
    if at > 0 and start <= capture[at - 1].sample { fail :out_of_order(at) }
    proof reading_is_counted(@mapping, at)
    label = timebase.rate.from_word(capture[at].word) catch _ {
      @rejected.push(at)
      at += 1
      continue
    }

    open = @follow(timebase, latest, Frame { label, start }, at)
    longer = if @suspect is none { @add_steady(open, capture, at) } else { open }
    at += longer.frames - open.frames + 1
    latest = longer
  }

  if latest is some(unsettled) {
    open = @settle(timebase, unsettled, none, proof_only(at))
    @end_run(timebase, open, Int.max_value())
  }
}

// Takes in the next reading, as the last frame of the open run or else as its suspect.
fn Divider.follow(
  edit self,
  timebase: Timebase,
  latest: OpenRun?,
  next: Frame,
  at: Size,
) -> OpenRun {
  proved require identical(@mapping.timebase, timebase), @has_reached(latest, at)
  proved require @mapping.comes_next(at, next)
  claim identical(@mapping, old @mapping), @rejected == old @rejected
  claim @has_reached(result, at + 1), @suspect is not none or result.at == at

  proof reading_is_counted(@mapping, at)
  unsettled = latest else return OpenRun { first: next, last: next, at: proof_only(at) }
  open = @settle(timebase, unsettled, next, proof_only(at))
  frames = @frames_to(timebase, open.last, next) else {
    @suspect = Suspect { frame: next, at }
    return open
  }

  @bridge(timebase, open, next, frames)
  OpenRun { first: open.first, last: next, frames: open.frames + frames, at: proof_only(at) }
}

// Overrules a run's suspect, or else ends the run there. Returns the run that's then open.
inline fn Divider.settle(
  edit self,
  timebase: Timebase,
  open: OpenRun,
  next: Frame?,
  at: ProofOnly<Int>,
) -> OpenRun {
  proved require identical(@mapping.timebase, timebase), @has_reached(open, at)
  proved require if next is some(frame) {
    @mapping.comes_next(at, frame)
  } else {
    at == @mapping.capture.size
  }

  claim identical(@mapping, old @mapping), @rejected == old @rejected
  claim @suspect is none, @has_reached(result, at)

  suspect = @suspect.take() else return open
  proof reading_is_counted(@mapping, suspect.at)
  proof unfold @mapping.is_misread_after(open.at, suspect.at)
  if next is some(frame) and @is_misread(timebase, open.last, suspect.frame, frame) {
    @overruled.push(suspect.at)
    return open
  }

  @end_run(timebase, open, suspect.frame.start)
  OpenRun { first: suspect.frame, last: suspect.frame, at: proof_only(suspect.at) }
}

// Whether the readings on each side of a suspect agree with each other, and not with it.
inline fn Divider.is_misread(
  self,
  timebase: Timebase,
  last: Frame,
  suspect: Frame,
  next: Frame,
) -> Bool {
  proved require timebase.rate.has(last.label), timebase.rate.has(suspect.label)
  proved require timebase.rate.has(next.label)

  @max_dropout > 0
    and @frames_to(timebase, last, next) is not none
    and @frames_to(timebase, suspect, next) is none
}

// How many frames later one reading is than another, if it continues that one's run.
inline fn Divider.frames_to(self, timebase: Timebase, from: Frame, to: Frame) -> Int? {
  proved require timebase.rate.has(from.label), timebase.rate.has(to.label)

  frames = try distance(timebase, from, to)
  if frames - 1 <= @max_dropout { frames } else { none }
}

// How many frames apart two frames are, if their labels and their samples agree on it.
inline fn distance(timebase: Timebase, from: Frame, to: Frame) -> Int? {
  spec rule = timebase.rate.rule
  spec frames = rule.in_day(rule.number(to.label.word) - rule.number(from.label.word))
  proved require timebase.rate.has(from.label), timebase.rate.has(to.label)
  claim (result is not none) == (frames > 0 and timebase.lasts_about(to.start - from.start, frames))
  claim if result is some(found) { found == frames }

  apart = timebase.rate.frames_between(from.label, to.label)
  if apart > 0 and timebase.is_about(to.start - from.start, apart) { apart } else { none }
}

// Adds a run's last reading, and the frames that were missed before the next.
inline fn Divider.bridge(edit self, timebase: Timebase, open: OpenRun, next: Frame, frames: Int) {
  proved require identical(@mapping.timebase, timebase), @is_open(open)
  proved require @mapping.joins(open.at, open.last, frames, next)
  claim @has_verdicts_of(old self),
    @is_before(open.at + 1, 0),
    @awaits(open.first, open.frames + frames, next)

  proof bridge_has_ends(@mapping, open.at, open.last, frames, next)
  var frame = open.last
  for ahead in 1..frames + 1 {
    // Each frame before `frame` has been added, and nothing else has changed.
    invariant @has_verdicts_of(old self), @is_before(open.at, ahead - 1)
    invariant @awaits(open.first, open.frames + ahead - 1, frame)
    invariant if ahead <= frames {
      @mapping.is_frame(open.at, ahead - 1, frame)
    } else {
      frame == next
    }

    following = if ahead < frames {
      estimate(timebase.rate, open.last, next, ahead, frames)
    } else {
      next
    }

    proof frame_is_bridged(
      @mapping,
      open,
      frames,
      next,
      ahead - 1,
      frame.until(following.start, @runs.size),
      following,
    )
    @add(frame.until(following.start, @runs.size))
    frame = following
  }
}

// The frame that's `ahead` frames after `from`, in the dropout before `to`, which is `frames`
// after.
fn estimate(rate: Rate, from: Frame, to: Frame, ahead: Int, frames: Int) -> Frame {
  require 0 < ahead < frames
  proved require rate.has(from.label), to.start - from.start >= frames
  claim rate.leads_to(from.label, ahead, result.label), result.is_estimated
  claim result.start == from.start + share(to.start - from.start, ahead, frames)

  offset = (to.start - from.start).mul_div(ahead, frames, :half_up) else never
  Frame { label: rate.step(from.label, ahead), start: from.start + offset, is_estimated: true }
}

// Nothing marks the end of a run's last frame, so it lasts a nominal frame, or until the next run.
fn Divider.end_run(edit self, timebase: Timebase, open: OpenRun, next_start: Int) {
  proved require identical(@mapping.timebase, timebase), @is_open(open)
  proved require not @mapping.continues(open.at)
  proved require open.last.start < next_start,
    next_start == @mapping.sample(@mapping.next_kept(open.at + 1))
  claim @has_verdicts_of(old self), @has_ended(open.at + 1)
  claim @packer.places.last() is some(added)
    and added.run == @runs.size - 1
    and added.end <= next_start

  OpenRun { first, last, frames, .. } = open
  end = min(last.start + timebase.frame_length(), next_start)

  // A run's length is only known as it ends. If that's one frame, this is its only place.
  place = Place { ..last.until(end, @runs.size), is_unconfirmed: frames == 0 }
  proof run_is_ended(@mapping, open.at, last, place)
  proof if frames == 0 { no_run_is_open(@packer.rule, @runs, @packer.places) }
  @packer.add(place)
  run = Run { first: first.label, last: last.label, frames: frames + 1, start: first.start, end }
  proof run_is_listed(@runs, @packer.places, run)
  @runs.push(run)
}

// Adds the steady frames from a run's last reading on, and returns the longer run.
inline fn Divider.add_steady(edit self, open: OpenRun, capture: [Reading], at: Size) -> OpenRun {
  proved require @is_open(open), at == open.at, @mapping.capture == capture
  claim @has_verdicts_of(old self),
    @is_open(result),
    at <= result.at,
    result.at == at + result.frames - open.frames
  claim @mapping.rejected_before(result.at + 1) == @mapping.rejected_before(at)
  claim @mapping.overruled_before(result.at + 1) == @mapping.overruled_before(at + 1)
  claim @mapping.last_kept(result.at + 1) == result.at
  claim every later in at + 1..=result.at { sample_increases(capture, later) }

  count = @packer.add_steady(@runs.size, open.last.label, capture[at..])
  proof {
    stretch_is_counted(@mapping, @packer.steady, capture, at, count)
    stretch_is_explained(old self, open, capture, count)
  }

  Reading { word, sample } = capture[at + count]
  last = Frame { label: Label.of_checked(word), start: sample }
  OpenRun { first: open.first, last, frames: open.frames + count, at: proof_only(at + count) }
}

// Adds a frame to the open run, which goes on after it.
inline fn Divider.add(edit self, place: Place) {
  proved require @mapping.has_place(@packer.places.size, place)
  proved require can_follow(@mapping.rule(), @packer.places.last(), place)
  proved require place.run == @runs.size, not place.is_unconfirmed
  claim @has_verdicts_of(old self),
    @runs == old @runs,
    @packer.places == old @packer.places + [place]

  @packer.add(place)
}

inline fn Frame.until(self, end: Int, run: Size) -> Place {
  Place { label: @label, run, start: @start, end, is_estimated: @is_estimated }
}
