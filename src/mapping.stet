// What a capture's tape has to be, a reading at a time. `Tape.new` is proved to give just this.
//
// A reading is *accepted* if its word is a label of the rate, and is otherwise *rejected*. One
// that's accepted is then either *overruled*, as a lone misread, or *kept*.

part of tape

// The arguments of `Tape.new`. Each `at` below is a position in the capture.
pub spec data Mapping { timebase: Timebase, capture: List<Reading>, max_dropout: Size }

// Whether a tape has every place that the kept readings give, and no other, each rightly marked.
pub spec fn Mapping.gives(self, tape: Tape) -> Bool {
  tape.places.size == @places_before(@capture.size)
    and @explains(tape.places)
    and (every place in tape.places { place.is_marked_by(tape.runs) })
    and tape.rejected == @rejected_before(@capture.size)
    and tape.overruled == @overruled_before(@capture.size)
    and tape.rule == @rule()
}

// This is the whole rule for the mark: a place is unconfirmed just if its run has one frame.
pub spec fn Place.is_marked_by(self, runs: [Run]) -> Bool {
  @run < runs.size and @is_unconfirmed == (runs[@run].frames == 1)
}

internal spec fn Mapping.explains(self, places: [Place]) -> Bool {
  every index, place in places { @has_place(index, place) }
}

internal spec fn Mapping.has_place(self, index: Int, place: Place) -> Bool {
  opaque
  any at in 0..@capture.size { @is_place(at, index - @places_before(at), place) }
}

// Whether this is the place of a reading, or of the estimated frame that's `ahead` frames after it.
internal spec fn Mapping.is_place(self, at: Int, ahead: Int, place: Place) -> Bool {
  opaque
  0 <= ahead < @frames_of(at)
    and @timebase.rate.leads_to(label.label_of(@word(at)), ahead, place.label)
    and place.run == @breaks_before(at)
    and place.start == @start_of(at, ahead)
    and place.end == (if @continues(at) { @start_of(at, ahead + 1) } else { @end_of_run(at) })
    and place.is_estimated == (ahead > 0)
}

// Whether a reading's run goes on to the next one that's kept.
internal spec fn Mapping.continues(self, at: Int) -> Bool {
  opaque

  claim if result { @frames_after(at) > 0 }

  @next_kept(at + 1) < @capture.size and @carries_on(at, @next_kept(at + 1))
}

// Whether a later reading would carry on an earlier one's run. It would if it's no more than a
// dropout later, and the samples agree on how many frames that is.
internal spec fn Mapping.carries_on(self, from: Int, to: Int) -> Bool {
  frames = @frames_between(from, to)
  1 <= frames <= @max_dropout + 1 and @timebase.lasts_about(@sample(to) - @sample(from), frames)
}

internal spec fn Mapping.frames_between(self, from: Int, to: Int) -> Int {
  @rule().in_day(@rule().number(@word(to)) - @rule().number(@word(from)))
}

// How far it is to the next reading that's kept, by the labels and by the samples.
internal spec fn Mapping.frames_after(self, at: Int) -> Int {
  @frames_between(at, @next_kept(at + 1))
}

internal spec fn Mapping.samples_after(self, at: Int) -> Int {
  @sample(@next_kept(at + 1)) - @sample(at)
}

// A dropout's frames are spread evenly.
internal spec fn Mapping.start_of(self, at: Int, ahead: Int) -> Int {
  @sample(at) + share(@samples_after(at), ahead, @frames_after(at))
}

// This is `total * part / parts`, to the nearest whole number.
spec fn share(total: Int, part: Int, parts: Int) -> Int {
  opaque

  claim part != 0 or result == 0

  if part > 0 and parts > 0 { (2 * total * part + parts) / (2 * parts) } else { 0 }
}

spec fn Mapping.end_of_run(self, at: Int) -> Int {
  min(@sample(at) + @timebase.frame_length(), @sample(@next_kept(at + 1)))
}

// A reading's own frame, and those of any dropout after it.
internal spec fn Mapping.frames_of(self, at: Int) -> Int {
  if not @is_kept(at) { 0 } else if @continues(at) { @frames_after(at) } else { 1 }
}

internal spec fn Mapping.places_before(self, at: Int) -> Int {
  opaque

  claim result >= 0, at > 0 or result == 0

  if at <= 0 { 0 } else { @places_before(at - 1) + @frames_of(at - 1) }
}

internal spec fn Mapping.breaks_before(self, at: Int) -> Int {
  opaque

  claim at > 0 or result == 0

  if at <= 0 {
    0
  } else {
    @breaks_before(at - 1) + Int(@is_kept(at - 1) and not @continues(at - 1))
  }
}

internal spec fn Mapping.rejected_before(self, at: Int) -> [Int] {
  opaque

  claim at > 0 or result.size == 0

  if at <= 0 { return [] }
  if @is_accepted(at - 1) { @rejected_before(at - 1) } else { @rejected_before(at - 1) + [at - 1] }
}

internal spec fn Mapping.overruled_before(self, at: Int) -> [Int] {
  opaque

  claim at > 0 or result.size == 0

  if at <= 0 { return [] }
  earlier = @overruled_before(at - 1)
  if @is_overruled(at - 1) { earlier + [at - 1] } else { earlier }
}

internal spec fn Mapping.is_kept(self, at: Int) -> Bool {
  @is_accepted(at) and not @is_overruled(at)
}

internal spec fn Mapping.is_overruled(self, at: Int) -> Bool {
  @is_accepted(at) and @is_misread_after(@last_kept(at), at)
}

// Whether a reading is a lone misread, if `last` is the last one that was kept before it.
internal spec fn Mapping.is_misread_after(self, last: Int, at: Int) -> Bool {
  opaque
  next = @next_accepted(at + 1)
  @max_dropout >= 1
    and last >= 0
    and not @carries_on(last, at)
    and next < @capture.size
    and not @carries_on(at, next)
    and @carries_on(last, next)
}

// The last reading before here that's kept, or else -1.
internal spec fn Mapping.last_kept(self, at: Int) -> Int {
  opaque

  claim at > 0 or result == -1

  if at <= 0 { return -1 }
  last = @last_kept(at - 1)
  if @is_accepted(at - 1) and not @is_misread_after(last, at - 1) { at - 1 } else { last }
}

// The first reading from here on that's kept, or else the end of the capture.
internal spec fn Mapping.next_kept(self, at: Int) -> Int {
  opaque

  decreases max(@capture.size - at, 0)
  claim if at >= @capture.size or @is_kept(at) { result == at }

  if at >= @capture.size or @is_kept(at) { at } else { @next_kept(at + 1) }
}

// The first reading from here on that's a label, or else the end of the capture.
internal spec fn Mapping.next_accepted(self, at: Int) -> Int {
  opaque

  decreases max(@capture.size - at, 0)
  claim if at >= @capture.size or @is_accepted(at) { result == at }

  if at >= @capture.size or @is_accepted(at) { at } else { @next_accepted(at + 1) }
}

internal spec fn Mapping.is_accepted(self, at: Int) -> Bool {
  0 <= at < @capture.size and @timebase.rate.accepts(@capture[at].word)
}

internal spec fn Mapping.word(self, at: Int) -> u64 {
  if 0 <= at < @capture.size { @capture[at].word } else { 0 }
}

internal spec fn Mapping.sample(self, at: Int) -> Int {
  if 0 <= at < @capture.size { @capture[at].sample } else { Int.max_value() }
}

internal spec fn Mapping.rule(self) -> Numbering { @timebase.rate.rule }

// Whether the first so many samples of a capture are in range, and increase.
pub spec fn samples_increase(capture: [Reading], count: Int) -> Bool {
  every at in 0..min(count, capture.size) { sample_increases(capture, at) }
}

spec fn sample_increases(capture: [Reading], at: Int) -> Bool {
  opaque
  0 <= at < capture.size
    and -max_sample <= capture[at].sample <= max_sample
    and (at == 0 or capture[at - 1].sample < capture[at].sample)
}

// Whether a refusal names the first bad sample, and what's wrong with it.
pub spec fn InvalidCapture.is_first_in(self, capture: [Reading]) -> Bool {
  at = match self {
    :out_of_order(position) | :out_of_range(position) => position
  }

  at < capture.size
    and samples_increase(capture, at)
    and not sample_increases(capture, at)
    and (self is :out_of_order(_)) == (-max_sample <= capture[at].sample <= max_sample)
}
