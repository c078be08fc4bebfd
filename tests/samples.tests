import timecode { Rate, Timebase, fps_24, fps_25, fps_29_97, fps_29_97_drop }

test "NTSC at 48 kHz has 8008 samples in every five frames, for ever" {
  timebase = Timebase.new(fps_29_97, 48_000)
  cycle = each(-1_000_000_000_000, -1, 0, 1, 1_000_000_000_000)
  for frame, start in [0, 1602, 3203, 4805, 6406] {
    expect timebase.start_of_frame(5 * cycle + frame) == 8008 * cycle + start
  }
}

test "a tie goes to the later sample, on both sides of zero" {
  timebase = Timebase.new(fps_24, 44_100)
  expect timebase.start_of_frame(1) == 1838 and timebase.start_of_frame(-1) == -1837
  expect [-1838, -1837, 1837, 1838].map(sample => timebase.frame_at(sample)) == [-2, -1, 0, 1]
}

test "an hour of labels, in samples since midnight" {
  (rate, sample) =
    each((fps_25, 172_800_000), (fps_29_97, 172_972_800), (fps_29_97_drop, 172_799_827))

  expect Timebase.new(rate, 48_000).sample_of(rate.label(1, 0, 0, 0), rate.midnight()) == sample
}

test "an origin doesn't add a second rounding" {
  timebase = Timebase.new(fps_29_97, 48_000)
  origin = fps_29_97.from_frame_number(each(-2..5))
  expect timebase.sample_of(fps_29_97.next(origin), origin) == 1602
}

test "a label's sample is the first that leads back to it" (number: i32, origin_number: i32) {
  rate = fps_29_97_drop
  timebase = Timebase.new(rate, 44_100)
  (label, origin) = (rate.from_frame_number(number), rate.from_frame_number(origin_number))
  sample = timebase.sample_of(label, origin)
  expect timebase.label_at(sample, origin) == label
  expect timebase.label_at(sample - 1, origin) == rate.previous(label)
}

test "a sample before the origin is in the day before, and has the origin's flags" {
  origin = fps_25.midnight().with_flag(:color_frame)
  (sample, text) = each((-1, "23:59:59:24"), (-1920, "23:59:59:24"), (-1921, "23:59:59:23"))
  expect Timebase.new(fps_25, 48_000).label_at(sample, origin)
    == fps_25.parse(text).with_flag(:color_frame)
}

test "the extremes neither overflow nor wrap" {
  most = 0x7fff_ffff
  timebase = Timebase.new(Rate.new(1000, (most, most)), most)
  expect timebase.start_of_frame(each(Int.min_value(), Int.max_value())) is none
  expect timebase.frame_at(Int.max_value()) == Int.max_value() / most
  expect timebase.frame_at(Int.min_value()) == Int.min_value().floor_div(most)
  last = timebase.rate.label(23, 59, 59, 999)
  expect timebase.sample_of(last, timebase.rate.midnight()) == 86_399_999 * most
}

test "a sample rate is refused if it can't place the frames" {
  expect Timebase.new(fps_25, each(-1, 0, 1 << 31)) fails :sample_rate
  expect Timebase.new(fps_25, 49) fails :frame_length
  expect Timebase.new(fps_25, 50).start_of_frame(1) == 2
  expect Timebase.new(Rate.new(1, (1, 100_000)), 48_000) fails :frame_length
}

type Term = Int where 1 <= it <= 0x7fff_ffff

test "any speed places a frame as std does" (speed: (Term, Term), sample_rate: Term, frame: Int) {
  (frames, seconds) = speed
  rate = Rate.new(30, (frames, seconds))
  if not 2 * frames <= sample_rate * seconds <= frames << 32 {
    expect Timebase.new(rate, sample_rate) fails :frame_length
    return
  }

  timebase = Timebase.new(rate, sample_rate)
  start =
    frame.mul_div(sample_rate * seconds, frames, if frame < 0 { :half_down } else { :half_up })
  expect timebase.start_of_frame(frame) == start
  if start is some(sample) { expect timebase.frame_at(sample) == frame }
}

type Shift = Int where 0 <= it < 62

// Frames and samples near zero take a shortcut, so this tries each size on both sides of its end.
test "frames of every size are exact" (terms: [(Term, Shift); 3], number: Int) {
  sized = terms.map(((term, shift)) => max(term >> (shift / 2), 1))
  (frames, seconds, sample_rate) = (sized[0], sized[1], sized[2])
  timebase = Timebase.new(Rate.new(30, (frames, seconds)), sample_rate) catch :frame_length {
    return
  }

  for shift in 1..64 {
    frame = (number & Int.max_value()) >> shift
    start = frame.mul_div(sample_rate * seconds, frames, :half_up)
    expect timebase.start_of_frame(frame) == start
    sample = start else continue
    expect timebase.frame_at(sample) == frame and timebase.frame_at(sample - 1) == frame - 1
  }
}

test "a non-drop cue lands 3.6 seconds early for each hour, if it's counted as drop frame" {
  hours = each(1, 2, 23)
  (cue, origin) = (fps_29_97.label(hours, 0, 0, 0), fps_29_97.midnight())
  meant = Timebase.new(fps_29_97, 10_000).sample_of(cue, origin)
  expect Timebase.new(fps_29_97_drop, 10_000).sample_of(cue, origin) == meant - 36_036 * hours
}
