import timecode { Rate, Skip, fps_25, fps_29_97_drop }
import ./plain { PlainRate, Spot, time_of }

test "the published counts of drop frame" {
  rate = fps_29_97_drop
  expect rate.labels_per_day() == 2_589_408
  (text, number) = each(
    ("00:00:59;29", 1799),
    ("00:01:00;02", 1800),
    ("00:10:00;00", 17_982),
    ("01:00:00;00", 107_892),
    ("23:59:59;29", 2_589_407),
  )

  expect rate.frame_number(rate.parse(text)) == number
  expect "{rate.from_frame_number(number)}" == text
}

test "PAL-M skips as many labels as NTSC, in other minutes" {
  skip = Skip.new(4, minute => minute % 2 == 0 and minute % 20 != 0)
  rate = Rate.new(30, (30_000, 1001), skip)
  expect rate.labels_per_day() == 2_589_408
  expect "{rate.from_frame_number(1800)}" == "00:01:00;00"
  expect "{rate.from_frame_number(3600)}" == "00:02:00;04"
}

test "the clock wraps at midnight" {
  last = fps_25.step(fps_25.midnight(), -1)
  expect "{last}" == "23:59:59:24"
  expect fps_25.frames_between(last, fps_25.label(0, 0, 1, 0)) == 26
  expect "{Rate.new(25, skip: Skip.new(3, _ => true)).midnight()}" == "00:00:00;03"
}

test "frame numbers match the plain clock's" (plain: PlainRate, spots: List<Spot>) {
  rate = plain.build()
  for spot in spots {
    number = plain.number_of(spot)
    label = rate.from_frame_number(number)
    expect time_of(label) == plain.time_at(number) and plain.has(time_of(label))
    expect rate.frame_number(label) == number
  }
}

test "the largest counts are exact on both sides of each minute" {
  plain = PlainRate.of(each(997, 1000), each(1, 996), minute => minute % 7 != 0)
  rate = plain.build()
  for minute in 0..=60 {
    for frames in [-1, 0] {
      number = 23 * plain.labels_before(60) + plain.labels_before(minute) + frames
      expect time_of(rate.from_frame_number(number)) == plain.time_at(number)
    }
  }
}

test "a step of any size can be taken back" (plain: PlainRate, spot: Spot, frames: Int) {
  rate = plain.build()
  number = plain.number_of(spot)
  start = rate.from_frame_number(number).with_flag(:group_2)
  moved = rate.step(start, frames)
  in_day = frames.floor_mod(rate.labels_per_day())
  expect time_of(moved) == plain.time_at(number + in_day) and moved.has_flag(:group_2)
  expect rate.frames_between(start, moved) == in_day

  // This goes back in two halves, since the least Int has no negative.
  expect rate.step(rate.step(moved, -(frames / 2)), frames / 2 - frames) == start
}
