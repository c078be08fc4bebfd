import sim
import tasks
import timecode { Rate, Timebase, fps_25, fps_29_97, fps_29_97_drop }
import ./plain { PlainRate, Spot, time_of }

test "sums worked by hand" {
  (rate, a, b, sum) = each(
    (fps_25, "00:59:59:24", "00:00:00:01", "01:00:00:00"),
    (fps_25, "09:48:37:19", "01:23:45:17", "11:12:23:11"),
    (fps_25, "23:30:00:00", "01:00:00:00", "00:30:00:00"),
    (fps_29_97_drop, "00:00:59;29", "00:00:00;01", "00:01:00;02"),
    (fps_29_97_drop, "00:09:59;29", "00:00:00;01", "00:10:00;00"),
    (fps_29_97_drop, "00:00:30;00", "00:00:30;00", "00:01:00;02"),
    (fps_29_97_drop, "00:09:00;02", "00:01:00;02", "00:10:00;02"),
  )

  expect "{rate.add(rate.parse(a), rate.parse(b))}" == sum
  expect "{rate.subtract(rate.parse(sum), rate.parse(b))}" == a
  expect "{rate.subtract(rate.parse(sum), rate.parse(a))}" == b
}

test "next ticks like the plain clock, and previous undoes it" (plain: PlainRate, spot: Spot) {
  rate = plain.build()
  var label = rate.from_frame_number(plain.number_of(spot) - 20).with_flag(:color_frame)
  for _ in 0..40 {
    next = rate.next(label)
    expect time_of(next) == plain.tick(time_of(label)) and next.has_flag(:color_frame)
    expect rate.previous(next) == label
    label = next
  }
}

test "ticking carries through each digit of the frames" {
  rate = Rate.new(1000)
  for frames in 0..999 {
    (label, next) = (rate.label(1, 2, 3, frames), rate.label(1, 2, 3, frames + 1))
    expect rate.next(label) == next and rate.previous(next) == label
  }
}

// Adds and subtracts the labels with two frame numbers, and compares them with the plain clock.
fn check_pair(plain: PlainRate, rate: Rate, a: Int, b: Int) {
  label = rate.from_frame_number(a).with_flag(:group_0)
  length = rate.from_frame_number(b).with_flag(:group_1)
  (sum, difference) = (rate.add(label, length), rate.subtract(label, length))
  expect time_of(sum) == plain.time_at(a + b)
  expect time_of(difference) == plain.time_at(a - b)
  expect rate.subtract(sum, length) == label and rate.add(difference, length) == label
}

test "sums and differences match the plain clock's" (plain: PlainRate, pairs: List<(Spot, Spot)>) {
  rate = plain.build()
  for (a, b) in pairs {
    check_pair(plain, rate, plain.number_of(a), plain.number_of(b))
  }
}

// Generated rules seldom put all their gaps in one half of the hour.
test "the most lopsided rules get the largest corrections right" {
  is_first_half = each(true, false)
  plain = PlainRate.of(12, 11, minute => (minute < 30) == is_first_half)
  rate = plain.build()
  half_hour = plain.labels_before(30)
  for a in half_hour - 720..half_hour + 720 {
    for b in [half_hour - 1, half_hour] { check_pair(plain, rate, a, b) }
  }
}

test "a label from another rate is never quietly counted" {
  sim.allow_panics(13)
  (rate, foreign) = each(
    (fps_29_97_drop, fps_25.label(0, 1, 0, 0)),     // It's skipped.
    (fps_25, fps_29_97.label(0, 0, 0, 25)),         // It has too many frames.
    (fps_29_97, fps_29_97_drop.label(1, 0, 0, 0)),  // It's marked as drop frame.
  )

  (own, timebase) = (rate.midnight(), Timebase.new(rate, 48_000))
  expect tasks.isolated(() => rate.next(foreign)) fails _
  expect tasks.isolated(() => rate.previous(foreign)) fails _
  expect tasks.isolated(() => rate.step(foreign, 0)) fails _
  expect tasks.isolated(() => rate.frame_number(foreign)) fails _
  expect tasks.isolated(() => timebase.label_at(0, foreign)) fails _
  for (a, b) in [(own, foreign), (foreign, own)] {
    expect tasks.isolated(() => rate.add(a, b)) fails _
    expect tasks.isolated(() => rate.subtract(a, b)) fails _
    expect tasks.isolated(() => rate.frames_between(a, b)) fails _
    expect tasks.isolated(() => timebase.sample_of(a, b)) fails _
  }
}
