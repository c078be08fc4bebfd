import timecode { Rate, Skip, fps_25, fps_29_97, fps_29_97_drop, fps_30 }
import ./plain { PlainRate, Spot, Time, time_of }

test "a rate is refused if the word couldn't count it" {
  expect Rate.new(each(Int.min_value(), 0, 1001)) fails :labels_per_second
  expect Rate.new(30, each((0, 1), (30, 0), (-30, -1), (1 << 31, 1))) fails :speed
  expect Rate.new(30, skip: Skip.new(each(-1, 30), _ => true)) fails :skip
  expect Rate.new(1000, skip: Skip.new(999, _ => true)).skips_labels()
  expect not Rate.new(30, skip: Skip.new(0, _ => true)).skips_labels()
  expect not Rate.new(30, skip: Skip.new(2, _ => false)).skips_labels()
}

test "the standard rates have their published numbers" {
  (rate, numbers) = each(
    (timecode.fps_23_976, (24, 24_000, 1001, 2_073_600)),
    (timecode.fps_24, (24, 24, 1, 2_073_600)),
    (fps_25, (25, 25, 1, 2_160_000)),
    (fps_29_97, (30, 30_000, 1001, 2_592_000)),
    (fps_29_97_drop, (30, 30_000, 1001, 2_589_408)),
    (fps_30, (30, 30, 1, 2_592_000)),
    (timecode.fps_30_drop, (30, 30, 1, 2_589_408)),
  )

  expect (rate.labels_per_second, rate.frames, rate.seconds, rate.labels_per_day()) == numbers
}

test "drop frame skips two labels a minute, but not in each tenth" {
  (rate, minute) = (each(fps_29_97_drop, timecode.fps_30_drop), each(0..60))
  first = if [0, 10, 20, 30, 40, 50].has(minute) { 0 } else { 2 }
  for frames in 0..first { expect rate.label(1, minute, 0, frames) fails :skipped }
  expect rate.label(1, minute, 0, first).frames() == first
  expect "{fps_29_97_drop.label(1, 1, 0, 2)}" == "01:01:00;02"
  expect "{fps_29_97_drop.label(1, 1, 1, 0)}" == "01:01:01;00"
  expect "{fps_29_97_drop.label(1, 10, 0, 0)}" == "01:10:00;00"
}

test "a rate has just the labels that the plain clock has" (plain: PlainRate) {
  rate = plain.build()
  for minutes in -1..=60 {
    for (hours, seconds) in [(-1, 0), (0, -1), (0, 0), (9, 1), (23, 59), (23, 60), (24, 0)] {
      for frames in [plain.skipped() - 1, plain.skipped(), plain.per_second - 1, plain.per_second] {
        time = Time { hours, minutes, seconds, frames }
        if plain.has(time) {
          label = rate.label(hours, minutes, seconds, frames)
          expect time_of(label) == time and rate.has(label)
          expect rate.from_word(label.word) == label and rate.parse("{label}") == label
        } else {
          expect rate.label(hours, minutes, seconds, frames) fails _
        }
      }
    }
  }
}

test "a word is checked, and keeps its flags" {
  expect fps_25.from_word(0x3e_23_59_59_0024).word == 0x3e_23_59_59_0024
  for word in [0x25, 0x0a, 0x1000, 0x60_0000, 0xff_00_0000, 0x24_00_00_0000, 1 << 46] {
    expect fps_25.from_word(u64(word)) fails :out_of_range
  }

  expect fps_29_97_drop.from_word(0x00_01_00_0001) fails :skipped
  expect not fps_29_97_drop.has(fps_30.label(0, 1, 0, 1))
  expect not fps_25.has(fps_30.label(0, 0, 0, 25))
}

test "a word is a label just if its digits spell one" (plain: PlainRate, spot: Spot, noise: u8) {
  rate = plain.build()
  good = rate.from_frame_number(plain.number_of(spot)).word
  for shift in 0..64 {
    word = good ^ (u64(noise) <<% shift)
    spelled = (word & 0xff_ff_ff_ffff).hex(10).to_int().map(n => Time {
      hours: n / 100_000_000,
      minutes: n / 1_000_000 % 100,
      seconds: n / 10_000 % 100,
      frames: n % 10_000,
    })

    has_known_flags = word >> 46 == 0 and (rate.skips_labels() or (word >> 40) & 1 == 0)
    if has_known_flags and spelled is some(time) and plain.has(time) {
      expect rate.from_word(word).word == word
    } else {
      expect rate.from_word(word) fails _
    }
  }
}

test "a drop frame label isn't taken for a plain one" {
  expect fps_29_97.parse("01:00:00;00") fails :not_drop_frame
  expect fps_29_97.from_word(fps_29_97_drop.label(1, 0, 0, 0).word) fails :not_drop_frame
}

test "a rate that skips nothing doesn't have a label that's marked as drop frame" {
  cue = fps_29_97_drop.parse("01:00:59;29")
  expect not fps_29_97.has(cue)
  expect fps_29_97.has(cue.with_flag(:drop_frame, false))
}

test "a drop frame rate takes an unmarked word, and leaves it unmarked" {
  label = fps_29_97_drop.from_word(0x01_00_59_0029)
  expect "{fps_29_97_drop.next(label)}" == "01:01:00:02"
  expect fps_29_97_drop.parse("{label}") == label.with_flag(:drop_frame)
}

test "setting the drop frame flag converts nothing, and can make a label that's skipped" {
  marked = fps_29_97.parse("00:01:00:00").with_flag(:drop_frame)
  expect "{marked}" == "00:01:00;00"
  expect not fps_29_97_drop.has(marked) and not fps_29_97.has(marked)
}

test "text is read as people write it" {
  text = each("01:02:03;04", "01:02:03:04", "01;02;03;04", "1:2:3:004")
  expect fps_29_97_drop.parse(text) == fps_29_97_drop.label(1, 2, 3, 4)
}

test "text that isn't a label is refused" {
  for text in ["", "1:2:3", "1:2:3:", "1::2:3:4", "1:2:3:4:5", "-1:2:3:4", "1:2:3:é", "1:2:3.4"] {
    expect fps_25.parse(text) fails :malformed
  }

  expect fps_25.parse("0:0:0:99999999999999999999") fails :malformed
  expect fps_25.parse("00:00:00:25") fails :out_of_range
}

type Width = Int where 1 <= it <= 5

// No proof covers a printed label's padding, or which separator is the `;`. So this builds each
// text from the plain clock's numbers.
test "any spelling of a label is read, and one is printed" (
  plain: PlainRate,
  spot: Spot,
  widths: [Width; 4],
  semicolons: [Bool; 3],
) {
  rate = plain.build()
  time = plain.time_at(plain.number_of(spot))
  text = written(time, widths, semicolons)
  is_drop_frame = plain.skipped() > 0 and plain.skips_in.has(true)
  if semicolons.has(true) and not is_drop_frame {
    expect rate.parse(text) fails :not_drop_frame
    return
  }

  expect time_of(rate.parse(text)) == time
  expect "{rate.parse(text)}" == written(time, [2; 4], [false, false, is_drop_frame])
  for damaged in [" {text}", "{text} ", "+{text}", "{text}:", "{text}:0"] {
    expect rate.parse(damaged) fails :malformed
  }
}

fn written(time: Time, widths: [Width; 4], semicolons: [Bool; 3]) -> Text {
  var text = ""
  for at, field in [time.hours, time.minutes, time.seconds, time.frames] {
    if at > 0 {
      text.add(if semicolons[at - 1] { ";" } else { ":" })
    }

    text.add(field.zero_pad(widths[at]))
  }

  text
}
