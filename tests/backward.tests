// Plays clean tracks backward.

import random
import timecode { Rate, Skip, Tape, Timebase, fps_30_drop }
import ../support/ltc { frame, square_wave, take_bits, user_bits }
import ./tracks { read }

fn forty() -> Timebase {
  Timebase.new(Rate.new(40, skip: Skip.new(2, minute => minute % 10 != 0)), 96_000)
}

// These are both of the frames' flags, and the user bits on each side of their tens.
const around_tens: List<Int> = [4, 5, 6, 7, 10, 11, 12, 13, 14, 15]

test "frames that hold the sync word backward are read, as labels that were never recorded" {
  timebase = forty()
  audio = square_wave(take_bits(timebase.rate, "01:00:00;30", 10, around_tens), 30.0).reversed()
  readings = read(timebase, audio)
  labels = readings.map(reading => timebase.rate.from_word(reading.word))
  expect audio.size == 24_000
    and readings.map(reading => reading.sample) == [4740, 7140, 9540, 11_940]
  expect labels.map(label => "{label}")
    == ["00:02:00;34", "00:02:00;37", "00:02:00;35", "00:02:00;36"]

  tape = Tape.new(timebase, readings, max_dropout: 10)
  expect labels
      .flat_map(label => tape.places_of(label))
      .map(place => (place.start, place.is_unconfirmed))
    == [(4740, true), (7140, true), (9540, false), (11_940, false)]
}

test "both flags, with the user bits beside them, give nothing backward at 30 labels a second" {
  timebase = Timebase.new(fps_30_drop, 96_000)
  audio = square_wave(take_bits(fps_30_drop, "01:00:00;20", 10, around_tens), 40.0)
  expect read(timebase, audio).size == 10 and read(timebase, audio.reversed()) == []
}

// The sync word's twelve ones may begin at bit 4, 5, 6 or 7, and have to reach past bit 15.
test "a backward sync word takes frames 30 and up, both flags, and certain user bits and seconds" {
  (word, below) =
    each((u64(0x0_0034), 0b1111), (0x1_0038, 0b1110), (0x3_0030, 0b1101), (0x7_0030, 0b1010))
  ones = around_tens.filter(bit => bit > 7 or (below >> (bit - 4)) & 1 == 1)
  expect backward_readings(word, ones) == 2
  expect backward_readings(word - 0x10, ones) == 0

  cleared = each(7, 10, 11, 12, 13, 14, 15)
  expect backward_readings(word, ones.filter(bit => bit != cleared)) == 0
}

// How many readings three of the same frame give.
fn backward_readings(word: u64, ones: [Int]) -> Size {
  read(forty(), square_wave(frame(word, ones).repeat(3), 30.0).reversed()).size
}

type PerSecond = Int where 1 <= it <= 30
type Percent = Int where -10 <= it <= 10

test "at up to 30 labels a second, a track gives nothing backward, with any flags and user bits" (
  per_second: PerSecond,
  percent: Percent,
  seed: u64,
) {
  var rng = random.new(seed), bits = ""
  rate = Rate.new(per_second)
  for _ in 0..6 {
    // A sync word is mostly ones, so these are too.
    ones = (user_bits + [10, 11, 27, 43, 58, 59]).filter(_ => rng.chance(0.9))
    bits.add(frame(rate.from_frame_number(rng.below(rate.labels_per_day())).word, ones))
  }

  timebase = Timebase.new(rate, 800 * per_second)
  audio = square_wave(bits, F64(100 + percent) / 10.0)
  expect read(timebase, audio).size == 6 and read(timebase, audio.reversed()) == []
}
