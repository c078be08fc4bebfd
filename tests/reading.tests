// Reads tracks of one channel that were worked out by hand.

import timecode {
  Flag, Rate, Reader, Reading, Tape, Timebase, fps_25, fps_29_97, fps_29_97_drop, fps_30,
}
import ../support/ltc { frame, frames, square_wave, sync, user_bits }
import ./captures { spans }
import ./tracks { negated, pal, read, silence }

const one_frame = "01000000100000001010000000100000110000000100000000000000100000000011111111111101"
const its_reading = Reading { word: 0x10_23_45_0012, sample: 0 }

fn pairs(readings: [Reading]) -> List<(u64, Int)> { readings.map(each => (each.word, each.sample)) }

test "a frame is read at the edge in its last bit, whichever way up it is" {
  audio = each(square_wave(one_frame), negated(square_wave(one_frame)))
  expect read(pal(), audio) == [its_reading]
  expect "{fps_25.from_word(its_reading.word)}" == "10:23:45:12"

  var reader = Reader.new(pal(), 1000)
  expect reader.read(audio[..1908]) == []
  expect reader.read(audio[1908..1909]) == [its_reading]
  expect reader.read(audio[1909..]) == []
}

test "a take is read in blocks of any size, without its user bits, and not backward" {
  audio = silence(500) + square_wave(frames([0, 1, 2], user_bits))
  sizes: List<Int> = each([], [1], [7, 0])
  readings = read(pal(), audio, sizes)
  expect pairs(readings) == [(0, 500), (1, 2420), (2, 4340)]
  expect spans(Tape.new(pal(), readings)) == [(500, 6260)]
  expect read(pal(), audio.reversed(), sizes) == []
}

test "a reader that's copied in mid-track goes on by itself, as the original does" {
  audio = square_wave(frames([0, 1, 2]))
  var original = Reader.new(pal(), 1000)
  expect pairs(original.read(audio[..3000])) == [(0, 0)]

  var copied = copy original
  expect pairs(original.read(audio[3000..])) == [(1, 1920), (2, 3840)] and copied.position == 3000
  expect pairs(copied.read(audio[3000..])) == [(1, 1920), (2, 3840)] and copied.position == 5760
}

fn flags_read(timebase: Timebase, bit_samples: F64) -> List<u64> {
  [11, 27, 43, 58, 59].flat_map(bit => {
    read(timebase, square_wave(frame(0, [bit]), bit_samples)).map(reading => reading.word)
  })
}

test "the group flags move at 25 labels a second, whatever the speed" {
  (color, zero, one, two) =
    (Flag.color_frame.bit(), Flag.group_0.bit(), Flag.group_1.bit(), Flag.group_2.bit())
  expect flags_read(pal(), 24.0) == [color, zero, two, one, 0]
  expect flags_read(Timebase.new(fps_30, 48_000), 20.0) == [color, 0, zero, one, two]
  expect flags_read(Timebase.new(Rate.new(25, (30, 1)), 48_000), 20.0) == [color, zero, two, one, 0]
  expect flags_read(Timebase.new(Rate.new(30, (25, 1)), 48_000), 24.0) == [color, 0, zero, one, two]
}

test "drop frame labels are read at any rate, and left for the tape to judge" {
  words = ["01:00:59;29", "01:01:00;02", "01:01:00;03"].map(text => fps_29_97_drop.parse(text).word)
  audio = square_wave(frames(words, [10]), 20.02)
  (drop, plain) = (Timebase.new(fps_29_97_drop, 48_000), Timebase.new(fps_29_97, 48_000))
  readings = read(drop, audio)
  expect pairs(readings) == [(words[0], 0), (words[1], 1602), (words[2], 3203)]
  expect readings.all(reading => reading.word & Flag.drop_frame.bit() != 0)
  expect spans(Tape.new(drop, readings)) == [(0, 4805)]
  expect read(plain, audio) == readings and Tape.new(plain, readings).rejected == [0, 1, 2]
}

fn at_levels(high: i32, low: i32) -> List<i32> {
  square_wave(one_frame).map(sample => if sample > 0 { high } else { low })
}

test "the level turns at the threshold, and stays as it was inside it" {
  expect read(pal(), at_levels(1000, -1000)) == [its_reading]
  expect read(pal(), each(at_levels(999, -999), at_levels(1000, -999), at_levels(999, -1000))) == []

  loudest = at_levels(i32.max_value(), i32.min_value())
  expect read(pal(), loudest, threshold: each(1, 1000, 0x7fff_ffff)) == [its_reading]

  audio = square_wave(one_frame)
  spikes = List.filled_by(audio.size, at => {
    if audio.get(at - 1) != audio[at] { audio[at] } else if audio[at] > 0 { -999 } else { 999 }
  })

  expect read(pal(), spikes) == [its_reading]
}

test "a tape fills in a damaged frame, and one that isn't a label" {
  var audio = square_wave(frames([0, 1, 2, 3, 0xf, 5]))
  audio[4000..4500].fill(0)
  readings = read(pal(), audio)
  expect pairs(readings) == [(0, 0), (1, 1920), (3, 5760), (0xf, 7680), (5, 9600)]

  tape = Tape.new(pal(), readings, max_dropout: 1)
  expect spans(tape) == [(0, 11_520)] and tape.rejected == [3]
  (number, start) = each((2, 3840), (4, 7680))
  places = tape.places_of(fps_25.label(0, 0, 0, number))
  expect places.map(place => (place.start, place.is_estimated)) == [(start, true)]
}

test "a 0 bit may last from 1.5 half bits to just under 2.5" {
  (samples, is_read) = each((17, false), (18, true), (29, true), (30, false))
  audio = List.filled(samples, i32(8000)) + square_wave(one_frame)[24..]
  expect read(pal(), audio) == if is_read { [its_reading] } else { [] }
}

test "a frame that shares a gap with one already read is left out" {
  audio = square_wave("{one_frame}{one_frame[1..]}{one_frame}")
  expect read(pal(), audio) == [its_reading, Reading { ..its_reading, sample: 3816 }]
}

test "a frame may begin at the edge that completed the last" {
  first = square_wave(one_frame)[..1908]
  second = square_wave(frame(each(u64(0), 1)))
  audio = first + if first[1907] == second[0] { negated(second) } else { second }
  expect read(pal(), audio).map(reading => reading.sample) == [0, 1908]
}

test "a take's first frame is lost if no edge begins it" {
  take_audio = square_wave(frames([0, 1]))
  audio = [each(i32(8000), -8000)] + silence(499) + take_audio
  expected: List<(u64, Int)> = if audio[0] > 0 { [(1, 2420)] } else { [(0, 500), (1, 2420)] }
  expect pairs(read(pal(), audio)) == expected
}

test "a frame with the most edges is read, but not if any bit of its sync word is wrong" {
  bits = "1".repeat(64) + sync
  expect read(pal(), square_wave(bits.repeat(3))).map(reading => reading.sample) == [0, 1920, 3840]
  for at in 64..80 {
    wrong = if bits[at] == '1' { "0" } else { "1" }
    expect read(pal(), square_wave("{bits[..at]}{wrong}{bits[at + 1..]}0")) == []
  }
}
