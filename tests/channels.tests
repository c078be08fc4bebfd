// Reads timecode from one channel of interleaved audio.

import timecode { Reader, Reading, Tape, Timebase, fps_25 }
import ../support/ltc { frames, square_wave }
import ./captures { spans }
import ./tracks { interleaved, pal, read, silence }

fn three_frames(first: u64) -> List<i32> { square_wave(frames([first, first + 1, first + 2])) }

fn track() -> List<i32> { silence(500) + three_frames(0) }

const track_size = 6260

const its_readings: List<Reading> = [
  Reading { word: 0, sample: 500 },
  Reading { word: 1, sample: 2420 },
  Reading { word: 2, sample: 4340 },
]

test "a reader hears just its own channel, and counts that channel's samples" {
  audio = interleaved([silence(track_size), track()])
  expect audio.size == 12_520

  var first = Reader.new(pal(), 1000, channels: 2, channel: 1)
  expect first.read(audio) == [] and first.position == 6260

  var second = Reader.new(pal(), 1000, channels: 2, channel: 2)
  readings = second.read(audio)
  expect readings == its_readings and second.position == 6260
  expect spans(Tape.new(pal(), readings)) == [(500, 6260)]
}

test "each channel may have its own timecode, and the first is read unless another is named" {
  audio = interleaved([three_frames(0x10_23_45_0012) + silence(500), track()])
  var first =
    each(Reader.new(pal(), 1000, channels: 2, channel: 1), Reader.new(pal(), 1000, channels: 2))
  expect first.read(audio).map(reading => ("{fps_25.from_word(reading.word)}", reading.sample))
    == [("10:23:45:12", 0), ("10:23:45:13", 1920), ("10:23:45:14", 3840)]
  expect read(pal(), audio, channels: 2, channel: 2) == its_readings
}

test "the loudest audio on 23 channels doesn't reach the 24th, in blocks of any size" {
  loud =
    List.filled_by(track_size, at => if at % 2 == 0 { i32.max_value() } else { i32.min_value() })
  audio = interleaved(List.filled(23, loud) + [track()])
  expect audio.size == 150_240

  // The last three cut between one moment's channels.
  sizes: List<Int> = each([], [24], List.filled(6, 24_000) + [6240], [1], [7, 0], [4096])
  expect read(pal(), audio, sizes, channels: 24, channel: 24) == its_readings
  expect read(pal(), audio, sizes, channels: 24, channel: 23) == []
}

test "a reading and the position come with the timecode's sample, and not with later channels" {
  audio = interleaved([silence(track_size), track(), silence(track_size)])
  var reader = Reader.new(pal(), 1000, channels: 3, channel: 2)
  expect reader.read(audio[..7225]) == [] and reader.position == 2408
  expect reader.read(audio[7225..7226]) == [its_readings[0]] and reader.position == 2409
  expect reader.read(audio[7226..7227]) == [] and reader.position == 2409
}

test "after 4 samples of 3 channels, only channel 1 has had two" {
  (channel, position) = each((1, 2), (2, 1), (3, 1))
  var reader = Reader.new(pal(), 1000, channels: 3, channel: channel)
  expect reader.read(silence(4)) == [] and reader.position == position
}

test "a frame that's damaged on the timecode's channel isn't taken from another" {
  var damaged = track()
  damaged[3000..3500].fill(0)
  readings = read(pal(), interleaved([track(), damaged, track()]), channels: 3, channel: 2)
  expect readings == [its_readings[0], its_readings[2]]

  tape = Tape.new(pal(), readings, max_dropout: 1)
  expect spans(tape) == [(500, 6260)]
  places = tape.places_of(fps_25.label(0, 0, 0, 1))
  expect places.map(place => (place.start, place.is_estimated)) == [(2420, true)]
}

// This is README.md's example.
fn map_reel(blocks: [List<i32>]) -> Tape {
  timebase = Timebase.new(timecode.fps_25, 96_000)
  var reader = Reader.new(timebase, threshold: 256_000, channels: 24, channel: 24)
  var capture = List<Reading>()
  for block in blocks { capture.append(reader.read(block)) }

  Tape.new(timebase, capture, max_dropout: 10)
}

test "a 24-track reel is mapped from its last track" {
  audio = square_wave(frames([0, 1, 2]), 48.0).map(sample => sample * 256)
  reel = interleaved(List.filled(23, audio.reversed()) + [audio])
  expect spans(map_reel(reel.chunks(4096).map(block => copy block))) == [(0, 11_520)]
}
