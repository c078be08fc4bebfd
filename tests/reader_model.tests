// Reads generated tracks, both clean and damaged.

import random { Rng }
import timecode { Rate, Reading, Tape, Timebase, fps_23_976, fps_25, fps_29_97_drop, fps_30 }
import ./plain_reader { read_plainly }
import ../support/ltc { Wave, frame, frames, nearest, square_wave, sync, user_bits }
import ./tracks { interleaved, negated, read }

type Format = pal | ntsc | film | shortest | barely_longer | forty

fn Format.timebase(self) -> Timebase {
  match self {
    :pal => Timebase.new(fps_25, 48_000)
    :ntsc => Timebase.new(fps_29_97_drop, 48_000)
    :film => Timebase.new(fps_23_976, 22_050)
    :shortest => Timebase.new(fps_25, 16_000)
    :barely_longer => Timebase.new(fps_30, 19_201)
    :forty => Timebase.new(Rate.new(40), 32_000)
  }
}

fn half_bit(timebase: Timebase) -> F64 {
  F64(timebase.sample_rate * timebase.rate.seconds) / F64(160 * timebase.rate.frames)
}

fn pick<T: Copy>(choices: [T], edit rng: Rng) -> T { choices[rng.below(choices.size)] }

type Percent = Int where -10 <= it <= 10

// Each frame is `percent` too long. The readings are what the track should give.
data Take { audio: List<i32>, readings: List<Reading> }

fn record(timebase: Timebase, percents: [Percent], edit rng: Rng) -> Take {
  rate = timebase.rate
  first = rng.below(rate.labels_per_day())
  var wave = Wave { level: i32(pick([8000, -8000], edit rng)), time: rng.float() / 2.0 }
  var readings = List<Reading>()
  for index, percent in percents {
    word = rate.from_frame_number(first + index).with_flag(:color_frame, rng.chance(0.5)).word
    ones = [10, 11].filter(bit => (word >> (30 + bit)) & 1 == 1)
    all_user_bits = rng.chance(0.3)
    bits = frame(word, ones + user_bits.filter(_ => all_user_bits or rng.chance(0.5)))
    readings.push(Reading { word, sample: wave.audio.size })
    wave.add(bits, 2.0 * half_bit(timebase) * F64(100 + percent) / 100.0)
  }

  Take { audio: wave.audio, readings }
}

test "a clean track gives every frame once, up to 10% off speed" (
  format: Format,
  percents: [Percent; 4],
  seed: u64,
) {
  var rng = random.new(seed)
  made = record(format.timebase(), percents, edit rng)
  expect read(format.timebase(), made.audio) == made.readings
}

test "the shortest frames are read at 10% off speed, however their edges are rounded" {
  var rng = random.new(1)
  percent: Percent = each(-10, 10)
  for sample_rate in 16_000..20_000 by 97 {
    timebase = Timebase.new(fps_25, sample_rate)
    made = record(timebase, [percent; 2], edit rng)
    expect read(timebase, made.audio) == made.readings
  }
}

type Damage = silence | stuck | noise | inverted | copied | sync_words

fn Damage.apply(self, edit audio: [i32], from: Size, to: Size, timebase: Timebase, edit rng: Rng) {
  syncs = square_wave(sync.repeat(2), 2.0 * half_bit(timebase))
  (original, shift) = (copy audio, rng.below(audio.size))
  for at in from..to {
    audio[at] = match self {
      :silence => 0
      :stuck => original[from]
      :noise => i32(rng.between(-3000, 3000))
      :inverted => -original[at]
      :copied => original[(at + shift) % original.size]
      :sync_words => syncs[(at + shift) % syncs.size]
    }
  }
}

test "damage loses the frames in it, and at most one more" (
  format: Format,
  percent: Percent,
  damage: Damage,
  seed: u64,
) {
  var rng = random.new(seed)
  timebase = format.timebase()
  Take { audio: clean, readings: recorded } = record(timebase, [percent; 6], edit rng)
  starts = recorded.map(reading => reading.sample) + [clean.size]

  // Damage that ends near a frame's start is the likeliest to cost that frame too.
  to = starts[rng.between(1, 4)] + if rng.chance(0.5) { rng.between(-9, 9) } else { rng.below(500) }
  from = max(to - 1 - rng.below(1 << rng.below(13)), 0)
  var audio = clean
  damage.apply(edit audio, from, to, timebase, edit rng)

  readings = read(timebase, audio)
  var others_lost = 0
  for index, reading in recorded {
    is_damaged = starts[index] < to and from < starts[index + 1]
    if not is_damaged and not readings.has(reading) { others_lost += 1 }
  }

  expect others_lost <= 1
  expect readings == read_plainly(timebase, audio, 1000)
}

// This is the exception to "at most one more", which is rule 11 in NOTES.md.
test "after damage, frames that hold a false sync word keep the reader out of step" {
  timebase = Timebase.new(Rate.new(40), 48_000)
  words: List<u64> = [0x2_0028, 0x2_0029, 0x2_0030, 0x2_0031, 0x2_0032, 0x2_0033, 0x2_0034]
  var audio = square_wave(frames(words, [10, 11] + user_bits), 15.0)
  expect read(timebase, audio).map(reading => reading.sample) == List.filled_by(7, i => 1200 * i)

  audio[1250..1300].fill(0)
  expect read(timebase, audio).map(reading => reading.sample) == [0, 1470, 2670, 3870, 5070, 7200]
}

// Any mix of frames, parts of frames and stray gaps, with lengths out to the limits of a bit.
fn jumble(timebase: Timebase, threshold: Int, edit rng: Rng) -> List<i32> {
  var gaps = List<Int>()
  for _ in 0..6 {
    bits = (rng.next() | if rng.chance(0.3) { rng.next() } else { 0 }).to_radix(2, 64) + sync
    for bit in bits[pick([0, 0, 0, 1, 2, 40, 64], edit rng)..].bytes {
      gaps.extend(if bit == '1' { [1, 1][..] } else { [2][..] })
    }

    if rng.chance(0.3) { _ = gaps.pop() }
    if rng.chance(0.3) {
      gaps.insert(gaps.size - rng.below(2) * rng.below(gaps.size), rng.below(4))
    }
  }

  var audio = List<i32>(), sign = 1
  for gap in gaps {
    error = if rng.below(300) == 0 { pick([-0.5, 0.5], edit rng) } else { 0.5 * rng.float() - 0.25 }
    audio.push(i32(sign * rng.between(threshold, min(threshold + 2, 0x7fff_ffff))))
    for _ in 1..nearest((F64(gap) + error) * half_bit(timebase)) {
      audio.push(i32(sign * rng.between(1 - threshold, threshold)))
    }

    sign = -sign
  }

  audio
}

test "generated jumbles have frames that are read, and frames that aren't" {
  var rng = random.new(1), total = 0
  timebase = each(Format.all).timebase()
  for _ in 0..10 {
    total += read(timebase, jumble(timebase, 1000, edit rng)).size
  }

  expect 10 <= total <= 50
}

test "any audio gives the plain reader's readings, in any blocks and either way up" (
  format: Format,
  sizes: List<u8>,
  seed: u64,
) {
  var rng = random.new(seed)
  timebase = format.timebase()
  threshold = pick([1, 2, 1000, 0x7fff_ffff], edit rng)
  audio = jumble(timebase, threshold, edit rng)
  readings = read_plainly(timebase, audio, threshold)
  expect read(timebase, audio, [], threshold) == readings
  expect read(timebase, negated(audio), sizes.map(size => Int(size)), threshold) == readings
  _ = Tape.new(timebase, readings, max_dropout: 1)
}

// Audio that would add or remove edges if any of it were heard.
fn other_track(own: [i32], edit rng: Rng) -> List<i32> {
  shift = rng.below(own.size)
  match rng.below(3) {
    0 => negated(own)
    1 => own[shift..] + own[..shift]
    else => own.map(_ => i32.wrap(rng.next()))
  }
}

type FewChannels = Int where 1 <= it <= 5

test "a channel gives the plain reader's readings of it alone, whatever the others hold" (
  format: Format,
  channels: FewChannels,
  sizes: List<u8>,
  seed: u64,
) {
  var rng = random.new(seed)
  timebase = format.timebase()
  own = jumble(timebase, 1000, edit rng)
  channel = rng.between(1, channels)
  var tracks = List<List<i32>>()
  for number in 1..=channels {
    tracks.push(if number == channel { copy own } else { other_track(own, edit rng) })
  }

  audio = interleaved(tracks)
  expect read(timebase, audio, sizes.map(size => Int(size)), channels: channels, channel: channel)
    == read_plainly(timebase, own, 1000)
}

test "a channel of 256 is read, in blocks that are shorter or longer than a moment" {
  var rng = random.new(1)
  timebase = Format.shortest.timebase()
  made = record(timebase, [0; 2], edit rng)
  (channel, size) = (each(1, 128, 256), each(255, 257))
  var tracks = List.filled(256, made.audio.reversed())
  tracks[channel - 1] = made.audio
  expect read(timebase, interleaved(tracks), [size], channels: 256, channel: channel)
    == made.readings
}
