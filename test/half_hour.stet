// Reads half an hour of 96 kHz timecode, a frame's audio at a time, and maps it. The tape plays a
// little slow, and every 1,000th frame has a dropout. It's read by itself, and as the last of 24
// channels.

import timecode { Label, Reader, Reading, Tape, Timebase }
import ../support/ltc { Wave }

const rate: timecode.Rate = timecode.fps_29_97_drop
const frames = 53_946

// At the nominal speed, a frame would be 3203.2 samples.
const frame_samples = 3210
const channels = 24

data Mismatch { job: Text }

fn verify(holds: Bool, job: Str) {
  if not holds { fail Mismatch { job } }
}

// A frame's audio, which carries on from the last one's level. Bit 10 is the drop frame flag.
fn audio_of(label: Label, edit level: i32) -> List<i32> {
  var wave = Wave { level }
  wave.add(ltc.frame(label.word, [10]), F64(frame_samples) / 80.0)
  level = wave.level
  wave.audio
}

fn main() {
  timebase = Timebase.new(rate, 96_000)
  first = rate.parse("00:59:30;00")
  var reader = Reader.new(timebase, threshold: 256_000), level = i32(2_000_000)
  var capture = List<Reading>(), expected = List<Reading>()
  var multitrack = Reader.new(timebase, threshold: 256_000, channels: channels, channel: channels)
  var interleaved = List.filled_by(channels * frame_samples, at => i32(at % 7 - 3) * 2_000_000)
  for frame in 0..frames {
    label = rate.step(first, frame)
    var audio = audio_of(label, edit level)
    if frame % 1000 == 500 {
      audio[1000..2000].fill(0)
    } else {
      expected.push(Reading { word: label.word, sample: frame * frame_samples })
    }

    readings = reader.read(audio)
    for at, sample in audio { interleaved[channels * (at + 1) - 1] = sample }

    // The cut is on a different channel each time.
    first_part = multitrack.read(interleaved[..frame])
    verify(first_part + multitrack.read(interleaved[frame..]) == readings, "reading 24 channels")
    capture.append(readings)
  }

  verify(reader.position == 173_166_660 and capture == expected, "reading")
  verify(multitrack.position == reader.position, "counting one channel's samples")
  tape = Tape.new(timebase, capture, max_dropout: 1)
  verify(tape.runs.map(run => (run.first, run.frames)) == [(first, frames)], "mapping")
}
