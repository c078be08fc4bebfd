// How failures print.

import timecode { Reader, Reading, Tape, Timebase, fps_25, fps_29_97_drop }
import ./tracks { pal }

test "a refused capture names the reading, even one that isn't a label" {
  repeated = [Reading { word: 0, sample: 0 }, Reading { word: 0xbad, sample: 0 }]
  expect message_of(() => Tape.new(pal(), repeated))
    == "reading 1 isn't at a later sample than the one before it"
  expect message_of(() => Tape.new(pal(), [Reading { word: 0xbad, sample: (1 << 61) + 1 }]))
    == "reading 0 is more than 2^61 samples from zero"
}

test "a refused label says whether it's skipped, or is wrongly marked as drop frame" {
  expect message_of(() => fps_29_97_drop.parse("00:01:00;00")) == "this rate skips that label"
  expect message_of(() => fps_25.parse("01:00:00;00"))
    == "the label is marked as drop frame, but this rate skips nothing"
}

test "a timebase and a reader each give their own limits on a frame's length" {
  expect message_of(() => Timebase.new(fps_25, 49)) == "a frame must last 2 to 4294967296 samples"

  coarse = Timebase.new(fps_25, 15_999)
  expect message_of(() => Reader.new(coarse, 1000))
    == "a frame of audio must last at least 640 samples"
}

// What a call's failure prints, or none if it succeeds.
fn message_of<T, E: Shown>(call: fn() -> T fails E) -> Text? {
  _ = call() catch problem { return "{problem}" }
  none
}
