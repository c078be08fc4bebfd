// Finds a cue in a timecode track's audio. README.md shows this program, from its import on.

import timecode { Place, Reader, Reading, Tape, Timebase }

// The blocks are one channel of 24-bit audio at 96 kHz, in order. They could as well come from a
// file, one at a time.
fn find_cue(blocks: [List<i32>], cue: Str) -> List<Place> {
  timebase = Timebase.new(timecode.fps_25, 96_000)
  var reader = Reader.new(timebase, threshold: 256_000), capture = List<Reading>()
  for block in blocks { capture.append(reader.read(block)) }

  tape = Tape.new(timebase, capture, max_dropout: 10)
  tape.places_of(timebase.rate.parse(cue))
}

// An unconfirmed place may be a misread, so someone should listen there before it's used.
fn describe(place: Place) -> Text {
  warning = if place.is_unconfirmed { " (unconfirmed)" } else { "" }
  "{place.label} is at sample {place.start}{warning}"
}

fn main() {
  // There are two takes of three frames, and then one of a single frame.
  blocks = record([0, 1, 2, 0, 1, 2, 1])
  for place in find_cue(blocks, "00:00:00:01") { Console.print(describe(place)) }
}

// This stands in for your audio. It makes a block for each frame number, which has to be 0 to 9.
fn record(frames: [Int]) -> List<List<i32>> {
  var blocks = List<List<i32>>(), level = i32(-2_000_000)
  for frame in frames {
    // A frame is 64 bits, with the lowest first, and then the sync word.
    bits = frame.to_radix(2, 64).bytes.reversed() + "0011111111111101".bytes
    var block = List<i32>()
    for bit in bits {
      // The level turns as each bit begins, and again in the middle of a 1.
      level = -level
      block.grow_by(24, level)
      if bit == '1' { level = -level }
      block.grow_by(24, level)
    }

    blocks.push(block)
  }

  blocks
}
