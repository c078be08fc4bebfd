// Tape timecode in one word: packed decimal arithmetic, exact sample positions, a reader for the
// timecode track's audio, and the continuous runs of a captured tape.

pub module

// Every index, sum and conversion is proved safe, so only a caller's broken `require` can panic.
must not panic

import ./src/label
import ./src/rate
import ./src/reader
import ./src/tape
import ./src/timebase

pub type Label = label.Label
pub type Flag = label.Flag

pub type Rate = rate.Rate
pub type Skip = rate.Skip
pub type InvalidRate = rate.InvalidRate
pub type InvalidLabel = rate.InvalidLabel

pub type Timebase = timebase.Timebase
pub type InvalidTimebase = timebase.InvalidTimebase

pub type Reader = reader.Reader
pub type InvalidReader = reader.InvalidReader

pub type Tape = tape.Tape
pub type Reading = tape.Reading
pub type Run = tape.Run
pub type Place = tape.Place
pub type InvalidCapture = tape.InvalidCapture

pub const fps_23_976: Rate = standard(24, (24_000, 1001))
pub const fps_24: Rate = standard(24, (24, 1))
pub const fps_25: Rate = standard(25, (25, 1))
pub const fps_29_97: Rate = standard(30, (30_000, 1001))
pub const fps_29_97_drop: Rate = standard(30, (30_000, 1001), dropped: 2)
pub const fps_30: Rate = standard(30, (30, 1))
pub const fps_30_drop: Rate = standard(30, (30, 1), dropped: 2)

// Drop frame skips labels in every minute but each tenth.
fn standard(labels_per_second: Int, speed: (Int, Int), dropped: Int = 0) -> Rate {
  require 0 <= dropped < labels_per_second <= 30, 1 <= speed.1 <= speed.0 <= 30_000

  Rate.new(labels_per_second, speed, Skip.new(dropped, minute => minute % 10 != 0)) catch _ {
    never
  }
}
