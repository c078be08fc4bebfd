// Tape timecode in one word: packed decimal arithmetic, exact sample positions, and the continuous
// runs of a captured tape.

pub module

import ./src/label

pub type Label = label.Label
pub type Flag = label.Flag
