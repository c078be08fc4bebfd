// Finds the frames among a timecode track's edges.
//
// Two half bits could pair up either way, so gaps can't be read forward until a frame's start is
// known. From its end there's only one way to read them. So each edge is tried as the end of a
// frame, and nearly all are ruled out within a gap or two.

import ./gauge { Gap, Gauge }
import ./ltc_word
import ./tape { Reading, max_sample }
import ./timebase { Timebase }

const data_bits = 64
const frame_bits = 80

// The bits that end every frame. The first to be played is the highest.
const sync_word = 0b0011_1111_1111_1101

// This is more edges than any 80 bits have.
const kept_edges = 256

internal type Position = Int where 0 <= it <= max_sample

internal type Framer {
  gauge: Gauge,
  labels_per_second: Int,

  // The latest edges. Each is at its number, modulo the size.
  recent: [Position; kept_edges] = [0; kept_edges],
  count: Position = 0,

  // The gaps before this edge belong to a frame that's been read, or come before one.
  first_free: Position = 0,
}

internal fn Framer.new(timebase: Timebase) -> Framer {
  Framer { gauge: Gauge.new(timebase), labels_per_second: timebase.rate.labels_per_second }
}

// Takes the next edge, and returns the reading that it completes, if any.
internal inline fn Framer.add(edit self, sample: Position) -> Reading? {
  require @count < max_sample

  last = @count
  @recent[last % kept_edges] = sample
  @count += 1
  (first, bits) = try @frame_ending_at(last)
  @first_free = last
  Reading { word: ltc_word.word_of(bits, @labels_per_second), sample: @edge(first) }
}

// Returns the number of the frame's first edge, and its bits before the sync word.
inline fn Framer.frame_ending_at(self, last: Position) -> (Position, u64)? {
  // The last bit is a 1, and needs only its first gap.
  if @gap_before(last) != :half { return none }
  var first: Position = last - 1, bits = u64(0)
  for index in reverse 0..frame_bits - 1 {
    bit = try @bit_before(first)
    first -= 1 + bit
    if index < data_bits {
      bits |= u64(bit) << index
    } else if bit != (sync_word >> (frame_bits - 1 - index)) & 1 {
      return none
    }
  }

  (first, bits)
}

inline fn Framer.bit_before(self, number: Position) -> Int? {
  match @gap_before(number) {
    :whole => 0
    :half if @gap_before(number - 1) == :half => 1
    else => none
  }
}

// A gap that isn't free is no more use than a damaged one.
inline fn Framer.gap_before(self, number: Position) -> Gap {
  if number <= @first_free { return :damage }
  @gauge.measure(@edge(number) - @edge(number - 1))
}

inline fn Framer.edge(self, number: Position) -> Position { @recent[number % kept_edges] }
