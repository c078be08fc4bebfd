// Finds the frames among a timecode track's edges.
//
// Two half bits could pair up either way, so gaps can't be read forward until a frame's start is
// known. From its end there's only one way to read them. So each edge is tried as the end of a
// frame, and nearly all are ruled out within a gap or two.

import ./gauge { Gap, Gauge }
import ./ltc_word
import ./tape { Reading, max_sample }
import ./timebase { Timebase }
import ./track { Edges, frame_has_tail, last_gap_is_half, packed, readings_stay, tail_grows }

const data_bits = 64
const frame_bits = 80

// The bits that end every frame, in the order played.
const sync_word: Str = "0011111111111101"

// This is more edges than any 80 bits have.
const kept_edges = 256

internal type Position = Int where 0 <= it <= max_sample

internal type Framer {
  gauge: Gauge,
  labels_per_second: Int,

  // The latest edges. Each is at its number, modulo the size.
  recent: [Position; kept_edges] = [0; kept_edges],
  count: Position = 0,

  // The gaps before this edge belong to a frame that's been read, or come before one.
  first_free: Position = 0,

  // Every edge so far.
  samples: ProofOnly<List<Int>> = proof_only([]),
}
  claim @count == @samples.size, @labels_per_second == @gauge.timebase.rate.labels_per_second
  claim every number in max(@count - kept_edges, 0)..@count {
    @recent[number % kept_edges] == @samples[number]
  }

internal spec fn Framer.edges(self) -> Edges {
  Edges { timebase: @gauge.timebase, samples: @samples }
}

// This holds between calls.
internal spec fn Framer.is_current(self) -> Bool { @first_free == @edges().first_free(@count) }

internal fn Framer.new(timebase: Timebase) -> Framer {
  claim identical(result.edges(), Edges { timebase, samples: [] }), result.is_current()

  Framer { gauge: Gauge.new(timebase), labels_per_second: timebase.rate.labels_per_second }
}

// Takes the next edge, and returns the reading that it completes, if any.
internal inline fn Framer.add(edit self, sample: Position) -> Reading? {
  proved require @is_current(), @edges().samples.size < max_sample

  spec before = old @edges()
  spec earlier = before.readings_before(before.samples.size)
  claim identical(@edges(), Edges { ..before, samples: before.samples + [sample] }), @is_current()
  claim @edges().readings_before(before.samples.size + 1)
    == if result is some(reading) { earlier + [reading] } else { earlier }

  last = @count
  @recent[last % kept_edges] = sample
  @count += 1
  @samples = proof_only(@samples + [sample])
  proof readings_stay(before, @edges(), last)
  (first, bits) = try @frame_ending_at(last)
  reading = Reading { word: ltc_word.word_of(bits, @labels_per_second), sample: @edge(first) }
  prove reading == @edges().reading(first, last)
  @first_free = last
  reading
}

// Returns the number of the frame's first edge, and its bits before the sync word.
inline fn Framer.frame_ending_at(self, last: Position) -> (Position, u64)? {
  proved require last == @count - 1

  spec edges = @edges()
  spec found = edges.first_edge(@first_free, last)
  claim if result is some((first, bits)) {
    first == found
      and last - 2 * frame_bits < first < last
      and bits == packed(edges.bits(first, last))
  } else {
    found == last
  }

  // The last bit is a 1, and needs only its first gap.
  prove if found < last { edges.gap(last - 1) == 1 } by { last_gap_is_half(edges, found, last) }
  if @gap_before(last) != :half { return none }
  var first: Position = last - 1, bits = u64(1)
  prove edges.bits(first, last) == [true]
  prove packed([true]) == 1
  for index in reverse 0..frame_bits - 1 {
    invariant edges.is_tail(first, last, index), bits == packed(edges.bits(first, last))
    invariant @first_free <= first, last - first < 2 * (frame_bits - index)

    proof {
      if found < last { frame_has_tail(edges, found, first, last, index + 1) }
    }

    bit = try @bit_before(first)
    if index >= data_bits and bit != (sync_word[index - data_bits] == '1') { return none }
    proof tail_grows(edges, first, last, index + 1, bit)
    first -= 1 + Int(bit)
    bits = (bits <<% 1) | u64(bit)  // The sync word is shifted out at the top.
  }

  prove edges.is_frame(first, last)
  proof frame_has_tail(edges, found, first, last, 0)
  (first, bits)
}

inline fn Framer.bit_before(self, number: Position) -> Bool? {
  proved require @count - 2 * frame_bits <= number < @count

  match @gap_before(number) {
    :whole => false
    :half if @gap_before(number - 1) == :half => true
    else => none
  }
}

// A gap that isn't free is no more use than a damaged one.
inline fn Framer.gap_before(self, number: Position) -> Gap {
  proved require @count - kept_edges < number < @count
  claim (result == :half) == (number > @first_free and @edges().gap(number - 1) == 1)
  claim (result == :whole) == (number > @first_free and @edges().gap(number - 1) == 2)

  if number <= @first_free { return :damage }
  @gauge.measure(@edge(number) - @edge(number - 1))
}

inline fn Framer.edge(self, number: Position) -> Position {
  proved require @count - kept_edges <= number < @count
  claim result == @edges().sample(number)

  @recent[number % kept_edges]
}
