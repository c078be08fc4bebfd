// Why audio that's upside down has the same edges.

part of reader_promises

proof fn levels_are_opposite(audio: [i32], inverted: [i32], threshold: Int) {
  require 1 <= threshold < 1 << 31, is_upside_down(audio, inverted)
  decreases audio.size
  claim level_of(inverted, threshold) == -level_of(audio, threshold)
  claim edges_in(inverted, threshold) == edges_in(audio, threshold)

  if audio.size > 0 {
    levels_are_opposite(audio[..audio.size - 1], inverted[..inverted.size - 1], threshold)
  }
}
