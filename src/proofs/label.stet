// How a label's word is made up of its digits and its flags.

part of label

internal proof fn word_bits_suffice(word: u64) {
  claim is_label(word)
    == (word & ~word_bits == 0 and digits.is_time_of_day(word & digits.mask)) by bits
}

internal proof fn parts_make_label(label: Label) {
  claim Label.of_parts(label.time(), label.flags()) == label
}
