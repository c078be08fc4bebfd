// Why a printed label splits back into its fields, and why a move can be taken back.

part of promises

// A number as a label prints it.
spec fn field(number: Int) -> [u8] { zero_padded(number, 2) }

spec fn is_field(bytes: [u8]) -> Bool {
  every byte in bytes { '0' <= byte <= '9' }
}

proof fn field_reads_back(number: Int) {
  require 0 <= number < 1000
  claim is_field(field(number)), field(number).parse_digits(10) == number
}

proof fn field_is_split_off(first: [u8], separator: u8, rest: [u8]) {
  require is_field(first), separator is ':' | ';'
  claim fields_of(first) == [first]
  claim fields_of(first + [separator] + rest) == [first] + fields_of(rest)
}

proof fn fields_are_split(text: [u8], h: [u8], m: [u8], s: [u8], separator: u8, f: [u8]) {
  require is_field(h), is_field(m), is_field(s), is_field(f), separator is ':' | ';'
  require text == h + [':'] + (m + [':'] + (s + [separator] + f))
  claim fields_of(text) == [h, m, s, f]
  claim text.has(';') == (separator == ';')

  field_is_split_off(h, ':', m + [':'] + (s + [separator] + f))  // The hours come off first,
  field_is_split_off(m, ':', s + [separator] + f)                // then the minutes,
  field_is_split_off(s, separator, f)                            // and then the seconds,
  field_is_split_off(f, ':', [])                                 // which leaves the frames whole.
}

proof fn comes_back(rate: Rate, label: Label, frames: Int, there: Label, back: Label) {
  require rate.has(label), rate.leads_to(label, frames, there), rate.leads_to(there, -frames, back)
  claim back == label

  numbering.wrapping_can_wait(rate.rule, rate.frame_number(label) + frames, -frames)
  numbering.numbers_keep_order(rate.rule, back.word, label.word)
}
