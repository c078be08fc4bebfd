const sample = Label { word: 0x09_58_37_0024 }

test "a label gives its fields, and prints them" {
  expect (sample.hours(), sample.minutes(), sample.seconds(), sample.frames()) == (9, 58, 37, 24)
  expect "{sample}" == "09:58:37:24"
  expect "{sample.with_flag(:drop_frame)}" == "09:58:37;24"
  expect "{Label { word: 0x0119 }}" == "00:00:00:119"
}

test "each flag has its own bit, and leaves the time alone" {
  for flag in Flag.all {
    flagged = sample.with_flag(flag)
    expect Flag.all.filter(other => flagged.has_flag(other)) == [flag]
    expect flagged != sample and flagged.is_same_time(sample)
    expect flagged.with_flag(flag, false) == sample
    expect Label.of_word(flagged.word) == flagged
  }
}

test "the flags are bits 40 to 45, and nothing is above them" {
  expect Flag.drop_frame.bit() == 1 << 40 and Flag.group_2.bit() == 1 << 45
  expect Label.of_word(u64(1) << each(46..64)) is none
}
