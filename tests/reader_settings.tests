// Which settings `Reader.new` refuses, and with what reason.

import timecode { Rate, Reader, Timebase, fps_25 }
import ./tracks { pal }

test "a reader is refused for its rate, its frame's length or its threshold" {
  _ = Reader.new(Timebase.new(fps_25, 16_000), 1000)
  _ = Reader.new(Timebase.new(Rate.new(40), 48_000), 1000)
  expect Reader.new(Timebase.new(fps_25, 15_999), 1000) fails :frame_length
  expect Reader.new(Timebase.new(Rate.new(41), 48_000), 1000) fails :labels_per_second
  expect Reader.new(pal(), each(0, -1000, 1 << 31)) fails :threshold
}

test "a reader is refused unless its channel is one of 1 to 256" {
  _ = Reader.new(pal(), 1000, channels: 1, channel: 1)
  _ = Reader.new(pal(), 1000, channels: 256, channel: 256)
  expect Reader.new(pal(), 1000, channels: each(0, 257, -1), channel: 1) fails :channels
  expect Reader.new(pal(), 1000, channels: 2, channel: each(0, 3, Int.min_value())) fails :channel
  expect Reader.new(pal(), 1000, channel: 2) fails :channel
}

test "a reader with several bad settings is refused for the first of them" {
  expect Reader.new(Timebase.new(Rate.new(41), 8000), 0, 0, 0) fails :labels_per_second
  expect Reader.new(Timebase.new(fps_25, 8000), 0, 0, 0) fails :frame_length
  expect Reader.new(pal(), 0, channels: 0) fails :threshold
  expect Reader.new(pal(), 1000, channels: 257, channel: each(0, 258)) fails :channels
}
