// The proofs would allow a scan that gave up at once, which would only be slow.
test "a steady stretch is taken in up to its first fault" {
  rate = Rate.new(25)
  (size, fault) = (each(5, 17, 18, 60), each(2..61))
  var capture = List.filled_by(size, at => Reading {
    word: rate.from_frame_number(at).word,
    sample: 1920 * at + at % 3,
  })

  if fault < size { capture[fault].word ^= 1 }

  var packer = Packer.new(Timebase.new(rate, 48_000), 60)
  packer.add(Place { label: rate.midnight(), run: 0, start: 0, end: capture[1].sample })
  expect packer.add_steady(0, rate.from_frame_number(1), capture[1..]) == min(size, fault) - 2
}
