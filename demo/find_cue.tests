import system { FakeLog, FakeStdout }
import ../support/ltc { frames, square_wave }

const readme: Str = embed "../README.md"
const program: Str = embed "find_cue.stet"

const printed = """
  00:00:00:01 is at sample 3840
  00:00:00:01 is at sample 15360
  00:00:00:01 is at sample 23040 (unconfirmed)
  """

test "the example prints each place of its cue, and warns of the unconfirmed one" {
  var stdout = FakeStdout.new()
  code = with Console = edit stdout, Log = FakeLog.new() { main() }
  expect code == 0 and stdout.out.utf8_lossy() == "{printed}\n"
}

test "README.md shows the example as it is, and what it prints" {
  code = program.cut_text("import timecode").1 else panic("the example imports the package")
  expect readme.contains("```stet\nimport studio/timecode{code}```")
  expect readme.contains("```text\n{printed}\n```")
}

test "a cue is found in both takes of a track" {
  one_take = square_wave(frames([0, 1, 2]), 48.0)
  audio = (one_take + List.filled(5000, i32(0)) + one_take).map(sample => sample * 256)
  places = find_cue(audio.chunks(4096).map(block => copy block), "00:00:00:01")
  expect places.map(place => (place.run, place.start)) == [(0, 3840), (1, 20_360)]
}
