import system { FakeLog, FakeStdout }

test "the demo finds the repeated cue in both takes, and warns of its false place" {
  var stdout = FakeStdout.new()
  code = with Console = edit stdout, Log = FakeLog.new() { main() }
  expect code == 0
  expect stdout.out.utf8_lossy().lines() == [
    "run 0: 00:59:30;00 to 01:02:50;03, 00:03:20;06 long, from sample 96000",
    "run 1: 01:02:00;02 to 01:05:00;07, 00:03:00;06 long, from sample 10000000",
    "run 2: 01:02:30;00 to 01:02:30;00, 00:00:00;01 long, from sample 18656200",
    "01:00:00;00 is in run 0, at sample 1538700 (estimated)",
    "01:02:30;00 is in run 0, at sample 8745788",
    "01:02:30;00 is in run 1, at sample 11439494",
    "01:02:30;00 is in run 2, at sample 18656200 (unconfirmed)",
    "02:00:00;00 isn't on this reel",
  ]
}
