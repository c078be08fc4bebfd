# Reviews

## 2027-01-08, at fdc3a35
**No bug found.**

### What was tried
A separate program added the package with `stet add`, and its answers were compared with a model written in Python. None differed.
- **Labels and samples:** 300,000 cases at 1,500 rates, of 1 to 1000 labels a second, with lopsided skips, midnight, ties and the ends of an Int.
- **Tapes:** 1,200 captures with retakes, misreads, dropouts, jitter and samples at ±2^61. Every label was looked up, and each frame's edges.
- **Audio:** 1,500 tracks up to 10% off speed, among 1 to 256 channels of noise, in blocks cut anywhere. They were clean, backward, or damaged in five ways. Damage never cost more than one extra frame.
- **By hand:** filtered and hissy waves, the wrong rate or number of channels, odd text for `parse`, the demo, and README.md's three whole examples.
- **Size:** the four benchmarks are near README.md's times or better, but for 256 channels, at 3.1 s against 2.2 s. Two million readings that are stuck, looped or backward are mapped and searched in half a second or less. Half an hour of 24 channels takes 10 s in blocks of one sample, and 2.4 s in blocks of 7.

All the audio was generated. None was from a real tape.

### For the owner to decide
**Should a punch-in be able to give a false place?** Two of README.md's limits meet there: damage that still spells a frame gives a misread, and a misread at the end of a take is believed. Where one take cuts into another in mid-frame, the reader can join the old frame's first bits to the new one's last. Of 1,000 random cuts like that, 96 put a label on the tape that was in neither take. None did in 1,000 where the new take began with a whole frame.

At 25 frames a second and 48 kHz, with a threshold of 1,000 and `max_dropout` at 10, let A be a square wave from 01:00:00:00, and B one of four frames from 02:30:00:00. Each starts high.
- A's first 6,720 samples, and then B from its sample 960: 02:30:00:03 was recorded once, at 11520. `places_of` gives 5760 and 11520, with the false one first.
- A's first 6,816 samples, and then B from its sample 1,056: 02:00:00:03 is in neither take, and has a place at 5760.

Neither place is estimated, and `rejected` and `overruled` are empty. The only sign is that its run has one frame. This follows the tickets' rules, so it isn't counted as a bug.

### Limits that the owner has already settled
Each does what README.md says. The first two give a wrong place with no warning.
- The non-drop cue 01:00:00:00, at 29.97 drop frame and 48 kHz, is at sample 172,799,827 since midnight, which is 3.6 s early.
- Frames 0, 9, 17 and 3, a frame apart, give places for 9 and 17 and none for 1, with `max_dropout` at 10.
- On a tape that's 3% slow, a dropout of 15 frames is filled in, and one of 16 ends the run.
- At 40 labels a second, with a false sync word in frames 30 to 33, damage to frame 29 lost those four too. The words read in their place were all rejected.
- A take that starts on the side where the last one stopped loses its first frame.

One channel is no slower than before the multitrack ticket, but for a wave that flips at every sample. Half an hour of that takes 240 ms, where it took 200 ms. It can't hold timecode.
