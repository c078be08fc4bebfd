# Reviews

## 2027-01-08, at fdc3a35
**No bug found.**

### What was tried
A separate program added the package with `stet add`, and its answers were compared with a model written in Python. None differed.
- **Labels and samples:** 300,000 cases at 1,500 rates, of 1 to 1000 labels a second, with lopsided skips, midnight, ties and the ends of an Int.
- **Tapes:** 1,200 captures with retakes, misreads, dropouts, jitter and samples at ±2^61. Every label was looked up, and each frame's edges.
- **Audio:** 1,500 tracks up to 10% off speed, among 1 to 256 channels of noise, in blocks cut anywhere. They were clean, backward, or damaged in five ways. Damage never cost more than one extra frame.
- **By hand:** filtered and hissy waves, the wrong rate or number of channels, odd text for `parse`, the demo, and README.md's three whole examples.
- **Size:** the four benchmarks are near README.md's times or better, but for 256 channels, at 3.1 s against 2.2 s. Two million readings that are stuck, looped or backward are mapped and searched in half a second or less. Half an hour of 24 channels takes 10 s in blocks of one sample, and 2.4 s in blocks of 7.

All the audio was generated. None was from a real tape.

### For the owner to decide
**Should a punch-in be able to give a false place?** Two of README.md's limits meet there: damage that still spells a frame gives a misread, and a misread at the end of a take is believed. Where one take cuts into another in mid-frame, the reader can join the old frame's first bits to the new one's last. Of 1,000 random cuts like that, 96 put a label on the tape that was in neither take. None did in 1,000 where the new take began with a whole frame.

At 25 frames a second and 48 kHz, with a threshold of 1,000 and `max_dropout` at 10, let A be a square wave from 01:00:00:00, and B one of four frames from 02:30:00:00. Each starts high.
- A's first 6,720 samples, and then B from its sample 960: 02:30:00:03 was recorded once, at 11520. `places_of` gives 5760 and 11520, with the false one first.
- A's first 6,816 samples, and then B from its sample 1,056: 02:00:00:03 is in neither take, and has a place at 5760.

Neither place is estimated, and `rejected` and `overruled` are empty. The only sign is that its run has one frame. This follows the tickets' rules, so it isn't counted as a bug.

### Limits that the owner has already settled
Each does what README.md says. The first two give a wrong place with no warning.
- The non-drop cue 01:00:00:00, at 29.97 drop frame and 48 kHz, is at sample 172,799,827 since midnight, which is 3.6 s early.
- Frames 0, 9, 17 and 3, a frame apart, give places for 9 and 17 and none for 1, with `max_dropout` at 10.
- On a tape that's 3% slow, a dropout of 15 frames is filled in, and one of 16 ends the run.
- At 40 labels a second, with a false sync word in frames 30 to 33, damage to frame 29 lost those four too. The words read in their place were all rejected.
- A take that starts on the side where the last one stopped loses its first frame.

One channel is no slower than before the multitrack ticket, but for a wave that flips at every sample. Half an hour of that takes 240 ms, where it took 200 ms. It can't hold timecode.

## 2027-01-08, at c761d75
**No bug found.** But one sentence of README.md is false for one rare input, which is the first question below.

### What was tried
This review looked where the last one didn't, through a separate program that added the package.
- **Other builds:** 600 random rates, each with 300 labels, a damaged capture of 3,000 readings and a short track. The plain, `--dev`, `--min`, `--no-avx512`, release and JavaScript builds gave the same answers, both in turn and in 8 tasks at once. A reader that was copied in mid-track went on as the original did.
- **A worn machine:** 2,400 tracks at six standard rates and 44.1 to 96 kHz, filtered, with hiss, wow and flutter. Hum, an offset, fades, clicks, and a tape that starts and stops gave no false place. A converter's slips and a tape that's far too fast did, as below.
- **Backward audio:** 36,000 frames at 24, 25 and 30 labels a second gave nothing, with no user bits, all of them or random ones.
- **Memory and crowded tapes:** README.md's sizes hold, at 1.5 bytes a frame, 12 where the flags keep changing, and 117 for each run. Three days in one run, 500,000 takes of the same two labels, and a gap of 2^60 samples are each mapped in under 0.2 s, and searched about as fast.
- **By hand:** a `Tape` as a constant, an empty capture, one that's all rejected, a cue from another rate, and a `Skip` of no labels, no minutes or all but one label of a second.

All the audio was generated. None was from a real tape.

### For the owner to decide
Each of these gives a false place that isn't estimated, rejected or overruled. Each follows the ticket's rule that any 80 unbroken bits ending in the sync word are a frame, so none is counted as a bug.

**Should "backward audio isn't read" have an exception, as "at most one more" has?** README.md says that it "gives nothing". But a frame can hold the sync word backward, and then it's read. No standard rate has such a label.
- The rate is `Rate.new(40, skip: Skip.new(2, minute => minute % 10 != 0))` at 96 kHz, with a threshold of 1,000 and `max_dropout` at 10. Make a square wave of ±8,000 that starts high, with 30 samples to a bit, for 01:00:00;30 to 01:00:00;39. Set bits 4–7 and 10–15 of each frame. Then reverse its 24,000 samples.
- By README.md there are no readings. The program gave 00:02:00;34, ;37, ;35 and ;36, at 4740, 7140, 9540 and 11940, and each has a place. The last two make a run of two frames, so README.md's advice to check runs of one frame misses them.

**Should README.md warn that tape that's far off speed can be misread?** It lists that under "What isn't read". But near the limit of what can be measured, some frames are read wrongly. Take 3,000 frames at 25 a second and 48 kHz, each 22% too short, with 0.3 samples of random jitter on the edges, and `max_dropout` at 10. Of 2,300 places, 23 were over a quarter of a frame from where their label was recorded, if it was at all. One of those was two frames early, in a run of ten frames.

**The last review's question about a punch-in applies to a single take too,** if the converter drops or repeats a buffer. Of 1,000 tracks with one such slip of 32 to 4,096 samples, 19 had a false place, each in a run of one frame.
- At 25 frames a second and 48 kHz, with the same threshold and `max_dropout`, make a square wave of ten frames from 01:00:00:00 that starts high. Remove the 1,024 samples from 8704 on. 01:00:00:00 was recorded once, at 0, and has places at 0 and 8568.
