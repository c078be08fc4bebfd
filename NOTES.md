# Notes

## Rules that must always hold
1. Stepping forward and back, by any amount, returns the same label with the same flags.
2. A skipped label is never produced, and nor is any other that the rate doesn't have. So every label is a time of day, and a call that's given one checks only its frames and its drop frame flag against the rate.
3. Adding or subtracting lands on the label that counting frames one at a time would reach.
4. Sample positions never drift: a computed one is within half a sample of exact, however far along it is.
5. A label's sample leads back to that label.
6. A label that occurs twice on a tape, or more often, returns every place, and no other.
7. A run never hides a break, and a continuous stretch is never split.
8. No reading vanishes. Each word of a capture is just one of these: rejected, overruled, or found as a read place at its own sample.
9. When one reading continues the reading just before it, neither is overruled. So a real retake, even of two frames, keeps its places.
10. However the audio is cut into blocks, even between one moment's channels, and whichever way up it's wired, the readings are the same.
11. A clean track, with frames up to 10% too long or too short, gives every frame once, at its own first edge. Damage loses the frames in it, and at most one more. The one exception is a frame whose first 64 bits hold the sync word, 0011111111111101. After damage, or where a track starts in mid-frame, the reader may read 80 bits that straddle two such frames, and stay out of step for as long as they last. It judges no label, so it doesn't guard against that.
12. Nothing is invented: every reading is a frame that's in the audio, and their samples increase, so a tape always accepts them.
13. Of interleaved audio, the readings are those that the timecode's channel would give by itself.
14. Nothing on another channel changes a reading.
15. A place is unconfirmed just when its run has one frame, whatever `max_dropout` is, and whether it was found by its label or by a sample. Filled-in frames count as frames of their run, and rejected and overruled readings don't.
16. At up to 30 labels a second, a clean track of the rate's labels gives nothing when it's played backward, whatever its flags and user bits. Otherwise a frame may hold the sync word backward, and then it's read like any other 80 bits that end in one.
17. The position counts a moment as soon as its timecode sample is read, and a reading comes from the block that has that sample. Neither waits for the moment's later channels.

## Other rules
- Leaving out rejected words, and going in order, a reading is overruled just when `max_dropout` is 1 or more, it doesn't continue the last kept reading, and the next reading continues that one and not it. Every other reading is kept. Flags play no part.
- An overruled reading is a misread, so it's neither an occurrence of its label (rule 6) nor a break (rule 7). The runs and places are those of the capture without it, but a bad sample on it still fails the capture.
- A dropout is measured at the rate's own speed, to within half a frame, and not at the speed that its run was playing.
- A `Tape` places a label at the sample where it was read. A `Timebase` gives where a perfect tape would have it.
- A capture is decoded words, each with the sample at which its frame starts. They may come from a `Reader`, or from any other decoder.
- A frame's gaps end with the first gap of its last bit. So the next frame may begin at the very edge that completed it, and shares no gap with it.
- A reader doesn't refuse tape that's more than 10% off speed, since tape that's a little past that is read well and has to stay so.
- A reader's frame length is judged exactly, so 639.96 samples is under 640. If there are several reasons to refuse a reader, the labels a second come first, then the frame's length, the threshold, the number of channels, and the timecode's channel.
- A rule for skipped labels skips the first few labels of any chosen minutes, the same in every hour. It can't skip in the middle of a minute.
- The flags are the six of SMPTE timecode. The word's layout is this package's own, since SMPTE's has no room for more than 40 frames a second.
- `with_flag` sets any flag, even drop frame, and leaves the digits alone.
- A word, text or label that's marked as drop frame is refused by a rate that skips nothing. A rate that does skip accepts unmarked ones. Its `parse` marks every label, while `from_word` leaves an unmarked one as it is. So compare those by `is_same_time`.
- `parse` takes four fields of digits, of any width, with `:` or `;` between them and no spaces.
- Flags never break a run, and a search ignores them. A place has the flags that were read there, and an estimated one has those of the last kept reading before it.
- A run's last frame lasts one nominal frame, or until the next run starts if that's sooner.
- Tape that plays backward, or is stuck on one label, gives a run for each reading.
- A rejected word doesn't end a run if the readings on each side of it follow one another.
