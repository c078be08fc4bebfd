# Notes

## Rules that must always hold
1. Stepping forward and back, by any amount, returns the same label with the same flags.
2. A skipped label is never produced, and nor is any other that the rate doesn't have. So every label is a time of day, and a call that's given one checks only its frames and its drop frame flag against the rate.
3. Adding or subtracting lands on the label that counting frames one at a time would reach.
4. Sample positions never drift: a computed one is within half a sample of exact, however far along it is.
5. A label's sample leads back to that label.
6. A label that occurs twice on a tape, or more often, returns every place, and no other. An overruled reading isn't an occurrence of its label.
7. A run never hides a break, and a continuous stretch is never split. An overruled reading isn't a break.
8. No reading vanishes. Each word of a capture is just one of these: rejected, overruled, or found as a read place at its own sample.
9. When one reading continues the reading just before it, neither is overruled. So a real retake, even of two frames, keeps its places.
10. However the audio is cut into blocks, even between one moment's channels, and whichever way up it's wired, the readings are the same. A reading comes from the block with the timecode sample that completes it, and the position counts a moment as soon as its timecode sample is read. Neither waits for the moment's later channels.
11. A clean track, with frames up to 10% too long or too short, gives every frame once, at its own first edge. Damage loses the frames in it, and at most one more. The one exception is a frame whose first 64 bits hold the sync word, 0011111111111101. After damage, or where a track starts in mid-frame, the reader may read 80 bits that straddle two such frames, and stay out of step for as long as they last. It judges no label, so it doesn't guard against that.
12. Nothing is invented: every reading is a frame that's in the audio, and their samples increase, so a tape always accepts them.
13. Of interleaved audio, the readings are those that the timecode's channel would give by itself, whatever the other channels hold.
14. A place is unconfirmed just when its run has one frame, whatever `max_dropout` is, and whether it was found by its label or by a sample. Filled-in frames count as frames of their run, and rejected and overruled readings don't.
15. At up to 30 labels a second, a clean track of the rate's labels gives nothing when it's played backward, whatever its flags and user bits. Otherwise a frame may hold the sync word backward, and then it's read like any other 80 bits that end in one.

## Other rules
These are the ones that neither SPEC.md nor README.md gives.

### Labels
- A rule for skipped labels skips the first few labels of any chosen minutes, the same in every hour. It can't skip in the middle of a minute.
- `parse` takes fields of any width, and no spaces.
- At a rate that skips labels, `parse` marks every label as drop frame, while `from_word` leaves an unmarked one as it is. So compare those by `is_same_time`.

### The reader
- A frame's gaps end with the first gap of its last bit. So the next frame may begin at the very edge that completed it, and shares no gap with it.
- A reader's frame length is judged exactly, so 639.96 samples is under 640.

### Tapes
- Flags never break a run, and a search ignores them. A place has the flags that were read there, and an estimated one has those of the last kept reading before it.
- A run's last frame lasts one nominal frame, or until the next run starts if that's sooner.
- A capture whose labels go backward, or are stuck on one, gives a run for each reading.
- A rejected word doesn't end a run if the readings on each side of it follow one another.
