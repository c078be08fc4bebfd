# Notes

## Open questions
- **Should a dropout be measured at the tape's own speed?** It's measured at the nominal speed, to within half a frame. So whatever `max_dropout` is, a run ends at a dropout of about 125 frames if the tape is 0.4% off speed, or of 16 if it's 3% off. Using the run's speed would fill those in, but could hide a real break.
- **Should a lone misread label count as a dropout?** A misread word that is still a valid label is believed, and makes a run of one frame. So that label gains a place, and the true one has none there, even with `max_dropout`. The alternative is to overrule a reading whose neighbors agree with each other.
- **Should a rate that skips labels refuse one that isn't marked as drop frame?** It accepts it, since people type `:` for `;`, and a reader may lose the flag. But a cue that really was non-drop then lands 3.6 seconds early for each hour since the origin.
- **Should a caller be able to set the drop frame flag?** `with_flag` sets any flag, and a label doesn't know its rate. So marking a plain 00:01:00:00 makes 00:01:00;00, which no standard rate has. The alternative is to let only a rate set that flag.
- **Is a label's place where it was read, or where a perfect tape would have it?** Tape never runs at quite its nominal speed, so a `Tape` answers with the sample at which the label was read. A `Timebase` gives the nominal position.
- **How general is a rule for skipped labels?** It skips the first few labels of any chosen minutes, the same in every hour. That covers NTSC and PAL-M drop frame. It can't skip in the middle of a minute.
- **What is a captured stream?** Words that a timecode reader has already decoded, each with the sample at which its frame starts. Decoding the timecode track's audio is left to the caller.
- **Which flags?** The six of SMPTE timecode. The word's layout is this package's own, since SMPTE's has no room for more than 40 frames a second.

## Rules that must always hold
1. Stepping forward and back, by any amount, returns the same label with the same flags.
2. A skipped label is never produced, and nor is any other that the rate doesn't have. So every label is a time of day, and a call that's given one checks only its frames and its drop frame flag against the rate.
3. Adding or subtracting lands on the label that counting frames one at a time would reach.
4. Sample positions never drift: a computed one is within half a sample of exact, however far along it is.
5. A label's sample leads back to that label.
6. A label that occurs twice on a tape, or more often, returns every place, and no other.
7. A run never hides a break, and a continuous stretch is never split.

## Other rules
- A word, text or label that's marked as drop frame is refused by a rate that skips nothing. At a rate that does skip, `parse` marks every label, while `from_word` leaves an unmarked one as it is. So compare those by `is_same_time`.
- `parse` takes four fields of digits, of any width, with `:` or `;` between them and no spaces.
- Flags never break a run, and a search ignores them. A place has the flags that were read there, and an estimated one has those of the last reading before it.
- A run's last frame lasts one nominal frame, or until the next run starts if that's sooner.
- Tape that plays backward, or repeats one label, gives a run for each reading.
- A rejected word doesn't end a run if the readings on each side of it follow one another.
