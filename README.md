# timecode

This is a Stet package for digitizing tapes that carry timecode. Timecode is a running clock that gives each frame of a tape a *label* of hours, minutes, seconds and frames, such as 01:02:03:04.

The package's main job is to find where a label is in a tape's audio, even if the tape is damaged or has the same label more than once. It also adds and subtracts labels, and converts them to and from audio samples, at the standard frame rates or at your own.

Its arithmetic, its reader and its searches are proved to follow plain rules, for every input. That a wave's edges spell the frames that were recorded is only tested. The tests generate their audio, and none is from a real tape. [How it's checked](#how-its-checked) has the details.

## Finding a cue
A *cue* is a label that you're looking for. Finding it takes three steps:
1. A `Reader` turns the timecode track's audio into a *capture*. That's a list of *readings*, each of which is a decoded word and the sample at which its frame starts. A capture may also come from any other decoder.
2. A `Tape` divides the capture into *runs*, which are the stretches whose labels follow one another.
3. `tape.places_of(cue)` gives every *place* where the cue occurs, with its samples.

To try it here, run `stet run demo/find_cue.stet`. To use it in your own project, add the package with `stet add PATH/TO/timecode studio/timecode`, save this as find_cue.stet, and run `stet run find_cue.stet`:

```stet
import studio/timecode { Place, Reader, Reading, Tape, Timebase }

// The blocks are one channel of 24-bit audio at 96 kHz, in order. They could as well come from a
// file, one at a time.
fn find_cue(blocks: [List<i32>], cue: Str) -> List<Place> {
  timebase = Timebase.new(timecode.fps_25, 96_000)
  var reader = Reader.new(timebase, threshold: 256_000), capture = List<Reading>()
  for block in blocks { capture.append(reader.read(block)) }

  tape = Tape.new(timebase, capture, max_dropout: 10)
  tape.places_of(timebase.rate.parse(cue))
}

// An unconfirmed place may be a misread, so someone should listen there before it's used.
fn describe(place: Place) -> Text {
  warning = if place.is_unconfirmed { " (unconfirmed)" } else { "" }
  "{place.label} is at sample {place.start}{warning}"
}

fn main() {
  // There are two takes of three frames, and then one of a single frame.
  blocks = record([0, 1, 2, 0, 1, 2, 1])
  for place in find_cue(blocks, "00:00:00:01") { Console.print(describe(place)) }
}

// This stands in for your audio. It makes a block for each frame number, which has to be 0 to 9.
fn record(frames: [Int]) -> List<List<i32>> {
  var blocks = List<List<i32>>(), level = i32(-2_000_000)
  for frame in frames {
    // A frame is 64 bits, with the lowest first, and then the sync word.
    bits = frame.to_radix(2, 64).bytes.reversed() + "0011111111111101".bytes
    var block = List<i32>()
    for bit in bits {
      // The level turns as each bit begins, and again in the middle of a 1.
      level = -level
      block.grow_by(24, level)
      if bit == '1' { level = -level }
      block.grow_by(24, level)
    }

    blocks.push(block)
  }

  blocks
}
```

It prints:

```text
00:00:00:01 is at sample 3840
00:00:00:01 is at sample 15360
00:00:00:01 is at sample 23040 (unconfirmed)
```

For a longer example, `stet run demo/main.stet` maps a damaged reel with two takes on it.

## Reading a timecode track
A `Reader` reads SMPTE longitudinal timecode (LTC), a block of audio at a time. Blocks can be any size, even empty, and the track can be wired either way up. Each block gives the readings that it completes, so there's nothing to flush at the end. A reading's sample is the edge that begins its frame, counted from the first block's first sample. So make a new reader for each track.

The reader doesn't judge labels. It passes on the digits and flags as they were read, and leaves the tape to reject, overrule and fill in. It ignores the user bits and the polarity bit, and never sets `field_mark`. The group flags are bits 43, 58 and 59 of a frame, or 27, 58 and 43 at 25 labels a second.

### A multitrack transfer
A reader can take interleaved audio as it comes from the file: the first sample of each channel in turn, then the second of each, and so on. Tell it how many `channels` there are, and which `channel` has the timecode, counted from 1 as on a track sheet. Each is 1 if it's left out.

```stet
import studio/timecode { Reader, Reading, Tape, Timebase }

// The blocks are a 24-track transfer, at 24 bits and 96 kHz, with its timecode on track 24.
fn map_reel(blocks: [List<i32>]) -> Tape {
  timebase = Timebase.new(timecode.fps_25, 96_000)
  var reader = Reader.new(timebase, threshold: 256_000, channels: 24, channel: 24)
  var capture = List<Reading>()
  for block in blocks { capture.append(reader.read(block)) }

  Tape.new(timebase, capture, max_dropout: 10)
}
```

The readings are those that the channel would give by itself. A reading's sample, `reader.position` and the timebase's sample rate all count the samples of one channel, so a place means the same moment on every track. In the interleaved audio, that moment begins at `sample * channels`.

The first block has to start with channel 1, but a block may end on any channel, and the next carries on from there. The position counts a moment as soon as its timecode sample has been read, and a reading comes from the block that has that sample. Neither waits for the moment's later channels.

### Choosing a threshold
The level turns high at a sample at or above the threshold, and low at one at or below its negative. Each change is an *edge*. So the threshold has to be above the track's hiss and crosstalk, and below its weakest peaks on both sides of zero. Too low a one adds edges, and too high a one misses them. Either way, frames are lost.

The threshold is in the samples' own units. Start at about 30 dB below full scale:

| The samples | Full scale | Threshold |
|-|-:|-:|
| 16-bit | 32,767 | 1,000 |
| 24-bit | 8,388,607 | 256,000 |
| Either, shifted up to fill 32 bits | 2,147,483,647 | 65,536,000 |

For a quiet or a noisy track, try about a quarter of its usual peak, and keep the threshold that gives the most readings.

### What isn't read
- **Backward audio** gives nothing, if it's a clean track of the rate's labels at up to 30 a second, whatever its flags and user bits. The exception is a frame that holds the sync word backward, as 1011111111111100. That can be read, as a label that was never recorded, and its place isn't always marked as unconfirmed. No label of a standard rate holds one. It takes digits that aren't a label, or frames 30 and up with both the drop frame and color frame flags set and particular user bits and seconds. For example, 01:00:00;34 holds one if bits 4–7 and 10–15 are set.
- **A take's first frame** is lost if no edge begins it. Silence leaves the level as it was, so that happens when a take starts on the side where the last one stopped.
- **Damaged frames** are lost, and at most one more after them. LTC has no checksum, so damage that still spells a frame gives a misread.
- **Frames that hold a false sync word** in their first 64 bits are the exception to "at most one more". After damage, or where a track starts in mid-frame, the reader may stay out of step for as long as they last. No label of a standard rate holds one. It takes digits that aren't a label, or frames 30 and up with both the drop frame and color frame flags set and particular user bits.

### Settings that are refused
`Reader.new` refuses a rate of more than 40 labels a second, a frame of under 640 samples, a threshold that isn't 1 to 2^31 − 1, a number of channels that isn't 1 to 256, and a channel that isn't one of them. It gives the first of those reasons that applies.

## Mapping a tape
`Tape.new(timebase, capture, max_dropout)` divides a capture into `tape.runs`. It fails unless the samples increase, and are within 2^61 of zero.

### Runs
A reading continues a run if it has the next label and comes one frame later, to within half a frame. Each frame keeps the sample at which it was read, so a tape that plays a little fast or slow doesn't drift. A word that isn't a label at the tape's rate is *rejected*. It counts as unread, and is listed in `tape.rejected`.

### Dropouts
A *dropout* is one or more frames in a row that weren't read. Any dropout ends a run, unless you pass `max_dropout`. Then up to that many frames in a row are filled in where the labels and the samples agree on the gap, and their places say `is_estimated`. Each takes time and memory, so pass the longest dropout that you'd trust, and not a huge number.

### Misreads
A misread word may still be a valid label. If `max_dropout` is 1 or more, a lone one is *overruled*. That's a reading that doesn't continue the last one that was kept, when the next reading continues that kept one and not this one. Here a reading may continue another directly or over an allowed dropout. Rejected words are passed over, and flags play no part.

The tape is mapped as if the overruled readings weren't there. So a frame that's filled in says `is_estimated`, counts toward `max_dropout`, and takes neither its sample nor its flags from the misread. `tape.overruled` gives their positions in the capture, in order, so that you can check them. A bad sample fails the capture even on a misread.

The rule has limits. Two misreads in a row are believed, as is one at either end of a take, or in a dropout that's too long to fill in. A real insert of one frame can't be told from a misread, so it's overruled. A retake of two frames or more keeps its places.

### Unconfirmed places
A punch-in in mid-frame, or a converter that drops or repeats a buffer, can spell a frame that was never recorded there. The audio can't settle whether it's real, so a reading that's believed keeps its place. But that place says `is_unconfirmed` if its run has just one frame, whatever `max_dropout` is, and whichever search finds it. Filled-in frames count as frames of their run, and rejected and overruled readings don't.

Don't cue or cut at an unconfirmed place until someone has listened there, or compared it with the runs on each side. If the label has another place that isn't marked, prefer that one. Places come in the order played, so the first may be the false one.

The mark is a warning, and has limits both ways:
- A real take of one frame is marked. So is a real frame between two dropouts that aren't filled in.
- False readings that continue one another aren't marked, and nor is one that happens to continue a real run, or to lead into one.

## Tape that's off speed
The reader and the tape both measure at the rate's own speed, so each has a limit on how far off a tape can be.

**The reader** allows frames to be up to 10% too long or too short. Each gap between edges is measured in half bits, and any that doesn't round to 1 or 2 is damage. The reader doesn't refuse tape that's further off, and still reads a clean track that's a little past 10%. But beyond 10%, frames may be lost or misread, since a gap can round to the wrong one of the two. Such a misread isn't always marked as unconfirmed.

**The tape** only fills in a dropout if the readings on each side of it agree with the rate's speed to within half a frame. So whatever `max_dropout` is, a tape whose frames are p% too long or short only fills in a dropout of n frames if (n + 1) × p is under 50. That's up to 123 frames at 0.4%, 48 at 1%, and 15 at 3%. A longer one ends the run.

The way round both limits is a `Rate` with the tape's real speed, for both the reader and the tape. Give it a `skip` too, if the tape is drop frame. If a 25 fps tape's frames are 25% too short, that's `Rate.new(25, speed: (100, 3))`. Here's one that's slow:

```stet
// This 25 fps tape plays 3% slow, so 2500 frames take 103 seconds.
slow = Rate.new(25, speed: (2500, 103))
tape = Tape.new(Timebase.new(slow, 48_000), capture, max_dropout: 50)
```

## Labels, rates and samples
A `Rate` says which labels exist and how fast they go by, and does the arithmetic on them. A `Timebase` adds a sample rate, and gives the sample where a perfect tape would have a label. A `Tape` gives the sample where it was really read.

```stet
import studio/timecode { Rate, Reading, Skip, Tape, Timebase }

fn main() {
  // Arithmetic passes over skipped labels.
  rate = timecode.fps_29_97_drop
  cue = rate.parse("01:00:59;29")
  Console.print("{rate.next(cue)}")  // 01:01:00;02
  Console.print("{rate.add(cue, rate.parse("00:03:20;06"))}")  // 01:04:20;07

  // Where is the cue in a 48 kHz file that starts at 01:00:00;00?
  timebase = Timebase.new(rate, 48_000)
  Console.print("{timebase.sample_of(cue, origin: rate.label(1, 0, 0, 0))}")  // 2881278

  // On this tape, the cue was recorded twice.
  tape = Tape.new(timebase, [
    Reading { word: 0x01_00_59_0029, sample: 0 },
    Reading { word: 0x01_01_00_0002, sample: 1602 },
    Reading { word: 0x01_00_59_0029, sample: 96_000 },
  ])

  Console.print("{tape.places_of(cue).map(place => place.start)}")  // [0, 96000]

  // A rate of your own. PAL-M skips four labels in each even minute but 0, 20 and 40.
  skip = Skip.new(4, minute => minute % 2 == 0 and minute % 20 != 0)
  pal_m = Rate.new(30, speed: (30_000, 1001), skip: skip)
  Console.print("{pal_m.next(pal_m.label(0, 1, 59, 29))}")  // 00:02:00;04
}
```

It prints the values in its comments.

### Drop frame and other flags
Arithmetic wraps at midnight and keeps the label's flags. If a label came from another rate, ask `rate.has(label)` first. A rate that skips nothing doesn't have one that's marked as drop frame, so to count its digits as plain ones, clear that with `label.with_flag(:drop_frame, false)`.

`with_flag` can set the drop frame flag too, but that converts nothing. The digits stay as they were, so 00:01:00:00 becomes 00:01:00;00, which no standard rate has. Ask `rate.has(label)` afterwards.

A rate that skips labels accepts unmarked ones, since people type `:` for `;`, and a reader may lose the flag. So beware of a cue that really was non-drop. It's counted as drop frame, and at 29.97 it lands 3.6 seconds early for each hour since the origin. It's only refused if its digits are a skipped label's.

### The word
In hexadecimal, a label's `word` reads `GG_HH_MM_SS_0FFF`. GG holds the six flags of SMPTE timecode, from bit 40 up: `drop_frame`, `color_frame`, `field_mark`, and `group_0` to `group_2`. Three frame digits allow up to 1000 labels a second. The layout is this package's own, since SMPTE's has no room for more than 40.

To add two words, each digit is first raised by 16 less its radix, so that one binary addition carries just where the clock does. The frames and the hours are raised further if they're about to reach the rate's limit or 24, so that they carry in the same addition. src/digits.stet has the details, and src/arithmetic.stet corrects for skipped labels.

## The calls
| Call | What it does |
|-|-|
| `fps_23_976`, `fps_24`, `fps_25`, `fps_29_97`, `fps_29_97_drop`, `fps_30`, `fps_30_drop` | These are the standard rates. |
| `Rate.new(labels_per_second, speed, skip)` | This makes any other rate. The last two arguments are optional. |
| `rate.label(h, m, s, f)`, `parse(text)`, `from_word(word)` | These make a label, or fail if the rate doesn't have it. |
| `label.hours()` … `frames()`, `has_flag(flag)`, `with_flag(flag)` | These read a label, or set a flag. |
| `label.is_same_time(other)` | This compares just the digits, while `==` compares the flags too. |
| `rate.next(label)`, `previous(label)`, `step(label, frames)` | These move a label by frames. |
| `rate.add(label, length)`, `subtract(label, length)` | These move it by a length, which is a label that stands for the frames from midnight up to it. In drop frame, 1800 frames is 00:01:00;02. |
| `rate.frame_number(label)`, `from_frame_number(n)`, `frames_between(from, to)` | These convert to and from counts of frames. |
| `timebase.sample_of(label, origin)`, `label_at(sample, origin)` | These convert at the nominal speed, with `origin` at sample 0. For samples since midnight, pass `rate.midnight()`. A label before the origin counts as the next day's. |
| `timebase.start_of_frame(n)`, `frame_at(sample)` | These do the same for counts of frames, which may be negative. |
| `Reader.new(timebase, threshold, channels, channel)` | This makes a reader for one timecode track, or fails with the reason. The last two arguments are optional. |
| `reader.read(block)`, `reader.position` | These give the readings that the next block of audio completes, and how many samples of the timecode's channel have been read. |
| `Tape.new(timebase, capture, max_dropout)` | This divides a capture into `tape.runs`. The last argument is optional. |
| `tape.rejected`, `tape.overruled` | These list the positions in the capture of the words that weren't labels, and of the lone misreads. |
| `tape.places_of(label)`, `place_at(sample)` | These give every place where a label occurs, and the frame at a sample. |
| `place.is_estimated`, `place.is_unconfirmed` | These say whether a frame was filled in, and whether it's the only one of its run, and so may be a misread. |

## Speed
These times are from one core of a Xeon server. bench/batch.stet processes 1,000 damaged half-hour reels, which have 47 million readings, and keeps all their tapes:

| Job, for the whole batch | Time |
|-|-:|
| `Tape.new` | 60 ms |
| 5 million `places_of` | 115 ms |
| 5 million `place_at` | 70 ms |
| For each reading: `from_word`, `add`, `subtract`, `next`, `previous`, `sample_of` and `label_at` | 550 ms |

Its peak memory is 77 MB. Such a tape takes under 2 bytes a frame, since it keeps only how each frame's length differs from its neighbors'. Where the flags keep changing, or the lengths vary by more than about 60 samples either way, it takes about ten times that. Each run adds about 120 bytes.

bench/main.stet runs each job on a whole day at 29.97 frames a second, which is 2,589,408 labels:

| Job, for every label of the day | Time |
|-|-:|
| `next` or `previous` | 8 ms |
| `add` or `subtract` | 14 ms |
| `sample_of`, and `label_at` | 11 ms, and 15 ms |
| `Tape.new`, with one run, and with a break at every frame | 7 ms, and 190 ms |
| `places_of` in scattered order, on the same two tapes | 110 ms, and 950 ms |

bench/audio.stet reads half an hour of 96 kHz audio, which is 173 million samples on each channel. A reader takes about 2 KB, however much it has read.

| The audio | Time |
|-|-:|
| A clean track | 0.3 s |
| The same, one sample to a block | 1.6 s |
| Silence | 0.2 s |
| White noise, far above the threshold | 1.6 s |
| A clean track, as the last of 24 channels | 1.5 s |
| The same, 24 samples to a block | 2.9 s |
| A clean track, as the last of 256 channels | 2.2 s |

bench/unusual.stet times tiny inputs, and those that miss the shortcuts. A Rate or a Timebase holds about 3 KB of tables, so make one once and pass it around.

## How it's checked
The proofs hold for every rate, rule of skipped labels, sample rate, track and capture that the package accepts. src/promises.stet, src/reader_promises.stet and src/tape_promises.stet state the main ones, and the lemmas behind them are in src/proofs/. To check everything, run `stet prove --thorough`, and then `stet test --thorough --scripts`.

**Proved of labels:**
- A rate skips just the labels that its `Skip` asks for.
- Every `Label` is a time of day. No call on a rate, a timebase or a tape gives one that its rate skips, or has too few frames for.
- `label` and `from_word` accept just the rate's labels, and return the one that they were given. `from_word` also refuses unknown flags, and the drop frame flag at a rate that skips nothing. `has` agrees with it on every label.
- `parse` accepts just the texts whose four numbers, with `:` or `;` between them, are a label of the rate, and returns that label. It refuses a `;` at a rate that skips nothing.
- A printed label parses back to the same digits at any rate that has it, and has a `;` just if it's marked as drop frame.
- Each flag has the bit that's given under "The word", and `with_flag` changes no other.
- Frame numbers count the day's labels in order, with none left out or repeated, and `next` passes over none.
- `previous`, `step`, `add` and `subtract` land where counting frames one at a time would. Like `next`, each keeps the label's flags, and going the other way returns the same label.

**Proved of samples:**
- `start_of_frame` gives the sample nearest to a frame's exact start, with a tie going to the later one. It has an answer whenever that sample fits in an Int, as it does for every frame within two billion of zero.
- `frame_at` gives the last frame that starts at or before a sample.
- `sample_of` rounds as `start_of_frame` does, just once, for the frames from the origin to the label. `label_at` leads from that sample back to the label's digits, with the origin's flags.

**Proved of the reader:**
- `Reader.new` refuses just the settings that are listed under "Settings that are refused".
- The readings are just those that the plain rule in src/track.stet gives, with each digit and flag in its place. Each comes from the block that completes it, and `read` always comes to an end.
- The readings are the same however the audio is cut into blocks, and whichever way up it is.
- Of interleaved audio, the readings and the position are those that the timecode's channel would give by itself. Nothing on another channel changes a reading.
- Every reading is 80 unbroken bits of the audio that end in the sync word, and its sample is the edge that begins them. The samples increase, so `Tape.new` accepts them.
- A gap between edges is measured right if it's up to 10% too long or too short, even with one more sample of error.
- If a track's gaps spell nothing but whole frames, from its first edge to its last, it gives each of them once and nothing else.
- At up to 30 labels a second, a label of the rate is always read if its frame and the sync word before it are whole. That's so after any damage, and on a track that starts in mid-frame.
- At up to 30 labels a second, if a track's gaps spell nothing but whole frames of the rate's labels, the same gaps in reverse order give nothing, whatever the flags and user bits.

**Proved of tapes:**
- `Tape.new` accepts just the captures whose samples increase and are within 2^61 of zero, and otherwise names the first bad one. Its runs, its places and its lists of rejected and overruled readings are just those that the plain rule in src/mapping.stet gives, dropouts, misreads and unconfirmed places included.
- `places_of` returns every place of a label, in order, and no other. Each reading of a label that isn't overruled has its place, at the sample where it was read, and a place that isn't marked as estimated is a reading of the capture.
- Each word of a capture is just one of these: rejected, overruled, or found as a read place at its own sample.
- When a reading continues the one before it, neither is overruled, even with rejected words or a dropout between them.
- Nothing is overruled without `max_dropout`, and an overruled reading's sample is still in some frame.
- `place_at` returns the frame that a sample is in, or none if there isn't one.
- A place is unconfirmed just when its run has one frame, whether `places_of` or `place_at` finds it. A reading that continues no other, and that no other continues, is either overruled or unconfirmed.
- Within a run, each frame has the next label and starts where the last one ends.
- A reading that has the next label, and comes a frame later to within half a frame, never starts a new run. Without `max_dropout`, a reading of any other label or at any other time does.
- `Tape.new`, `places_of` and `place_at` always come to an end. That covers the loop that `stet add` says may not terminate.

**Proved of all of it:** no index, sum or conversion can fail. A built program still tests some of them as it runs, since a build proves less than `stet prove` does.

**Where the proofs stop:**
- They don't say that a reading is a label that was really recorded. Damage can spell a frame, and so can a cut from one take to another in mid-frame. If the tape believes that reading, it has a place, which is only marked as unconfirmed if its run has one frame.
- They show that the code follows the plain rules in src/digit_specs.stet, src/numbering.stet, src/multitrack.stet, src/track.stet, src/ltc_word.stet, src/mapping.stet and src/tape_specs.stet, and not that those rules are right.
- They say nothing about time or memory.
- `Skip.new` is proved for any choice of minutes, but not for a function that panics or has effects.

**These are only tested:**
- The tests check which reason is given when a rate, a timebase, a reader or a label is refused, and how some of the reasons print. Whether it's refused is proved.
- A clean wave's gaps spell whole frames, they do again after damage, and the wave has the same gaps when it's played backward. The proofs that frames are read, and that backward ones aren't, assume that. The tests' tracks are generated, and none is from a real tape.
- Damage loses at most one more frame at 31 to 40 labels a second, where no frame holds a false sync word.
- The tests try what it takes for a frame to hold the sync word backward at 31 to 40 labels a second.
- A printed label's fields are padded to two digits, and its `;` is the last separator.
- The standard rates have their published numbers. They're constants, and the tests read each one's speed, its count of labels and what it skips in each minute.

The tests also compare labels, readings and tapes with plain versions of their own, on generated rates and damaged tracks and captures. They go through every label of a day at four rates, and read half an hour of audio, both by itself and among 24 channels.

**Checked at run time:** arithmetic and conversions panic if they're given a label that their rate doesn't have. A reader panics if its position and a block's size add up to more than 2^61, which is as far as a tape goes, and takes 380,000 years at 192 kHz.
