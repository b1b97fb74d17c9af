# Ground Motion

This web page turns one seismic station's raw acceleration counts into ground velocity and
displacement. Tiny errors grow large in that process, so the page also says how far each peak can be
trusted. It runs in the browser, and sends and stores nothing.

## The six verdicts

The page gives the peak acceleration, velocity and displacement along north, east and up, and three
horizontal peaks as well. It works each one out with your filter and with 14 nearby ones, and gives
it the first of these verdicts that applies.

| Verdict | What it means |
|-|-|
| Clipped: unreliable | The sensor hit its limit, so the true peak is unknown. |
| Suspect record | The record is cut short or a channel has a fault. A caution at the top of the page says which. |
| Depends on filter | A nearby filter moves the peak by over 30%, so it says as much about the filter as about the ground. |
| Shifts with filter | A nearby filter moves the peak by over 10%, so quote its range. |
| Has filled gaps | Some samples had to be filled in, and the true peak could have come among them. |
| Steady | None of those applies. This is the only verdict that presents a peak as reliable. |

## From a record to an export

The page is written in Stet, whose pages are experimental, and it has only been tried in Chromium.
Run `stet run --watch` and open http://127.0.0.1:8080. The page starts on one of three simulated
records.

Choose **Paste a record**, paste this text, and choose **Process**. It's a made-up tremor of 15
seconds, at a far lower rate than a real station's so that it fits here.

```
station: Pinotepa 3
rate: 10
gain: 4096
limit: -8192 8191
azimuth: 27
X 0 5 4 5 4 6 6 6 6 5 4 6 4 6 6 4 6 5 5 4 5 4 4 4 4 6
X 2.5 5 6 4 5 6 6 5 5 5 5 6 5 4 6 4 5 5 4 5 6 5 5 5 6 6
X 5 4 5 4 4 6 9 12 14 9 -1 -18 -29 -25 0 45 85 98 60 -21 -111 -162 -135 -33 100 198
X 7.5 206 120 -17 -133 -175 -133 -38 58 109 103 58 4 -30 -39 -26 -5 11 17 16 11 5 3 3 3 4
X 10 5 5 5 5 4 4 4 4 6 4 5 5 5 4 5 5 5 4 5 5 5 5 5 5 6
X 12.5 5 6 6 4 4 5 6 5 6 5 5 4 5 5 6 4 5 4 6 5 4 5 6 6 5
Y 0 -2 -3 -4 -2 -3 -2 -4 -3 -3 -3 -4 -3 -4 -4 -3 -3 -3 -2 -3 -3 -4 -4 -3 -2 -3
Y 2.5 -4 -2 -3 -3 -4 -3 -2 -3 -2 -4 -2 -3 -2 -4 -3 -2 -3 -4 -3 -3 -3 -3 -3 -2 -3
Y 5 -3 -4 -3 -4 -2 -1 1 0 -4 -11 -18 -18 -6 16 37 40 14 -33 -77 -87 -47 27 96 115 68
Y 7.5 -19 -99 -123 -84 -5 62 86 61 9 -34 -51 -39 -15 7 15 12 2 -4 -8 -8 -6 -3 -3 -3 -3
Y 10 -2 -4 -4 -3 -3 -2 -3 -4 -2 -3 -3 -3 -4 -2 -2 -3 -3 -2 -3 -4 -3 -3 -4 -4 -4
Y 12.5 -3 -3 -2 -2 -3 -2 -4 -4 -3 -2 -4 -3 -3 -2 -3 -3 -3 -3 -3 -3 -3 -3 -4 -3 -4
Z 0 3 1 2 2 3 2 1 2 2 2 2 2 2 1 1 2 2 1 2 3 1 2 1 1 1
Z 2.5 1 2 2 3 3 2 1 2 1 2 2 2 2 2 2 1 2 2 2 2 1 2 2 2 2
Z 5 3 2 1 2 1 0 2 4 6 7 4 -5 -10 -11 0 18 32 26 3 -30 -48 -34 5 47 63
Z 7.5 41 -6 -46 -54 -28 12 40 41 18 -6 -20 -16 -5 6 11 10 5 0 0 0 2 2 2 2 2
Z 10 2 2 2 2 2 2 2 3 1 1 3 2 2 2 3 2 1 3 3 2 3 2 1 1 2
Z 12.5 1 2 1 2 1 3 2 3 3 3 2 2 3 2 3 2 1 3 3 1 2 2 2 3 1
```

`rate` is samples a second, `gain` is the counts for one g, `limit` is the sensor's range in counts,
and `azimuth` is where X points, in degrees clockwise from north. Each later line is a packet, which
has a channel, the time of its first count, and its counts.

The page shows no cautions, and gives these peaks.

| Peak | North | East | Up | Horizontal |
|-|-|-|-|-|
| Acceleration, cm/s² | 44.6 | 36.1 | 14.6 | 49.2 |
| Velocity, cm/s | 6.29 | 5.04 | 1.76 | 7.07 |
| Displacement, cm | 1.03 | 0.740 | 0.226 | 1.13 |

All of them are steady except the up displacement, which depends on the filter: the nearby filters
give anything from 0.217 to 0.321 cm.

Click through the seven steps to see the traces after each one, and to change its settings. Pinch,
double-click or Ctrl-scroll to zoom, and drag to pan. To read the traces' values, point at them or
press Shift with the left or right arrow. You can trim the record or strike out bad counts in step
1.

**Export record** saves a CSV file with a row for each sample, and **Export peaks** saves one with a
row for each of the nine peaks under each filter. Both begin with `#` lines, which here include
these:

```
# filter: Butterworth high-pass at 0.1 Hz with 4 poles each way
# peak north acceleration: 44.599564 - Steady
# peak horizontal acceleration: 49.233053 at 7.4 s toward 47 degrees - Steady
```

## The rules

A channel *feeds* a direction if any of it is rotated into that direction. Z feeds up. X and Y each
feed both north and east, unless the azimuth is a multiple of 90. A peak gets the hits, faults and
gaps of the channels that feed it. A count is *measured* if it arrived, its copies agree and it
isn't struck out.

### Reading the text

- The rate, gain, limit and azimuth have no defaults, since a guess would give wrong numbers that
  look right. The gain can be one number, or three for X, Y and Z.
- Y is a quarter turn clockwise from X, and Z is up. If your sensor's Y goes the other way, give Y a
  negative gain.
- A record can have up to 120,000 samples a channel, at 10 to 1,000 a second. At that size a change
  of filter takes about a second, and opening a file is much quicker than pasting its rows. Files
  are opened one at a time, and never over text that's already in the field.
- A line that can't be read is refused, and never skipped. So is one with a hidden line break in it.
- A time is in seconds, or is an RFC 3339 timestamp. A timestamp needs its T and its zone, and a
  leap second overlaps the second after it.
- Rows of `time, X, Y, Z` can take the place of packets, and the times can be left out.
- Rows with no times are taken to be complete and in order, and are refused if they go on after a
  station line or column titles. A lost row leaves no mark, and repeated rows count twice, even
  after a blank or `#` line. So such a record gets a caution, which changes no verdict, and its list
  of gaps says that they can't be found.
- Numbers can't have commas in them. A line that has spaces is refused if a comma could be inside a
  number, as in `X 0 2,047`. With commas alone, as in `X,0,2,047`, every comma ends a value.
- Commas and semicolons at the end of a station line are ignored, even after the name, so a
  spreadsheet's `rate: 100,,,` is read. A station line that a spreadsheet put in quotes is refused.
- Numbers can't have spaces in them either. To catch `gain: 1 677 722`, a `gain` line is refused if
  its largest gain, ignoring signs, is over ten times its smallest. Gains that you type in step 2
  have no such limit. Two such slips aren't caught: `gain: 268 435 456` is read as three gains, and
  `limit: 8 192` is read as from 8 to 192.

### Packets, gaps and hits

- Duplicate packets count once, and their order doesn't matter.
- The three channels stay aligned sample for sample. They aren't resampled, so each packet moves to
  the nearest sample, and two channels can end up nearly a sample apart. Only step 1's tally shows
  that, and only for a move of over a quarter of a sample.
- The record runs from the first count on any channel to the last. Every sample in it that has no
  measured count is filled and marked. If two copies of a sample disagree, neither is used. A
  caution comes if over half of a channel is filled.
- The filter spreads the effect of a filled or clipped sample to unmarked ones, so a verdict counts
  the whole record. A peak's gaps are noted whatever its verdict is.
- A *hit* is a count that's at the limit, past it or one short of it, even in a disputed copy. It
  clips every peak that its channel feeds. A hit inside a lost packet can't be seen.

### The offset and the filter

- A channel's offset is the mean of its measured counts in the resting stretch, which is the first
  5 s unless you change it in step 3. A channel that has none there uses as long a stretch from its
  first count, and gets a caution.
- The filter is a Butterworth high-pass that's run forward and backward, so it leaves half at its
  corner. A permanent offset of the ground is filtered out along with the drift.
- The record is padded with zeros and isn't tapered. The padding is cut off after integrating, so
  exported velocity and displacement needn't start at zero.
- The 14 nearby filters have seven corners, from half of yours to twice it, with 2 and with 4 poles.
  The page doesn't try other fills, rests or azimuths.
- A low rate shrinks velocity and displacement, and they can still be steady. A displacement of 1 cm
  at 5 Hz comes out as 0.996 cm at 200 samples a second, and as 0.836 cm at 31.25.

### Suspect records

A channel can have five faults, and a record can be cut short at either end, which makes all its
peaks suspect. The page looks for these only in what the trim keeps. Each gets a caution, and none
changes a value, a mark or a row's flag. A channel that hit the limit gets no caution for a flat
top, a stuck run or a wrap, since its peaks are clipped. These are rules of thumb, so a steady peak
can still be wrong, and a suspect one right.

**A channel is dead** if all its measured counts are the same, or it has none. This misses one that
flickers by even a count, or that dies partway through without being stuck. It can wrongly suspect a
channel that's too coarse to feel the shaking.

**A spike** is a count with ten measured samples on each side that lies far above both its
neighbors, or far below both. Far means by over 10 counts, over a tenth of the distance between the
channel's highest and lowest measured counts, and over five times the largest step within the ten on
either side. This misses a bad count that's small beside that range, comes during fast shaking, or
is dwarfed by a larger spike that isn't yet struck out. It also misses one within ten samples of a
gap, a strike, an end or another bad count of a like size. It can wrongly suspect a real jolt of one
sample, such as a knock or a sharp arrival at a low rate, or a blip on a quiet channel.

**A flat top** is three or more samples in a row at the channel's highest or lowest measured count,
next to a measured count that differs by 10 or more. This misses a clip that's shorter, rounded,
noisy, reached in smaller steps, broken up by gaps, or passed by a single count elsewhere. It can
wrongly suspect a sensor whose counts go in steps of 10 or more, or a logger that repeats samples.

**A channel is stuck** if one measured count comes 20 or more samples in a row, next to a measured
count that differs by 10 or more. The caution gives the first such run, so the next shows once
that's struck out. This misses padding that's shorter, flickers, is drawn as a line, is broken up by
gaps, or has no such step beside it. It can wrongly suspect a quiet stretch on a coarse sensor, one
with no noise just before a sharp arrival, or a logger that repeats each sample 20 times.

**A channel wraps** if two measured counts, one sample apart, differ by over half the distance
between the limits. The caution gives the later count of the first such pair. This misses a wrap if
the limit is entered too wide, if the ground itself moves by over half the range in a sample, or if
the jumps out and back are both lost, struck out or trimmed off. It can wrongly suspect fast shaking
that nearly fills the range, most of all at a low rate, or a single bad count.

**A record is cut short at the end** if a measured acceleration in its last 5 s (or in all of a
shorter record), with offsets removed, is over a tenth of the largest on any channel. This misses a
record that ends in a lull or is padded with quiet counts, slow motion that's weak in acceleration,
and any cut if one spike is ten times the shaking. It can wrongly suspect a record whose shaking is
under ten times its noise, that's left with a large tilt, or that has its peak but ends before the
shaking dies down.

**A record is cut short at the start** if any sample in the resting stretch, even a filled one, is
as large. This misses a record that begins in a lull, has such a spike or has a very short rest. It
can wrongly suspect a noisy record, or a rest so long that it reaches the first waves.

### Trims and strikes

- Each runs from one time to another, in seconds from the record's first sample, with a decimal
  point and no comma. Times go to the nearest sample, halves to the later, and both ends are
  included. An end past the record means its last sample.
- A start is refused if it's negative or after its end as typed, or if its nearest sample is past
  the record.
- The trim keeps one stretch of all three channels, which you type in or take from the view. A trim
  that keeps every sample is no trim. The rest, fills, gaps, filter, peaks and exported rows use the
  kept samples alone, but times still count from the whole record's first sample.
- Every step has the whole record's time axis, but only step 1 draws what's trimmed off. It dims
  those samples and marks their gaps and strikes, which the list of gaps leaves out.
- If a measured acceleration that's trimmed off, with the same offsets removed, is larger than every
  kept one on any channel, a caution gives the channel and time of the largest, or of the earliest
  in a tie. That changes no verdict. Channels are compared before rotating and filtering, so a
  larger north, east or horizontal peak can be trimmed off with no caution.
- A strike throws out a stretch of one channel, or of all three, which is then treated like any gap.
  It's listed as *Filled: struck out*, even where the samples never arrived.
- Strikes can overlap, their order doesn't matter, and each can be undone. The same strike twice is
  one strike. They're listed and exported in order of time, even if they're outside the trim.
- A spike is listed with the gaps, with a button that strikes out just that count. The page never
  strikes anything by itself, and looks for spikes again after each change.
- A hit still counts, and stays listed, when it's struck out or trimmed off. If it's trimmed off, a
  caution says so.

### The horizontal peaks

- **Seen from above** gives the greatest √(north² + east²) of each quantity, so a horizontal peak is
  never smaller than the north or the east one. A small ring marks the displacement's on the path.
- In a tie, its time is the earliest. Sizes within one part in 100 million of the greatest are a
  tie, since rounding alone can part them.
- Its bearing is where the quantity then points, from 0 to 359 whole degrees clockwise from north. A
  half degree rounds clockwise, and a peak that's written as 0 has no bearing. Changing the azimuth
  turns the bearing by as much, and changes the size only by rounding.
- X and Y both feed it, so it's clipped, suspect or noted for gaps whenever north or east is. It's
  compared with the horizontal peak under each nearby filter, so it can be steady when north or east
  shifts. The page gives its range if it shifts or depends on the filter.
- The headline counts only the other nine peaks.

### Settings and exports

- A setting that's refused keeps its last good value, and a message says what's accepted. **Reset
  all settings** clears the trim and the strikes too.
- Your record keeps its settings while you look at an example. The browser asks before a reload
  loses a record or a half-finished paste.
- Processing a text with the same rate and samples as your record keeps all its settings, even while
  an example is on show. So you can correct the limit or the name. The exception is a channel's gain
  or the azimuth, if the text now gives another value for it than it did.
- The samples are the same if they have the same counts, gaps and disputes at the same times from
  the first, including any that are trimmed off or struck out. Their clocks, layouts and duplicates
  can differ. Any other text starts afresh, and the paste dialog says so while your record has a
  trim or a strike.
- Both exports give the settings, the trim, each strike, the cautions, the nine peaks and then the
  three horizontal ones in `#` lines. Each row of the record flags the directions that were filled
  or clipped there.
- An example's exports say that it's simulated. A pasted record's never do, even if its text came
  from an example.

## What is proved and what is only tested

`stet prove` checks the proofs, and `stet test` runs the tests, which need Chromium. The proofs
start from the packets once they've been read, and end at the values that the page shows. They say
nothing about a call that panics or runs out of memory. Three things are only tested, for every
rule:

- **What goes in is only tested.** That's reading the text, passing on the open record and its
  settings, and turning a typed rest, trim or strike into samples. The reader is compared with a
  plain model, on packets that are repeated, shuffled and written in five ways. The settings' ranges
  are checked as they're entered.
- **The arithmetic is only tested,** against hand-worked values, the Butterworth formula, and
  simulated motion whose true displacement is known. The claims call that same arithmetic, so a slip
  in it would leave them true. It hasn't been compared with a real station's record or with other
  software.
- **What comes out is only tested,** in Chromium and up to the longest record. That's drawing and
  listing the marks, showing each peak with its time, range and verdict, the cautions' wording and
  order, and getting the `#` lines into the exports. A test also runs the example above.

| Subject | What is proved | What else is only tested |
|-|-|-|
| Duplicates | The same packets give the same samples, or are refused each time, however often and in whatever order they come. They're refused only if a channel has no counts or they span too many samples. | The tally and the start time are tested. |
| Alignment | Each count goes to the sample nearest its time, and the channels have the same length after every step. Calibrating, removing the offset and rotating move nothing in time. | Tests show that filtering, integrating and trimming don't either. |
| Gaps | In step 1, a sample is marked just when it isn't measured, and any other is the count that came. A direction has just the hits and kept gaps of the channels that feed it, and the view from above has those of north and east. Before the filter, the fill changes no unmarked sample. | Tests check a gap's listed cause, and that each later step shows its own traces. |
| The offset | If a channel has a measured count in the resting stretch, nothing after that stretch changes its offset. | Tests check the stretch's length, its mean, and the caution when it has no count. |
| Hits | A peak is clipped just when a channel that feeds it has a hit in any packet, whatever the trim and strikes are. A hit that's trimmed off has its caution. Every channel feeds some direction, and can't change the motion in one that it doesn't feed. | |
| Suspect records | A peak that isn't clipped is suspect just when the rules above say so, and a caution then says why. A stuck channel's caution is about the whole of its first run, and a wrapping one's about its first pair. Passing the limit and wrapping round gives such a pair, if both counts are measured and the ground moved by at most half the range. | Tests check how far in a late start is looked for, the times in the cautions, and that a hit silences three of them. |
| Trims and strikes | Each kept sample of a strike is marked wherever its channel feeds, and no peak there is steady. Neither the strikes' order nor a count that's trimmed off or struck out can change the acceleration that goes to the filter. | Tests check giving, undoing, keeping and clearing them, and that the rows and peaks are those that editing the text would give. |
| A larger acceleration that's trimmed off | It has its caution, which is about the largest, or the earliest in a tie. | Tests check that its size is its distance from rest, and that there's no caution otherwise. |
| Verdicts | Each of the nine peaks is the greatest distance from zero in its own trace, and is compared with that same peak under the 14 filters. Each verdict is given just when it's due, and gaps are always noted. | Tests check that the corners run from half of yours to twice it. |
| Horizontal peaks | None is smaller than the north or the east peak. Each is clipped just when either is, and otherwise suspect just when either is. It has their gaps, and is judged by the same 10% and 30%. The azimuth never changes its sample. That it has a sample is checked on every call. | Tests check its size, its bearing and its ring, and how the azimuth changes the first two. |
| Processing a text again | If the text gives the same record, every setting is as it was. The trim, strikes, rest, fill and filter are kept just when the rate and the samples are the same. | Tests check which gain or azimuth wins, that an example's settings aren't used, and the dialog's note. |
| Exports | The exported record has a row for each kept sample, whose flags are right. | Tests check each row's time and values, and the file of peaks. |

## The code

In site/src, `record/` reads and orders packets and finds a channel's faults, `motion/` does the
processing, `words/` writes numbers, times and cautions, `plot/` makes the drawings' paths and
`examples/` simulates records. `work.stet` has a record with its settings, `session.stet` has the
page's state, and `views/` draws it. Most claims stand on the function that they're about, and those
that run through several steps are in the `proofs/` folders and `stage.stet`.

An `index` counts from the record's first sample, a `place` counts from the first kept sample, and a
`share` is a fraction of the view's width. A function that's given only a list counts from that
list's start.

The page uses Stet's look, icons, tabs, dialog, uploads, code field, data table, gestures and zoom
buttons. It leaves out `Zoomable`, which magnifies a whole picture, where these traces zoom only in
time and are redrawn in finer detail. It leaves out the range slider too, since gestures choose the
stretch in view and a trim has to reach one sample in 120,000, and toasts, since a refused setting's
notice should stay until it's been read. It leaves out `extra/undo`, which goes back in order, where
any strike can be undone by itself. The strikes and the horizontal peaks are plain lists, and not
data tables, since each is one phrase and there's nothing to sort.
