# Ground Motion

A web page that turns one station's raw acceleration counts into ground velocity and displacement,
and shows which of the peaks depend on how the record was filtered. It runs in the browser, and
sends and stores nothing. It's written in Stet, whose pages are experimental, and it has only been
tried in Chromium.

    stet run --watch    # serves it at http://127.0.0.1:8080
    stet test           # the page's tests need Chromium
    stet prove

## When a record is suspect

A peak that isn't clipped gets the verdict *Suspect record* if its record is cut short, or if a
channel that feeds it has a spike or a flat top, is stuck, wraps or never changes. That outranks the
verdicts on filters and gaps, and a caution says why, on the page and in both exports. It changes no
value, mark or row flag. The tests see only what the trim keeps, and a count that's struck out isn't
measured. They're rules of thumb, so a steady peak can still be wrong, and a suspect one right.

| Fault | The test | It can miss | It can wrongly suspect |
|-|-|-|-|
| A spike | A count has ten measured samples on each side, and lies above both its neighbors, or below both, by more than each of these: 10 counts, a tenth of the distance between the channel's highest and lowest measured counts, and five times the largest step within the ten on either side. | A bad count within ten samples of a gap, a strike, either end of what's kept or another bad count of a like size, so also a run of them. One that's small beside the channel's range, or that comes during fast shaking. One that's dwarfed by a larger spike, until that's struck out. | A real jolt that lasts one sample, such as a knock on the sensor or a sharp arrival at a low rate. A blip of over 10 counts on a channel that's otherwise quiet. |
| A flat top | The channel's highest or lowest measured count comes three or more samples in a row, and the sample just before or after that run is measured and differs by 10 or more. A channel that hit the limit gets no caution for this, since its peaks are clipped. | A clip of one or two samples, or one that's rounded, noisy, reached in steps of under 10 or broken up by gaps. So too if a single count elsewhere goes beyond it. | A true crest on a sensor whose counts go in steps of 10 or more, or a logger that repeats its samples. |
| A stuck channel | One measured count comes 20 or more samples in a row, and the sample just before or after that run is measured and differs by 10 or more. The caution gives the first such run, so the next shows once that's struck out. A channel that hit the limit gets no caution for this. | Padding of under 20 samples, or that flickers, is drawn as a line or is broken up by gaps. A run that's entered and left in steps of under 10, or that has only gaps, strikes or the ends of what's kept beside it. | A quiet stretch on a sensor whose counts go in steps of 10 or more, or on one with no noise just before a sharp arrival. A logger that repeats each sample 20 times. |
| A wrap | Two measured counts, one sample apart, differ by more than half the distance between the limits. The caution gives the later count of the first such pair. A channel that hit the limit gets no caution for this. | A wrap on a sensor whose limit is entered too wide. One where the ground itself moves by over half the range in a sample. One whose jumps out and back are both in gaps, struck out or trimmed off, even if the wrapped counts between them are kept. | Fast shaking that nearly fills the range, most of all at a low rate. A single bad count, which may be called a spike too. |
| Cut short at the end | With offsets removed, a measured acceleration in the last 5 s (or in all of a shorter record) is over a tenth of the largest on any channel. | A record that ends in a lull before stronger waves, or that's padded with quiet counts. Slow motion that's weak in acceleration but large in displacement. Any cut, if one spike is ten times the shaking. | A whole record whose shaking is under ten times its noise, or that's left with a large tilt. A record that has its peak, but ends before the shaking dies down. |
| Cut short at the start | Likewise in the resting stretch, which is the first 5 s unless you change it in step 3. Filled samples count here. | A record that begins in a lull after the peak, or that has such a spike. A very short rest can also hide a late start. | A noisy record, or a rest that's so long that it reaches the first waves. |
| A dead channel | All of the channel's measured counts are the same, or it has none whose copies agree. | A dead channel that flickers by even one count, or one that dies partway through, unless it's then stuck. | A working channel that's too coarse to feel the shaking. |

Four more limits change no verdict:

- **Rows with no times** are taken to be complete and in order. If they're repeated straight away,
  or after a blank or `#` line, they count twice, and a lost row leaves no mark. Every such record
  gets a caution, and its list of gaps says that they can't be found.
- **A low rate shrinks velocity and displacement,** and they can still be steady. A displacement of
  1 cm at 5 Hz comes out as 0.996 at 200 samples a second, and as 0.836 at 31.25.
- **The comparison tries filters only,** and not other fills, rests or azimuths.
- **Channels aren't resampled.** Each packet is moved to the nearest sample, so two channels can end
  up nearly a sample apart. Only step 1's tally shows that, and only for a move of over a quarter of
  a sample.

## Trimming and striking out

Step 1 has a trim and strikes. Each runs from one time to another, in seconds from the record's
first sample. Times go to the nearest sample, halves to the later, and both ends are included. An
end past the record means its last sample. A start that's negative, past the record or after its end
is refused with a message that says what's accepted, and nothing changes.

- **The trim** keeps one stretch of all three channels, typed in or taken from the view. The rest,
  fills, gaps, tests for a suspect record, filter, peaks and exported rows use the kept samples
  alone. Times still count from the whole record's first sample, and step 1 still draws everything,
  with what's trimmed off dimmed. If a measured acceleration that's trimmed off, with the same
  offsets removed, is larger than every kept one on any channel, a caution gives the channel and
  time of the largest (the earliest, in a tie). That changes no verdict.
- **A strike** throws out a stretch of one channel, or of all three. Its samples are filled, marked,
  flagged and judged like any gap, and listed as *Filled: struck out*. Strikes can overlap, their
  order doesn't matter, and each can be undone. One that's outside the trim stays in the list.
- **A spike** is listed with the gaps, with a button that strikes out just that count. The page
  never strikes anything by itself, and looks for spikes again after each change.
- **A hit on the limit** still counts when it's struck out or trimmed off. It stays listed, and its
  peaks stay clipped. If it's trimmed off, a caution names the channel and says so.

The trim and strikes are settings, so **Reset all settings** clears them. Both exports give the trim
and each strike in `#` lines.

**Editing your record's text** keeps your work if the rate and the samples stay the same, even while
an example is on show. So you can correct the limit or the name and keep the trim, strikes, rest,
fill and filter. A gain or an azimuth that you set on the page stays too, unless the text now gives
another value for it than it did. Any other text starts afresh, and the paste dialog says so while
your record has a trim or a strike.

## The horizontal peaks

**Seen from above** gives the peak horizontal acceleration, velocity and displacement, which say how
hard the ground shook sideways. Each is the greatest √(north² + east²) over the kept samples, with
your filter and settings, so it's never smaller than the north or the east peak.

- **Its time** counts from the whole record's first sample. In a tie it's the earliest.
- **Its bearing** is where that quantity points at that sample, in whole degrees clockwise from
  north, from 0 to 359. A peak of zero has none. Changing the azimuth turns the bearing by as much,
  and changes the size only by rounding.
- **Its verdict** follows the same rules as a card's. X and Y both feed it, so it's clipped, suspect
  or noted for gaps whenever north or east is. It's compared with the horizontal peak under each of
  the 14 filters, so it can be steady when north or east shifts. If its verdict is that it shifts or
  depends on the filter, the page gives its range too.
- **A small ring** on the path marks where the displacement peaks.

Both exports give them in three `#` lines, after those for the nine peaks:

    # peak horizontal acceleration: 96.040090 at 42.5 s toward 87 degrees - Steady

## Using it

It opens on one of three simulated records. Choose **Paste a record** for your own.

    station: Pinotepa 3
    rate: 100
    gain: 16410 16352 16390
    limit: -32768 32767
    azimuth: 27
    X 0.00 231 228 235 233
    Y 0.00 -380 -384 -379 -383
    Z 0.00 517 519 518 520

`rate` is samples a second, `gain` is counts for one g, `limit` is the sensor's range in counts, and
`azimuth` is where X points, in degrees clockwise from north. A packet has a channel, the time of
its first count (in seconds, or as an RFC 3339 timestamp) and its counts. Rows of `time, X, Y, Z`
work too, and so do rows with no times, which are taken to be complete and in order. Commas and
semicolons at the end of a station line are ignored, even after the name, so a spreadsheet's
`rate: 100,,,` is read. A station line that a spreadsheet put in quotes is refused. A timestamp
needs its T and its zone, and a leap second overlaps the second after it.

Write each number with no spaces in it. A `gain` line is refused if its largest gain, ignoring
signs, is over ten times its smallest, so `gain: 1 677 722` isn't taken for three gains. Gains that
you type in step 2 have no such limit. The rule can't tell when the pieces are alike, so
`gain: 268 435 456` is read as three gains. Nor is `limit: 8 192` refused: it's from 8 to 192.

- **Walk through the seven steps** to see the traces after each, and to change its settings. Pinch,
  double-click or Ctrl-scroll to zoom, and drag to pan. Point at the traces to read their values,
  or press Shift with the left or right arrow.
- **Trim the record or strike out bad counts** under step 1's traces, as above.
- **Read the nine peaks.** Each is worked out with 14 filters: seven corners from half of yours to
  twice it, with 2 and with 4 poles. It's *steady* if none moves it by over 10%, and *depends on
  the filter* if one moves it by over 30%, unless it's clipped or suspect.
- **Read the three horizontal peaks** in the view from above.
- **Export** the record, or the peaks with every filter, as CSV. Each file starts with `#` lines
  that give its settings, cautions and verdicts. An example's files also say that it's simulated,
  but a pasted record's never do, even if its text came from an example.

## The rules, and how they're checked

The proofs start from the packets once they've been read, and end at the values that the page shows.
These are only tested, for every rule:

- **What goes in:** reading the text, passing on the open record and its settings, and turning a
  typed rest, trim or strike into samples.
- **The arithmetic:** calibration, offset and rotation against hand-worked values, the filter
  against the Butterworth formula, and the whole pipeline against simulated motion whose true
  displacement is known. The claims call that same arithmetic, so a slip in it would leave them
  true. It hasn't been compared with a real station's record or with other software.
- **What comes out:** drawing and listing the marks, showing each peak with its time, range and
  verdict, the cautions' wording, and getting the cautions and all other `#` lines into the exports.

Below, a channel *feeds* a direction if any of it is rotated into that direction. Z feeds up. X and
Y each feed both north and east, unless the azimuth is a multiple of 90. A *hit* is a count that's
at the limit, past it or one short of it.

| Rule | Proved | Also only tested |
|-|-|-|
| Duplicate packets count once. | However often and in whatever order the same packets come, they give the same samples, or are refused each time. Packets are refused only if a channel has no counts or they span too many samples. | The tally of duplicates, and the start time that's shown. |
| The channels stay aligned sample for sample. | All three share one grid, and each count goes to the sample that's nearest its own time. A trim keeps the same samples of each, and they have the same length after every step. Calibrating, removing the offset and rotating move nothing in time. | That filtering and integrating move nothing in time, and that a trim changes no sample's time. |
| Gaps are marked wherever they're filled. | In step 1, a sample is marked just when no count came, its copies disagree or it's struck out. Any other is the count that came. A direction has just the hits and kept gaps of the channels that feed it, and the view from above has those of north and east. Before the filter, the choice of fill changes no unmarked sample. | The cause that's listed for a gap, and that each later step shows its own traces. |
| The offset comes from the resting stretch. | If a channel has a measured count in that stretch, nothing after it changes the channel's offset. | That the stretch is as long as step 3 says, that the offset is its mean, and the caution when it has no count. |
| A channel that hit the limit never has its peak presented as reliable. | A peak is *clipped* just when a channel that feeds it has a hit in any packet, even one that's trimmed off or struck out. A hit that's trimmed off has a caution. Every channel feeds some direction, and its counts and gain can't change the motion in one that it doesn't feed. | |
| A peak from a suspect record is never presented as reliable. | A peak that isn't clipped is *suspect* just when the tests under "When a record is suspect" find the record cut short, or find a fault in a channel that feeds it. There's then a caution for that fault. A stuck channel's is about the whole of its first such run, and a wrapping one's about its first such pair. Going past the limit and wrapping round gives such a pair, if both counts are measured and the ground moved by at most half the range between them. | The resting stretch's length, which decides how far in a late start is looked for. The times that a caution gives, and that a channel that hit the limit gets none for being stuck or wrapping. |
| No trim or strike is hidden. | Every struck sample that's kept is marked as filled, on its channel and in each direction that it feeds. No peak in such a direction is steady. | That the page and the exports give the trim and each strike, and undoing, keeping or clearing them. |
| What's trimmed off or struck out doesn't reach the motion. | Changing a count that's trimmed off or struck out doesn't change the acceleration that goes to the filter. Nor does the strikes' order, or their overlapping. | That the rows and peaks are those that editing the text would give. |
| A larger acceleration on X, Y or Z isn't trimmed off in silence. | If a measured acceleration that's trimmed off is larger than every kept one, there's a caution about the largest, or the earliest in a tie. Channels are compared one at a time, before rotating and filtering. So a larger north, east or horizontal peak can be trimmed off with no caution. | That an acceleration's size is its distance from rest, either way, and that there's no caution otherwise. |
| The verdicts say which peaks depend on the filter. | Each peak is the greatest distance from zero in its own trace, and is compared with the same peak under the 14 nearby filters. Unless it's clipped or suspect, it *depends on the filter* just when one moves it by over 30%, and otherwise *shifts* just when one moves it by over 10%. Any other is *steady*, unless its direction has a kept gap. A gap is noted whatever the verdict. | That the 14 filters' corners run from half of yours to twice it. |
| A horizontal peak is never smaller than the north or the east peak. | That holds for each quantity, whatever the rounding. | That its size is the greatest √(north² + east²), its bearing, and the mark on the path. |
| Changing the azimuth only turns a horizontal peak. | It comes at the same sample whatever the azimuth is. That sample is picked from X and Y before they're rotated, and that there is one is checked on every call. | That the size that's shown is reached at that sample and changes only by rounding, and that the bearing turns by as much as the azimuth. |
| A horizontal peak has every warning that's due. | It's *clipped* just when north or east is, and otherwise *suspect* just when either is. Its gaps are noted just when either's are, and then it isn't *steady*. The 14 filters judge it by the same 10% and 30% as a card. | |
| Processing your record's text again, unchanged, changes neither export. | If the text gives the same record, every setting is as it was. The trim, strikes, rest, fill and filter are kept just when the rate and the samples are the same. | Which gain or azimuth wins when the text changes one, that the page uses your record's settings and not an example's, and the dialog's note. |
| An export says how it was made. | The exported record has a row for each kept sample. The rows' flags say, sample by sample, whether a channel that feeds each direction was filled or clipped there. | The `#` lines that give the settings, that each row has its own sample's time and values, and the file of peaks. |

The reader is tested against a plain model, on packets that are repeated, shuffled and written in
five ways. The page is tested in Chromium, up to the longest record. The ranges of the rate, gains,
limit, azimuth, rest, trim and strikes are checked at run time, as they're entered. A setting that's
refused keeps its last good value, and a message gives its range. A proof says nothing about a call
that panics or runs out of memory.

## What I decided where the brief is silent

- Y is a quarter turn clockwise from X, and Z is up. For a sensor whose Y goes the other way, give Y
  a negative gain.
- The rate, gain, limit and azimuth have no defaults, since a guess would give wrong numbers that
  look right. A line that can't be read is refused, and never skipped. So is one with a hidden line
  break inside it.
- Numbers can't have commas in them. A line that has spaces is refused if a comma could be inside a
  number, as in `X 0 2,047`. With commas alone, as in `X,0,2,047`, every comma ends a value.
- Rows with no times have to come in one block, and are refused if they go on after a station line
  or column titles.
- If two copies of a sample disagree, neither is used. The sample is filled and marked.
- The record runs from the first count on any channel to the last, so a channel that starts late or
  ends early is filled and marked there.
- An offset is the mean of the counts that came in the resting stretch. A channel that has none
  there uses as long a stretch from its first count, and gets a caution.
- A mark or a flag says which samples were filled or clipped. The filter spreads their effect to
  samples that have none, which is why the verdict on a peak counts the whole record.
- The horizontal peaks have verdicts, though their ticket names none, since no clipped or suspect
  peak may pass for reliable. The headline still counts only the nine.
- Horizontal sizes that are within one part in 100 million of the greatest are a tie, since rounding
  alone can part them. A peak that's too small to show, and so is written as 0, has no bearing. A
  bearing's half degree rounds clockwise.
- A start is past the record if its nearest sample is. It's negative, or after its end, by the times
  as they're typed. Those take a decimal point, and no comma.
- A trim that keeps every sample is no trim, and the same strike twice is one strike. Strikes are
  listed and exported in order of time, by the samples that they came to.
- A struck sample is listed as struck out even if it never arrived. A large strike brings the same
  cautions as a large gap.
- Every step has the whole record's time axis, but only step 1 draws samples that are trimmed off.
  It fills and marks their gaps and strikes too, though the list of gaps leaves those out.
- A count that's struck out isn't measured, so it can't be the larger acceleration that was trimmed
  off. A channel that hit the limit still gets a caution for its spikes.
- A count that's one short of the limit is a hit, as is one in a disputed copy. A clip inside a
  lost packet can't be seen.
- The filter is a Butterworth high-pass, run forward and backward, so it leaves half at its corner.
  The record is padded with zeros and isn't tapered. The padding is cut off after integrating, so
  exported velocity and displacement needn't start at zero. A permanent offset of the ground is
  filtered out along with the drift.
- Your record keeps its settings while you look at an example, and a new one starts afresh. The
  browser asks before a reload loses a record or a half-finished paste.
- Two texts give the same samples if they have the same counts, gaps and disputes at the same times
  from the first sample. Their clocks, layouts and duplicates can differ. A count that's trimmed off
  or struck out has to be the same too. Each channel's gain is kept or replaced by itself.
- Files are opened one at a time, and never over text that's already in the field.
- A record can have up to 120,000 samples a channel, at 10 to 1,000 a second. At that size a change
  of filter takes about a second, and opening a file is much quicker than pasting its rows.

## The code

In site/src, `record/` reads and orders packets and applies the strikes, `motion/` does the
processing, `plot/` makes the drawings' paths and `examples/` simulates records. None of those has
vars or views. `session.stet` has the page's state, and `views/` draws it. `work.stet` says which
settings outlast an edit of the text. Most claims stand on the function that they're about, and
those that run through several steps are in `motion/proofs/`, `stage.stet` and `words.stet`.

The page uses Stet's look, icons, tabs, dialog, uploads, code field, data table, gestures and zoom
buttons. It leaves out `Zoomable`, which magnifies a whole picture, where these traces zoom only in
time and are redrawn in finer detail. It leaves out the range slider too, since gestures choose the
stretch in view and a trim has to reach one sample in 120,000, and toasts, since a refused setting's
notice should stay until it's been read. It leaves out `extra/undo`, which goes back in order, where
any strike can be undone by itself. The strikes and the horizontal peaks are plain lists, and not
data tables, since each is one phrase and there's nothing to sort.
