# Ground Motion

A web page that turns one station's raw acceleration counts into ground velocity and displacement,
and shows which of the peaks depend on how the record was filtered. It runs in the browser, and
sends and stores nothing. It's written in Stet, whose pages are experimental, and it has only been
tried in Chromium.

    stet run --watch    # serves it at http://127.0.0.1:8080
    stet test           # the page's tests need Chromium
    stet prove

## When a record is suspect

A peak that isn't clipped gets the verdict *Suspect record* if its record is cut short, or if a
channel that feeds it has a spike or a flat top or never changes. That outranks the verdicts on
filters and gaps, and a caution says why, on the page and in both exports. It changes no value, mark
or row flag. The tests see only what the trim keeps, and a count that's struck out isn't measured.
They're rules of thumb, so a steady peak can still be wrong, and a suspect one right.

| Fault | The test | It can miss | It can wrongly suspect |
|-|-|-|-|
| A spike | A count has ten measured samples on each side, and lies above both its neighbors, or below both, by more than each of these: 10 counts, a tenth of the distance between the channel's highest and lowest measured counts, and five times the largest step within the ten on either side. | A bad count within ten samples of a gap, a strike, either end of what's kept or another bad count of a like size, so also a run of them. One that's small beside the channel's range, or that comes during fast shaking. One that's dwarfed by a larger spike, until that's struck out. | A real jolt that lasts one sample, such as a knock on the sensor or a sharp arrival at a low rate. A blip of over 10 counts on a channel that's otherwise quiet. |
| A flat top | The channel's highest or lowest measured count comes three or more samples in a row, and the sample just before or after that run is measured and differs by 10 or more. A channel that hit the limit gets no caution for this, since its peaks are clipped. | A clip of one or two samples, or one that's rounded, noisy, reached in steps of under 10 or broken up by gaps. So too if a single count elsewhere goes beyond it. | A true crest on a sensor whose counts go in steps of 10 or more, or a logger that repeats its samples. |
| Cut short at the end | With offsets removed, a measured acceleration in the last 5 s (or in all of a shorter record) is over a tenth of the largest on any channel. | A record that ends in a lull before stronger waves, or that's padded with quiet counts. Slow motion that's weak in acceleration but large in displacement. Any cut, if one spike is ten times the shaking. | A whole record whose shaking is under ten times its noise, or that's left with a large tilt. A record that has its peak, but ends before the shaking dies down. |
| Cut short at the start | Likewise in the resting stretch, which is the first 5 s unless you change it in step 3. Filled samples count here. | A record that begins in a lull after the peak, or that has such a spike. A very short rest can also hide a late start. | A noisy record, or a rest that's so long that it reaches the first waves. |
| A dead channel | All of the channel's measured counts are the same, or it has none whose copies agree. | A dead channel that flickers by even one count, or one that dies partway through. | A working channel that's too coarse to feel the shaking. |

Three more limits change no verdict:

- **Rows with no times** are taken to be complete and in order. If they're repeated with no line in
  between they count twice, and a lost row leaves no mark. Every such record gets a caution.
- **The comparison tries filters only,** and not other fills, rests or azimuths.
- **Channels aren't resampled.** Each packet is moved to the nearest sample, so two channels can end
  up nearly a sample apart. Only step 1's tally shows that, and only for a move of over a quarter of
  a sample.

## Trimming and striking out

Step 1 has a trim and strikes. Each runs from one time to another, in seconds from the record's
first sample. Times go to the nearest sample, halves to the later, and both ends are included. An
end past the record means its last sample. A start that's negative, past the record or after its end
is refused with a message that says what's accepted, and nothing changes.

- **The trim** keeps one stretch of all three channels, typed in or taken from the view. The rest,
  fills, gaps, tests for a suspect record, filter, peaks and exported rows use the kept samples
  alone. Times still count from the whole record's first sample, and step 1 still draws everything,
  with what's trimmed off dimmed. If a measured acceleration that's trimmed off, with the same
  offsets removed, is larger than every kept one on any channel, a caution gives the channel and
  time of the largest (the earliest, in a tie). That changes no verdict.
- **A strike** throws out a stretch of one channel, or of all three. Its samples are filled, marked,
  flagged and judged like any gap, and listed as *Filled: struck out*. Strikes can overlap, their
  order doesn't matter, and each can be undone. One that's outside the trim stays in the list.
- **A spike** is listed with the gaps, with a button that strikes out just that count. The page
  never strikes anything by itself, and looks for spikes again after each change.
- **A hit on the limit** still counts when it's struck out or trimmed off. It stays listed, and its
  peaks stay clipped. If it's trimmed off, a caution names the channel and says so.

The trim and strikes are settings, so **Reset all settings** clears them. Both exports give the trim
and each strike in `#` lines.

## The horizontal peaks

**Seen from above** gives the peak horizontal acceleration, velocity and displacement, which say how
hard the ground shook sideways. Each is the greatest √(north² + east²) over the kept samples, with
your filter and settings, so it's never smaller than the north or the east peak.

- **Its time** counts from the whole record's first sample. In a tie it's the earliest.
- **Its bearing** is where that quantity points at that sample, in whole degrees clockwise from
  north, from 0 to 359. A peak of zero has none. Changing the azimuth turns the bearing by as much,
  and changes the size only by rounding.
- **Its verdict** follows the same rules as a card's. X and Y both feed it, so it's clipped, suspect
  or noted for gaps whenever north or east is. It's compared with the horizontal peak under each of
  the 14 filters, so it can be steady when north or east shifts. If its verdict is that it shifts or
  depends on the filter, the page gives its range too.
- **A small ring** on the path marks where the displacement peaks.

Both exports give them in three `#` lines, after those for the nine peaks:

    # peak horizontal acceleration: 96.040090 at 42.5 s toward 87 degrees - Steady

## Using it

It opens on one of three simulated records. Choose **Paste a record** for your own.

    station: Pinotepa 3
    rate: 100
    gain: 16410 16352 16390
    limit: -32768 32767
    azimuth: 27
    X 0.00 231 228 235 233
    Y 0.00 -380 -384 -379 -383
    Z 0.00 517 519 518 520

`rate` is samples a second, `gain` is counts for one g, `limit` is the sensor's range in counts, and
`azimuth` is where X points, in degrees clockwise from north. A packet has a channel, the time of
its first count (in seconds, or as an RFC 3339 timestamp) and its counts. Rows of `time, X, Y, Z`
work too, and so do rows with no times, which are taken to be complete and in order.

- **Walk through the seven steps** to see the traces after each, and to change its settings. Pinch,
  double-click or Ctrl-scroll to zoom, and drag to pan. Point at the traces to read their values,
  or press Shift with the left or right arrow.
- **Trim the record or strike out bad counts** under step 1's traces, as above.
- **Read the nine peaks.** Each is worked out with 14 filters: seven corners from half of yours to
  twice it, with 2 and with 4 poles. It's *steady* if none moves it by over 10%, and *depends on
  the filter* if one moves it by over 30%, unless it's clipped or suspect.
- **Read the three horizontal peaks** in the view from above.
- **Export** the record, or the peaks with every filter, as CSV. Each file starts with `#` lines
  that give its settings, cautions and verdicts. An example's files also say that it's simulated,
  but a pasted record's never do, even if its text came from an example.

## The rules, and how they're checked

The proofs start from the packets once they've been read, and end at the values that the views
draw. Reading the text, passing the open record and its settings along, and drawing are only tested.

| Rule | Proved | Only tested |
|-|-|-|
| Duplicate packets count once. | However often and in whatever order the same packets come, they give the same samples, or are refused each time. Packets are refused only if a channel has no counts or they span too many samples. | The tally of duplicates, and the start time that's shown. |
| The channels stay aligned sample for sample. | Every count goes to the sample nearest its packet's time plus its place in the packet, on one grid for all three channels. A trim keeps the same samples of each. Calibrating, removing the offset and rotating move nothing in time. The three have the same length after every step. | That filtering and integrating shift nothing in time, and that a trimmed record's times are shown and exported from the whole record's first sample. |
| Gaps are marked wherever they're filled. | A sample of the first step's trace is marked just when no count came, its copies disagree or it's struck out, and otherwise it's the count that came. A direction has exactly the hits and the kept gaps of the channels that feed it, and the view from above has those of north and east. Up to the filter, the choice of fill changes no unmarked sample. A gap is said never to have arrived only if none of it did. | Drawing and listing the marks, and that the later steps show their own traces. |
| The offset comes from the resting stretch. | If a channel has a measured count in that stretch, nothing after it changes the channel's offset. | That the offset is the mean, and the caution when no count came in time. |
| A channel that hit the limit never has its peak presented as reliable. | A peak gets the verdict *clipped* just when a channel that feeds it has a count at the limit, past it or one short of it, in any packet, whatever is trimmed, struck out or otherwise set. A channel with a hit that's trimmed off has a caution. Every channel feeds some direction. In records of the same length and rate, no count or gain of a channel changes the motion in a direction that it doesn't feed. | That the verdict is shown with the peak on the cards, traces, table and exports, for each quantity. |
| A peak from a suspect record is never presented as reliable. | A peak that isn't clipped is *suspect* just when the tests above find its record cut short, or find a spike, a flat top or no change in a channel that feeds it, among the counts that are kept and not struck out. The list of cautions then has one for that fault. | The cautions' wording, with their numbers and times, listing the spikes, and showing the cautions and the verdict on the page and in the exports. |
| No trim or strike is hidden. | Every struck sample that's kept is marked as filled, on its channel and in each direction that it feeds, and no peak in such a direction is steady. The notes that both exports begin with include the trim, each strike and each caution. | Turning typed times or the view into samples, refusing them, the notes' wording and their form as `#` lines, the lists on the page, undoing, and keeping or clearing these settings. |
| What's trimmed off or struck out doesn't reach the motion. | Two records of the same length and rate give the same acceleration to the filter, with the same trim and settings, if they have the same counts left once each has had its strikes. So the strikes' order and overlaps don't matter. | That the rows and peaks are those that editing the text would give. |
| A larger acceleration isn't trimmed off in silence. | If a measured acceleration that's trimmed off is above zero and larger than every measured one that's kept, there's a caution. The sample that it's made from is the largest, and the earliest in a tie, and no kept one is as large. | The caution's wording, and that there's none otherwise. |
| The verdicts say which peaks depend on the filter. | Each peak is the greatest distance from zero in its own trace. It's compared with that same peak under each of the 14 filters within three notches of the chosen corner. Unless it's clipped or suspect, it *depends on the filter* just when one moves it by over 30%, and short of that it *shifts* just when one moves it by over 10%. Any other is *steady*, unless a channel that feeds it has a gap in what's kept. A gap is noted whatever the verdict. | That three notches double a corner, the traces that each filter gives, and showing the note on gaps. |
| A horizontal peak is never smaller than the north or the east peak. | That holds for each quantity, whatever the rounding. Its size is the greatest distance from the center in that quantity's own north and east traces. | That the distance is √(north² + east²), the bearing, the mark on the path, and showing and exporting the size and time. |
| Changing the azimuth only turns a horizontal peak. | It comes at the same sample whatever the azimuth is: the earliest that ties for the greatest distance along X and Y. That there is such a sample is checked on every call. | That north and east peak at that sample too, that the bearing turns by as much as the azimuth, and that the size changes only by rounding. |
| A horizontal peak has every warning that's due. | It's *clipped* just when north or east is, and short of that *suspect* just when either is. Its gaps are noted just when either's are, and then it isn't *steady*. Otherwise its verdict goes by the horizontal peak under each of the 14 filters, with the same 10% and 30%. | Its range, and showing its verdict on the page and in the exports. |
| An export says how it was made. | The record has a row for each kept sample, in order. Each ends with flags that say whether a channel that feeds that direction was filled or clipped there, by the azimuth that the values were rotated with. | The numbers in the rows, the `#` lines and the file of peaks. |

The arithmetic is only tested: calibration, offset and rotation against hand-worked values, the
filter against the Butterworth formula, and the whole pipeline against simulated motion whose true
displacement is known. The claims call that same arithmetic, so a slip in it would leave them true.
It hasn't been compared with a real station's record or with other software.

The reader is tested against a plain model, on packets that are repeated, shuffled and written in
five ways. The page is tested in Chromium, up to the longest record. The ranges of the rate, gains,
limit, azimuth, rest, trim and strikes are checked at run time, as they're entered. A setting that's
refused keeps its last good value, and a message gives its range. A proof says nothing about a call
that panics or runs out of memory.

## What I decided where the brief is silent

- Y is a quarter turn clockwise from X, and Z is up. For a sensor whose Y goes the other way, give Y
  a negative gain.
- The rate, gain, limit and azimuth have no defaults, since a guess would give wrong numbers that
  look right. A line that can't be read is refused, and never skipped. So is one with a hidden line
  break inside it.
- Numbers can't have commas in them. A line that has spaces is refused if a comma could be inside a
  number, as in `X 0 2,047`. With commas alone, as in `X,0,2,047`, every comma ends a value.
- Rows with no times have to come in one block, and are refused if they go on after a station line
  or column titles.
- If two copies of a sample disagree, neither is used. The sample is filled and marked.
- The record runs from the first count on any channel to the last, so a channel that starts late or
  ends early is filled and marked there.
- An offset is the mean of the counts that came in the resting stretch. A channel that has none
  there uses as long a stretch from its first count, and gets a caution.
- A mark or a flag says which samples were filled or clipped. The filter spreads their effect to
  samples that have none, which is why the verdict on a peak counts the whole record.
- The horizontal peaks have verdicts, though their ticket names none, since no clipped or suspect
  peak may pass for reliable. The headline still counts only the nine.
- Horizontal sizes that are within one part in 100 million of the greatest are a tie, since rounding
  alone can part them. A peak that's too small to show, and so is written as 0, has no bearing. A
  bearing's half degree rounds clockwise.
- A start is past the record if its nearest sample is. It's negative, or after its end, by the times
  as they're typed. Those take a decimal point, and no comma.
- A trim that keeps every sample is no trim, and the same strike twice is one strike. Strikes are
  listed and exported in order of time, by the samples that they came to.
- A struck sample is listed as struck out even if it never arrived. A large strike brings the same
  cautions as a large gap.
- Every step has the whole record's time axis, but only step 1 draws samples that are trimmed off.
  It fills and marks their gaps and strikes too, though the list of gaps leaves those out.
- A count that's struck out isn't measured, so it can't be the larger acceleration that was trimmed
  off. A channel that hit the limit still gets a caution for its spikes.
- A count that's one short of the limit is a hit, as is one in a disputed copy. A clip inside a
  lost packet can't be seen.
- The filter is a Butterworth high-pass, run forward and backward, so it leaves half at its corner.
  The record is padded with zeros and isn't tapered. The padding is cut off after integrating, so
  exported velocity and displacement needn't start at zero. A permanent offset of the ground is
  filtered out along with the drift.
- Your record keeps its settings while you look at an example, and a new one starts afresh. The
  browser asks before a reload loses a record or a half-finished paste.
- Files are opened one at a time, and never over text that's already in the field.
- A record can have up to 120,000 samples a channel, at 10 to 1,000 a second. At that size a change
  of filter takes about a second, and opening a file is much quicker than pasting its rows.

## The code

In site/src, `record/` reads and orders packets and applies the strikes, `motion/` does the
processing, `plot/` makes the drawings' paths and `examples/` simulates records. None of those has
vars or views. `session.stet` has the page's state, and `views/` draws it. Most claims stand on the
function that they're about, and those that run through several steps are in `motion/proofs/`,
`stage.stet` and `words.stet`.

The page uses Stet's look, icons, tabs, dialog, uploads, code field, data table, gestures and zoom
buttons. It leaves out `Zoomable`, which magnifies a whole picture, where these traces zoom only in
time and are redrawn in finer detail. It leaves out the range slider too, since gestures choose the
stretch in view and a trim has to reach one sample in 120,000, and toasts, since a refused setting's
notice should stay until it's been read. It leaves out `extra/undo`, which goes back in order, where
any strike can be undone by itself. The strikes and the horizontal peaks are plain lists, and not
data tables, since each is one phrase and there's nothing to sort.
