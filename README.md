# Ground Motion

A web page that turns one station's raw acceleration counts into ground velocity and displacement,
and shows which of the peaks depend on how the record was filtered. It runs in the browser, and
sends and stores nothing. It's written in Stet, whose pages are experimental, and it has only been
tried in Chromium.

    stet run --watch    # serves it at http://127.0.0.1:8080
    stet test           # the page's tests need Chromium
    stet prove

## Using it

It opens on one of three simulated records. Choose **Paste a record** for your own.

    station: Pinotepa 3
    rate: 100
    gain: 16410 16352 16390
    limit: -32768 32767
    azimuth: 27
    X 0.00 231 228 235 233
    Y 0.00 -380 -384 -379 -383
    Z 0.00 517 519 518 520

`rate` is samples a second, `gain` is counts for one g, `limit` is the sensor's range in counts, and
`azimuth` is where X points, in degrees clockwise from north. A packet has a channel, the time of
its first count (in seconds, or as an RFC 3339 timestamp) and its counts. Rows of `time, X, Y, Z`
work too, and so do rows with no times, which are taken to be complete and in order.

- **Walk through the seven steps** to see the traces after each, and to change its settings. Pinch,
  double-click or Ctrl-scroll to zoom, and drag to pan.
- **Read the nine peaks.** Each is worked out with 14 filters: seven corners from half of yours to
  twice it, with 2 and with 4 poles. It's *steady* if none moves it by over 10%, and *depends on
  the filter* if one moves it by over 30%.
- **Export** the record, or the peaks with every filter, as CSV. Each file starts with `#` lines
  that give its settings, cautions and verdicts.

## The rules, and how they're checked

| Rule | Proved | Only tested |
|-|-|-|
| Duplicate packets count once. | The same packets give the same samples, however often and in whatever order they come. | Reading packets from text, that a good record isn't refused, and the tally of duplicates. |
| The channels stay aligned sample for sample. | Every count goes to the sample nearest its packet's time plus its place in the packet, on one grid for all three channels. The three have the same length after every step. | That the later steps shift nothing in time. |
| Gaps are marked wherever they're filled. | Filling changes no measured count. A channel's marks cover exactly its unmeasured samples, and carry over to each direction that it feeds. The flag worked out for an exported sample says the same. | Drawing and listing the marks, and writing the flags into the file. |
| A channel that hit the limit never has its peak presented as reliable. | If any count of any packet is at or past the limit, every peak in a direction that its channel feeds gets the verdict *clipped*, whatever the settings. Every channel feeds some direction, and has no weight in the others. | That the verdict is shown with the peak on the cards, traces, table and exports. |
| *Steady* means steady. | A steady peak has no filled or clipped sample behind it, and none of the values that it was compared with is over 10% away. | Working out the peak and those 14 values. |

The arithmetic is only tested: calibration, offset and rotation against hand-worked values, the
filter against the Butterworth formula, and the whole pipeline against simulated motion whose true
displacement is known. It hasn't been compared with a real station's record or with other software.

## What I decided where the brief is silent

- Y is a quarter turn clockwise from X, and Z is up. For a sensor whose Y goes the other way, give Y
  a negative gain.
- The rate, gain, limit and azimuth have no defaults, since a guess would give wrong numbers that
  look right. A line that can't be read is refused, and never skipped.
- If two copies of a sample disagree, neither is used. The sample is filled and marked.
- The record runs from the first count on any channel to the last, so a channel that starts late or
  ends early is filled and marked there.
- A count that's one short of the limit is a hit, as is one in a disputed copy. Clipping is only
  found by the limit that you give, and a clip inside a lost packet can't be seen.
- The filter is a Butterworth high-pass, run forward and backward, so it leaves half at its corner.
  The record is padded with zeros and isn't tapered. The padding is cut off after integrating, so
  exported velocity and displacement needn't start at zero. A permanent offset of the ground is
  filtered out along with the drift.
- Verdicts compare filters only. To see what the fill, the rest or the azimuth does, change it.
- A record can have up to 120,000 samples a channel, at 10 to 1,000 a second. At that size a change
  of filter takes about a second, and opening a file is much quicker than pasting its rows.

## The code

In site/src, `record/` reads and orders packets, `motion/` does the processing, `plot/` makes the
drawings' paths and `examples/` simulates records. None of those has vars or views. `session.stet`
has the page's state, and `views/` draws it.

The page uses Stet's look, icons, tabs, dialog, uploads, code field, data table, gestures and zoom
buttons. It leaves out `Zoomable`, which magnifies a whole picture, where these traces zoom only in
time and are redrawn in finer detail. It leaves out the range slider too, since gestures choose the
stretch in view.
