# Reviews

## 2027-01-09, at 880051d

**No bug found.** I tried the built page in Chromium:

- **The proved rules and the arithmetic,** against a separate model, on 150 random records. They had
  lost, repeated, disputed and shuffled packets, four kinds of clock, hits, spikes, flat tops, dead
  channels, trims and strikes, with varied settings. All twelve peaks and their verdicts agreed, as
  did the horizontal times and bearings and every exported row and flag.
- **The largest record,** of 120,000 samples. At 10 and at 1,000 a second its north peaks matched
  the model. Pasting it as rows took 4 s, opening it about 2 s, and a change of filter under 1 s.
- **Odd text and entries:** a byte order mark, CRLF, an empty cell, a file cut inside a count, and
  `nan`, `1e400`, `27,5` and `117°` in the fields. Each was read rightly, refused or called suspect.
- **Sequences:** double clicks, striking 30 spikes one by one, trimming during a replay, a tour of
  the examples and back, and a phone's width.

### For the owner to decide

Nothing here breaks a rule in SPEC.md or README.md, but each could hurt a user. Worst first. Each
starts from the Mexico City example's text, whose north, east and horizontal accelerations are 70.9,
95.9 and 96.0 cm/s².

1. **A channel that dies partway is steady.** Set every Y count from 30 s on to -6148. East falls to
   18.0, and the page says "All 9 peaks are steady", with no caution. A Y that only flickers between
   -6148 and -6147 gives 0.00187, Steady.
2. **Two bad counts in a row are steady.** Set the first two counts of `X 100.00` to 100000. North
   and horizontal are 357, Steady, with no caution. One such count is caught as a spike.
3. **A noisy clip below the entered limit is steady.** Hold Y within 12,000 counts of -6148, with 0
   to 2 counts of noise where it's held. East is 45.3 and horizontal 71.1, Steady, with no caution.
4. **A larger horizontal peak can be trimmed off in silence,** since that caution compares X, Y and
   Z one at a time. Add a copy 140 s later in which X and Y both have 0.9 of Y's shaking. The
   horizontal peak is 122. Trim from 0 to 139.98, and it's 96.0, Steady, with no caution.
5. **A spike on one channel hides a cut on the others.** Drop the packets from 40 s on, and all nine
   peaks are suspect. Also set the first count of `Z 20.00` to 400000, and east is 40.9 and
   horizontal 68.9, Steady. The only caution is about Z's spike.
6. **Twice the true rate halves the velocities, with no caution.** With `rate: 100`, east velocity
   is 13.3 cm/s and not 26.6, and its verdict is only "Has filled gaps". Just under half of each
   channel is filled, so the caution to check the rate doesn't come.
7. **Editing your record's text loses its trim and strikes,** with no warning and no way back. Trim
   and strike, choose "Edit your last record", and process the text, even unchanged. That's the only
   way to correct the limit or the rate, which two cautions tell you to check.
8. **Rows with no times count twice after a blank or `#` line,** as they do with no line between.
   The record is then 280 s long. With the 50 rows from 42 s lost, horizontal is 75.2, Steady. Both
   have the caution on rows with no times.
9. **Spaces in a gain make three gains.** `gain: 1 677 722` is read as 1, 677 and 722, so north is
   18598656 and all nine peaks are steady. `gain: 1,677,722` is refused.
10. **A double click on "Strike out" looks refused.** The strike is made, and then the emptied
    fields bring "Give a start from 0 to 139.98 s…".

## 2027-01-09, at 1187016

**No bug found.** I tried the built page in Chromium, where the review above didn't:

- **The page against its own exports,** 1,060 times during 2,700 random actions, such as changing
  the record, settings, trim and strikes, zooming, sorting and replaying. The cards' values, times
  and ranges, the table of filters, the fields, the cautions, the traces and gap marks of steps 5
  to 7, and the ring's distance all agreed.
- **The largest record at its worst:** 180,000 gaps, noise that's mostly clipped, three shuffled
  copies, and one line a channel. Each opened within 5 s, and a change of filter took under 2 s.
- **Clocks and files:** midnight, mixed time zones, Unix and negative times, jitter, UTF-16, Latin-1,
  an empty file, an export read back in, and odd station names. Each was read rightly or refused.
- **Entries and sequences:** commas and points in a gain, in English and Spanish browsers, a refused
  file over a trimmed record, the guard on leaving, and pinching.

### For the owner to decide

These are new, and break no rule in SPEC.md or README.md. Worst first. Each starts from an example's
text. The horizontal acceleration should be 239 cm/s² on Oaxaca coast, and 96.0 on Mexico City.

1. **A sensor that wraps round at its limit is steady.** In Oaxaca coast, set `limit: -2048 2047`
   and change each count c to (c + 2048) mod 4096 − 2048. Horizontal is 166, Steady, with no
   caution, since no count lands on the limit. Counts that stop there are rightly called clipped. If
   any of the network's loggers wrap, this defeats the spec's rule on the limit.
2. **Following the caution's advice can make a late record steady.** Drop Mexico City's packets
   before 76 s. It's suspect, and the caution suggests shortening the rest. With a rest of 0.1 s
   there's no caution, and horizontal is 15.4, Steady. That was the only such start among the whole
   seconds from 44 to 79.
3. **A dropout that the logger padded is steady, and unmarked.** In Mexico City, set all the counts
   of `Y 42.00` to 0. Horizontal is 79.9, Steady, with no caution. Or from 40 s on, set every count
   to 3742 on X, -6148 on Y and 8287 on Z. It's then 68.9, Steady, with no caution.
4. **One bad count can set the peak.** In Oaxaca coast, set the first count of `X 16.50` to 5000.
   Horizontal is 285, Steady, with no caution. In Mexico City, drop `X 99.00` and set the first
   count of `X 100.00` to 100000. It's 359 with no caution, and only "Has filled gaps".
5. **A low rate shrinks velocity and displacement, and they're steady.** Give all three channels the
   exact acceleration of a displacement of exp(−((t − 20)/2)²) cos(2πf(t − 20)) cm, for 40 s. Its
   peak is 1 cm. With f = 5 Hz the page gives 0.836 at 31.25 samples a second, and 0.617 at 20. With
   3 Hz it gives 0.999 at 200, and 0.470 at 10. Each says "All 9 peaks are steady". That's usual
   for the trapezoid rule, but neither the page nor the README warns of it.
6. **A leap second overlaps the second beside it.** Give Oaxaca coast RFC 3339 times, so that 17 s
   is `2016-12-31T23:59:60Z`. The record is 59 s long, and horizontal is 188. No peak is steady, but
   there's no caution.
7. **A file that's far too long freezes the page.** An hour of rows at 200 a second takes 27 s to be
   refused, and **Clear** then takes 28 s more.
8. **A spreadsheet's CSV is refused at its station lines.** Saved above four columns of rows, they
   read `rate: 100,,,`. The message asks for a line like `rate: 100`, and doesn't mention the commas.
9. **The click that ends an entry can be lost.** On Oaxaca coast, type 30 as the rest, and click
   step 1's tab without pressing Enter. The rest is taken and a caution appears, but step 3 stays
   open.
