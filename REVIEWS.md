# Reviews

## 2027-01-09, at 880051d

**No bug found.** I tried the built page in Chromium:

- **The proved rules and the arithmetic,** against a separate model, on 150 random records. They had
  lost, repeated, disputed and shuffled packets, four kinds of clock, hits, spikes, flat tops, dead
  channels, trims and strikes, with varied settings. All twelve peaks and their verdicts agreed, as
  did the horizontal times and bearings and every exported row and flag.
- **The largest record,** of 120,000 samples. At 10 and at 1,000 a second its north peaks matched
  the model. Pasting it as rows took 4 s, opening it about 2 s, and a change of filter under 1 s.
- **Odd text and entries:** a byte order mark, CRLF, an empty cell, a file cut inside a count, and
  `nan`, `1e400`, `27,5` and `117°` in the fields. Each was read rightly, refused or called suspect.
- **Sequences:** double clicks, striking 30 spikes one by one, trimming during a replay, a tour of
  the examples and back, and a phone's width.

### For the owner to decide

Nothing here breaks a rule in SPEC.md or README.md, but each could hurt a user. Worst first. Each
starts from the Mexico City example's text, whose north, east and horizontal accelerations are 70.9,
95.9 and 96.0 cm/s².

1. **A channel that dies partway is steady.** Set every Y count from 30 s on to -6148. East falls to
   18.0, and the page says "All 9 peaks are steady", with no caution. A Y that only flickers between
   -6148 and -6147 gives 0.00187, Steady.
2. **Two bad counts in a row are steady.** Set the first two counts of `X 100.00` to 100000. North
   and horizontal are 357, Steady, with no caution. One such count is caught as a spike.
3. **A noisy clip below the entered limit is steady.** Hold Y within 12,000 counts of -6148, with 0
   to 2 counts of noise where it's held. East is 45.3 and horizontal 71.1, Steady, with no caution.
4. **A larger horizontal peak can be trimmed off in silence,** since that caution compares X, Y and
   Z one at a time. Add a copy 140 s later in which X and Y both have 0.9 of Y's shaking. The
   horizontal peak is 122. Trim from 0 to 139.98, and it's 96.0, Steady, with no caution.
5. **A spike on one channel hides a cut on the others.** Drop the packets from 40 s on, and all nine
   peaks are suspect. Also set the first count of `Z 20.00` to 400000, and east is 40.9 and
   horizontal 68.9, Steady. The only caution is about Z's spike.
6. **Twice the true rate halves the velocities, with no caution.** With `rate: 100`, east velocity
   is 13.3 cm/s and not 26.6, and its verdict is only "Has filled gaps". Just under half of each
   channel is filled, so the caution to check the rate doesn't come.
7. **Editing your record's text loses its trim and strikes,** with no warning and no way back. Trim
   and strike, choose "Edit your last record", and process the text, even unchanged. That's the only
   way to correct the limit or the rate, which two cautions tell you to check.
8. **Rows with no times count twice after a blank or `#` line,** as they do with no line between.
   The record is then 280 s long. With the 50 rows from 42 s lost, horizontal is 75.2, Steady. Both
   have the caution on rows with no times.
9. **Spaces in a gain make three gains.** `gain: 1 677 722` is read as 1, 677 and 722, so north is
   18598656 and all nine peaks are steady. `gain: 1,677,722` is refused.
10. **A double click on "Strike out" looks refused.** The strike is made, and then the emptied
    fields bring "Give a start from 0 to 139.98 s…".
