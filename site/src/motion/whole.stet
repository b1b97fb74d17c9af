// The whole record, with what's trimmed off as well as what's kept.
import ../record/marks { Marks, Span, covers }
import ../record/station { Channel, Gain }
import ../record/strikes { Measured }
import ../record/timeline { Timeline }
import ./cleanup { Fill, calibrate, fill_gaps }
import ./traces { Traces }

// What step 1 draws.
pub type Whole { pub readonly counts: Traces, marks: [Marks; 3] }

// `rests` has each channel's resting level, in counts.
pub fn Whole.new(
  timeline: Timeline,
  measured: Measured,
  kept: Span,
  rests: [F64; 3],
  fill: Fill,
) -> Whole {
  require measured.size == timeline.size and kept.to <= timeline.size
  claim result.counts.size == timeline.size
  claim every channel: Channel {
    every index in 0..timeline.size {
      marks = result.marks_on(channel)
      covers(marks.filled, index) == (measured.on(channel)[index] is none)
        and covers(marks.clipped, index) == timeline.is_clipped_at(channel, index)
        and if measured.on(channel)[index] is some(count) {
          identical(result.counts.lanes[Int(channel)][index], F64(count))
        }
    }
  }

  all = Span { from: 0, to: timeline.size }
  Whole {
    counts: Traces(
      fill_apart(measured.on(:x), kept, rests[0], fill),
      fill_apart(measured.on(:y), kept, rests[1], fill),
      fill_apart(measured.on(:z), kept, rests[2], fill),
    ),
    marks: [
      Marks(timeline, measured, all, [:x]),
      Marks(timeline, measured, all, [:y]),
      Marks(timeline, measured, all, [:z]),
    ],
  }
}

// The kept stretch is filled by itself, so that it's drawn just as it's processed.
fn fill_apart(counts: [i32?], kept: Span, rest: F64, fill: Fill) -> List<F64> {
  require kept.to <= counts.size
  claim result.size == counts.size
  claim every index, count in counts {
    if count is some(measured) { identical(result[index], F64(measured)) }
  }

  fill_gaps(counts[..kept.from], rest, fill)
    + fill_gaps(counts[kept.from..kept.to], rest, fill)
    + fill_gaps(counts[kept.to..], rest, fill)
}

pub fn Whole.marks_on(self, channel: Channel) -> read Marks { @marks[Int(channel)] }

// `index` counts from the whole record's first sample.
pub data Sample { channel: Channel, index: Size }

// How far from rest a sample's acceleration is, unless it wasn't measured. The rest comes off in
// counts, so that rounding can't break a tie.
fn strength(
  measured: Measured,
  gains: [Gain; 3],
  rests: [F64; 3],
  channel: Channel,
  index: Size,
) -> F64? {
  count = try measured.on(channel)[index]
  calibrate(F64(count) - rests[Int(channel)], gains[Int(channel)]).abs()
}

// The largest measured acceleration that's trimmed off, if it's larger than every kept one on any
// channel. In a tie it's the earliest.
pub fn larger_trimmed_off(
  measured: Measured,
  kept: Span,
  gains: [Gain; 3],
  rests: [F64; 3],
) -> Sample? {
  require kept.to <= measured.size

  // The one that's given is trimmed off. Nothing is larger, and nothing kept or earlier is as
  // large.
  claim if result is some(sample) {
    sample.index < measured.size
      and not kept.has(sample.index)
      and strength(measured, gains, rests, sample.channel, sample.index) is some(size)
      and every index in 0..measured.size {
        every channel: Channel {
          if strength(measured, gains, rests, channel, index) is some(other) {
            not (other > size) and if kept.has(index) or index < sample.index { other != size }
          }
        }
      }
  }

  // If none is given, any motion that's trimmed off is matched by some that's kept.
  claim if result is none {
    every index in 0..measured.size {
      every channel: Channel {
        if strength(measured, gains, rests, channel, index) is some(size) and size > 0.0 {
          any at in kept.from..kept.to {
            any other: Channel {
              strength(measured, gains, rests, other, at) is some(kept_size) and kept_size >= size
            }
          }
        }
      }
    }
  }

  (most, first) = strongest(measured, gains, rests, Span { from: 0, to: measured.size })
  (most_kept, _) = strongest(measured, gains, rests, kept)
  if most > most_kept { first } else { none }
}

// The largest measured acceleration in a span, and the first sample that has it, unless it's zero.
fn strongest(measured: Measured, gains: [Gain; 3], rests: [F64; 3], span: Span) -> (F64, Sample?) {
  require span.to <= measured.size
  claim is_strongest(result.0, result.1, measured, gains, rests, span.from, span.to)

  var most = 0.0, first: Sample? = none
  for index in span.from..span.to {
    // They're right for the samples so far.
    invariant is_strongest(most, first, measured, gains, rests, span.from, index)

    for channel in Channel.all {
      if strength(measured, gains, rests, channel, index) is some(size) and size > most {
        (most, first) = (size, Sample { channel, index })
      }
    }
  }

  (most, first)
}

spec fn is_strongest(
  most: F64,
  first: Sample?,
  measured: Measured,
  gains: [Gain; 3],
  rests: [F64; 3],
  from: Size,
  to: Size,
) -> Bool {
  to <= measured.size
    and most >= 0.0
    and (if first is some(sample) {
      from <= sample.index < to
        and strength(measured, gains, rests, sample.channel, sample.index) is some(size)
        and size == most
    } else {
      most == 0.0
    })
    and every index in from..to {
      every channel: Channel {
        if strength(measured, gains, rests, channel, index) is some(size) {
          not (size > most) and if first is some(sample) and index < sample.index { size != most }
        }
      }
    }
}
