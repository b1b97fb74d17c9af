// The whole record, with what's trimmed off as well as what's kept.
import ../record/marks { Marks, Span, covers }
import ../record/station { Channel, Gain }
import ../record/strikes { Measured }
import ../record/timeline { Timeline }
import ./cleanup { Fill, calibrate, fill_gaps }
import ./traces { Traces }

// What step 1 draws.
pub type Whole { pub readonly counts: Traces, marks: [Marks; 3] }

// `rests` has each channel's resting level, in counts.
pub fn Whole.new(
  timeline: Timeline,
  measured: Measured,
  kept: Span,
  rests: [F64; 3],
  fill: Fill,
) -> Whole {
  require measured.size == timeline.size and kept.to <= timeline.size
  claim result.counts.size == timeline.size
  claim every channel: Channel {
    every index in 0..timeline.size {
      marks = result.marks_on(channel)
      covers(marks.filled, index) == (measured.on(channel)[index] is none)
        and covers(marks.clipped, index) == timeline.is_clipped_at(channel, index)
        and if measured.on(channel)[index] is some(count) {
          identical(result.counts.lanes[Int(channel)][index], F64(count))
        }
    }
  }

  all = Span { from: 0, to: timeline.size }
  Whole {
    counts: Traces(
      fill_apart(measured.on(:x), kept, rests[0], fill),
      fill_apart(measured.on(:y), kept, rests[1], fill),
      fill_apart(measured.on(:z), kept, rests[2], fill),
    ),
    marks: [
      Marks(timeline, measured, all, [:x]),
      Marks(timeline, measured, all, [:y]),
      Marks(timeline, measured, all, [:z]),
    ],
  }
}

// The kept stretch is filled by itself, so that it's drawn just as it's processed.
fn fill_apart(counts: [i32?], kept: Span, rest: F64, fill: Fill) -> List<F64> {
  require kept.to <= counts.size
  claim result.size == counts.size
  claim every index, count in counts {
    if count is some(measured) { identical(result[index], F64(measured)) }
  }

  fill_gaps(counts[..kept.from], rest, fill)
    + fill_gaps(counts[kept.from..kept.to], rest, fill)
    + fill_gaps(counts[kept.to..], rest, fill)
}

pub fn Whole.marks_on(self, channel: Channel) -> read Marks { @marks[Int(channel)] }

// `index` counts from the whole record's first sample.
pub data Sample { channel: Channel, index: Size }

// How far from rest a sample's acceleration is, unless it wasn't measured.
fn strength(
  measured: Measured,
  gains: [Gain; 3],
  offsets: [F64; 3],
  channel: Channel,
  index: Size,
) -> F64? {
  count = try measured.on(channel)[index]
  (calibrate(F64(count), gains[Int(channel)]) - offsets[Int(channel)]).abs()
}

// The largest measured acceleration that's trimmed off, if it's larger than every kept one on any
// channel. In a tie it's the earliest.
pub fn larger_trimmed_off(
  measured: Measured,
  kept: Span,
  gains: [Gain; 3],
  offsets: [F64; 3],
) -> Sample? {
  var most_kept = 0.0, most_trimmed = 0.0, largest: Sample? = none
  for index in 0..measured.size {
    for channel in Channel.all {
      size = strength(measured, gains, offsets, channel, index) else continue
      if kept.has(index) {
        most_kept = max(most_kept, size)
      } else if size > most_trimmed {
        (most_trimmed, largest) = (size, Sample { channel, index })
      }
    }
  }

  if most_trimmed > most_kept { largest } else { none }
}
