// The settings that a record is cleaned up with, and how they turn a channel's counts into
// acceleration in cm/s², with its gaps filled and its offset removed.
import ../record/marks { Span, runs }
import ../record/station { Azimuth, Gain, Station }
import ../record/strikes { Strike }
import ../record/timeline { Timeline }

pub const standard_gravity = 980.665

pub table Fill | label: Str {
  rest         | "The resting level"
  line         | "A straight line"
}

pub type RestSeconds = F64 where 0.1 <= it <= 600.0
pub const rest_advice = "Give a time from 0.1 to 600 seconds."

// `rest_seconds` is how much of the record's start is taken to be at rest, once it's trimmed.
pub data Cleanup {
  gains: [Gain; 3],
  azimuth: Azimuth,
  rest_seconds: RestSeconds,
  fill: Fill,
  trim: Span? = none,
  strikes: List<Strike> = [],
}

pub fn Cleanup.new(station: Station) -> Cleanup {
  Cleanup { gains: station.gains, azimuth: station.azimuth, rest_seconds: 5.0, fill: :rest }
}

pub fn Cleanup.has_edits(self) -> Bool { @trim is not none or not @strikes.is_empty() }

pub fn Cleanup.kept(self, timeline: Timeline) -> Span {
  @trim else Span { from: 0, to: timeline.size }
}

// The mean of what was really measured in the first `samples`, so that no fill can bias it. If
// nothing was, the stretch begins at the first count that came.
pub fn resting_level(counts: [i32?], samples: Size) -> F64 {
  first = counts.find_where(count => count is not none) else return 0.0
  stretch = if first < samples { counts } else { counts[first..] }
  mean(stretch[..min(samples, stretch.size)])
}

fn mean(counts: [i32?]) -> F64 {
  measured = counts.filter_map(count => count)
  measured.sum(count => F64(count)) / F64(measured.size)
}

// A gap at either end has nothing to draw a line to, so it's always filled with the resting level.
pub fn fill_gaps(counts: [i32?], rest: F64, fill: Fill) -> List<F64> {
  claim result.size == counts.size

  // Only gaps are filled. Every count that was measured stays as it was, and where it was.
  claim every index, count in counts {
    if count is some(measured) { identical(result[index], F64(measured)) }
  }

  var values = counts.map(count => if count is some(measured) { F64(measured) } else { rest })
  if fill == :rest { return values }
  for gap in runs(counts.map(count => count is none)) {
    if gap.from > 0 and gap.to < values.size { bridge(edit values, gap) }
  }

  values
}

fn bridge(edit values: List<F64>, gap: Span) {
  require gap.from > 0 and gap.to < values.size
  claim values.size == old values.size
  claim every index in 0..values.size {
    gap.from <= index < gap.to or identical(values[index], (old values)[index])
  }

  before = copy values[gap.from - 1]
  step = (values[gap.to] - before) / F64(gap.size() + 1)
  for index in gap.from..gap.to { values[index] = before + step * F64(index - gap.from + 1) }
}

pub fn calibrate(count: F64, gain: Gain) -> F64 { count * standard_gravity / gain }
