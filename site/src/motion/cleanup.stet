// Turns a channel's counts into acceleration in cm/s², with its gaps filled and its offset removed.
import ../record/marks { Span, runs }
import ../record/station { Gain }

pub const standard_gravity = 980.665

pub table Fill | label: Str {
  rest         | "The resting level"
  line         | "A straight line"
}

// The mean of what was really measured in the first `samples`, so that no fill can bias it. If
// nothing was, the stretch begins at the first count that came.
pub fn resting_level(counts: [i32?], samples: Size) -> F64 {
  first = counts.find_where(count => count is not none) else return 0.0
  stretch = if first < samples { counts } else { counts[first..] }
  mean(stretch[..min(samples, stretch.size)])
}

fn mean(counts: [i32?]) -> F64 {
  measured = counts.filter_map(count => count)
  measured.sum(count => F64(count)) / F64(measured.size)
}

// A gap at either end has nothing to draw a line to, so it's always filled with the resting level.
pub fn fill_gaps(counts: [i32?], rest: F64, fill: Fill) -> List<F64> {
  claim result.size == counts.size

  // Only gaps are filled. Every count that was measured stays as it was, and where it was.
  claim every index, count in counts {
    if count is some(measured) { identical(result[index], F64(measured)) }
  }

  var values = counts.map(count => if count is some(measured) { F64(measured) } else { rest })
  if fill == :rest { return values }
  for gap in runs(counts.map(count => count is none)) {
    if gap.from > 0 and gap.to < values.size { bridge(edit values, gap) }
  }

  values
}

fn bridge(edit values: List<F64>, gap: Span) {
  require gap.from > 0 and gap.to < values.size
  claim values.size == old values.size
  claim every index in 0..values.size {
    gap.from <= index < gap.to or identical(values[index], (old values)[index])
  }

  before = copy values[gap.from - 1]
  step = (values[gap.to] - before) / F64(gap.size() + 1)
  for index in gap.from..gap.to { values[index] = before + step * F64(index - gap.from + 1) }
}

pub fn calibrate(count: F64, gain: Gain) -> F64 { count * standard_gravity / gain }
