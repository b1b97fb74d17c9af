// Turns a channel's counts into acceleration in cm/s², with its gaps filled and its offset removed.
import ../record/marks { Span, runs }
import ../record/station { Gain }

pub const standard_gravity = 980.665

pub table Fill | label: Str {
  rest         | "The resting level"
  line         | "A straight line"
}

// The mean of the first counts that were really measured, so that no fill can bias it.
pub fn resting_level(counts: [i32?], samples: Size) -> F64 {
  var total = 0.0, taken = 0
  for count in counts {
    if taken == samples { break }
    total += F64(count else continue)
    taken += 1
  }

  if taken == 0 { 0.0 } else { total / F64(taken) }
}

// A gap at either end has nothing to draw a line to, so it's always filled with the resting level.
pub fn fill_gaps(counts: [i32?], rest: F64, fill: Fill) -> List<F64> {
  claim result.size == counts.size

  // Only gaps are filled. Every count that was measured stays as it was, and where it was.
  claim every index, count in counts {
    if count is some(measured) { identical(result[index], F64(measured)) }
  }

  var values = counts.map(count => if count is some(measured) { F64(measured) } else { rest })
  if fill == :rest { return values }
  for gap in runs(counts.map(count => count is none)) {
    if gap.from > 0 and gap.to < values.size { bridge(edit values, gap) }
  }

  values
}

fn bridge(edit values: List<F64>, gap: Span) {
  require gap.from > 0 and gap.to < values.size
  claim values.size == old values.size
  claim every index in 0..values.size {
    gap.from <= index < gap.to or identical(values[index], (old values)[index])
  }

  before = copy values[gap.from - 1]
  step = (values[gap.to] - before) / F64(gap.size() + 1)
  for index in gap.from..gap.to { values[index] = before + step * F64(index - gap.from + 1) }
}

pub fn calibrate(count: F64, gain: Gain) -> F64 { count * standard_gravity / gain }
