// Three series of samples at some step of the pipeline: X, Y and Z, or north, east and up.
pub type Traces { pub readonly size: Size, pub readonly lanes: [List<F64>; 3] }
  // The three stay aligned sample for sample.
  claim every lane in @lanes { lane.size == @size }

pub fn Traces.new(take first: List<F64>, take second: List<F64>, take third: List<F64>) -> Traces {
  proved require first.size == second.size and second.size == third.size
  claim result.size == first.size
  claim identical(result.lanes[0], first)
    and identical(result.lanes[1], second)
    and identical(result.lanes[2], third)

  Traces { size: first.size, lanes: [first, second, third] }
}

// Replaces each sample by what `pick` makes of it and the other's sample at the same instant.
pub fn Traces.merge(edit self, other: Traces, pick: fn(F64, F64) -> F64) {
  require other.size == @size
  claim @size == old @size

  for lane in 0..3 {
    edit samples = @lanes[lane]
    for i, theirs in other.lanes[lane] { samples[i] = pick(samples[i], theirs) }
  }
}

// The greatest distance from zero, which is zero if there are no samples.
pub fn largest(samples: [F64]) -> F64 {
  claim result.is_nan() == any sample in samples { sample.is_nan() }
  claim result.is_nan() or every sample in samples { sample.abs() <= result }
  claim result.is_nan() or result == 0.0 or any sample in samples { sample.abs() == result }

  var most = 0.0
  for sample in samples { most = max(most, sample.abs()) }
  most
}
