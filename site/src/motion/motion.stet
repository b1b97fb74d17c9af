// Filters the ground's acceleration, and accumulates it into velocity and displacement.
import ./filter { Filter }
import ./traces { Traces }

pub table Quantity | label: Str     | unit: Str {
  acceleration     | "Acceleration" | "cm/s²"
  velocity         | "Velocity"     | "cm/s"
  displacement     | "Displacement" | "cm"
}

pub type Motion { acceleration: Traces, velocity: Traces, displacement: Traces }
  claim @velocity.size == @acceleration.size and @displacement.size == @acceleration.size

// With no filter, this shows how far the record's small errors would carry it.
pub fn Motion.new(ground: Traces, hertz: F64, filter: Filter?) -> Motion {
  claim result.size() == ground.size

  north = accumulate(ground.lanes[0], hertz, filter)
  east = accumulate(ground.lanes[1], hertz, filter)
  up = accumulate(ground.lanes[2], hertz, filter)
  Motion {
    acceleration: Traces(take north.0, take east.0, take up.0),
    velocity: Traces(take north.1, take east.1, take up.1),
    displacement: Traces(take north.2, take east.2, take up.2),
  }
}

pub fn Motion.size(self) -> Size { @acceleration.size }

pub fn Motion.of(self, quantity: Quantity) -> read Traces {
  claim result.size == @size()

  match quantity {
    :acceleration => @acceleration
    :velocity => @velocity
    :displacement => @displacement
  }
}

pub fn Motion.merge(edit self, other: Motion, pick: fn(F64, F64) -> F64) {
  @acceleration.merge(other.acceleration, pick)
  @velocity.merge(other.velocity, pick)
  @displacement.merge(other.displacement, pick)
}

// The padding is only cut off after integrating. The filter spreads motion into it, and to leave
// that out would bring back the drift.
fn accumulate(samples: [F64], hertz: F64, filter: Filter?) -> (List<F64>, List<F64>, List<F64>) {
  claim result.0.size == samples.size
    and result.1.size == samples.size
    and result.2.size == samples.size

  padding = filter.map(chosen => chosen.padding(hertz)) else 0
  var padded = List.filled(padding, 0.0)
  padded.extend(samples)
  padded.grow_by(padding, 0.0)
  if filter is some(chosen) { chosen.apply(edit padded, hertz) }
  velocity = integrate(padded, hertz)
  displacement = integrate(velocity, hertz)
  end = padding + samples.size
  (padded[padding..end], velocity[padding..end], displacement[padding..end])
}

// The running area under the samples, by the trapezoid rule.
fn integrate(samples: [F64], hertz: F64) -> List<F64> {
  claim result.size == samples.size

  var totals = List.filled(samples.size, 0.0)
  for i in 1..samples.size {
    totals[i] = totals[i - 1] + (samples[i - 1] + samples[i]) * 0.5 / hertz
  }

  totals
}
