// The peak of north and east together: how hard the ground shook sideways, when, and which way.
import ../record/marks { Marks, covers }
import ../record/station { Azimuth }
import ./ground { Ground }
import ./motion { Quantity }
import ./traces { Traces, largest }
import ./verdict { Judged, Trial }

// Rounding in the filter can part two sizes that should be equal by up to about this share.
const tied_within = 1e-8

// Anything smaller is written as zero, on the page and in the exports.
pub const least_shown = 5e-7

// Whole degrees, clockwise from north.
pub type Bearing = Int where 0 <= it < 360

// `index` is its sample, counting from the record's first.
pub type HorizontalPeak {
  pub readonly quantity: Quantity,
  pub readonly index: Size,
  pub readonly bearing: Bearing?,
  pub readonly judged: Judged,
}

// `rotated` and `unrotated` are the same motion, along north and east and along X and Y, from the
// record's sample `start`. The peak's sample is picked from the second, or else rounding would let
// the azimuth decide a close race, and swing the bearing right round.
pub fn HorizontalPeak.new(
  quantity: Quantity,
  rotated: Traces,
  unrotated: Traces,
  start: Size,
  azimuth: Azimuth,
  take trials: List<Trial>,
  marks: Marks,
  is_suspect: Bool,
) -> HorizontalPeak {
  claim result.quantity == quantity and result.index == start + first_furthest(unrotated)
  claim identical(result.judged, Judged(furthest(rotated), trials, marks, is_suspect))
  claim (result.bearing is none) == (result.judged.value < least_shown)

  value = furthest(rotated)
  place = first_furthest(unrotated)
  index = start + place
  bearing = if value < least_shown { none } else { some(bearing_at(unrotated, place, azimuth)) }
  HorizontalPeak { quantity, index, bearing, judged: Judged(value, trials, marks, is_suspect) }
}

// Horizontal motion is made from north and east, so it has the marks of both, and none of up's.
pub fn horizontal_marks(ground: Ground) -> Marks {
  claim every index: Int {
    covers(result.filled, index)
      == (covers(ground.marks_along(:north).filled, index)
        or covers(ground.marks_along(:east).filled, index))
  }

  claim every index: Int {
    covers(result.clipped, index)
      == (covers(ground.marks_along(:north).clipped, index)
        or covers(ground.marks_along(:east).clipped, index))
  }

  claim result.filled.is_empty()
    == (ground.marks_along(:north).filled.is_empty()
      and ground.marks_along(:east).filled.is_empty())
  claim result.clipped.is_empty()
    == (ground.marks_along(:north).clipped.is_empty()
      and ground.marks_along(:east).clipped.is_empty())

  north = ground.marks_along(:north)
  east = ground.marks_along(:east)
  Marks { filled: north.filled + east.filled, clipped: north.clipped + east.clipped }
}

// The square root of the sum of the first two lanes' squares. It's worked out as a multiple of the
// longer side, so that no rounding can make it shorter than that.
pub fn distance(traces: Traces, place: Size) -> F64 {
  require place < traces.size
  claim result.is_nan()
    or (traces.lanes[0][place].abs() <= result and traces.lanes[1][place].abs() <= result)

  (one, other) = (traces.lanes[0][place].abs(), traces.lanes[1][place].abs())
  longer = max(one, other)
  if longer == 0.0 { return 0.0 }
  ratio = min(one, other) / longer
  longer * (1.0 + ratio * ratio).sqrt()
}

pub fn furthest(traces: Traces) -> F64 {
  claim result.is_nan() or every place in 0..traces.size { distance(traces, place) <= result }
  claim result.is_nan()
    or result == 0.0
    or any place in 0..traces.size { distance(traces, place) == result }
  claim not (result < largest(traces.lanes[0]) or result < largest(traces.lanes[1]))

  var most = 0.0
  for place in 0..traces.size { most = max(most, distance(traces, place)) }
  most
}

pub fn first_furthest(traces: Traces) -> Size {
  spec least = furthest(traces) * (1.0 - 1e-8)
  claim result < traces.size and distance(traces, result) >= least
  claim every earlier in 0..result { not (distance(traces, earlier) >= least) }

  tied = furthest(traces) * (1.0 - tied_within)
  for place in 0..traces.size {
    if distance(traces, place) >= tied { return place }
  }

  panic("no sample reaches the peak")
}

// Y is a quarter turn clockwise from X, as east is from north.
fn bearing_at(unrotated: Traces, place: Size, azimuth: Azimuth) -> Bearing {
  from_x = unrotated.lanes[1][place].atan2(unrotated.lanes[0][place]).to_degrees()
  degrees = (azimuth + from_x).round_half_ceiling().to_int() else panic("a bearing isn't a number")
  degrees.floor_mod(360)
}
