// The peak of one quantity along north, east or up.
import ../record/marks { Marks }
import ./motion { Quantity }
import ./rotation { Direction }
import ./traces { largest }
import ./verdict { Judged, Trial }

// `judged` has the greatest distance from zero with the chosen filter. `index` is its sample,
// counting from the record's first.
pub type Peak {
  pub readonly quantity: Quantity,
  pub readonly direction: Direction,
  pub readonly index: Size,
  pub readonly judged: Judged,
}

// `samples` begins at the record's sample `start`.
pub fn Peak.new(
  quantity: Quantity,
  direction: Direction,
  samples: [F64],
  start: Size,
  take trials: List<Trial>,
  marks: Marks,
  is_suspect: Bool,
) -> Peak {
  claim result.quantity == quantity and result.direction == direction
  claim identical(result.judged, Judged(largest(samples), trials, marks, is_suspect))

  value = largest(samples)
  place = samples.find_where(sample => sample.abs() == value) else 0
  index = start + place
  Peak { quantity, direction, index, judged: Judged(value, trials, marks, is_suspect) }
}
