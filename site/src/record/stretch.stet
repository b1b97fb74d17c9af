// Reads the two times that a trim or a strike runs between.
import ./marks { Span }
import ./station { Rate, hertz }
import ./timeline { Timeline }

// The samples from one time to another, in seconds from the first sample, with both ends included.
// It's none if either isn't a number, or the start is negative, past the record or after the end.
pub fn read_stretch(timeline: Timeline, start: Str, end: Str) -> Span? {
  claim if result is some(span) { span.to <= timeline.size }

  (from, to) = (try start.trim().to_float(), try end.trim().to_float())
  if from < 0.0 or from > to { return none }
  (first, last) = (nearest_sample(from, timeline.grid.rate), nearest_sample(to, timeline.grid.rate))
  if first >= F64(timeline.size) { return none }
  Span { from: try first.to_int(), to: last.to_int_clamped(0, timeline.size - 1) + 1 }
}

// Halves go to the later. Rounding a product would lose some, since 0.29 * 50 is just under 14.5 in
// floating point. One division of whole numbers gives the very float that a typed half reads as.
fn nearest_sample(seconds: F64, rate: Rate) -> F64 {
  earlier = (seconds * hertz(rate)).floor()
  halfway = (earlier * 1000.0 + 500.0) / F64(rate.units)
  if seconds >= halfway { earlier + 1.0 } else { earlier }
}
