// Signs that a sensor went past its limit and came round from the other end.
import ./station { Limits }

// Whether the count at `at` and the one before it are measured, and differ by more than half the
// distance between the limits.
pub spec fn wraps_at(counts: [i32?], limits: Limits, at: Int) -> Bool {
  (counts.get(at - 1), counts.get(at)) is (some(some(before)), some(some(count)))
    and 2 * (Int(count) - before).abs() > Int(limits.high) - limits.low
}

// The later count of the first pair at which a channel wraps.
pub fn first_wrap(counts: [i32?], limits: Limits) -> Size? {
  claim if result is some(first) { wraps_at(counts, limits, first) }
  claim every at: Int {
    if wraps_at(counts, limits, at) { result is some(first) and first <= at }
  }

  distance = Int(limits.high) - limits.low
  for at in 1..counts.size {
    (some(before), some(count)) = (counts[at - 1], counts[at]) else continue
    if 2 * (Int(count) - before).abs() > distance { return at }
  }

  none
}

// Say that the ground moves from a count of `from`, within the limits, to one of `to`, past either.
// A sensor that wraps then reports `count`. That shows, unless the ground itself moved by over half
// the distance between the limits in that one sample.
pub proof fn passing_the_limit_shows(limits: Limits, from: i32, to: Int, count: i32) {
  spec distance = Int(limits.high) - limits.low

  require limits.low <= from <= limits.high and not (limits.low <= to <= limits.high)
  require count == (to - limits.low).floor_mod(distance + 1) + limits.low
  require 2 * (to - from).abs() <= distance

  claim wraps_at([some(from), some(count)], limits, 1)
}
