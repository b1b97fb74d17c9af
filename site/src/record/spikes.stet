// Single counts that stand too far out from those around them to be the ground's doing.

// Whether a count has ten measured ones on each side, and is far above both its neighbors or far
// below both.
pub spec fn is_spike(counts: [i32?], at: Int) -> Bool {
  10 <= at < counts.size - 10
    and (every index in at - 10..=at + 10 { counts[index] is not none })
    and (counts[at - 1], counts[at], counts[at + 1]) is (some(before), some(count), some(after))
    and (is_far(min(Int(count) - before, Int(count) - after), counts, at)
      or is_far(min(Int(before) - count, Int(after) - count), counts, at))
}

// Whether a height is over 10 counts, over a tenth of the distance between any two counts, and over
// five times each step within the ten on either side of `at`.
spec fn is_far(height: Int, counts: [i32?], at: Int) -> Bool {
  height > 10
    and (every one in counts {
      every other in counts {
        if (one, other) is (some(high), some(low)) { 10 * height > Int(high) - low }
      }
    })
    and every index in at - 10..at + 10 {
      if index != at - 1
          and index != at
          and (counts.get(index), counts.get(index + 1)) is (some(some(this)), some(some(next))) {
        height > 5 * (Int(next) - this).abs()
      }
    }
}

// Where a channel's spikes are, in order.
pub fn spikes(counts: [i32?]) -> List<Size> {
  claim every at: Size { result.has(at) == is_spike(counts, at) }
  claim every later in 1..result.size { result[later - 1] < result[later] }

  measured = counts.filter_map(count => count)
  (some(lowest), some(highest)) = (measured.min(), measured.max()) else return []
  var found = List<Size>()
  for at in 10..counts.size - 10 {
    invariant every index: Size { found.has(index) == (index < at and is_spike(counts, index)) }

    if stands_out(counts, at, Int(highest) - lowest) { found.push(at) }
  }

  found
}

fn stands_out(counts: [i32?], at: Size, range: Int) -> Bool {
  require 10 <= at < counts.size - 10
  proved require every one in counts {
    every other in counts {
      if (one, other) is (some(high), some(low)) { Int(high) - low <= range }
    }
  }

  proved require any one in counts {
    any other in counts {
      (one, other) is (some(high), some(low)) and Int(high) - low == range
    }
  }

  claim result == is_spike(counts, at)

  (some(rise), some(fall)) = (step_after(counts, at - 1), step_after(counts, at)) else return false
  height = max(min(rise, -fall), min(-rise, fall))
  if height <= 10 or 10 * height <= range { return false }
  for index in at - 10..at + 10 {
    step = step_after(counts, index) else return false
    if index != at - 1 and index != at and height <= 5 * step.abs() { return false }
  }

  true
}

fn step_after(counts: [i32?], index: Size) -> Int? {
  require index + 1 < counts.size

  Int(try counts[index + 1]) - (try counts[index])
}
