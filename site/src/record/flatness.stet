// Signs in a channel's own counts that it stopped following the ground.

// Whether `count` is the highest or the lowest that was measured, and comes three times in a row
// next to a measured count that's 10 or more away. A longer run has three such samples at each end.
pub spec fn is_flat_top(counts: [i32?], count: i32) -> Bool {
  is_highest = every other in counts {
    if other is some(measured) { measured <= count }
  }

  is_lowest = every other in counts {
    if other is some(measured) { measured >= count }
  }

  (is_highest or is_lowest) and any at in 0..counts.size - 2 {
    counts[at] == count
      and counts[at + 1] == count
      and counts[at + 2] == count
      and ((counts.get(at - 1) is some(some(before)) and (Int(before) - count).abs() >= 10)
        or (counts.get(at + 3) is some(some(after)) and (Int(after) - count).abs() >= 10))
  }
}
