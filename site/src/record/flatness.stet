// Signs in a channel's own counts that it stopped following the ground.
import ./marks { Span }

// Whether `count` is the highest or the lowest that was measured, and comes three times in a row
// next to a measured count that's 10 or more away. A longer run has three such samples at each end.
pub spec fn is_flat_top(counts: [i32?], count: i32) -> Bool {
  is_highest = every other in counts {
    if other is some(measured) { measured <= count }
  }

  is_lowest = every other in counts {
    if other is some(measured) { measured >= count }
  }

  (is_highest or is_lowest) and any at in 0..counts.size - 2 {
    counts[at] == count
      and counts[at + 1] == count
      and counts[at + 2] == count
      and ((counts.get(at - 1) is some(some(before)) and (Int(before) - count).abs() >= 10)
        or (counts.get(at + 3) is some(some(after)) and (Int(after) - count).abs() >= 10))
  }
}

// The counts at which a channel has a flat top. A smooth crest may repeat too, but gets there
// gently.
pub fn flat_tops(counts: [i32?]) -> List<i32> {
  claim every count: i32 { result.has(count) == is_flat_top(counts, count) }

  measured = counts.filter_map(count => count)
  (some(lowest), some(highest)) = (measured.min(), measured.max()) else return []
  [lowest, highest].filter(extreme => has_abrupt_run(counts, extreme))
}

fn has_abrupt_run(counts: [i32?], count: i32) -> Bool {
  for at in 0..counts.size - 2 {
    is_run = counts[at] == count and counts[at + 1] == count and counts[at + 2] == count
    if is_run and (is_far_from(count, counts, at - 1) or is_far_from(count, counts, at + 3)) {
      return true
    }
  }

  false
}

fn is_far_from(count: i32, counts: [i32?], index: Int) -> Bool {
  counts.get(index) is some(some(other)) and (Int(other) - count).abs() >= 10
}

// Whether the samples from `from` up to `to` are 20 or more of one measured count, next to a
// measured count that's 10 or more away.
pub spec fn is_stuck(counts: [i32?], from: Int, to: Int) -> Bool {
  0 <= from
    and from + 20 <= to <= counts.size
    and counts[from] is some(count)
    and (every index in from..to { counts[index] == count })
    and ((counts.get(from - 1) is some(some(before)) and (Int(before) - count).abs() >= 10)
      or (counts.get(to) is some(some(after)) and (Int(after) - count).abs() >= 10))
}

// The first run in which a channel is stuck, as when its logger pads a dropout.
pub fn first_stuck_run(counts: [i32?]) -> Span? {
  claim every from: Int {
    every to: Int {
      if is_stuck(counts, from, to) { result is some(run) and run.from <= from }
    }
  }

  // It's the whole run, so that striking it out leaves none of it.
  claim if result is some(run) {
    is_stuck(counts, run.from, run.to)
      and counts.get(run.from - 1) != some(counts[run.from])
      and counts.get(run.to) != some(counts[run.from])
  }

  var start: Size = 0
  for index, sample in counts {
    // A run has come from `start` to this sample.
    invariant start <= index
    invariant start == index or every i in start..=index { counts.get(i) == some(counts[start]) }

    // It goes no further back.
    invariant start == counts.size or counts.get(start - 1) != some(counts[start])

    // No run before it is stuck.
    invariant every from: Int {
      every to: Int {
        if is_stuck(counts, from, to) { start <= from }
      }
    }

    end = index + 1
    if counts.get(end) == some(sample) { continue }
    if end - start >= 20
        and sample is some(count)
        and (is_far_from(count, counts, start - 1) or is_far_from(count, counts, end)) {
      return Span { from: start, to: end }
    }

    start = end
  }

  none
}

// Whether every measured count is the same, as when a wire is cut.
pub fn never_changes(counts: [i32?]) -> Bool {
  claim result == every one in counts {
    every other in counts { one is none or other is none or one == other }
  }

  first = counts.first_where(count => count is not none) else return true
  counts.all(count => count is none or count == first)
}
