const limits = Limits { low: -1000, high: 1000 }

test "a channel that follows the ground has no fault, and one that never changes has just that" {
  expect find_faults([1, 5, none, 2], 100, limits) == []
  expect find_faults([7, none, 7], 100, limits) == [:dead]
}

// The counts begin at sample 100, so the spike is at 110 and the jump at 121.
test "a channel can have several faults, each at the record's own samples" {
  quiet = List.filled(10, some(i32(-600)))
  expect find_faults(quiet + [0] + quiet + List.filled(20, some(i32(600))), 100, limits)
    == [:spikes([110]), :flat_tops([-600, 600]), :stuck(Span { from: 121, to: 141 }), :wrap(121)]
}
