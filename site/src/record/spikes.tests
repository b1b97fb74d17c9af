// A count that has ten zeros on each side, and so is sample 10.
fn among_zeros(count: i32) -> List<i32?> {
  List.filled_by(21, index => if index == 10 { some(count) } else { some(0) })
}

fn changed(take counts: List<i32?>, index: Size, count: i32?) -> List<i32?> {
  counts[index] = count
  counts
}

test "a spike is over 10 counts above both its neighbors, or below both" {
  expect spikes(among_zeros(each(11, -11))) == [10] and spikes(among_zeros(each(10, -10))) == []
  expect spikes(List.filled(10, some(i32(0))) + List.filled(11, some(i32(500)))) == []
  expect spikes(changed(among_zeros(500), 11, 500)) == []
}

test "it's over a tenth of the channel's range" {
  expect spikes(among_zeros(50) + [-199, 300]) == [10]
  expect spikes(among_zeros(50) + [-200, 300]) == []
}

test "it's over five times each step within the ten on either side" {
  (edge, step) = (each(0, 20), each(i32(1), -1))
  expect spikes(changed(among_zeros(101), edge, 20 * step)) == [10]
  expect spikes(changed(among_zeros(100), edge, 20 * step)) == []
  expect spikes(among_zeros(100).reversed() + [20 * step]) == [10]
}

test "it has ten measured samples on each side" {
  expect spikes(changed(among_zeros(500), each(0..21), none)) == []
  expect spikes(among_zeros(500)[1..]) == [] and spikes(among_zeros(500)[..20]) == []
  expect spikes([none] + among_zeros(500) + [none]) == [11]
  expect spikes([]) == [] and spikes(List.filled(30, none)) == []
}

test "two spikes hide each other if they're within ten samples" {
  expect spikes(among_zeros(500) + among_zeros(-400)[10..]) == [10, 21]
  expect spikes(among_zeros(500)[..20] + among_zeros(-400)[10..]) == []
}

test "a spike can span the whole range of a count" {
  expect spikes(changed(List.filled(21, some(i32.min_value())), 10, i32.max_value())) == [10]
}
