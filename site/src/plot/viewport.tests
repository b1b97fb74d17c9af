test "zooming keeps what's under the pointer in place" {
  var viewport = Viewport(1001)
  viewport.follow(0.8, 0.8, 4.0)
  expect viewport.from == 600.0 and viewport.width == 250.0 and viewport.index_at(0.8, 1001) == 800
  viewport.follow(0.5, 0.5, 0.0)
  expect viewport == Viewport(1001)
}

test "no gesture takes the view outside the record" (size: u16, moves: List<(i8, i8, u8)>) {
  var viewport = Viewport(Int(size) + 1)
  for (was_at, is_at, scale) in moves {
    viewport.follow(F64(was_at) / 50.0, F64(is_at) / 50.0, F64(scale) / 16.0)
    (from, to) = viewport.visible(Int(size) + 1)
    expect from < to and viewport.from + viewport.width <= viewport.last + 1e-9
  }
}

test "in the narrowest view, steps reach every sample" (size: u16, at: u16) {
  (samples, wanted) = (Int(size) + 1, Int(at) % (Int(size) + 1))
  var viewport = Viewport(samples), cursor: Size? = none, reached = Set<Size>()
  viewport.focus_on(F64(wanted) - 3.3, F64(wanted) - 3.3)
  for direction in [1, -1] {
    for _ in 0..22 {
      next = viewport.step_from(cursor, direction, samples)
      reached.add(next)
      cursor = next
    }
  }

  expect reached.has(wanted)
}
