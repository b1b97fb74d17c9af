test "zooming keeps what's under the pointer in place" {
  var viewport = Viewport(1001)
  viewport.follow(0.8, 0.8, 4.0)
  expect viewport.from == 600.0 and viewport.width == 250.0 and viewport.index_at(0.8, 1001) == 800
  viewport.follow(0.5, 0.5, 0.0)
  expect viewport == Viewport(1001)
}

test "no gesture takes the view outside the record" (size: u16, moves: List<(i8, i8, u8)>) {
  var viewport = Viewport(Int(size) + 1)
  for (was_at, is_at, scale) in moves {
    viewport.follow(F64(was_at) / 50.0, F64(is_at) / 50.0, F64(scale) / 16.0)
    (from, to) = viewport.visible(Int(size) + 1)
    expect from < to and viewport.from + viewport.width <= viewport.last + 1e-9
  }
}
