import math { tau }

// The points of a path, from all of its stretches.
fn points(path: Str) -> List<(Int, Int)> {
  path.replace("M", " ").words().list().map(pair => {
    (x, some(y)) = pair.cut(',') else panic("a point has two numbers")
    (x.to_int() else panic("no x"), y.to_int() else panic("no y"))
  })
}

// The ground is still, but for ten turns round a circle of 1 cm that begin at sample `from`.
fn turns(size: Size, from: Size, period: Size) -> Traces {
  angles = List.filled_by(size, i => {
    if from <= i < from + 10 * period { some(tau * F64(i - from) / F64(period)) } else { none }
  })

  north = angles.map(angle => angle.map(turned => turned.cos()) else 0.0)
  east = angles.map(angle => angle.map(turned => turned.sin()) else 0.0)
  Traces(north, east, List.filled(size, 0.0))
}

test "a circle in a long record isn't drawn as a line" {
  path = track(turns(120_000, 6000, 60), 1.0, [Span { from: 0, to: 120_000 }])
  expect points(path).any(((x, _)) => x > 990)
}
