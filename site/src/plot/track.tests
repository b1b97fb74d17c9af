import math { tau }
import ../record/marks { runs }

// The points of a path, from all of its stretches.
fn points(path: Str) -> List<(Int, Int)> {
  path.replace("M", " ").words().list().map(pair => {
    (x, some(y)) = pair.cut(',') else panic("a point has two numbers")
    (x.to_int() else panic("no x"), y.to_int() else panic("no y"))
  })
}

// The ground is still, but for ten turns round a circle of 1 cm that begin at sample `from`.
fn turns(size: Size, from: Size, period: Size) -> Traces {
  angles = List.filled_by(size, i => {
    if from <= i < from + 10 * period { some(tau * F64(i - from) / F64(period)) } else { none }
  })

  north = angles.map(angle => angle.map(turned => turned.cos()) else 0.0)
  east = angles.map(angle => angle.map(turned => turned.sin()) else 0.0)
  Traces(north, east, List.filled(size, 0.0))
}

test "a circle in a long record isn't drawn as a line" {
  path = track(turns(120_000, 6000, 60), 1.0, [Span { from: 0, to: 120_000 }])
  expect points(path).any(((x, _)) => x > 990)
}

// A pixel is about 6 units.
fn is_drawn(place: (Int, Int), drawn: [(Int, Int)], within: F64) -> Bool {
  drawn.any(((x, y)) => F64(x - place.0).hypot(F64(y - place.1)) <= within)
}

type Period = Int where 4 <= it <= 200

test "the path passes within three pixels of each sample of a burst, wherever that is" (
  from: u8,
  period: Period,
) {
  size = each(3000, 20_000)
  ground = turns(size, Int(from), period)
  drawn = points(track(ground, 1.0, [Span { from: 0, to: size }]))
  expect drawn.size <= 2 * most_points + 1
  for index in 0..3000 by 7 { expect is_drawn(position(ground, 1.0, index), drawn, 18.0) }
}

// A mark is 24 units wide.
test "each marked sample is under a mark, and marking it again adds nothing" (
  flags: List<Bool>,
  period: Period,
) {
  ground = turns(2000, 20, period)
  spans = runs(List.filled_by(2000, i => flags.get(i % (flags.size + 1)) else true))
  path = track(ground, 1.0, spans)
  drawn = Set.of(points(path)).keys()
  for span in spans {
    for index in span.from..span.to by 5 {
      expect is_drawn(position(ground, 1.0, index), drawn, 12.0)
    }
  }

  expect track(ground, 1.0, spans + spans) == path
}
