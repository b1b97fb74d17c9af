// The ground's path as seen from above, in a drawing whose outer ring has a radius of 1,000.
import ../motion/ground { Ground }
import ../motion/traces { Traces }
import ../record/marks { Marks, Span, covers }
import ./paths { round_scale }

// A path has no more points than about this. Displacement is smooth, so skipping some loses little.
const most_points = 4000

pub fn radius_for(displacement: Traces) -> F64 {
  var furthest = 0.0
  for index in 0..displacement.size { furthest = max(furthest, distance(displacement, index)) }
  round_scale(furthest)
}

fn distance(displacement: Traces, index: Size) -> F64 {
  displacement.lanes[0][index].hypot(displacement.lanes[1][index])
}

// East is to the right, and north is up.
pub fn position(displacement: Traces, radius: F64, index: Size) -> (Int, Int) {
  (north, east) = (displacement.lanes[0][index], displacement.lanes[1][index])
  (
    (east / radius * 1000.0).round().to_int_clamped(),
    (-north / radius * 1000.0).round().to_int_clamped(),
  )
}

// A point on the path is made from north and east, so it has the marks of both, and none of up's.
pub fn horizontal_marks(ground: Ground) -> Marks {
  claim every index: Int {
    covers(result.filled, index)
      == (covers(ground.marks_along(:north).filled, index)
        or covers(ground.marks_along(:east).filled, index))
  }

  claim every index: Int {
    covers(result.clipped, index)
      == (covers(ground.marks_along(:north).clipped, index)
        or covers(ground.marks_along(:east).clipped, index))
  }

  north = ground.marks_along(:north)
  east = ground.marks_along(:east)
  Marks { filled: north.filled + east.filled, clipped: north.clipped + east.clipped }
}

// Each span ends on its own last sample, so that even one sample leaves a dot.
pub fn track(displacement: Traces, radius: F64, spans: [Span]) -> Text {
  step = displacement.size.ceil_div(most_points)
  var path = ""
  for span in spans {
    path += "M"
    for index in span.from..span.to by step { path += "{point(displacement, radius, index)} " }
    path += point(displacement, radius, span.to - 1)
  }

  path
}

fn point(displacement: Traces, radius: F64, index: Size) -> Text {
  (x, y) = position(displacement, radius, index)
  "{x},{y}"
}

// Where a replay begins: the first sample that's a twentieth of the way to the outer ring.
pub fn first_movement(displacement: Traces) -> Size {
  threshold = radius_for(displacement) / 20.0
  for index in 0..displacement.size {
    if distance(displacement, index) >= threshold { return index }
  }

  0
}

test "north is up, and east is to the right" {
  walk = Traces([0.0, 3.0, 3.0], [0.0, 0.0, -4.0], [9.0, 9.0, 9.0])
  expect radius_for(walk) == 5.0 and first_movement(walk) == 1
  expect track(walk, 5.0, [Span { from: 0, to: 3 }]) == "M0,0 0,-600 -800,-600 -800,-600"
}
