// The ground's path as seen from above, in a drawing whose outer ring has a radius of 1,000.
import ../motion/horizontal { distance, furthest }
import ../motion/traces { Traces }
import ../record/marks { Span }
import ./paths { round_scale }

// A path has about this many points that are spread over time. It may have as many again that are
// spread along its length, so that a short burst in a long record keeps its shape.
const most_points = 4000

pub type Point = (Int, Int)

pub fn radius_for(displacement: Traces) -> F64 { round_scale(furthest(displacement)) }

// East is to the right, and north is up.
pub fn position(displacement: Traces, radius: F64, place: Size) -> Point {
  (north, east) = (displacement.lanes[0][place], displacement.lanes[1][place])
  (
    (east / radius * 1000.0).round().to_int_clamped(),
    (-north / radius * 1000.0).round().to_int_clamped(),
  )
}

// Each span ends on its own last sample, so that even one sample leaves a dot.
pub fn track(displacement: Traces, radius: F64, spans: [Span]) -> Text {
  stretches = spans.map(
    span => List.filled_by(span.size(), i => position(displacement, radius, span.from + i))
  )
  step = displacement.size.ceil_div(most_points)
  spacing = stretches.sum(length) / F64(most_points)
  var path = "", reached = Set<Point>()
  for stretch in stretches {
    points = thinned(stretch, step, spacing)

    // A browser takes minutes to paint thousands of dots on top of each other.
    if points.all(point => reached.has(cell_of(point))) { continue }
    for point in points { reached.add(cell_of(point)) }
    path += "M" + points.map(((x, y)) => "{x},{y}").join(" ")
  }

  path
}

// A cell is small enough that a mark anywhere in it covers all of it.
fn cell_of(point: Point) -> Point { (point.0.floor_div(8), point.1.floor_div(8)) }

// Keeps every `step`th point, any that's over `spacing` from the one kept before it, and the last.
fn thinned(points: [Point], step: Size, spacing: F64) -> List<Point> {
  var kept = List<Point>()
  for i, point in points {
    if i % step == 0 or apart(kept[kept.size - 1], point) > spacing { kept.push(point) }
  }

  kept.push(points[points.size - 1])
  kept
}

fn length(points: [Point]) -> F64 {
  var total = 0.0
  for i in 1..points.size { total += apart(points[i - 1], points[i]) }
  total
}

fn apart(one: Point, other: Point) -> F64 { F64(one.0 - other.0).hypot(F64(one.1 - other.1)) }

// Where a replay begins: the first sample that's a twentieth of the way to the outer ring.
pub fn first_movement(displacement: Traces) -> Size {
  threshold = radius_for(displacement) / 20.0
  for place in 0..displacement.size {
    if distance(displacement, place) >= threshold { return place }
  }

  0
}

test "north is up, and east is to the right" {
  walk = Traces([0.0, 3.0, 3.0], [0.0, 0.0, -4.0], [9.0, 9.0, 9.0])
  expect radius_for(walk) == 5.0 and first_movement(walk) == 1
  expect track(walk, 5.0, [Span { from: 0, to: 3 }]) == "M0,0 0,-600 -800,-600 -800,-600"
}
