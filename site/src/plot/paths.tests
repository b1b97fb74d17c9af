fn frame(size: Size, scale: F64) -> Frame { Frame { viewport: Viewport(size), scale } }

test "a short series is drawn point by point, with positive values above the axis" {
  expect frame(3, 4.0).line([0.0, 4.0, -2.0]) == "M0,0 5000,-500 10000,250"
  expect frame(2, 4.0).band([-1.0, 0.0], [2.0, 4.0]) == "M0,-250 10000,-500 10000,0 0,125Z"
  expect frame(1, 4.0).line([2.0]) == "M0,-250"
}

test "a spike of one sample is drawn, wherever it is in a long record" {
  (at, spike) = (each(0, 1, 50_001, 100_000), each(1.0, -1.0))
  path = frame(100_001, 1.0).line(List.filled_by(100_001, i => if i == at { spike } else { 0.0 }))
  expect path.contains("{(at + 5) / 10},{if spike > 0.0 { -500 } else { 500 }}")
  expect path.size < 20_000
}

test "a stripe covers its samples, and those that nearly touch are joined" {
  expect frame(11, 1.0).stripes([Span { from: 2, to: 4 }]) == "M1500,-500H3500V500H1500Z"
  crowd = [Span { from: 50, to: 60 }, Span { from: 70, to: 80 }, Span { from: 900, to: 901 }]
  expect frame(100_001, 1.0).stripes(crowd) == "M5,-500H8V500H5ZM90,-500H90V500H90Z"
}

// Each stripe's left and right edges, read back from a path.
fn edges(path: Str) -> List<(Int, Int)> {
  path.split('M').list()[1..].map(stripe => {
    right = (stripe.cut('H').1 else "").cut('V').0
    (
      stripe.cut(',').0.to_int() else panic("no left edge"),
      right.to_int() else panic("no right edge"),
    )
  })
}

test "at any zoom, each marked sample in view is under a stripe" (
  steps: List<(u8, u8)>,
  from: u8,
  width: u8,
) {
  var spans = List<Span>(), end: Size = 0
  for (skipped, size) in steps {
    spans.push(Span { from: end + Int(skipped), to: end + Int(skipped) + Int(size) + 1 })
    end += Int(skipped) + Int(size) + 2
  }

  var viewport = Viewport(end + each(1, 100_000))
  viewport.focus_on(F64(from), F64(from) + F64(width).powi(2))
  stripes = edges(Frame { viewport, scale: 1.0 }.stripes(spans))
  for span in spans {
    for index in span.from..span.to {
      x = ((F64(index) - viewport.from) / viewport.width * 10_000.0).round().to_int_clamped()
      expect not (0 <= x <= 10_000) or stripes.any(((left, right)) => left <= x <= right)
    }
  }
}

expect [0.0, 0.72, 100.0, 101.0, 8500.0].map(value => round_scale(value).round_to(9))
  == [1e-5, 0.8, 100.0, 150.0, 10_000.0]

expect ticks(0.0, 59.99) == [0.0, 10.0, 20.0, 30.0, 40.0, 50.0]
expect ticks(11.0, 24.0) == [12.0, 14.0, 16.0, 18.0, 20.0, 22.0, 24.0]
