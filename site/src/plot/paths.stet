// Turns samples into SVG paths. A lane is 10,000 units wide, and runs from -500 at the top to 500.
import ../record/marks { Span }
import ./viewport { Viewport }

const columns = 1000

// `scale` is the value at the top of the lane.
pub data Frame { viewport: Viewport, scale: F64 }

pub fn Frame.x(self, index: F64) -> Int {
  (@viewport.share_of(index) * 10_000.0).round().to_int_clamped(-20_000, 30_000)
}

pub fn Frame.y(self, value: F64) -> Int {
  (-value / @scale * 500.0).round().to_int_clamped(-500_000, 500_000)
}

fn Frame.point(self, index: Int, value: F64) -> Text { "{@x(F64(index))},{@y(value)}" }

// Splits what's in view into about a thousand runs of samples.
fn Frame.buckets(self, size: Size) -> List<Span> {
  (from, to) = @viewport.visible(size)
  step = max((to - from).ceil_div(columns), 1)
  var buckets = List<Span>()
  for start in from..to by step {
    buckets.push(Span { from: start, to: min(start + step, to) })
  }

  buckets
}

// The line goes through the lowest and the highest sample of each bucket, so no spike is lost.
pub fn Frame.line(self, samples: [F64]) -> Text {
  var points = List<Text>()
  for bucket in @buckets(samples.size) {
    (low, high) = extremes(samples, bucket)
    (first, second) = (min(low, high), max(low, high))
    points.push(@point(first, samples[first]))
    if second != first { points.push(@point(second, samples[second])) }
  }

  if points.is_empty() { "" } else { "M{points.join(" ")}" }
}

// The area between two series.
pub fn Frame.band(self, lowest: [F64], highest: [F64]) -> Text {
  var top = List<Text>(), bottom = List<Text>()
  for bucket in @buckets(lowest.size) {
    middle = (bucket.from + bucket.to - 1) / 2
    top.push(@point(middle, highest[extremes(highest, bucket).1]))
    bottom.push(@point(middle, lowest[extremes(lowest, bucket).0]))
  }

  if top.is_empty() { "" } else { "M{top.join(" ")} {bottom.reversed().join(" ")}Z" }
}

// The positions of a bucket's lowest and highest samples.
fn extremes(samples: [F64], bucket: Span) -> (Size, Size) {
  var low = bucket.from, high = bucket.from
  for i in bucket.from..bucket.to {
    if samples[i] < samples[low] { low = i }
    if samples[i] > samples[high] { high = i }
  }

  (low, high)
}

// A stripe down the lane for each span that's in view. It reaches half a sample past each end.
pub fn Frame.stripes(self, spans: [Span]) -> Text {
  var edges = List<(Int, Int)>()
  for span in spans {
    (left, right) = (@x(F64(span.from) - 0.5), @x(F64(span.to) - 0.5))
    if right < 0 or left > 10_000 { continue }

    // Stripes that are less than a pixel apart are joined, since there may be thousands.
    if edges.last() is some((_, previous)) and left - previous < 5 {
      edges[edges.size - 1].1 = right
    } else {
      edges.push((left, right))
    }
  }

  edges.map(((left, right)) => "M{left},-500H{right}V500H{left}Z").join("")
}

// The smallest round number that's at least `value`, for the top of an axis.
pub fn round_scale(value: F64) -> F64 {
  round_up(max(value, 1e-5), [1.0, 1.5, 2.0, 2.5, 3.0, 4.0, 5.0, 6.0, 8.0])
}

// Up to eight round times between two others.
pub fn ticks(from: F64, to: F64) -> List<F64> {
  step = round_up((to - from) / 7.0, [1.0, 2.0, 5.0])
  first = (from / step).ceil()
  List.filled_by(8, i => (first + F64(i)) * step).filter(tick => tick <= to)
}

fn round_up(value: F64, leading_digits: [F64]) -> F64 {
  decade = 10.0.pow(value.log10().floor())
  (leading_digits.first_where(digits => digits * decade >= value) else 10.0) * decade
}
