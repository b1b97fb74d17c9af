import ../record/marks { Span }
import ../record/reader { read_record }
import ../record/station { Azimuth }
import ./cleanup { RestSeconds }

// X loses its fourth sample, and Y hits the limit on its fifth.
const text = """
  rate: 10
  gain: 980.665 1961.33 -980.665
  limit: 100
  azimuth: 90
  X 0 9 11 30
  X 0.4 50
  Y 0 -4 -4 16 36 100
  Z 0 7 7 7 7 7
  """

fn ground_with(
  azimuth: Azimuth = 90,
  rest_seconds: RestSeconds = 0.2,
  fill: Fill = :rest,
  trim: Span? = none,
  strikes: List<Strike> = [],
) -> Ground {
  record = read_record(text)
  Ground(record.timeline, Cleanup {
    ..Cleanup(record.station),
    azimuth,
    rest_seconds,
    fill,
    trim,
    strikes,
  })
}

fn rounded(values: [F64]) -> List<F64> { values.map(value => value.round_to(6)) }

test "each step gives what was worked out by hand" {
  ground = ground_with()
  expect ground.counts.lanes[0] == [9.0, 11.0, 30.0, 10.0, 50.0]
  expect rounded(ground.calibrated.lanes[1]) == [-2.0, -2.0, 8.0, 18.0, 50.0]
  expect rounded(ground.offsets) == [10.0, -2.0, -7.0]
  expect rounded(ground.leveled.lanes[1]) == [0.0, 0.0, 10.0, 20.0, 52.0]
  expect rounded(ground.rotated.lanes[0]) == [0.0, 0.0, -10.0, -20.0, -52.0]
  expect rounded(ground.rotated.lanes[1]) == [-1.0, 1.0, 20.0, 0.0, 40.0]
  expect ground_with(fill: :line).counts.lanes[0][3] == 40.0
}

test "marks follow a channel into the directions that it feeds, and no others" {
  (gap, clip) = (Span { from: 3, to: 4 }, Span { from: 4, to: 5 })
  square = ground_with(azimuth: 90)
  expect square.marks_along(:north) == Marks { filled: [], clipped: [clip] }
  expect square.marks_along(:east) == Marks { filled: [gap], clipped: [] }
  askew = ground_with(azimuth: 89.9)
  expect askew.marks_along(each(Direction.north, :east)) == Marks { filled: [gap], clipped: [clip] }
  expect askew.marks_along(:up) == Marks { filled: [], clipped: [] }
}

test "a dead channel is noticed, and so is shaking in the resting stretch" {
  expect Channel.all.filter(channel => ground_with().faults_on(channel).has(:dead)) == [:z]
  expect not ground_with().is_rest_disturbed
  expect ground_with(rest_seconds: 600.0).is_rest_disturbed
}

pub fn ground_of(packets: Str) -> Ground {
  record = read_record("rate: 20\ngain: 980.665\nlimit: 999\nazimuth: 0\n{packets}")
  Ground(record.timeline, Cleanup { ..Cleanup(record.station), rest_seconds: 0.1 })
}

test "a channel is mostly filled once over half of it is" {
  expect not ground_of("X 0 1 2 3 4\nY 0 1 2 3 4\nZ 0.05 1 2").is_mostly_filled()
  expect ground_of("X 0 1 2 3 4\nY 0 1 2 3 4\nZ 0.05 1").is_mostly_filled()
}

// The rest is two samples. X loses the second of them, and then the shaking comes.
test "a gap in the rest doesn't let shaking into the offset" {
  ground = ground_of("X 0 10\nX 0.1 500\nY 0 0 0 1\nZ 0 0 0 1")
  expect rounded(ground.offsets) == [10.0, 0.0, 0.0]
}

fn strike(channel: Channel?, from: Size, to: Size) -> Strike {
  Strike { span: Span { from, to }, channel }
}

test "a count that's struck out is filled and marked, and has no say in the offset" {
  ground = ground_with(strikes: [strike(:x, 0, 1), strike(:x, 2, 3)])
  expect ground.counts.lanes[0] == [11.0, 11.0, 11.0, 11.0, 50.0]
  expect ground.marks_along(:east).filled == [Span { from: 0, to: 1 }, Span { from: 2, to: 4 }]
  expect ground.marks_along(:north).filled == []
    and ground.counts.lanes[1] == ground_with().counts.lanes[1]
  expect ground_with(fill: :line, strikes: [strike(:x, 2, 3)]).counts.lanes[0]
    == [9.0, 11.0, 24.0, 37.0, 50.0]
}

test "a strike on all three marks each, and leaves a hit marked too" {
  ground = ground_with(strikes: [strike(none, 4, 5)])
  last = Span { from: 4, to: 5 }
  expect ground.marks_on(:y) == Marks { filled: [last], clipped: [last] }
  expect ground.marks_on(:z).filled == [last]
    and ground.marks_on(:x).filled == [Span { from: 3, to: 5 }]
}

test "a trim's rest begins with it, and a line can't be drawn to what's trimmed off" {
  ground = ground_with(fill: :line, trim: Span { from: 1, to: 4 })
  expect ground.counts.lanes[0] == [11.0, 30.0, 20.5]
    and rounded(ground.offsets) == [20.5, 3.0, -7.0]
}

test "a gap that's trimmed off isn't marked, but a hit is" {
  ground = ground_with(azimuth: 30, trim: Span { from: 0, to: 3 })
  expect ground.marks_along(:north) == Marks { filled: [], clipped: [Span { from: 4, to: 5 }] }
}

test "a channel can miss the rest of a trim" {
  expect ground_with(rest_seconds: 0.1, trim: Span { from: 3, to: 5 }).channels_without_rest()
    == [:x]
  expect ground_with(rest_seconds: 0.2, trim: Span { from: 3, to: 5 }).channels_without_rest() == []
}
