import ./packets { Time }

const limits = Limits { low: -100, high: 100 }

// At ten samples a second, a tick is one sample.
pub fn packet(channel: Channel, tick: Int, counts: List<i32>) -> Packet {
  Packet { channel, time: tick * 100_000, counts }
}

pub fn timeline_of(packets: [Packet]) -> Timeline { Timeline(packets, 10, limits) }

pub fn counts(timeline: Timeline, channel: Channel) -> List<i32?> {
  List.filled_by(timeline.size, index => timeline.measured(channel, index))
}

test "late and repeated packets fall into place" {
  timeline = timeline_of([
    packet(:x, 52, [3, 4]), packet(:y, 50, [5, 6, 7, 8]), packet(:x, 50, [1, 2]),
    packet(:x, 52, [3, 4]), packet(:z, 50, [9, 9, 9]), packet(:z, 52, [9, 0]),
  ])
  expect counts(timeline, :x) == [1, 2, 3, 4]
  expect counts(timeline, :y) == [5, 6, 7, 8]
  expect counts(timeline, :z) == [9, 9, 9, 0]
}

test "a lost packet, a late start and an early end leave holes, and shift nothing" {
  timeline =
    timeline_of([packet(:x, 0, [1]), packet(:x, 3, [4]), packet(:y, 2, [7, 8]), packet(:z, 0, [9])])
  expect counts(timeline, :x) == [1, none, none, 4]
  expect counts(timeline, :y) == [none, none, 7, 8]
  expect counts(timeline, :z) == [9, none, none, none]
}

test "copies that disagree aren't trusted, but one at the limit still counts as a hit" {
  timeline = timeline_of([
    packet(:x, 0, [1, 2, 3]),
    packet(:x, 0, [1, 5, 100]),
    packet(:y, 0, [-99, 98]),
    packet(:z, 0, [0]),
  ])
  expect counts(timeline, :x) == [1, none, none]
  expect not timeline.is_clipped_at(:x, 1) and timeline.is_clipped_at(:x, 2)
  expect timeline.is_clipped_at(:y, 0) and not timeline.is_clipped_at(:y, 1)
}

test "a time between samples goes to the nearest" {
  grid = Grid { start: 1_000_000, rate: 31.25 }
  expect grid.index_of(1_047_000) == 1 and grid.index_of(1_049_000) == 2
}

test "a silent channel is refused, and so is a clock that's far out" {
  (x, y) = (packet(:x, 0, [1]), packet(:y, 0, [1]))
  expect timeline_of([]) fails TimelineError.silent(:x)
  expect timeline_of([x, y]) fails TimelineError.silent(:z)
  expect timeline_of([y, packet(:z, 0, [1])]) fails TimelineError.silent(:x)
  expect timeline_of([x, y, packet(:z, max_samples - 1, [1])]).size == max_samples
  expect timeline_of([x, y, packet(:z, max_samples, [1])]) fails TimelineError.too_long
}

test "duplicates don't count toward the longest record" {
  longest = Channel.all.map(channel => packet(channel, 0, List.filled(120_000, i32(1))))
  expect timeline_of(longest + longest).size == 120_000
}

test "sending everything again, backward, changes nothing" (sent: List<(Channel, u8, List<i32>)>) {
  once = [packet(:x, 9, [1]), packet(:y, 9, [1]), packet(:z, 9, [1])]
    + sent.map(((channel, tick, values)) => packet(channel, tick % 16, values))
  expect timeline_of(once.reversed() + once) == timeline_of(once)
}
