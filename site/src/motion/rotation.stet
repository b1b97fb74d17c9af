// Turns the sensor's X, Y and Z into north, east and up.
import ../record/station { Azimuth, Channel }
import ./traces { Traces }

pub table Direction | label: Str {
  north             | "North"
  east              | "East"
  up                | "Up"
}

// Whether any of a channel ends up in a direction, and so whether its gaps and clipping do.
pub fn feeds(channel: Channel, direction: Direction, azimuth: Azimuth) -> Bool {
  match (channel, direction) {
    (:z, :up) => true
    (:z, _) | (_, :up) => false
    (:x, :north) | (:y, :east) => azimuth != 90 and azimuth != 270
    else => azimuth != 0 and azimuth != 180 and azimuth != 360
  }
}

pub fn sources(direction: Direction, azimuth: Azimuth) -> List<Channel> {
  claim every channel: Channel { result.has(channel) == feeds(channel, direction, azimuth) }

  Channel.all.filter(channel => feeds(channel, direction, azimuth))
}

// How much of a channel goes into a direction.
pub fn weight(channel: Channel, direction: Direction, azimuth: Azimuth) -> F64 {
  // The cosine of a right angle isn't quite zero in floating point, but no channel may leak
  // unmarked.
  claim feeds(channel, direction, azimuth) or result == 0.0

  if not feeds(channel, direction, azimuth) { return 0.0 }
  angle = azimuth.to_radians()
  match (channel, direction) {
    (:x, :north) | (:y, :east) => angle.cos()
    (:x, :east) => angle.sin()
    (:y, :north) => -angle.sin()
    else => 1.0
  }
}

// However the sensor is turned, a channel's trouble shows up in some direction.
pub proof fn every_channel_feeds_something(channel: Channel, azimuth: Azimuth) {
  claim feeds(channel, :north, azimuth)
    or feeds(channel, :east, azimuth)
    or feeds(channel, :up, azimuth)
}

pub fn rotate(sensor: Traces, azimuth: Azimuth) -> Traces {
  claim result.size == sensor.size

  Traces(along(:north, sensor, azimuth), along(:east, sensor, azimuth), along(:up, sensor, azimuth))
}

fn along(direction: Direction, sensor: Traces, azimuth: Azimuth) -> List<F64> {
  of_x = weight(:x, direction, azimuth)
  of_y = weight(:y, direction, azimuth)
  of_z = weight(:z, direction, azimuth)
  [x, y, z] = sensor.lanes
  List.filled_by(sensor.size, i => share(of_x, x[i]) + share(of_y, y[i]) + share(of_z, z[i]))
}

// Zero times a sample would keep its sign, or a NaN. With no weight, nothing at all gets through.
fn share(part: F64, sample: F64) -> F64 {
  if part == 0.0 { 0.0 } else { part * sample }
}

// A rotated sample depends only on that same sample of the channels that feed its direction.
pub proof fn only_its_sources_matter(
  one: Traces,
  other: Traces,
  azimuth: Azimuth,
  direction: Direction,
  place: Size,
) {
  require place < one.size and place < other.size
  require every channel: Channel {
    if feeds(channel, direction, azimuth) {
      identical(one.lanes[Int(channel)][place], other.lanes[Int(channel)][place])
    }
  }

  claim identical(
    rotate(one, azimuth).lanes[Int(direction)][place],
    rotate(other, azimuth).lanes[Int(direction)][place],
  )
}
