// A station's three channels, side by side on one grid.
import ./packets { Grid, Packet, Reading, Time, is_reported, lay_out, only_the_set_matters }
import ./station { Channel, Limits, Rate }

// That's ten minutes at 200 samples a second. It stops one bad clock from asking for years of fill.
pub const max_samples = 120_000

pub type TimelineError = silent(Channel) | too_long

pub type Timeline {
  pub readonly grid: Grid,
  pub readonly size: Size,
  pub readonly limits: Limits,
  x: List<Reading?>,
  y: List<Reading?>,
  z: List<Reading?>,
}
  // The channels stay aligned sample for sample.
  claim @x.size == @size and @y.size == @size and @z.size == @size
  claim 1 <= @size <= max_samples

spec fn is_heard(packets: [Packet], channel: Channel) -> Bool {
  any packet in packets { packet.channel == channel and not packet.counts.is_empty() }
}

// Whether every packet ends within `max_samples` of when any other starts.
spec fn fits(packets: [Packet], rate: Rate) -> Bool {
  every first in packets {
    every last in packets {
      Grid { start: first.time, rate }.index_of(last.time) + last.counts.size <= max_samples
    }
  }
}

// The timeline runs from the first count on any channel to the last count on any channel.
pub fn Timeline.new(packets: [Packet], rate: Rate, limits: Limits) -> Timeline {
  // A record is refused only if it's too long or lacks a channel, and the reason given is true.
  claim never panics
  claim succeeds
    == (fits(packets, rate)
      and is_heard(packets, :x)
      and is_heard(packets, :y)
      and is_heard(packets, :z))
  claim if fails :too_long { not fits(packets, rate) }
  claim if fails :silent(channel) { not is_heard(packets, channel) }

  // Nothing is added before the first packet or after the last.
  claim if succeeds {
    (any packet in packets { packet.time == result.grid.start }) and any packet in packets {
      result.grid.index_of(packet.time) + packet.counts.size == result.size
    }
  }

  // Every count is kept, on its own channel and at its own time.
  claim if succeeds {
    every packet in packets {
      every offset, count in packet.counts {
        result.readings(packet.channel).get(result.grid.index_of(packet.time) + offset)
            is some(some(reading))
          and reading.low <= count <= reading.high
      }
    }
  }

  // Each reading comes from a packet for that channel and that time.
  claim if succeeds {
    every channel: Channel {
      every index in 0..result.size {
        if result.readings(channel)[index] is some(reading) {
          is_reported(packets, result.grid, channel, index, reading.low)
            and is_reported(packets, result.grid, channel, index, reading.high)
        }
      }
    }
  }

  claim if succeeds { result.limits == limits and result.grid.rate == rate }

  start = earliest(packets) else fail TimelineError.silent(:x)
  grid = Grid { start, rate }
  size = samples_needed(packets, grid)
  if size > max_samples { fail TimelineError.too_long }
  x = lay_out_heard(packets, grid, :x, size)
  y = lay_out_heard(packets, grid, :y, size)
  z = lay_out_heard(packets, grid, :z, size)
  prove every packet in packets {
    every offset, count in packet.counts {
      index = grid.index_of(packet.time) + offset
      0 <= index < size and is_reported(packets, grid, packet.channel, index, count)
    }
  }

  Timeline { grid, size, limits, x, y, z }
}

// Lays out a channel, unless it has no counts at all.
fn lay_out_heard(packets: [Packet], grid: Grid, channel: Channel, size: Size) -> List<Reading?> {
  proved require every packet in packets {
    0 <= grid.index_of(packet.time) and grid.index_of(packet.time) + packet.counts.size <= size
  }

  claim succeeds == is_heard(packets, channel)

  readings = lay_out(packets, grid, channel, size)
  prove every packet in packets {
    packet.counts.is_empty()
      or is_reported(packets, grid, packet.channel, grid.index_of(packet.time), packet.counts[0])
  }

  if readings.all(reading => reading is none) { fail TimelineError.silent(channel) }
  readings
}

fn earliest(packets: [Packet]) -> Time? {
  claim if result is some(time) {
    (every packet in packets { time <= packet.time })
      and any packet in packets { time == packet.time }
  }

  packets.map(packet => packet.time).min()
}

fn samples_needed(packets: [Packet], grid: Grid) -> Int {
  claim every packet in packets { grid.index_of(packet.time) + packet.counts.size <= result }
  claim packets.is_empty()
    or any packet in packets { grid.index_of(packet.time) + packet.counts.size == result }

  packets.map(packet => grid.index_of(packet.time) + packet.counts.size).max() else 0
}

pub fn Timeline.readings(self, channel: Channel) -> [Reading?] {
  claim result.size == @size

  match channel {
    :x => @x
    :y => @y
    :z => @z
  }
}

// Returns the count at a sample, unless none came or its copies disagree. Those have to be filled.
pub fn Timeline.measured(self, channel: Channel, index: Size) -> i32? {
  require index < @size
  claim every count: i32 {
    (result == count) == (@readings(channel)[index] == Reading { low: count, high: count })
  }

  reading = try @readings(channel)[index]
  if reading.low == reading.high { reading.low } else { none }
}

// One copy at the limit is enough, even if another disagrees with it.
pub fn Timeline.is_clipped_at(self, channel: Channel, index: Size) -> Bool {
  require index < @size

  reading = @readings(channel)[index] else return false
  @limits.is_hit_by(reading.low) or @limits.is_hit_by(reading.high)
}

// The clock and the limits may differ, since neither changes which sample is which.
pub fn Timeline.has_same_samples(self, other: Timeline) -> Bool {
  @grid.rate == other.grid.rate and @x == other.x and @y == other.y and @z == other.z
}

pub fn Timeline.seconds(self, samples: Int) -> F64 { F64(samples) / station.hertz(@grid.rate) }

// Duplicates count once, and order doesn't matter. The same packets give the same timeline, or are
// refused both times. So no duplicate can spoil a good record, or get a bad one accepted.
pub proof fn duplicates_count_once(sent: [Packet], resent: [Packet], rate: Rate, limits: Limits) {
  require every packet in sent { resent.has(packet) }
  require every packet in resent { sent.has(packet) }
  claim (Timeline(sent, rate, limits) succeeds) == (Timeline(resent, rate, limits) succeeds)
  claim if Timeline(sent, rate, limits) returns first { Timeline(resent, rate, limits) == first }

  if Timeline(sent, rate, limits) returns first and Timeline(resent, rate, limits) returns second {
    prove first.grid.start <= second.grid.start

    // Neither can start first, since each has the other's earliest packet.
    prove second.grid.start <= first.grid.start
    prove first.grid == second.grid
    prove samples_needed(sent, first.grid) <= samples_needed(resent, first.grid)
    prove samples_needed(resent, first.grid) <= samples_needed(sent, first.grid)
    only_the_set_matters(sent, resent, first.grid, :x, first.size)
    only_the_set_matters(sent, resent, first.grid, :y, first.size)
    only_the_set_matters(sent, resent, first.grid, :z, first.size)
  }
}
