// Stretches whose counts the person has thrown out, and the counts that are left.
import ./marks { Span }
import ./station { Channel }
import ./timeline { Timeline }

// With no `channel`, it's on all three.
pub data Strike { span: Span, channel: Channel? }

pub fn Strike.is_on(self, channel: Channel) -> Bool { @channel is none or @channel == channel }

pub spec fn is_struck(strikes: [Strike], channel: Channel, index: Int) -> Bool {
  any strike in strikes {
    (strike.channel is none or strike.channel == channel)
      and strike.span.from <= index < strike.span.to
  }
}

// Strikes are kept in order of time, and once each, so nothing shows how they were entered.
pub fn with_strike(strikes: [Strike], added: Strike) -> List<Strike> {
  claim every strike: Strike {
    result.has(strike) == (strike == added or strikes.has(strike))
  }

  (strikes.filter(strike => strike != added) + [added]).sorted_by(
    strike => (strike.span.from, strike.span.to, strike.channel?.label else "")
  )
}

// Whether each of a channel's `size` samples is struck out.
pub fn struck_samples(strikes: [Strike], channel: Channel, size: Size) -> List<Bool> {
  require every strike in strikes { strike.span.to <= size }
  claim result.size == size
  claim every index in 0..size { result[index] == is_struck(strikes, channel, index) }

  var struck = List.filled(size, false)
  for strike in strikes {
    if strike.is_on(channel) {
      for index in strike.span.from..strike.span.to { struck[index] = true }
    }
  }

  struck
}

// The count at a sample, unless none came, its copies disagree or it's struck out.
pub spec fn measured_at(
  timeline: Timeline,
  strikes: [Strike],
  channel: Channel,
  index: Int,
) -> i32? {
  if not (0 <= index < timeline.size) or is_struck(strikes, channel, index) {
    none
  } else {
    timeline.measured(channel, index)
  }
}

// A whole record's counts, with none wherever a sample has to be filled.
pub type Measured { pub readonly size: Size, lanes: [List<i32?>; 3] }
  claim every lane in @lanes { lane.size == @size }

pub fn Measured.new(timeline: Timeline, strikes: [Strike]) -> Measured {
  claim result.size == timeline.size
  claim every channel: Channel {
    every index in 0..timeline.size {
      result.on(channel)[index] == measured_at(timeline, strikes, channel, index)
    }
  }

  Measured {
    size: timeline.size,
    lanes: [
      unstruck(timeline, strikes, :x),
      unstruck(timeline, strikes, :y),
      unstruck(timeline, strikes, :z),
    ],
  }
}

fn unstruck(timeline: Timeline, strikes: [Strike], channel: Channel) -> List<i32?> {
  struck = struck_samples(strikes, channel, timeline.size)
  List.filled_by(timeline.size, index => {
    if struck[index] { none } else { timeline.measured(channel, index) }
  })
}

pub fn Measured.on(self, channel: Channel) -> [i32?] {
  claim result.size == @size

  @lanes[Int(channel)]
}
