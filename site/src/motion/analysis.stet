// Processes a record with the chosen filter and with each one near it, and compares their peaks.
import ../record/marks { covers }
import ../record/packets { Packet }
import ../record/station { Limits, Rate }
import ../record/timeline { Timeline }
import ./filter { Choice, Filter, Order, nearby }
import ./ground { Cleanup, Ground }
import ./motion { Motion, Quantity }
import ./peak { Peak, Trial }
import ./rotation { Direction, feeds }
import ./traces { largest }

// At each sample, `lowest` and `highest` are the extremes that any nearby filter gives.
pub type Analysis {
  pub readonly filter: Filter,
  pub readonly motion: Motion,
  pub readonly lowest: Motion,
  pub readonly highest: Motion,
  peaks: [[Peak; 3]; 3],
}

// What one filter gives for each quantity, in each direction.
type Run { filter: Filter, peaks: List<List<F64>> }

pub fn Analysis.new(ground: Ground, corner: Choice, order: Order) -> Analysis {
  claim result.motion.size() == ground.rotated.size
  claim every quantity: Quantity {
    every direction: Direction {
      verdict = result.peak(quantity, direction).verdict
      marks = ground.marks_along(direction)
      (verdict == :clipped) == not marks.clipped.is_empty()
        and (verdict != :steady or marks.filled.is_empty())
    }
  }

  chosen = Filter { step: corner, order }
  motion = Motion(ground.rotated, ground.hertz, chosen)
  var lowest = copy motion, highest = copy motion, runs = List<Run>()
  for filter in nearby(corner) {
    other = Motion(ground.rotated, ground.hertz, filter)
    lowest.merge(other, (a, b) => min(a, b))
    highest.merge(other, (a, b) => max(a, b))
    runs.push(Run {
      filter,
      peaks: Quantity.all.map(quantity => other.of(quantity).lanes.map(largest)),
    })
  }

  peaks = [
    peaks_of(:acceleration, motion, runs, ground),
    peaks_of(:velocity, motion, runs, ground),
    peaks_of(:displacement, motion, runs, ground),
  ]
  Analysis { filter: chosen, motion, lowest, highest, peaks }
}

fn peaks_of(quantity: Quantity, motion: Motion, runs: [Run], ground: Ground) -> [Peak; 3] {
  [
    peak_of(quantity, :north, motion, runs, ground),
    peak_of(quantity, :east, motion, runs, ground),
    peak_of(quantity, :up, motion, runs, ground),
  ]
}

fn peak_of(
  quantity: Quantity,
  direction: Direction,
  motion: Motion,
  runs: [Run],
  ground: Ground,
) -> Peak {
  lane = Int(direction)
  trials = runs.map(run => Trial { filter: run.filter, value: run.peaks[Int(quantity)][lane] })
  Peak(quantity, direction, motion.of(quantity).lanes[lane], trials, ground.marks_along(direction))
}

pub fn Analysis.peak(self, quantity: Quantity, direction: Direction) -> read Peak {
  @peaks[Int(quantity)][Int(direction)]
}

pub fn Analysis.all_peaks(self) -> List<Peak> { @peaks.flat_map(row => row[..]) }

// From the packets to the verdict. If any count in any packet is at the sensor's limit, each peak
// that its channel feeds is called clipped, whatever the settings are.
pub proof fn a_clipped_channel_is_never_reliable(
  packets: [Packet],
  rate: Rate,
  limits: Limits,
  cleanup: Cleanup,
  corner: Choice,
  order: Order,
  hit: Size,
  offset: Size,
  quantity: Quantity,
  direction: Direction,
) {
  require hit < packets.size and offset < packets[hit].counts.size
  require not (limits.low < packets[hit].counts[offset] < limits.high)
  require feeds(packets[hit].channel, direction, cleanup.azimuth)
  claim if Timeline(packets, rate, limits) returns timeline
      and Ground(timeline, cleanup) returns ground
      and Analysis(ground, corner, order) returns analysis {
    analysis.peak(quantity, direction).verdict == :clipped
  }

  if Timeline(packets, rate, limits) returns timeline and Ground(timeline, cleanup) returns ground {
    index = timeline.grid.index_of(packets[hit].time) + offset
    prove covers(ground.marks_along(direction).clipped, index)
  }
}
