// Processes a record with the chosen filter and with each one near it, and compares their peaks.
import ../record/flatness { flat_tops, is_flat_top, is_stuck, never_changes }
import ../record/marks { Span, covers }
import ../record/packets { Packet }
import ../record/spikes { is_spike, spikes }
import ../record/station { Azimuth, Channel, Limits, Rate }
import ../record/strikes { Measured, Strike, measured_at }
import ../record/timeline { Timeline }
import ../record/wraps { wraps_at }
import ./cleanup { Cleanup }
import ./cut_short { is_in_last_5_s, still_within }
import ./filter { Choice, Filter, Order, nearby }
import ./ground { Ground, measured_counts }
import ./horizontal { HorizontalPeak, first_furthest, furthest, horizontal_marks }
import ./motion { Motion, Quantity }
import ./peak { Peak }
import ./rotation { Direction, feeds }
import ./traces { largest }
import ./verdict { Trial, is_moved }

part proofs/analysis
part proofs/horizontal

// At each sample, `lowest` and `highest` are the extremes that any nearby filter gives.
pub type Analysis {
  pub readonly filter: Filter,
  pub readonly motion: Motion,
  pub readonly lowest: Motion,
  pub readonly highest: Motion,
  peaks: [[Peak; 3]; 3],
  horizontal_peaks: [HorizontalPeak; 3],
}

// What one filter gives for each quantity, in each direction and horizontally.
type Run { filter: Filter, peaks: List<List<F64>>, horizontal_peaks: List<F64> }
  claim @peaks.size == 3 and every row in @peaks { row.size == 3 }
  claim @horizontal_peaks.size == 3

fn Run.new(filter: Filter, motion: Motion) -> Run {
  claim result.filter == filter
  claim every quantity: Quantity {
    every direction: Direction {
      identical(
        result.peak(quantity, direction),
        largest(motion.of(quantity).lanes[Int(direction)]),
      )
    }
  }

  claim every quantity: Quantity {
    identical(result.horizontal_peaks[Int(quantity)], furthest(motion.of(quantity)))
  }

  Run {
    filter,
    peaks: Quantity.all.map(quantity => motion.of(quantity).lanes.map(largest)),
    horizontal_peaks: Quantity.all.map(quantity => furthest(motion.of(quantity))),
  }
}

fn Run.peak(self, quantity: Quantity, direction: Direction) -> F64 {
  @peaks[Int(quantity)][Int(direction)]
}

// What a peak comes to if the record is processed with this filter.
pub spec fn peak_with(
  filter: Filter,
  ground: Ground,
  quantity: Quantity,
  direction: Direction,
) -> F64 {
  largest(Motion(ground.rotated, ground.hertz, filter).of(quantity).lanes[Int(direction)])
}

spec fn horizontal_peak_with(filter: Filter, ground: Ground, quantity: Quantity) -> F64 {
  furthest(Motion(ground.rotated, ground.hertz, filter).of(quantity))
}

pub fn Analysis.new(ground: Ground, corner: Choice, order: Order) -> Analysis {
  claim result.motion.size() == ground.rotated.size
  claim result.filter == Filter { step: corner, order }
  claim identical(result.motion, Motion(ground.rotated, ground.hertz, result.filter))

  // Each peak is that of its own trace, and has its own direction's marks.
  claim every quantity: Quantity {
    every direction: Direction {
      peak = result.peak(quantity, direction)
      marks = ground.marks_along(direction)
      peak.quantity == quantity
        and peak.direction == direction
        and identical(peak.judged.value, largest(result.motion.of(quantity).lanes[Int(direction)]))
        and (peak.judged.verdict == :clipped) == not marks.clipped.is_empty()
        and (peak.judged.verdict != :steady or marks.filled.is_empty())
        and (peak.judged.verdict == :gapped or peak.judged.hides_gaps())
          == not marks.filled.is_empty()
    }
  }

  // Unless it's clipped, it's suspect just when its direction is.
  claim every quantity: Quantity {
    every direction: Direction {
      verdict = result.peak(quantity, direction).judged.verdict
      verdict == :clipped or (verdict == :suspect) == ground.is_suspect(direction)
    }
  }

  // It's compared with what that same peak comes to with each of the 14 nearby filters.
  claim every quantity: Quantity {
    every direction: Direction {
      trials = result.peak(quantity, direction).judged.trials
      trials.size == 14 and every i, trial in trials {
        trial.filter == nearby(corner)[i]
          and identical(trial.value, peak_with(trial.filter, ground, quantity, direction))
      }
    }
  }

  // A horizontal peak is that of its own quantity, and its sample is picked before any rotation.
  claim every quantity: Quantity {
    peak = result.horizontal_peak(quantity)
    sensed = Motion(ground.leveled, ground.hertz, result.filter)
    peak.quantity == quantity
      and identical(peak.judged.value, furthest(result.motion.of(quantity)))
      and peak.index == ground.kept.from + first_furthest(sensed.of(quantity))
  }

  // It has the marks and faults of both north and east.
  claim every quantity: Quantity {
    judged = result.horizontal_peak(quantity).judged
    (north, east) = (ground.marks_along(:north), ground.marks_along(:east))
    has_gaps = not (north.filled.is_empty() and east.filled.is_empty())
    (judged.verdict == :clipped) == not (north.clipped.is_empty() and east.clipped.is_empty())
      and (judged.verdict == :clipped
        or (judged.verdict == :suspect) == (ground.is_suspect(:north) or ground.is_suspect(:east)))
      and not (judged.verdict == :steady and has_gaps)
      and (judged.verdict == :gapped or judged.hides_gaps()) == has_gaps
  }

  // It's compared with the horizontal peak that each of the 14 nearby filters gives.
  claim every quantity: Quantity {
    trials = result.horizontal_peak(quantity).judged.trials
    trials.size == 14 and every i, trial in trials {
      trial.filter == nearby(corner)[i]
        and identical(trial.value, horizontal_peak_with(trial.filter, ground, quantity))
    }
  }

  chosen = Filter { step: corner, order }
  motion = Motion(ground.rotated, ground.hertz, chosen)
  var lowest = copy motion, highest = copy motion, runs = List<Run>()
  for done, filter in nearby(corner) {
    invariant runs.size == done and every i, run in runs { run.filter == nearby(corner)[i] }
    invariant every run in runs {
      every quantity: Quantity {
        every direction: Direction {
          identical(
            run.peak(quantity, direction),
            peak_with(run.filter, ground, quantity, direction),
          )
        }
      }
    }

    invariant every run in runs {
      every quantity: Quantity {
        identical(
          run.horizontal_peaks[Int(quantity)],
          horizontal_peak_with(run.filter, ground, quantity),
        )
      }
    }

    other = Motion(ground.rotated, ground.hertz, filter)
    lowest.merge(other, (a, b) => min(a, b))
    highest.merge(other, (a, b) => max(a, b))
    runs.push(Run(filter, other))
  }

  peaks = [
    peaks_of(:acceleration, motion, runs, ground),
    peaks_of(:velocity, motion, runs, ground),
    peaks_of(:displacement, motion, runs, ground),
  ]
  unrotated = Motion(ground.leveled, ground.hertz, chosen)
  horizontal_peaks = [
    horizontal_peak_of(:acceleration, motion, unrotated, runs, ground),
    horizontal_peak_of(:velocity, motion, unrotated, runs, ground),
    horizontal_peak_of(:displacement, motion, unrotated, runs, ground),
  ]
  Analysis { filter: chosen, motion, lowest, highest, peaks, horizontal_peaks }
}

fn peaks_of(quantity: Quantity, motion: Motion, runs: [Run], ground: Ground) -> [Peak; 3] {
  claim every direction: Direction {
    trials = result[Int(direction)].judged.trials
    trials.size == runs.size and every i, trial in trials {
      trial.filter == runs[i].filter and identical(trial.value, runs[i].peak(quantity, direction))
    }
  }

  claim every direction: Direction {
    verdict = result[Int(direction)].judged.verdict
    verdict == :clipped or (verdict == :suspect) == ground.is_suspect(direction)
  }

  [
    peak_of(quantity, :north, motion, runs, ground),
    peak_of(quantity, :east, motion, runs, ground),
    peak_of(quantity, :up, motion, runs, ground),
  ]
}

fn peak_of(
  quantity: Quantity,
  direction: Direction,
  motion: Motion,
  runs: [Run],
  ground: Ground,
) -> Peak {
  lane = Int(direction)
  trials = runs.map(run => Trial { filter: run.filter, value: run.peak(quantity, direction) })
  Peak(
    quantity,
    direction,
    motion.of(quantity).lanes[lane],
    ground.kept.from,
    trials,
    ground.marks_along(direction),
    ground.is_suspect(direction),
  )
}

fn horizontal_peak_of(
  quantity: Quantity,
  motion: Motion,
  unrotated: Motion,
  runs: [Run],
  ground: Ground,
) -> HorizontalPeak {
  claim result.judged.trials.size == runs.size and every i, trial in result.judged.trials {
    trial.filter == runs[i].filter
      and identical(trial.value, runs[i].horizontal_peaks[Int(quantity)])
  }

  HorizontalPeak(
    quantity,
    motion.of(quantity),
    unrotated.of(quantity),
    ground.kept.from,
    ground.cleanup.azimuth,
    runs.map(run => Trial { filter: run.filter, value: run.horizontal_peaks[Int(quantity)] }),
    horizontal_marks(ground),
    ground.is_suspect(:north) or ground.is_suspect(:east),
  )
}

pub fn Analysis.peak(self, quantity: Quantity, direction: Direction) -> read Peak {
  @peaks[Int(quantity)][Int(direction)]
}

pub fn Analysis.horizontal_peak(self, quantity: Quantity) -> read HorizontalPeak {
  @horizontal_peaks[Int(quantity)]
}

// The nine along north, east and up.
pub fn Analysis.all_peaks(self) -> List<Peak> { @peaks.flat_map(row => row[..]) }
