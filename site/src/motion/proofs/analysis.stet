// What each verdict means, in terms of the record and the settings.
part of analysis

// Whether a filter of either order, within three steps of the corner, moves a peak by over `share`
// of what the chosen filter gives. A value that isn't a number counts as moved.
spec fn is_moved_by_over(
  share: F64,
  chosen: Filter,
  ground: Ground,
  quantity: Quantity,
  direction: Direction,
) -> Bool {
  value = peak_with(chosen, ground, quantity, direction)
  any filter: Filter {
    chosen.step - 3 <= filter.step <= chosen.step + 3
      and not ((peak_with(filter, ground, quantity, direction) - value).abs() <= share * value)
  }
}

// Each verdict is given just when it's due, so a page that called nothing steady wouldn't pass.
pub proof fn the_verdict_follows_the_nearby_filters(
  ground: Ground,
  corner: Choice,
  order: Order,
  quantity: Quantity,
  direction: Direction,
) {
  claim if Analysis(ground, corner, order) returns analysis {
    chosen = Filter { step: corner, order }
    marks = ground.marks_along(direction)
    analysis.peak(quantity, direction).verdict
      == if not marks.clipped.is_empty() {
        :clipped
      } else if is_moved_by_over(0.3, chosen, ground, quantity, direction) {
        :sensitive
      } else if is_moved_by_over(0.1, chosen, ground, quantity, direction) {
        :shifting
      } else if not marks.filled.is_empty() {
        :gapped
      } else {
        :steady
      }
  }

  if Analysis(ground, corner, order) returns analysis {
    peak = analysis.peak(quantity, direction)
    chosen = Filter { step: corner, order }
    prove identical(peak.value, peak_with(chosen, ground, quantity, direction))
    trials_are_the_nearby_filters(0.3, peak.trials, corner, order, ground, quantity, direction)
    trials_are_the_nearby_filters(0.1, peak.trials, corner, order, ground, quantity, direction)
  }
}

proof fn trials_are_the_nearby_filters(
  share: F64,
  trials: [Trial],
  corner: Choice,
  order: Order,
  ground: Ground,
  quantity: Quantity,
  direction: Direction,
) {
  require trials.size == 14 and every i, trial in trials {
    trial.filter == nearby(corner)[i]
      and identical(trial.value, peak_with(trial.filter, ground, quantity, direction))
  }

  spec chosen = Filter { step: corner, order }
  claim is_moved(peak_with(chosen, ground, quantity, direction), trials, share)
    == is_moved_by_over(share, chosen, ground, quantity, direction)

  prove every trial in trials { nearby(corner).has(trial.filter) }
  prove every filter: Filter {
    if corner - 3 <= filter.step <= corner + 3 {
      nearby(corner).has(filter) and any trial in trials { trial.filter == filter }
    }
  }
}

// From the packets to the verdict. If any count in any packet is at the sensor's limit, each peak
// that its channel feeds is called clipped, whatever the settings are.
pub proof fn a_clipped_channel_is_never_reliable(
  packets: [Packet],
  rate: Rate,
  limits: Limits,
  cleanup: Cleanup,
  corner: Choice,
  order: Order,
  hit: Size,
  offset: Size,
  quantity: Quantity,
  direction: Direction,
) {
  require hit < packets.size and offset < packets[hit].counts.size
  require not (limits.low < packets[hit].counts[offset] < limits.high)
  require feeds(packets[hit].channel, direction, cleanup.azimuth)
  claim if Timeline(packets, rate, limits) returns timeline
      and Ground(timeline, cleanup) returns ground
      and Analysis(ground, corner, order) returns analysis {
    analysis.peak(quantity, direction).verdict == :clipped
  }

  if Timeline(packets, rate, limits) returns timeline and Ground(timeline, cleanup) returns ground {
    index = timeline.grid.index_of(packets[hit].time) + offset
    prove covers(ground.marks_along(direction).clipped, index)
  }
}
