// What each verdict means, in terms of the record and the settings.
part of analysis

// Whether a filter of either order, within three steps of the corner, moves a peak by over `share`
// of what the chosen filter gives. A value that isn't a number counts as moved.
spec fn is_moved_by_over(
  share: F64,
  chosen: Filter,
  ground: Ground,
  quantity: Quantity,
  direction: Direction,
) -> Bool {
  value = peak_with(chosen, ground, quantity, direction)
  any filter: Filter {
    chosen.step - 3 <= filter.step <= chosen.step + 3
      and not ((peak_with(filter, ground, quantity, direction) - value).abs() <= share * value)
  }
}

// Each verdict is given just when it's due, so a page that called nothing steady wouldn't pass.
pub proof fn the_verdict_follows_the_nearby_filters(
  ground: Ground,
  corner: Choice,
  order: Order,
  quantity: Quantity,
  direction: Direction,
) {
  claim if Analysis(ground, corner, order) returns analysis {
    chosen = Filter { step: corner, order }
    marks = ground.marks_along(direction)
    analysis.peak(quantity, direction).judged.verdict
      == if not marks.clipped.is_empty() {
        :clipped
      } else if ground.is_suspect(direction) {
        :suspect
      } else if is_moved_by_over(0.3, chosen, ground, quantity, direction) {
        :sensitive
      } else if is_moved_by_over(0.1, chosen, ground, quantity, direction) {
        :shifting
      } else if not marks.filled.is_empty() {
        :gapped
      } else {
        :steady
      }
  }

  if Analysis(ground, corner, order) returns analysis {
    peak = analysis.peak(quantity, direction)
    trials_are_the_nearby_filters(
      0.3,
      peak.judged.trials,
      corner,
      order,
      ground,
      quantity,
      direction,
    )
    trials_are_the_nearby_filters(
      0.1,
      peak.judged.trials,
      corner,
      order,
      ground,
      quantity,
      direction,
    )
  }
}

proof fn trials_are_the_nearby_filters(
  share: F64,
  trials: [Trial],
  corner: Choice,
  order: Order,
  ground: Ground,
  quantity: Quantity,
  direction: Direction,
) {
  require trials.size == 14 and every i, trial in trials {
    trial.filter == nearby(corner)[i]
      and identical(trial.value, peak_with(trial.filter, ground, quantity, direction))
  }

  spec chosen = Filter { step: corner, order }
  claim is_moved(peak_with(chosen, ground, quantity, direction), trials, share)
    == is_moved_by_over(share, chosen, ground, quantity, direction)

  prove every trial in trials { nearby(corner).has(trial.filter) }
  prove every filter: Filter {
    if corner - 3 <= filter.step <= corner + 3 {
      nearby(corner).has(filter) and any trial in trials { trial.filter == filter }
    }
  }
}

// From the packets to the verdict. If any count in any packet is at the sensor's limit, or one
// short of it, each peak that its channel feeds is called clipped, whatever the settings are.
pub proof fn a_clipped_channel_is_never_reliable(
  packets: [Packet],
  rate: Rate,
  limits: Limits,
  cleanup: Cleanup,
  corner: Choice,
  order: Order,
  hit: Size,
  offset: Size,
  quantity: Quantity,
  direction: Direction,
) {
  require hit < packets.size and offset < packets[hit].counts.size
  require not (limits.low + 1 < packets[hit].counts[offset] < limits.high - 1)
  require feeds(packets[hit].channel, direction, cleanup.azimuth)
  claim if Timeline(packets, rate, limits) returns timeline
      and Ground(timeline, cleanup) returns ground
      and Analysis(ground, corner, order) returns analysis {
    analysis.peak(quantity, direction).judged.verdict == :clipped
  }

  if Timeline(packets, rate, limits) returns timeline and Ground(timeline, cleanup) returns ground {
    index = timeline.grid.index_of(packets[hit].time) + offset
    prove covers(ground.marks_along(direction).clipped, index)
  }
}

// Nor is the warning given without cause, which would teach people to ignore it.
pub proof fn only_a_hit_makes_a_peak_clipped(
  packets: [Packet],
  rate: Rate,
  limits: Limits,
  cleanup: Cleanup,
  corner: Choice,
  order: Order,
  quantity: Quantity,
  direction: Direction,
) {
  require every packet in packets {
    if feeds(packet.channel, direction, cleanup.azimuth) {
      every count in packet.counts { limits.low + 1 < count < limits.high - 1 }
    }
  }

  claim if Timeline(packets, rate, limits) returns timeline
      and Ground(timeline, cleanup) returns ground
      and Analysis(ground, corner, order) returns analysis {
    analysis.peak(quantity, direction).judged.verdict != :clipped
  }

  if Timeline(packets, rate, limits) returns timeline and Ground(timeline, cleanup) returns ground {
    prove every channel: Channel {
      every index in 0..timeline.size {
        if feeds(channel, direction, cleanup.azimuth) { not timeline.is_clipped_at(channel, index) }
      }
    }

    if ground.marks_along(direction).clipped.first() is some(span) {
      prove covers(ground.marks_along(direction).clipped, span.from)
    }

    prove ground.marks_along(direction).clipped.is_empty()
  }
}

// No trim or strike can take that warning from a peak, or give it to one.
pub proof fn edits_never_change_what_is_clipped(
  timeline: Timeline,
  cleanup: Cleanup,
  trim: Span?,
  strikes: List<Strike>,
  corner: Choice,
  order: Order,
  quantity: Quantity,
  direction: Direction,
) {
  claim if Ground(timeline, cleanup) returns one
      and Ground(timeline, Cleanup { ..cleanup, trim, strikes }) returns other
      and Analysis(one, corner, order) returns before
      and Analysis(other, corner, order) returns after {
    (before.peak(quantity, direction).judged.verdict == :clipped)
      == (after.peak(quantity, direction).judged.verdict == :clipped)
  }

  if Ground(timeline, cleanup) returns one
      and Ground(timeline, Cleanup { ..cleanup, trim, strikes }) returns other {
    // Each has the other's first hit.
    hits = one.marks_along(direction).clipped
    other_hits = other.marks_along(direction).clipped
    if hits.first() is some(hit) {
      prove covers(hits, hit.from) and covers(other_hits, hit.from)
    }

    if other_hits.first() is some(hit) {
      prove covers(other_hits, hit.from) and covers(hits, hit.from)
    }
  }
}

// Whatever limit was entered, a channel with a flat top feeds no peak that passes for reliable.
pub proof fn a_flat_top_is_never_reliable(
  timeline: Timeline,
  cleanup: Cleanup,
  corner: Choice,
  order: Order,
  channel: Channel,
  count: i32,
  quantity: Quantity,
  direction: Direction,
) {
  require is_flat_top(measured_counts(timeline, cleanup, channel), count)
  require feeds(channel, direction, cleanup.azimuth)
  claim if Ground(timeline, cleanup) returns ground
      and Analysis(ground, corner, order) returns analysis {
    analysis.peak(quantity, direction).judged.verdict is :clipped | :suspect
  }

  if Ground(timeline, cleanup) returns ground {
    prove flat_tops(measured_counts(timeline, cleanup, channel)).has(count)
    prove ground.is_suspect(direction)
  }
}

// Nor does a channel with a spike.
pub proof fn a_spike_is_never_reliable(
  timeline: Timeline,
  cleanup: Cleanup,
  corner: Choice,
  order: Order,
  channel: Channel,
  place: Size,
  quantity: Quantity,
  direction: Direction,
) {
  require is_spike(measured_counts(timeline, cleanup, channel), place)
  require feeds(channel, direction, cleanup.azimuth)
  claim if Ground(timeline, cleanup) returns ground
      and Analysis(ground, corner, order) returns analysis {
    analysis.peak(quantity, direction).judged.verdict is :clipped | :suspect
  }

  if Ground(timeline, cleanup) returns ground {
    // The spike is found, which makes each direction that it feeds suspect.
    prove spikes(measured_counts(timeline, cleanup, channel)).has(place)
    prove ground.is_suspect(direction)
  }
}

// Nor does a channel that's stuck anywhere, at any count.
pub proof fn a_stuck_channel_is_never_reliable(
  timeline: Timeline,
  cleanup: Cleanup,
  corner: Choice,
  order: Order,
  channel: Channel,
  run: Span,
  quantity: Quantity,
  direction: Direction,
) {
  require is_stuck(measured_counts(timeline, cleanup, channel), run.from, run.to)
  require feeds(channel, direction, cleanup.azimuth)
  claim if Ground(timeline, cleanup) returns ground
      and Analysis(ground, corner, order) returns analysis {
    analysis.peak(quantity, direction).judged.verdict is :clipped | :suspect
  }
}

// Nor does a channel that wraps, though none of its counts is at the limit.
pub proof fn a_wrapping_channel_is_never_reliable(
  timeline: Timeline,
  cleanup: Cleanup,
  corner: Choice,
  order: Order,
  channel: Channel,
  place: Size,
  quantity: Quantity,
  direction: Direction,
) {
  require wraps_at(measured_counts(timeline, cleanup, channel), timeline.limits, place)
  require feeds(channel, direction, cleanup.azimuth)
  claim if Ground(timeline, cleanup) returns ground
      and Analysis(ground, corner, order) returns analysis {
    analysis.peak(quantity, direction).judged.verdict is :clipped | :suspect
  }
}

// Nor does a channel that measured one count all along, or none that its copies agree on.
pub proof fn a_dead_channel_is_never_reliable(
  timeline: Timeline,
  cleanup: Cleanup,
  corner: Choice,
  order: Order,
  channel: Channel,
  stuck_at: i32,
  quantity: Quantity,
  direction: Direction,
) {
  require every count in measured_counts(timeline, cleanup, channel) {
    count is none or count == stuck_at
  }

  require feeds(channel, direction, cleanup.azimuth)
  claim if Ground(timeline, cleanup) returns ground
      and Analysis(ground, corner, order) returns analysis {
    analysis.peak(quantity, direction).judged.verdict is :clipped | :suspect
  }
}

// Whether a sample, with its offset removed, is over a tenth of every sample on every channel.
spec fn is_shaking_at(ground: Ground, channel: Channel, place: Size) -> Bool {
  every lane in ground.leveled.lanes {
    every other in lane {
      ground.leveled.lanes[Int(channel)][place].abs() > 0.1 * other.abs()
    }
  }
}

proof fn shaking_is_not_still(ground: Ground, channel: Channel, place: Size) {
  require place < ground.leveled.size and is_shaking_at(ground, channel, place)

  spec size = ground.leveled.lanes[Int(channel)][place].abs()
  claim size > still_within(ground.leveled)

  prove size > 0.0
}

// If any channel measured shaking in the rest or in the last 5 s, no peak passes for reliable.
pub proof fn a_record_cut_short_is_never_reliable(
  timeline: Timeline,
  cleanup: Cleanup,
  corner: Choice,
  order: Order,
  channel: Channel,
  place: Size,
  quantity: Quantity,
  direction: Direction,
) {
  require measured_counts(timeline, cleanup, channel).get(place) is some(some(_))
  claim if Ground(timeline, cleanup) returns ground
      and (place < ground.rest_samples or is_in_last_5_s(timeline, ground.kept, place))
      and is_shaking_at(ground, channel, place)
      and Analysis(ground, corner, order) returns analysis {
    analysis.peak(quantity, direction).judged.verdict is :clipped | :suspect
  }

  if Ground(timeline, cleanup) returns ground and is_shaking_at(ground, channel, place) {
    shaking_is_not_still(ground, channel, place)
    prove if place < ground.rest_samples { ground.is_rest_disturbed }
    prove measured_at(timeline, cleanup.strikes, channel, ground.kept.from + place) is not none
    prove Measured(timeline, cleanup.strikes).on(channel)[ground.kept.from + place] is not none
    prove if is_in_last_5_s(timeline, ground.kept, place) { ground.is_end_disturbed }
  }
}

// No peak is suspect without one of those causes.
pub proof fn only_a_fault_makes_a_peak_suspect(
  timeline: Timeline,
  cleanup: Cleanup,
  corner: Choice,
  order: Order,
  quantity: Quantity,
  direction: Direction,
) {
  require every channel: Channel {
    if feeds(channel, direction, cleanup.azimuth) {
      counts = measured_counts(timeline, cleanup, channel)
      not never_changes(counts)
        and (every count: i32 { not is_flat_top(counts, count) })
        and (every place: Size { not is_spike(counts, place) })
        and (every place: Size { not wraps_at(counts, timeline.limits, place) })
        and every run: Span { not is_stuck(counts, run.from, run.to) }
    }
  }

  claim if Ground(timeline, cleanup) returns ground
      and has_still_ends(timeline, ground)
      and Analysis(ground, corner, order) returns analysis {
    analysis.peak(quantity, direction).judged.verdict != :suspect
  }

  if Ground(timeline, cleanup) returns ground and has_still_ends(timeline, ground) {
    prove every channel: Channel {
      counts = measured_counts(timeline, cleanup, channel)
      if flat_tops(counts).first() is some(count) {
        flat_tops(counts).has(count) and is_flat_top(counts, count)
      }
    }

    prove every channel: Channel {
      counts = measured_counts(timeline, cleanup, channel)
      if spikes(counts).first() is some(place) {
        spikes(counts).has(place) and is_spike(counts, place)
      }
    }

    prove every channel: Channel {
      if feeds(channel, direction, cleanup.azimuth) { ground.faults_on(channel).is_empty() }
    }

    what_is_not_still_is_shaking(ground)
    prove not ground.is_rest_disturbed
    prove not ground.is_end_disturbed
    prove not ground.is_suspect(direction)
  }
}

spec fn has_still_ends(timeline: Timeline, ground: Ground) -> Bool {
  cleanup = ground.cleanup
  every channel: Channel {
    every place in 0..ground.kept.size() {
      is_at_end = is_in_last_5_s(timeline, ground.kept, place)
      if place < ground.rest_samples
          or (is_at_end
            and measured_at(timeline, cleanup.strikes, channel, ground.kept.from + place)
              is not none) {
        not is_shaking_at(ground, channel, place)
      }
    }
  }
}

proof fn what_is_not_still_is_shaking(ground: Ground) {
  claim every channel: Channel {
    every place, sample in ground.leveled.lanes[Int(channel)] {
      if sample.abs() > still_within(ground.leveled) { is_shaking_at(ground, channel, place) }
    }
  }

  if not still_within(ground.leveled).is_nan() {
    prove every lane in ground.leveled.lanes { not largest(lane).is_nan() }
    prove every lane in ground.leveled.lanes { 0.1 * largest(lane) <= still_within(ground.leveled) }
    prove every lane in ground.leveled.lanes {
      every other in lane { 0.1 * other.abs() <= still_within(ground.leveled) }
    }
  }
}

// A peak has its gaps mentioned, and isn't steady, if a channel that feeds it lacks even one kept
// count, or has one struck out.
pub proof fn a_gap_is_never_hidden(
  timeline: Timeline,
  cleanup: Cleanup,
  corner: Choice,
  order: Order,
  channel: Channel,
  index: Size,
  quantity: Quantity,
  direction: Direction,
) {
  require index < timeline.size and cleanup.kept(timeline).has(index)
  require measured_at(timeline, cleanup.strikes, channel, index) is none
  require feeds(channel, direction, cleanup.azimuth)
  claim if Ground(timeline, cleanup) returns ground
      and Analysis(ground, corner, order) returns analysis {
    peak = analysis.peak(quantity, direction)
    peak.judged.verdict != :steady and (peak.judged.verdict == :gapped or peak.judged.hides_gaps())
  }

  if Ground(timeline, cleanup) returns ground {
    prove covers(ground.marks_along(direction).filled, index)
  }
}

// Each kept sample of a strike is marked on its channel and in each direction that it feeds, and no
// peak in such a direction is steady.
pub proof fn a_strike_is_never_hidden(
  timeline: Timeline,
  cleanup: Cleanup,
  corner: Choice,
  order: Order,
  strike: Strike,
  channel: Channel,
  index: Size,
  quantity: Quantity,
  direction: Direction,
) {
  require cleanup.strikes.has(strike) and (strike.channel is none or strike.channel == channel)
  require strike.span.from <= index < strike.span.to and cleanup.kept(timeline).has(index)
  require feeds(channel, direction, cleanup.azimuth)
  claim if Ground(timeline, cleanup) returns ground
      and Analysis(ground, corner, order) returns analysis {
    covers(ground.marks_on(channel).filled, index)
      and covers(ground.marks_along(direction).filled, index)
      and analysis.peak(quantity, direction).judged.verdict != :steady
  }

  if Ground(timeline, cleanup) returns ground {
    prove index < timeline.size and measured_at(timeline, cleanup.strikes, channel, index) is none
    prove covers(ground.marks_on(channel).filled, index)
    prove covers(ground.marks_along(direction).filled, index)
  }
}

// A peak depends only on its own direction's trace, so what can't leak into that can't move it.
pub proof fn only_its_own_trace_matters(
  one: Ground,
  other: Ground,
  filter: Filter,
  quantity: Quantity,
  direction: Direction,
) {
  require identical(one.hertz, other.hertz)
  require identical(one.rotated.lanes[Int(direction)], other.rotated.lanes[Int(direction)])
  claim identical(
    Motion(one.rotated, one.hertz, filter).of(quantity).lanes[Int(direction)],
    Motion(other.rotated, other.hertz, filter).of(quantity).lanes[Int(direction)],
  )
}
