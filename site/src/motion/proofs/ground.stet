// Rules that compare two runs of the pipeline up to the filter.
part of ground

// Nothing that was made up goes unmarked. Where a direction isn't marked as filled, its rotated
// sample is the same whichever way the gaps are filled.
pub proof fn fill_shows_only_where_marked(
  timeline: Timeline,
  cleanup: Cleanup,
  fill: Fill,
  direction: Direction,
  index: Size,
) {
  require index < cleanup.kept(timeline).size()
  claim if Ground(timeline, cleanup) returns one
      and Ground(timeline, Cleanup { ..cleanup, fill }) returns other {
    covers(one.marks_along(direction).filled, one.kept.from + index)
      or identical(
        one.rotated.lanes[Int(direction)][index],
        other.rotated.lanes[Int(direction)][index],
      )
  }

  if Ground(timeline, cleanup) returns one
      and Ground(timeline, Cleanup { ..cleanup, fill }) returns other
      and not covers(one.marks_along(direction).filled, one.kept.from + index) {
    prove one.rest_samples == other.rest_samples
    prove every channel: Channel {
      if feeds(channel, direction, cleanup.azimuth) {
        identical(one.leveled.lanes[Int(channel)][index], other.leveled.lanes[Int(channel)][index])
      }
    }

    only_its_sources_matter(one.leveled, other.leveled, cleanup.azimuth, direction, index)
  }
}

// A channel can't leak into a direction that doesn't get its marks. Whatever the other channels
// hold, and whatever their gains are, the direction's trace is the same.
pub proof fn other_channels_never_leak(
  timeline: Timeline,
  changed: Timeline,
  cleanup: Cleanup,
  gains: [Gain; 3],
  direction: Direction,
) {
  require changed.size == timeline.size and changed.grid.rate == timeline.grid.rate
  require every channel: Channel {
    if feeds(channel, direction, cleanup.azimuth) {
      changed.readings(channel) == timeline.readings(channel)
        and identical(gains[Int(channel)], cleanup.gains[Int(channel)])
    }
  }

  claim if Ground(timeline, cleanup) returns one
      and Ground(changed, Cleanup { ..cleanup, gains }) returns other {
    identical(one.rotated.lanes[Int(direction)], other.rotated.lanes[Int(direction)])
  }

  if Ground(timeline, cleanup) returns one
      and Ground(changed, Cleanup { ..cleanup, gains }) returns other {
    prove one.rest_samples == other.rest_samples
    prove every channel: Channel {
      if feeds(channel, direction, cleanup.azimuth) {
        measured_counts(timeline, cleanup, channel) == measured_counts(changed, cleanup, channel)
      }
    }

    prove every index in 0..one.kept.size() {
      identical(
        one.rotated.lanes[Int(direction)][index],
        other.rotated.lanes[Int(direction)][index],
      )
    } by {
      only_its_sources_matter(one.leveled, other.leveled, cleanup.azimuth, direction, index)
    }
  }
}

// Shaking that comes after the rest can't move a channel's offset, if even one count came in time.
pub proof fn only_the_rest_sets_the_offset(
  timeline: Timeline,
  changed: Timeline,
  cleanup: Cleanup,
  channel: Channel,
) {
  require changed.size == timeline.size and changed.grid.rate == timeline.grid.rate
  claim if Ground(timeline, cleanup) returns one and Ground(changed, cleanup) returns other {
    rest = measured_counts(timeline, cleanup, channel)[..one.rest_samples]
    rest != measured_counts(changed, cleanup, channel)[..one.rest_samples]
      or rest.all(count => count is none)
      or identical(one.offsets[Int(channel)], other.offsets[Int(channel)])
  }
}
