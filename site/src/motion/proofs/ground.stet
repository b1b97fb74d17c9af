// Rules that compare two runs of the pipeline up to the filter.
part of ground

// Nothing that was made up goes unmarked. Where a direction isn't marked as filled, its rotated
// sample is the same whichever way the gaps are filled.
pub proof fn fill_shows_only_where_marked(
  timeline: Timeline,
  cleanup: Cleanup,
  fill: Fill,
  direction: Direction,
  place: Size,
) {
  require place < cleanup.kept(timeline).size()
  claim if Ground(timeline, cleanup) returns one
      and Ground(timeline, Cleanup { ..cleanup, fill }) returns other {
    covers(one.marks_along(direction).filled, one.kept.from + place)
      or identical(
        one.rotated.lanes[Int(direction)][place],
        other.rotated.lanes[Int(direction)][place],
      )
  }

  if Ground(timeline, cleanup) returns one
      and Ground(timeline, Cleanup { ..cleanup, fill }) returns other
      and not covers(one.marks_along(direction).filled, one.kept.from + place) {
    prove one.rest_samples == other.rest_samples
    prove every channel: Channel {
      if feeds(channel, direction, cleanup.azimuth) {
        identical(one.leveled.lanes[Int(channel)][place], other.leveled.lanes[Int(channel)][place])
      }
    }

    only_its_sources_matter(one.leveled, other.leveled, cleanup.azimuth, direction, place)
  }
}

// A channel can't leak into a direction that doesn't get its marks. Whatever the other channels
// hold, and whatever their gains are, the direction's trace is the same.
pub proof fn other_channels_never_leak(
  timeline: Timeline,
  changed: Timeline,
  cleanup: Cleanup,
  gains: [Gain; 3],
  direction: Direction,
) {
  require changed.size == timeline.size and changed.grid.rate == timeline.grid.rate
  require every channel: Channel {
    if feeds(channel, direction, cleanup.azimuth) {
      changed.readings(channel) == timeline.readings(channel)
        and identical(gains[Int(channel)], cleanup.gains[Int(channel)])
    }
  }

  claim if Ground(timeline, cleanup) returns one
      and Ground(changed, Cleanup { ..cleanup, gains }) returns other {
    identical(one.rotated.lanes[Int(direction)], other.rotated.lanes[Int(direction)])
  }

  if Ground(timeline, cleanup) returns one
      and Ground(changed, Cleanup { ..cleanup, gains }) returns other {
    prove one.rest_samples == other.rest_samples
    prove every channel: Channel {
      if feeds(channel, direction, cleanup.azimuth) {
        measured_counts(timeline, cleanup, channel) == measured_counts(changed, cleanup, channel)
      }
    }

    prove every channel: Channel {
      if feeds(channel, direction, cleanup.azimuth) {
        identical(one.counts.lanes[Int(channel)], other.counts.lanes[Int(channel)])
          and identical(one.offsets[Int(channel)], other.offsets[Int(channel)])
      }
    }

    prove one.kept == other.kept
    prove every channel: Channel {
      every place in 0..one.kept.size() {
        if feeds(channel, direction, cleanup.azimuth) {
          identical(
            one.leveled.lanes[Int(channel)][place],
            other.leveled.lanes[Int(channel)][place],
          )
        }
      }
    }

    prove every place in 0..one.kept.size() {
      identical(
        one.rotated.lanes[Int(direction)][place],
        other.rotated.lanes[Int(direction)][place],
      )
    } by {
      only_its_sources_matter(one.leveled, other.leveled, cleanup.azimuth, direction, place)
    }
  }
}

// Shaking that comes after the rest can't move a channel's offset, if even one count came in time.
pub proof fn only_the_rest_sets_the_offset(
  timeline: Timeline,
  changed: Timeline,
  cleanup: Cleanup,
  channel: Channel,
) {
  require changed.size == timeline.size and changed.grid.rate == timeline.grid.rate
  claim if Ground(timeline, cleanup) returns one and Ground(changed, cleanup) returns other {
    rest = measured_counts(timeline, cleanup, channel)[..one.rest_samples]
    rest != measured_counts(changed, cleanup, channel)[..one.rest_samples]
      or rest.all(count => count is none)
      or identical(one.offsets[Int(channel)], other.offsets[Int(channel)])
  }
}

// What's trimmed off or struck out can't reach the motion. Two records that differ only there give
// the same traces, and so do two lists of strikes that throw out the same counts.
pub proof fn only_what_is_kept_and_unstruck_matters(
  timeline: Timeline,
  changed: Timeline,
  cleanup: Cleanup,
  strikes: List<Strike>,
) {
  require changed.size == timeline.size and changed.grid.rate == timeline.grid.rate
  require every channel: Channel {
    every index in 0..timeline.size {
      if cleanup.kept(timeline).has(index) {
        measured_at(timeline, cleanup.strikes, channel, index)
          == measured_at(changed, strikes, channel, index)
      }
    }
  }

  claim if Ground(timeline, cleanup) returns one
      and Ground(changed, Cleanup { ..cleanup, strikes }) returns other {
    identical(one.rotated, other.rotated)
  }

  if Ground(timeline, cleanup) returns one
      and Ground(changed, Cleanup { ..cleanup, strikes }) returns other {
    prove one.kept == other.kept and one.rest_samples == other.rest_samples
    prove every channel: Channel {
      identical(one.leveled.lanes[Int(channel)], other.leveled.lanes[Int(channel)])
    } by {
      same_counts_are_kept(timeline, changed, cleanup, other.cleanup, channel)
      prove identical(one.counts.lanes[Int(channel)], other.counts.lanes[Int(channel)])
      prove identical(one.offsets[Int(channel)], other.offsets[Int(channel)])
      prove every place in 0..one.kept.size() {
        identical(one.leveled.lanes[Int(channel)][place], other.leveled.lanes[Int(channel)][place])
      }
    }

    prove identical(one.leveled, other.leveled)
  }
}

proof fn same_counts_are_kept(
  timeline: Timeline,
  changed: Timeline,
  one: Cleanup,
  other: Cleanup,
  channel: Channel,
) {
  require changed.size == timeline.size and one.trim == other.trim
  require every index in one.kept(timeline).from..one.kept(timeline).to {
    measured_at(timeline, one.strikes, channel, index)
      == measured_at(changed, other.strikes, channel, index)
  }

  claim measured_counts(timeline, one, channel) == measured_counts(changed, other, channel)
}
