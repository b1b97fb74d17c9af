// The pipeline up to the filter: from a timeline of counts to the ground's acceleration.
import ../record/faults { Fault, find_faults }
import ../record/marks { Marks, Span, covers }
import ../record/station { Channel, Gain }
import ../record/strikes { Measured, Strike, measured_at }
import ../record/timeline { Timeline }
import ./cleanup { Cleanup, Fill, calibrate, fill_gaps, resting_level }
import ./cut_short { is_moving_at_end, is_moving_at_start }
import ./rotation { Direction, feeds, only_its_sources_matter, rotate, sources }
import ./traces { Traces }
import ./whole { Sample, Whole, larger_trimmed_off }

part proofs/ground

// One channel after each step. Its resting level is `rest` in counts, and `offset` in cm/s².
type Cleaned {
  counts: List<F64>,
  calibrated: List<F64>,
  leveled: List<F64>,
  rest: F64,
  offset: F64,
}

// `cleanup` has the settings that everything else here was made with. The traces have only the
// samples that are `kept`, and a position in one is a `place`, which counts from the first of
// those. An `index` counts from the whole record's first sample, and so do marks, faults and peaks.
pub type Ground {
  pub readonly cleanup: Cleanup,
  pub readonly whole: Whole,
  pub readonly kept: Span,
  pub readonly hertz: F64,
  pub readonly rest_samples: Size,
  pub readonly counts: Traces,
  pub readonly calibrated: Traces,
  pub readonly offsets: [F64; 3],
  pub readonly leveled: Traces,
  pub readonly rotated: Traces,
  pub readonly is_rest_disturbed: Bool,
  pub readonly is_end_disturbed: Bool,
  pub readonly larger_trimmed_off: Sample?,
  channel_marks: [Marks; 3],
  direction_marks: [Marks; 3],
  faults: [List<Fault>; 3],
}
  claim @counts.size == @kept.size()
    and @calibrated.size == @counts.size
    and @leveled.size == @counts.size
    and @rotated.size == @counts.size

pub fn Ground.new(timeline: Timeline, cleanup: Cleanup) -> Ground {
  claim identical(result.cleanup, cleanup)
  claim result.kept == cleanup.kept(timeline) and result.kept.to <= timeline.size
  claim identical(result.hertz, station.hertz(timeline.grid.rate))

  // Filling changes no measured count, and leaves it on its own channel at its own sample.
  claim every channel: Channel {
    every place in 0..result.kept.size() {
      if measured_at(timeline, cleanup.strikes, channel, result.kept.from + place) is some(count) {
        identical(result.counts.lanes[Int(channel)][place], F64(count))
      }
    }
  }

  // A channel's fill and offset come from its own measured counts and its own gain.
  claim every channel: Channel {
    lane = Int(channel)
    measured = measured_counts(timeline, cleanup, channel)
    rest = resting_level(measured, result.rest_samples)
    identical(result.counts.lanes[lane], fill_gaps(measured, rest, cleanup.fill))
      and identical(result.offsets[lane], calibrate(rest, cleanup.gains[lane]))
  }

  // Each later step makes a sample from the same sample of the step before.
  claim every channel: Channel {
    lane = Int(channel)
    every place in 0..result.kept.size() {
      calibrated = calibrate(result.counts.lanes[lane][place], cleanup.gains[lane])
      identical(result.calibrated.lanes[lane][place], calibrated)
        and identical(result.leveled.lanes[lane][place], calibrated - result.offsets[lane])
    }
  }

  claim identical(result.rotated, rotate(result.leveled, cleanup.azimuth))

  // A channel is marked exactly where a kept sample has no measured count, and wherever it hit the
  // limit.
  claim every channel: Channel {
    every index in 0..timeline.size {
      marks = result.marks_on(channel)
      covers(marks.filled, index)
          == (result.kept.has(index)
            and measured_at(timeline, cleanup.strikes, channel, index) is none)
        and covers(marks.clipped, index) == timeline.is_clipped_at(channel, index)
    }
  }

  claim every channel: Channel {
    every span in result.marks_on(channel).clipped { span.to <= timeline.size }
  }

  claim every direction: Direction {
    marks = result.marks_along(direction)
    (every span in marks.filled { span.to <= timeline.size })
      and every span in marks.clipped { span.to <= timeline.size }
  }

  // A direction is marked exactly where a channel that feeds it was filled or clipped.
  claim every direction: Direction {
    every index in 0..timeline.size {
      covers(result.marks_along(direction).filled, index) == any channel: Channel {
        feeds(channel, direction, cleanup.azimuth)
          and result.kept.has(index)
          and measured_at(timeline, cleanup.strikes, channel, index) is none
      }
    }
  }

  claim every direction: Direction {
    every index in 0..timeline.size {
      covers(result.marks_along(direction).clipped, index) == any channel: Channel {
        feeds(channel, direction, cleanup.azimuth) and timeline.is_clipped_at(channel, index)
      }
    }
  }

  // Step 1 has every measured count, whatever is trimmed off, and marks every other sample.
  claim result.whole.counts.size == timeline.size
  claim every channel: Channel {
    every index in 0..timeline.size {
      count = measured_at(timeline, cleanup.strikes, channel, index)
      covers(result.whole.marks_on(channel).filled, index) == (count is none)
        and if count is some(found) {
          identical(result.whole.counts.lanes[Int(channel)][index], F64(found))
        }
    }
  }

  // A channel's faults are found from its own measured counts.
  claim every channel: Channel {
    result.faults_on(channel)
      == find_faults(measured_counts(timeline, cleanup, channel), result.kept.from, timeline.limits)
  }

  claim result.rest_samples <= result.kept.size()
  claim result.is_rest_disturbed == is_moving_at_start(result.leveled, result.rest_samples)
  claim result.is_end_disturbed
    == is_moving_at_end(timeline, Measured(timeline, cleanup.strikes), result.kept, result.leveled)
  claim result.larger_trimmed_off
    == larger_trimmed_off(Measured(timeline, cleanup.strikes), result.kept, cleanup.gains, [
      resting_level(measured_counts(timeline, cleanup, :x), result.rest_samples),
      resting_level(measured_counts(timeline, cleanup, :y), result.rest_samples),
      resting_level(measured_counts(timeline, cleanup, :z), result.rest_samples),
    ])

  hertz = station.hertz(timeline.grid.rate)
  kept = cleanup.kept(timeline)
  rest_samples: Size = (cleanup.rest_seconds * hertz).round().to_int_clamped(1, kept.size())
  measured = Measured(timeline, cleanup.strikes)
  prove kept.to > timeline.size or every channel: Channel {
    measured.on(channel)[kept.from..kept.to] == measured_counts(timeline, cleanup, channel)
  }

  x = clean(measured.on(:x)[kept.from..kept.to], :x, cleanup, rest_samples)
  y = clean(measured.on(:y)[kept.from..kept.to], :y, cleanup, rest_samples)
  z = clean(measured.on(:z)[kept.from..kept.to], :z, cleanup, rest_samples)
  leveled = Traces(take x.leveled, take y.leveled, take z.leveled)
  rests = [x.rest, y.rest, z.rest]
  Ground {
    cleanup,
    whole: Whole(timeline, measured, kept, rests, cleanup.fill),
    kept,
    hertz,
    rest_samples,
    counts: Traces(take x.counts, take y.counts, take z.counts),
    calibrated: Traces(take x.calibrated, take y.calibrated, take z.calibrated),
    offsets: [x.offset, y.offset, z.offset],
    rotated: rotate(leveled, cleanup.azimuth),
    is_rest_disturbed: is_moving_at_start(leveled, rest_samples),
    is_end_disturbed: is_moving_at_end(timeline, measured, kept, leveled),
    larger_trimmed_off: larger_trimmed_off(measured, kept, cleanup.gains, rests),
    leveled,
    channel_marks: [
      Marks(timeline, measured, kept, [:x]),
      Marks(timeline, measured, kept, [:y]),
      Marks(timeline, measured, kept, [:z]),
    ],
    direction_marks: [
      Marks(timeline, measured, kept, sources(:north, cleanup.azimuth)),
      Marks(timeline, measured, kept, sources(:east, cleanup.azimuth)),
      Marks(timeline, measured, kept, sources(:up, cleanup.azimuth)),
    ],
    faults: [
      find_faults(measured.on(:x)[kept.from..kept.to], kept.from, timeline.limits),
      find_faults(measured.on(:y)[kept.from..kept.to], kept.from, timeline.limits),
      find_faults(measured.on(:z)[kept.from..kept.to], kept.from, timeline.limits),
    ],
  }
}

fn clean(measured: [i32?], channel: Channel, cleanup: Cleanup, rest_samples: Size) -> Cleaned {
  claim result.counts.size == measured.size
    and result.calibrated.size == measured.size
    and result.leveled.size == measured.size

  gain = cleanup.gains[Int(channel)]
  rest = resting_level(measured, rest_samples)
  counts = fill_gaps(measured, rest, cleanup.fill)
  calibrated = counts.map(count => calibrate(count, gain))
  offset = calibrate(rest, gain)
  Cleaned { leveled: calibrated.map(value => value - offset), counts, calibrated, rest, offset }
}

// A channel's kept samples, with none where there's no measured count. No more can be kept than the
// record has, but a lemma needs that bound before it has made a Ground.
pub spec fn measured_counts(timeline: Timeline, cleanup: Cleanup, channel: Channel) -> [i32?] {
  kept = cleanup.kept(timeline)
  List.filled_by(
    min(kept.size(), timeline.size),
    place => measured_at(timeline, cleanup.strikes, channel, kept.from + place),
  )
}

pub fn Ground.marks_on(self, channel: Channel) -> read Marks { @channel_marks[Int(channel)] }

pub fn Ground.marks_along(self, direction: Direction) -> read Marks {
  @direction_marks[Int(direction)]
}

pub fn Ground.faults_on(self, channel: Channel) -> [Fault] { @faults[Int(channel)] }

// Whether the record may have missed this direction's true peaks, even with no count at the limit.
pub fn Ground.is_suspect(self, direction: Direction) -> Bool {
  claim result
    == (@is_rest_disturbed or @is_end_disturbed or any channel: Channel {
      feeds(channel, direction, @cleanup.azimuth) and not @faults_on(channel).is_empty()
    })

  @is_rest_disturbed
    or @is_end_disturbed
    or sources(direction, @cleanup.azimuth).any(channel => not @faults_on(channel).is_empty())
}

// Where one of the whole record's samples is in the traces, unless it's trimmed off.
pub fn Ground.place_of(self, index: Size) -> Size? {
  if @kept.has(index) { index - @kept.from } else { none }
}

// Which of the whole record's samples is at a place in the traces.
pub fn Ground.index_at(self, place: Size) -> Size { @kept.from + place }

pub fn Ground.has_hit_trimmed_off(self, channel: Channel) -> Bool {
  claim result == any index: Int {
    covers(@marks_on(channel).clipped, index) and not @kept.has(index)
  }

  prove every hit in @marks_on(channel).clipped {
    covers(@marks_on(channel).clipped, hit.from) and covers(@marks_on(channel).clipped, hit.to - 1)
  }

  @marks_on(channel).clipped.any(hit => hit.from < @kept.from or hit.to > @kept.to)
}

// The channels that have no measured count in the stretch that's taken to be at rest.
pub fn Ground.channels_without_rest(self) -> List<Channel> {
  Channel.all.filter(channel => {
    @marks_on(channel).filled.any(gap => gap.from == @kept.from and gap.size() >= @rest_samples)
  })
}

pub fn Ground.is_mostly_filled(self) -> Bool {
  @channel_marks.any(marks => marks.filled.sum(gap => gap.size()) > @counts.size / 2)
}
