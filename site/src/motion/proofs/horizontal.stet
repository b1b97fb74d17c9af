// How the horizontal peaks stand to those along north and east, and to the azimuth.
part of analysis

pub proof fn a_horizontal_peak_is_never_the_smaller(
  ground: Ground,
  corner: Choice,
  order: Order,
  quantity: Quantity,
) {
  claim if Analysis(ground, corner, order) returns analysis {
    size = analysis.horizontal_peak(quantity).judged.value
    not (size < analysis.peak(quantity, :north).judged.value
      or size < analysis.peak(quantity, :east).judged.value)
  }
}

// It has each warning about the record just when north or east has, so all that's proved of their
// hits, faults, gaps and strikes holds for it too.
pub proof fn a_horizontal_peak_has_the_warnings_of_north_and_east(
  ground: Ground,
  corner: Choice,
  order: Order,
  quantity: Quantity,
) {
  claim if Analysis(ground, corner, order) returns analysis {
    peak = analysis.horizontal_peak(quantity).judged
    north = analysis.peak(quantity, :north).judged
    east = analysis.peak(quantity, :east).judged
    has_gaps =
      north.verdict == :gapped or north.hides_gaps() or east.verdict == :gapped or east.hides_gaps()
    (peak.verdict == :clipped) == (north.verdict == :clipped or east.verdict == :clipped)
      and (peak.verdict == :clipped
        or (peak.verdict == :suspect) == (north.verdict == :suspect or east.verdict == :suspect))
      and (peak.verdict == :gapped or peak.hides_gaps()) == has_gaps
      and not (peak.verdict == :steady and has_gaps)
  }
}

// However close the race between two samples is, turning the sensor can't change which one wins.
pub proof fn the_azimuth_never_moves_a_horizontal_peak_in_time(
  timeline: Timeline,
  cleanup: Cleanup,
  azimuth: Azimuth,
  corner: Choice,
  order: Order,
  quantity: Quantity,
) {
  claim if Ground(timeline, cleanup) returns one
      and Ground(timeline, Cleanup { ..cleanup, azimuth }) returns other
      and Analysis(one, corner, order) returns before
      and Analysis(other, corner, order) returns after {
    before.horizontal_peak(quantity).index == after.horizontal_peak(quantity).index
  }
}
