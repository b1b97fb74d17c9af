// How the cautions stand to the verdicts.
part of cautions

// Every suspect peak has a caution that says why, about its record or a channel that feeds it.
pub proof fn a_suspect_peak_is_explained(
  record: Record,
  cleanup: Cleanup,
  corner: Choice,
  order: Order,
  quantity: Quantity,
  direction: Direction,
) {
  claim if Ground(record.timeline, cleanup) returns ground
      and Analysis(ground, corner, order) returns analysis
      and analysis.peak(quantity, direction).judged.verdict == :suspect
      and cautions(record, ground) returns said {
    (ground.is_rest_disturbed and said.has(start_caution(ground)))
      or (ground.is_end_disturbed and said.has(end_caution))
      or any channel: Channel {
        feeds(channel, direction, cleanup.azimuth) and any fault in ground.faults_on(channel) {
          if fault_caution(record.timeline, channel, fault) returns caution { said.has(caution) }
        }
      }
  }

  if Ground(record.timeline, cleanup) returns ground {
    // Some cautions are left out if their channel hit the limit, but then the peak is clipped.
    prove every channel: Channel {
      if feeds(channel, direction, cleanup.azimuth)
          and ground.marks_on(channel).clipped.first() is some(span) {
        covers(ground.marks_on(channel).clipped, span.from)
          and covers(ground.marks_along(direction).clipped, span.from)
      }
    }

    prove every channel: Channel {
      if feeds(channel, direction, cleanup.azimuth)
          and ground.marks_along(direction).clipped.is_empty() {
        ground.marks_on(channel).clipped.is_empty()
      }
    }

    if Analysis(ground, corner, order) returns analysis
        and analysis.peak(quantity, direction).judged.verdict == :suspect {
      prove ground.is_suspect(direction) and ground.marks_along(direction).clipped.is_empty()
      prove every channel: Channel {
        if ground.faults_on(channel).first() is some(fault) { ground.faults_on(channel).has(fault) }
      }
    }
  }
}
