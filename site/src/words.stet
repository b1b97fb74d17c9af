// How the page writes numbers and findings.
import ./motion/analysis { Analysis }
import ./motion/filter { Choice, Order }
import ./motion/ground { Cleanup, Ground }
import ./motion/horizontal { HorizontalPeak, least_shown }
import ./motion/motion { Quantity }
import ./motion/peak { Peak }
import ./motion/rotation { Direction, feeds }
import ./motion/whole { Sample }
import ./record/marks { Span, covers }
import ./record/record { Record }
import ./record/station { Channel }
import ./record/strikes { Strike }
import ./record/timeline { Timeline }

// Three significant digits, which is as much as any of these results deserves.
pub fn figure(value: F64) -> Text {
  size = value.abs()
  if size < least_shown { return "0" }
  places = (2.0 - (size * 1.0005).log10().floor()).to_int_clamped(0, 6)
  digits = size.to_fixed(places)
  if value < 0.0 { "−{digits}" } else { digits }
}

expect [123.4, 9.996, 0.012_34, -2.5, 4321.0, -1e-9].map(figure)
  == ["123", "10.0", "0.0123", "−2.50", "4321", "0"]

// A number with no zeros on its end, such as a setting or a tick on an axis.
pub fn plain(value: F64) -> Text {
  digits = value.abs().to_fixed(6)
  var short: Str = digits
  while short.strip_suffix("0") is some(rest) { short = rest }
  short = short.strip_suffix(".") else short
  if value < 0.0 and short != "0" { "−{short}" } else { short }
}

expect [100.0, 0.125, -0.5, -0.0, 0.1 + 0.2].map(plain) == ["100", "0.125", "−0.5", "0", "0.3"]

// When a sample was taken, counting from the whole record's first.
pub fn time_of(timeline: Timeline, index: Int) -> Text {
  "{plain(timeline.seconds(index).round_to(3))} s"
}

// Both ends are included, as they are when a stretch is typed in.
pub fn describe_stretch(timeline: Timeline, span: Span) -> Text {
  "from {plain(timeline.seconds(span.from))} to {plain(timeline.seconds(span.to - 1))} s"
}

pub fn describe_strike(timeline: Timeline, strike: Strike) -> Text {
  "{strike.channel?.label else "All channels"} {describe_stretch(timeline, strike.span)}"
}

// When a horizontal peak comes, counting from the whole record's first sample, and where it points.
pub fn when_and_where(timeline: Timeline, kept: Span, peak: HorizontalPeak, degrees: Str) -> Text {
  time = "at {timeline.seconds(kept.from + peak.index).to_fixed(1)} s"
  if peak.bearing is some(bearing) { "{time} toward {bearing}{degrees}" } else { time }
}

pub fn percent_change(share: F64) -> Text {
  digits = (share.abs() * 100.0).to_fixed(0)
  if digits == "0" { "0%" } else if share < 0.0 { "−{digits}%" } else { "+{digits}%" }
}

expect [-0.254, 0.1, -0.004].map(percent_change) == ["−25%", "+10%", "0%"]

pub fn spread(peak: Peak) -> Text {
  low = percent_change(peak.change_to(peak.lowest()))
  high = percent_change(peak.change_to(peak.highest()))
  if low == high { "under 1%" } else { "{low} to {high}" }
}

// What someone who reads nothing else should know about the peaks.
pub fn headline(analysis: Analysis) -> Text {
  peaks = analysis.all_peaks()
  steady = peaks.count(peak => peak.verdict == :steady)
  clipped = peaks.count(peak => peak.verdict == :clipped)
  suspect = peaks.count(peak => peak.verdict == :suspect)
  var text = match steady {
    9 => "All 9 peaks are steady."
    0 => "None of the 9 peaks is steady."
    1 => "1 of the 9 peaks is steady."
    else => "{steady} of the 9 peaks are steady."
  }

  if clipped > 0 {
    text += " {clipped} are clipped, which no filter can repair."
  }

  if suspect > 0 {
    text += " {suspect} are from a suspect record: see the cautions above."
  }

  movers = peaks.filter(peak => peak.verdict is :shifting | :sensitive)
  if movers.max_by(peak => peak.widest_change()) is some(worst) {
    among = if clipped + suspect > 0 { " of the rest" } else { "" }
    name = "{worst.direction.name} {worst.quantity.name}"
    text += " The most sensitive{among} is {name}: {spread(worst)}."
  }

  text
}

// What's wrong with the record, besides its marks. None has a comma, since exports drop those.
pub fn cautions(record: Record, ground: Ground) -> List<Text> {
  claim if ground.is_rest_disturbed { result.has(start_caution(ground)) }
  claim if ground.is_end_disturbed { result.has(end_caution) }
  claim every channel: Channel {
    if ground.is_dead(channel) { result.has(dead_caution(channel)) }
  }

  claim every channel: Channel {
    tops = ground.flat_tops_on(channel)
    if not tops.is_empty() and ground.marks_on(channel).clipped.is_empty() {
      result.has(flat_top_caution(channel, tops))
    }
  }

  claim every channel: Channel {
    if not ground.spikes_on(channel).is_empty() {
      result.has(spike_caution(record.timeline, ground, channel))
    }
  }

  claim every channel: Channel {
    if ground.stuck_run_on(channel) is some(run) and ground.marks_on(channel).clipped.is_empty() {
      result.has(stuck_caution(record.timeline, ground.kept, channel, run))
    }
  }

  claim every channel: Channel {
    if ground.wrap_on(channel) is some(at) and ground.marks_on(channel).clipped.is_empty() {
      result.has(wrap_caution(record.timeline, ground.kept, channel, at))
    }
  }

  claim if ground.larger_trimmed_off is some(sample) {
    result.has(trimmed_peak_caution(record.timeline, sample))
  }

  claim every channel: Channel {
    if ground.has_hit_trimmed_off(channel) { result.has(trimmed_hit_caution(channel)) }
  }

  var found = Channel.all.filter(channel => ground.is_dead(channel)).map(dead_caution)

  for channel in Channel.all {
    if not ground.spikes_on(channel).is_empty() {
      found.push(spike_caution(record.timeline, ground, channel))
    }
  }

  for channel in Channel.all {
    tops = ground.flat_tops_on(channel)
    if not tops.is_empty() and ground.marks_on(channel).clipped.is_empty() {
      found.push(flat_top_caution(channel, tops))
    }
  }

  // The cautions after this point only add to those on each channel.
  prove every channel: Channel {
    tops = ground.flat_tops_on(channel)
    if not tops.is_empty() and ground.marks_on(channel).clipped.is_empty() {
      found.has(flat_top_caution(channel, tops))
    }
  }

  // Those on the spikes are there too.
  prove every channel: Channel {
    if not ground.spikes_on(channel).is_empty() {
      found.has(spike_caution(record.timeline, ground, channel))
    }
  }

  found += jump_cautions(record.timeline, ground)
  if ground.is_mostly_filled() {
    found.push(
      "Most of a channel had to be filled. Check the rate and that the times are in seconds."
    )
  }

  for channel in ground.channels_without_rest() {
    found.push(
      "{channel.label} has no counts in the first {rest_seconds(ground)} s{of_the_trim(ground)}. Its offset comes from later ones and may be wrong."
    )
  }

  if ground.is_rest_disturbed { found.push(start_caution(ground)) }
  if ground.is_end_disturbed { found.push(end_caution) }
  if ground.larger_trimmed_off is some(sample) {
    found.push(trimmed_peak_caution(record.timeline, sample))
  }

  found += Channel.all
    .filter(channel => ground.has_hit_trimmed_off(channel))
    .map(trimmed_hit_caution)
  if not record.has_times {
    found.push("The rows have no times. Repeated or lost rows can't be found without times.")
  }

  found
}

// On the channels that are stuck or wrap. One that hit the limit is clipped, which says more.
fn jump_cautions(timeline: Timeline, ground: Ground) -> List<Text> {
  var found = List<Text>()
  for channel in Channel.all {
    if not ground.marks_on(channel).clipped.is_empty() { continue }
    if ground.stuck_run_on(channel) is some(run) {
      found.push(stuck_caution(timeline, ground.kept, channel, run))
    }

    if ground.wrap_on(channel) is some(at) {
      found.push(wrap_caution(timeline, ground.kept, channel, at))
    }
  }

  found
}

fn spike_caution(timeline: Timeline, ground: Ground, channel: Channel) -> Text {
  spikes = ground.spikes_on(channel)
  first = time_of(timeline, ground.kept.from + spikes[0])
  if spikes.size == 1 {
    "{channel.label} has 1 spike at {first}. If it's a bad count then strike it out in the list of gaps and clipping."
  } else {
    "{channel.label} has {spikes.size} spikes. The first is at {first}. If they're bad counts then strike them out in the list of gaps and clipping."
  }
}

fn trimmed_peak_caution(timeline: Timeline, sample: Sample) -> Text {
  "A larger acceleration than any that's kept was trimmed off on {sample.channel.label} at {time_of(timeline, sample.index)}."
}

fn trimmed_hit_caution(channel: Channel) -> Text {
  "{channel.label} hit the limit in what's trimmed off. The peaks that it feeds are still clipped."
}

fn flat_top_caution(channel: Channel, tops: [i32]) -> Text {
  counts = tops.map(count => "{count}").join(" and ")
  "{channel.label} has a flat top at {counts} counts. It may have clipped there. Check the limit."
}

fn stuck_caution(timeline: Timeline, kept: Span, channel: Channel, run: Span) -> Text {
  stretch = describe_stretch(timeline, Span { from: kept.from + run.from, to: kept.from + run.to })
  "{channel.label} is stuck {stretch}. If the logger padded a dropout there then strike it out in step 1."
}

fn wrap_caution(timeline: Timeline, kept: Span, channel: Channel, at: Size) -> Text {
  "{channel.label} wraps at {time_of(timeline, kept.from + at)}. It may have passed the limit there and come round from the other end."
}

fn dead_caution(channel: Channel) -> Text {
  "{channel.label} never changes. If it's disconnected then every peak that it feeds is wrong."
}

fn start_caution(ground: Ground) -> Text {
  "The ground isn't still in the first {rest_seconds(ground)} s{of_the_trim(ground)}. The offset may be wrong unless you shorten the rest in step 3. If the record began late then the peak may have been missed."
}

const end_caution = "The ground is still moving at the end or the shaking is little above the noise. The peak may have been missed."

fn rest_seconds(ground: Ground) -> Text {
  plain((F64(ground.rest_samples) / ground.hertz).round_to(2))
}

// Other times count from the whole record's first sample, so the rest has to say if it doesn't.
pub fn of_the_trim(ground: Ground) -> Str {
  if ground.kept.from > 0 { " of the trim" } else { "" }
}

// Every suspect peak has a caution that says why, about its record or a channel that feeds it.
pub proof fn a_suspect_peak_is_explained(
  record: Record,
  cleanup: Cleanup,
  corner: Choice,
  order: Order,
  quantity: Quantity,
  direction: Direction,
) {
  claim if Ground(record.timeline, cleanup) returns ground
      and Analysis(ground, corner, order) returns analysis
      and analysis.peak(quantity, direction).verdict == :suspect
      and cautions(record, ground) returns said {
    (ground.is_rest_disturbed and said.has(start_caution(ground)))
      or (ground.is_end_disturbed and said.has(end_caution))
      or any channel: Channel {
        tops = ground.flat_tops_on(channel)
        feeds(channel, direction, cleanup.azimuth)
          and ((ground.is_dead(channel) and said.has(dead_caution(channel)))
            or (not ground.spikes_on(channel).is_empty()
              and if spike_caution(record.timeline, ground, channel) returns caution {
                said.has(caution)
              })
            or (ground.stuck_run_on(channel) is some(run)
              and if stuck_caution(record.timeline, ground.kept, channel, run) returns caution {
                said.has(caution)
              })
            or (ground.wrap_on(channel) is some(at)
              and if wrap_caution(record.timeline, ground.kept, channel, at) returns caution {
                said.has(caution)
              })
            or (not tops.is_empty()
              and if flat_top_caution(channel, tops) returns caution { said.has(caution) }))
      }
  }

  if Ground(record.timeline, cleanup) returns ground {
    // Some cautions are left out if their channel hit the limit, but then the peak is clipped.
    prove every channel: Channel {
      if feeds(channel, direction, cleanup.azimuth)
          and ground.marks_on(channel).clipped.first() is some(span) {
        covers(ground.marks_on(channel).clipped, span.from)
          and covers(ground.marks_along(direction).clipped, span.from)
      }
    }

    prove every channel: Channel {
      if feeds(channel, direction, cleanup.azimuth)
          and ground.marks_along(direction).clipped.is_empty() {
        ground.marks_on(channel).clipped.is_empty()
      }
    }

    if Analysis(ground, corner, order) returns analysis
        and analysis.peak(quantity, direction).verdict == :suspect {
      prove ground.is_suspect(direction) and ground.marks_along(direction).clipped.is_empty()
    }
  }
}
