// What the page and the exports say is wrong with a record.
import ../motion/analysis { Analysis }
import ../motion/cleanup { Cleanup }
import ../motion/filter { Choice, Order }
import ../motion/ground { Ground }
import ../motion/motion { Quantity }
import ../motion/rotation { Direction, feeds }
import ../motion/whole { Sample }
import ../record/marks { Span, covers }
import ../record/record { Record }
import ../record/station { Channel }
import ../record/timeline { Timeline }
import ./numbers { plain }
import ./times { describe_stretch, of_the_trim, time_of }

part proofs/cautions

// What's wrong with the record, besides its marks. None has a comma, since exports drop those.
pub fn cautions(record: Record, ground: Ground) -> List<Text> {
  claim if ground.is_rest_disturbed { result.has(start_caution(ground)) }
  claim if ground.is_end_disturbed { result.has(end_caution) }
  claim every channel: Channel {
    if ground.is_dead(channel) { result.has(dead_caution(channel)) }
  }

  claim every channel: Channel {
    tops = ground.flat_tops_on(channel)
    if not tops.is_empty() and ground.marks_on(channel).clipped.is_empty() {
      result.has(flat_top_caution(channel, tops))
    }
  }

  claim every channel: Channel {
    if not ground.spikes_on(channel).is_empty() {
      result.has(spike_caution(record.timeline, ground, channel))
    }
  }

  claim every channel: Channel {
    if ground.stuck_run_on(channel) is some(run) and ground.marks_on(channel).clipped.is_empty() {
      result.has(stuck_caution(record.timeline, ground.kept, channel, run))
    }
  }

  claim every channel: Channel {
    if ground.wrap_on(channel) is some(at) and ground.marks_on(channel).clipped.is_empty() {
      result.has(wrap_caution(record.timeline, ground.kept, channel, at))
    }
  }

  claim if ground.larger_trimmed_off is some(sample) {
    result.has(trimmed_peak_caution(record.timeline, sample))
  }

  claim every channel: Channel {
    if ground.has_hit_trimmed_off(channel) { result.has(trimmed_hit_caution(channel)) }
  }

  var found = Channel.all.filter(channel => ground.is_dead(channel)).map(dead_caution)

  for channel in Channel.all {
    if not ground.spikes_on(channel).is_empty() {
      found.push(spike_caution(record.timeline, ground, channel))
    }
  }

  for channel in Channel.all {
    tops = ground.flat_tops_on(channel)
    if not tops.is_empty() and ground.marks_on(channel).clipped.is_empty() {
      found.push(flat_top_caution(channel, tops))
    }
  }

  // The cautions after this point only add to those on each channel.
  prove every channel: Channel {
    tops = ground.flat_tops_on(channel)
    if not tops.is_empty() and ground.marks_on(channel).clipped.is_empty() {
      found.has(flat_top_caution(channel, tops))
    }
  }

  // Those on the spikes are there too.
  prove every channel: Channel {
    if not ground.spikes_on(channel).is_empty() {
      found.has(spike_caution(record.timeline, ground, channel))
    }
  }

  found += jump_cautions(record.timeline, ground)
  if ground.is_mostly_filled() {
    found.push(
      "Most of a channel had to be filled. Check the rate and that the times are in seconds."
    )
  }

  for channel in ground.channels_without_rest() {
    found.push(
      "{channel.label} has no counts in the first {rest_seconds(ground)} s{of_the_trim(ground)}. Its offset comes from later ones and may be wrong."
    )
  }

  if ground.is_rest_disturbed { found.push(start_caution(ground)) }
  if ground.is_end_disturbed { found.push(end_caution) }
  if ground.larger_trimmed_off is some(sample) {
    found.push(trimmed_peak_caution(record.timeline, sample))
  }

  found += Channel.all
    .filter(channel => ground.has_hit_trimmed_off(channel))
    .map(trimmed_hit_caution)
  if not record.has_times {
    found.push("The rows have no times. Repeated or lost rows can't be found without times.")
  }

  found
}

// On the channels that are stuck or wrap. One that hit the limit is clipped, which says more.
fn jump_cautions(timeline: Timeline, ground: Ground) -> List<Text> {
  var found = List<Text>()
  for channel in Channel.all {
    if not ground.marks_on(channel).clipped.is_empty() { continue }
    if ground.stuck_run_on(channel) is some(run) {
      found.push(stuck_caution(timeline, ground.kept, channel, run))
    }

    if ground.wrap_on(channel) is some(at) {
      found.push(wrap_caution(timeline, ground.kept, channel, at))
    }
  }

  found
}

fn spike_caution(timeline: Timeline, ground: Ground, channel: Channel) -> Text {
  spikes = ground.spikes_on(channel)
  first = time_of(timeline, ground.kept.from + spikes[0])
  if spikes.size == 1 {
    "{channel.label} has 1 spike at {first}. If it's a bad count then strike it out in the list of gaps and clipping."
  } else {
    "{channel.label} has {spikes.size} spikes. The first is at {first}. If they're bad counts then strike them out in the list of gaps and clipping."
  }
}

fn trimmed_peak_caution(timeline: Timeline, sample: Sample) -> Text {
  "A larger acceleration than any that's kept was trimmed off on {sample.channel.label} at {time_of(timeline, sample.index)}."
}

fn trimmed_hit_caution(channel: Channel) -> Text {
  "{channel.label} hit the limit in what's trimmed off. The peaks that it feeds are still clipped."
}

fn flat_top_caution(channel: Channel, tops: [i32]) -> Text {
  counts = tops.map(count => "{count}").join(" and ")
  "{channel.label} has a flat top at {counts} counts. It may have clipped there. Check the limit."
}

fn stuck_caution(timeline: Timeline, kept: Span, channel: Channel, run: Span) -> Text {
  stretch = describe_stretch(timeline, Span { from: kept.from + run.from, to: kept.from + run.to })
  "{channel.label} is stuck {stretch}. If the logger padded a dropout there then strike it out in step 1."
}

fn wrap_caution(timeline: Timeline, kept: Span, channel: Channel, at: Size) -> Text {
  "{channel.label} wraps at {time_of(timeline, kept.from + at)}. It may have passed the limit there and come round from the other end."
}

fn dead_caution(channel: Channel) -> Text {
  "{channel.label} never changes. If it's disconnected then every peak that it feeds is wrong."
}

fn start_caution(ground: Ground) -> Text {
  "The ground isn't still in the first {rest_seconds(ground)} s{of_the_trim(ground)}. The offset may be wrong unless you shorten the rest in step 3. If the record began late then the peak may have been missed."
}

const end_caution = "The ground is still moving at the end or the shaking is little above the noise. The peak may have been missed."

fn rest_seconds(ground: Ground) -> Text {
  plain((F64(ground.rest_samples) / ground.hertz).round_to(2))
}
