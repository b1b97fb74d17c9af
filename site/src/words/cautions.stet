// What the page and the exports say is wrong with a record.
import ../motion/analysis { Analysis }
import ../motion/cleanup { Cleanup }
import ../motion/filter { Choice, Order }
import ../motion/ground { Ground }
import ../motion/motion { Quantity }
import ../motion/rotation { Direction, feeds }
import ../motion/whole { Sample }
import ../record/faults { Fault }
import ../record/marks { covers }
import ../record/record { Record }
import ../record/station { Channel }
import ../record/timeline { Timeline }
import ./numbers { plain }
import ./times { describe_stretch, of_the_trim, time_of }

part proofs/cautions

// What's wrong with the record, besides its marks. None has a comma, since exports drop those.
pub fn cautions(record: Record, ground: Ground) -> List<Text> {
  claim if ground.is_rest_disturbed { result.has(start_caution(ground)) }
  claim if ground.is_end_disturbed { result.has(end_caution) }

  // Each fault has its caution, but for three kinds on a channel that hit the limit.
  claim every channel: Channel {
    every fault in ground.faults_on(channel) {
      if ground.marks_on(channel).clipped.is_empty()
          or fault is not :flat_tops(_) | :stuck(_) | :wrap(_) {
        result.has(fault_caution(record.timeline, channel, fault))
      }
    }
  }

  claim if ground.larger_trimmed_off is some(sample) {
    result.has(trimmed_peak_caution(record.timeline, sample))
  }

  claim every channel: Channel {
    if ground.has_hit_trimmed_off(channel) { result.has(trimmed_hit_caution(channel)) }
  }

  var found = fault_cautions(record.timeline, ground)
  if ground.is_mostly_filled() {
    found.push(
      "Most of a channel had to be filled. Check the rate and that the times are in seconds."
    )
  }

  for channel in ground.channels_without_rest() {
    found.push(
      "{channel.label} has no counts in the first {rest_seconds(ground)} s{of_the_trim(ground)}. Its offset comes from later ones and may be wrong."
    )
  }

  if ground.is_rest_disturbed { found.push(start_caution(ground)) }
  if ground.is_end_disturbed { found.push(end_caution) }
  if ground.larger_trimmed_off is some(sample) {
    found.push(trimmed_peak_caution(record.timeline, sample))
  }

  found += Channel.all
    .filter(channel => ground.has_hit_trimmed_off(channel))
    .map(trimmed_hit_caution)
  if not record.has_times {
    found.push("The rows have no times. Repeated or lost rows can't be found without times.")
  }

  found
}

// They come by rank, and then by channel.
fn fault_cautions(timeline: Timeline, ground: Ground) -> List<Text> {
  claim every channel: Channel {
    every fault in ground.faults_on(channel) {
      if is_told(ground, channel, fault) { result.has(fault_caution(timeline, channel, fault)) }
    }
  }

  told = Channel.all.flat_map(channel => {
    ground.faults_on(channel)
      .filter(fault => is_told(ground, channel, fault))
      .map(fault => (channel, fault))
  })

  ranked = told.sorted_by(((_, fault)) => rank(fault))
  prove every channel: Channel {
    every fault in ground.faults_on(channel) {
      if is_told(ground, channel, fault) { ranked.has((channel, fault)) }
    }
  }

  ranked.map(((channel, fault)) => fault_caution(timeline, channel, fault))
}

// A hit on the limit silences the faults that it can look like, since "clipped" says more.
fn is_told(ground: Ground, channel: Channel, fault: Fault) -> Bool {
  match fault {
    :dead | :spikes(_) => true
    :flat_tops(_) | :stuck(_) | :wrap(_) => ground.marks_on(channel).clipped.is_empty()
  }
}

table rank(fault: Fault) -> Int {
  :dead                 => 0
  :spikes(_)            => 1
  :flat_tops(_)         => 2
  :stuck(_) or :wrap(_) => 3
}

fn fault_caution(timeline: Timeline, channel: Channel, fault: Fault) -> Text {
  what = match fault {
    :dead => "never changes. If it's disconnected then every peak that it feeds is wrong."
    :spikes([only]) => "has 1 spike at {time_of(timeline, only)}. If it's a bad count then strike it out in the list of gaps and clipping."
    :spikes(indexes) => "has {indexes.size} spikes. The first is at {time_of(timeline, indexes[0])}. If they're bad counts then strike them out in the list of gaps and clipping."
    :flat_tops(counts) => "has a flat top at {joined_by_and(counts)} counts. It may have clipped there. Check the limit."
    :stuck(run) => "is stuck {describe_stretch(timeline, run)}. If the logger padded a dropout there then strike it out in step 1."
    :wrap(index) => "wraps at {time_of(timeline, index)}. It may have passed the limit there and come round from the other end."
  }

  "{channel.label} {what}"
}

fn joined_by_and(counts: [i32]) -> Text { counts.map(count => "{count}").join(" and ") }

fn trimmed_peak_caution(timeline: Timeline, sample: Sample) -> Text {
  "A larger acceleration than any that's kept was trimmed off on {sample.channel.label} at {time_of(timeline, sample.index)}."
}

fn trimmed_hit_caution(channel: Channel) -> Text {
  "{channel.label} hit the limit in what's trimmed off. The peaks that it feeds are still clipped."
}

fn start_caution(ground: Ground) -> Text {
  "The ground isn't still in the first {rest_seconds(ground)} s{of_the_trim(ground)}. The offset may be wrong unless you shorten the rest in step 3. If the record began late then the peak may have been missed."
}

const end_caution = "The ground is still moving at the end or the shaking is little above the noise. The peak may have been missed."

fn rest_seconds(ground: Ground) -> Text {
  plain((F64(ground.rest_samples) / ground.hertz).round_to(2))
}
