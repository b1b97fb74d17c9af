// The rows of the page's two tables.
import fields
import ./motion/analysis { Analysis }
import ./motion/ground { Ground }
import ./motion/motion { Quantity }
import ./record/marks { Span, runs }
import ./record/station { Channel }
import ./record/strikes { Strike, struck_samples }
import ./record/timeline { Timeline }

// One quantity's three peaks with one filter.
pub data TrialRow { corner: F64, poles: Int, north: F64, east: F64, up: F64, is_chosen: Bool }
pub TrialRow is fields.Fields

pub fn trial_rows(analysis: Analysis, quantity: Quantity) -> List<TrialRow> {
  north = analysis.peak(quantity, :north).judged.trials
  east = analysis.peak(quantity, :east).judged.trials
  up = analysis.peak(quantity, :up).judged.trials
  List.filled_by(north.size, i => TrialRow {
    corner: north[i].filter.corner(),
    poles: north[i].filter.order.poles,
    north: north[i].value,
    east: east[i].value,
    up: up[i].value,
    is_chosen: north[i].filter == analysis.filter,
  })
}

// A marked stretch or a spike. `first` is its first sample, which is `start` seconds in.
pub data FlawRow { what: Text, channel: Text, start: F64, samples: Int, first: Int }
pub FlawRow is fields.Fields

const spike_label = "Spike"

// If the row is a spike, this strikes out just that count.
pub fn FlawRow.remedy(self) -> Strike? {
  if @what != spike_label { return none }
  channel = try Channel.all.first_where(channel => channel.label == @channel)
  Strike { span: Span { from: @first, to: @first + 1 }, channel }
}

pub fn flaw_rows(timeline: Timeline, ground: Ground) -> List<FlawRow> {
  var rows = List<FlawRow>()
  for channel in Channel.all {
    marks = ground.marks_on(channel)
    struck = struck_samples(ground.cleanup.strikes, channel, timeline.size)
    for gap in marks.filled {
      for part in parts_where(gap, index => not struck[index]) {
        rows.push(flaw(cause_of(part, timeline, channel), channel, part, timeline))
      }

      for part in parts_where(gap, index => struck[index]) {
        rows.push(flaw("Filled: struck out", channel, part, timeline))
      }
    }

    for clip in marks.clipped {
      rows.push(flaw("At the sensor's limit", channel, clip, timeline))
    }

    for fault in ground.faults_on(channel) {
      :spikes(indexes) = fault else continue
      for index in indexes {
        rows.push(flaw(spike_label, channel, Span { from: index, to: index + 1 }, timeline))
      }
    }
  }

  rows
}

fn parts_where(span: Span, is_wanted: fn(Size) -> Bool) -> List<Span> {
  runs(List.filled_by(span.size(), i => is_wanted(span.from + i)))
    .map(part => Span { from: span.from + part.from, to: span.from + part.to })
}

fn flaw(what: Str, channel: Channel, span: Span, timeline: Timeline) -> FlawRow {
  FlawRow {
    what,
    channel: channel.label,
    start: timeline.seconds(span.from),
    samples: span.size(),
    first: span.from,
  }
}

fn cause_of(gap: Span, timeline: Timeline, channel: Channel) -> Str {
  require gap.to <= timeline.size
  spec readings = timeline.readings(channel)[gap.from..gap.to]
  claim (result == "Filled: never arrived") == every reading in readings { reading is none }
  claim (result == "Filled: copies disagree") == every reading in readings { reading is not none }

  missing = timeline.readings(channel)[gap.from..gap.to].count(reading => reading is none)
  if missing == gap.size() {
    "Filled: never arrived"
  } else if missing == 0 {
    "Filled: copies disagree"
  } else {
    "Filled: missing or disputed"
  }
}
