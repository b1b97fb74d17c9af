// The files that the page saves. Each says how it was made, and carries its own warnings.
import ./motion/analysis { Analysis }
import ./motion/ground { Ground }
import ./motion/horizontal { HorizontalPeak }
import ./motion/motion { Quantity }
import ./motion/rotation { Direction, feeds, sources }
import ./motion/verdict { Judged }
import ./record/marks { is_clipped, is_filled }
import ./record/record { Record }
import ./record/station { Azimuth, Channel, hertz }
import ./record/strikes { Measured }
import ./record/timeline { Timeline }
import ./words/cautions { cautions }
import ./words/findings { when_and_where }
import ./words/times { describe_stretch, describe_strike, of_the_trim }

// A row for each kept sample: its time, nine values, and a flag for each direction.
pub fn record_csv(record: Record, ground: Ground, analysis: Analysis) -> Text {
  claim if sample_rows(record.timeline, ground, analysis) returns rows {
    result.ends_with(rows.join(""))
  }

  claim if preamble(record, ground, analysis) returns start { result.starts_with(start) }

  var text = preamble(record, ground, analysis) + "time_s"
  for quantity in Quantity.all {
    for direction in Direction.all { text += ",{direction.name}_{quantity.name}" }
  }

  text += ",north_flag,east_flag,up_flag\n"
  text + sample_rows(record.timeline, ground, analysis).join("")
}

fn sample_rows(timeline: Timeline, ground: Ground, analysis: Analysis) -> List<Text> {
  claim result.size == ground.kept.size()

  // The flags go by the azimuth that the values were rotated with, which may not be the pasted one.
  claim every place, row in result {
    index = ground.kept.from + place
    measured = Measured(timeline, ground.cleanup.strikes)
    north = flag_at(timeline, measured, ground.cleanup.azimuth, :north, index)
    east = flag_at(timeline, measured, ground.cleanup.azimuth, :east, index)
    up = flag_at(timeline, measured, ground.cleanup.azimuth, :up, index)
    row.ends_with(",{north.name},{east.name},{up.name}\n")
  }

  measured = Measured(timeline, ground.cleanup.strikes)
  List.filled_by(ground.kept.size(), place => {
    index = ground.index_at(place)
    flags = Direction.all.map(
      direction => flag_at(timeline, measured, ground.cleanup.azimuth, direction, index)
    )
    values_at(timeline.seconds(index), analysis, place)
      + ",{flags[0].name},{flags[1].name},{flags[2].name}\n"
  })
}

fn values_at(seconds: F64, analysis: Analysis, place: Size) -> Text {
  var cells = seconds.to_fixed(6)
  for quantity in Quantity.all {
    for lane in analysis.motion.of(quantity).lanes { cells += ",{lane[place].to_fixed(6)}" }
  }

  cells
}

type Flag = measured | filled | clipped | filled_and_clipped

fn flag_at(
  timeline: Timeline,
  measured: Measured,
  azimuth: Azimuth,
  direction: Direction,
  index: Size,
) -> Flag {
  require index < timeline.size and measured.size == timeline.size
  claim (result is :filled | :filled_and_clipped) == any channel: Channel {
    feeds(channel, direction, azimuth) and measured.on(channel)[index] is none
  }

  claim (result is :clipped | :filled_and_clipped) == any channel: Channel {
    feeds(channel, direction, azimuth) and timeline.is_clipped_at(channel, index)
  }

  channels = sources(direction, azimuth)
  match (is_filled(measured, channels, index), is_clipped(timeline, channels, index)) {
    (false, false) => :measured
    (true, false) => :filled
    (false, true) => :clipped
    (true, true) => :filled_and_clipped
  }
}

// A row for each peak with each nearby filter. The verdict is that of the chosen filter's peak.
pub fn peaks_csv(record: Record, ground: Ground, analysis: Analysis) -> Text {
  claim if preamble(record, ground, analysis) returns start { result.starts_with(start) }

  var text = preamble(record, ground, analysis)
  text += "quantity,direction,corner_hz,poles,is_chosen,peak,verdict\n"
  for peak in analysis.all_peaks() {
    for trial in peak.judged.trials {
      filter =
        "{trial.filter.corner()},{trial.filter.order.poles},{trial.filter == analysis.filter}"
      text += "{peak.quantity.name},{peak.direction.name},{filter},{trial.value.to_fixed(6)},{peak.judged.verdict.name}\n"
    }
  }

  text
}

fn preamble(record: Record, ground: Ground, analysis: Analysis) -> Text {
  notes(record, ground, analysis).map(line => "# {as_one_cell(line)}\n").join("")
}

fn notes(record: Record, ground: Ground, analysis: Analysis) -> List<Text> {
  // No trim or strike is hidden, and nor is a caution.
  claim if ground.cleanup.trim is some(kept) {
    result.has("trim: kept {describe_stretch(record.timeline, kept)}")
  }

  claim every strike in ground.cleanup.strikes {
    result.has("strike: {describe_strike(record.timeline, strike)}")
  }

  claim if cautions(record, ground) returns said {
    every caution in said { result.has("caution: {caution}") }
  }

  cleanup = ground.cleanup
  limits = record.station.limits
  var lines: List<Text> = [
    "station: {record.station.name}",
    "start: {record.start}",
    "rate: {hertz(record.station.rate)}",
    "gain: {cleanup.gains.map(gain => "{gain}").join(" ")}",
    "limit: {limits.low} {limits.high}",
    "azimuth: {cleanup.azimuth}",
    "offset: mean of the first {cleanup.rest_seconds} s{of_the_trim(ground)}",
    "gaps filled with: {cleanup.fill.label.lower_ascii()}",
    "filter: Butterworth high-pass at {analysis.filter.corner()} Hz with {analysis.filter.order.poles} poles each way",
    "units: cm and s",
  ]
  if record.is_simulated {
    lines.push("simulated: This example was made up by the page. No station recorded it.")
  }

  if cleanup.trim is some(kept) {
    lines.push("trim: kept {describe_stretch(record.timeline, kept)}")
  }

  for strike in cleanup.strikes {
    lines.push("strike: {describe_strike(record.timeline, strike)}")
  }

  for caution in cautions(record, ground) { lines.push("caution: {caution}") }
  for peak in analysis.all_peaks() {
    name = "{peak.direction.name} {peak.quantity.name}"
    lines.push("peak {name}: {peak.judged.value.to_fixed(6)} - {judgment(peak.judged)}")
  }

  for quantity in Quantity.all {
    lines.push(horizontal_note(record.timeline, analysis.horizontal_peak(quantity)))
  }

  lines
}

fn horizontal_note(timeline: Timeline, peak: HorizontalPeak) -> Text {
  size = peak.judged.value.to_fixed(6)
  when = when_and_where(timeline, peak, " degrees")
  "peak horizontal {peak.quantity.name}: {size} {when} - {judgment(peak.judged)}"
}

fn judgment(judged: Judged) -> Text {
  "{judged.verdict.label}{if judged.hides_gaps() { " - Has filled gaps" } else { "" }}"
}

// A station's name comes from outside, so it mustn't be able to start a cell that holds a formula.
fn as_one_cell(line: Str) -> Text {
  var cell = ""
  for character in line.chars {
    if character is not ',' | ';' | '"' | '\t' | '\r' { cell.push_char(character) }
  }

  cell
}

pub fn file_name(record: Record, contents: Str) -> Text {
  "{record.station.name.first_bytes(60).trim()} - {contents}.csv"
}
