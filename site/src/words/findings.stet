// What the page says about the peaks.
import ../motion/analysis { Analysis }
import ../motion/horizontal { HorizontalPeak }
import ../motion/verdict { Judged }
import ../record/timeline { Timeline }
import ./numbers { percent_change }
import ./times { rough_time_of }

// When a horizontal peak comes, and where it points.
pub fn when_and_where(timeline: Timeline, peak: HorizontalPeak, degrees: Str) -> Text {
  time = "at {rough_time_of(timeline, peak.index)}"
  if peak.bearing is some(bearing) { "{time} toward {bearing}{degrees}" } else { time }
}

pub fn spread(judged: Judged) -> Text {
  low = percent_change(judged.change_to(judged.lowest()))
  high = percent_change(judged.change_to(judged.highest()))
  if low == high { "under 1%" } else { "{low} to {high}" }
}

// What someone who reads nothing else should know about the peaks.
pub fn headline(analysis: Analysis) -> Text {
  peaks = analysis.all_peaks()
  steady = peaks.count(peak => peak.judged.verdict == :steady)
  clipped = peaks.count(peak => peak.judged.verdict == :clipped)
  suspect = peaks.count(peak => peak.judged.verdict == :suspect)
  var text = match steady {
    9 => "All 9 peaks are steady."
    0 => "None of the 9 peaks is steady."
    1 => "1 of the 9 peaks is steady."
    else => "{steady} of the 9 peaks are steady."
  }

  if clipped > 0 {
    text += " {clipped} are clipped, which no filter can repair."
  }

  if suspect > 0 {
    text += " {suspect} are from a suspect record: see the cautions above."
  }

  movers = peaks.filter(peak => peak.judged.verdict is :shifting | :sensitive)
  if movers.max_by(peak => peak.judged.widest_change()) is some(worst) {
    among = if clipped + suspect > 0 { " of the rest" } else { "" }
    name = "{worst.direction.name} {worst.quantity.name}"
    text += " The most sensitive{among} is {name}: {spread(worst.judged)}."
  }

  text
}
