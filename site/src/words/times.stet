// How the page writes times, and stretches of time.
import ../motion/ground { Ground }
import ../record/marks { Span }
import ../record/strikes { Strike }
import ../record/timeline { Timeline }
import ./numbers { plain }

// When a sample was taken, counting from the whole record's first.
pub fn time_of(timeline: Timeline, index: Int) -> Text {
  "{plain(timeline.seconds(index).round_to(3))} s"
}

// The same, to a tenth of a second.
pub fn rough_time_of(timeline: Timeline, index: Int) -> Text {
  "{timeline.seconds(index).to_fixed(1)} s"
}

// Both ends are included, as they are when a stretch is typed in.
pub fn describe_stretch(timeline: Timeline, span: Span) -> Text {
  "from {plain(timeline.seconds(span.from))} to {plain(timeline.seconds(span.to - 1))} s"
}

pub fn describe_strike(timeline: Timeline, strike: Strike) -> Text {
  "{strike.channel?.label else "All channels"} {describe_stretch(timeline, strike.span)}"
}

// Other times count from the whole record's first sample, so the rest has to say if it doesn't.
pub fn of_the_trim(ground: Ground) -> Str {
  if ground.kept.from > 0 { " of the trim" } else { "" }
}
