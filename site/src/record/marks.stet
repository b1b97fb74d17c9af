// The stretches of a channel that can't be taken at face value.
import ./station { Channel }
import ./strikes { Measured }
import ./timeline { Timeline }

// The samples from `from` up to, but not including, `to`.
pub data Span { from: Size, to: Size } where from < to

pub fn Span.size(self) -> Size { @to - @from }

pub fn Span.has(self, index: Int) -> Bool { @from <= index < @to }

// The parts of these spans that are `kept`, counting from its first sample.
pub fn within(kept: Span, spans: [Span]) -> List<Span> {
  claim every span in result { span.to <= kept.size() }
  claim every place in 0..kept.size() { covers(result, place) == covers(spans, kept.from + place) }

  var parts = List<Span>()
  for span in spans {
    (from, to) = (max(span.from, kept.from), min(span.to, kept.to))
    if from < to {
      parts.push(Span { from: from - kept.from, to: to - kept.from })
    }
  }

  parts
}

// What's before and after the samples that are `kept`, out of `size`.
pub fn outside(kept: Span, size: Size) -> List<Span> {
  claim every index in 0..size { covers(result, index) != kept.has(index) }

  var parts = List<Span>()
  if kept.from > 0 { parts.push(Span { from: 0, to: kept.from }) }
  if kept.to < size { parts.push(Span { from: kept.to, to: size }) }
  parts
}

pub spec fn covers(spans: [Span], index: Int) -> Bool {
  any span in spans { span.from <= index < span.to }
}

// Returns each unbroken run of true flags.
pub fn runs(flags: [Bool]) -> List<Span> {
  claim every span in result { span.to <= flags.size }
  claim every index in 0..flags.size { covers(result, index) == flags[index] }

  var spans = List<Span>(), from: Size = 0
  for index, flag in flags {
    invariant from <= index and every span in spans { span.to <= from }

    // The run that starts at `from` is still open.
    invariant every i in from..index { flags[i] }

    // The spans are right up to there.
    invariant every i in 0..from { covers(spans, i) == flags[i] }

    if flag { continue }
    if from < index { spans.push(Span { from, to: index }) }
    from = index + 1
  }

  if from < flags.size { spans.push(Span { from, to: flags.size }) }
  spans
}

pub data Marks { filled: List<Span>, clipped: List<Span> }

// Marks a series that's made from these channels, wherever any of them was filled or clipped.
// Only what's `kept` is filled, but a hit counts wherever it is.
pub fn Marks.new(timeline: Timeline, measured: Measured, kept: Span, sources: [Channel]) -> Marks {
  require measured.size == timeline.size
  claim every span in result.filled { span.to <= timeline.size }
  claim every span in result.clipped { span.to <= timeline.size }
  claim every index in 0..timeline.size {
    covers(result.filled, index) == (kept.has(index) and is_filled(measured, sources, index))
  }

  claim every index in 0..timeline.size {
    covers(result.clipped, index) == is_clipped(timeline, sources, index)
  }

  Marks {
    filled: runs(
      List.filled_by(
        timeline.size,
        index => kept.has(index) and is_filled(measured, sources, index),
      )
    ),
    clipped: runs(List.filled_by(timeline.size, index => is_clipped(timeline, sources, index))),
  }
}

pub fn is_filled(measured: Measured, sources: [Channel], index: Size) -> Bool {
  require index < measured.size

  sources.any(channel => measured.on(channel)[index] is none)
}

pub fn is_clipped(timeline: Timeline, sources: [Channel], index: Size) -> Bool {
  require index < timeline.size

  sources.any(channel => timeline.is_clipped_at(channel, index))
}

expect runs([]) == []
expect runs([true, true, false, false, true]) == [Span { from: 0, to: 2 }, Span { from: 4, to: 5 }]
