// The stretches of a channel that can't be taken at face value.
import ./station { Channel }
import ./timeline { Timeline }

// The samples from `from` up to, but not including, `to`.
pub data Span { from: Size, to: Size } where from < to

pub fn Span.size(self) -> Size { @to - @from }

pub spec fn covers(spans: [Span], index: Int) -> Bool {
  any span in spans { span.from <= index < span.to }
}

// Returns each unbroken run of true flags.
pub fn runs(flags: [Bool]) -> List<Span> {
  claim every span in result { span.to <= flags.size }
  claim every index in 0..flags.size { covers(result, index) == flags[index] }

  var spans = List<Span>(), from: Size = 0
  for index, flag in flags {
    invariant from <= index and every span in spans { span.to <= from }
    invariant every i in from..index { flags[i] }
    invariant every i in 0..from { covers(spans, i) == flags[i] }

    if flag { continue }
    if from < index { spans.push(Span { from, to: index }) }
    from = index + 1
  }

  if from < flags.size { spans.push(Span { from, to: flags.size }) }
  spans
}

pub data Marks { filled: List<Span>, clipped: List<Span> }

pub fn Marks.new(timeline: Timeline, channel: Channel) -> Marks {
  claim every index in 0..timeline.size {
    covers(result.filled, index) == (timeline.measured(channel, index) is none)
  }

  claim every index in 0..timeline.size {
    covers(result.clipped, index) == timeline.is_clipped_at(channel, index)
  }

  Marks {
    filled: runs(List.filled_by(timeline.size, index => timeline.measured(channel, index) is none)),
    clipped: runs(List.filled_by(timeline.size, index => timeline.is_clipped_at(channel, index))),
  }
}

expect runs([]) == []
expect runs([true, true, false, false, true]) == [Span { from: 0, to: 2 }, Span { from: 4, to: 5 }]
