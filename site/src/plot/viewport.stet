// The stretch of a record that's in view, measured in samples.

const narrowest = 20.0

pub type Viewport { pub readonly from: F64, pub readonly width: F64, last: F64 }

// A view of a whole record that has this many samples.
pub fn Viewport.new(size: Size) -> Viewport {
  last = F64(max(size - 1, 1))
  Viewport { from: 0.0, width: last, last }
}

// How far across the view a sample is, from 0 at the left edge to 1 at the right.
pub fn Viewport.share_of(self, index: F64) -> F64 { (index - @from) / @width }

// The same view, for a trace that begins at the record's sample `first`.
pub fn Viewport.counting_from(self, first: Size) -> Viewport {
  Viewport { from: @from - F64(first), width: @width, last: @last - F64(first) }
}

// The samples to draw, out of `size`. They go just past each edge, so that a line reaches it.
pub fn Viewport.visible(self, size: Size) -> (Size, Size) {
  (@from.floor().to_int_clamped(0, size), ((@from + @width).ceil() + 1.0).to_int_clamped(0, size))
}

// The sample that's nearest to a share of the width, out of `size`.
pub fn Viewport.index_at(self, share: F64, size: Size) -> Size {
  (@from + share.clamp(0.0, 1.0) * @width).round().to_int_clamped(0, max(size - 1, 0))
}

// The sample that's a hundredth of the view to one side of another, or else the very next one. From
// outside the view, it's the one in the middle.
pub fn Viewport.step_from(self, index: Size?, direction: Int, size: Size) -> Size {
  if index is some(start) and @index_at(0.0, size) <= start <= @index_at(1.0, size) {
    @index_at(@share_of(F64(start) + F64(direction) * max(@width / 100.0, 1.0)), size)
  } else {
    @index_at(0.5, size)
  }
}

// Zooms in by `scale`, and moves what was at one share of the width to another, as far as the
// record's ends allow.
pub fn Viewport.follow(edit self, was_at: F64, is_at: F64, scale: F64) {
  held = @from + was_at * @width
  @resize(@width / scale)
  @move_to(held - is_at * @width)
}

// Shows these samples in the middle of the view.
pub fn Viewport.focus_on(edit self, from: F64, to: F64) {
  @resize(to - from)
  @move_to((from + to - @width) / 2.0)
}

fn Viewport.resize(edit self, width: F64) { @width = width.clamp(min(narrowest, @last), @last) }

fn Viewport.move_to(edit self, from: F64) { @from = from.clamp(0.0, @last - @width) }

pub fn Viewport.can_zoom_in(self) -> Bool { @width > narrowest }

pub fn Viewport.can_zoom_out(self) -> Bool { @width < @last }
