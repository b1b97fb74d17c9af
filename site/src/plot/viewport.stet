// The stretch of a record that's in view, measured in samples.

pub type Viewport { pub readonly from: F64, pub readonly width: F64, last: F64 }

// A view of a whole record that has this many samples.
pub fn Viewport.new(size: Size) -> Viewport {
  last = F64(max(size - 1, 1))
  Viewport { from: 0.0, width: last, last }
}

// Where a sample is, from 0 at the left edge to 1 at the right.
pub fn Viewport.place_of(self, index: F64) -> F64 { (index - @from) / @width }

// The samples to draw, out of `size`. They go just past each edge, so that a line reaches it.
pub fn Viewport.visible(self, size: Size) -> (Size, Size) {
  (@from.floor().to_int_clamped(0, size), ((@from + @width).ceil() + 1.0).to_int_clamped(0, size))
}
