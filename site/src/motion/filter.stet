// A Butterworth high-pass filter. It's run forward and then backward, so it delays nothing.
import math { pi }

// Corner frequencies in hertz, a third of an octave apart, so three steps double one.
const ladder: [F64; 21] = [
  0.02, 0.025, 0.032, 0.04, 0.05, 0.063, 0.08, 0.1, 0.125, 0.16, 0.2,
  0.25, 0.32, 0.4, 0.5, 0.63, 0.8, 1.0, 1.25, 1.6, 2.0,
]

// How many steps away a corner can be and still count as nearby.
pub const reach = 3

pub type Step = Int where 0 <= it < ladder.size

// A step that can be chosen, since it has neighbors on both sides.
pub const lowest_choice = reach
pub const highest_choice = ladder.size - 1 - reach
pub type Choice = Int where lowest_choice <= it <= highest_choice

pub table Order | poles: Int {
  gentle        | 2
  steep         | 4
}

pub data Filter { step: Step, order: Order }

pub fn corner_at(step: Step) -> F64 { ladder[step] }

pub fn Filter.corner(self) -> F64 { corner_at(@step) }

// Every filter from half the chosen corner to twice it, at both orders.
pub fn nearby(step: Choice) -> List<Filter> {
  claim result.size == 14
  claim every filter: Filter { result.has(filter) == (step - 3 <= filter.step <= step + 3) }

  Order.all.flat_map(order => List.filled_by(2 * reach + 1, i => Filter {
    step: step - reach + i,
    order,
  }))
}

// How many zeros to put at each end, for the filter's ringing to die away in. This is twice what
// Converse and Brady (1992) advise. What's left grows into drift with each cycle of the corner, so
// a high corner gets at least ten seconds.
pub fn Filter.padding(self, hertz: F64) -> Size {
  seconds = max(1.5 * F64(@order.poles) / @corner(), 10.0)
  (seconds * hertz).ceil().to_int_clamped(0, 1_000_000)
}

pub fn Filter.apply(self, edit samples: List<F64>, hertz: F64) {
  claim samples.size == old samples.size

  for _ in 0..2 {
    for pair in 0..@order.poles / 2 {
      damping = (pi * F64(2 * pair + 1) / F64(2 * @order.poles)).sin()
      run_section(edit samples, @corner() / hertz, damping)
    }

    samples.reverse()
  }
}

// One pair of poles, by the bilinear transform. `corner` is a fraction of the sampling rate.
fn run_section(edit samples: List<F64>, corner: F64, damping: F64) {
  claim samples.size == old samples.size

  warped = (pi * corner).tan()
  gain = 1.0 / (1.0 + 2.0 * damping * warped + warped * warped)
  a1 = 2.0 * (warped * warped - 1.0) * gain
  a2 = (1.0 - 2.0 * damping * warped + warped * warped) * gain
  var x1 = 0.0, x2 = 0.0, y1 = 0.0, y2 = 0.0
  for i in 0..samples.size {
    x = copy samples[i]
    y = gain * (x - 2.0 * x1 + x2) - a1 * y1 - a2 * y2
    x2 = x1
    x1 = x
    y2 = y1
    y1 = y
    samples[i] = y
  }
}
