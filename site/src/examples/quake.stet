// A made-up earthquake. It's a sum of wavelets, so its true displacement is known exactly.
import math { tau }
import random

// A train of waves that begins at `onset` and dies away over about `seconds`. Its frequencies are
// in hertz, and `across` and `upward` are the size of a typical wavelet in cm/s².
pub data Phase {
  onset: F64,
  seconds: F64,
  lowest: F64,
  highest: F64,
  count: Int,
  across: F64,
  upward: F64,
}

// A few cycles of one frequency under a bell curve. `size` is in cm.
data Wavelet { center: F64, width: F64, omega: F64, phase: F64, size: F64 }

// The motion in one direction.
pub type Shaking { wavelets: List<Wavelet> }

pub fn Shaking.new(phases: [Phase], is_upward: Bool, edit rng: random.Rng) -> Shaking {
  var wavelets = List<Wavelet>()
  for phase in phases {
    strength = if is_upward { phase.upward } else { phase.across }
    for _ in 0..phase.count {
      frequency = phase.lowest * (phase.highest / phase.lowest).pow(rng.float())
      (omega, width, lateness) = (tau * frequency, 0.7 / frequency, rng.float().powi(2))
      wavelets.push(Wavelet {
        center: phase.onset + 1.5 * width + lateness * phase.seconds,
        width,
        omega,
        phase: tau * rng.float(),
        size: strength * (0.5 + rng.float()) * (-3.0 * lateness).exp() / (omega * omega),
      })
    }
  }

  Shaking { wavelets }
}

pub fn Shaking.displacement(self, t: F64) -> F64 {
  var total = 0.0
  for wavelet in @wavelets {
    u = (t - wavelet.center) / wavelet.width
    total += wavelet.size * (-u * u).exp()
      * (wavelet.omega * (t - wavelet.center) + wavelet.phase).cos()
  }

  total
}

// The second derivative of `displacement`.
pub fn Shaking.acceleration(self, t: F64) -> F64 {
  var total = 0.0
  for wavelet in @wavelets {
    Wavelet { center, width, omega, phase, size } = wavelet
    u = (t - center) / width
    if u.abs() > 4.0 { continue }
    angle = omega * (t - center) + phase
    in_phase = (4.0 * u * u - 2.0) / (width * width) - omega * omega
    total += size * (-u * u).exp()
      * (in_phase * angle.cos() + 4.0 * u * omega / width * angle.sin())
  }

  total
}
