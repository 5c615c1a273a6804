// Two-constant Kubelka-Munk theory, for a film of ink on paper.

import ./recipe { total_parts }
import ./spectrum { Spectrum }

// Above this, a coefficient's square could overflow.
pub const max_coefficient = 1e150

// Kubelka and Munk's K and S, each multiplied by the film's thickness. A mixture's are the sum of
// its inks', each scaled by its fraction.
pub data Film<n> { absorption: Spectrum<n>, scattering: Spectrum<n> }

pub Film is vector

pub fn Film.clear<n>() -> Film<n> {
  Film { absorption: Spectrum.flat(0.0), scattering: Spectrum.flat(0.0) }
}

// Adds an ink to a mixture, in parts per thousand.
pub fn Film.mix_in<n>(edit self, ink: Film<n>, parts: F64) {
  self += ink * (parts / F64(total_parts))
}

pub fn Film.reflectance_on<n>(self, paper: Spectrum<n>) -> Spectrum<n> {
  Spectrum.of(band => {
    reflectance(@absorption.bands[band], @scattering.bands[band], paper.bands[band])
  })
}

// The textbook's formula divides by S and by K, so it fails for a transparent ink or a pure white.
// This is the same formula, rearranged to hold for those too. It adds the light that the film
// scatters back to the light that reaches the paper and gets out again.
fn reflectance(k: F64, s: F64, paper: F64) -> F64 {
  depth = (k * (k + 2.0 * s)).sqrt()
  lost = -(-2.0 * depth).expm1()
  tanh = lost / (2.0 - lost)
  damping = if depth > 0.0 { tanh / depth } else { 1.0 }
  from_paper = paper * (1.0 - tanh * tanh) / (1.0 + (k + s * (1.0 - paper)) * damping)
  (s * damping + from_paper) / (1.0 + (k + s) * damping)
}
