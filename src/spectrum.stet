// Spectra over the n sampled wavelengths.

import arrays
import math

pub data Spectrum<n> { bands: [F64; n] }

pub Spectrum is vector

pub fn Spectrum.flat<n>(value: F64) -> Spectrum<n> { Spectrum { bands: [value; n] } }

internal fn Spectrum.of<n>(value_in: fn(Int) -> F64) -> Spectrum<n> {
  Spectrum { bands: arrays.filled_by(band => value_in(band)) }
}

internal fn Spectrum.dot<n>(self, other: Spectrum<n>) -> F64 { math.dot(@bands, other.bands) }
