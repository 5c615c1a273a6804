// Spectra over the n sampled wavelengths.

import math

pub data Spectrum<n> { bands: [F64; n] }

pub Spectrum is vector

pub fn Spectrum.flat<n>(value: F64) -> Spectrum<n> { Spectrum { bands: [value; n] } }

internal fn Spectrum.of<n>(value_in: fn(Int) -> F64) -> Spectrum<n> {
  var bands = [0.0; n]
  for band in 0..n { bands[band] = value_in(band) }
  Spectrum { bands }
}

internal fn Spectrum.dot<n>(self, other: Spectrum<n>) -> F64 { math.dot(@bands, other.bands) }
