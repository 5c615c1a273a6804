// Turns a reflectance spectrum into the colour that it has under an illuminant.

import ./cie
import ./colour { Lab }
import ./spectrum { Spectrum }

// The CIE's standard lights: a print viewing booth (d50), daylight (d65), a tungsten bulb (a), a
// cool white tube (f2) and a shop's triphosphor tube (f11, or TL84).
pub type Illuminant = d50 | d65 | a | f2 | f11

// What each band adds to X, Y and Z under one illuminant. Each of the three adds up to 1.
pub type Light<n> { x: Spectrum<n>, y: Spectrum<n>, z: Spectrum<n> }

// The wavelengths have to rise.
pub fn Light.new<n>(illuminant: Illuminant, wavelengths: [Int; n]) -> Light<n> {
  require n > 0

  Light {
    x: weights(cie.x_bar, illuminant, wavelengths),
    y: weights(cie.y_bar, illuminant, wavelengths),
    z: weights(cie.z_bar, illuminant, wavelengths),
  }
}

pub fn Light.colour_of<n>(self, reflectance: Spectrum<n>) -> Lab {
  Lab.from_relative_xyz(@x.dot(reflectance), @y.dot(reflectance), @z.dot(reflectance))
}

// Reflectance is taken to be linear between samples and level beyond them, so each row of the
// tables is shared between the bands on either side of it. Reading the tables only at the sampled
// wavelengths would miss a fluorescent lamp's narrow lines.
fn weights<n>(
  sensitivity: [F64; cie.rows],
  illuminant: Illuminant,
  wavelengths: [Int; n],
) -> Spectrum<n> {
  require n > 0

  var sums = Spectrum<n>.flat(0.0), total = 0.0
  for row in 0..cie.rows {
    wavelength = cie.first_wavelength + cie.step * row
    weight = sensitivity[row] * power(illuminant, row)
    total += weight
    match wavelengths.find_where(sampled => sampled >= wavelength) {
      none => sums.bands[n - 1] += weight
      some(0) => sums.bands[0] += weight
      some(above) => {
        (low, high) = (F64(wavelengths[above - 1]), F64(wavelengths[above]))
        share = (F64(wavelength) - low) / (high - low)
        sums.bands[above] += weight * share
        sums.bands[above - 1] += weight * (1.0 - share)
      }
    }
  }

  sums / total
}

fn power(illuminant: Illuminant, row: Int) -> F64 {
  require 0 <= row < cie.rows

  match illuminant {
    :d50 => (cie.d50[row / 2] + cie.d50[(row + 1) / 2]) / 2.0
    :d65 => (cie.d65[row / 2] + cie.d65[(row + 1) / 2]) / 2.0
    :a => tungsten_power(F64(cie.first_wavelength + cie.step * row))
    :f2 => cie.f2[row]
    :f11 => cie.f11[row]
  }
}

// The CIE defines illuminant A by Planck's law with these constants.
fn tungsten_power(wavelength: F64) -> F64 {
  (560.0 / wavelength).powi(5) / (1.435e7 / (2848.0 * wavelength)).expm1()
}
