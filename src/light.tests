fn spaced<n>(first: Int, step: Int) -> [Int; n] {
  var wavelengths = [0; n]
  for band in 0..n { wavelengths[band] = first + step * band }
  wavelengths
}

fn white_total(sensitivity: [F64; cie.rows], illuminant: Illuminant) -> F64 {
  var total = 0.0
  for row, value in sensitivity { total += value * power(illuminant, row) }
  total
}

test "the observer's columns add up to the CIE's check sums" {
  expect cie.x_bar.sum().is_near(21.371524, 1e-9)
  expect cie.y_bar.sum().is_near(21.371327, 1e-9)
  expect cie.z_bar.sum().is_near(21.371540, 1e-9)
}

test "each illuminant has its published white point" {
  (illuminant, x, z) = each(
    (Illuminant.d50, 96.42, 82.51),
    (Illuminant.d65, 95.04, 108.88),
    (Illuminant.a, 109.85, 35.58),
    (Illuminant.f2, 99.19, 67.39),
    (Illuminant.f11, 100.96, 64.35),
  )

  scale = 100.0 / white_total(cie.y_bar, illuminant)
  expect (white_total(cie.x_bar, illuminant) * scale).is_near(x, 0.005)
  expect (white_total(cie.z_bar, illuminant) * scale).is_near(z, 0.005)
}

test "a flat spectrum is the same grey under every light, however it's sampled" {
  illuminant = each(Illuminant.all)
  wavelengths = each([400, 550, 700], [300, 301, 900], [500, 503, 611], [1, 500, Int.max_value()])
  grey = Light(illuminant, wavelengths).colour_of(Spectrum.flat(0.125))
  expect grey.offset_to(Lab { l: 42, a: 0, b: 0 }).length() < 1e-9
}

// This only bends at wavelengths that are sampled below, so interpolating it loses nothing.
fn ramp(wavelength: Int) -> F64 { F64(wavelength.clamp(400, 700) - 380) / 400.0 }

fn colour_of_ramp<n>(illuminant: Illuminant, wavelengths: [Int; n]) -> Lab {
  Light(illuminant, wavelengths).colour_of(Spectrum.of(band => ramp(wavelengths[band])))
}

fn ramp_ratio(sensitivity: [F64; cie.rows], illuminant: Illuminant) -> F64 {
  seen = Spectrum<cie.rows>.of(row => sensitivity[row] * ramp(380 + 5 * row)).bands
  white_total(seen, illuminant) / white_total(sensitivity, illuminant)
}

test "coarse, fine and uneven samples give the colour of the plain sum over the tables" {
  illuminant = each(Illuminant.all)
  expected = Lab.from_relative_xyz(
    ramp_ratio(cie.x_bar, illuminant),
    ramp_ratio(cie.y_bar, illuminant),
    ramp_ratio(cie.z_bar, illuminant),
  )

  expect colour_of_ramp(illuminant, spaced<16>(400, 20)).offset_to(expected).length() < 1e-9
  expect colour_of_ramp(illuminant, spaced<471>(360, 1)).offset_to(expected).length() < 1e-9
  expect colour_of_ramp(illuminant, [400, 433, 587, 700]).offset_to(expected).length() < 1e-9
}
