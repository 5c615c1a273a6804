const sampled = [450, 550, 650]

fn readings(pairs: [(Int, F64)]) -> List<Reading> {
  pairs.map(((wavelength, reflectance)) => Reading { wavelength, reflectance })
}

fn paper(pairs: [(Int, F64)]) -> Spectrum<3> { reflectance_of(:paper, readings(pairs), sampled) }

fn red(rows: [(Int, F64, F64)]) -> Ink {
  Ink {
    name: "red",
    readings: rows.map(((wavelength, absorption, scattering)) => {
      InkReading { wavelength, absorption, scattering }
    }),
  }
}

test "wavelengths have to rise, and to include a visible one" {
  check_wavelengths([360, 380])
  check_wavelengths([780, 830])
  expect check_wavelengths([400, 500, 500]) fails :wavelength_out_of_order(500)
  expect check_wavelengths([0, 500]) fails :wavelength_out_of_order(0)
  expect check_wavelengths([379, 781]) fails :no_visible_wavelength
  expect check_wavelengths([]) fails :no_visible_wavelength
}

test "readings may be in any order, and unsampled ones are ignored" {
  expect paper([(650, 1.0), (360, -5.0), (450, 0.0), (550, 0.5)]).bands == [0.0, 0.5, 1.0]
}

test "a reflectance that's missing, repeated or out of range is refused" {
  expect paper([(450, 0.8), (650, 0.8)]) fails :unmeasured(:paper, 550)
  expect paper([(450, 0.8), (450, 0.7)]) fails :measured_twice(:paper, 450)
  bad = each(-0.001, 1.001, 85.0, F64.nan(), F64.infinity())
  expect paper([(450, 0.8), (550, 0.8), (650, bad)]) fails :out_of_range(:paper, 650)
}

test "an ink's film is its coefficients times the thickness" {
  made = red([(650, 0.5, 3.0), (450, 1.0, 0.0), (550, 4.0, 0.25)]).film(sampled, 2.0)
  expect made.absorption.bands == [2.0, 8.0, 1.0]
  expect made.scattering.bands == [0.0, 0.5, 6.0]
}

test "an ink with gaps passes its check, but has no film" {
  ink = red([(450, 1.0, 0.0), (551, -1.0, 0.0)])
  ink.check(sampled, 1.0)
  expect ink.film(sampled, 1.0) fails :unmeasured(:ink("red"), 550)
}

test "a coefficient that's repeated or out of range is refused" {
  twice = red([(550, 1.0, 0.0), (550, 2.0, 0.0)])
  expect twice.check(sampled, 1.0) fails :measured_twice(:ink("red"), 550)
  bad = each(-0.001, 1e150, F64.nan(), F64.infinity())
  ink = red([each((550, bad, 1.0), (550, 1.0, bad))])
  expect ink.check(sampled, 2.0) fails :out_of_range(:ink("red"), 550)
}
