// Builds the film up from the paper in thin layers, by Kubelka and Munk's differential equation.
fn layer_by_layer(k: F64, s: F64, paper: F64) -> F64 {
  layers = 2000
  var r = paper
  for _ in 0..layers {
    halfway = r + growth(k, s, r) / F64(2 * layers)
    r += growth(k, s, halfway) / F64(layers)
  }

  r
}

fn growth(k: F64, s: F64, r: F64) -> F64 { s - 2.0 * (k + s) * r + s * r * r }

test "the formula solves the differential equation" (absorption: u8, scattering: u8, paper: u8) {
  (k, s, under) = (F64(absorption) / 32.0, F64(scattering) / 32.0, F64(paper) / 255.0)
  expect reflectance(k, s, under).is_near(layer_by_layer(k, s, under), 1e-6)
}

test "a clear film shows the paper" {
  paper = Spectrum { bands: [0.0, 0.83, 1.0] }
  expect Film<3>.clear().reflectance_on(paper) == paper
}

test "a film that doesn't scatter filters the light twice" {
  expect reflectance(0.7, 0.0, 0.9).is_near(0.9 * F64(-1.4).exp(), 1e-15)
}

test "a film that hides the paper has K/S = (1 - R)^2 / 2R" {
  expect reflectance(250.0, 1000.0, each(0.0, 1.0)).is_near(0.5, 1e-15)
}

test "reflectance stays between 0 and 1 at the ends of every range" {
  extremes = [0.0, 5e-324, 1e-160, 1e-9, 1.0, 1e17, max_coefficient]
  for k in extremes {
    for s in extremes {
      for paper in [0.0, 0.5, 1.0] { expect 0.0 <= reflectance(k, s, paper) <= 1.0 + 1e-15 }
    }
  }
}
