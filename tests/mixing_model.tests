// A model of how a batch prints. It mixes the inks itself, and has a kitchen print the mixture as
// if it were a single ink.
import spotink { Ink, Reading, Spectrum }
import ../test/support/shop { kitchen_of, pigment, recipe_of, sampled }

pub fn printed(inks: [Ink], grams: [Int], thickness: F64 = 1.0) -> Spectrum<16> {
  var mixed = pigment("mixed", 550, 50, 0, 0)
  for at, ink in inks {
    share = thickness * F64(grams[at]) / F64(grams.sum())
    for band, reading in ink.readings {
      mixed.readings[band].absorption += share * reading.absorption
      mixed.readings[band].scattering += share * reading.scattering
    }
  }

  kitchen_of([mixed]).predict(recipe_of([(1000, "mixed")]))
}

pub fn readings(spectrum: Spectrum<16>) -> List<Reading> {
  List.filled_by(16, at => Reading { wavelength: sampled[at], reflectance: spectrum.bands[at] })
}
