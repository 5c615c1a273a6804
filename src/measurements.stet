// What a shop measures, and how it's checked and turned into spectra. Wavelengths are in nm.
// Readings may be in any order, and those at wavelengths that aren't sampled are ignored.

import ./cie
import ./film { Film, max_coefficient }
import ./refusal { Refusal, Subject }
import ./spectrum { Spectrum }

// The reflectance of the paper, a swatch or a drawdown, from 0 to 1.
pub data Reading { wavelength: Int, reflectance: F64 }

// Kubelka and Munk's K and S for an undiluted ink, per unit of thickness.
pub data InkReading { wavelength: Int, absorption: F64, scattering: F64 }

pub data Ink { name: Text, readings: List<InkReading> }

// Says whether the wavelengths rise from above 0, and include a visible one.
pub spec fn is_sampling(wavelengths: [Int]) -> Bool {
  (every at, nm in wavelengths {
    nm > if at == 0 { 0 } else { wavelengths[at - 1] }
  }) and any nm in wavelengths { 380 <= nm <= 780 }
}

pub fn check_wavelengths(wavelengths: [Int]) fails Refusal {
  claim succeeds == is_sampling(wavelengths)

  var previous = 0
  for wavelength in wavelengths {
    if wavelength <= previous { fail :wavelength_out_of_order(wavelength) }
    previous = wavelength
  }

  // Such wavelengths are probably in the wrong unit, and would make every colour the same hue.
  if not wavelengths.any(nm => cie.first_wavelength <= nm <= cie.last_wavelength) {
    fail :no_visible_wavelength
  }
}

// Says whether each sampled wavelength has exactly one reading, and that it's from 0 to 1.
pub spec fn is_well_measured(readings: [Reading], wavelengths: [Int]) -> Bool {
  every nm in wavelengths {
    readings.count(reading => reading.wavelength == nm) == 1 and every reading in readings {
      if reading.wavelength == nm { 0.0 <= reading.reflectance <= 1.0 }
    }
  }
}

pub fn reflectance_of<n>(
  subject: Subject,
  readings: [Reading],
  wavelengths: [Int; n],
) -> Spectrum<n> fails Refusal {
  claim succeeds == is_well_measured(readings, wavelengths)
  claim if fails Refusal(refusal) { refusal.is_true_of(subject, readings, wavelengths) }
  claim if succeeds {
    every band, nm in wavelengths {
      any reading in readings {
        reading.wavelength == nm and identical(result.bands[band], reading.reflectance)
      }
    }
  }

  var spectrum = Spectrum<n>.flat(0.0)
  for band, nm in wavelengths {
    found = readings.filter(reading => reading.wavelength == nm)
    reading = found.first() else fail :unmeasured(subject, nm)
    if found.size > 1 { fail :measured_twice(subject, nm) }
    if not (0.0 <= reading.reflectance <= 1.0) { fail :out_of_range(subject, nm) }
    spectrum.bands[band] = reading.reflectance
  }

  spectrum
}

// Says whether no sampled wavelength has two readings, or a K or an S that's out of range.
internal spec fn Ink.is_sound(self, wavelengths: [Int], thickness: F64) -> Bool {
  every nm in wavelengths {
    @readings.count(reading => reading.wavelength == nm) <= 1 and every reading in @readings {
      if reading.wavelength == nm {
        reading.absorption >= 0.0
          and reading.absorption * thickness <= 1e150
          and reading.scattering >= 0.0
          and reading.scattering * thickness <= 1e150
      }
    }
  }
}

// Checks the readings that the ink has. A missing one only matters once a recipe uses the ink.
internal fn Ink.check(self, wavelengths: [Int], thickness: F64) fails Refusal {
  claim succeeds == @is_sound(wavelengths, thickness)

  for nm in wavelengths {
    found = @readings.filter(reading => reading.wavelength == nm)
    if found.size > 1 { fail :measured_twice(:ink(@name), nm) }
    for reading in found {
      if not (is_coefficient(reading.absorption, thickness)
          and is_coefficient(reading.scattering, thickness)) {
        fail :out_of_range(:ink(@name), nm)
      }
    }
  }
}

fn is_coefficient(value: F64, thickness: F64) -> Bool {
  value >= 0.0 and value * thickness <= max_coefficient
}

internal fn Ink.is_measured_at(self, wavelength: Int) -> Bool {
  claim result == any reading in @readings { reading.wavelength == wavelength }

  @readings.any(reading => reading.wavelength == wavelength)
}

internal fn Ink.film<n>(self, wavelengths: [Int; n], thickness: F64) -> Film<n> fails Refusal {
  claim succeeds == every nm in wavelengths { @is_measured_at(nm) }
  claim if fails {
    fails :unmeasured(:ink(named), gap)
      and named == @name
      and wavelengths.has(gap)
      and not @is_measured_at(gap)
      and wavelengths.first_where(nm => not @is_measured_at(nm)) == gap
  }

  var unit = Film<n>.clear()
  for band, nm in wavelengths {
    reading =
      @readings.first_where(each => each.wavelength == nm) else fail :unmeasured(:ink(@name), nm)
    unit.absorption.bands[band] = reading.absorption
    unit.scattering.bands[band] = reading.scattering
  }

  unit * thickness
}
