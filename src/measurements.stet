// What a shop measures, and how it's checked and turned into spectra. Wavelengths are in nm.
// Readings may be in any order, and those at wavelengths that aren't sampled are ignored.

import ./cie
import ./film { Film, max_coefficient }
import ./spectrum { Spectrum }

// The reflectance of the paper, a swatch or a drawdown, from 0 to 1.
pub data Reading { wavelength: Int, reflectance: F64 }

// Kubelka and Munk's K and S for an undiluted ink, per unit of thickness.
pub data InkReading { wavelength: Int, absorption: F64, scattering: F64 }

pub data Ink { name: Text, readings: List<InkReading> }

pub type Subject = paper | swatch | drawdown | ink(Text)

// The Int in a case is a wavelength.
pub type Refusal =
  | unmeasured(Subject, Int)
  | measured_twice(Subject, Int)
  | out_of_range(Subject, Int)
  | wavelength_out_of_order(Int)
  | no_visible_wavelength
  | bad_thickness
  | unknown_ink(Text)
  | repeated_ink(Text)
  | no_inks
  | bad_max_inks
  | bad_count
  | bad_tolerance
  | bad_minimum
  | empty_batch
  | negative_weight(Text)
  | too_many_inks
  | negative_room
  | too_heavy

Subject is Shown {
  fn text(self) -> Text {
    match self {
      :paper => "the paper"
      :swatch => "the swatch"
      :drawdown => "the drawdown"
      :ink(name) => "the ink {name}"
    }
  }
}

Refusal is Shown {
  fn text(self) -> Text {
    match self {
      :unmeasured(subject, nm) => "{subject} has no measurement at {nm} nm"
      :measured_twice(subject, nm) => "{subject} has two measurements at {nm} nm"
      :out_of_range(:ink(name), nm) => "the ink {name} needs a K and S from 0 to 1e150 at {nm} nm"
      :out_of_range(subject, nm) => "{subject} needs a reflectance from 0 to 1 at {nm} nm"
      :wavelength_out_of_order(nm) => "the wavelengths have to rise from 0, and {nm} nm doesn't"
      :no_visible_wavelength => "none of the wavelengths is from 380 to 780 nm"
      :bad_thickness => "the film's thickness has to be a finite number above 0"
      :unknown_ink(name) => "the ink {name} isn't in the library"
      :repeated_ink(name) => "the ink {name} is listed twice"
      :no_inks => "there are no inks to choose from"
      :bad_max_inks => "a recipe has to be allowed at least one ink"
      :bad_count => "a search has to ask for at least one recipe"
      :bad_tolerance => "the tolerance has to be 0 or more"
      :bad_minimum => "the minimum has to be a whole number of parts from 1 to 1000"
      :empty_batch => "the batch has no ink in it"
      :negative_weight(name) => "the ink {name} has a negative weight"
      :too_many_inks => "the batch already has more inks than are allowed"
      :negative_room => "the room has to be 0 g or more"
      :too_heavy => "a batch and its room can't total over 10,000,000 g"
    }
  }
}

// Says whether the wavelengths rise from above 0, and include a visible one.
pub spec fn is_sampling(wavelengths: [Int]) -> Bool {
  (every at, nm in wavelengths {
    nm > if at == 0 { 0 } else { wavelengths[at - 1] }
  }) and any nm in wavelengths { 380 <= nm <= 780 }
}

pub fn check_wavelengths(wavelengths: [Int]) fails Refusal {
  claim succeeds == is_sampling(wavelengths)

  var previous = 0
  for wavelength in wavelengths {
    if wavelength <= previous { fail :wavelength_out_of_order(wavelength) }
    previous = wavelength
  }

  // Such wavelengths are probably in the wrong unit, and would make every colour the same hue.
  if not wavelengths.any(nm => cie.first_wavelength <= nm <= cie.last_wavelength) {
    fail :no_visible_wavelength
  }
}

// Says whether each sampled wavelength has exactly one reading, and that it's from 0 to 1.
pub spec fn is_well_measured(readings: [Reading], wavelengths: [Int]) -> Bool {
  every nm in wavelengths {
    readings.count(reading => reading.wavelength == nm) == 1 and every reading in readings {
      if reading.wavelength == nm { 0.0 <= reading.reflectance <= 1.0 }
    }
  }
}

// Says whether a refusal names this subject, and a sampled wavelength that has the fault it says.
pub spec fn Refusal.is_true_of(
  self,
  subject: Subject,
  readings: [Reading],
  wavelengths: [Int],
) -> Bool {
  match self {
    :unmeasured(named, nm) => named == subject
      and wavelengths.has(nm)
      and every reading in readings { reading.wavelength != nm }
    :measured_twice(named, nm) => named == subject
      and wavelengths.has(nm)
      and readings.count(reading => reading.wavelength == nm) >= 2
    :out_of_range(named, nm) => named == subject
      and wavelengths.has(nm)
      and any reading in readings {
        reading.wavelength == nm and not (0.0 <= reading.reflectance <= 1.0)
      }
    else => false
  }
}

pub fn reflectance_of<n>(
  subject: Subject,
  readings: [Reading],
  wavelengths: [Int; n],
) -> Spectrum<n> fails Refusal {
  claim succeeds == is_well_measured(readings, wavelengths)
  claim if fails Refusal(refusal) { refusal.is_true_of(subject, readings, wavelengths) }
  claim if succeeds {
    every band, nm in wavelengths {
      any reading in readings {
        reading.wavelength == nm and identical(result.bands[band], reading.reflectance)
      }
    }
  }

  var spectrum = Spectrum<n>.flat(0.0)
  for band, nm in wavelengths {
    found = readings.filter(reading => reading.wavelength == nm)
    reading = found.first() else fail :unmeasured(subject, nm)
    if found.size > 1 { fail :measured_twice(subject, nm) }
    if not (0.0 <= reading.reflectance <= 1.0) { fail :out_of_range(subject, nm) }
    spectrum.bands[band] = reading.reflectance
  }

  spectrum
}

// Says whether no sampled wavelength has two readings, or a K or an S that's out of range.
internal spec fn Ink.is_sound(self, wavelengths: [Int], thickness: F64) -> Bool {
  every nm in wavelengths {
    @readings.count(reading => reading.wavelength == nm) <= 1 and every reading in @readings {
      if reading.wavelength == nm {
        reading.absorption >= 0.0
          and reading.absorption * thickness <= 1e150
          and reading.scattering >= 0.0
          and reading.scattering * thickness <= 1e150
      }
    }
  }
}

// Checks the readings that the ink has. A missing one only matters once a recipe uses the ink.
internal fn Ink.check(self, wavelengths: [Int], thickness: F64) fails Refusal {
  claim succeeds == @is_sound(wavelengths, thickness)

  for nm in wavelengths {
    found = @readings.filter(reading => reading.wavelength == nm)
    if found.size > 1 { fail :measured_twice(:ink(@name), nm) }
    for reading in found {
      if not (is_coefficient(reading.absorption, thickness)
          and is_coefficient(reading.scattering, thickness)) {
        fail :out_of_range(:ink(@name), nm)
      }
    }
  }
}

fn is_coefficient(value: F64, thickness: F64) -> Bool {
  value >= 0.0 and value * thickness <= max_coefficient
}

internal fn Ink.is_measured_at(self, wavelength: Int) -> Bool {
  claim result == any reading in @readings { reading.wavelength == wavelength }

  @readings.any(reading => reading.wavelength == wavelength)
}

internal fn Ink.film<n>(self, wavelengths: [Int; n], thickness: F64) -> Film<n> fails Refusal {
  claim succeeds == every nm in wavelengths { @is_measured_at(nm) }
  claim if fails {
    fails :unmeasured(:ink(named), gap)
      and named == @name
      and wavelengths.has(gap)
      and not @is_measured_at(gap)
      and wavelengths.first_where(nm => not @is_measured_at(nm)) == gap
  }

  var unit = Film<n>.clear()
  for band, nm in wavelengths {
    reading =
      @readings.first_where(each => each.wavelength == nm) else fail :unmeasured(:ink(@name), nm)
    unit.absorption.bands[band] = reading.absorption
    unit.scattering.bands[band] = reading.scattering
  }

  unit * thickness
}

pub spec fn are_distinct(names: [Text]) -> Bool {
  every name in names { names.count_of(name) == 1 }
}

pub fn check_no_repeats(names: [Text]) fails Refusal {
  claim succeeds == are_distinct(names)
  claim if fails Refusal(refusal) { refusal is :repeated_ink(name) and names.count_of(name) >= 2 }

  var seen = Set<Text>()
  for at, name in names {
    invariant every other: Text { names[..at].count_of(other) == Int(seen.has(other)) }

    prove names.count_of(name) == names[..at].count_of(name) + 1 + names[at + 1..].count_of(name)
    if seen.has(name) { fail :repeated_ink(name) }
    seen.add(name)
  }
}
