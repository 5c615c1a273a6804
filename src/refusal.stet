// Every reason for which a kitchen, a batch or a call is refused, and how each is worded.

import ./measurements { Reading }

pub type Subject = paper | swatch | drawdown | ink(Text)

// The Int in a case is a wavelength.
pub type Refusal =
  | unmeasured(Subject, Int)
  | measured_twice(Subject, Int)
  | out_of_range(Subject, Int)
  | wavelength_out_of_order(Int)
  | no_visible_wavelength
  | bad_thickness
  | unknown_ink(Text)
  | repeated_ink(Text)
  | no_inks
  | bad_max_inks
  | bad_count
  | bad_tolerance
  | bad_minimum
  | empty_batch
  | negative_weight(Text)
  | too_many_inks
  | negative_room
  | too_heavy

Subject is Shown {
  fn text(self) -> Text {
    match self {
      :paper => "the paper"
      :swatch => "the swatch"
      :drawdown => "the drawdown"
      :ink(name) => "the ink {name}"
    }
  }
}

Refusal is Shown {
  fn text(self) -> Text {
    match self {
      :unmeasured(subject, nm) => "{subject} has no measurement at {nm} nm"
      :measured_twice(subject, nm) => "{subject} has two measurements at {nm} nm"
      :out_of_range(:ink(name), nm) => "the ink {name} needs a K and S from 0 to 1e150 at {nm} nm"
      :out_of_range(subject, nm) => "{subject} needs a reflectance from 0 to 1 at {nm} nm"
      :wavelength_out_of_order(nm) => "the wavelengths have to rise from 0, and {nm} nm doesn't"
      :no_visible_wavelength => "none of the wavelengths is from 380 to 780 nm"
      :bad_thickness => "the film's thickness has to be a finite number above 0"
      :unknown_ink(name) => "the ink {name} isn't in the library"
      :repeated_ink(name) => "the ink {name} is listed twice"
      :no_inks => "there are no inks to choose from"
      :bad_max_inks => "a recipe has to be allowed at least one ink"
      :bad_count => "a search has to ask for at least one recipe"
      :bad_tolerance => "the tolerance has to be 0 or more"
      :bad_minimum => "the minimum has to be a whole number of parts from 1 to 1000"
      :empty_batch => "the batch has no ink in it"
      :negative_weight(name) => "the ink {name} has a negative weight"
      :too_many_inks => "the batch already has more inks than are allowed"
      :negative_room => "the room has to be 0 g or more"
      :too_heavy => "a batch and its room can't total over 10,000,000 g"
    }
  }
}

// Says whether a refusal names this subject, and a sampled wavelength that has the fault it says.
pub spec fn Refusal.is_true_of(
  self,
  subject: Subject,
  readings: [Reading],
  wavelengths: [Int],
) -> Bool {
  match self {
    :unmeasured(named, nm) => named == subject
      and wavelengths.has(nm)
      and every reading in readings { reading.wavelength != nm }
    :measured_twice(named, nm) => named == subject
      and wavelengths.has(nm)
      and readings.count(reading => reading.wavelength == nm) >= 2
    :out_of_range(named, nm) => named == subject
      and wavelengths.has(nm)
      and any reading in readings {
        reading.wavelength == nm and not (0.0 <= reading.reflectance <= 1.0)
      }
    else => false
  }
}
