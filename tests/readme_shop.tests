// The kitchen, the target and the batch of README.md's example.
import spotink { Batch, Ink, InkReading, Kitchen, Reading, Target }
import ../test/support/shop { batch_of }

const wavelengths = [450, 550, 650]

pub fn readings(values: [F64]) -> List<Reading> {
  List.filled_by(values.size, at => Reading {
    wavelength: wavelengths[at],
    reflectance: values[at],
  })
}

pub fn ink(name: Str, k: [F64; 3], s: F64) -> Ink {
  Ink {
    name,
    readings: List.filled_by(3, at => {
      InkReading { wavelength: wavelengths[at], absorption: k[at], scattering: s }
    }),
  }
}

pub fn kitchen(more_inks: [Ink] = []) -> Kitchen<3> {
  inks = [ink("clear", [0, 0, 0], 0), ink("yellow", [3, 0.1, 0], 0.1), ink("cyan", [0.1, 1, 4], 0)]
  Kitchen(wavelengths, readings([0.82, 0.85, 0.86]), inks[..] + more_inks)
}

pub const swatch = [0.15, 0.5, 0.15]
pub const dark = [0.10, 0.46, 0.12]

pub fn target() -> Target { Target { swatch: readings(swatch) } }

pub fn green_batch(more: [(Int, Text)] = []) -> Batch {
  batch_of([(483, "clear"), (285, "yellow"), (232, "cyan")] + more)
}
