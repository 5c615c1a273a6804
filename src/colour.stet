// CIELAB colours, and the CIEDE2000 difference between two of them.

pub data Lab { l: F64, a: F64, b: F64 }

pub Lab is vector

// Converts tristimulus values that have each been divided by the white's.
pub fn Lab.from_relative_xyz(x: F64, y: F64, z: F64) -> Lab {
  fy = compress(y)
  Lab { l: 116.0 * fy - 16.0, a: 500.0 * (compress(x) - fy), b: 200.0 * (fy - compress(z)) }
}

fn compress(ratio: F64) -> F64 {
  if ratio > 216.0 / 24389.0 { ratio.cbrt() } else { (24389.0 / 27.0 * ratio + 16.0) / 116.0 }
}

// The CIEDE2000 difference. About 1 is the least that a person notices.
pub fn Lab.difference(self, other: Lab) -> F64 { @offset_to(other).difference() }

// Differences are rounded, so that two ways to mix one colour tie, though their arithmetic differs
// in its last bits.
pub fn to_six_places(difference: F64) -> F64 { (difference * 1e6).round() / 1e6 }

// A colour difference with its direction, which tells a search which way to go.
pub data Offset { lightness: F64, chroma: F64, hue: F64 }

pub Offset is vector

pub fn Offset.dot(self, other: Offset) -> F64 {
  @lightness * other.lightness + @chroma * other.chroma + @hue * other.hue
}

pub fn Offset.length(self) -> F64 { @dot(self).sqrt() }

pub fn Offset.difference(self) -> F64 { to_six_places(@length()) }

// Returns the offset whose length is the CIEDE2000 difference, as Sharma, Wu and Dalal (2005) give
// it, with kL = kC = kH = 1.
internal fn Lab.offset_to(self, other: Lab) -> Offset {
  stretch = 1.5 - 0.5 * vividness((radius(@a, @b) + radius(other.a, other.b)) / 2.0)
  (chroma_from, hue_from) = polar(@a * stretch, @b)
  (chroma_to, hue_to) = polar(other.a * stretch, other.b)

  // Hue goes the short way around. A grey has none, but then the hue's term is 0 in any case.
  var turn = hue_to - hue_from
  if turn.abs() > 180.0 { turn -= F64(360).copysign(turn) }
  mean_hue = (hue_from + turn / 2.0).floor_mod(360.0)
  mean_chroma = (chroma_from + chroma_to) / 2.0
  hue_change = 2.0 * (chroma_from * chroma_to).sqrt() * sine(turn / 2.0)

  lightness = (other.l - @l) / lightness_scale((@l + other.l) / 2.0)
  chroma = (chroma_to - chroma_from) / (1.0 + 0.045 * mean_chroma)
  hue = hue_change / (1.0 + 0.015 * mean_chroma * hue_weight(mean_hue))

  // The formula has a cross term, 2 * tilt * chroma * hue. Completing the square takes it in.
  blueness = (-((mean_hue - 275.0) / 25.0).powi(2)).exp()
  tilt = -vividness(mean_chroma) * sine(60.0 * blueness)
  Offset { lightness, chroma: chroma + tilt * hue, hue: hue * (1.0 - tilt * tilt).sqrt() }
}

fn lightness_scale(lightness: F64) -> F64 {
  square = (lightness - 50.0).powi(2)
  1.0 + 0.015 * square / (20.0 + square).sqrt()
}

fn hue_weight(hue: F64) -> F64 {
  1.0
    - 0.17 * cosine(hue - 30.0)
    + 0.24 * cosine(2.0 * hue)
    + 0.32 * cosine(3.0 * hue + 6.0)
    - 0.2 * cosine(4.0 * hue - 63.0)
}

// Rises from 0 for a grey toward 1 for a vivid colour.
fn vividness(chroma: F64) -> F64 {
  power = chroma.powi(7)
  (power / (power + F64(25).powi(7))).sqrt()
}

// Returns the chroma, and the hue in degrees from 0 to 360.
fn polar(a: F64, b: F64) -> (F64, F64) { (radius(a, b), b.atan2(a).to_degrees().floor_mod(360.0)) }

fn radius(a: F64, b: F64) -> F64 { (a * a + b * b).sqrt() }
fn sine(degrees: F64) -> F64 { degrees.to_radians().sin() }
fn cosine(degrees: F64) -> F64 { degrees.to_radians().cos() }
