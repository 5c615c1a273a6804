fn lab(l: F64, a: F64, b: F64) -> Lab { Lab { l, a, b } }

// From Sharma, Wu and Dalal's test data, which aims at the formula's hard cases.
const published: List<(Lab, Lab, F64)> = [
  (lab(50, 2.6772, -79.7751), lab(50, 0, -82.7485), 2.0425),
  (lab(50, 3.1571, -77.2803), lab(50, 0, -82.7485), 2.8615),
  (lab(50, 2.8361, -74.02), lab(50, 0, -82.7485), 3.4412),
  (lab(50, -1.3802, -84.2814), lab(50, 0, -82.7485), 1.0),
  (lab(50, 0, 0), lab(50, -1, 2), 2.3669),
  (lab(50, 2.49, -0.001), lab(50, -2.49, 0.0009), 7.1792),
  (lab(50, 2.49, -0.001), lab(50, -2.49, 0.001), 7.1792),
  (lab(50, 2.49, -0.001), lab(50, -2.49, 0.0011), 7.2195),
  (lab(50, -0.001, 2.49), lab(50, 0.0009, -2.49), 4.8045),
  (lab(50, -0.001, 2.49), lab(50, 0.001, -2.49), 4.8045),
  (lab(50, -0.001, 2.49), lab(50, 0.0011, -2.49), 4.7461),
  (lab(50, 2.5, 0), lab(50, 0, -2.5), 4.3065),
  (lab(50, 2.5, 0), lab(73, 25, -18), 27.1492),
  (lab(50, 2.5, 0), lab(61, -5, 29), 22.8977),
  (lab(50, 2.5, 0), lab(56, -27, -3), 31.903),
  (lab(50, 2.5, 0), lab(58, 24, 15), 19.4535),
  (lab(60.2574, -34.0099, 36.2677), lab(60.4626, -34.1751, 39.4387), 1.2644),
  (lab(63.0109, -31.0961, -5.8663), lab(62.8187, -29.7946, -4.0864), 1.263),
  (lab(22.7233, 20.0904, -46.694), lab(23.0331, 14.973, -42.5619), 2.0373),
  (lab(90.8027, -2.0831, 1.441), lab(91.1528, -1.6435, 0.0447), 1.4441),
  (lab(2.0776, 0.0795, -1.135), lab(0.9033, -0.0636, -0.5514), 0.9082),
]

test "differences agree with the published ones, both ways" {
  for (first, second, expected) in published {
    expect first.difference(second).is_near(expected, 0.00005)
    expect second.difference(first).is_near(expected, 0.00005)
  }
}

test "only equal colours have no difference" (l: u8, a: i8, b: i8, other_a: i8, other_b: i8) {
  first = lab(F64(l), F64(a), F64(b))
  second = lab(F64(l), F64(other_a), F64(other_b))
  expect first.difference(first) == 0.0
  expect (first.difference(second) > 0.0) == (first != second)
}

test "tristimulus values convert to Lab, on both parts of its curve" {
  (x, y, z, expected) = each(
    (1.0, 1.0, 1.0, lab(100, 0, 0)),
    (0.0, 0.0, 0.0, lab(0, 0, 0)),
    (0.216, 0.125, 0.064, lab(42, 50, 20)),
    (0.005, 0.005, 0.005, lab(4.51648, 0, 0)),
  )

  expect Lab.from_relative_xyz(x, y, z).difference(expected) < 0.00001
}
