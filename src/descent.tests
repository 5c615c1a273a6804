// Four inks that mix linearly. The last three each move the colour along one axis.
fn linear_miss(amounts: [F64], wanted: Offset) -> Offset {
  (Offset { lightness: amounts[1], chroma: amounts[2], hue: amounts[3] } - wanted) / 10.0
}

fn descend_to(lightness: F64, chroma: F64, hue: F64, free: [Int] = [0, 1, 2, 3]) -> List<F64> {
  wanted = Offset { lightness, chroma, hue }
  descend([250, 250, 250, 250], free, amounts => linear_miss(amounts, wanted)).amounts
}

fn are_near(amounts: [F64], expected: [F64]) -> Bool {
  List.filled_by(amounts.size, ink => amounts[ink] - expected[ink]).all(gap => gap.abs() < 0.01)
}

test "a colour within reach is found" {
  expect are_near(descend_to(10, 600, 90), [300, 10, 600, 90])
}

test "a colour out of reach gives the nearest face, edge or corner" {
  expect are_near(descend_to(-50, 600, 90), [310, 0, 600, 90])
  expect are_near(descend_to(700, 500, -10), [0, 600, 400, 0])
  expect are_near(descend_to(0, 0, 2000), [0, 0, 0, 1000])
}

test "only the free amounts change" {
  expect are_near(descend_to(10, 100, 90, free: [0, 2]), [400, 250, 100, 250])
  expect descend_to(10, 100, 90, free: []) == [250, 250, 250, 250]
}

test "amounts stay at 0 or more, and keep their total" (l: i16, c: i16, h: i16) {
  amounts = descend_to(F64(l), F64(c), F64(h))
  expect amounts.all(amount => amount >= 0.0) and amounts.sum().is_near(1000.0, 1e-9)
}

test "inks that are all alike are left as they are" {
  miss = Offset { lightness: 1, chroma: 2, hue: 3 }
  expect descend([400, 600], [0, 1], _ => miss).amounts == [400, 600]
}

test "a strong ink's small amount is found from far away" {
  found = descend([500, 500], [0, 1], amounts => {
    Offset { ..no_offset, lightness: 10.0 * ((1.0 + amounts[1]) / 3.5).ln() }
  })

  expect are_near(found.amounts, [997.5, 2.5])
}
