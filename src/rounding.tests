import ./floor { floor_for, no_floor }

// Inks that mix linearly. The first is clear, and the others each move the colour along one axis.
fn fit_to(ink_count: Int, wanted: Offset, minimum: Int = 1) -> Fit {
  best_fit(ink_count, floor_for(minimum), amounts => {
    padded = amounts + [0.0, 0.0, 0.0]
    Offset { lightness: padded[1], chroma: padded[2], hue: padded[3] } - wanted
  })
}

test "one ink gets every part" {
  fit = fit_to(1, Offset { lightness: 3, chroma: 4, hue: 0 })
  expect fit.parts == [1000] and fit.error == 5.0
}

test "the error is that of the whole parts" {
  fit = fit_to(2, Offset { lightness: 12.25, chroma: 0, hue: 0 })
  expect fit.parts == [988, 12] and fit.error == 0.25
}

test "amounts that would each round up still add up to 1000" {
  fit = fit_to(4, Offset { lightness: 333.6, chroma: 333.7, hue: 332.7 })
  expect fit.parts == [0, 333, 334, 333]
}

test "a trace is rounded to none or to one part" {
  expect fit_to(4, Offset { lightness: 0.4, chroma: 0.6, hue: 0 }).parts == [999, 0, 1, 0]
}

test "a weak ink makes up for the rounding of a strong one" {
  fit = best_fit(3, no_floor, amounts => {
    Offset {
      lightness: amounts[1] + amounts[2] / 100.0 - 3.4,
      chroma: (amounts[2] - 100.0) / 1000.0,
      hue: 0,
    }
  })

  // The unrounded best is 2.4 and 100, and plain rounding would leave an error of 0.4.
  expect fit.parts == [858, 2, 140] and fit.error < 0.05
}

test "a strong ink is rounded the far way, if only that can be made up for" {
  // The unrounded best has 10 parts of the weak ink, and 2.4 or 2.6 of the strong one. The nearer
  // whole number would need -30 of the weak ink, and so leaves an error of 0.3.
  (weak_effect, wanted, expected) = each((-0.01, 2.3, [928, 3, 69]), (0.01, 2.7, [929, 2, 69]))
  fit = best_fit(3, no_floor, amounts => {
    Offset {
      lightness: amounts[1] + amounts[2] * weak_effect - wanted,
      chroma: (amounts[2] - 10.0) / 1000.0,
      hue: 0,
    }
  })

  expect fit.parts == expected and fit.error < 0.06
}

test "a minimum is found where an even blend is too dark to show the way" {
  clear = each(0..3)
  (first, second) = ((clear + 1) % 3, (clear + 2) % 3)
  fit = best_fit(3, no_floor, amounts => {
    Offset {
      lightness: (-amounts[first] / 5.0).exp() - F64(-2).exp(),
      chroma: (-amounts[second] / 5.0).exp() - F64(-1).exp(),
      hue: 0,
    }
  })

  expect (fit.parts[first], fit.parts[second], fit.parts[clear]) == (10, 5, 985)
}

test "a pair's best split is found, however narrow its valley" {
  split = each(0.0, 1.0, 617.0, 999.0, 1000.0)
  fit = best_fit(2, no_floor, amounts => Offset {
    lightness: if amounts[0] == split { 0 } else { 9 },
    chroma: 0,
    hue: 0,
  })

  expect fit.error == 0.0
}

test "an ink that would have less is held at the floor, and the others are left alone" {
  expect fit_to(2, Offset { lightness: 3, chroma: 0, hue: 0 }, minimum: 10).parts == [990, 10]
  expect fit_to(2, Offset { lightness: 995, chroma: 0, hue: 0 }, minimum: 10).parts == [10, 990]
  expect fit_to(4, Offset { lightness: 3, chroma: 10.6, hue: 400 }, minimum: 10).parts
    == [579, 10, 11, 400]
}

test "a floor may leave few parts to share out, or none" {
  wanted = Offset { lightness: 0, chroma: 900, hue: 0 }
  expect fit_to(1, wanted, minimum: 1000).parts == [1000]
  expect fit_to(2, wanted, minimum: 500).parts == [500, 500]
  expect fit_to(3, wanted, minimum: 333).parts == [333, 333, 334]
  expect fit_to(4, wanted, minimum: 250).parts == [250, 250, 250, 250]
}

test "a weak ink makes up for a strong one that's held at the floor" {
  fit = best_fit(3, floor_for(5), amounts => {
    Offset {
      lightness: amounts[1] + amounts[2] / 100.0 - 6.0,
      chroma: (amounts[2] - 300.0) / 10000.0,
      hue: 0,
    }
  })

  // With no floor, the best has 3 and 300.
  expect fit.parts == [895, 5, 100]
}

test "an ink is raised off the floor, if the others then come nearer to whole parts" {
  // The unrounded best has 5 parts of the first strong ink, and 20.6 of the second.
  fit = best_fit(3, floor_for(5), amounts => {
    Offset {
      lightness: amounts[2] + amounts[1] * 0.2 - 21.6,
      chroma: (amounts[1] - 4.0) / 100.0,
      hue: 0,
    }
  })

  expect fit.parts == [972, 8, 20] and fit.error < 0.05
}
