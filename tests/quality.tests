// Compares the search with trying recipes one by one. Nothing here knows how the search works.
import random
import spotink { Ink, Kitchen, Portion, Recipe, SearchOptions, Target }
import ../test/support/shop { base_inks, flat, kitchen_of, pigment, recipe_of, target_of }

// Swatches that the shop's inks didn't print, some of them beyond what those can reach.
fn foreign_swatch(peak: F64, strength: F64) -> Target {
  target_of(kitchen_of([pigment("theirs", peak, 60, strength, 0.2)]), recipe_of([(1000, "theirs")]))
}

fn error_of(kitchen: Kitchen<16>, parts: [Int], target: Target) -> F64 {
  portions =
    List.filled_by(parts.size, at => Portion { ink: kitchen.inks[at].name, parts: parts[at] })
  kitchen.assess(Recipe(portions), target).error
}

test "no split of two inks beats the search" {
  kitchen = kitchen_of(base_inks()[2..4])
  target = each(foreign_swatch(580, 1.5), foreign_swatch(450, 0.4), Target { swatch: flat(0) })
  errors = List.filled_by(1001, first => error_of(kitchen, [first, 1000 - first], target))
  expect kitchen.search(target, 2)[0].error == errors.min()
}

test "no recipe of four inks in steps of 100 parts beats the search" {
  kitchen = kitchen_of(base_inks().first_items(4))
  target = foreign_swatch(each(420.0, 490.0, 560.0, 660.0), each(0.3, 5.0))
  found = kitchen.search(target, 4)[0].error
  for a in 0..=1000 by 100 {
    for b in 0..=1000 - a by 100 {
      for c in 0..=1000 - a - b by 100 {
        expect found <= error_of(kitchen, [a, b, c, 1000 - a - b - c], target)
      }
    }
  }
}

test "any print of up to four base inks is matched too closely to see" (seed: u64) {
  var rng = random.new(seed), inks = base_inks()
  rng.shuffle(edit inks)
  kitchen = kitchen_of(inks.first_items(4))

  // Cubing favours small amounts, where rounding matters most.
  var portions = List<Portion>(), left = 1000
  for at, ink in kitchen.inks {
    parts = if at == 3 { left } else { left * rng.below(101).pow(3) / 1_000_000 }
    portions.push(Portion { ink: ink.name, parts })
    left -= parts
  }

  expect kitchen.search(target_of(kitchen, Recipe(portions)), 4)[0].error < 0.1
}

test "a tint of a few parts of very strong inks is found again" {
  kitchen = kitchen_of([
    pigment("clear", 550, 50, 0, 0),
    pigment("magenta", 540, 50, 300, 0.05),
    pigment("black", 550, 900, 300, 0.05),
  ])

  tint = recipe_of([(995, "clear"), (2, "magenta"), (3, "black")])
  expect kitchen.search(target_of(kitchen, tint), 3)[0].recipe == tint
}

// Each order of magnitude from `low` to `high` is as likely as any other.
fn any_scale(edit rng: random.Rng, low: F64, high: F64) -> F64 {
  low * (high / low).pow(rng.float())
}

fn ink_of_strength(edit rng: random.Rng, name: Str, strength: F64) -> Ink {
  (peak, width) = (420.0 + 250.0 * rng.float(), any_scale(edit rng, 30, 900))
  pigment(name, peak, width, strength, any_scale(edit rng, 0.001, 1))
}

test "a print is matched too closely to see, whatever the strength of its inks" {
  var rng = random.new(1)
  strength = each(1.0, 10.0, 100.0, 300.0, 1000.0)
  colourants = each(2, 3)
  for _ in 0..100 {
    var inks: List<Ink> = [pigment("clear", 550, 50, 0, 0)], portions = List<Portion>()
    for at in 0..colourants {
      inks.push(ink_of_strength(edit rng, "ink {at}", strength))

      // This keeps the print from a pale tint to a deep shade, and away from solid black.
      parts = (any_scale(edit rng, 100, 3000) / strength).to_int_clamped(1, 333)
      portions.push(Portion { ink: "ink {at}", parts })
    }

    portions.push(Portion { ink: "clear", parts: 1000 - portions.sum(portion => portion.parts) })
    rng.shuffle(edit inks)
    kitchen = kitchen_of(inks)
    expect kitchen.search(target_of(kitchen, Recipe(portions)), inks.size)[0].error < 1.0
  }
}

test "a tint of very strong inks is found again, though it's dark at the minimum" {
  var rng = random.new(1)
  minimum = each(2, 4, 8)
  for _ in 0..150 {
    inks = [
      pigment("clear", 550, 50, 0, 0),
      ink_of_strength(edit rng, "first", 3000.0 / F64(minimum)),
      ink_of_strength(edit rng, "second", 3000.0 / F64(minimum)),
    ]

    kitchen = kitchen_of(inks)
    tint = recipe_of([(999 - 2 * minimum, "clear"), (minimum + 1, "first"), (minimum, "second")])
    expect kitchen.search(target_of(kitchen, tint), 3, SearchOptions { minimum })[0].error == 0.0
  }
}

test "no split of two inks that meets the minimum beats the search" {
  kitchen = kitchen_of(base_inks()[2..4])
  target = each(foreign_swatch(580, 1.5), foreign_swatch(640, 3), Target { swatch: flat(0) })
  minimum = each(2, 40, 350, 500)
  splits = List
    .filled_by(1001, first => [first, 1000 - first])
    .filter(parts => parts.all(part => part == 0 or part >= minimum))
  expect kitchen.search(target, 2, SearchOptions { minimum })[0].error
    == splits.map(parts => error_of(kitchen, parts, target)).min()
}

test "no recipe of four inks on a grid that meets the minimum beats the search" {
  kitchen = kitchen_of(base_inks().first_items(4))
  target = foreign_swatch(each(420.0, 490.0, 560.0, 660.0), each(0.3, 5.0))
  minimum = each(30, 200)
  found = kitchen.search(target, 4, SearchOptions { minimum })[0].error
  steps = [0, minimum, minimum + 1, minimum + 20, 250, 400, 600, 1000 - minimum]
  for a in steps {
    for b in steps {
      for c in steps {
        rest = 1000 - a - b - c
        if rest != 0 and rest < minimum { continue }
        expect found <= error_of(kitchen, [rest, a, b, c], target)
      }
    }
  }
}
