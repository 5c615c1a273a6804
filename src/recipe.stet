// Recipes in parts per thousand. This module is kept small, since only it can build a Recipe.

pub const total_parts = 1000

pub data Portion { ink: Text, parts: Int }

// Only a type that has a private field may have its own `equals`, so there's one that holds
// nothing.
pub type Recipe { pub readonly portions: List<Portion>, unordered: () = () }
  claim every portion in @portions { portion.parts > 0 }
  claim @portions.sum(portion => portion.parts) == 1000
  claim has_no_repeats(@portions)

pub type BadRecipe = parts_out_of_range(Portion) | wrong_total(Int) | repeated_ink(Text)

BadRecipe is Shown {
  fn text(self) -> Text {
    match self {
      :parts_out_of_range(portion) => "{portion.ink} has {portion.parts} parts, and not 0 to 1000"
      :wrong_total(total) => "the parts add up to {total}, and not 1000"
      :repeated_ink(ink) => "{ink} is in the recipe twice"
    }
  }
}

// Makes a recipe, and leaves out any ink that has no parts.
pub fn Recipe.new(portions: [Portion]) -> Recipe fails BadRecipe {
  claim succeeds
    == (portions.all(portion => portion.parts >= 0)
      and portions.sum(portion => portion.parts) == 1000
      and has_no_repeats(portions.filter(portion => portion.parts > 0)))
  claim if succeeds {
    result.portions == portions.filter(portion => portion.parts > 0)
  }

  present = portions.filter(portion => portion.parts != 0)
  for at, portion in present {
    if not (0 <= portion.parts <= total_parts) { fail :parts_out_of_range(portion) }
    if present[..at].any(earlier => earlier.ink == portion.ink) { fail :repeated_ink(portion.ink) }
  }

  total = present.sum(portion => portion.parts)
  if total != total_parts { fail :wrong_total(total) }
  Recipe { portions: present }
}

spec fn has_no_repeats(portions: [Portion]) -> Bool {
  every i in 0..portions.size {
    every j in 0..i { portions[i].ink != portions[j].ink }
  }
}

internal spec fn Recipe.meets(self, minimum: Int) -> Bool {
  every portion in @portions { portion.parts >= minimum }
}

internal fn Recipe.has(self, ink: Str) -> Bool { @portions.any(portion => portion.ink == ink) }

// The order of the inks doesn't count.
pub Recipe is Equal {
  fn equals(self, other: Recipe) -> Bool {
    @portions.all(portion => other.portions.has(portion))
      and other.portions.all(portion => @portions.has(portion))
  }
}

spec fn parts_in(portions: [Portion], ink: Str) -> Int {
  portions.sum(portion => if portion.ink == ink { portion.parts } else { 0 })
}

pub proof fn equality_goes_by_parts(first: Recipe, second: Recipe) {
  claim (first == second) == every ink: Text {
    parts_in(first.portions, ink) == parts_in(second.portions, ink)
  }

  each_ink_has_one_line(first.portions)
  each_ink_has_one_line(second.portions)
}

proof fn each_ink_has_one_line(portions: [Portion]) {
  require has_no_repeats(portions)

  claim every portion in portions { parts_in(portions, portion.ink) == portion.parts }
  claim every ink: Text {
    parts_in(portions, ink) == 0 or any portion in portions { portion.ink == ink }
  }

  if portions.size > 0 { each_ink_has_one_line(portions[..portions.size - 1]) }
}

pub Recipe is Shown {
  fn text(self) -> Text {
    @portions.map(portion => "{portion.parts} {portion.ink}").join(" + ")
  }
}
