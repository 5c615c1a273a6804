fn mix(red: Int, blue: Int) -> Recipe {
  Recipe([Portion { ink: "red", parts: red }, Portion { ink: "blue", parts: blue }])
}

test "a recipe keeps its inks in order, apart from those with no parts" {
  expect "{mix(250, 750)}" == "250 red + 750 blue"
  expect "{mix(0, 1000)}" == "1000 blue"
}

test "the parts have to add up to exactly 1000" {
  expect mix(250, 749) fails :wrong_total(999)
  expect mix(250, 751) fails :wrong_total(1001)
  expect Recipe([]) fails :wrong_total(0)
}

test "parts out of range are refused, even if they add up" {
  expect mix(-1, 1001) fails :parts_out_of_range(Portion { ink: "red", parts: -1 })
  expect mix(1, Int.max_value()) fails :parts_out_of_range(Portion { ink: "blue", .. })
}

test "an ink can't be listed twice" {
  half = Portion { ink: "red", parts: 500 }
  expect Recipe([half, half]) fails :repeated_ink("red")
}

fn lines(portions: [(Int, Str)]) -> Recipe {
  Recipe(portions.map(((parts, ink)) => Portion { ink, parts }))
}

test "a line of 0 parts doesn't count as repeating an ink" {
  expect "{lines([(1000, "clear"), (0, "cyan"), (0, "cyan")])}" == "1000 clear"
  expect "{lines([(600, "clear"), (0, "cyan"), (400, "cyan")])}" == "600 clear + 400 cyan"
  expect lines([(600, "clear"), (200, "cyan"), (200, "cyan")]) fails :repeated_ink("cyan")
}

test "a refusal's message says what's wrong with the parts" {
  (clear, cyan, message) = each(
    (600, 399, "the parts add up to 999, and not 1000"),
    (1001, -1, "clear has 1001 parts, and not 0 to 1000"),
  )

  expect lines([(clear, "clear"), (cyan, "cyan")]) fails BadRecipe(bad) and "{bad}" == message
}

type Ink = red | blue
type Parts = Int where -1 <= it <= 5

// Says what comes of these lines, which may be a refusal.
fn outcome(portions: [Portion]) -> Text {
  "{Recipe(portions)}" catch e { "refused: {e}" }
}

test "a line of 0 parts, anywhere, changes neither the recipe nor the refusal" (
  drawn: List<(Ink, Parts)>,
  unused: Ink,
) {
  var portions =
    drawn.first_items(3).map(((ink, parts)) => Portion { ink: ink.name, parts: 250 * parts })
  without = outcome(portions)
  portions.insert(each(0..=portions.size), Portion { ink: unused.name, parts: 0 })
  expect outcome(portions) == without
}
