// Times corrections that have tonnes of room and five inks allowed, from six or seven inks.
import random
import spotink { Batch, Correction, Reading, SearchOptions, Target }
import ./support/shop { any_portions, batch_of, flat, print_of, recipe_of, shop_kitchen }

const time_limit = 2s

data Job {
  has_white: Bool = true,
  batch: Batch,
  drawdown: List<Reading>,
  swatch: List<Reading>,
  room: Int,
}

data Failed { why: Text }

// The limit is for four free cores, and the other tests share them at first. So a job that's too
// slow is tried again when they've had time to finish.
fn Job.correct_in_time(self) -> List<Correction> {
  (kitchen, target) = (shop_kitchen(@has_white), Target { swatch: @swatch })
  for pause in [0s, 0s, 90s] {
    _ = Timer.sleep(pause)
    start = Clock.monotonic()
    found = kitchen.correct(@batch, @drawdown, target, @room, 5, SearchOptions { count: 99 })
    took = Clock.monotonic() - start
    if took <= time_limit { return found }
    Console.print("{@batch}, with room for {@room} g, took {took}")
  }

  fail Failed { why: "a correction took over {time_limit}" }
}

fn inks_added(found: Correction) -> Text {
  "[{found.additions.map(added => added.ink).join(", ")}]"
}

fn Job.check_first(self, expected: Str) {
  first = @correct_in_time()[0]
  got = "{inks_added(first)}: {first.error.to_fixed(2)}"
  if got != expected {
    fail Failed { why: "{@batch} got {got}, and not {expected}" }
  }
}

fn check_known_jobs() {
  Job {
    batch: batch_of([(3_800_000, "white"), (1_200_000, "clear")]),
    drawdown: flat(0.926),
    swatch: flat(0.93),
    room: 5_000_000,
  }.check_first("[]: 0.10")

  Job {
    batch: batch_of([(60, "cyan"), (940, "clear")]),
    drawdown: print_of(shop_kitchen(), recipe_of([(60, "cyan"), (940, "clear")])),
    swatch: flat(0.85),
    room: 9_999_000,
  }.check_first("[clear]: 0.00")

  Job {
    has_white: false,
    batch: batch_of([(4_200_000, "clear"), (50_000, "black"), (750_000, "orange")]),
    drawdown: print_of(shop_kitchen(), recipe_of([(840, "clear"), (10, "black"), (150, "orange")])),
    swatch: print_of(shop_kitchen(), recipe_of([(130, "orange"), (860, "cyan"), (10, "magenta")])),
    room: 5_000_000,
  }.check_first("[magenta, cyan, black]: 4.26")
}

// These sets' closest grams are at the far end of a narrow valley. The errors are those that are
// reached by following it a few grams at a time.
fn check_narrow_valleys() {
  for (ink, grey, added, closest) in [
    ("white", 0.3, "[magenta, orange]", 23.371411),
    ("magenta", 0.05, "[yellow, black]", 10.728857),
  ] {
    job = Job {
      batch: batch_of([(37_000, ink)]),
      drawdown: print_of(shop_kitchen(), recipe_of([(1000, ink)])),
      swatch: flat(grey),
      room: 9_000_000,
    }

    if not job.correct_in_time().any(each => inks_added(each) == added and each.error <= closest) {
      fail Failed { why: "adding {added} to {ink} didn't come within {closest}" }
    }
  }
}

// A batch of a kilogram to five tonnes, with from a tonne of room to all that's allowed. The swatch
// is a grey, the bare paper, another print or nearly the drawdown.
fn any_job(edit rng: random.Rng) -> Job {
  has_white = rng.below(3) > 0
  portions = any_portions(edit rng, has_white)
  kilograms = [1, 70, 5000][rng.below(3)]
  drawdown = print_of(shop_kitchen(), recipe_of(portions))
  swatch = match rng.below(4) {
    0 => flat(rng.float())
    1 => flat(0.85)
    2 => print_of(shop_kitchen(), recipe_of(any_portions(edit rng, has_white)))
    else => drawdown.map(reading => Reading { ..reading, reflectance: reading.reflectance * 1.004 })
  }

  most = 10_000_000 - 1000 * kilograms
  Job {
    has_white,
    batch: batch_of(portions.map(((parts, ink)) => (parts * kilograms, ink))),
    drawdown,
    swatch,
    room: [most, 1_000_000 + rng.below(most - 1_000_000)][rng.below(2)],
  }
}

fn main() {
  var rng = random.new(1)
  for _ in 0..200 { _ = any_job(edit rng).correct_in_time() }
  check_known_jobs()
  check_narrow_valleys()
}
