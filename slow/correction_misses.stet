// Measures how far corrections miss for ordinary batches and unrelated swatches, most of which are
// far out of reach. It fails if a miss is beyond README.md's limit. It takes about 16 minutes:
//     stet build slow/correction_misses.stet -o tmp/misses && tmp/misses
import parallel
import random
import spotink { Batch, Kitchen, Reading, SearchOptions, Target }
import ../src/colour { Lab }
import ../src/film { Film }
import ../src/light { Light }
import ../src/spectrum { Spectrum }
import ../test/support/shop {
  any_portions, batch_of, flat, print_of, recipe_of, sampled, shop_kitchen,
}

const trials = 100_000
const limit = 20.0

// A batch whose drawdown is just as predicted, so that only the predictions matter.
data Job {
  batch: Film<16>,
  grams: Int,
  inks: List<Film<16>>,
  room: Int,
  light: Light<16>,
  wanted: Lab,
}

fn Job.error_of(self, added: [Int]) -> F64 {
  var mixture = @batch * F64(@grams)
  for at, ink in @inks { mixture += ink * F64(added[at]) }
  print = (mixture / F64(@grams + added.sum())).reflectance_on(Spectrum.flat(0.85))
  @wanted.difference(@light.colour_of(print))
}

// Every gram for two inks. For three, every gram at first and then steps of a tenth.
fn Job.weights_up_to(self, most: Int) -> List<Int> {
  var weights: List<Int> = [], grams = 0
  while grams < most {
    weights.push(grams)
    grams += if @inks.size == 2 { 1 } else { 1 + grams / 10 }
  }

  weights + [most]
}

// Tries all of those weights, and then moves a gram at a time from the best.
fn Job.smallest_error(self) -> F64 {
  var best = List.filled(@inks.size, 0), smallest = F64.infinity()
  for first in @weights_up_to(@room) {
    for second in @weights_up_to(@room - first) {
      for third in @weights_up_to(if @inks.size == 2 { 0 } else { @room - first - second }) {
        added = [first, second, third]
        error = @error_of(added[..@inks.size])
        if error < smallest { (best, smallest) = (copy added[..@inks.size], error) }
      }
    }
  }

  loop {
    around = List
      .filled_by(
        3.pow(best.size),
        way => List.filled_by(best.size, at => best[at] + way / 3.pow(at) % 3 - 1),
      )
      .filter(added => added.all(grams => grams >= 0) and added.sum() <= @room)
    next = around.min_by(added => @error_of(added)) else panic("the best is among them")
    if @error_of(next) >= smallest { return smallest }
    (best, smallest) = (next, @error_of(next))
  }
}

fn spectrum_of(values: [F64]) -> Spectrum<16> {
  var spectrum = Spectrum<16>.flat(0.0)
  for band, value in values { spectrum.bands[band] = value }
  spectrum
}

fn film_of(name: Str) -> Film<16> {
  kitchen = shop_kitchen()
  ink = kitchen.inks.first_where(each => each.name == name) else panic("the shop has it")
  Film {
    absorption: spectrum_of(ink.readings.map(reading => reading.absorption)),
    scattering: spectrum_of(ink.readings.map(reading => reading.scattering)),
  }
}

// Clear with up to 100 parts each of two other inks.
fn any_tint(edit rng: random.Rng) -> List<(Int, Text)> {
  var colours = copy shop_kitchen(has_white: false).usable_inks()[1..]
  rng.shuffle(edit colours)
  (first, second) = (rng.below(101), rng.below(31))
  [(1000 - first - second, "clear"), (first, colours[0]), (second, colours[1])]
}

// Two inks at full strength, neither of which is black.
fn any_vivid(edit rng: random.Rng) -> List<(Int, Text)> {
  var colours: List<Text> = ["yellow", "magenta", "cyan", "orange"]
  rng.shuffle(edit colours)
  parts = rng.below(1001)
  [(parts, colours[0]), (1000 - parts, colours[1])]
}

// A batch of 200 g to 2 kg, with room for up to 500 g. If the trial is hard, the batch is a pale
// tint, the swatch is vivid and there are two inks to choose from.
fn trial(seed: Int, is_hard: Bool) -> Outcome {
  var rng = random.new(u64(seed))
  has_white = rng.below(2) == 0
  kitchen = shop_kitchen(has_white)
  total = 200 + rng.below(1801)
  portions = if is_hard { any_tint(edit rng) } else { any_portions(edit rng, has_white) }
  batch = batch_of(portions.map(((parts, ink)) => (parts * total / 1000, ink)))
  swatch = if is_hard {
    print_of(kitchen, recipe_of(any_vivid(edit rng)))
  } else if rng.below(8) == 0 {
    flat(rng.float())
  } else {
    print_of(kitchen, recipe_of(any_portions(edit rng, has_white)))
  }

  var inks = kitchen.usable_inks()
  rng.shuffle(edit inks)
  inks.truncate(if is_hard { 2 } else { 2 + rng.below(2) })
  room = 1 + rng.below(500)

  outcome_of(kitchen, batch, swatch, inks, room)
}

// How far the closest correction is above the smallest error that there is.
data Outcome { miss: F64, smallest: F64 }

fn outcome_of(
  kitchen: Kitchen<16>,
  batch: Batch,
  swatch: [Reading],
  inks: [Text],
  room: Int,
) -> Outcome {
  var film = Film<16>.clear()
  for weight in batch.weights {
    film += film_of(weight.ink) * (F64(weight.grams) / F64(batch.total_grams()))
  }

  bands = film.reflectance_on(Spectrum.flat(0.85)).bands
  drawdown = List.filled_by(16, at => Reading { wavelength: sampled[at], reflectance: bands[at] })
  options = SearchOptions { inks, count: 99 }
  found = kitchen.correct(batch, drawdown, Target { swatch }, room, 7, options)
      .map(each => each.error)
      .min()
    else panic("adding nothing is a candidate")

  light = Light(:d50, sampled)
  wanted = light.colour_of(spectrum_of(swatch.map(reading => reading.reflectance)))
  job = Job {
    batch: film,
    grams: batch.total_grams(),
    inks: inks.map(name => film_of(name)),
    room,
    light,
    wanted,
  }

  smallest = job.smallest_error()
  Outcome { miss: found - smallest, smallest }
}

// Prints how often these missed, and says whether they all kept to the limit.
fn report(title: Str, outcomes: [Outcome]) -> Bool {
  worst = outcomes.map(each => each.miss).max() else panic("there's a trial")
  Console.print("{title}: the worst of {outcomes.size} missed by {worst.to_fixed(2)}")
  for margin in [0.1, 1.0, 10.0] {
    misses = outcomes.filter(each => each.miss > margin)
    nearest = misses.map(each => each.smallest).min() else continue
    Console.print("  {misses.size} by over {margin}, with a best of {nearest.to_fixed(2)} or more")
  }

  worst <= limit
}

fn main() -> u8 {
  batch = batch_of([(960, "clear"), (40, "yellow"), (10, "cyan")])
  magenta = print_of(shop_kitchen(), recipe_of([(260, "yellow"), (710, "magenta"), (30, "clear")]))
  kept = [
    report("README.md's example", [
      outcome_of(shop_kitchen(has_white: false), batch, magenta, ["black", "cyan"], 300),
    ]),
    report("Any batch and swatch", parallel.filled_by(trials, seed => trial(seed, is_hard: false))),
    report(
      "A tint and a vivid swatch",
      parallel.filled_by(trials, seed => trial(seed, is_hard: true)),
    ),
  ]

  if kept.has(false) { 1 } else { 0 }
}
