// Compares corrections with a slow model that tries every way to fill the room.
import random
import spotink { Batch, Correction, Illuminant, Ink, Lab, SearchOptions, Spectrum, Target, Weight }
import ./mixing_model { printed, readings }
import ../test/support/shop { Minimum, base_inks, flat, kitchen_of, pigment, recipe_of, sampled }

// `held` has the batch's grams of each of the inks.
data Job {
  inks: List<Ink>,
  held: List<Int>,
  drawdown: Spectrum<16>,
  swatch: Spectrum<16>,
  room: Int,
  max_inks: Int,
  options: SearchOptions = SearchOptions {},
}

fn Job.corrections(self) -> List<Correction> {
  weights = List.filled_by(@inks.size, at => Weight { ink: @inks[at].name, grams: @held[at] })
  target = Target { swatch: readings(@swatch), light: :d65, second_light: :f11 }
  kitchen_of(@inks)
    .correct(Batch(weights.reversed()), readings(@drawdown), target, @room, @max_inks, @options)
}

fn Job.grams_in(self, weights: [Weight]) -> List<Int> {
  @inks.map(ink => weights.filter(weight => weight.ink == ink.name).sum(weight => weight.grams))
}

fn plus(grams: [Int], more: [Int]) -> List<Int> {
  List.filled_by(grams.size, at => grams[at] + more[at])
}

// Returns the swatch's colour, and the one that's expected of a mixture.
fn Job.colours(self, grams: [Int], light: Illuminant) -> (Lab, Lab) {
  spectra = [@swatch, @drawdown, printed(@inks, grams), printed(@inks, @held)]
  labs = spectra.map(spectrum => kitchen_of([]).colour_of(spectrum, light))
  (labs[0], labs[1] + labs[2] - labs[3])
}

fn Job.error_of(self, grams: [Int]) -> F64 {
  (wanted, expected) = @colours(grams, :d65)
  wanted.difference(expected)
}

fn Job.is_offered(self, ink: Int) -> Bool {
  if @options.inks is some(names) { names.has(@inks[ink].name) } else { true }
}

data Tried { added: List<Int>, inks: List<Int>, error: F64 }

fn Job.every_addition(self) -> List<Tried> {
  var all: List<List<Int>> = [[]]
  for ink in 0..@inks.size {
    all = all.flat_map(added => {
      most = if @is_offered(ink) { @room - added.sum() } else { 0 }
      List.filled_by(most + 1, grams => added + [grams])
    })
  }

  all.retain(added => plus(@held, added).count(grams => grams > 0) <= @max_inks)
  all.map(added => {
    inks = List.filled_by(added.size, ink => ink).filter(ink => added[ink] > 0)
    Tried { added, inks, error: @error_of(plus(@held, added)) }
  })
}

fn Job.model(self) -> List<List<Int>> {
  var closest = List<Tried>()
  for tried in @every_addition().sorted_by(tried => (tried.error, tried.added.sum())) {
    if not closest.any(other => other.inks == tried.inks) { closest.push(tried) }
  }

  var listed = closest.filter(tried => closest.all(other => {
    is_simpler = other.inks != tried.inks and other.inks.all(ink => tried.inks.has(ink))
    not is_simpler or tried.error < other.error
  }))

  listed.sort_by(tried => {
    is_tied = tried.error <= @options.tolerance or tried.error - closest[0].error <= 0.1
    (if is_tied { 0.0 } else { tried.error }, tried.inks.size, tried.added.sum(), tried.error)
  })

  listed.first_items(@options.count).map(tried => tried.added)
}

// A batch of four of the shop's inks, whose drawdown was too thick or too thin, and a swatch that's
// a little different again.
fn any_job(edit rng: random.Rng, scale: Int, room: Int) -> Job {
  var inks = base_inks()
  rng.shuffle(edit inks)
  inks.truncate(4)
  held =
    List.filled_by(4, at => if at == 0 or rng.below(2) == 0 { 1 + rng.below(scale) } else { 0 })
  goal = held.map(grams => grams * 10 + rng.below(4 * scale))
  skipped = rng.below(4)
  Job {
    inks,
    held,
    drawdown: printed(inks, held, thickness: 0.8 + 0.4 * rng.float()),
    swatch: printed(inks, goal),
    room,
    max_inks: held.count(grams => grams > 0) + rng.below(3),
    options: SearchOptions {
      count: 1 + rng.below(9),
      inks: inks.map(ink => ink.name).filter(name => name != inks[skipped].name),
      tolerance: [0.0, 0.0, 5.0][rng.below(3)],
    },
  }
}

// The sample is fixed, since a correction of several inks isn't sought by trying every one.
test "the corrections are those that trying every gram gives" {
  var rng = random.new(1)
  (scale, room) = each((3, 9), (20, 9), (400, 9), (20, 2))
  for _ in 0..15 {
    job = any_job(edit rng, scale, room)
    expect job.corrections().map(found => job.grams_in(found.additions)) == job.model()
  }
}

// The model's arithmetic differs in its last bits, which can change the sixth decimal place.
fn Job.has_numbers(self, grams: [Int], colour: Lab, errors: [F64; 3]) -> Bool {
  (wanted, expected) = @colours(grams, :d65)
  (second_wanted, second_expected) = @colours(grams, :f11)
  colour.difference(expected) == 0.0
    and (errors[0] - wanted.difference(expected)).abs() < 1.5e-6
    and (errors[1] - second_wanted.difference(second_expected)).abs() < 1.5e-6
    and (errors[2] - second_wanted.difference(second_expected + wanted - expected)).abs() < 1.5e-6
}

type Digits = Int where 0 <= it <= 6

test "any correction only adds what's allowed, and its numbers are those of its own grams" (
  seed: u64,
  batch_digits: Digits,
  room_digits: Digits,
) {
  var rng = random.new(seed)
  room = rng.below(6 * 10.pow(room_digits))
  job = any_job(edit rng, 10.pow(batch_digits), room)
  corrections = job.corrections()
  expect 1 <= corrections.size <= job.options.count
  for found in corrections {
    (added, mixed) = (job.grams_in(found.additions), job.grams_in(found.batch.weights))
    expect found.additions.all(weight => weight.grams > 0) and added.sum() <= room
    expect mixed == plus(job.held, added) and found.batch.weights.size <= job.max_inks
    for ink, grams in added { expect grams == 0 or job.is_offered(ink) }
    expect job.has_numbers(mixed, found.colour, [found.error, found.second_error, found.drift])

    filed = found.to_file
    parts =
      job.grams_in(filed.recipe.portions.map(each => Weight { ink: each.ink, grams: each.parts }))
    for ink, grams in mixed {
      expect (parts[ink] * mixed.sum() - grams * 1000).abs() < mixed.sum()
    }

    expect job.has_numbers(parts, filed.colour, [filed.error, filed.second_error, filed.drift])
  }
}

test "a minimum changes only the recipe to file, whose numbers are those of its own parts" (
  seed: u64,
  batch_digits: Digits,
  minimum: Minimum,
) {
  var rng = random.new(seed)
  room = rng.below(300)
  job = any_job(edit rng, 10.pow(batch_digits), room)
  plain = job.corrections()
  corrections = Job { ..job, options: SearchOptions { ..job.options, minimum } }.corrections()
  expect corrections.size == plain.size
  for at, found in corrections {
    filed = found.to_file
    expect found == Correction { ..plain[at], to_file: filed }
    expect found.batch.weights == plain[at].batch.weights
    expect filed.recipe.portions.all(portion => portion.parts >= minimum)
    if plain[at].to_file.recipe.portions.all(portion => portion.parts >= minimum) {
      expect filed == plain[at].to_file
        and filed.recipe.portions == plain[at].to_file.recipe.portions
    }

    parts =
      job.grams_in(filed.recipe.portions.map(each => Weight { ink: each.ink, grams: each.parts }))
    expect job.has_numbers(parts, filed.colour, [filed.error, filed.second_error, filed.drift])
  }
}

// The sample is fixed here too.
test "a batch that can be put right is, whatever its weight and the strength of its inks" {
  var rng = random.new(2)
  strength = each(1, 30, 1000)
  clear = each(50, 2000, 1_000_000)
  for _ in 0..8 {
    inks = List.filled_by(4, at => {
      (peak, width) = (420.0 + 250.0 * rng.float(), 30.0 + 100.0 * rng.float())
      pigment("ink {at}", peak, width, F64(min(at, 1) * strength), 0.1 * rng.float())
    })

    held: List<Int> = [clear, 1 + rng.below(1 + clear / strength), 0, 0]
    added = List.filled_by(4, at => rng.below(2 + if at == 0 { clear } else { clear / strength }))
    job = Job {
      inks,
      held,
      drawdown: printed(inks, held),
      swatch: printed(inks, plus(held, added)),
      room: [added.sum(), 10_000_000 - held.sum()][rng.below(2)],
      max_inks: 4,
    }

    // The first may be 0.1 worse than the closest, if it's simpler.
    expect job.corrections()[0].error < 0.2
  }
}
