// Works out what to add to a batch whose test print missed its target.

part of kitchen

// Says what to add to a batch whose test print, on the kitchen's paper, gave the `drawdown`'s
// readings. `room` is the most grams that may be added. Only the options' inks are added, but every
// ink in the batch counts towards `max_inks`.
//
// Each correction adds a different set of inks, which may be none. The best is first, and a tie
// goes to fewer added inks and then to fewer grams.
pub fn Kitchen.correct<n>(
  self,
  batch: Batch,
  drawdown: [Reading],
  target: Target,
  room: Int,
  max_inks: Int,
  options: SearchOptions = SearchOptions {},
) -> List<Correction> fails Refusal {
  claim if succeeds { 1 <= result.size <= options.count }
  claim if succeeds {
    every found in result {
      is_allowed(found.additions, batch, @choices(options), room, max_inks)
    }
  }

  claim if succeeds {
    every found in result { found.batch.is_sum_of(batch, found.additions) }
  }

  claim if succeeds {
    every found in result { found.batch.weights.size <= max_inks }
  }

  claim if succeeds {
    every found in result { found.to_file.recipe.meets(options.minimum) }
  }

  claim if succeeds {
    every found in result { @is_true_correction(found, batch, drawdown, target) }
  }

  claim succeeds
    == (@is_searchable(target, max_inks, options)
      and batch.weights.size <= max_inks
      and 0 <= room <= 10_000_000 - batch.weights.sum(weight => weight.grams)
      and batch.weights.all(weight => @can_use(weight.ink))
      and is_well_measured(drawdown, @wavelengths))
  claim if fails Refusal(refusal) {
    @is_reason_against_search(refusal, target, max_inks, options)
      or batch.breaks_limit(refusal, room, max_inks)
      or @is_reason_against_batch(refusal, batch)
      or refusal.is_true_of(:drawdown, drawdown, @wavelengths)
  }

  Setup { names, films, booth } = @set_up(target, max_inks, options)
  batch.check_limits(room, max_inks)
  film = @film_of_batch(batch)
  test_print = @drawdown_of(batch, drawdown, booth)

  batch_grams = F64(batch.total_grams())
  candidates = closest_additions(batch, names, room, max_inks, (inks, grams) => {
    total = batch_grams + grams.sum()
    var mixture = Film<n>.clear()
    mixture.mix_in(film, parts_of(batch_grams, total))
    for at, ink in inks { mixture.mix_in(films[ink], parts_of(grams[at], total)) }
    test_print.miss(mixture.reflectance_on(@paper))
  })

  // Each is judged afresh from its whole grams, so no number from the search is reported.
  var corrections = List<Correction>()
  for additions in candidates {
    corrections.push(@correction_of(batch, additions, test_print, options.minimum))
  }

  shortlist(corrections, options.count, options.tolerance)
}

// Puts a batch's test print in the booth, beside its prediction.
fn Kitchen.drawdown_of<n>(self, batch: Batch, readings: [Reading], booth: Booth<n>) -> Drawdown<n>
    fails Refusal {
  claim succeeds
    == (is_well_measured(readings, @wavelengths)
      and batch.weights.all(weight => @can_use(weight.ink)))

  // Whatever is judged by the result has true numbers.
  claim if succeeds {
    every target: Target {
      every found: Correction {
        if @is_booth_for(booth, target) and @is_judged_by(result, found) {
          @is_true_correction(found, batch, readings, target)
        }
      }
    }
  }

  measured = reflectance_of(:drawdown, readings, @wavelengths)
  Drawdown(booth, measured, @predict_batch(batch))
}

fn Kitchen.correction_of<n>(
  self,
  batch: Batch,
  additions: [Weight],
  test_print: Drawdown<n>,
  minimum: Int,
) -> Correction fails Refusal {
  require 1 <= minimum <= total_parts

  claim if batch.weights.all(weight => @can_use(weight.ink))
      and additions.all(added => @can_use(added.ink)) {
    succeeds
  }

  claim if succeeds {
    result.additions == additions
      and result.batch.is_sum_of(batch, additions)
      and result.batch.weights.size
        <= batch.weights.size + additions.count(added => batch.lacks(added.ink))
  }

  claim if succeeds {
    @is_judged_by(test_print, result) and result.to_file.recipe.meets(minimum)
  }

  corrected = batch.with_added(additions)
  recipe = recipe_to_file(corrected, @ink_names(), minimum)
  to_file = test_print.judge_recipe(recipe, @predict(recipe))
  test_print.judge(additions, corrected, @predict_batch(corrected), to_file)
}

fn Kitchen.predict_batch<n>(self, batch: Batch) -> Spectrum<n> fails Refusal {
  claim succeeds == batch.weights.all(weight => @can_use(weight.ink))

  @film_of_batch(batch).reflectance_on(@paper)
}

// Mixes a batch's inks in their weights' exact proportions.
fn Kitchen.film_of_batch<n>(self, batch: Batch) -> Film<n> fails Refusal {
  claim succeeds == batch.weights.all(weight => @can_use(weight.ink))
  claim if fails Refusal(refusal) { @is_reason_against_batch(refusal, batch) }

  total = F64(batch.total_grams())
  var mixture = Film<n>.clear()
  for weight in batch.weights {
    mixture.mix_in(@film_of(weight.ink), parts_of(F64(weight.grams), total))
  }

  mixture
}
