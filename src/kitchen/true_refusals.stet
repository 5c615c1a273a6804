// The terms in which a kitchen's claims say when a call is refused, and that its reason is true.

part of kitchen

// Says whether a refusal is true, and is about this ink. A gap has to be the ink's first.
spec fn Kitchen.is_reason_against<n>(self, refusal: Refusal, name: Str) -> Bool {
  if @ink_named(name) is some(ink) {
    refusal is :unmeasured(:ink(named), nm)
      and named == name
      and @wavelengths.has(nm)
      and every reading in ink.readings { reading.wavelength != nm }
      and @wavelengths.first_where(each => not ink.is_measured_at(each)) == nm
  } else {
    refusal is :unknown_ink(named) and named == name
  }
}

// Says whether a refusal is a true one about the first of a recipe's inks that can't be used.
spec fn Kitchen.is_reason_against_recipe<n>(self, refusal: Refusal, recipe: Recipe) -> Bool {
  recipe.portions.first_where(portion => not @can_use(portion.ink)) is some(first)
    and @is_reason_against(refusal, first.ink)
}

// Says whether a refusal is a true one about the first of a batch's inks that can't be used.
spec fn Kitchen.is_reason_against_batch<n>(self, refusal: Refusal, batch: Batch) -> Bool {
  batch.weights.first_where(weight => not @can_use(weight.ink)) is some(first)
    and @is_reason_against(refusal, first.ink)
}

// The inks that a search is told to choose from.
spec fn Kitchen.choices<n>(self, options: SearchOptions) -> [Text] {
  if options.inks is some(names) { names } else { @inks.map(ink => ink.name) }
}

// Says whether there's nothing wrong with what a search is asked.
spec fn Kitchen.is_searchable<n>(
  self,
  target: Target,
  max_inks: Int,
  options: SearchOptions,
) -> Bool {
  names = @choices(options)
  max_inks >= 1
    and options.count >= 1
    and options.tolerance >= 0.0
    and 1 <= options.minimum <= 1000
    and names.size >= 1
    and are_distinct(names)
    and names.all(name => @can_use(name))
    and is_well_measured(target.swatch, @wavelengths)
}

// Says whether a refusal is true of a search. One about an ink's measurements has to be about the
// first of the choices that can't be used.
spec fn Kitchen.is_reason_against_search<n>(
  self,
  refusal: Refusal,
  target: Target,
  max_inks: Int,
  options: SearchOptions,
) -> Bool {
  names = @choices(options)
  match refusal {
    :bad_max_inks => max_inks < 1
    :bad_count => options.count < 1
    :bad_tolerance => not (options.tolerance >= 0.0)
    :bad_minimum => options.minimum < 1 or options.minimum > 1000
    :no_inks => names.size == 0
    :repeated_ink(name) => names.count_of(name) >= 2
    :unknown_ink(_) | :unmeasured(:ink(_), _) => names.first_where(name => not @can_use(name))
        is some(first)
      and @is_reason_against(refusal, first)
    else => refusal.is_true_of(:swatch, target.swatch, @wavelengths)
  }
}
