// A pot of mixed ink, in whole grams.

import ./ink_names { are_distinct, check_no_repeats }
import ./recipe { total_parts }
import ./refusal { Refusal }

// The most that a batch may weigh, with all that may be added to it.
pub const max_grams = 10_000_000

pub data Weight { ink: Text, grams: Int }

// As in a Recipe, the private field is what lets a batch have its own `equals`.
pub type Batch { pub readonly weights: List<Weight>, unordered: () = () }
  claim every weight in @weights { weight.grams > 0 }
  claim 1 <= @weights.sum(weight => weight.grams) <= 10_000_000
  claim are_distinct(@weights.map(weight => weight.ink))

// Makes a batch, and leaves out any ink that weighs nothing.
pub fn Batch.new(weights: [Weight]) -> Batch fails Refusal {
  spec inks = weights.filter(weight => weight.grams > 0).map(weight => weight.ink)

  claim succeeds
    == (weights.all(weight => weight.grams >= 0)
      and 1 <= weights.sum(weight => weight.grams) <= 10_000_000
      and are_distinct(inks))
  claim if succeeds { result.weights == weights.filter(weight => weight.grams > 0) }

  if weights.first_where(weight => weight.grams < 0) is some(bad) { fail :negative_weight(bad.ink) }
  present = weights.filter(weight => weight.grams > 0)
  if present.is_empty() { fail :empty_batch }
  check_no_repeats(present.map(weight => weight.ink))
  if present.sum(weight => i128(weight.grams)) > max_grams { fail :too_heavy }
  Batch { weights: present }
}

pub fn Batch.total_grams(self) -> Int { @weights.sum(weight => weight.grams) }

// Returns how much of an ink the batch has, which may be 0.
pub fn Batch.grams_of(self, ink: Str) -> Int {
  claim (result == 0) == @lacks(ink)

  @weights.first_where(weight => weight.ink == ink)?.grams else 0
}

spec fn grams_in(weights: [Weight], ink: Str) -> Int {
  weights.sum(weight => if weight.ink == ink { weight.grams } else { 0 })
}

// Says whether this batch has exactly what another had of each ink, plus what was added of it.
internal spec fn Batch.is_sum_of(self, before: Batch, additions: [Weight]) -> Bool {
  every ink: Text {
    grams_in(@weights, ink) == grams_in(before.weights, ink) + grams_in(additions, ink)
  }
}

internal spec fn Batch.lacks(self, ink: Str) -> Bool {
  every weight in @weights { weight.ink != ink }
}

// Returns the batch with more ink in it. Inks that are new to it go last.
internal fn Batch.with_added(self, additions: [Weight]) -> Batch {
  require every added in additions { added.grams > 0 }

  claim result.is_sum_of(self, additions)
  claim result.weights.size <= @weights.size + additions.count(added => @lacks(added.ink))
  claim every weight in result.weights {
    not @lacks(weight.ink) or any added in additions { added.ink == weight.ink }
  }

  var weights = copy @weights
  for done, added in additions {
    invariant every ink: Text {
      grams_in(weights, ink) == grams_in(@weights, ink) + grams_in(additions[..done], ink)
    }

    invariant weights.size <= @weights.size + additions[..done].count(each => @lacks(each.ink))

    if weights.find_where(weight => weight.ink == added.ink) is some(at) {
      weights[at].grams += added.grams
    } else {
      weights.push(added)
    }
  }

  Batch(weights) catch e { panic("additions that fit the room leave a batch, but {e}") }
}

// Returns a weight's unrounded share of a total, in parts per thousand.
pub fn parts_of(grams: F64, total: F64) -> F64 { grams * F64(total_parts) / total }

// Says whether a refusal is about a limit that's really broken.
internal spec fn Batch.breaks_limit(self, refusal: Refusal, room: Int, max_inks: Int) -> Bool {
  match refusal {
    :too_many_inks => @weights.size > max_inks
    :negative_room => room < 0
    :too_heavy => @weights.sum(weight => weight.grams) + room > 10_000_000
    else => false
  }
}

// Checks that the batch can be corrected within these limits.
internal fn Batch.check_limits(self, room: Int, max_inks: Int) fails Refusal {
  if @weights.size > max_inks { fail :too_many_inks }
  if room < 0 { fail :negative_room }
  if room > max_grams - @total_grams() { fail :too_heavy }
}

// The order of the inks doesn't count.
pub Batch is Equal {
  fn equals(self, other: Batch) -> Bool {
    @weights.all(weight => other.weights.has(weight))
      and other.weights.all(weight => @weights.has(weight))
  }
}

pub proof fn equality_goes_by_grams(first: Batch, second: Batch) {
  claim (first == second) == every ink: Text {
    grams_in(first.weights, ink) == grams_in(second.weights, ink)
  }

  each_ink_has_one_line(first.weights)
  each_ink_has_one_line(second.weights)
}

proof fn each_ink_has_one_line(weights: [Weight]) {
  require are_distinct(weights.map(weight => weight.ink))

  claim every weight in weights { grams_in(weights, weight.ink) == weight.grams }
  claim every ink: Text {
    grams_in(weights, ink) == 0 or any weight in weights { weight.ink == ink }
  }

  if weights.size > 0 { each_ink_has_one_line(weights[..weights.size - 1]) }
}

pub Weight is Shown {
  fn text(self) -> Text { "{@grams} g {@ink}" }
}

pub Batch is Shown {
  fn text(self) -> Text { @weights.map(weight => "{weight}").join(" + ") }
}
