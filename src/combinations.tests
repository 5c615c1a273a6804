test "each combination comes up once" {
  singles = with_one_more([[]], 4)
  pairs = with_one_more(singles, 4)
  expect singles == [[0], [1], [2], [3]]
  expect pairs == [[0, 1], [0, 2], [0, 3], [1, 2], [1, 3], [2, 3]]
  expect with_one_more(pairs, 4) == [[0, 1, 2], [0, 1, 3], [0, 2, 3], [1, 2, 3]]
}

test "the smaller combinations come first, without any that are ruled out" {
  expect combinations_of(3, 2, _ => true) == [[0], [1], [2], [0, 1], [0, 2], [1, 2]]
  expect combinations_of(3, 9, inks => not inks.has(1)) == [[0], [2], [0, 2]]
  expect combinations_of(3, 0, _ => true).is_empty()
}

test "a set's best candidate is the closest, then the lightest, and then the first" {
  single = Candidate { inks: [0], amounts: [5], error: 2 }
  (amount, error, does_pair_win) =
    each((9, 1.0, true), (4, 2.0, true), (5, 2.0, false), (1, 3.0, false))
  pair = Candidate { inks: [0, 1], amounts: [amount, 0], error }
  expect best_of_each_set([single, pair]) == [if does_pair_win { pair } else { single }]
}
