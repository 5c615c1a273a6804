// The rule that a library, a batch or a list of choices names no ink twice.

import ./refusal { Refusal }

pub spec fn are_distinct(names: [Text]) -> Bool {
  every name in names { names.count_of(name) == 1 }
}

pub fn check_no_repeats(names: [Text]) fails Refusal {
  claim succeeds == are_distinct(names)
  claim if fails Refusal(refusal) { refusal is :repeated_ink(name) and names.count_of(name) >= 2 }

  var seen = Set<Text>()
  for at, name in names {
    invariant every other: Text { names[..at].count_of(other) == Int(seen.has(other)) }

    prove names.count_of(name) == names[..at].count_of(name) + 1 + names[at + 1..].count_of(name)
    if seen.has(name) { fail :repeated_ink(name) }
    seen.add(name)
  }
}
