// Draws rules under which some columns determine each other, and checks which of those are kept.

import random
import ./dependencies { closure_of, minimal_key }

const column_count = 6

fn some_columns(edit rng: random.Rng, count: Size) -> List<Size> {
  List.filled_by(count, _ => rng.below(column_count))
}

fn rules_with_cycles(edit rng: random.Rng) -> List<Dependency> {
  var rules = List.filled_by(1 + rng.below(6), _ => Dependency {
    determining: some_columns(edit rng, if rng.below(20) == 0 { 0 } else { 1 + rng.below(2) }),
    determined: some_columns(edit rng, 1 + rng.below(4)),
  })

  for _ in 0..=rng.below(2) {
    (a, b) = (some_columns(edit rng, 1), some_columns(edit rng, 1))
    rules.push(Dependency { determining: a, determined: b })
    rules.push(Dependency { determining: b, determined: a })
  }

  rules
}

// Says the same in another order, with some rules split and some names repeated.
fn reworded(edit rng: random.Rng, rules: [Dependency]) -> List<Dependency> {
  var others = List<Dependency>()
  for rule in rules {
    var determined = copy rule.determined
    rng.shuffle(edit determined)
    for piece in determined.chunks(1 + rng.below(4)) {
      var determining = rule.determining + rule.determining.first_items(rng.below(2))
      rng.shuffle(edit determining)
      others.push(Dependency { determining, determined: piece })
    }
  }

  rng.shuffle(edit others)
  others
}

// Returns each two columns that determine each other, with the earlier one first. Columns that are
// the same in every row are left out, since each is stored once and there's no choice between them.
fn mutual_pairs(rules: [Dependency]) -> List<(Size, Size)> {
  implied = List.filled_by(column_count, column => closure_of(rules, [column], column_count))
  is_constant = closure_of(rules, [], column_count)
  var pairs = List<(Size, Size)>()
  for late in 0..column_count {
    if is_constant[late] { continue }
    for early in 0..late {
      if implied[early][late] and implied[late][early] { pairs.push((early, late)) }
    }
  }

  pairs
}

// Returns the determining columns of each rule whose facts store this column.
fn keepers(cover: [Dependency], column: Size) -> List<List<Size>> {
  cover
    .filter(rule => rule.determined.has(column))
    .map(rule => Set.of(rule.determining).keys().sorted())
    .sorted()
}

test "of two columns that determine each other, the first is kept if it can be" (seed: u64) {
  var rng = random.new(seed)
  for _ in 0..20 {
    rules = reworded(edit rng, rules_with_cycles(edit rng))
    cover = minimal_cover(rules, column_count)
    for (early, late) in mutual_pairs(rules) {
      expect not minimal_key(cover, column_count).has(late)
      for at, kept in cover {
        has_choice = rules.any(rule => {
          Set.of(rule.determining) == Set.of(kept.determining) and rule.determined.has(early)
        })

        if has_choice and kept.determined.find(late) is some(place) {
          var swapped = copy cover
          swapped[at].determined[place] = early
          expect not closure_of(swapped, kept.determining, column_count)[late]
        }
      }
    }
  }
}

test "where two such columns are kept doesn't depend on how the rules are written" (seed: u64) {
  var rng = random.new(seed)
  for _ in 0..20 {
    rules = rules_with_cycles(edit rng)
    first = minimal_cover(rules, column_count)
    second = minimal_cover(reworded(edit rng, rules), column_count)
    expect minimal_key(first, column_count) == minimal_key(second, column_count)
    for (early, late) in mutual_pairs(rules) {
      expect keepers(first, early) == keepers(second, early)
      expect keepers(first, late) == keepers(second, late)
    }
  }
}
