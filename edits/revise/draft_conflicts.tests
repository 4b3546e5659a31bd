// Compares the search with one that tries every declared rule on every pair of drafts. Whole
// reassignments seldom have both a gap and a conflict, so these drafts are drawn directly.

import random
import ../../row_keys { RowKeys }

const column_count = 5

fn some_columns(edit rng: random.Rng, count: Size) -> List<Size> {
  List.filled_by(count, _ => rng.below(column_count))
}

fn breaks(a: [Int?], b: [Int?], rule: Dependency) -> Bool {
  rule.determining.all(at => a[at] is not none and a[at] == b[at])
    and rule.determined.any(at => a[at] is not none and b[at] is not none and a[at] != b[at])
}

fn breaks_any(draft: [Int?], others: [List<Int?>], rules: [Dependency]) -> Bool {
  others.any(other => rules.any(rule => breaks(draft, other, rule)))
}

fn check_search(edit rng: random.Rng) {
  rules = List.filled_by(1 + rng.below(4), _ => Dependency {
    determining: some_columns(edit rng, rng.below(4)),
    determined: some_columns(edit rng, 1 + rng.below(3)),
  })

  may_alter = some_columns(edit rng, rng.below(4))
  var summary = Summary<Int>.new(column_count)
  var rows = List<List<Int?>>(), drafts = List<List<Int?>>()
  for _ in 0..8 {
    row = List.filled_by(column_count, _ => rng.below(2))
    var draft = row.map(cell => some(cell))
    if breaks_any(draft, rows, rules) { continue }
    rows.push(draft)
    for column in may_alter { draft[column] = rng.below(2) }
    for column in some_columns(edit rng, rng.below(4)) { draft[column] = none }
    summary.add(row, draft)
    drafts.push(draft)
  }

  var witnesses = Witnesses<Int>.new(summary.rules_at_risk(rules)), keys = RowKeys<Int>.new()
  for at, draft in drafts {
    found = witnesses.add(keys.new_id(), draft)
    expect (found is not none) == breaks_any(draft, drafts[..at], rules)
    if found is some(conflict) {
      expect witnesses.rules.any(rule => rule.determining == conflict.determining)
      named = Dependency { determining: conflict.determining, determined: [conflict.column] }
      expect breaks(draft, drafts[conflict.row.number - 1], named)
      return
    }
  }
}

test "the first draft that breaks a declared rule is found, and no other" (seed: u64) {
  var rng = random.new(seed)
  for _ in 0..50 { check_search(edit rng) }
}
