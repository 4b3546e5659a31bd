// A *conflict* is two rows, whole or partial, that break a rule. Each *contradicts* the other.

import ./row_keys { RowId }
import ./row_terms { Rows, agree, comes_to_contradict, is_implied, is_overwritten, matches }
import ./rules/cover { cover_implies_no_more, declares, is_cover }
import ./rules/dependencies { Dependency }

// A Conflict before it's given its names. The broken rule is known by its determining columns,
// since unlike its position, those are the same among the declared rules and among the store's.
pub data RawConflict { determining: List<Size>, row: RowId, column: Size }

// The claims are written in these terms.

// Whether the broken rule is one of these.
pub spec fn RawConflict.is_under(self, rules: [Dependency]) -> Bool {
  declares(rules, @determining, @column)
}

// Whether this names an existing row, and a rule under which the given cells contradict it.
pub spec fn RawConflict.rules_out_cells<Cell: Key>(
  self,
  rules: [Dependency],
  rows: Rows<Cell>,
  given: [Cell?],
) -> Bool {
  @is_under(rules)
    and rows.get(@row) is some(row)
    and comes_to_contradict(given, row, @determining, @column, rules, rows)
}

// Whether this names an existing row, and a rule that a whole row would break with it.
pub spec fn RawConflict.rules_out_row<Cell: Key>(
  self,
  rules: [Dependency],
  rows: Rows<Cell>,
  row: [Cell],
) -> Bool {
  @is_under(rules)
    and rows.get(@row) is some(other)
    and agree(row, other, @determining)
    and row.get(@column) != other.get(@column)
}

// Whether the named row is one that a change leaves alone, and that a changed row would contradict.
pub spec fn RawConflict.rules_out_change<Cell: Key>(
  self,
  rules: [Dependency],
  rows: Rows<Cell>,
  wanted: [Cell?],
  new: [Cell?],
) -> Bool {
  @is_under(rules)
    and rows.get(@row) is some(other)
    and not matches(other, wanted)
    and any id: RowId {
      rows.get(id) is some(row) and matches(row, wanted) and any changed: List<Cell> {
        is_overwritten(row, changed, new)
          and agree(changed, other, @determining)
          and changed.get(@column) != other.get(@column)
      }
    }
}

// A cover fills in no more than the declared rules do, so what it rules out, they do too.
pub proof fn cover_refuses_no_more<Cell: Key>(
  cover: [Dependency],
  rules: [Dependency],
  rows: Rows<Cell>,
  given: [Cell?],
  conflict: RawConflict,
) {
  require is_cover(cover, rules, given.size), conflict.rules_out_cells(cover, rows, given)
  claim conflict.rules_out_cells(rules, rows, given)

  prove every filled: List<Cell?> {
    every stages: List<List<Cell?>> {
      if is_implied(given, filled, cover, rows, stages) {
        is_implied(given, filled, rules, rows, stages)
      }
    }
  } by {
    cover_implies_no_more(cover, rules, given, filled, rows, stages)
  }
}
