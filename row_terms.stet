// The terms that claims about rows are written in. None of this is compiled.

import ./row_keys { RowId }
import ./rules/dependencies {
  Dependency, are_within, is_closed, is_key_list, key_covers_all, max_list_size,
}

// A table as its user thinks of it, with every row written out in full.
pub type Rows<Cell> = SpecMap<RowId, List<Cell>>

pub spec fn project<Cell: Key>(row: [Cell], columns: [Size]) -> [Cell] {
  require are_within(columns, row.size)
  claim result.size == columns.size
  claim every at in 0..columns.size { identical(result[at], row[columns[at]]) }

  columns.map(column => row[column])
}

pub spec fn agree<Cell: Key>(a: [Cell], b: [Cell], columns: [Size]) -> Bool {
  every column in columns {
    column < a.size and column < b.size and a[column] == b[column]
  }
}

// Whether two rows can be in the same table, as far as this rule goes.
pub spec fn keep_rule<Cell: Key>(a: [Cell], b: [Cell], rule: Dependency) -> Bool {
  if agree(a, b, rule.determining) { agree(a, b, rule.determined) } else { true }
}

// Whether a row keeps this rule with each of these rows.
pub spec fn admits<Cell: Key>(rule: Dependency, rows: Rows<Cell>, row: [Cell]) -> Bool {
  every _, other in rows { keep_rule(row, other, rule) }
}

// Whether a row has each cell of a partial one.
pub spec fn matches<Cell: Key>(row: [Cell], partial: [Cell?]) -> Bool {
  row.size == partial.size and every column in 0..row.size {
    if partial[column] is some(cell) { row[column] == cell }
  }
}

// Whether a partial row has these columns, and has the same in them as a whole row does.
pub spec fn shares<Cell: Key>(partial: [Cell?], row: [Cell], columns: [Size]) -> Bool {
  every column in columns {
    column < partial.size and column < row.size and partial[column] == some(row[column])
  }
}

// Whether a partial row and a whole one have the same determining cells, and differ in this column.
pub spec fn contradicts<Cell: Key>(
  partial: [Cell?],
  row: [Cell],
  determining: [Size],
  column: Size,
) -> Bool {
  shares(partial, row, determining)
    and column < partial.size
    and column < row.size
    and partial[column] is some(cell)
    and cell != row[column]
}

// Whether two partial rows have the same determining cells, and different cells in this column.
pub spec fn partials_contradict<Cell: Key>(
  a: [Cell?],
  b: [Cell?],
  determining: [Size],
  column: Size,
) -> Bool {
  column < a.size
    and a.size == b.size
    and (every at in determining { at < a.size and a[at] is not none and a[at] == b[at] })
    and a[column] is not none
    and b[column] is not none
    and a[column] != b[column]
}

// Whether these are a partial row's cells in these columns.
pub spec fn is_projection<Cell: Key>(cells: [Cell], partial: [Cell?], columns: [Size]) -> Bool {
  cells.size == columns.size
    and every at, column in columns { column < partial.size and partial[column] == some(cells[at]) }
}

// Whether the second partial row has each cell of the first.
pub spec fn grows_to<Cell: Key>(partial: [Cell?], fuller: [Cell?]) -> Bool {
  fuller.size == partial.size and every column in 0..partial.size {
    partial[column] is none or fuller[column] == partial[column]
  }
}

// Whether some row has this cell, and a rule says that the partial row has to agree with it there.
pub spec fn cell_has_support<Cell: Key>(
  partial: [Cell?],
  column: Int,
  cell: Cell?,
  rules: [Dependency],
  rows: Rows<Cell>,
) -> Bool {
  any rule in rules {
    rule.determined.has(column) and any _, row in rows {
      shares(partial, row, rule.determining) and column < row.size and cell == some(row[column])
    }
  }
}

// Whether `after` is `before` with such cells in some of its gaps.
pub spec fn is_inferred<Cell: Key>(
  before: [Cell?],
  after: [Cell?],
  rules: [Dependency],
  rows: Rows<Cell>,
) -> Bool {
  grows_to(before, after) and every column in 0..before.size {
    after[column] == before[column] or cell_has_support(before, column, after[column], rules, rows)
  }
}

// Whether rounds of such filling lead from `given` to `filled`. Each stage is where a round starts.
// They're listed because a recursion inside an `any` is refused if the type of cell is recursive.
pub spec fn is_implied<Cell: Key>(
  given: [Cell?],
  filled: [Cell?],
  rules: [Dependency],
  rows: Rows<Cell>,
  stages: [List<Cell?>],
) -> Bool {
  claim if result {
    grows_to(given, filled) and every column in 0..given.size {
      filled[column] == given[column]
        or cell_has_support(filled, column, filled[column], rules, rows)
    }
  }

  earlier = stages.last() else return filled == given
  is_implied(given, earlier, rules, rows, stages[..stages.size - 1])
    and is_inferred(earlier, filled, rules, rows)
}

// Whether the given cells contradict a row in that way, either as they are, or once some gaps
// have the cells that the rules and rows imply.
pub spec fn comes_to_contradict<Cell: Key>(
  given: [Cell?],
  row: [Cell],
  determining: [Size],
  column: Size,
  rules: [Dependency],
  rows: Rows<Cell>,
) -> Bool {
  any filled: List<Cell?> {
    contradicts(filled, row, determining, column)
      and any stages: List<List<Cell?>> { is_implied(given, filled, rules, rows, stages) }
  }
}

// Whether a partial row has all that a rule and these rows imply for it.
pub spec fn is_settled<Cell: Key>(partial: [Cell?], rule: Dependency, rows: Rows<Cell>) -> Bool {
  every _, row in rows {
    if shares(partial, row, rule.determining) { shares(partial, row, rule.determined) }
  }
}

// Whether `filled` has the given cells and all that they imply, and no others.
pub spec fn is_completion<Cell: Key>(
  given: [Cell?],
  filled: [Cell?],
  rules: [Dependency],
  rows: Rows<Cell>,
) -> Bool {
  (any stages: List<List<Cell?>> { is_implied(given, filled, rules, rows, stages) })
    and every rule in rules { is_settled(filled, rule, rows) }
}

pub spec fn is_known<Cell>(partial: [Cell?], columns: [Size]) -> Bool {
  every column in columns { column < partial.size and partial[column] is not none }
}

// Whether a set has just the columns in which a partial row has a cell.
pub spec fn are_columns_of<Cell>(set: [Bool], partial: [Cell?]) -> Bool {
  set.size == partial.size
    and every column in 0..set.size { set[column] == (partial[column] is not none) }
}

pub proof fn projections_are_equal<Cell: Key>(a: [Cell], b: [Cell], columns: [Size]) {
  about project(a, columns), project(b, columns)

  require are_within(columns, a.size), are_within(columns, b.size)

  claim (project(a, columns) == project(b, columns)) == agree(a, b, columns)
}

pub proof fn projection_is_shared<Cell: Key>(
  cells: [Cell],
  partial: [Cell?],
  row: [Cell],
  columns: [Size],
) {
  about is_projection(cells, partial, columns), project(row, columns)

  require is_projection(cells, partial, columns), are_within(columns, row.size)

  claim (project(row, columns) == cells) == shares(partial, row, columns)
}

pub proof fn one_more_round<Cell: Key>(
  given: [Cell?],
  earlier: List<Cell?>,
  filled: [Cell?],
  rules: [Dependency],
  at: Size,
  rows: Rows<Cell>,
  stages: [List<Cell?>],
) {
  require is_implied(given, earlier, rules, rows, stages)
  require at < rules.size, is_inferred(earlier, filled, [rules[at]], rows)
  claim is_implied(given, filled, rules, rows, stages + [earlier])
}

pub spec fn obey<Cell: Key>(rows: Rows<Cell>, rule: Dependency) -> Bool {
  every _, row in rows { admits(rule, rows, row) }
}

// Whether `after` is `before` with the cells of `new` put in.
pub spec fn is_overwritten<Cell: Key>(before: [Cell], after: [Cell], new: [Cell?]) -> Bool {
  after.size == before.size
    and new.size == before.size
    and every column in 0..new.size { after[column] == (new[column] else before[column]) }
}

pub spec fn overwrite<Cell: Key>(row: List<Cell>, new: [Cell?]) -> List<Cell> {
  require row.size == new.size
  claim is_overwritten(row, result, new)

  range_list(0, row.size).map(column => new[column] else row[column])
}

// Whether each row that has the cells of `wanted` has been given those of `new`, and that's all.
pub spec fn is_changed<Cell: Key>(
  before: Rows<Cell>,
  after: Rows<Cell>,
  wanted: [Cell?],
  new: [Cell?],
) -> Bool {
  every id: RowId {
    if before.get(id) is some(row) and matches(row, wanted) {
      after.get(id) is some(changed) and is_overwritten(row, changed, new)
    } else {
      after.get(id) == before.get(id)
    }
  }
}

// Whether two rows only differ in this set of columns.
pub spec fn differ_within<Cell: Key>(a: [Cell], b: [Cell], set: [Bool]) -> Bool {
  a.size == set.size
    and b.size == set.size
    and every column in 0..set.size { set[column] or a[column] == b[column] }
}

// Whether these are the rows that have the cells of `wanted`, each listed once.
pub spec fn are_matches<Cell: Key>(ids: [RowId], rows: Rows<Cell>, wanted: [Cell?]) -> Bool {
  ids.all_distinct(id => id) and every id: RowId {
    ids.has(id) == (rows.get(id) is some(row) and matches(row, wanted))
  }
}

pub spec fn leaves_alone<Cell>(new: [Cell?], columns: [Size]) -> Bool {
  every column in columns { column < new.size and new[column] is none }
}

// Two rows that keep the rules agree on a closed set of columns, which this returns.
pub spec fn agreement<Cell: Key>(a: List<Cell>, b: List<Cell>, rules: [Dependency]) -> List<Bool> {
  require a.size == b.size
  require every rule in rules { keep_rule(a, b, rule) }
  claim result.size == a.size and is_closed(rules, result)
  claim every column in 0..a.size { result[column] == (a[column] == b[column]) }

  range_list(0, a.size).map(column => a[column] == b[column])
}

pub proof fn key_settles_row<Cell: Key>(
  a: List<Cell>,
  b: List<Cell>,
  rules: [Dependency],
  key: [Size],
) {
  require a.size == b.size <= max_list_size, is_key_list(rules, key, a.size), agree(a, b, key)
  require every rule in rules { keep_rule(a, b, rule) }
  claim a == b

  key_covers_all(rules, key, agreement(a, b, rules))
}

pub spec fn have_own_keys<Cell: Key>(rows: Rows<Cell>, key: [Size]) -> Bool {
  every id, row in rows {
    every other_id, other in rows { other_id == id or not agree(row, other, key) }
  }
}
