// The terms and lemmas for the claims in change.stet. None of this is compiled.

part of store

// Whether the columns that `wanted` has determine this one.
pub spec fn Store.settles(self, wanted: [Cell?], column: Int) -> Bool {
  determines(@rules, wanted.map(cell => cell is not none), column)
}

pub spec fn Store.is_a_change(self, wanted: [Cell?], new: [Cell?]) -> Bool {
  are_apart(wanted, new) and every column, cell in new { cell is none or @settles(wanted, column) }
}

pub spec fn Store.is_reason_not_to_change(
  self,
  reason: NotAChange,
  wanted: [Cell?],
  new: [Cell?],
) -> Bool {
  match reason {
    :not_determined(column) => new.get(column) is some(some(_)) and not @settles(wanted, column)
    :unknown_fact => every _, row in @whole { not matches(row, wanted) }
  }
}

// Whether `wanted` has just this rule's determining columns, and neither the key nor any other rule
// has a column of `reach`.
pub spec fn Store.is_sole_fact(self, at: Int, wanted: [Cell?], reach: [Bool]) -> Bool {
  @is_sole_rule(at, reach)
    and (every column, cell in wanted { (cell is not none) == @rules[at].determining.has(column) })
    and has_none_of(reach, @key_columns)
}

// Whether this rule has a column of `reach`, and no other does.
spec fn Store.is_sole_rule(self, at: Int, reach: [Bool]) -> Bool {
  0 <= at < @rules.size and every other, rule in @rules { (other != at) == rule.avoids(reach) }
}

pub spec fn is_match_count<Cell: Key>(count: Int, rows: Rows<Cell>, wanted: [Cell?]) -> Bool {
  any ids: List<RowId> { ids.size == count and are_matches(ids, rows, wanted) }
}

// Whether the rows that have the cells of `wanted` all agree in the columns that `new` has.
spec fn is_one_fact<Cell: Key>(rows: Rows<Cell>, wanted: [Cell?], new: [Cell?]) -> Bool {
  wanted.size == new.size and every _, a in rows {
    every _, b in rows {
      if matches(a, wanted) and matches(b, wanted) {
        every column in 0..new.size { new[column] is none or a[column] == b[column] }
      }
    }
  }
}

// Whether no column is in both of two partial rows.
pub spec fn are_apart<Cell>(a: [Cell?], b: [Cell?]) -> Bool {
  a.size == b.size and every column in 0..a.size { a[column] is none or b[column] is none }
}

// Whether these rows are all there, and keep this rule with each other.
spec fn keep_together<Cell: Key>(ids: [RowId], rows: Rows<Cell>, rule: Dependency) -> Bool {
  every a in ids {
    every b in ids {
      rows.get(a) is some(first) and rows.get(b) is some(second) and keep_rule(first, second, rule)
    }
  }
}

// Whether each of these rows is in `before`, and has been given the cells of `new` in `after`.
spec fn are_overwritten<Cell: Key>(
  ids: [RowId],
  before: Rows<Cell>,
  after: Rows<Cell>,
  new: [Cell?],
) -> Bool {
  every id in ids {
    before.get(id) is some(row)
      and after.get(id) is some(changed)
      and is_overwritten(row, changed, new)
  }
}

spec fn with_change<Cell: Key>(rows: Rows<Cell>, wanted: [Cell?], new: [Cell?]) -> Rows<Cell> {
  opaque

  require wanted.size == new.size
  claim is_changed(rows, result, wanted, new)

  var changed = rows
  for at, id in rows.keys() {
    invariant every other: RowId {
      if rows.keys()[..at].has(other) and rows.get(other) is some(row) and matches(row, wanted) {
        changed.get(other) is some(done) and is_overwritten(row, done, new)
      } else {
        changed.get(other) == rows.get(other)
      }
    }

    if rows.get(id) is some(row) and matches(row, wanted) {
      changed = changed.with_entry(id, overwrite(row, new))
    }
  }

  changed
}

// The changed rows all had the same cells in the changed columns, so they still keep each rule.
proof fn changed_rows_keep_together<Cell: Key>(
  ids: [RowId],
  before: Rows<Cell>,
  after: Rows<Cell>,
  wanted: [Cell?],
  new: [Cell?],
  rule: Dependency,
) {
  require obey(before, rule), is_one_fact(before, wanted, new), rule.fits(new.size)
  require are_matches(ids, before, wanted), are_overwritten(ids, before, after, new)
  claim keep_together(ids, after, rule)
}

// A changed row's key is one that no other row has, before the change or after it.
proof fn changed_keys_are_new<Cell: Key>(
  before: Rows<Cell>,
  after: Rows<Cell>,
  wanted: [Cell?],
  new: [Cell?],
  rules: [Dependency],
  key: [Size],
) {
  require is_changed(before, after, wanted, new), is_one_fact(before, wanted, new)
  require every _, row in before { row.size == new.size }
  require are_apart(wanted, new)
  require new.size <= max_list_size, is_key_list(rules, key, new.size), have_own_keys(before, key)
  require every rule in rules { obey(after, rule) }
  claim have_own_keys(after, key)
  claim every id, row in after {
    every other_id, other in before { other_id == id or not agree(row, other, key) }
  }

  prove every a: RowId {
    every b: RowId {
      if after.get(a) is some(first)
          and after.get(b) is some(second)
          and agree(first, second, key) {
        a == b
      }
    }
  } by {
    key_settles_row(after[a], after[b], rules, key)
  }
}

// So the keys can be overwritten one at a time, and are then those of the changed rows.
proof fn changed_keys_are_free<Cell: Key + Copy + Owned>(
  store: Store<Cell>,
  ids: [RowId],
  wanted: [Cell?],
  new: [Cell?],
  changed: Rows<Cell>,
) {
  require new.size == store.width <= max_list_size,
    are_apart(wanted, new),
    is_one_fact(store.whole, wanted, new)
  require are_matches(ids, store.whole, wanted), is_changed(store.whole, changed, wanted, new)
  require every rule in store.rules { obey(changed, rule) }
  claim store.rows.can_overwrite(ids, project(new, store.key_columns))
  claim every id, row in changed {
    store.rows.overwritten_key(ids, project(new, store.key_columns), id)
      == project(row, store.key_columns)
  }

  rows_have_own_keys(store)
  changed_keys_are_new(store.whole, changed, wanted, new, store.rules, store.key_columns)
}
