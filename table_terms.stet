// The terms that a Table's claims are written in, with columns and rules known by their names. None
// of this is compiled.

part of deptable

pub spec fn Table.has_row(self, id: RowId) -> Bool { @store.whole.has(id) }

// Whether this id is one that the table has, or may have had.
pub spec fn Table.has_used(self, id: RowId) -> Bool {
  claim if @has_row(id) { result }

  id.number <= @store.last_number()
}

// Whether each id that an earlier table had used still counts as used.
pub spec fn Table.remembers_ids(self, earlier: Table<Cell>) -> Bool {
  every id: RowId {
    if earlier.has_used(id) { @has_used(id) }
  }
}

// What `get` gives for this row and column, or none if the table lacks either.
pub spec fn Table.cell(self, id: RowId, column: Text) -> Cell? {
  some(try (try @store.whole.get(id)).get(try @schema.columns.position(column)))
}

// The row whose removal can be undone.
pub spec fn Table.removed_id(self) -> RowId? { @last_removal?.id }

// The cell that it had in this column.
pub spec fn Table.removed_cell(self, column: Text) -> Cell? {
  some(try (try @last_removal).row.get(try @schema.columns.position(column)))
}

// Whether the removed row would break the named rule with the named row.
pub spec fn Table.contradicts_removed(self, conflict: Conflict) -> Bool {
  @has_row(conflict.row)
    and @schema.rules.has(conflict.rule)
    and conflict.rule.determined.has(conflict.column)
    and (every column in conflict.rule.determining {
      @cell(conflict.row, column) == @removed_cell(column)
    })
    and @cell(conflict.row, conflict.column) != @removed_cell(conflict.column)
}

// Whether these are the removed row and one that has the same cells, and the older is named first.
pub spec fn Table.duplicates_removed(self, pair: Duplicate) -> Bool {
  twin = if @removed_id() == pair.row { pair.other } else { pair.row }
  pair.row < pair.other
    and (@removed_id() == pair.row or @removed_id() == pair.other)
    and @has_row(twin)
    and every column: Text { @cell(twin, column) == @removed_cell(column) }
}

pub spec fn Table.row_has(self, id: RowId, cells: [(Text, Cell)]) -> Bool {
  @has_row(id) and every pair in cells { @cell(id, pair.0) == some(pair.1) }
}

// Whether each cell is for a declared column, and no two are for the same one.
pub spec fn Table.accepts(self, cells: [(Text, Cell)]) -> Bool { @schema.accepts(cells) }

pub spec fn Table.is_undeclared(self, cells: [(Text, Cell)], column: Text) -> Bool {
  is_given(cells, column) and not @schema.columns.has(column)
}

// Whether two tables have the same columns, rules and rows, apart from this row.
pub spec fn Table.is_same_except(self, other: Table<Cell>, id: RowId) -> Bool {
  identical(@schema, other.schema) and every kept: RowId {
    kept == id or @store.whole.get(kept) == other.store.whole.get(kept)
  }
}

// Whether `filled` has these cells and just what the declared rules and the rows imply for them.
pub spec fn Table.completes_to(self, cells: [(Text, Cell)], filled: [Cell?]) -> Bool {
  @accepts(cells)
    and is_completion(@schema.arranged(cells), filled, @schema.dependencies, @store.whole)
}

// Whether the cells leave some columns unsettled, and these are they.
pub spec fn Table.leaves_open(self, cells: [(Text, Cell)], columns: [Text]) -> Bool {
  not columns.is_empty() and any filled: List<Cell?> {
    @completes_to(cells, filled) and every column: Text {
      columns.has(column) == (@schema.columns.position(column) is some(at) and filled[at] is none)
    }
  }
}

// Whether a whole row has these cells, and keeps every declared rule with every row in the table.
pub spec fn Table.could_become(self, cells: [(Text, Cell)], row: [Cell]) -> Bool {
  @accepts(cells)
    and matches(row, @schema.arranged(cells))
    and every rule in @schema.dependencies { admits(rule, @store.whole, row) }
}

// Whether a conflict has the names for a raw one: its column, and a declared rule that it breaks.
spec fn Table.spells(self, conflict: Conflict, raw: RawConflict) -> Bool {
  raw.row == conflict.row
    and @schema.columns.position(conflict.column) == raw.column
    and any at, rule in @schema.dependencies {
      @schema.rules[at] == conflict.rule
        and is_same_set(rule.determining, raw.determining)
        and rule.determined.has(raw.column)
    }
}

// Whether these cells, with some that they imply, break the named rule with the named row.
pub spec fn Table.is_contradicted(self, cells: [(Text, Cell)], conflict: Conflict) -> Bool {
  @accepts(cells) and any raw: RawConflict {
    @spells(conflict, raw)
      and raw.rules_out_cells(@schema.dependencies, @store.whole, @schema.arranged(cells))
  }
}

// Whether each row that had the `given` cells has the `new` ones, and nothing else is different.
pub spec fn Table.is_changed_from(
  self,
  before: Table<Cell>,
  given: [(Text, Cell)],
  new: [(Text, Cell)],
) -> Bool {
  identical(@schema, before.schema) and every id: RowId {
    @has_row(id) == before.has_row(id) and every column: Text {
      @cell(id, column)
        == if before.row_has(id, given) and is_given(new, column) {
          given_cell(new, column)
        } else {
          before.cell(id, column)
        }
    }
  }
}

// Whether just this many rows have these cells.
pub spec fn Table.is_row_count(self, count: Int, cells: [(Text, Cell)]) -> Bool {
  any ids: List<RowId> {
    ids.size == count
      and ids.all_distinct(id => id)
      and every id: RowId { ids.has(id) == @row_has(id, cells) }
  }
}

// Whether, by the declared rules, the columns of these cells determine another.
pub spec fn Table.determines(self, cells: [(Text, Cell)], column: Text) -> Bool {
  given = @schema.arranged(cells).map(cell => cell is not none)
  @schema.columns.position(column) is some(at)
    and dependencies.determines(@schema.dependencies, given, at)
}

// Whether a change would make some row break the named rule with the named row.
pub spec fn Table.contradicts_change(
  self,
  given: [(Text, Cell)],
  new: [(Text, Cell)],
  conflict: Conflict,
) -> Bool {
  @accepts(given) and @accepts(new) and any raw: RawConflict {
    @spells(conflict, raw)
      and raw.rules_out_change(
        @schema.dependencies,
        @store.whole,
        @schema.arranged(given),
        @schema.arranged(new),
      )
  }
}

// The earlier name of `contradicts_change`, which an importer's own claims may still use.
pub spec fn Table.is_objection(
  self,
  given: [(Text, Cell)],
  new: [(Text, Cell)],
  conflict: Conflict,
) -> Bool {
  @contradicts_change(given, new, conflict)
}

// Whether a revision is to put these cells in, under the declared rules.
internal spec fn Table.puts_in(self, revision: Revision<Cell>, new: [(Text, Cell)]) -> Bool {
  @accepts(new)
    and revision.rules == @schema.dependencies
    and revision.new == @schema.arranged(new)
    and revision.is_well_formed()
}

// Whether some rows have the given cells, and a revision picks just those.
internal spec fn Table.picks(self, revision: Revision<Cell>, given: [(Text, Cell)]) -> Bool {
  @accepts(given)
    and revision.picked.size > 0
    and every id: RowId { revision.picked.has(id) == @row_has(id, given) }
}

// Whether this is the revision that `correct` is asked for.
internal spec fn Table.is_correction(
  self,
  revision: Revision<Cell>,
  given: [(Text, Cell)],
  new: [(Text, Cell)],
) -> Bool {
  @picks(revision, given) and @puts_in(revision, new) and every is_kept in revision.kept { is_kept }
}

// The same for `reassign`.
internal spec fn Table.is_reassignment(
  self,
  revision: Revision<Cell>,
  given: [(Text, Cell)],
  new: [(Text, Cell)],
) -> Bool {
  @picks(revision, given) and @puts_in(revision, new) and every at, is_kept in revision.kept {
    is_kept
      == (is_given(given, @schema.columns.key_at(at)) or is_given(new, @schema.columns.key_at(at)))
  }
}

// The same for `reassign_row`.
internal spec fn Table.is_row_reassignment(
  self,
  revision: Revision<Cell>,
  id: RowId,
  new: [(Text, Cell)],
) -> Bool {
  @has_row(id)
    and (every other: RowId { revision.picked.has(other) == (other == id) })
    and @puts_in(revision, new)
    and every at, is_kept in revision.kept { is_kept == is_given(new, @schema.columns.key_at(at)) }
}

// Whether this table has the same ids as `before`, and each row as the revision leaves it.
internal spec fn Table.is_revised_from(
  self,
  before: Table<Cell>,
  revision: Revision<Cell>,
) -> Bool {
  identical(@schema, before.schema) and revision.gives(before.store.whole, @store.whole)
}

// Whether a revision would make a picked row break the named rule with the named row, or its fact.
internal spec fn Table.refutes(self, revision: Revision<Cell>, conflict: Conflict) -> Bool {
  any raw: RawConflict {
    @spells(conflict, raw) and revision.is_refuted(@store.whole, raw)
  }
}

// Whether a revision would leave some columns blank, and these are they.
internal spec fn Table.leaves_blank(self, revision: Revision<Cell>, columns: [Text]) -> Bool {
  revision.is_incomplete(@store.whole) and any positions: List<Size> {
    revision.leaves_just(@store.whole, positions) and are_named(@schema.columns, positions, columns)
  }
}

// Whether a revision would make these two rows identical, and the older is named first.
internal spec fn Table.merges(self, revision: Revision<Cell>, pair: Duplicate) -> Bool {
  pair.row < pair.other and revision.merges(@store.whole, pair.row, pair.other)
}

// The store allows the same rows as the declared rules do, and completes them in the same way.
proof fn store_follows_rules<Cell: Key + Copy + Owned>(table: Table<Cell>, cells: [(Text, Cell)]) {
  spec given = table.schema.arranged(cells)

  require table.accepts(cells)

  claim every row: List<Cell> {
    if table.could_become(cells, row) { table.store.allows(row) }
  }

  claim every filled: List<Cell?> {
    if is_completion(given, filled, table.store.rules, table.store.whole) {
      table.completes_to(cells, filled)
    }
  } by {
    cover_completes_the_same(
      table.store.rules, table.schema.dependencies, given, filled, table.store.whole,
    )
  }

  claim every raw: RawConflict {
    if raw.rules_out_cells(table.store.rules, table.store.whole, given) {
      raw.rules_out_cells(table.schema.dependencies, table.store.whole, given)
    }
  } by {
    cover_refuses_no_more(
      table.store.rules, table.schema.dependencies, table.store.whole, given, raw,
    )
  }
}

proof fn names_match_positions<Cell: Key + Copy + Owned>(
  table: Table<Cell>,
  cells: [(Text, Cell)],
) {
  require table.accepts(cells)
  claim every id: RowId {
    table.row_has(id, cells)
      == (table.store.whole.get(id) is some(row) and matches(row, table.schema.arranged(cells)))
  }
}
