// The terms that a Table's claims are written in, with columns and rules known by their names. None
// of this is compiled.

part of deptable

pub spec fn Table.has_row(self, id: RowId) -> Bool { @store.whole.has(id) }

// What `get` gives for this row and column, or none if the table lacks either.
pub spec fn Table.cell(self, id: RowId, column: Text) -> Cell? {
  some(try (try @store.whole.get(id)).get(try @schema.columns.position(column)))
}

pub spec fn Table.row_has(self, id: RowId, cells: [(Text, Cell)]) -> Bool {
  @has_row(id) and every pair in cells { @cell(id, pair.0) == some(pair.1) }
}

// Whether each cell is for a declared column, and no two are for the same one.
pub spec fn Table.accepts(self, cells: [(Text, Cell)]) -> Bool { @schema.accepts(cells) }

pub spec fn Table.is_undeclared(self, cells: [(Text, Cell)], column: Text) -> Bool {
  is_given(cells, column) and not @schema.columns.has(column)
}

// Whether two tables have the same columns, rules and rows, apart from this row.
pub spec fn Table.is_same_except(self, other: Table<Cell>, id: RowId) -> Bool {
  identical(@schema, other.schema) and every kept: RowId {
    kept == id or @store.whole.get(kept) == other.store.whole.get(kept)
  }
}

proof fn names_match_positions<Cell: Key + Copy + Owned>(
  table: Table<Cell>,
  cells: [(Text, Cell)],
) {
  require table.accepts(cells)
  claim every id: RowId {
    table.row_has(id, cells)
      == (table.store.whole.get(id) is some(row) and matches(row, table.schema.arranged(cells)))
  }
}
