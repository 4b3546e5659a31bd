// The terms that a Table's claims are written in, with columns and rules known by their names. None
// of this is compiled.

part of deptable

pub spec fn Table.has_row(self, id: RowId) -> Bool { @store.whole.has(id) }

// Whether this id is one that the table has, or may have had.
pub spec fn Table.has_used(self, id: RowId) -> Bool {
  claim if @has_row(id) { result }

  id.number <= @store.last_number()
}

// Whether each id that an earlier table had used still counts as used.
pub spec fn Table.remembers_ids(self, earlier: Table<Cell>) -> Bool {
  every id: RowId {
    if earlier.has_used(id) { @has_used(id) }
  }
}

// What `get` gives for this row and column, or none if the table lacks either.
pub spec fn Table.cell(self, id: RowId, column: Text) -> Cell? {
  some(try (try @store.whole.get(id)).get(try @schema.columns.position(column)))
}

pub spec fn Table.row_has(self, id: RowId, cells: [(Text, Cell)]) -> Bool {
  @has_row(id) and every pair in cells { @cell(id, pair.0) == some(pair.1) }
}

// Whether each cell is for a declared column, and no two are for the same one.
pub spec fn Table.accepts(self, cells: [(Text, Cell)]) -> Bool { @schema.accepts(cells) }

pub spec fn Table.is_undeclared(self, cells: [(Text, Cell)], column: Text) -> Bool {
  is_given(cells, column) and not @schema.columns.has(column)
}

// Whether two tables have the same columns, rules and rows, apart from this row.
pub spec fn Table.is_same_except(self, other: Table<Cell>, id: RowId) -> Bool {
  identical(@schema, other.schema) and every kept: RowId {
    kept == id or @store.whole.get(kept) == other.store.whole.get(kept)
  }
}

// Whether `filled` has these cells and just what the declared rules and the rows imply for them.
pub spec fn Table.completes_to(self, cells: [(Text, Cell)], filled: [Cell?]) -> Bool {
  @accepts(cells)
    and is_completion(@schema.arranged(cells), filled, @schema.dependencies, @store.whole)
}

// Whether the cells leave some columns unsettled, and these are they.
pub spec fn Table.leaves_open(self, cells: [(Text, Cell)], columns: [Text]) -> Bool {
  not columns.is_empty() and any filled: List<Cell?> {
    @completes_to(cells, filled) and every column: Text {
      columns.has(column) == (@schema.columns.position(column) is some(at) and filled[at] is none)
    }
  }
}

// Whether a whole row has these cells, and keeps every declared rule with every row in the table.
pub spec fn Table.could_become(self, cells: [(Text, Cell)], row: [Cell]) -> Bool {
  @accepts(cells)
    and matches(row, @schema.arranged(cells))
    and every rule in @schema.dependencies { admits(rule, @store.whole, row) }
}

// Whether a conflict names the declared rule and the column that are at a clash's positions.
spec fn Table.spells(self, conflict: Conflict, clash: Clash) -> Bool {
  @schema.rules.get(clash.rule) == conflict.rule
    and clash.row == conflict.row
    and @schema.columns.position(conflict.column) == clash.column
}

// Whether these cells, with some that they imply, break the named rule with the named row.
pub spec fn Table.is_contradicted(self, cells: [(Text, Cell)], conflict: Conflict) -> Bool {
  @accepts(cells) and any clash: Clash {
    @spells(conflict, clash)
      and clash.is_fair(@schema.dependencies, @store.whole, @schema.arranged(cells))
  }
}

// Whether each row that had the `given` cells has the `new` ones, and nothing else is different.
pub spec fn Table.is_changed_from(
  self,
  before: Table<Cell>,
  given: [(Text, Cell)],
  new: [(Text, Cell)],
) -> Bool {
  identical(@schema, before.schema) and every id: RowId {
    @has_row(id) == before.has_row(id) and every column: Text {
      @cell(id, column)
        == if before.row_has(id, given) and is_given(new, column) {
          given_cell(new, column)
        } else {
          before.cell(id, column)
        }
    }
  }
}

// Whether just this many rows have these cells.
pub spec fn Table.is_row_count(self, count: Int, cells: [(Text, Cell)]) -> Bool {
  any ids: List<RowId> {
    ids.size == count
      and ids.all_distinct(id => id)
      and every id: RowId { ids.has(id) == @row_has(id, cells) }
  }
}

// Whether, by the declared rules, the columns of these cells determine another.
pub spec fn Table.determines(self, cells: [(Text, Cell)], column: Text) -> Bool {
  given = @schema.arranged(cells).map(cell => cell is not none)
  @schema.columns.position(column) is some(at)
    and dependencies.determines(@schema.dependencies, given, at)
}

// Whether a change would make some row break the named rule with the named row.
pub spec fn Table.is_objection(
  self,
  given: [(Text, Cell)],
  new: [(Text, Cell)],
  conflict: Conflict,
) -> Bool {
  @accepts(given) and @accepts(new) and any clash: Clash {
    @spells(conflict, clash)
      and clash.objects(
        @schema.dependencies,
        @store.whole,
        @schema.arranged(given),
        @schema.arranged(new),
      )
  }
}

// Whether a clash under one of the store's rules is the same as this one under a declared rule.
spec fn Table.is_traced(self, stored: Clash, declared: Clash) -> Bool {
  stored.row == declared.row
    and stored.column == declared.column
    and @store.rules.get(stored.rule) is some(kept)
    and @schema.dependencies.get(declared.rule) is some(rule)
    and is_same_set(rule.determining, kept.determining)
    and rule.determined.has(declared.column)
}

proof fn traced_clash_is_fair<Cell: Key + Copy + Owned>(
  table: Table<Cell>,
  stored: Clash,
  declared: Clash,
) {
  spec cover = table.store.rules
  spec rules = table.schema.dependencies
  spec rows = table.store.whole

  require table.is_traced(stored, declared)

  claim every wanted: List<Cell?> {
    every new: List<Cell?> {
      if stored.objects(cover, rows, wanted, new) { declared.objects(rules, rows, wanted, new) }
    }
  }

  claim every given: List<Cell?> {
    if given.size == table.store.width and stored.is_fair(cover, rows, given) {
      declared.is_fair(rules, rows, given)
    }
  } by {
    prove every filled: List<Cell?> {
      every stages: List<List<Cell?>> {
        if is_implied(given, filled, cover, rows, stages) {
          is_implied(given, filled, rules, rows, stages)
        }
      }
    } by {
      cover_implies_no_more(cover, rules, given, filled, rows, stages)
    }
  }
}

// The store allows the same rows as the declared rules do, and completes them in the same way.
proof fn store_follows_rules<Cell: Key + Copy + Owned>(table: Table<Cell>, cells: [(Text, Cell)]) {
  spec given = table.schema.arranged(cells)

  require table.accepts(cells)

  claim every row: List<Cell> {
    if table.could_become(cells, row) { table.store.allows(row) }
  }

  claim every filled: List<Cell?> {
    if is_completion(given, filled, table.store.rules, table.store.whole) {
      table.completes_to(cells, filled)
    }
  } by {
    cover_completes_the_same(
      table.store.rules, table.schema.dependencies, given, filled, table.store.whole,
    )
  }
}

proof fn names_match_positions<Cell: Key + Copy + Owned>(
  table: Table<Cell>,
  cells: [(Text, Cell)],
) {
  require table.accepts(cells)
  claim every id: RowId {
    table.row_has(id, cells)
      == (table.store.whole.get(id) is some(row) and matches(row, table.schema.arranged(cells)))
  }
}
