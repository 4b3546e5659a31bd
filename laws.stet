// The harms that a table must never do, in a user's words. The other claims are built on a few
// definitions by position, so these also check that those mean what they should.

part of deptable

// No two rows that `get` returns ever break a rule that was declared.
pub proof fn rows_keep_the_rules<Cell: Key + Copy + Owned>(table: Table<Cell>, a: RowId, b: RowId) {
  claim if table.get(a) is some(first) and table.get(b) is some(second) {
    every rule in table.rules() {
      if every column in rule.determining { first.get(column) == second.get(column) } {
        every column in rule.determined { first.get(column) == second.get(column) }
      }
    }
  }

  if table.store.whole.get(a) is some(first) and table.store.whole.get(b) is some(second) {
    rows_keep_every_rule(table.store, a, b)
    cover_allows_the_same(table.store.rules, table.schema.dependencies, first, second)
  }
}

// Columns that are said to identify a row never lead to two.
pub proof fn identified_rows_are_unique<Cell: Key + Copy + Owned>(
  table: Table<Cell>,
  columns: [Text],
  a: RowId,
  b: RowId,
) {
  require table.has_row(a), table.has_row(b)
  require every column in columns { table.cell(a, column) == table.cell(b, column) }
  claim if table.identifies(columns) returns true { a == b }

  spec first = table.store.whole[a]
  spec second = table.store.whole[b]
  cover_allows_the_same(table.store.rules, table.schema.dependencies, first, second)
  if table.identifies(columns) returns true {
    spec agreed = agreement(first, second, table.schema.dependencies)
    prove dependencies.includes(agreed, table.schema.mark(columns))
    no_row_is_there_twice(table.store, a, b)
  }
}

// A conflict never blames a rule or a row that has nothing to do with it.
pub proof fn conflict_blames_fairly<Cell: Key + Copy + Owned>(
  table: Table<Cell>,
  cells: [(Text, Cell)],
  conflict: Conflict,
) {
  require table.is_contradicted(cells, conflict)
  claim table.has_row(conflict.row)
  claim table.rules().has(conflict.rule) and conflict.rule.determined.has(conflict.column)
  claim every column in conflict.rule.determining {
    if given_cell(cells, column) is some(cell) { table.cell(conflict.row, column) == some(cell) }
  }

  claim if given_cell(cells, conflict.column) is some(cell) {
    table.cell(conflict.row, conflict.column) != some(cell)
  }
}

// A gap is never filled from a row that's gone, or from one that no rule ties it to.
pub proof fn filled_cells_have_support<Cell: Key + Copy + Owned>(
  table: Table<Cell>,
  cells: [(Text, Cell)],
  column: Text,
) {
  require not is_given(cells, column)
  claim if table.complete(cells) returns filled and filled.has(column) {
    table.supports(filled, column)
  }

  if table.complete(cells) returns filled and filled.has(column) {
    support_has_names(table, filled, column)
  }
}

// A fact is never forgotten while a row supports it.
pub proof fn supported_facts_are_known<Cell: Key + Copy + Owned>(
  table: Table<Cell>,
  cells: [(Text, Cell)],
  id: RowId,
) {
  require table.has_row(id)
  claim if table.complete(cells) returns filled {
    every rule in table.rules() {
      if every column in rule.determining { filled.get(column) == table.cell(id, column) } {
        every column in rule.determined { filled.get(column) == table.cell(id, column) }
      }
    }
  }
}

// Editing rows in place never loses a row, and never alters a cell for no reason. A cell that
// differs afterward is in a picked row, and is either new or comes from a fact that wasn't
// overturned.
internal proof fn revising_never_guesses<Cell: Key + Copy + Owned>(
  before: Table<Cell>,
  after: Table<Cell>,
  revision: Revision<Cell>,
  new: [(Text, Cell)],
  id: RowId,
  column: Text,
) {
  require before.puts_in(revision, new), after.is_revised_from(before, revision)
  claim after.has_row(id) == before.has_row(id)
  claim if before.has_row(id) and revision.picked.has(id) and is_given(new, column) {
    after.cell(id, column) == given_cell(new, column)
  } else {
    after.cell(id, column) == before.cell(id, column)
      or (revision.picked.has(id) and before.vouches_for(after, revision, id, column))
  }

  spec rows = before.store.whole
  if after.store.whole.get(id) is some(row) and before.schema.columns.position(column) is some(at) {
    prove revision.turns_into(rows, id, row)
    prove every draft: List<Cell?> {
      if revision.drafts(rows, rows[id], draft)
          and matches(row, draft)
          and draft[at] is not none
          and revision.blanks(rows[id], at) {
        before.vouches_for(after, revision, id, column)
      }
    } by {
      filled_blank_has_support(revision, rows, rows[id], draft, at)
    }
  }
}

// Only a later edit can stand in the way of an undo.
internal proof fn nothing_keeps_out_a_row_just_removed<Cell: Key + Copy + Owned>(
  before: Table<Cell>,
  after: Table<Cell>,
  id: RowId,
) {
  require before.has_row(id), after.is_same_except(before, id), after.removed_id() == id
  require every column: Text { after.removed_cell(column) == before.cell(id, column) }
  claim every conflict: Conflict { not after.contradicts_removed(conflict) } by {
    rows_keep_the_rules(before, id, conflict.row)
  }

  claim every pair: Duplicate { not after.duplicates_removed(pair) } by {
    no_row_is_there_twice(before.store, pair.row, pair.other)
  }
}

// Whether a row of this table agrees with one of `after` on this column, and on others that
// determine it, by a fact that the revision doesn't overturn.
internal spec fn Table.vouches_for(
  self,
  after: Table<Cell>,
  revision: Revision<Cell>,
  id: RowId,
  column: Text,
) -> Bool {
  any at, rule in @schema.rules {
    rule.determined.has(column)
      and not rule.determining.has(column)
      and any witness, row in @store.whole {
        @cell(witness, column) == after.cell(id, column)
          and (every other in rule.determining { @cell(witness, other) == after.cell(id, other) })
          and not revision.overturns(@store.whole, row, @schema.dependencies[at].determining)
      }
  }
}

// Whether some row agrees with these cells on this column, and on some that determine it.
pub spec fn Table.supports(self, cells: Map<Text, Cell>, column: Text) -> Bool {
  any rule in @schema.rules {
    rule.determined.has(column) and any id, _ in @store.whole {
      @cell(id, column) == cells.get(column)
        and every other in rule.determining { @cell(id, other) == cells.get(other) }
    }
  }
}

proof fn support_has_names<Cell: Key + Copy + Owned>(
  table: Table<Cell>,
  cells: Map<Text, Cell>,
  column: Text,
) {
  spec partial = table.columns().map(name => cells.get(name))

  require table.schema.columns.position(column) is some(at)
    and cell_has_support(partial, at, partial[at], table.schema.dependencies, table.store.whole)

  claim table.supports(cells, column)
}
