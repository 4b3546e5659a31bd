// The facts that a table knows, with an index for each of its rules.

import ./dependencies { Dependency }
import ./row_keys { RowId }

// The determined cells that go with some determining ones, and the rows that say so.
pub data Fact<Cell: Key + Copy + Owned> { cells: List<Cell>, rows: Set<RowId> }

// One rule's facts, by their determining cells.
pub data Index<Cell: Key + Copy + Owned> {
  rule: Dependency,
  facts: Map<List<Cell>, Fact<Cell>> = Map(),
}

// Under the rule at this position, an existing row has something else in this column.
pub data Clash { rule: Size, row: RowId, column: Size }

pub fn cells_at<Cell: Copy>(row: [Cell], columns: [Size]) -> List<Cell> {
  columns.map(column => row[column])
}

// Returns none if any of these columns is still a gap.
pub fn known_cells_at<Cell: Copy>(partial: [Cell?], columns: [Size]) -> List<Cell>? {
  if columns.any(column => partial[column] is none) { return none }
  columns.map(column => partial[column] else panic("the gaps were ruled out"))
}

// Records that a row supports its fact, which it mustn't contradict.
pub fn Index.attach(edit self, id: RowId, row: [Cell]) {
  edit fact = @facts.get_or_insert_by(cells_at(row, @rule.determining), () => Fact {
    cells: cells_at(row, @rule.determined),
    rows: Set(),
  })

  fact.rows.put(id)
}

// Withdraws a row's support for its fact, and forgets the fact if no other row supports it.
pub fn Index.detach(edit self, id: RowId, row: [Cell]) {
  determining = cells_at(row, @rule.determining)
  edit fact = @facts[determining]
  fact.rows.swap_remove(id)
  if fact.rows.is_empty() { @facts.swap_remove(determining) }
}

// Puts the cells of `new` in a fact, and returns how many rows support it, if it's known.
pub fn Index.rewrite(edit self, determining: [Cell], new: [Cell?]) -> Size? {
  edit fact = try @facts.get(determining)
  for at, column in @rule.determined {
    if new[column] is some(cell) { fact.cells[at] = cell }
  }

  fact.rows.size
}

// Looks for a row that isn't changing, and that one of the rows in `changed` would contradict under
// this rule. Returns it with the column where they differ.
pub fn Index.objection(self, changed: Map<RowId, List<Cell>>) -> (RowId, Size)? {
  // A fact that only changing rows support is noted, so that its rows are searched just once.
  var outgoing = Set<List<Cell>>()
  for _, row in changed {
    determining = cells_at(row, @rule.determining)
    fact = @facts.get(determining) else continue
    column = fact.first_difference(row, @rule.determined) else continue
    if not outgoing.put(determining) { continue }
    for id in fact.rows {
      if not changed.has(id) { return (id, column) }
    }
  }

  none
}

fn Fact.first_difference(self, row: [Cell], columns: [Size]) -> Size? {
  for at, column in columns {
    if row[column] != @cells[at] { return column }
  }

  none
}

// Fills each gap that the facts settle, and fails if they contradict any cell, given or filled.
pub fn fill<Cell: Key + Copy + Owned>(
  indexes: [Index<Cell>],
  take given: List<Cell?>,
) -> List<Cell?> fails Clash {
  var partial = given, is_consulted = List.filled(indexes.size, false)
  loop {
    // What one rule fills in may be what an earlier one was waiting for.
    var has_advanced = false
    for rule, index in indexes {
      if is_consulted[rule] { continue }
      determining = known_cells_at(partial, index.rule.determining) else continue
      is_consulted[rule] = true
      fact = index.facts.get(determining) else continue
      if apply(fact.cells, index.rule.determined, edit partial) is some(column) {
        fail Clash { rule, row: fact.rows.key_at(0), column }
      }

      has_advanced = true
    }

    if not has_advanced { return partial }
  }
}

// Puts each cell in its column. If a column already has a different one, returns that column.
fn apply<Cell: Key + Copy + Owned>(
  cells: [Cell],
  columns: [Size],
  edit partial: List<Cell?>,
) -> Size? {
  for at, column in columns {
    match partial[column] {
      none => partial[column] = some(cells[at])
      some(cell) => if cell != cells[at] { return column }
    }
  }

  none
}
