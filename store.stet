// A table's rows, with columns and rules known by their positions.
//
// Only a row's key is stored for it: the cells of a minimal set of columns that determine the rest.
// Its other cells are stored once for each fact, and are looked up when the row is read.

import ./conflicts { RawConflict, cover_refuses_no_more }
import ./edits/moves { Moves, moves_keep_rules }
import ./edits/revise/draft_conflicts { Summary, Witnesses, conflict_is_declared, is_declared }
import ./edits/revise/request { Revision, draft_is_unique }
import ./facts { Fact, FactSet, Index, all_admit, fill, heeds, heeds_all, unreached_index_holds }
import ./row_cells {
  Gaps, cells_at, has_cells, known_cells_at, known_columns, overwritten, without_gaps,
}
import ./row_keys { Duplicate, RowId, RowKeys }
import ./row_terms {
  Rows, admits, agree, agreement, are_columns_of, are_matches, differ_within, grows_to,
  have_own_keys, is_changed, is_completion, is_known, is_overwritten, is_projection, keep_rule,
  key_settles_row, matches, obey, overwrite, project, shares,
}
import ./rules/cover { is_cover, is_same_set, rules_imply_cover }
import ./rules/dependencies {
  Dependency, are_within, closure, closure_of, covers, determines, has_none_of, has_one_of,
  includes, is_closed, is_key_list, is_minimal_key, leads_to, max_list_size, minimal_key, overlap,
}

part edits/change/change, edits/change/lemmas
part edits/revise/revise, edits/revise/lemmas

pub type Store<Cell: Key + Copy + Owned> {
  pub readonly width: Size,
  pub readonly rules: List<Dependency>,
  key_columns: List<Size>,
  rows: RowKeys<Cell>,
  indexes: List<Index<Cell>>,
  pub readonly whole: ProofOnly<Rows<Cell>> = proof_only(SpecMap()),
}
  claim @indexes.size == @rules.size and every at, index in @indexes {
    index.rule == @rules[at] and index.rule.fits(@width) and index.describes(@whole)
  }

  claim is_key_list(@rules, @key_columns, @width)
  claim every id: RowId {
    if @whole.get(id) is some(row) {
      row.size == @width and @rows.key_of(id) == project(row, @key_columns)
    } else {
      @rows.key_of(id) is none
    }
  }

pub fn Store.new(width: Size, rules: [Dependency]) -> Store<Cell> {
  proved require every rule in rules { rule.fits(width) }
  claim result.width == width and result.rules == rules and result.whole.is_empty()
  claim is_minimal_key(rules, result.key_columns, width)

  Store {
    width,
    rules,
    key_columns: minimal_key(rules, width),
    rows: RowKeys.new(),
    indexes: rules.map(rule => Index<Cell> { rule }),
  }
}

pub fn Store.size(self) -> Size { @rows.ids.size }

pub fn Store.has(self, id: RowId) -> Bool {
  claim result == @whole.has(id)

  @rows.key_of(id) is not none
}

pub fn Store.ids(self) -> List<RowId> {
  claim result.size == @size() and result.all_distinct(id => id)
  claim every id: RowId { result.has(id) == @whole.has(id) }

  @rows.ids.keys()
}

pub fn Store.get(self, id: RowId) -> List<Cell>? {
  claim result == @whole.get(id)

  key = try @rows.key_of(id)
  var partial = List<Cell?>.filled(@width, none)
  for at, column in @key_columns {
    invariant matches(@whole[id], partial) and is_known(partial, @key_columns[..at])

    partial[column] = some(key[at])
  }

  prove all_admit(@indexes, @whole, @whole[id])
  filled = fill(@indexes, partial, @whole) catch _ { panic("a stored row contradicts no fact") }
  spec known = filled.map(cell => cell is not none)
  prove covers(known, @key_columns) and is_closed(@rules, known)

  // So the panic below can't happen.
  prove every cell in filled { cell is not none }
  without_gaps(filled) catch _ { panic("the facts settle each stored row") }
}

// Returns the rows that have all of these cells.
pub fn Store.find(self, wanted: [Cell?]) -> List<RowId> {
  require wanted.size == @width
  claim result.all_distinct(id => id)
  claim every id: RowId {
    result.has(id) == (@whole.get(id) is some(row) and matches(row, wanted))
  }

  @candidates(wanted).filter(id => @get(id) is some(row) and has_cells(row, wanted))
}

// Returns as few rows as the indexes allow, among which are all that have these cells.
fn Store.candidates(self, wanted: [Cell?]) -> List<RowId> {
  proved require wanted.size == @width
  claim result.all_distinct(id => id)
  claim every id, row in @whole {
    if matches(row, wanted) { result.has(id) }
  }

  // A key leads to one row, and no index that applies would lead to fewer.
  claim if is_known(wanted, @key_columns) {
    result.size <= 1
  } else {
    every index in @indexes {
      if known_cells_at(wanted, index.rule.determining) is some(determining) {
        result.size <= (index.facts.get(determining)?.rows.size else 0)
      }
    }
  }

  if known_cells_at(wanted, @key_columns) is some(key) {
    return if @rows.id_of(key) is some(id) { [id] } else { [] }
  }

  var fewest: read Set<RowId> = @rows.ids
  for at, index in @indexes {
    invariant every id, row in @whole {
      if matches(row, wanted) { fewest.has(id) }
    }

    invariant every earlier in @indexes[..at] {
      if known_cells_at(wanted, earlier.rule.determining) is some(determining) {
        fewest.size <= (earlier.facts.get(determining)?.rows.size else 0)
      }
    }

    determining = known_cells_at(wanted, index.rule.determining) else continue
    fact = index.facts.get(determining) else return []
    if fact.rows.size < fewest.size { fewest = fact.rows }
  }

  fewest.keys()
}

pub fn Store.complete(self, take partial: List<Cell?>) -> List<Cell?> fails RawConflict {
  require partial.size == @width

  // A fact is known while a row supports it.
  claim if succeeds { is_completion(old partial, result, @rules, @whole) }

  // Only the rows that are there now can fill a gap or rule out a cell.
  claim every row: List<Cell> {
    if matches(row, old partial) and @allows(row) { succeeds and matches(row, result) }
  }

  claim if fails RawConflict(conflict) { conflict.rules_out_cells(@rules, @whole, old partial) }

  fill(@indexes, partial, @whole)
}

pub fn Store.insert(edit self, take partial: List<Cell?>) -> RowId fails RawConflict | Gaps {
  require partial.size == @width
  claim if fails { identical(self, old self) }
  claim if fails RawConflict(conflict) {
    conflict.rules_out_cells(old @rules, old @whole, old partial)
  }

  claim if fails Gaps(gaps) {
    any filled: List<Cell?> {
      is_completion(old partial, filled, old @rules, old @whole) and gaps.are_those_of(filled)
    }
  }

  // A row that keeps the rules is never said to break one, and is never filled in wrongly.
  claim every row: List<Cell> {
    if matches(row, old partial) and (old self).allows(row) {
      fails Gaps(_) or (succeeds and @whole.get(result) == row)
    }
  }

  claim if succeeds {
    @whole.get(result) is some(row) and matches(row, old partial)
  }

  claim if succeeds {
    every id: RowId {
      @whole.get(id) == (old @whole).get(id) or (id == result and not (old @whole).has(id))
    }
  }

  claim if succeeds and (old @whole).has(result) { identical(self, old self) }
  claim if succeeds and not (old @whole).has(result) {
    (old self).last_number() < result.number == @last_number()
  }

  row = without_gaps(fill(@indexes, partial, @whole))
  @add_if_absent(row, none)
}

// Returns the cells that the row had, or none if there's no such row.
pub fn Store.remove(edit self, id: RowId) -> List<Cell>? {
  claim result == (old @whole).get(id) and not @whole.has(id)
  claim every other: RowId { other == id or @whole.get(other) == (old @whole).get(other) }
  claim @last_number() == (old self).last_number()

  row = try @get(id)
  for edit index in @indexes { index.detach(id, row, @whole) }
  @rows.remove(id)
  @whole = proof_only(@whole.without(id))
  row
}

// Adds a row under an id that was given out before, and that no row has now.
pub fn Store.put_back(edit self, id: RowId, row: List<Cell>) fails RawConflict | Duplicate {
  proved require row.size == @width, not @whole.has(id), id.number <= @last_number()
  claim if fails { identical(self, old self) } else { @whole.get(id) == row }
  claim every other: RowId { other == id or @whole.get(other) == (old @whole).get(other) }
  claim @last_number() == (old self).last_number()

  // A row is only refused for a reason that's true.
  claim if fails RawConflict(conflict) { conflict.rules_out_row(old @rules, old @whole, row) }
  claim if fails Duplicate(e) {
    any twin, other in old @whole { other == row and e == Duplicate.between(id, twin) }
  }

  // There's no gap to fill, but the facts may have changed since the row was here.
  _ = fill(@indexes, row.map(cell => some(cell)), @whole)
  stored = @add_if_absent(row, id)
  if stored != id { fail Duplicate.between(id, stored) }
}

// Adds a row that contradicts no fact, under its `old_id` or else a new one, and returns that id.
// If the same row is there already, it just returns that row's id.
inline fn Store.add_if_absent(edit self, row: List<Cell>, old_id: RowId?) -> RowId {
  proved require row.size == @width, @allows(row)
  proved require if old_id is some(id) { not @whole.has(id) and id.number <= @last_number() }
  claim @whole.get(result) == row
  claim every other: RowId {
    other == result or @whole.get(other) == (old @whole).get(other)
  }

  claim if (old @whole).has(result) {
    identical(self, old self)
  } else if old_id is some(id) {
    result == id and @last_number() == (old self).last_number()
  } else {
    (old self).last_number() < result.number == @last_number()
  }

  // The row contradicts no fact, so a row that has the same key has the same cells throughout.
  key = cells_at(row, @key_columns)
  if @rows.id_of(key) is some(twin) {
    proof key_settles_row(row, @whole[twin], @rules, @key_columns)
    return twin
  }

  id = old_id else @rows.new_id()
  @rows.add(id, key)
  for edit index in @indexes { index.attach(id, row, @whole) }
  @whole = proof_only(@whole.with_entry(id, row))
  id
}

// Rows that agree on a rule's determining columns agree on its determined ones.
pub proof fn rows_keep_every_rule<Cell: Key + Copy + Owned>(
  store: Store<Cell>,
  a: RowId,
  b: RowId,
) {
  claim if store.get(a) is some(first) and store.get(b) is some(second) {
    every rule in store.rules { keep_rule(first, second, rule) }
  }
}

pub proof fn no_row_is_there_twice<Cell: Key + Copy + Owned>(
  store: Store<Cell>,
  a: RowId,
  b: RowId,
) {
  claim if store.whole.get(a) is some(row) and store.whole.get(b) == row { a == b }

  rows_have_own_keys(store)
}

proof fn rows_have_own_keys<Cell: Key + Copy + Owned>(store: Store<Cell>) {
  claim have_own_keys(store.whole, store.key_columns)

  prove every id, row in store.whole { store.rows.id_of(project(row, store.key_columns)) == id }
}

// The number in the newest id that has been given out.
pub spec fn Store.last_number(self) -> Int {
  claim every id, _ in @whole { id.number <= result }

  @rows.last_number
}

// Whether a row could be added without breaking a rule.
pub spec fn Store.allows(self, row: [Cell]) -> Bool {
  every rule in @rules { admits(rule, @whole, row) }
}
