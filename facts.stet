// The facts that a table knows, with an index for each of its rules.

import ./conflicts { RawConflict }
import ./row_cells { cells_at, known_cells_at }
import ./row_keys { RowId }
import ./row_terms {
  Rows, admits, agree, comes_to_contradict, contradicts, differ_within, grows_to, is_completion,
  is_implied, is_inferred, is_known, is_overwritten, is_projection, is_settled, leaves_alone,
  matches, obey, one_more_round, project, shares,
}
import ./rules/dependencies { Dependency }

// The determined cells that go with some determining ones, and the rows that say so.
pub data Fact<Cell: Key + Copy + Owned> {
  cells: List<Cell>,
  rows: Set<RowId>,
  most_rows: Int = 0,  // The largest size at which a row has left, since `rows` was last shrunk.
}

// One rule's facts, by their determining cells.
pub data Index<Cell: Key + Copy + Owned> {
  rule: Dependency,
  facts: Map<List<Cell>, Fact<Cell>> = Map(),
}

// Some of a table's facts: for a rule's position, their determining cells.
pub data FactSet<Cell: Key + Copy + Owned> { by_rule: Map<Size, Set<List<Cell>>> = Map() }

pub inline fn FactSet.has(self, rule: Size, determining: [Cell]) -> Bool {
  claim result == @holds(rule, determining)

  @by_rule.get(rule) is some(facts) and facts.has(determining)
}

pub fn FactSet.add(edit self, rule: Size, take determining: List<Cell>) {
  claim every at: Size {
    every cells: List<Cell> {
      @holds(at, cells)
        == ((old self).holds(at, cells) or (at == rule and cells == old determining))
    }
  }

  @by_rule.get_or_insert(rule, Set()).put(determining)
}

// Returns the rows that support the same fact as this one.
pub fn Index.supporters(
  self,
  id: RowId,
  row: [Cell],
  rows: ProofOnly<Rows<Cell>>,
) -> read Set<RowId> {
  proved require @describes(rows), rows.get(id) == row
  claim result.has(id) and result.size > 0
  claim @facts.get(project(row, @rule.determining)) is some(fact) and identical(result, fact.rows)

  @facts[cells_at(row, @rule.determining)].rows
}

// Looks for a row that this one contradicts. Returns it with the column where they differ.
pub inline fn Index.conflict_with(
  self,
  row: [Cell],
  rows: ProofOnly<Rows<Cell>>,
) -> (RowId, Size)? {
  proved require @describes(rows), @rule.fits(row.size)
  claim if result is some((id, column)) {
    rows.get(id) is some(other)
      and @rule.determined.has(column)
      and agree(row, other, @rule.determining)
      and row.get(column) != other.get(column)
  } else {
    admits(@rule, rows, row)
  }

  fact = try @facts.get(cells_at(row, @rule.determining))
  for at, column in @rule.determined {
    if fact.cells[at] != row[column] { return (fact.rows.key_at(0), column) }
  }

  none
}

// Records that a row supports its fact, which it mustn't contradict.
pub fn Index.attach(edit self, id: RowId, row: [Cell], rows: ProofOnly<Rows<Cell>>) {
  proved require @describes(rows), not rows.has(id), @rule.fits(row.size)
  proved require admits(@rule, rows, row)
  claim @rule == old @rule and @describes(rows.with_entry(id, row))

  // If the fact is known, it came from a row that this one agrees with.
  prove if @facts.get(project(row, @rule.determining)) is some(known) {
    rows.get(known.rows.key_at(0)) is some(other)
      and agree(row, other, @rule.determining)
      and known.cells == project(row, @rule.determined)
  }

  edit fact = @facts.get_or_insert_by(cells_at(row, @rule.determining), () => Fact {
    cells: cells_at(row, @rule.determined),
    rows: Set(),
  })

  fact.rows.put(id)
}

// Withdraws a row's support for its fact, and forgets the fact if no other row supports it.
pub fn Index.detach(edit self, id: RowId, row: [Cell], rows: ProofOnly<Rows<Cell>>) {
  proved require @describes(rows), rows.get(id) == row
  claim @rule == old @rule and @describes(rows.without(id))

  determining = cells_at(row, @rule.determining)
  edit fact = @facts[determining]
  fact.remove(id)
  if fact.rows.is_empty() { @facts.swap_remove(determining) }
}

// A Set keeps its room, so without shrinking, each fact that a crowd of rows has passed through
// would stay that large. Waiting until most have left keeps the average removal quick.
fn Fact.remove(edit self, id: RowId) {
  claim identical(@cells, old @cells)
  claim every other: RowId { @rows.has(other) == ((old @rows).has(other) and other != id) }

  @most_rows = max(@most_rows, @rows.size)
  @rows.swap_remove(id)
  if @rows.size < @most_rows / 4 {
    @rows.shrink_to_fit()
    @most_rows = @rows.size
  }
}

// This only visits the rows that leave, where Set.remove_all would visit those that stay too.
pub fn Fact.remove_all(edit self, ids: Set<RowId>) {
  claim identical(@cells, old @cells)
  claim every id: RowId { @rows.has(id) == ((old @rows).has(id) and not ids.has(id)) }

  for id in ids { @remove(id) }
}

// Puts the cells of `new` in a fact, and returns how many rows support it, if it's known.
pub fn Index.rewrite(
  edit self,
  determining: [Cell],
  new: [Cell?],
  rows: ProofOnly<Rows<Cell>>,
  changed: ProofOnly<Rows<Cell>>,
) -> Size? {
  proved require @describes(rows), @rule.fits(new.size), leaves_alone(new, @rule.determining)
  proved require every id: RowId {
    if rows.get(id) is some(row) and project(row, @rule.determining) == determining {
      changed.get(id) is some(after) and is_overwritten(row, after, new)
    } else {
      changed.get(id) == rows.get(id)
    }
  }

  claim result == (old @facts).get(determining)?.rows.size
  claim if result is none {
    identical(self, old self)
  } else {
    @rule == old @rule and @describes(changed)
  }

  prove every id, row in rows {
    changed.get(id) is some(after)
      and after.size == row.size
      and project(after, @rule.determining) == project(row, @rule.determining)
  }

  edit fact = try @facts.get(determining)
  spec before = fact.cells
  for at, column in @rule.determined {
    invariant fact.cells.size == before.size and every other in 0..before.size {
      fact.cells[other]
        == if other < at { new[@rule.determined[other]] else before[other] } else { before[other] }
    }

    if new[column] is some(cell) { fact.cells[at] = cell }
  }

  fact.rows.size
}

// Fills each gap that the facts settle, and fails if they contradict any cell, given or filled. It
// treats the `ignored` facts as unknown.
pub fn fill<Cell: Key + Copy + Owned>(
  indexes: [Index<Cell>],
  take given: List<Cell?>,
  rows: ProofOnly<Rows<Cell>>,
  ignored: FactSet<Cell> = FactSet {},
) -> List<Cell?> fails RawConflict {
  proved require every index in indexes { index.rule.fits(given.size) and index.describes(rows) }
  claim never panics
  claim terminates

  // Nothing that's implied is left out.
  claim if succeeds {
    grows_to(old given, result) and heeds_all(result, indexes, rows, ignored)
  }

  claim if succeeds and ignored.by_rule.is_empty() {
    every index in indexes { is_settled(result, index.rule, rows) }
  }

  // Nothing is guessed, and nothing is refused that some row could have.
  claim every row: List<Cell> {
    if matches(row, old given) and all_admit(indexes, rows, row) {
      succeeds and matches(row, result)
    }
  }

  claim every other: List<Cell?> {
    if grows_to(old given, other) and heeds_all(other, indexes, rows, ignored) {
      succeeds and grows_to(result, other)
    }
  }

  claim if succeeds and ignored.by_rule.is_empty() {
    is_completion(old given, result, rules_of(indexes), rows)
  }

  claim if fails RawConflict(conflict) {
    conflict.rules_out_cells(rules_of(indexes), rows, old given)
  }

  claim if fails RawConflict(conflict) {
    rows.get(conflict.row) is some(row) and any at, index in indexes {
      index.rule.determining == conflict.determining
        and not ignored.holds(at, project(row, index.rule.determining))
    }
  }

  var partial = given, is_consulted = List.filled(indexes.size, false)
  spec var stages: List<List<Cell?>> = []
  loop {
    decreases indexes.size - is_consulted.count_of(true)
    invariant is_implied(old given, partial, rules_of(indexes), rows, stages)
      and stages.size == is_consulted.count_of(true)

    // A rule's determining cells stay as they are once they're known, so it's only consulted once.
    invariant every at, index in indexes {
      if is_consulted[at] {
        is_known(partial, index.rule.determining) and heeds(partial, at, index.rule, rows, ignored)
      }
    }

    // What one rule fills in may be what an earlier one was waiting for.
    var has_advanced = false
    spec at_start = is_consulted.count_of(true)
    for rule, index in indexes {
      // A program that adds the package doesn't find this invariant by itself (test/importer.sh).
      invariant is_consulted.size == indexes.size and every at, done in indexes {
        if is_consulted[at] {
          is_known(partial, done.rule.determining) and heeds(partial, at, done.rule, rows, ignored)
        }
      }

      invariant every other: List<Cell?> {
        if grows_to(old given, other) and heeds_all(other, indexes, rows, ignored) {
          grows_to(partial, other)
        }
      }

      // A row that keeps the rules has each cell that's been filled in so far.
      invariant every row: List<Cell> {
        if matches(row, old given) and all_admit(indexes, rows, row) { matches(row, partial) }
      }

      invariant is_implied(old given, partial, rules_of(indexes), rows, stages)
        and stages.size == is_consulted.count_of(true)
      invariant is_consulted.count_of(true) >= at_start + Int(has_advanced)
      invariant has_advanced or every at in 0..rule {
        is_consulted[at] or not is_known(partial, indexes[at].rule.determining)
      }

      if is_consulted[rule] { continue }
      determining = known_cells_at(partial, index.rule.determining) else continue
      spec earlier = partial
      is_consulted[rule] = true
      has_advanced = true
      conflict = if ignored.has(rule, determining) {
        none
      } else {
        index.apply(determining, edit partial, rows)
      }

      proof one_more_round(old given, earlier, partial, rules_of(indexes), rule, rows, stages)
      spec stages = stages + [earlier]
      if conflict is some((row, column)) {
        // A program that adds the package needs this step (test/importer.sh).
        prove comes_to_contradict(
          old given,
          rows[row],
          index.rule.determining,
          column,
          rules_of(indexes),
          rows,
        )
        fail RawConflict { determining: index.rule.determining, row, column }
      }
    }

    if not has_advanced { return partial }
  }
}

// Copies a fact's cells into a partial row, if the fact is known. If a column already has a
// different cell, returns one of the fact's rows and that column.
fn Index.apply(
  self,
  determining: [Cell],
  edit partial: List<Cell?>,
  rows: ProofOnly<Rows<Cell>>,
) -> (RowId, Size)? {
  proved require @rule.fits(partial.size), @describes(rows)
  proved require is_projection(determining, partial, @rule.determining)
  claim is_inferred(old partial, partial, [@rule], rows)
  claim if result is none { is_settled(partial, @rule, rows) }
  claim every row: List<Cell> {
    if matches(row, old partial) and admits(@rule, rows, row) {
      result is none and matches(row, partial)
    }
  }

  claim every other: List<Cell?> {
    if grows_to(old partial, other) and is_settled(other, @rule, rows) {
      result is none and grows_to(partial, other)
    }
  }

  claim if result is some((id, column)) {
    rows.get(id) is some(row)
      and @rule.determined.has(column)
      and contradicts(partial, row, @rule.determining, column)
  }

  fact = try @facts.get(determining)
  spec witness = rows[fact.rows.key_at(0)]
  prove shares(partial, witness, @rule.determining)
    and fact.cells == project(witness, @rule.determined)
  for at, column in @rule.determined {
    match partial[column] {
      none => partial[column] = some(fact.cells[at])
      some(cell) => if cell != fact.cells[at] { return (fact.rows.key_at(0), column) }
    }
  }

  none
}

// Whether the index has just the facts that these rows support, each with just its rows.
pub spec fn Index.describes(self, rows: Rows<Cell>) -> Bool {
  (every id, row in rows {
    @rule.fits(row.size)
      and @facts.get(project(row, @rule.determining)) is some(fact)
      and fact.rows.has(id)
      and fact.cells == project(row, @rule.determined)
  })
    and every determining, fact in @facts {
      fact.rows.size > 0 and every id in fact.rows {
        rows.get(id) is some(row) and project(row, @rule.determining) == determining
      }
    }
}

// The same as `has`. A claim can't call that, since hashing a cell that contains itself may panic.
pub spec fn FactSet.holds(self, rule: Size, determining: [Cell]) -> Bool {
  @by_rule.get(rule) is some(facts) and facts.has(determining)
}

// Whether a partial row has all that the rule at this position implies for it, by the facts that
// aren't ignored.
pub spec fn heeds<Cell: Key + Copy + Owned>(
  partial: [Cell?],
  at: Size,
  rule: Dependency,
  rows: Rows<Cell>,
  ignored: FactSet<Cell>,
) -> Bool {
  every _, row in rows {
    if shares(partial, row, rule.determining) {
      shares(partial, row, rule.determined) or ignored.holds(at, project(row, rule.determining))
    }
  }
}

pub spec fn heeds_all<Cell: Key + Copy + Owned>(
  partial: [Cell?],
  indexes: [Index<Cell>],
  rows: Rows<Cell>,
  ignored: FactSet<Cell>,
) -> Bool {
  every at: Size {
    at >= indexes.size or heeds(partial, at, indexes[at].rule, rows, ignored)
  }
}

// Whether a row keeps every rule with each of these rows.
pub spec fn all_admit<Cell: Key + Copy + Owned>(
  indexes: [Index<Cell>],
  rows: Rows<Cell>,
  row: [Cell],
) -> Bool {
  every index in indexes { admits(index.rule, rows, row) }
}

pub spec fn rules_of<Cell: Key + Copy + Owned>(indexes: [Index<Cell>]) -> [Dependency] {
  indexes.map(index => index.rule)
}

pub proof fn described_rows_obey<Cell: Key + Copy + Owned>(index: Index<Cell>, rows: Rows<Cell>) {
  require index.describes(rows)
  claim obey(rows, index.rule)
}

// An index stays right if the rows are only altered in columns that its rule doesn't have.
pub proof fn unreached_index_holds<Cell: Key + Copy + Owned>(
  index: Index<Cell>,
  rows: Rows<Cell>,
  edited: Rows<Cell>,
  reach: [Bool],
) {
  require index.describes(rows), index.rule.avoids(reach)
  require every id: RowId {
    if rows.get(id) is some(row) {
      edited.get(id) is some(after) and (after == row or differ_within(row, after, reach))
    } else {
      not edited.has(id)
    }
  }

  claim index.describes(edited)
}
