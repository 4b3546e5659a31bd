// Moves the rows that a change affects from one fact to another.

import ../facts { Clash, Fact, Index, cells_at, described_rows_obey }
import ../row_keys { RowId }
import ../row_terms { Rows, admits, agree, differ_within, is_replaced, keep_rule, obey, project }
import ../rules/dependencies { Dependency, has_one_of }

// What a change does to one rule's index. The two indexes here have just the changing rows, as they
// are and as they will be. So a fact is held once, however many of those rows support it.
pub type Move<Cell: Key + Copy + Owned> {
  pub readonly rule: Dependency,
  leaving: Index<Cell>,
  arriving: Index<Cell>,
  pub readonly before: ProofOnly<Rows<Cell>> = proof_only(SpecMap()),
  pub readonly after: ProofOnly<Rows<Cell>> = proof_only(SpecMap()),
}
  claim @leaving.rule == @rule and @leaving.describes(@before)
  claim @arriving.rule == @rule and @arriving.describes(@after)

pub fn Move.new(take rule: Dependency) -> Move<Cell> {
  claim result.rule == rule and result.before.is_empty() and result.after.is_empty()

  Move { rule, leaving: Index { rule }, arriving: Index { rule } }
}

// Notes that a row is to change from `row` to `changed`.
pub fn Move.add(edit self, id: RowId, row: [Cell], changed: [Cell]) {
  proved require not @before.has(id), @rule.fits(row.size), admits(@rule, @before, row)
  proved require not @after.has(id), @rule.fits(changed.size), admits(@rule, @after, changed)
  claim @rule == old @rule and every other: RowId {
    if other == id {
      @before.get(other) == row and @after.get(other) == changed
    } else {
      @before.get(other) == (old @before).get(other)
        and @after.get(other) == (old @after).get(other)
    }
  }

  @leaving.attach(id, row, @before)
  @arriving.attach(id, changed, @after)
  @before = proof_only(@before.with_entry(id, row))
  @after = proof_only(@after.with_entry(id, changed))
}

// Returns an empty move for each rule that has a column that may change.
pub fn empty_moves<Cell: Key + Copy + Owned>(
  rules: [Dependency],
  may_change: [Bool],
) -> List<Move<Cell>?> {
  proved require every rule in rules { rule.fits(may_change.size) }
  claim are_moves(result, rules, may_change, SpecMap(), SpecMap())

  rules.map(rule => empty_move<Cell>(rule, may_change))
}

fn empty_move<Cell: Key + Copy + Owned>(rule: Dependency, may_change: [Bool]) -> Move<Cell>? {
  proved require rule.fits(may_change.size)
  claim is_move(result, rule, may_change, SpecMap(), SpecMap())

  is_affected = has_one_of(may_change, rule.determining) or has_one_of(may_change, rule.determined)
  if is_affected { Move.new(rule) } else { none }
}

// Adds a row to each move. It fails if the row, once it's changed, contradicts an earlier one.
pub fn add_to_moves<Cell: Key + Copy + Owned>(
  edit moves: List<Move<Cell>?>,
  id: RowId,
  row: [Cell],
  changed: [Cell],
) fails Clash {
  proved require row.size == changed.size and every planned in moves {
    if planned is some(move) {
      not move.before.has(id)
        and not move.after.has(id)
        and move.rule.fits(row.size)
        and admits(move.rule, move.before, row)
    }
  }

  claim if succeeds {
    moves.size == old moves.size
      and every at, planned in moves { has_added(planned, (old moves)[at], id, row, changed) }
  }

  claim if fails Clash(clash) {
    (old moves).get(clash.rule) is some(some(move))
      and move.is_rival(changed, clash.row, clash.column)
  }

  for rule, edit planned in moves {
    invariant moves.size == old moves.size and every at, other in moves {
      if at < rule {
        has_added(other, (old moves)[at], id, row, changed)
      } else {
        identical(other, (old moves)[at])
      }
    }

    if edit planned is some(move) {
      if move.rival(changed) is some((other, column)) { fail Clash { rule, row: other, column } }
      move.add(id, row, changed)
    }
  }
}

// Looks for a row in this move that another changed row would contradict. Returns it with the
// column where they differ.
fn Move.rival(self, changed: [Cell]) -> (RowId, Size)? {
  proved require @rule.fits(changed.size)
  claim if result is some((id, column)) {
    @is_rival(changed, id, column)
  } else {
    admits(@rule, @after, changed)
  }

  fact = try @arriving.facts.get(cells_at(changed, @rule.determining))
  for at, column in @rule.determined {
    if fact.cells[at] != changed[column] { return (fact.rows.key_at(0), column) }
  }

  none
}

// Looks for a row that isn't changing, and that one of the changed rows would contradict under this
// rule. Returns it with the column where they differ.
pub fn Move.objection(self, index: Index<Cell>, rows: ProofOnly<Rows<Cell>>) -> (RowId, Size)? {
  proved require index.rule == @rule, index.describes(rows)
  proved require every id, row in @before { rows.get(id) == row }
  claim if result is none {
    every _, row in @after {
      every id, other in rows { @before.has(id) or keep_rule(row, other, @rule) }
    }
  }

  claim if result is some((id, column)) {
    rows.get(id) is some(other)
      and not @before.has(id)
      and @rule.determined.has(column)
      and any _, row in @after {
        agree(row, other, @rule.determining) and row[column] != other[column]
      }
  }

  for determining, new in @arriving.facts {
    invariant every key, done in @arriving.facts {
      if not _rest.has(key) and index.facts.get(key) is some(fact) {
        fact.cells == done.cells or every id in fact.rows { @before.has(id) }
      }
    }

    fact = index.facts.get(determining) else continue
    spec witness = @after[new.rows.key_at(0)]
    prove new.cells == project(witness, @rule.determined)
      and determining == project(witness, @rule.determining)
    prove fact.cells == project(rows[fact.rows.key_at(0)], @rule.determined)
    at = first_difference(fact.cells, new.cells) else continue
    prove every id in fact.rows { @before.has(id) == lists(@leaving, determining, id) }
    id = first_to_stay(fact, @leaving.facts.get(determining)) else continue
    column = @rule.determined[at]
    prove agree(witness, rows[id], @rule.determining) and witness[column] != rows[id][column]
    return (id, column)
  }

  none
}

fn first_difference<Cell: Key>(a: [Cell], b: [Cell]) -> Size? {
  proved require a.size == b.size
  claim (result is none) == (a == b)
  claim if result is some(at) { at < a.size and a[at] != b[at] }

  for at, cell in a {
    if cell != b[at] { return at }
  }

  none
}

fn first_to_stay<Cell: Key + Copy + Owned>(fact: Fact<Cell>, leaving: read Fact<Cell>?) -> RowId? {
  claim if result is some(id) {
    fact.rows.has(id) and not (leaving is some(gone) and gone.rows.has(id))
  } else {
    every id in fact.rows { leaving is some(gone) and gone.rows.has(id) }
  }

  for id in fact.rows {
    if not (leaving is some(gone) and gone.rows.has(id)) { return id }
  }

  none
}

// Carries out each index's move, if it has one. With this loop in Store.change_rows, a program that
// adds the package can't prove that a change never panics (test/importer.sh).
pub fn apply_moves<Cell: Key + Copy + Owned>(
  moves: [Move<Cell>?],
  edit indexes: List<Index<Cell>>,
  rows: ProofOnly<Rows<Cell>>,
  changed: ProofOnly<Rows<Cell>>,
) {
  proved require can_apply_all(moves, indexes, rows, changed)
  claim indexes.size == old indexes.size and every at, index in indexes {
    index.rule == (old indexes)[at].rule and index.describes(changed)
  }

  for next, edit index in indexes {
    if moves[next] is some(move) { move.apply(edit index, rows, changed) }
  }
}

// Moves the rows from the facts that they supported to those that they support now.
fn Move.apply(
  self,
  edit index: Index<Cell>,
  rows: ProofOnly<Rows<Cell>>,
  changed: ProofOnly<Rows<Cell>>,
) {
  proved require @can_apply(index, rows, changed)
  claim index.rule == @rule and index.describes(changed)

  // The old facts have to be gone before the new ones can take their place.
  for determining, fact in @leaving.facts {
    invariant index.rule == @rule and is_sound(index, rows)
    invariant every key: List<Cell> {
      every id: RowId {
        lists(index, key, id)
          == (lists(old index, key, id) and (_rest.has(key) or not lists(@leaving, key, id)))
      }
    }

    prove lists(index, determining, fact.rows.key_at(0))
    withdraw(edit index, determining, fact.rows, rows)
  }

  prove every key, fact in index.facts {
    every id in fact.rows { lists(index, key, id) and not @before.has(id) }
  }

  prove every id, row in changed {
    @after.has(id) or lists(index, project(row, @rule.determining), id)
  }

  for determining, fact in @arriving.facts {
    invariant index.rule == @rule and is_sound(index, changed)
    invariant every id, row in changed {
      lists(index, project(row, @rule.determining), id)
        or (@after.has(id) and _rest.has(project(row, @rule.determining)))
    }

    support(edit index, determining, fact, changed)
  }
}

// Withdraws some rows' support for a fact, and forgets the fact if no other row supports it.
fn withdraw<Cell: Key + Copy + Owned>(
  edit index: Index<Cell>,
  determining: [Cell],
  ids: Set<RowId>,
  rows: ProofOnly<Rows<Cell>>,
) {
  proved require index.facts.has(determining), is_sound(index, rows)
  claim index.rule == (old index).rule and is_sound(index, rows)
  claim every key: List<Cell> {
    every id: RowId {
      lists(index, key, id)
        == (lists(old index, key, id) and not (key == determining and ids.has(id)))
    }
  }

  edit fact = index.facts[determining]
  fact.remove_all(ids)
  if fact.rows.is_empty() { index.facts.swap_remove(determining) }
}

// Records that some rows support a fact, which the index may know already.
fn support<Cell: Key + Copy + Owned>(
  edit index: Index<Cell>,
  determining: [Cell],
  fact: Fact<Cell>,
  rows: ProofOnly<Rows<Cell>>,
) {
  proved require is_sound(index, rows), is_supported(fact, index.rule, determining, rows)
  proved require obey(rows, index.rule)
  claim index.rule == (old index).rule and is_sound(index, rows)
  claim every key: List<Cell> {
    every id: RowId {
      lists(index, key, id)
        == (lists(old index, key, id) or (key == determining and fact.rows.has(id)))
    }
  }

  // If the fact is known, it came from a row that the new ones agree with.
  prove if index.facts.get(determining) is some(known) {
    keep_rule(rows[known.rows.key_at(0)], rows[fact.rows.key_at(0)], index.rule)
      and known.cells == fact.cells
  }

  if edit index.facts.get(determining) is some(known) {
    known.rows.add_all(fact.rows)
  } else {
    index.facts[copy determining] = fact
  }
}

// The claims are written in these terms.

// Whether this move has just these rows, as they are in `rows` and in `changed`.
pub spec fn Move.has_just(self, ids: [RowId], rows: Rows<Cell>, changed: Rows<Cell>) -> Bool {
  every id: RowId {
    if ids.has(id) {
      @before.get(id) == rows.get(id) and @after.get(id) == changed.get(id)
    } else {
      not @before.has(id) and not @after.has(id)
    }
  }
}

// Whether this move has all the rows that change, and the change keeps the index's rule.
pub spec fn Move.can_apply(
  self,
  index: Index<Cell>,
  rows: Rows<Cell>,
  changed: Rows<Cell>,
) -> Bool {
  index.rule == @rule
    and index.describes(rows)
    and obey(changed, @rule)
    and is_replaced(rows, changed, @before, @after)
}

// Whether each index either has such a move, or needs none.
pub spec fn can_apply_all<Cell: Key + Copy + Owned>(
  moves: [Move<Cell>?],
  indexes: [Index<Cell>],
  rows: Rows<Cell>,
  changed: Rows<Cell>,
) -> Bool {
  moves.size == indexes.size and every at, index in indexes {
    if moves[at] is some(move) {
      move.can_apply(index, rows, changed)
    } else {
      index.describes(changed)
    }
  }
}

// Whether this moves just these rows under a rule, or else none of the rule's columns may change.
pub spec fn is_move<Cell: Key + Copy + Owned>(
  planned: Move<Cell>?,
  rule: Dependency,
  may_change: [Bool],
  before: Rows<Cell>,
  after: Rows<Cell>,
) -> Bool {
  if planned is some(move) {
    move.rule == rule and every id: RowId {
      move.before.get(id) == before.get(id) and move.after.get(id) == after.get(id)
    }
  } else {
    (every column in rule.determining { may_change.get(column) == false })
      and every column in rule.determined { may_change.get(column) == false }
  }
}

pub spec fn are_moves<Cell: Key + Copy + Owned>(
  moves: [Move<Cell>?],
  rules: [Dependency],
  may_change: [Bool],
  before: Rows<Cell>,
  after: Rows<Cell>,
) -> Bool {
  moves.size == rules.size
    and every at, rule in rules { is_move(moves[at], rule, may_change, before, after) }
}

// Whether a move, if there is one, is an earlier one with this row added.
pub spec fn has_added<Cell: Key + Copy + Owned>(
  planned: Move<Cell>?,
  earlier: Move<Cell>?,
  id: RowId,
  row: [Cell],
  changed: [Cell],
) -> Bool {
  was = earlier else return planned is none
  planned is some(move) and move.rule == was.rule and every other: RowId {
    if other == id {
      move.before.get(other) == row and move.after.get(other) == changed
    } else {
      move.before.get(other) == was.before.get(other)
        and move.after.get(other) == was.after.get(other)
    }
  }
}

// Whether a changed row would break the rule with one in this move, in this column.
pub spec fn Move.is_rival(self, changed: [Cell], id: RowId, column: Size) -> Bool {
  @after.get(id) is some(other)
    and @rule.determined.has(column)
    and agree(changed, other, @rule.determining)
    and changed.get(column) != other.get(column)
}

spec fn lists<Cell: Key + Copy + Owned>(
  index: Index<Cell>,
  determining: [Cell],
  id: RowId,
) -> Bool {
  index.facts.get(determining) is some(fact) and fact.rows.has(id)
}

// Whether an index has only facts that these rows support. It may lack some.
spec fn is_sound<Cell: Key + Copy + Owned>(index: Index<Cell>, rows: Rows<Cell>) -> Bool {
  every determining, fact in index.facts { is_supported(fact, index.rule, determining, rows) }
}

spec fn is_supported<Cell: Key + Copy + Owned>(
  fact: Fact<Cell>,
  rule: Dependency,
  determining: [Cell],
  rows: Rows<Cell>,
) -> Bool {
  fact.rows.size > 0 and every id in fact.rows {
    rows.get(id) is some(row)
      and rule.fits(row.size)
      and project(row, rule.determining) == determining
      and project(row, rule.determined) == fact.cells
  }
}

// The changed rows keep a rule with each other, so it's enough that they keep it with the rest.
pub proof fn move_keeps_rule<Cell: Key + Copy + Owned>(
  planned: Move<Cell>?,
  index: Index<Cell>,
  may_change: [Bool],
  rows: Rows<Cell>,
  changed: Rows<Cell>,
  before: Rows<Cell>,
  after: Rows<Cell>,
) {
  require index.describes(rows), is_replaced(rows, changed, before, after)
  require is_move(planned, index.rule, may_change, before, after)
  require every id, row in after {
    differ_within(rows[id], row, may_change)
      and every kept, other in rows { before.has(kept) or keep_rule(row, other, index.rule) }
  }

  claim obey(changed, index.rule)
  claim if planned is some(move) {
    move.can_apply(index, rows, changed)
  } else {
    index.describes(changed)
  }

  if planned is some(move) {
    replaced_rows_obey(rows, changed, move.before, move.after, index.rule)
  } else {
    described_rows_obey(index, changed)
  }
}

// The new rows keep the rule with each other, so it's enough that they keep it with the rest.
proof fn replaced_rows_obey<Cell: Key>(
  rows: Rows<Cell>,
  changed: Rows<Cell>,
  before: Rows<Cell>,
  after: Rows<Cell>,
  rule: Dependency,
) {
  require obey(rows, rule), obey(after, rule), is_replaced(rows, changed, before, after)
  require every _, row in after {
    every id, other in rows { before.has(id) or keep_rule(row, other, rule) }
  }

  claim obey(changed, rule)
}
