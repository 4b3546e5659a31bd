// Keeps the indexes right when many rows are edited at once, by moving those rows from the facts
// that they supported to those that they will. `change`, `correct`, `reassign` and `reassign_row`
// all make a Moves, add each row to it, check it for conflicts, and only then apply it.

import ../conflicts { RawConflict }
import ../facts { Fact, Index, described_rows_obey, rules_of, unreached_index_holds }
import ../row_keys { RowId }
import ../row_terms { Rows, admits, agree, differ_within, keep_rule, obey, project }
import ../rules/dependencies { Dependency }

// What an edit does to one rule's index. The two indexes here have just the edited rows, as they
// are and as they will be. So a fact is held once, however many of those rows support it.
type Move<Cell: Key + Copy + Owned> { leaving: Index<Cell>, arriving: Index<Cell> }

// What an edit does to each index. `rows` is the whole table, and `before` and `after` have just
// the rows that have been added. Those only differ within `reach`.
pub type Moves<Cell: Key + Copy + Owned> {
  by_index: List<Move<Cell>?>,  // There's none for an index that the edit can't reach.
  pub readonly rules: ProofOnly<List<Dependency>>,
  pub readonly reach: ProofOnly<List<Bool>>,
  pub readonly rows: ProofOnly<Rows<Cell>>,
  pub readonly before: ProofOnly<Rows<Cell>> = proof_only(SpecMap()),
  pub readonly after: ProofOnly<Rows<Cell>> = proof_only(SpecMap()),
}
  claim every rule in @rules { rule.fits(@reach.size) and obey(@rows, rule) }
  claim are_edited_within(@rows, @before, @after, @reach)
  claim @by_index.size == @rules.size and every at, planned in @by_index {
    if planned is some(move) {
      move.describes(@rules[at], @before, @after)
    } else {
      @rules[at].avoids(@reach)
    }
  }

// `reach` says, for each column, whether the edit may alter it.
pub fn Moves.new(
  indexes: [Index<Cell>],
  reach: [Bool],
  rows: ProofOnly<Rows<Cell>>,
) -> Moves<Cell> {
  proved require every index in indexes { index.rule.fits(reach.size) and index.describes(rows) }
  claim result.are_for(indexes) and result.reach == reach and identical(result.rows, rows)
  claim result.before.is_empty() and result.after.is_empty()

  // Rows that an index describes keep its rule.
  prove every index in indexes { obey(rows, index.rule) } by { described_rows_obey(index, rows) }
  Moves {
    by_index: indexes.map(index => empty_move<Cell>(index.rule, reach)),
    rules: proof_only(rules_of(indexes)),
    reach: proof_only(reach),
    rows,
  }
}

fn empty_move<Cell: Key + Copy + Owned>(rule: Dependency, reach: [Bool]) -> Move<Cell>? {
  proved require rule.fits(reach.size)
  claim if result is some(move) {
    move.describes(rule, SpecMap(), SpecMap())
  } else {
    rule.avoids(reach)
  }

  if rule.touches(reach) {
    Move { leaving: Index { rule }, arriving: Index { rule } }
  } else {
    none
  }
}

// Notes that a row is to become `edited`, which mustn't contradict a row that's been added.
pub fn Moves.add(edit self, id: RowId, row: [Cell], edited: [Cell]) {
  proved require @rows.get(id) == row, not @after.has(id)
  proved require differ_within(row, edited, @reach), @added_rows_admit(edited)
  claim @rules == old @rules and @reach == old @reach and identical(@rows, old @rows)
  claim @after.get(id) == edited
  claim every other: RowId { other == id or @after.get(other) == (old @after).get(other) }

  prove every rule in @rules { admits(rule, @before, row) } by {
    subset_admits_row(@rows, @before, id, rule)
  }

  for next, edit planned in @by_index {
    invariant @by_index.size == @rules.size and every at, other in @by_index {
      if other is some(move) {
        if at < next {
          move.describes(@rules[at], @before.with_entry(id, row), @after.with_entry(id, edited))
        } else {
          move.describes(@rules[at], @before, @after) and admits(@rules[at], @after, edited)
        }
      } else {
        @rules[at].avoids(@reach)
      }
    }

    if edit planned is some(move) {
      move.leaving.attach(id, row, @before)
      move.arriving.attach(id, edited, @after)
    }
  }

  @before = proof_only(@before.with_entry(id, row))
  @after = proof_only(@after.with_entry(id, edited))
}

// Fails if an edited row would contradict one that's been added.
pub fn Moves.check_against_added(self, edited: [Cell]) fails RawConflict {
  proved require edited.size == @reach.size
  claim if succeeds { @added_rows_admit(edited) }
  claim if fails RawConflict(conflict) { conflict.rules_out_row(@rules, @after, edited) }

  for planned in @by_index {
    move = planned else continue
    if move.arriving.conflict_with(edited, @after) is some((row, column)) {
      fail RawConflict { determining: move.arriving.rule.determining, row, column }
    }
  }
}

// Fails if a row that's been added would contradict one that isn't edited.
pub fn Moves.check_against_unedited(self, indexes: [Index<Cell>]) fails RawConflict {
  proved require @are_for(indexes)
  claim if succeeds {
    every rule in @rules { unedited_rows_admit(rule, @rows, @after) }
  }

  claim if fails RawConflict(conflict) {
    not @after.has(conflict.row)
      and any _, edited in @after { conflict.rules_out_row(@rules, @rows, edited) }
  }

  for rule, index in indexes {
    invariant every at in 0..rule { unedited_rows_admit(@rules[at], @rows, @after) }

    move = @by_index[rule] else {
      proof unreached_rule_is_kept(index.rule, @rows, @before, @after, @reach)
      continue
    }

    if move.conflict_with_unedited(index, @rows, @before, @after) is some((row, column)) {
      fail RawConflict { determining: index.rule.determining, row, column }
    }
  }
}

// Brings each index up to date. `edited` is the whole table as the edit leaves it.
pub fn Moves.apply(self, edit indexes: List<Index<Cell>>, edited: ProofOnly<Rows<Cell>>) {
  proved require @are_for(indexes), @lead_to(edited), every rule in @rules { obey(edited, rule) }
  claim indexes.size == old indexes.size and every at, index in indexes {
    index.rule == (old indexes)[at].rule and index.describes(edited)
  }

  for next, edit index in indexes {
    invariant indexes.size == @rules.size and every at, other in indexes {
      other.rule == @rules[at]
        and if at < next { other.describes(edited) } else { other.describes(@rows) }
    }

    if @by_index[next] is some(move) {
      move.apply(edit index, @rows, edited, @before, @after)
    } else {
      proof unreached_index_holds(index, @rows, edited, @reach)
    }
  }
}

// Looks for a row that isn't edited, and that one of the edited rows would contradict under this
// rule. Returns it with the column where they differ.
fn Move.conflict_with_unedited(
  self,
  index: Index<Cell>,
  rows: ProofOnly<Rows<Cell>>,
  before: ProofOnly<Rows<Cell>>,
  after: ProofOnly<Rows<Cell>>,
) -> (RowId, Size)? {
  proved require @describes(index.rule, before, after), index.describes(rows)
  proved require every id, row in before { rows.get(id) == row }
  claim if result is none {
    every _, row in after {
      every id, other in rows { before.has(id) or keep_rule(row, other, index.rule) }
    }
  }

  claim if result is some((id, column)) {
    rows.get(id) is some(other)
      and not before.has(id)
      and index.rule.determined.has(column)
      and any _, row in after {
        agree(row, other, index.rule.determining) and row[column] != other[column]
      }
  }

  for determining, new in @arriving.facts {
    invariant every key, done in @arriving.facts {
      if not _rest.has(key) and index.facts.get(key) is some(fact) {
        fact.cells == done.cells or every id in fact.rows { before.has(id) }
      }
    }

    fact = index.facts.get(determining) else continue
    spec witness = after[new.rows.key_at(0)]
    prove new.cells == project(witness, index.rule.determined)
      and determining == project(witness, index.rule.determining)
    prove fact.cells == project(rows[fact.rows.key_at(0)], index.rule.determined)
    at = first_difference(fact.cells, new.cells) else continue
    prove every id in fact.rows { before.has(id) == lists(@leaving, determining, id) }
    id = first_to_stay(fact, @leaving.facts.get(determining)) else continue
    column = index.rule.determined[at]
    prove agree(witness, rows[id], index.rule.determining) and witness[column] != rows[id][column]
    return (id, column)
  }

  none
}

fn first_difference<Cell: Key>(a: [Cell], b: [Cell]) -> Size? {
  proved require a.size == b.size
  claim (result is none) == (a == b)
  claim if result is some(at) { at < a.size and a[at] != b[at] }

  for at, cell in a {
    if cell != b[at] { return at }
  }

  none
}

fn first_to_stay<Cell: Key + Copy + Owned>(fact: Fact<Cell>, leaving: read Fact<Cell>?) -> RowId? {
  claim if result is some(id) {
    fact.rows.has(id) and not (leaving is some(gone) and gone.rows.has(id))
  } else {
    every id in fact.rows { leaving is some(gone) and gone.rows.has(id) }
  }

  for id in fact.rows {
    if not (leaving is some(gone) and gone.rows.has(id)) { return id }
  }

  none
}

// Moves the rows from the facts that they supported to those that they support now.
fn Move.apply(
  self,
  edit index: Index<Cell>,
  rows: ProofOnly<Rows<Cell>>,
  edited: ProofOnly<Rows<Cell>>,
  before: ProofOnly<Rows<Cell>>,
  after: ProofOnly<Rows<Cell>>,
) {
  proved require @describes(index.rule, before, after), index.describes(rows)
  proved require obey(edited, index.rule), is_replaced(rows, edited, before, after)
  claim index.rule == @leaving.rule and index.describes(edited)

  // The old facts have to be gone before the new ones can take their place.
  for determining, fact in @leaving.facts {
    invariant index.rule == @leaving.rule and is_sound(index, rows)
    invariant every key: List<Cell> {
      every id: RowId {
        lists(index, key, id)
          == (lists(old index, key, id) and (_rest.has(key) or not lists(@leaving, key, id)))
      }
    }

    prove lists(index, determining, fact.rows.key_at(0))
    withdraw(edit index, determining, fact.rows, rows)
  }

  prove every key, fact in index.facts {
    every id in fact.rows { lists(index, key, id) and not before.has(id) }
  }

  prove every id, row in edited {
    after.has(id) or lists(index, project(row, @leaving.rule.determining), id)
  }

  for determining, fact in @arriving.facts {
    invariant index.rule == @leaving.rule and is_sound(index, edited)
    invariant every id, row in edited {
      lists(index, project(row, @leaving.rule.determining), id)
        or (after.has(id) and _rest.has(project(row, @leaving.rule.determining)))
    }

    support(edit index, determining, fact, edited)
  }
}

// Withdraws some rows' support for a fact, and forgets the fact if no other row supports it.
fn withdraw<Cell: Key + Copy + Owned>(
  edit index: Index<Cell>,
  determining: [Cell],
  ids: Set<RowId>,
  rows: ProofOnly<Rows<Cell>>,
) {
  proved require index.facts.has(determining), is_sound(index, rows)
  claim index.rule == (old index).rule and is_sound(index, rows)
  claim every key: List<Cell> {
    every id: RowId {
      lists(index, key, id)
        == (lists(old index, key, id) and not (key == determining and ids.has(id)))
    }
  }

  edit fact = index.facts[determining]
  fact.remove_all(ids)
  if fact.rows.is_empty() { index.facts.swap_remove(determining) }
}

// Records that some rows support a fact, which the index may know already.
fn support<Cell: Key + Copy + Owned>(
  edit index: Index<Cell>,
  determining: [Cell],
  fact: Fact<Cell>,
  rows: ProofOnly<Rows<Cell>>,
) {
  proved require is_sound(index, rows), is_stated_by_its_rows(fact, index.rule, determining, rows)
  proved require obey(rows, index.rule)
  claim index.rule == (old index).rule and is_sound(index, rows)
  claim every key: List<Cell> {
    every id: RowId {
      lists(index, key, id)
        == (lists(old index, key, id) or (key == determining and fact.rows.has(id)))
    }
  }

  // If the fact is known, it came from a row that the new ones agree with.
  prove if index.facts.get(determining) is some(known) {
    keep_rule(rows[known.rows.key_at(0)], rows[fact.rows.key_at(0)], index.rule)
      and known.cells == fact.cells
  }

  if edit index.facts.get(determining) is some(known) {
    known.rows.add_all(fact.rows)
  } else {
    index.facts[copy determining] = fact
  }
}

// The claims are written in these terms.

// Whether these are the indexes that the moves were made for, as they were then.
pub spec fn Moves.are_for(self, indexes: [Index<Cell>]) -> Bool {
  indexes.size == @rules.size
    and every at, index in indexes { index.rule == @rules[at] and index.describes(@rows) }
}

pub spec fn Moves.start_from(self, rules: [Dependency], rows: Rows<Cell>) -> Bool {
  @rules == rules and identical(@rows, rows)
}

// Whether `edited` is the whole table, with just the added rows edited.
pub spec fn Moves.lead_to(self, edited: Rows<Cell>) -> Bool {
  is_replaced(@rows, edited, @before, @after)
}

// Whether an edited row keeps each rule that the edit reaches with the rows that have been added.
pub spec fn Moves.added_rows_admit(self, edited: [Cell]) -> Bool {
  every at, planned in @by_index { planned is none or admits(@rules[at], @after, edited) }
}

// Whether this moves just these rows, under this rule.
spec fn Move.describes(self, rule: Dependency, before: Rows<Cell>, after: Rows<Cell>) -> Bool {
  @leaving.rule == rule
    and @leaving.describes(before)
    and @arriving.rule == rule
    and @arriving.describes(after)
}

// Whether `before` has some of these rows, and `after` has the same ones, altered only in `reach`.
spec fn are_edited_within<Cell: Key>(
  rows: Rows<Cell>,
  before: Rows<Cell>,
  after: Rows<Cell>,
  reach: [Bool],
) -> Bool {
  every id: RowId {
    if before.get(id) is some(row) {
      rows.get(id) == row and after.get(id) is some(edited) and differ_within(row, edited, reach)
    } else {
      not after.has(id)
    }
  }
}

// Whether `edited` is `rows` with those in `before` replaced by those in `after`.
spec fn is_replaced<Cell: Key>(
  rows: Rows<Cell>,
  edited: Rows<Cell>,
  before: Rows<Cell>,
  after: Rows<Cell>,
) -> Bool {
  every id: RowId {
    if before.has(id) {
      after.has(id) and before.get(id) == rows.get(id) and after.get(id) == edited.get(id)
    } else {
      not after.has(id) and rows.get(id) == edited.get(id)
    }
  }
}

// Whether each row in `after` keeps a rule with each of `rows` that isn't edited.
pub spec fn unedited_rows_admit<Cell: Key>(
  rule: Dependency,
  rows: Rows<Cell>,
  after: Rows<Cell>,
) -> Bool {
  every _, row in after {
    every id, other in rows { after.has(id) or keep_rule(row, other, rule) }
  }
}

spec fn lists<Cell: Key + Copy + Owned>(
  index: Index<Cell>,
  determining: [Cell],
  id: RowId,
) -> Bool {
  index.facts.get(determining) is some(fact) and fact.rows.has(id)
}

// Whether an index has only facts that these rows support. It may lack some.
spec fn is_sound<Cell: Key + Copy + Owned>(index: Index<Cell>, rows: Rows<Cell>) -> Bool {
  every determining, fact in index.facts {
    is_stated_by_its_rows(fact, index.rule, determining, rows)
  }
}

// Whether a fact lists some rows, and each of those has its determining and determined cells.
spec fn is_stated_by_its_rows<Cell: Key + Copy + Owned>(
  fact: Fact<Cell>,
  rule: Dependency,
  determining: [Cell],
  rows: Rows<Cell>,
) -> Bool {
  fact.rows.size > 0 and every id in fact.rows {
    rows.get(id) is some(row)
      and rule.fits(row.size)
      and project(row, rule.determining) == determining
      and project(row, rule.determined) == fact.cells
  }
}

// The edited rows keep each rule with each other, so it's enough that they keep it with the rest.
pub proof fn moves_keep_rules<Cell: Key + Copy + Owned>(
  moves: Moves<Cell>,
  indexes: [Index<Cell>],
  edited: Rows<Cell>,
) {
  require moves.are_for(indexes), moves.lead_to(edited)
  require every rule in moves.rules { unedited_rows_admit(rule, moves.rows, moves.after) }
  claim every at, rule in moves.rules { obey(edited, rule) } by {
    if moves.by_index[at] is some(move) {
      // The edited rows keep the rule with each other, since one index describes them all.
      described_rows_obey(move.arriving, moves.after)
      replaced_rows_obey(moves.rows, edited, moves.before, moves.after, rule)
    } else {
      unreached_index_holds(indexes[at], moves.rows, edited, moves.reach)

      // The index still describes the rows, so they still keep its rule.
      described_rows_obey(indexes[at], edited)
    }
  }
}

proof fn replaced_rows_obey<Cell: Key>(
  rows: Rows<Cell>,
  changed: Rows<Cell>,
  before: Rows<Cell>,
  after: Rows<Cell>,
  rule: Dependency,
) {
  require obey(rows, rule), obey(after, rule), is_replaced(rows, changed, before, after)
  require every _, row in after {
    every id, other in rows { before.has(id) or keep_rule(row, other, rule) }
  }

  claim obey(changed, rule)
}

proof fn unreached_rule_is_kept<Cell: Key>(
  rule: Dependency,
  rows: Rows<Cell>,
  before: Rows<Cell>,
  after: Rows<Cell>,
  reach: [Bool],
) {
  require obey(rows, rule), are_edited_within(rows, before, after, reach), rule.avoids(reach)
  claim unedited_rows_admit(rule, rows, after)
}

proof fn subset_admits_row<Cell: Key>(
  rows: Rows<Cell>,
  subset: Rows<Cell>,
  id: RowId,
  rule: Dependency,
) {
  require obey(rows, rule), rows.has(id), every other, row in subset { rows.get(other) == row }
  claim admits(rule, subset, rows[id])
}
