// A table's rows, with columns and rules known by their positions.
//
// Only a row's key is stored for it: the cells of a minimal set of columns that determine the rest.
// Its other cells are stored once for each fact, and are looked up when the row is read.

import ./rules/cover { is_cover, is_same_set, origin, rules_imply_cover }
import ./rules/dependencies {
  Dependency, are_within, closure, closure_of, covers, determines, has_one_of, includes, is_closed,
  is_key_list, is_minimal_key, leads_to, max_list_size, minimal_key, overlap,
}
import ./edits/revise/draft_conflicts { Summary, Witnesses, is_declared }
import ./facts {
  Clash, Fact, FactSet, Index, admit, cells_at, described_rows_obey, fill, heeds, heeds_all,
  known_cells_at, unaffected_index_holds,
}
import ./edits/moves {
  Move, add_to_moves, apply_moves, are_moves, can_apply_all, empty_moves, move_keeps_rule,
}
import ./edits/revise/request { Revision, draft_is_unique }
import ./row_keys { Duplicate, RowId, RowKeys }
import ./row_terms {
  Rows, admits, agree, agreement, are_apart, are_matches, are_overwritten, change_keeps_rule,
  changed_keys_are_free, changed_rows_keep_together, contradicts, differ_within, dispute, grows_to,
  have_own_keys, is_changed, is_completion, is_known, is_match_count, is_one_fact, is_overwritten,
  is_projection, is_replaced, keep_rule, keep_together, key_settles_row, leaves_alone, matches,
  obey, project, shares, subset_admits_row, with_change,
}

part edits/revise/revise, edits/revise/lemmas

pub type Store<Cell: Key + Copy + Owned> {
  pub readonly width: Size,
  pub readonly rules: List<Dependency>,
  key_columns: List<Size>,
  rows: RowKeys<Cell>,
  indexes: List<Index<Cell>>,
  pub readonly whole: ProofOnly<Rows<Cell>> = proof_only(SpecMap()),
}
  claim @indexes.size == @rules.size and every at, index in @indexes {
    index.rule == @rules[at] and index.rule.fits(@width) and index.describes(@whole)
  }

  claim is_key_list(@rules, @key_columns, @width)
  claim every id: RowId {
    if @whole.get(id) is some(row) {
      row.size == @width and @rows.key_of(id) == project(row, @key_columns)
    } else {
      @rows.key_of(id) is none
    }
  }

// Nothing gives these columns a value.
pub data Gaps { columns: List<Size> }

// The ways that some cells can fail to describe a change to a fact.
pub type NotAChange = not_determined(Size) | unknown_fact

pub fn Store.new(width: Size, rules: [Dependency]) -> Store<Cell> {
  proved require every rule in rules { rule.fits(width) }
  claim result.width == width and result.rules == rules and result.whole.is_empty()
  claim is_minimal_key(rules, result.key_columns, width)

  Store {
    width,
    rules,
    key_columns: minimal_key(rules, width),
    rows: RowKeys.new(),
    indexes: rules.map(rule => Index<Cell> { rule }),
  }
}

pub fn Store.size(self) -> Size { @rows.ids.size }

pub fn Store.has(self, id: RowId) -> Bool {
  claim result == @whole.has(id)

  @rows.key_of(id) is not none
}

pub fn Store.ids(self) -> List<RowId> {
  claim result.size == @size() and result.all_distinct(id => id)
  claim every id: RowId { result.has(id) == @whole.has(id) }

  @rows.ids.keys()
}

pub fn Store.get(self, id: RowId) -> List<Cell>? {
  claim result == @whole.get(id)

  key = try @rows.key_of(id)
  var partial = List<Cell?>.filled(@width, none)
  for at, column in @key_columns {
    invariant matches(@whole[id], partial) and is_known(partial, @key_columns[..at])

    partial[column] = some(key[at])
  }

  prove admit(@indexes, @whole, @whole[id])
  filled = fill(@indexes, partial, @whole) catch _ { panic("a stored row contradicts no fact") }
  spec known = filled.map(cell => cell is not none)
  prove covers(known, @key_columns) and is_closed(@rules, known)

  // So the panic below can't happen.
  prove every cell in filled { cell is not none }
  without_gaps(filled) catch _ { panic("the facts settle each stored row") }
}

// Returns the rows that have all of these cells.
pub fn Store.find(self, wanted: [Cell?]) -> List<RowId> {
  require wanted.size == @width
  claim result.all_distinct(id => id)
  claim every id: RowId {
    result.has(id) == (@whole.get(id) is some(row) and matches(row, wanted))
  }

  @candidates(wanted).filter(id => @get(id) is some(row) and has_cells(row, wanted))
}

// Returns as few rows as the indexes allow, among which are all that have these cells.
fn Store.candidates(self, wanted: [Cell?]) -> List<RowId> {
  proved require wanted.size == @width
  claim result.all_distinct(id => id)
  claim every id, row in @whole {
    if matches(row, wanted) { result.has(id) }
  }

  // A key leads to one row, and no index that applies would lead to fewer.
  claim if is_known(wanted, @key_columns) {
    result.size <= 1
  } else {
    every index in @indexes {
      if known_cells_at(wanted, index.rule.determining) is some(determining) {
        result.size <= (index.facts.get(determining)?.rows.size else 0)
      }
    }
  }

  if known_cells_at(wanted, @key_columns) is some(key) {
    return if @rows.id_of(key) is some(id) { [id] } else { [] }
  }

  var fewest: read Set<RowId> = @rows.ids
  for at, index in @indexes {
    invariant every id, row in @whole {
      if matches(row, wanted) { fewest.has(id) }
    }

    invariant every earlier in @indexes[..at] {
      if known_cells_at(wanted, earlier.rule.determining) is some(determining) {
        fewest.size <= (earlier.facts.get(determining)?.rows.size else 0)
      }
    }

    determining = known_cells_at(wanted, index.rule.determining) else continue
    fact = index.facts.get(determining) else return []
    if fact.rows.size < fewest.size { fewest = fact.rows }
  }

  fewest.keys()
}

fn has_cells<Cell: Key>(row: [Cell], wanted: [Cell?]) -> Bool {
  claim if row.size == wanted.size { result == matches(row, wanted) }

  for column, cell in wanted {
    if cell is some(known) and row[column] != known { return false }
  }

  true
}

pub fn Store.complete(self, take partial: List<Cell?>) -> List<Cell?> fails Clash {
  require partial.size == @width

  // A fact is known while a row supports it.
  claim if succeeds { is_completion(old partial, result, @rules, @whole) }

  // Only the rows that are there now can fill a gap or rule out a cell.
  claim every row: List<Cell> {
    if matches(row, old partial) and @allows(row) { succeeds and matches(row, result) }
  }

  claim if fails Clash(clash) { clash.is_fair(@rules, @whole, old partial) }

  fill(@indexes, partial, @whole)
}

pub fn Store.insert(edit self, take partial: List<Cell?>) -> RowId fails Clash | Gaps {
  require partial.size == @width
  claim if fails { identical(self, old self) }
  claim if fails Clash(clash) { clash.is_fair(old @rules, old @whole, old partial) }
  claim if fails Gaps(gaps) {
    any filled: List<Cell?> {
      is_completion(old partial, filled, old @rules, old @whole) and gaps.are_those_of(filled)
    }
  }

  // A row that keeps the rules is never said to break one, and is never filled in wrongly.
  claim every row: List<Cell> {
    if matches(row, old partial) and (old self).allows(row) {
      fails Gaps(_) or (succeeds and @whole.get(result) == row)
    }
  }

  claim if succeeds {
    @whole.get(result) is some(row) and matches(row, old partial)
  }

  claim if succeeds {
    every id: RowId {
      @whole.get(id) == (old @whole).get(id) or (id == result and not (old @whole).has(id))
    }
  }

  claim if succeeds and (old @whole).has(result) { identical(self, old self) }
  claim if succeeds and not (old @whole).has(result) {
    (old self).last_number() < result.number == @last_number()
  }

  row = without_gaps(fill(@indexes, partial, @whole))

  // The row contradicts no fact, so a row that has the same key has the same cells throughout.
  key = cells_at(row, @key_columns)
  if @rows.id_of(key) is some(id) {
    proof key_settles_row(row, @whole[id], @rules, @key_columns)
    return id
  }

  id = @rows.add(key)
  for edit index in @indexes { index.attach(id, row, @whole) }
  @whole = proof_only(@whole.with_entry(id, row))
  id
}

// Returns the cells that the row had, or none if there's no such row.
pub fn Store.remove(edit self, id: RowId) -> List<Cell>? {
  claim result == (old @whole).get(id) and not @whole.has(id)
  claim every other: RowId { other == id or @whole.get(other) == (old @whole).get(other) }
  claim @last_number() == (old self).last_number()

  row = try @get(id)
  for edit index in @indexes { index.detach(id, row, @whole) }
  @rows.remove(id)
  @whole = proof_only(@whole.without(id))
  row
}

// Adds a row under an id that was given out before, and that no row has now.
pub fn Store.put_back(edit self, id: RowId, row: List<Cell>) fails Clash | Duplicate {
  proved require row.size == @width, not @whole.has(id), id.number <= @last_number()
  claim if fails { identical(self, old self) } else { @whole.get(id) == row }
  claim every other: RowId { other == id or @whole.get(other) == (old @whole).get(other) }
  claim @last_number() == (old self).last_number()

  // A row is only refused for a reason that's true.
  claim if fails Clash(clash) { clash.rules_out(old @rules, old @whole, row) }
  claim if fails Duplicate(e) {
    any twin, other in old @whole { other == row and e == Duplicate.between(id, twin) }
  }

  // There's no gap to fill, but the facts may have changed since the row was here.
  _ = fill(@indexes, row.map(cell => some(cell)), @whole)
  key = cells_at(row, @key_columns)
  if @rows.id_of(key) is some(twin) {
    proof key_settles_row(row, @whole[twin], @rules, @key_columns)
    fail Duplicate.between(id, twin)
  }

  @rows.put_back(id, key)
  for edit index in @indexes { index.attach(id, row, @whole) }
  @whole = proof_only(@whole.with_entry(id, row))
}

// Puts the cells of `new` in each row that has those of `wanted`, and returns how many rows that
// is.
pub fn Store.change(edit self, wanted: [Cell?], new: [Cell?]) -> Size fails Clash | NotAChange {
  require wanted.size == @width, new.size == @width
  proved require are_apart(wanted, new)
  claim if fails { identical(self, old self) } else { is_changed(old @whole, @whole, wanted, new) }
  claim if succeeds { result > 0 and is_match_count(result, old @whole, wanted) }
  claim if succeeds { (old self).is_a_change(wanted, new) }
  claim @last_number() == (old self).last_number()

  // A change is only refused for a reason that's true.
  claim if fails Clash(clash) { clash.objects(old @rules, old @whole, wanted, new) }
  claim if fails NotAChange(reason) { (old self).is_true(reason, wanted, new) }

  // A fact that's stored in one place is changed there, without a visit to its rows.
  claim if any rule in 0..old @rules.size { (old self).is_sole_fact(rule, wanted, new) } {
    Store.change_rows never called
  }

  @check_determined(wanted, new)
  (rule, determining) = @sole_fact(wanted, new) else return @change_rows(wanted, new)
  changed: ProofOnly<Rows<Cell>> = proof_only(with_change(@whole, wanted, new))
  prove every at, index in @indexes { at == rule or index.describes(changed) } by {
    if at != rule { unaffected_index_holds(index, @whole, changed, wanted, new) }
  }

  prove if @indexes[rule].facts.get(determining) is some(fact) {
    are_matches(fact.rows.keys(), @whole, wanted)
  }

  count =
    @indexes[rule].rewrite(determining, new, @whole, changed) else fail NotAChange.unknown_fact
  @whole = changed
  count
}

// If a change is to just one fact, and its columns are stored nowhere else, no row has to be
// visited and none can object. Returns that fact's rule and its determining cells.
fn Store.sole_fact(self, wanted: [Cell?], new: [Cell?]) -> (Size, List<Cell>)? {
  proved require wanted.size == @width, new.size == @width
  claim (result is not none) == any rule in 0..@rules.size { @is_sole_fact(rule, wanted, new) }
  claim if result is some((rule, determining)) {
    @is_sole_fact(rule, wanted, new)
      and is_projection(determining, wanted, @rules[rule].determining)
  }

  if has_any(new, @key_columns) { return none }
  rule = try @sole_rule(new)

  // Any other wanted cell might pick only some of the fact's rows.
  columns = @indexes[rule].rule.determining
  for column, cell in wanted {
    if cell is not none and not columns.has(column) { return none }
  }

  (rule, try known_cells_at(wanted, columns))
}

// Returns the position of the rule that uses a column of `new`, if there's just one.
fn Store.sole_rule(self, new: [Cell?]) -> Size? {
  proved require new.size == @width
  claim if result is some(rule) {
    @is_sole_rule(rule, new)
  } else {
    every rule in 0..@rules.size { not @is_sole_rule(rule, new) }
  }

  // If a closure calls `affects`, an importer's proof can fail (slow/changing_cells.sh).
  var found: Size? = none
  for at, index in @indexes {
    invariant if found is some(rule) { rule < at }
    invariant every done in 0..at { (found == done) != spares(new, @rules[done]) }

    if not affects(new, index.rule) { continue }
    if found is not none { return none }
    found = at
  }

  found
}

fn Store.change_rows(edit self, wanted: [Cell?], new: [Cell?]) -> Size fails Clash | NotAChange {
  proved require wanted.size == @width, is_one_fact(@whole, wanted, new), are_apart(wanted, new)
  claim if fails { identical(self, old self) } else { is_changed(old @whole, @whole, wanted, new) }
  claim if succeeds { result > 0 and is_match_count(result, old @whole, wanted) }
  claim if fails Clash(clash) { clash.objects(old @rules, old @whole, wanted, new) }
  claim if fails NotAChange(reason) { (old self).is_true(reason, wanted, new) }
  claim @last_number() == (old self).last_number()

  ids = @find(wanted)
  if ids.is_empty() { fail NotAChange.unknown_fact }
  changed: ProofOnly<Rows<Cell>> = proof_only(with_change(@whole, wanted, new))
  prove every rule in @rules {
    keep_together(ids, @whole, rule) and keep_together(ids, changed, rule)
  } by {
    changed_rows_keep_together(ids, @whole, changed, wanted, new, rule)
  }

  moves = @plan(ids, new, changed)

  // These rows all had the same cells in the changed columns, since `wanted` determines those. So
  // they can't come to contradict or equal each other, and only the other rows can object.
  for rule, index in @indexes {
    // The rules that raised no objection hold after the change.
    invariant every at in 0..rule { obey(changed, @rules[at]) }

    if moves[rule] is some(move) and move.objection(index, @whole) is some((row, column)) {
      fail Clash { rule, row, column }
    }

    proof described_rows_obey(index, @whole)
    proof change_keeps_rule(@whole, changed, wanted, new, index.rule)
  }

  prove are_free(@rows, changed, @key_columns) by {
    rows_have_own_keys(self)
    changed_keys_are_free(@whole, changed, wanted, new, @rules, @key_columns)
  }

  prove every at, index in @indexes { moves[at] is not none or index.describes(changed) } by {
    if moves[at] is none { unaffected_index_holds(index, @whole, changed, wanted, new) }
  }

  apply_moves(moves, edit @indexes, @whole, changed)
  if has_any(new, @key_columns) {
    replace_keys(edit @rows, ids, new, @key_columns, @whole, changed)
  }

  @whole = changed
  ids.size
}

// Works out what it would do to each index to put the cells of `new` in these rows. It reads them
// one at a time, since whole rows repeat the facts that they share.
fn Store.plan(
  self,
  ids: [RowId],
  new: [Cell?],
  changed: ProofOnly<Rows<Cell>>,
) -> List<Move<Cell>?> {
  proved require new.size == @width, ids.all_distinct(id => id)
  proved require are_overwritten(ids, @whole, changed, new)
  proved require every rule in @rules {
    keep_together(ids, @whole, rule) and keep_together(ids, changed, rule)
  }

  claim result.size == @rules.size
    and every at, rule in @rules { is_planned(result[at], rule, ids, new, @whole, changed) }

  var moves = empty_moves<Cell>(@rules, new.map(cell => cell is not none))
  for done, id in ids {
    invariant moves.size == @rules.size and every at, rule in @rules {
      is_planned(moves[at], rule, ids[..done], new, @whole, changed)
    }

    row = @get(id) else panic("a row that was found is there")
    after = overwritten(row, new)
    prove changed.get(id) == after and not ids[..done].has(id)
    for next, edit planned in moves {
      invariant moves.size == @rules.size and every at, rule in @rules {
        if at < next {
          is_planned(moves[at], rule, ids[..done + 1], new, @whole, changed)
        } else {
          is_planned(moves[at], rule, ids[..done], new, @whole, changed)
        }
      }

      if edit planned is some(move) { move.add(id, row, after) }
    }
  }

  moves
}

// Puts the cells of `new` in the keys of these rows.
fn replace_keys<Cell: Key + Copy + Owned>(
  edit keys: RowKeys<Cell>,
  ids: [RowId],
  new: [Cell?],
  columns: [Size],
  rows: ProofOnly<Rows<Cell>>,
  changed: ProofOnly<Rows<Cell>>,
) {
  proved require ids.all_distinct(id => id), are_overwritten(ids, rows, changed, new)
  proved require are_within(columns, new.size), are_free(keys, changed, columns)
  proved require every id in ids { keys.key_of(id) == project(rows[id], columns) }
  claim keys.last_number == (old keys).last_number
  claim every id: RowId {
    if ids.has(id) {
      keys.key_of(id) == project(changed[id], columns)
    } else {
      keys.key_of(id) == (old keys).key_of(id)
    }
  }

  for done, id in ids {
    invariant every other: RowId {
      if ids[..done].has(other) {
        keys.key_of(other) == project(changed[other], columns)
      } else {
        keys.key_of(other) == (old keys).key_of(other)
      }
    }

    key = keys.key_of(id) else panic("a row that was found is there")
    new_key = List.filled_by(columns.size, at => new[columns[at]] else key[at])
    prove new_key == project(changed[id], columns)
    keys.replace_key(id, new_key)
  }
}

fn Store.check_determined(self, wanted: [Cell?], new: [Cell?]) fails NotAChange {
  proved require wanted.size == @width, are_apart(wanted, new)
  claim if fails NotAChange(reason) { @is_true(reason, wanted, new) }
  claim if succeeds {
    is_one_fact(@whole, wanted, new) and @is_a_change(wanted, new)
  }

  given = wanted.map(cell => cell is not none)
  determined = closure(@rules, given)
  for column, cell in new {
    if cell is not none and not determined[column] { fail :not_determined(column) }
  }

  prove every _, a in @whole {
    every _, b in @whole {
      if matches(a, wanted) and matches(b, wanted) {
        includes(agreement(a, b, @rules), given) and includes(agreement(a, b, @rules), determined)
      }
    }
  }
}

fn has_any<Cell>(partial: [Cell?], columns: [Size]) -> Bool {
  proved require are_within(columns, partial.size)
  claim never panics

  columns.any(column => partial[column] is not none)
}

fn affects<Cell>(new: [Cell?], rule: Dependency) -> Bool {
  proved require rule.fits(new.size)
  claim result != spares(new, rule)

  has_any(new, rule.determining) or has_any(new, rule.determined)
}

fn overwritten<Cell: Key + Copy + Owned>(row: [Cell], new: [Cell?]) -> List<Cell> {
  require row.size == new.size
  claim is_overwritten(row, result, new)

  List.filled_by(row.size, column => new[column] else row[column])
}

fn without_gaps<Cell: Key + Owned>(take partial: List<Cell?>) -> List<Cell> fails Gaps {
  claim fails == (old partial).any(cell => cell is none)
  claim if succeeds { matches(result, old partial) }
  claim if fails Gaps(found) { found.are_those_of(old partial) }

  var row = List<Cell>(), gaps = List<Size>()
  row.reserve(partial.size)
  for column, cell in take partial {
    if take cell is some(known) { row.push(known) } else { gaps.push(column) }
  }

  if not gaps.is_empty() { fail Gaps { columns: gaps } }
  row
}

// Rows that agree on a rule's determining columns agree on its determined ones.
pub proof fn rows_keep_every_rule<Cell: Key + Copy + Owned>(
  store: Store<Cell>,
  a: RowId,
  b: RowId,
) {
  claim if store.get(a) is some(first) and store.get(b) is some(second) {
    every rule in store.rules { keep_rule(first, second, rule) }
  }
}

pub proof fn no_row_is_there_twice<Cell: Key + Copy + Owned>(
  store: Store<Cell>,
  a: RowId,
  b: RowId,
) {
  claim if store.whole.get(a) is some(row) and store.whole.get(b) == row { a == b }

  rows_have_own_keys(store)
}

proof fn rows_have_own_keys<Cell: Key + Copy + Owned>(store: Store<Cell>) {
  claim have_own_keys(store.whole, store.key_columns)

  prove every id, row in store.whole { store.rows.id_of(project(row, store.key_columns)) == id }
}

// Whether no other row has the key that one of these rows is to get, or is to get it too.
spec fn are_free<Cell: Key + Copy + Owned>(
  keys: RowKeys<Cell>,
  rows: Rows<Cell>,
  columns: [Size],
) -> Bool {
  opaque

  every id, row in rows {
    are_within(columns, row.size) and every other: RowId {
      other == id
        or (keys.key_of(other) != project(row, columns)
          and not (rows.get(other) is some(rival) and agree(row, rival, columns)))
    }
  }
}

// Whether this moves just these rows under a rule, or else `new` has none of the rule's columns.
spec fn is_planned<Cell: Key + Copy + Owned>(
  planned: Move<Cell>?,
  rule: Dependency,
  ids: [RowId],
  new: [Cell?],
  rows: Rows<Cell>,
  changed: Rows<Cell>,
) -> Bool {
  if planned is some(move) {
    move.rule == rule and move.has_just(ids, rows, changed)
  } else {
    leaves_alone(new, rule.determining) and leaves_alone(new, rule.determined)
  }
}

pub spec fn Gaps.are_those_of<Cell>(self, partial: [Cell?]) -> Bool {
  not @columns.is_empty() and every column: Size {
    @columns.has(column) == (column < partial.size and partial[column] is none)
  }
}

// The number in the newest id that has been given out.
pub spec fn Store.last_number(self) -> Int {
  claim every id, _ in @whole { id.number <= result }

  @rows.last_number
}

// Whether a row could be added without breaking a rule.
pub spec fn Store.allows(self, row: [Cell]) -> Bool {
  every rule in @rules { admits(rule, @whole, row) }
}

// Whether `wanted` has just this rule's determining columns, and neither the key nor any other rule
// uses a column of `new`.
pub spec fn Store.is_sole_fact(self, at: Int, wanted: [Cell?], new: [Cell?]) -> Bool {
  @is_sole_rule(at, new)
    and (every column, cell in wanted { (cell is not none) == @rules[at].determining.has(column) })
    and leaves_alone(new, @key_columns)
}

// Whether this rule uses a column of `new`, and no other does.
spec fn Store.is_sole_rule(self, at: Int, new: [Cell?]) -> Bool {
  0 <= at < @rules.size and every other, rule in @rules { (other != at) == spares(new, rule) }
}

spec fn spares<Cell>(new: [Cell?], rule: Dependency) -> Bool {
  leaves_alone(new, rule.determining) and leaves_alone(new, rule.determined)
}

// Whether the columns that `wanted` has determine this one.
pub spec fn Store.settles(self, wanted: [Cell?], column: Int) -> Bool {
  determines(@rules, wanted.map(cell => cell is not none), column)
}

pub spec fn Store.is_a_change(self, wanted: [Cell?], new: [Cell?]) -> Bool {
  are_apart(wanted, new) and every column, cell in new { cell is none or @settles(wanted, column) }
}

pub spec fn Store.is_true(self, reason: NotAChange, wanted: [Cell?], new: [Cell?]) -> Bool {
  match reason {
    :not_determined(column) => new.get(column) is some(some(_)) and not @settles(wanted, column)
    :unknown_fact => every _, row in @whole { not matches(row, wanted) }
  }
}
