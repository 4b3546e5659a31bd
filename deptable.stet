// A collection of rows that enforces rules such as "one postal code, one town".

pub module

import ./conflicts { RawConflict, cover_refuses_no_more }
import ./edits/revise/request { Revision, filled_blank_has_support, keeping_all_overwrites }
import ./row_cells { Gaps, known_columns }
import ./row_keys { out_of_ids }
import ./row_terms { admits, agreement, are_matches, cell_has_support, is_completion, matches }
import ./rules/cover {
  cover_allows_the_same, cover_completes_the_same, indexes_each_once, is_cover, is_same_set,
  minimal_cover, origin, repeats_nothing, rules_imply_cover,
}
import ./rules/dependencies
import ./rules/schema { Schema, are_named, given_cell, is_given, is_given_twice }
import ./store { NotAChange, Store, no_row_is_there_twice, rows_keep_every_rule }

part laws, table_terms

pub type Rule = schema.Rule
pub type RowId = row_keys.RowId
pub type Duplicate = row_keys.Duplicate
pub type UnknownColumn = schema.UnknownColumn
pub type RepeatedColumn = schema.RepeatedColumn

// The cells that were offered agree with `row` on the determining columns of `rule`, but not on
// `column`, which is one that it determines.
pub data Conflict { rule: Rule, row: RowId, column: Text }

pub Conflict is Shown {
  fn text(self) -> Text {
    "the rule {@rule} is broken, since {@row} has another {@column}"
  }
}

// These columns were left out or blanked, and what the table knows doesn't imply them.
pub data Incomplete { columns: List<Text> }

pub Incomplete is Shown {
  fn text(self) -> Text { "nothing is known for {@columns.join(", ")}" }
}

// The rules don't say that the cells which pick the rows determine this column.
pub data NotDetermined { column: Text }

pub NotDetermined is Shown {
  fn text(self) -> Text { "the given columns don't determine {@column}" }
}

// No row has the cells that were to pick the rows for an edit.
pub data UnknownFact {}

pub UnknownFact is Shown {
  fn text(self) -> Text { "no row has the given cells" }
}

// The table has no row with this id.
pub data UnknownRow { row: RowId }

pub UnknownRow is Shown {
  fn text(self) -> Text { "the table has no {@row}" }
}

// No row has been removed, or the latest removal has already been undone.
pub data NothingRemoved {}

pub NothingRemoved is Shown {
  fn text(self) -> Text { "there's no removal to undo" }
}

// A row as it was when it was removed. It has every cell, since its facts may change or be
// forgotten.
type Removal<Cell: Key + Copy + Owned> { id: RowId, row: List<Cell> }

pub type Table<Cell: Key + Copy + Owned> {
  schema: Schema,
  store: Store<Cell>,
  last_removal: Removal<Cell>? = none,  // It's none again once it's been undone.
}
  claim @store.width == @schema.columns.size
  claim is_cover(@store.rules, @schema.dependencies, @store.width)
  claim if @last_removal is some(removal) {
    removal.row.size == @store.width
      and removal.id.number <= @store.last_number()
      and not @store.whole.has(removal.id)
  }

  // No other call uses up the undo, or alters what it puts back.
  claim every pub method except [remove, undo_remove] {
    identical(@last_removal, old @last_removal)
  }

// Returns an empty table. Its columns and rules never change.
pub fn Table.new(columns: [Text], take rules: List<Rule>) -> Table<Cell>
    fails RepeatedColumn | UnknownColumn {
  claim never panics
  claim terminates
  claim if succeeds {
    result.columns() == columns and result.rules() == rules and result.store.whole.is_empty()
  }

  claim if succeeds { result.removed_id() is none }
  claim if fails RepeatedColumn(e) { columns.count_of(e.column) > 1 }
  claim if fails UnknownColumn(e) {
    not columns.has(e.column) and any rule in rules { rule.mentions(e.column) }
  }

  // Every rule is indexed, and no fact is stored twice.
  claim if succeeds {
    indexes_each_once(result.store.rules, result.schema.dependencies)
      and repeats_nothing(result.store.rules, result.store.width)
  }

  declared = Schema(columns, rules)
  width = declared.columns.size
  Table { store: Store.new(width, minimal_cover(declared.dependencies, width)), schema: declared }
}

pub fn Table.columns(self) -> List<Text> { @schema.columns.keys() }

pub fn Table.rules(self) -> [Rule] { @schema.rules }

// Says whether the rules guarantee that no two rows agree on all of these columns. The rows that
// the table happens to have make no difference.
pub fn Table.identifies(self, columns: [Text]) -> Bool fails UnknownColumn {
  claim never panics
  claim terminates
  claim fails == columns.any(column => not @schema.columns.has(column))
  claim if fails UnknownColumn(e) { columns.has(e.column) and not @schema.columns.has(e.column) }
  claim if succeeds {
    result == dependencies.is_superkey(@schema.dependencies, @schema.mark(columns))
  }

  dependencies.determines_all(@schema.dependencies, @schema.mark(columns))
}

// Returns the number of rows.
pub fn Table.size(self) -> Size {
  claim never panics
  claim terminates
  claim result == @ids().size

  @store.size()
}

// Returns every row's id, oldest first.
pub fn Table.ids(self) -> List<RowId> {
  claim never panics
  claim terminates
  claim every id: RowId { result.has(id) == @has_row(id) }
  claim result.is_sorted() and result.all_distinct(id => id)

  @store.ids().sorted()
}

// Returns a copy of a row's cells, in the order of the columns.
pub fn Table.get(self, id: RowId) -> Map<Text, Cell>? {
  claim never panics
  claim terminates
  claim (result is not none) == @has_row(id)
  claim if result is some(row) {
    row.keys() == @columns() and every column: Text { row.get(column) == @cell(id, column) }
  }

  var named = Map<Text, Cell>()
  for column, cell in take try @store.get(id) {
    invariant named.keys() == @columns()[..column]
    invariant every name, known in named { @cell(id, name) == some(known) }

    named.put(@schema.name_of(column), cell)
  }

  named
}

// Returns the rows that have all of these cells, oldest first. If the cells include the determining
// columns of a rule, it only looks at the rows of that fact.
pub fn Table.find(self, cells: [(Text, Cell)]) -> List<RowId> fails RepeatedColumn | UnknownColumn {
  claim never panics
  claim terminates
  claim succeeds == @accepts(cells)
  claim if succeeds {
    result.is_sorted()
      and result.all_distinct(id => id)
      and every id: RowId { result.has(id) == @row_has(id, cells) }
  }

  claim if fails RepeatedColumn(e) { is_given_twice(cells, e.column) }
  claim if fails UnknownColumn(e) { @is_undeclared(cells, e.column) }

  wanted = @schema.arrange(cells)
  proof names_match_positions(self, cells)
  @store.find(wanted).sorted()
}

// Returns these cells along with all that they imply, in the order of the columns. A column that
// they don't settle is left out.
pub fn Table.complete(self, cells: [(Text, Cell)]) -> Map<Text, Cell>
    fails Conflict | RepeatedColumn | UnknownColumn {
  claim never panics
  claim terminates
  claim if succeeds {
    @completes_to(cells, @columns().map(column => result.get(column)))
      and every column, _ in result { @schema.columns.has(column) }
  }

  claim every row: List<Cell> {
    if @could_become(cells, row) {
      succeeds and matches(row, @columns().map(column => result.get(column)))
    }
  }

  claim if fails Conflict(conflict) { @is_contradicted(cells, conflict) }
  claim if fails RepeatedColumn(e) { is_given_twice(cells, e.column) }
  claim if fails UnknownColumn(e) { @is_undeclared(cells, e.column) }

  partial = @schema.arrange(cells)
  proof store_follows_rules(self, cells)
  filled = @store.complete(partial) catch raw { fail @conflict(raw) }
  @schema.named(filled)
}

// Adds a row, and returns its id. Cells that the table can work out may be left out. If the table
// already has the same row, this adds nothing, and returns that row's id.
pub fn Table.insert(edit self, cells: [(Text, Cell)]) -> RowId
    fails Conflict | Incomplete | RepeatedColumn | UnknownColumn {
  claim never panics except [out_of_ids]
  claim terminates
  claim if fails { identical(self, old self) }
  claim if succeeds {
    @accepts(cells) and @row_has(result, cells) and @is_same_except(old self, result)
  }

  claim if succeeds and (old self).has_row(result) { identical(self, old self) }

  // A new row's id comes after that of every row that the table has ever had.
  claim @remembers_ids(old self)
  claim if succeeds and not (old self).has_row(result) {
    every id: RowId {
      if (old self).has_used(id) { id < result }
    }
  }

  // A row that keeps the rules is never said to break one, and is never filled in wrongly.
  claim every row: List<Cell> {
    if (old self).could_become(cells, row) {
      fails Incomplete(_) or (succeeds and @store.whole.get(result) == row)
    }
  }

  claim if fails Conflict(conflict) { (old self).is_contradicted(cells, conflict) }
  claim if fails Incomplete(e) { (old self).leaves_open(cells, e.columns) }
  claim if fails RepeatedColumn(e) { is_given_twice(cells, e.column) }
  claim if fails UnknownColumn(e) { @is_undeclared(cells, e.column) }

  partial = @schema.arrange(cells)
  proof store_follows_rules(self, cells)
  id = @store.insert(partial) catch e {
    match e {
      RawConflict(raw) => fail @conflict(raw)
      Gaps(gaps) => fail @incomplete(gaps)
    }
  }

  proof names_match_positions(self, cells)
  id
}

// Removes a row, and forgets each fact that no other row supports. Returns false if the table
// doesn't have the row.
pub fn Table.remove(edit self, id: RowId) -> ignorable Bool {
  claim never panics
  claim terminates
  claim result == (old self).has_row(id)
  claim not @has_row(id) and @is_same_except(old self, id) and @remembers_ids(old self)
  claim if result {
    @removed_id() == id
      and every column: Text { @removed_cell(column) == (old self).cell(id, column) }
  } else {
    identical(self, old self)
  }

  row = @store.remove(id) else return false
  @last_removal = Removal { id, row }
  true
}

// Puts back the row that was removed most recently, with the id and the cells that it had, and
// returns that id. It's refused if later edits have left a row that this one contradicts or equals,
// and can then be tried again.
pub fn Table.undo_remove(edit self) -> ignorable RowId fails Conflict | Duplicate | NothingRemoved {
  claim never panics
  claim terminates
  claim if fails { identical(self, old self) }
  claim if succeeds {
    (old self).removed_id() == result
      and @has_row(result)
      and every column: Text { @cell(result, column) == (old self).removed_cell(column) }
  }

  claim if succeeds {
    not (old self).has_row(result) and @is_same_except(old self, result) and @removed_id() is none
  }

  claim every id: RowId { @has_used(id) == (old self).has_used(id) }

  // It's only refused for a reason that's true.
  claim (fails NothingRemoved(_)) == ((old self).removed_id() is none)
  claim if fails Conflict(conflict) { (old self).contradicts_removed(conflict) }
  claim if fails Duplicate(pair) { (old self).duplicates_removed(pair) }

  removal = @last_removal else fail NothingRemoved {}
  id = removal.id
  @store.put_back(id, removal.row) catch RawConflict(raw) { fail @conflict(raw) }
  @last_removal = none
  id
}

// Changes a fact: each row that has the `given` cells gets the `new` ones, and keeps its id and its
// other cells. Returns how many rows that is. The given columns have to determine the new ones,
// directly or through other columns.
pub fn Table.change(edit self, given: [(Text, Cell)], new: [(Text, Cell)]) -> ignorable Size
    fails Conflict | NotDetermined | UnknownFact | RepeatedColumn | UnknownColumn {
  claim never panics
  claim terminates
  claim if fails { identical(self, old self) }
  claim if succeeds {
    @is_changed_from(old self, given, new) and @remembers_ids(old self)
  }

  claim if succeeds { result > 0 and (old self).is_row_count(result, given) }
  claim if succeeds {
    @accepts(given)
      and @accepts(new)
      and every pair in new { not is_given(given, pair.0) and @determines(given, pair.0) }
  }

  // A change is only refused for a reason that's true.
  claim if fails Conflict(conflict) { (old self).contradicts_change(given, new, conflict) }
  claim if fails NotDetermined(e) { is_given(new, e.column) and not @determines(given, e.column) }
  claim if fails UnknownFact(_) {
    every id: RowId { not @row_has(id, given) }
  }

  claim if fails RepeatedColumn(e) {
    is_given_twice(given, e.column)
      or is_given_twice(new, e.column)
      or (is_given(given, e.column) and is_given(new, e.column))
  }

  claim if fails UnknownColumn(e) {
    @is_undeclared(given, e.column) or @is_undeclared(new, e.column)
  }

  wanted = @schema.arrange(given)
  replacements = @schema.arrange(new, earlier: wanted)
  proof names_match_positions(self, given)
  proof rules_imply_cover(@store.rules, @schema.dependencies, @store.width)
  @store.change(wanted, replacements) catch e {
    match e {
      RawConflict(raw) => fail @conflict(raw)
      NotAChange(:not_determined(column)) => fail NotDetermined { column: @schema.name_of(column) }
      NotAChange(:unknown_fact) => fail UnknownFact {}
    }
  }
}

// Mends cells: each row that has the `given` cells gets the `new` ones, and keeps its id and its
// other cells. Returns how many rows that is. Any column may be new, even a given one.
pub fn Table.correct(edit self, given: [(Text, Cell)], new: [(Text, Cell)]) -> ignorable Size
    fails Conflict | Duplicate | UnknownFact | RepeatedColumn | UnknownColumn {
  claim never panics
  claim terminates
  claim if fails { identical(self, old self) } else { @remembers_ids(old self) }
  claim if succeeds { @is_changed_from(old self, given, new) }
  claim if succeeds {
    @accepts(given) and @accepts(new) and result > 0 and (old self).is_row_count(result, given)
  }

  // It's only refused for a reason that's true.
  claim if fails Conflict(e) {
    any revision: Revision<Cell> {
      (old self).is_correction(revision, given, new) and (old self).refutes(revision, e)
    }
  }

  claim if fails Duplicate(e) {
    any revision: Revision<Cell> {
      (old self).is_correction(revision, given, new) and (old self).merges(revision, e)
    }
  }

  claim if fails UnknownFact(_) {
    @accepts(given) and @accepts(new) and every id: RowId { not @row_has(id, given) }
  }

  claim if fails RepeatedColumn(e) {
    is_given_twice(given, e.column) or is_given_twice(new, e.column)
  }

  claim if fails UnknownColumn(e) {
    @is_undeclared(given, e.column) or @is_undeclared(new, e.column)
  }

  wanted = @schema.arrange(given)
  replacements = @schema.arrange(new)
  revision = Revision {
    rules: @schema.dependencies,
    picked: @pick(wanted),
    new: replacements,
    kept: List.filled(wanted.size, true),
  }

  proof names_match_positions(self, given)
  prove @is_correction(revision, given, new)
  proof keeping_all_overwrites(revision, @store.whole)
  @revise(revision) catch Incomplete(_) { panic("a correction blanks no cell") }
  revision.picked.size
}

// Does what `correct` does, but the cells that depend on a changed one follow it. They're blanked,
// unless they're given or new, and filled in from the facts that the table knew before the call.
// That leaves out a fact that only these rows support, if it implies a cell that differs from a new
// one.
pub fn Table.reassign(edit self, given: [(Text, Cell)], new: [(Text, Cell)]) -> ignorable Size
    fails Conflict | Incomplete | Duplicate | UnknownFact | RepeatedColumn | UnknownColumn {
  claim never panics
  claim terminates
  claim if fails { identical(self, old self) } else { @remembers_ids(old self) }
  claim if succeeds {
    any revision: Revision<Cell> {
      (old self).is_reassignment(revision, given, new) and @is_revised_from(old self, revision)
    }
  }

  claim if succeeds {
    @accepts(given) and @accepts(new) and result > 0 and (old self).is_row_count(result, given)
  }

  // It's only refused for a reason that's true.
  claim if fails Conflict(e) {
    any revision: Revision<Cell> {
      (old self).is_reassignment(revision, given, new) and (old self).refutes(revision, e)
    }
  }

  claim if fails Incomplete(e) {
    any revision: Revision<Cell> {
      (old self).is_reassignment(revision, given, new)
        and (old self).leaves_blank(revision, e.columns)
    }
  }

  claim if fails Duplicate(e) {
    any revision: Revision<Cell> {
      (old self).is_reassignment(revision, given, new) and (old self).merges(revision, e)
    }
  }

  claim if fails UnknownFact(_) {
    @accepts(given) and @accepts(new) and every id: RowId { not @row_has(id, given) }
  }

  claim if fails RepeatedColumn(e) {
    is_given_twice(given, e.column) or is_given_twice(new, e.column)
  }

  claim if fails UnknownColumn(e) {
    @is_undeclared(given, e.column) or @is_undeclared(new, e.column)
  }

  wanted = @schema.arrange(given)
  replacements = @schema.arrange(new)
  kept = in_either(wanted, replacements)
  revision = Revision {
    rules: @schema.dependencies,
    picked: @pick(wanted),
    new: replacements,
    kept,
  }

  proof names_match_positions(self, given)
  prove @is_reassignment(revision, given, new)
  @revise(revision)
  revision.picked.size
}

// Reassigns just this row, with no given columns.
pub fn Table.reassign_row(edit self, id: RowId, new: [(Text, Cell)])
    fails Conflict | Incomplete | Duplicate | UnknownRow | RepeatedColumn | UnknownColumn {
  claim never panics
  claim terminates
  claim if fails { identical(self, old self) } else { @remembers_ids(old self) }
  claim if succeeds {
    any revision: Revision<Cell> {
      (old self).is_row_reassignment(revision, id, new) and @is_revised_from(old self, revision)
    }
  }

  // It's only refused for a reason that's true.
  claim if fails Conflict(e) {
    any revision: Revision<Cell> {
      (old self).is_row_reassignment(revision, id, new) and (old self).refutes(revision, e)
    }
  }

  claim if fails Incomplete(e) {
    any revision: Revision<Cell> {
      (old self).is_row_reassignment(revision, id, new)
        and (old self).leaves_blank(revision, e.columns)
    }
  }

  claim if fails Duplicate(e) {
    any revision: Revision<Cell> {
      (old self).is_row_reassignment(revision, id, new) and (old self).merges(revision, e)
    }
  }

  claim if fails UnknownRow(e) { @accepts(new) and e.row == id and not @has_row(id) }
  claim if fails RepeatedColumn(e) { is_given_twice(new, e.column) }
  claim if fails UnknownColumn(e) { @is_undeclared(new, e.column) }

  replacements = @schema.arrange(new)
  if not @store.has(id) { fail UnknownRow { row: id } }
  kept = known_columns(replacements)
  revision = Revision { rules: @schema.dependencies, picked: Set.of([id]), new: replacements, kept }
  @revise(revision)
}

fn Table.pick(self, wanted: [Cell?]) -> Set<RowId> fails UnknownFact {
  proved require wanted.size == @store.width
  claim fails == every _, row in @store.whole { not matches(row, wanted) }
  claim if succeeds {
    result.size > 0 and are_matches(result.keys(), @store.whole, wanted)
  }

  ids = @store.find(wanted)
  if ids.is_empty() { fail UnknownFact {} }
  Set.of(ids)
}

// Says, for each column, whether one of these partial rows has it.
fn in_either<Cell>(a: [Cell?], b: [Cell?]) -> List<Bool> {
  proved require a.size == b.size
  claim never panics
  claim result.size == a.size
  claim every column in 0..a.size {
    result[column] == (a[column] is not none or b[column] is not none)
  }

  List.filled_by(a.size, column => a[column] is not none or b[column] is not none)
}

fn Table.revise(edit self, revision: Revision<Cell>) fails Conflict | Incomplete | Duplicate {
  proved require revision.rules == @schema.dependencies, @store.suits(revision)
  claim if fails {
    identical(self, old self)
  } else {
    @is_revised_from(old self, revision) and @remembers_ids(old self)
  }

  claim if fails Conflict(e) { (old self).refutes(revision, e) }
  claim if fails Incomplete(e) { (old self).leaves_blank(revision, e.columns) }
  claim if fails Duplicate(e) { (old self).merges(revision, e) }

  @store.revise(revision) catch e {
    match e {
      RawConflict(raw) => fail @conflict(raw)
      Gaps(gaps) => fail @incomplete(gaps)
      Duplicate(pair) => fail pair
    }
  }
}

fn Table.incomplete(self, gaps: Gaps) -> Incomplete {
  proved require dependencies.are_within(gaps.columns, @schema.columns.size)
  claim never panics
  claim are_named(@schema.columns, gaps.columns, result.columns)

  Incomplete { columns: gaps.columns.map(column => @schema.name_of(column)) }
}

// Gives a conflict its names, with the first declared rule that it breaks.
fn Table.conflict(self, raw: RawConflict) -> Conflict {
  proved require raw.is_under(@schema.dependencies)
  claim @spells(result, raw)

  Conflict {
    rule: @schema.rules[origin(@schema.dependencies, raw.determining, raw.column)],
    row: raw.row,
    column: @schema.name_of(raw.column),
  }
}
