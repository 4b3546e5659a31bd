// Compares the package with a plain list of whole rows, which has no index and is searched from the
// start. Each run has random rules, which may be cyclic, repeated, trivial or empty on either side.

import deptable {
  Conflict, Duplicate, Incomplete, NotDetermined, NothingRemoved, RepeatedColumn, RowId, Rule,
  Table, UnknownColumn, UnknownFact, UnknownRow,
}
import random

type Cells = Map<Text, Int>

type Model {
  columns: List<Text>,
  rules: List<Rule>,
  rows: List<(RowId, Cells)> = [],
  inserted: Int = 0,
  last_removed: (RowId, Cells)? = none,
}

fn agree(a: Cells, b: Cells, columns: [Text]) -> Bool {
  columns.all(column => a.has(column) and a.get(column) == b.get(column))
}

fn differ(a: Cells, b: Cells, column: Str) -> Bool {
  a.has(column) and b.has(column) and a[column] != b[column]
}

fn breaks(a: Cells, b: Cells, rule: Rule) -> Bool {
  agree(a, b, rule.determining) and rule.determined.any(column => differ(a, b, column))
}

fn Model.can_coexist(self, a: Cells, b: Cells) -> Bool {
  not @rules.any(rule => breaks(a, b, rule))
}

fn Model.row(self, id: RowId) -> Cells? { (try @rows.first_where(entry => entry.0 == id)).1 }

fn Model.having(self, cells: Cells) -> List<RowId> {
  @rows.filter(entry => agree(cells, entry.1, cells.keys())).map(entry => entry.0)
}

// Whether no two rows that keep the rules could agree on `given` and differ in `column`. It's
// enough to try a row of zeros against each row of zeros and ones.
fn Model.determines(self, given: [Text], column: Str) -> Bool {
  zeros = Map.of(@columns, name => (name, 0))
  for bits in 0..(1 << @columns.size) {
    var other = Cells()
    for at, name in @columns { other[name] = (bits >> at) & 1 }
    if @can_coexist(zeros, other) and agree(zeros, other, given) and differ(zeros, other, column) {
      return false
    }
  }

  true
}

// Copies into each gap from any row that a rule says it has to agree with.
fn Model.filled(self, cells: Cells) -> Cells {
  var known = copy cells
  for _ in @columns {
    for rule in @rules {
      for (_, row) in @rows {
        if not agree(known, row, rule.determining) { continue }
        for column in rule.determined { _ = known.get_or_insert(column, row[column]) }
      }
    }
  }

  known
}

fn Model.admits(self, cells: Cells) -> Bool { @rows.all(entry => @can_coexist(cells, entry.1)) }

// Whether the rules force a row that has these cells to have `cell` in `column`. If the cells are
// contradictory, a column may be forced to several values.
fn Model.forces(self, cells: Cells, column: Str, cell: Int) -> Bool {
  var forced = Set.of(cells.into_list())
  for _ in 0..@columns.size * cell_count {
    for rule in @rules {
      for (_, row) in @rows {
        if not rule.determining.all(name => forced.has((name, row[name]))) { continue }
        for name in rule.determined { forced.add((name, row[name])) }
      }
    }
  }

  forced.has((Text(column), cell))
}

fn Model.is_fair(self, conflict: Conflict, cells: Cells) -> Bool {
  row = @row(conflict.row) else return false
  @rules.has(conflict.rule)
    and conflict.rule.determined.has(conflict.column)
    and conflict.rule.determining.all(column => @forces(cells, column, row[column]))
    and List.filled_by(cell_count, cell => cell).any(cell => {
      cell != row[conflict.column] and @forces(cells, conflict.column, cell)
    })
}

fn check_complete(table: Table<Int>, model: Model, cells: Cells) {
  filled = model.filled(cells)
  answer = table.complete(cells.into_list()) catch Conflict(conflict) {
    expect not model.admits(filled) and model.is_fair(conflict, cells)
    return
  }

  expect model.admits(filled) and answer == filled
}

fn check_insert(edit table: Table<Int>, edit model: Model, cells: Cells) {
  filled = model.filled(cells)
  missing = model.columns.filter(column => not filled.has(column))
  id = table.insert(cells.into_list()) catch e {
    match e {
      Conflict(conflict) => expect not model.admits(filled) and model.is_fair(conflict, cells)
      Incomplete(gaps) => expect model.admits(filled) and gaps.columns == missing and missing != []
      else => panic("the columns were all declared")
    }

    return
  }

  expect model.admits(filled) and missing == []
  if model.having(filled).first() is some(same) {
    expect id == same
  } else {
    model.inserted += 1
    expect model.row(id) is none and id.number == model.inserted
    model.rows.push((id, filled))
  }
}

fn check_remove(edit table: Table<Int>, edit model: Model, id: RowId) {
  at = model.rows.find_where(entry => entry.0 == id)
  expect table.remove(id) == (at is not none)
  if at is some(found) { model.last_removed = model.rows.remove(found) }
}

fn check_undo(edit table: Table<Int>, edit model: Model) {
  (id, row) = model.last_removed else {
    expect table.undo_remove() fails NothingRemoved {}
    return
  }

  returned = table.undo_remove() catch e {
    match e {
      Conflict(conflict) => {
        other = model.row(conflict.row) else panic("a conflict names an existing row")
        expect model.rules.has(conflict.rule) and conflict.rule.determined.has(conflict.column)
        expect breaks(row, other, Rule(conflict.rule.determining, [conflict.column]))
      }
      Duplicate(pair) => expect (model.having(row) + [id]).sorted() == [pair.row, pair.other]
      NothingRemoved(_) => panic("a row was removed")
    }

    return
  }

  expect returned == id and model.admits(row) and model.having(row) == []
  model.rows.push((id, row))
  model.rows.sort_by(entry => entry.0)
  model.last_removed = none
}

fn check_change(edit table: Table<Int>, edit model: Model, given: Cells, new: Cells) {
  ids = model.having(given)
  is_determined = new.all((column, _) => model.determines(given.keys(), column))
  var changed = copy model
  for edit entry in changed.rows {
    if ids.has(entry.0) {
      for column, cell in new { entry.1[column] = cell }
    }
  }

  count = table.change(given.into_list(), new.into_list()) catch e {
    match e {
      NotDetermined(which) => {
        expect new.has(which.column) and not model.determines(given.keys(), which.column)
      }
      UnknownFact(_) => expect is_determined and ids == []
      Conflict(conflict) => {
        other = model.row(conflict.row) else panic("a conflict names an existing row")
        expect is_determined and model.rules.has(conflict.rule) and not ids.has(conflict.row)
        expect conflict.rule.determined.has(conflict.column)
        narrowed = Rule(conflict.rule.determining, [conflict.column])
        expect changed.rows.any(entry => ids.has(entry.0) and breaks(entry.1, other, narrowed))
      }
      else => panic("the columns were all declared, and none is repeated")
    }

    return
  }

  expect is_determined and count == ids.size and count > 0
  model = changed
}

// What an edit of the picked rows would leave, if nothing refused it. A row in `after` lacks each
// cell that's left blank.
type Outcome { picked: List<RowId>, after: Model, overfilled: List<OverfilledRow> = [] }

// A row that facts offer different cells for one blank, with every cell that it has or is offered.
type OverfilledRow { blanked: List<Text>, offered: Set<(Text, Int)> }

// A fact is known by its rule and a row that supports it.
type Fact { rule: Rule, row: Cells }

fn Model.corrected(self, picked: [RowId], new: Cells) -> Outcome {
  var after = copy self
  for edit entry in after.rows {
    if picked.has(entry.0) {
      for column, cell in new { entry.1[column] = cell }
    }
  }

  Outcome { picked, after }
}

fn Model.reassigned(self, picked: [RowId], given: [Text], new: Cells) -> Outcome {
  facts = @standing_facts(picked, new)
  var after = copy self, overfilled = List<OverfilledRow>()
  for edit entry in after.rows {
    if not picked.has(entry.0) { continue }
    blanked = @blanked(entry.1, given, new)
    left = entry.1.filter((column, _) => not blanked.has(column))
    var offered = Set.of(left.map((column, cell) => (column, new.get(column) else cell)))
    for _ in 0..blanked.size * cell_count {
      for fact in facts {
        if not fact.applies_to(offered) { continue }
        for column in fact.rule.determined {
          if blanked.has(column) { offered.add((column, fact.row[column])) }
        }
      }
    }

    entry.1 = Map.of_pairs(offered.keys())
    if entry.1.size < offered.size { overfilled.push(OverfilledRow { blanked, offered }) }
  }

  Outcome { picked, after, overfilled }
}

fn Fact.applies_to(self, cells: Set<(Text, Int)>) -> Bool {
  @rule.determining.all(column => cells.has((column, @row[column])))
}

fn Model.blanked(self, row: Cells, given: [Text], new: Cells) -> List<Text> {
  var blanked = List<Text>()
  for _ in @columns {
    for rule in @rules {
      if not rule.determining.any(name => differ(row, new, name) or blanked.has(name)) { continue }
      for column in rule.determined {
        is_spared = given.has(column) or new.has(column) or rule.determining.has(column)
        if not is_spared { blanked.push_unique(column) }
      }
    }
  }

  blanked
}

// Returns the facts that a reassignment doesn't overturn.
fn Model.standing_facts(self, picked: [RowId], new: Cells) -> List<Fact> {
  var facts = List<Fact>()
  for rule in @rules {
    for (_, row) in @rows {
      determining = row.filter((column, _) => rule.determining.has(column))
      is_overturned = @having(determining).all(id => picked.has(id))
        and new.any((column, _) => differ(@filled(determining), new, column))
      if not is_overturned { facts.push(Fact { rule, row }) }
    }
  }

  facts
}

fn Outcome.has_conflict(self) -> Bool {
  not @overfilled.is_empty() or @after.rows.any(entry => not @after.admits(entry.1))
}

fn Outcome.blanks(self) -> List<Text> {
  @after.columns.filter(column => @after.rows.any(entry => not entry.1.has(column)))
}

fn Outcome.is_fair(self, conflict: Conflict, before: Model) -> Bool {
  Conflict { rule, row, column } = conflict
  other = @after.row(row) else return false
  fact = Fact { rule, row: before.row(row) else return false }
  narrowed = Rule(rule.determining, [column])
  is_broken = @after.rows.any(entry => @picked.has(entry.0) and breaks(entry.1, other, narrowed))

  // Whichever cell such a blank is given, the row may then contradict an unpicked one.
  is_overfilled = @overfilled.any(draft => {
    fact.applies_to(draft.offered)
      and (draft.blanked.has(column) or not @picked.has(row))
      and draft.offered.any(((name, cell)) => name == column and cell != fact.row[column])
  })

  before.rules.has(rule) and rule.determined.has(column) and (is_broken or is_overfilled)
}

// `call` makes the edit, and returns how many rows it picked. If it succeeds, it's left to
// check_state to compare the rows, and to see that none is there twice.
fn check_outcome(
  edit model: Model,
  outcome: Outcome,
  call: fn() -> Size fails Conflict | Incomplete | Duplicate | UnknownFact | RepeatedColumn | UnknownColumn,
) {
  count = call() catch e {
    match e {
      UnknownFact(_) => expect outcome.picked == []
      Conflict(conflict) => expect outcome.is_fair(conflict, model)
      Incomplete(gaps) => {
        expect not outcome.has_conflict()
          and gaps.columns == outcome.blanks()
          and gaps.columns != []
      }
      Duplicate(pair) => {
        expect not outcome.has_conflict() and outcome.blanks() == [] and pair.row < pair.other
        expect outcome.after.row(pair.row) is some(row) and outcome.after.row(pair.other) == row
      }
      else => panic("the columns were all declared, and none is repeated")
    }

    return
  }

  expect count == outcome.picked.size and count > 0
  expect not outcome.has_conflict() and outcome.blanks() == []
  model = outcome.after
}

fn check_correct(edit table: Table<Int>, edit model: Model, given: Cells, new: Cells) {
  outcome = model.corrected(model.having(given), new)
  check_outcome(edit model, outcome, () => table.correct(given.into_list(), new.into_list()))
}

fn check_reassign(edit table: Table<Int>, edit model: Model, given: Cells, new: Cells) {
  outcome = model.reassigned(model.having(given), given.keys(), new)
  check_outcome(edit model, outcome, () => table.reassign(given.into_list(), new.into_list()))
}

fn check_reassign_row(edit table: Table<Int>, edit model: Model, id: RowId, new: Cells) {
  outcome = model.reassigned([id], [], new)
  check_outcome(edit model, outcome, () => {
    table.reassign_row(id, new.into_list()) catch UnknownRow(_) { panic("the row is there") }
    1
  })
}

fn check_state(table: Table<Int>, model: Model) {
  expect table.size() == model.rows.size and table.ids() == model.rows.map(entry => entry.0)
  for (id, row) in model.rows {
    expect table.get(id) == row and model.admits(row) and model.having(row) == [id]
  }
}

// With so few different cells, rows often agree.
const cell_count = 3

fn some_columns(edit rng: random.Rng, columns: [Text], percent: Int) -> List<Text> {
  var chosen = columns.filter(_ => rng.below(100) < percent)
  rng.shuffle(edit chosen)
  chosen
}

fn some_cells(edit rng: random.Rng, columns: [Text], percent: Int) -> Cells {
  Map.of(some_columns(edit rng, columns, percent), column => (column, rng.below(cell_count)))
}

fn random_model(edit rng: random.Rng) -> Model {
  columns = List.filled_by(rng.below(6), at => "c{at}")
  rules = List.filled_by(rng.below(5), _ => {
    Rule(some_columns(edit rng, columns, 40), some_columns(edit rng, columns, 30))
  })

  Model { columns, rules }
}

// Short rules make more chains, and more columns that two rules determine.
fn model_with_short_rules(edit rng: random.Rng) -> Model {
  columns = List.filled_by(3 + rng.below(4), at => "c{at}")
  rules = List.filled_by(2 + rng.below(4), _ => {
    order = some_columns(edit rng, columns, 100)
    Rule(order[1..2 + rng.below(2)], [order[0]])
  })

  Model { columns, rules }
}

type Call = insert | change | correct | reassign | reassign_row | remove | remove_any | undo_remove

// What a run of random calls is drawn from. A percent is each column's chance of having a cell.
type Mix {
  weights: List<(Call, Size)>,
  first_inserts: Size = 0,
  call_count: Size = 80,
  insert_percent: Int = 95,
  given_percent: Int = 25,
  new_percent: Int = 30,
}

// Makes random calls on an empty table and its model, and compares the two after each.
fn check_calls(edit rng: random.Rng, take model: Model, mix: Mix) {
  choices = mix.weights.flat_map(((call, weight)) => List.filled(weight, call))
  drawn = List.filled_by(mix.call_count, _ => choices[rng.below(choices.size)])
  var table = Table<Int>.new(model.columns, model.rules), seen = Set<RowId>()
  for call in List.filled(mix.first_inserts, Call.insert) + drawn {
    given = some_cells(edit rng, model.columns, mix.given_percent)
    new = some_cells(edit rng, model.columns, mix.new_percent)
    match call {
      :insert => {
        cells = some_cells(edit rng, model.columns, mix.insert_percent)
        check_insert(edit table, edit model, cells)
      }
      :change => {
        apart = new.filter((column, _) => not given.has(column))
        check_change(edit table, edit model, given, apart)
      }
      :correct => check_correct(edit table, edit model, given, new)
      :reassign => check_reassign(edit table, edit model, given, new)
      :reassign_row => if rng.choice(table.ids()) is some(id) {
        check_reassign_row(edit table, edit model, id, new)
      }
      :remove => if rng.choice(table.ids()) is some(id) { check_remove(edit table, edit model, id) }

      // This may be a row that's gone already.
      :remove_any => if rng.choice(seen.keys()) is some(id) {
        check_remove(edit table, edit model, id)
      }
      :undo_remove => check_undo(edit table, edit model)
    }

    check_state(table, model)
    seen.extend(table.ids())
    expect seen.all(id => table.get(id) == model.row(id))
    cells = some_cells(edit rng, model.columns, 50)
    check_complete(table, model, cells)
    expect table.find(cells.into_list()) == model.having(cells)
  }
}

test "a table agrees with a plain list of rows" (seed: u64) {
  var rng = random.new(seed)
  model = random_model(edit rng)
  check_calls(edit rng, model, Mix {
    weights: [(:insert, 5), (:change, 4), (:remove, 1)],
    insert_percent: 85,
    given_percent: 40,
    new_percent: 40,
  })
}

test "rows that are edited in place agree with a plain list of rows" (seed: u64) {
  var rng = random.new(seed)
  model = if rng.below(3) == 0 { random_model(edit rng) } else { model_with_short_rules(edit rng) }

  // The fewer the rows, the likelier it is that only picked ones support a fact.
  first_inserts = 1 + rng.below(20)
  check_calls(edit rng, model, Mix {
    weights: [(:correct, 1), (:reassign, 2), (:reassign_row, 1)],
    first_inserts,
    call_count: 40,
  })
}

test "removals that are undone after other edits agree with a plain list of rows" (seed: u64) {
  var rng = random.new(seed)
  model = if rng.below(2) == 0 { random_model(edit rng) } else { model_with_short_rules(edit rng) }
  check_calls(edit rng, model, Mix {
    weights: [
      (:insert, 4),
      (:change, 1),
      (:correct, 1),
      (:reassign, 1),
      (:reassign_row, 1),
      (:remove_any, 2),
      (:undo_remove, 2),
    ],
  })
}

test "columns identify a row exactly when no two rows could share them" (seed: u64) {
  var rng = random.new(seed)
  model = random_model(edit rng)
  table = Table<Int>.new(model.columns, model.rules)
  for _ in 0..10 {
    given = some_columns(edit rng, model.columns, 60)
    expect table.identifies(given) == model.columns.all(column => model.determines(given, column))
  }
}
