// A table's columns and rules, and the translation from their names to positions.

import ./dependencies { Dependency }

// Rows that agree on all of the `determining` columns have to agree on the `determined` ones.
pub data Rule { determining: List<Text>, determined: List<Text> }

pub fn Rule.new(take determining: List<Text>, take determined: List<Text>) -> Rule {
  Rule { determining, determined }
}

pub Rule is Shown {
  fn text(self) -> Text { "({@determining.join(", ")}) -> ({@determined.join(", ")})" }
}

pub data UnknownColumn { column: Text }

pub UnknownColumn is Shown {
  fn text(self) -> Text { "the table has no column named {@column}" }
}

pub data RepeatedColumn { column: Text }

pub RepeatedColumn is Shown {
  fn text(self) -> Text { "the column {@column} is given twice" }
}

// `dependencies` has each of `rules` again, with positions in place of names.
pub type Schema {
  pub readonly columns: Set<Text>,
  pub readonly rules: List<Rule>,
  pub readonly dependencies: List<Dependency>,
}
  claim every dependency in @dependencies { dependency.fits(@columns.size) }
  claim @dependencies.size == @rules.size and every at, rule in @rules {
    are_named(@columns, @dependencies[at].determining, rule.determining)
      and are_named(@columns, @dependencies[at].determined, rule.determined)
  }

pub fn Schema.new(names: [Text], take rules: List<Rule>) -> Schema {
  claim if succeeds { result.columns.keys() == names and result.rules == rules }
  claim if fails RepeatedColumn(e) { names.count_of(e.column) > 1 }
  claim if fails UnknownColumn(e) {
    not names.has(e.column) and any rule in rules { rule.mentions(e.column) }
  }

  var columns = Set<Text>()
  for column in names {
    if not columns.add(column) { fail RepeatedColumn { column } }
  }

  resolved = rules.map(rule => Dependency {
    determining: rule.determining.map(name => position_in(columns, name)),
    determined: rule.determined.map(name => position_in(columns, name)),
  })

  Schema { columns, rules, dependencies: resolved }
}

fn position_in(columns: Set<Text>, column: Str) -> Size {
  columns.position(column) else fail UnknownColumn { column }
}

// Says, for each column, whether it's one of these.
pub fn Schema.mark(self, names: [Text]) -> List<Bool> {
  claim fails == names.any(name => not @columns.has(name))
  claim if fails UnknownColumn(e) { names.has(e.column) and not @columns.has(e.column) }
  claim if succeeds {
    result.size == @columns.size
      and every column, is_marked in result { is_marked == names.has(@columns.key_at(column)) }
  }

  var marked = List.filled(@columns.size, false)
  for name in names { marked[position_in(@columns, name)] = true }
  marked
}

// Puts each cell at its column's position, and leaves gaps at the others. If these cells continue
// another list, `earlier` is what this returned for that one, and its columns can't be repeated.
pub fn Schema.arrange<Cell: Key + Copy>(
  self,
  cells: [(Text, Cell)],
  earlier: [Cell?] = [],
) -> List<Cell?> {
  claim succeeds == (@accepts(cells) and every pair in cells { not @has_cell(earlier, pair.0) })
  claim if succeeds { identical(result, @arranged(cells)) }
  claim if fails RepeatedColumn(e) {
    is_given_twice(cells, e.column) or (is_given(cells, e.column) and @has_cell(earlier, e.column))
  }

  claim if fails UnknownColumn(e) { is_given(cells, e.column) and not @columns.has(e.column) }

  var partial = List<Cell?>.filled(@columns.size, none)
  for at, (column, cell) in cells {
    invariant every other, known in partial {
      identical(known, given_cell(cells[..at], @columns.key_at(other)))
    }

    position = position_in(@columns, column)
    if partial[position] is not none or earlier.get(position) is some(some(_)) {
      fail RepeatedColumn { column }
    }

    partial[position] = some(cell)
  }

  partial
}

// Puts each cell under its column's name, and leaves out the gaps.
pub fn Schema.named<Cell: Key + Copy + Owned>(self, take partial: List<Cell?>) -> Map<Text, Cell> {
  proved require partial.size == @columns.size
  claim every name, _ in result { @columns.has(name) }
  claim @columns.keys().map(name => result.get(name)) == old partial

  var named = Map<Text, Cell>()
  for column, cell in take partial {
    invariant every name: Text {
      named.get(name)
        == if @columns.position(name) is some(at) and at < column {
          (old partial)[at]
        } else {
          none
        }
    }

    if take cell is some(known) { named.put(@name_of(column), known) }
  }

  named
}

pub fn Schema.name_of(self, column: Size) -> Text { @columns.key_at(column) }

// The claims are written in these terms.

pub spec fn Rule.mentions(self, column: Text) -> Bool {
  @determining.has(column) or @determined.has(column)
}

// Whether the columns at these positions have these names.
pub spec fn are_named(columns: Set<Text>, positions: [Size], names: [Text]) -> Bool {
  positions.size == names.size and every at, position in positions {
    position < columns.size and columns.key_at(position) == names[at]
  }
}

pub spec fn given_cell<Cell: Key + Copy>(cells: [(Text, Cell)], column: Text) -> Cell? {
  some(cells[try cells.find_where(pair => pair.0 == column)].1)
}

pub spec fn is_given<Cell>(cells: [(Text, Cell)], column: Text) -> Bool {
  any pair in cells { pair.0 == column }
}

pub spec fn is_given_twice<Cell>(cells: [(Text, Cell)], column: Text) -> Bool {
  any at, pair in cells { pair.0 == column and is_given(cells[..at], column) }
}

// Whether a partial row has a cell in the column with this name.
pub spec fn Schema.has_cell<Cell>(self, partial: [Cell?], column: Text) -> Bool {
  @columns.position(column) is some(at) and partial.get(at) is some(some(_))
}

// Whether each cell is for a declared column, and no two are for the same one.
pub spec fn Schema.accepts<Cell>(self, cells: [(Text, Cell)]) -> Bool {
  every at, pair in cells {
    @columns.has(pair.0) and every earlier in 0..at { cells[earlier].0 != pair.0 }
  }
}

pub spec fn Schema.arranged<Cell: Key + Copy>(self, cells: [(Text, Cell)]) -> List<Cell?> {
  claim result.size == @columns.size
  claim every column, cell in result { identical(cell, given_cell(cells, @columns.key_at(column))) }

  @columns.keys().map(name => given_cell(cells, name))
}
