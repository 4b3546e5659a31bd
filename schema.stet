// A table's columns and rules, and the translation from their names to positions.

import ./dependencies { Dependency }

// Rows that agree on all of the `determining` columns have to agree on the `determined` ones.
pub data Rule { determining: List<Text>, determined: List<Text> }

pub fn Rule.new(take determining: List<Text>, take determined: List<Text>) -> Rule {
  Rule { determining, determined }
}

pub Rule is Shown {
  fn text(self) -> Text { "({@determining.join(", ")}) -> ({@determined.join(", ")})" }
}

pub data UnknownColumn { column: Text }

pub UnknownColumn is Shown {
  fn text(self) -> Text { "the table has no column named {@column}" }
}

pub data RepeatedColumn { column: Text }

pub RepeatedColumn is Shown {
  fn text(self) -> Text { "the column {@column} is given twice" }
}

// `dependencies` has each of `rules` again, with positions in place of names.
pub type Schema {
  pub readonly columns: Set<Text>,
  pub readonly rules: List<Rule>,
  pub readonly dependencies: List<Dependency>,
}
  claim every dependency in @dependencies { dependency.fits(@columns.size) }

pub fn Schema.new(names: [Text], take rules: List<Rule>) -> Schema {
  var columns = Set<Text>()
  for column in names {
    if not columns.add(column) { fail RepeatedColumn { column } }
  }

  resolved = rules.map(rule => Dependency {
    determining: rule.determining.map(name => position_in(columns, name)),
    determined: rule.determined.map(name => position_in(columns, name)),
  })

  Schema { columns, rules, dependencies: resolved }
}

fn position_in(columns: Set<Text>, column: Str) -> Size {
  columns.position(column) else fail UnknownColumn { column }
}

// Says, for each column, whether it's one of these.
pub fn Schema.mark(self, names: [Text]) -> List<Bool> {
  claim fails == names.any(name => not @columns.has(name))
  claim if succeeds {
    result.size == @columns.size
      and every column, is_marked in result { is_marked == names.has(@columns.key_at(column)) }
  }

  var marked = List.filled(@columns.size, false)
  for name in names { marked[position_in(@columns, name)] = true }
  marked
}

// Puts each cell at its column's position, and leaves gaps at the others.
pub fn Schema.arrange<Cell: Copy>(self, cells: [(Text, Cell)]) -> List<Cell?> {
  var partial = List<Cell?>.filled(@columns.size, none)
  for (column, cell) in cells {
    position = position_in(@columns, column)
    if partial[position] is not none { fail RepeatedColumn { column } }
    partial[position] = some(cell)
  }

  partial
}

pub fn Schema.name_of(self, column: Size) -> Text { @columns.key_at(column) }
