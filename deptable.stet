// A collection of rows that enforces rules such as "one postal code, one town".

pub module

import ./dependencies
import ./schema { Schema }

pub type Rule = schema.Rule
pub type UnknownColumn = schema.UnknownColumn
pub type RepeatedColumn = schema.RepeatedColumn

pub type Table<Cell: Key + Copy + Owned> { schema: Schema }

// Returns an empty table. Its columns and rules never change.
pub fn Table.new(columns: [Text], take rules: List<Rule>) -> Table<Cell>
    fails RepeatedColumn | UnknownColumn {
  Table { schema: Schema(columns, rules) }
}

pub fn Table.columns(self) -> List<Text> { @schema.columns.keys() }

pub fn Table.rules(self) -> [Rule] { @schema.rules }

// Says whether the rules guarantee that no two rows agree on all of these columns. The rows that
// the table happens to have make no difference.
pub fn Table.identifies(self, columns: [Text]) -> Bool fails UnknownColumn {
  dependencies.determines_all(@schema.dependencies, @schema.mark(columns))
}
