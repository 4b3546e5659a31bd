// Workloads with any number of columns, and as many short rules.

import deptable { Incomplete, Rule, Table }
import random

pub fn numbered_columns(width: Size) -> List<Text> { List.filled_by(width, at => "c{at}") }

// Each column determines the next.
pub fn chain_rules(columns: [Text]) -> List<Rule> {
  List.filled_by(columns.size - 1, at => Rule([columns[at]], [columns[at + 1]]))
}

pub fn declare_chain(width: Size) {
  columns = numbered_columns(width)
  _ = Table<Int>.new(columns, chain_rules(columns))
}

// Ten rows share each fact of a chain that's declared backward, and its last column is left blank.
pub fn blank_end_of_chain(width: Size) {
  columns = numbered_columns(width)
  var chain = Table<Int>.new(columns + ["item"], chain_rules(columns).reversed())
  for item in 0..10 {
    _ = chain.insert(columns.map(column => (column, 0)) + [("item", item)])
  }

  chain.reassign([], [(columns[width - 2], 1)]) catch Incomplete(_) { return }
  panic("the last column isn't known")
}

// Each column is determined by a few others, which are near it in some order that isn't the
// declared one. The rules come in any order too, and may form cycles.
pub fn declare_at_random(width: Size) {
  for seed in 0..5 {
    var rng = random.new(u64(seed)), columns = numbered_columns(width)
    var rules = List.filled_by(width, at => {
      determining = List.filled_by(1 + rng.below(2), _ => columns[(at + 1 + rng.below(3)) % width])
      Rule(determining, [columns[at]])
    })

    rng.shuffle(edit columns)
    rng.shuffle(edit rules)
    _ = Table<Int>.new(columns, rules).identifies(columns[..width / 2])
  }
}
