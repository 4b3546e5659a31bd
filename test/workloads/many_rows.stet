// Workloads on a table of addresses with any number of rows.

import deptable { Conflict, Duplicate, Incomplete, Rule, Table }

// A zip always has ten rows, but a town has half of them all.
fn addresses(size: Size, more_rules: List<Rule>) -> Table<Int> {
  rules: List<Rule> = [Rule(["zip"], ["town"]), Rule(["town"], ["country"])]
  var book = Table<Int>.new(["house", "zip", "town", "country"], rules + more_rules)
  for house in 0..size {
    _ = book.insert([
      ("house", house),
      ("zip", house / 10),
      ("town", house / 10 % 2),
      ("country", 0),
    ])
  }

  book
}

// The calls whose work doesn't depend on the number of rows.
pub type Call =
  | insert
  | insert_again
  | refuse_insert
  | complete
  | get
  | remove
  | find_by_key
  | find_by_fact
  | find_by_the_smaller_fact
  | find_by_unknown_fact
  | find_by_implied_rule
  | change_large_fact
  | change_small_fact
  | refuse_change
  | correct_by_key
  | correct_small_fact
  | refuse_correct
  | reassign_small_fact
  | reassign_to_unknown_fact
  | reassign_row
  | refuse_reassign_row
  | undo_remove
  | undo_remove_against_fact
  | undo_remove_with_twin

// With no call, this just fills the table.
pub fn fill_and_call(call: Call?, size: Size) {
  var book = addresses(size, [Rule(["house", "town"], ["country"])])
  ids = book.ids()
  match call else return {
    :insert => _ = book.insert([("house", -1), ("zip", 0)])
    :insert_again => _ = book.insert([("house", 500), ("zip", 50)])
    :refuse_insert => _ = book.insert([("zip", 0), ("country", 1)]) catch Conflict(_) { return }
    :complete => _ = book.complete([("zip", 50)])
    :get => _ = book.get(ids[size / 2])
    :remove => book.remove(ids[size / 2])
    :find_by_key => _ = book.find([("house", 500), ("zip", 50)])
    :find_by_fact => _ = book.find([("zip", 50)])
    :find_by_the_smaller_fact => _ = book.find([("zip", 50), ("town", 0)])
    :find_by_unknown_fact => _ = book.find([("zip", -1), ("town", 0)])
    :find_by_implied_rule => _ = book.find([("house", 500), ("town", 0)])
    :change_large_fact => book.change([("town", 0)], [("country", 1)])
    :change_small_fact => book.change([("zip", 50)], [("town", 1)])
    :refuse_change => book.change([("zip", 50)], [("country", 1)]) catch Conflict(_) { return }
    :correct_by_key => book.correct([("house", 500), ("zip", 50)], [("house", -1)])
    :correct_small_fact => book.correct([("zip", 50)], [("zip", -1)])
    :refuse_correct => book.correct([("zip", 0)], [("country", 1)]) catch Conflict(_) { return }
    :reassign_small_fact => book.reassign([("zip", 0)], [("zip", 1)])
    :reassign_to_unknown_fact => book.reassign([("zip", 0)], [("zip", -1)]) catch Incomplete(_) {
      return
    }
    :reassign_row => book.reassign_row(ids[0], [("zip", 1)])
    :refuse_reassign_row => book.reassign_row(ids[0], [("country", 1)]) catch Conflict(_) { return }
    :undo_remove => {
      book.remove(ids[0])
      book.undo_remove()
    }
    :undo_remove_against_fact => {
      book.remove(ids[0])
      book.change([("zip", 0)], [("town", 1)])
      book.undo_remove() catch Conflict(_) { return }
    }
    :undo_remove_with_twin => {
      book.remove(ids[0])
      _ = book.insert([("house", 0), ("zip", 0)])
      book.undo_remove() catch Duplicate(_) { return }
    }
  }
}

// Picks every row, so that only picked rows support each fact.
pub fn edit_every_row(size: Size) {
  var book = addresses(size, [])
  book.correct([], [("country", 1)])
  book.reassign([], [("zip", 1)])
  book.reassign([], [("town", -1)]) catch Incomplete(_) { return }
}

// The needless rules only repeat what the table's own say or imply.
pub fn store_addresses(has_needless_rules: Bool) {
  needless: List<Rule> = [
    Rule(["zip"], ["town"]),
    Rule(["zip"], ["country"]),
    Rule(["zip"], ["town", "country"]),
  ]
  _ = addresses(20_000, if has_needless_rules { needless } else { [] })
}
