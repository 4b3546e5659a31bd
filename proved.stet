// This file is only here for its proofs, and the package's users can't import it.
//
// A claim is proved afresh for each type of cell, including a user's own. So a proof that only
// works for some kinds of type should fail here, and not in their program.

import ./deptable { RowId, Rule, Table, nothing_keeps_out_a_row_just_removed }

pub type Variant = number(Int) | word(Text) | blank
pub data Record { number: Int, words: List<Text> }

fn call_everything<Cell: Key + Copy + Owned>(cell: Cell) {
  var table = Table<Cell>.new(["a", "b"], [Rule(["a"], ["b"])])
  id = table.insert([("a", cell), ("b", cell)])
  _ = table.size()
  _ = table.ids()
  _ = table.get(id)
  _ = table.find([("a", cell)])
  _ = table.complete([("a", cell)])
  _ = table.identifies(["a"])
  table.change([("a", cell)], [("b", cell)])
  table.correct([("a", cell)], [("b", cell)])
  table.reassign([("a", cell)], [("a", cell)])
  table.reassign_row(id, [("a", cell)])
  table.remove(id)
  table.undo_remove()
}

pub fn use_each_kind_of_cell() {
  call_everything<Bool>(true)
  call_everything<u8>(1)
  call_everything<Text?>(none)
  call_everything<(Int, Bool)>((1, true))
  call_everything<Variant>(:blank)
  call_everything<Record>(Record { number: 1, words: [] })
}

// A removal that's undone at once is never refused, and loses nothing.
pub fn remove_by_mistake(edit table: Table<Int>, id: RowId) {
  require table.get(id) is not none
  claim succeeds
  claim every kept: RowId {
    table.has_row(kept) == (old table).has_row(kept)
      and every column: Text { table.cell(kept, column) == (old table).cell(kept, column) }
  }

  spec before = table
  table.remove(id)
  proof nothing_keeps_out_a_row_just_removed(before, table, id)
  table.undo_remove()
}
