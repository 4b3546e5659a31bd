// The ids of a table's rows, and the few cells that are stored for each row.

// Refers to a row for as long as it's in its table. A table never gives out the same id twice, but
// nothing ties an id to one table, so use it only with the table that it came from.
pub type RowId { pub readonly number: Int }

pub RowId is Equal, Ordered

pub RowId is Shown {
  fn text(self) -> Text { "row {@number}" }
}

// A map from ids to keys and back. An id and its key have the same position in their sets, so
// neither has to be stored a second time.
pub type RowKeys<Cell: Key + Copy + Owned> {
  pub readonly ids: Set<RowId> = Set(),
  keys: Set<List<Cell>> = Set(),
  last_number: Int = 0,
}

pub fn RowKeys.new() -> RowKeys<Cell> { RowKeys {} }

pub fn RowKeys.key_of(self, id: RowId) -> [Cell]? { @keys.key_at(try @ids.position(id)) }

pub fn RowKeys.id_of(self, key: [Cell]) -> RowId? { @ids.key_at(try @keys.position(key)) }

// The key has to be one that no row has.
pub fn RowKeys.add(edit self, take key: List<Cell>) -> RowId {
  @last_number += 1
  id = RowId { number: @last_number }
  @ids.put(id)
  @keys.put(key)
  id
}

pub fn RowKeys.remove(edit self, id: RowId) {
  key = copy @keys.key_at(@ids.position(id) else return)

  // Each set moves its last item into the gap, so they stay in step.
  @keys.swap_remove(key)
  @ids.swap_remove(id)
}

// Gives a row a key that no other row has.
pub fn RowKeys.replace_key(edit self, id: RowId, take key: List<Cell>) {
  @remove(id)
  @ids.put(id)
  @keys.put(key)
}
