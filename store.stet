// A table's rows, with columns and rules known by their positions.
//
// Only a row's key is stored for it: the cells of a minimal set of columns that determine the rest.
// Its other cells are stored once for each fact, and are looked up when the row is read.

import ./dependencies { Dependency, minimal_key }
import ./facts { Clash, Index, cells_at, fill }
import ./row_keys { RowId, RowKeys }

pub type Store<Cell: Key + Copy + Owned> {
  width: Size,
  key_columns: List<Size>,
  rows: RowKeys<Cell>,
  indexes: List<Index<Cell>>,
}

// Nothing gives these columns a value.
pub data Gaps { columns: List<Size> }

pub fn Store.new(width: Size, rules: [Dependency]) -> Store<Cell> {
  Store {
    width,
    key_columns: minimal_key(rules, width),
    rows: RowKeys.new(),
    indexes: rules.map(rule => Index<Cell> { rule }),
  }
}

pub fn Store.size(self) -> Size { @rows.ids.size }

pub fn Store.ids(self) -> List<RowId> { @rows.ids.keys() }

pub fn Store.get(self, id: RowId) -> List<Cell>? {
  key = try @rows.key_of(id)
  var partial = List<Cell?>.filled(@width, none)
  for at, column in @key_columns { partial[column] = some(key[at]) }
  without_gaps(fill(@indexes, partial)) catch _ { panic("the facts settle each stored row") }
}

pub fn Store.complete(self, take partial: List<Cell?>) -> List<Cell?> fails Clash {
  fill(@indexes, partial)
}

pub fn Store.insert(edit self, take partial: List<Cell?>) -> RowId fails Clash | Gaps {
  row = without_gaps(fill(@indexes, partial))

  // The row contradicts no fact, so a row that has the same key has the same cells throughout.
  key = cells_at(row, @key_columns)
  if @rows.id_of(key) is some(id) { return id }

  id = @rows.add(key)
  for edit index in @indexes { index.attach(id, row) }
  id
}

pub fn Store.remove(edit self, id: RowId) -> Bool {
  row = @get(id) else return false
  for edit index in @indexes { index.detach(id, row) }
  @rows.remove(id)
  true
}

fn without_gaps<Cell: Owned>(take partial: List<Cell?>) -> List<Cell> fails Gaps {
  var row = List<Cell>(), gaps = List<Size>()
  row.reserve(partial.size)
  for column, cell in take partial {
    if take cell is some(known) { row.push(known) } else { gaps.push(column) }
  }

  if not gaps.is_empty() { fail Gaps { columns: gaps } }
  row
}
