// Small operations on one row's cells. A *partial row* has none in each column that's still a gap.

import ./row_terms { are_columns_of, is_known, is_overwritten, is_projection, matches, project }
import ./rules/dependencies { are_within }

// Nothing gives these columns a value.
pub data Gaps { columns: List<Size> }

pub fn cells_at<Cell: Key + Copy>(row: [Cell], columns: [Size]) -> List<Cell> {
  proved require are_within(columns, row.size)
  claim never panics
  claim identical(result, project(row, columns))

  columns.map(column => row[column])
}

// Returns none if any of these columns is still a gap.
pub fn known_cells_at<Cell: Key + Copy>(partial: [Cell?], columns: [Size]) -> List<Cell>? {
  proved require are_within(columns, partial.size)
  claim (result is not none) == is_known(partial, columns)
  claim if result is some(cells) { is_projection(cells, partial, columns) }

  if columns.any(column => partial[column] is none) { return none }
  columns.map(column => partial[column] else panic("the gaps were ruled out"))
}

// Says, for each column, whether a partial row has a cell there.
pub inline fn known_columns<Cell>(partial: [Cell?]) -> List<Bool> {
  claim never panics
  claim are_columns_of(result, partial)

  partial.map(cell => cell is not none)
}

pub fn has_cells<Cell: Key>(row: [Cell], wanted: [Cell?]) -> Bool {
  claim if row.size == wanted.size { result == matches(row, wanted) }

  for column, cell in wanted {
    if cell is some(known) and row[column] != known { return false }
  }

  true
}

pub fn overwritten<Cell: Key + Copy + Owned>(row: [Cell], new: [Cell?]) -> List<Cell> {
  require row.size == new.size
  claim is_overwritten(row, result, new)

  List.filled_by(row.size, column => new[column] else row[column])
}

pub fn without_gaps<Cell: Key + Owned>(take partial: List<Cell?>) -> List<Cell> fails Gaps {
  claim fails == (old partial).any(cell => cell is none)
  claim if succeeds { matches(result, old partial) }
  claim if fails Gaps(found) { found.are_those_of(old partial) }

  var row = List<Cell>(), gaps = List<Size>()
  row.reserve(partial.size)
  for column, cell in take partial {
    if take cell is some(known) { row.push(known) } else { gaps.push(column) }
  }

  if not gaps.is_empty() { fail Gaps { columns: gaps } }
  row
}

pub spec fn Gaps.are_those_of<Cell>(self, partial: [Cell?]) -> Bool {
  not @columns.is_empty() and every column: Size {
    @columns.has(column) == (column < partial.size and partial[column] is none)
  }
}
