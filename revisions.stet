// What a call of `correct` asks for, with columns known by their positions.

import ./row_keys { RowId }

// The picked rows are to get the cells of `new`.
pub data Revision<Cell: Key + Copy + Owned> { picked: Set<RowId>, new: List<Cell?> }

// Says, for each column, whether its new cell differs from this row's.
pub fn Revision.changed_in(self, row: [Cell]) -> List<Bool> {
  List.filled_by(row.size, column => @new[column] is some(cell) and cell != row[column])
}
