// What a call of `correct` or `reassign` asks for, and which cells it blanks. Columns are known by
// their positions.

import ./dependencies { Dependency, closure }
import ./row_keys { RowId }

// The picked rows are to get the cells of `new`. The `kept` columns are never blanked, and include
// the new ones. So a correction is a revision that keeps every column.
pub data Revision<Cell: Key + Copy + Owned> {
  picked: Set<RowId>,
  new: List<Cell?>,
  kept: List<Bool>,
}

// Says, for each column, whether its new cell differs from this row's.
pub fn Revision.changed_in(self, row: [Cell]) -> List<Bool> {
  List.filled_by(row.size, column => @new[column] is some(cell) and cell != row[column])
}

// A blank spreads from any one of a rule's determining columns. So this returns a dependency for
// each of those, and a closure under them adds the blanked columns to the changed ones.
pub fn Revision.blanking(self, declared: [Dependency]) -> List<Dependency> {
  var blanking = List<Dependency>()
  for rule in declared {
    blanked =
      rule.determined.filter(column => not @kept[column] and not rule.determining.has(column))
    for cause in rule.determining {
      blanking.push(Dependency { determining: [cause], determined: blanked })
    }
  }

  blanking
}

// Returns a row with the new cells put in, and with a gap for each cell that's blanked.
pub fn Revision.blank(self, row: [Cell], blanking: [Dependency]) -> List<Cell?> {
  disturbed = closure(blanking, @changed_in(row))
  List.filled_by(row.size, column => if disturbed[column] {
    @new[column]
  } else {
    some(row[column])
  })
}
