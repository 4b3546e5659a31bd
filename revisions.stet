// What a call of `correct` or `reassign` asks for, and which cells it blanks. Columns are known by
// their positions.

import ./dependencies { Dependency, closure, includes, is_closed, leads_to }
import ./row_keys { RowId }
import ./terms { Rows, agree, dispute, grows_to, matches, shares }

// The picked rows are to get the cells of `new`. The `kept` columns are never blanked, and include
// the new ones. So a correction is a revision that keeps every column.
pub data Revision<Cell: Key + Copy + Owned> {
  rules: List<Dependency>,  // As they were declared, since a cover of them may blank fewer cells.
  picked: Set<RowId>,
  new: List<Cell?>,
  kept: List<Bool>,
}

// Says, for each column, whether its new cell differs from this row's.
pub fn Revision.changed_in(self, row: [Cell]) -> List<Bool> {
  proved require row.size == @new.size
  claim result.size == row.size
  claim every column in 0..row.size { result[column] == @changes(row, column) }

  List.filled_by(row.size, column => @new[column] is some(cell) and cell != row[column])
}

// A blank spreads from any one of a rule's determining columns. So this returns a dependency for
// each of those, and a closure under them adds the blanked columns to the changed ones.
pub fn Revision.blanking(self) -> List<Dependency> {
  proved require @is_well_formed()
  claim @spreads_by(result)

  var blanking = List<Dependency>()
  for at, rule in @rules {
    invariant every step in blanking { step.fits(@new.size) }
    invariant every set: List<Bool> {
      if set.size == @new.size {
        is_closed(blanking, set) == every done in @rules[..at] { @confines(set, done) }
      }
    }

    blanking.append(@blanking_under(rule))
  }

  blanking
}

fn Revision.blanking_under(self, rule: Dependency) -> List<Dependency> {
  proved require rule.fits(@kept.size)
  claim every step in result { step.fits(@kept.size) }
  claim every set: List<Bool> {
    if set.size == @kept.size { is_closed(result, set) == @confines(set, rule) }
  }

  blanked = rule.determined.filter(column => not @kept[column] and not rule.determining.has(column))
  rule.determining.map(cause => Dependency { determining: [cause], determined: blanked })
}

// Returns a row with the new cells put in, and with a gap for each cell that's blanked.
pub fn Revision.blank(self, row: [Cell], blanking: [Dependency]) -> List<Cell?> {
  proved require @is_well_formed(), @spreads_by(blanking), row.size == @new.size
  claim result.size == row.size
  claim every column in 0..row.size {
    if @blanks(row, column) {
      result[column] is none
    } else {
      result[column] == some(@new[column] else row[column])
    }
  }

  changed = @changed_in(row)
  disturbed = closure(blanking, changed)
  proof closure_finds_blanks(self, row, blanking, changed, disturbed)
  List.filled_by(row.size, column => {
    if disturbed[column] and not @kept[column] { none } else { some(@new[column] else row[column]) }
  })
}

// Says, for each column, whether it's new or could be blanked in some row.
pub fn Revision.reach(self, blanking: [Dependency]) -> List<Bool> {
  proved require @is_well_formed(), @spreads_by(blanking)
  claim @stays_within(result)

  closure(blanking, @new.map(cell => cell is not none))
}

// The claims are written in these terms.

pub spec fn Revision.is_well_formed(self) -> Bool {
  @kept.size == @new.size
    and (every column in 0..@new.size { @new[column] is none or @kept[column] })
    and every rule in @rules { rule.fits(@new.size) }
}

pub spec fn Revision.changes(self, row: [Cell], column: Int) -> Bool {
  0 <= column < @new.size
    and column < row.size
    and @new[column] is some(cell)
    and cell != row[column]
}

// Whether this rule blanks nothing outside a set of columns, if those are changed or blanked.
pub spec fn Revision.confines(self, set: [Bool], rule: Dependency) -> Bool {
  every cause in rule.determining {
    every column in rule.determined {
      if set.get(cause) == true and @kept.get(column) == false {
        rule.determining.has(column) or set.get(column) == true
      }
    }
  }
}

// Whether a cell isn't kept, and the rules lead to it from one that changes.
pub spec fn Revision.blanks(self, row: [Cell], column: Int) -> Bool {
  @kept.get(column) == false and every set: List<Bool> {
    if @encloses(set, row) { set.get(column) == true }
  }
}

// Whether a set has each column that changes in this row, and no rule blanks one outside it.
pub spec fn Revision.encloses(self, set: [Bool], row: [Cell]) -> Bool {
  set.size == @new.size
    and (every column in 0..set.size { set[column] or not @changes(row, column) })
    and every rule in @rules { @confines(set, rule) }
}

// Whether these dependencies lead just where blanks spread.
pub spec fn Revision.spreads_by(self, blanking: [Dependency]) -> Bool {
  opaque

  (every step in blanking { step.fits(@new.size) }) and every set: List<Bool> {
    if set.size == @new.size {
      is_closed(blanking, set) == every rule in @rules { @confines(set, rule) }
    }
  }
}

// Whether a set has each new column, and no rule blanks one outside it.
pub spec fn Revision.stays_within(self, set: [Bool]) -> Bool {
  set.size == @new.size
    and (every column in 0..set.size { set[column] or @new[column] is none })
    and every rule in @rules { @confines(set, rule) }
}

// Whether this row's cells in the determining columns imply a cell that differs from a new one.
pub spec fn Revision.upsets(self, row: [Cell], determining: [Size]) -> Bool {
  any column in 0..@new.size {
    @changes(row, column) and leads_to(@rules, determining, column, @new.size)
  }
}

// Whether that's so, and only picked rows support the fact for those cells.
pub spec fn Revision.overturns(self, rows: Rows<Cell>, row: [Cell], determining: [Size]) -> Bool {
  opaque

  @upsets(row, determining) and every id, other in rows {
    if agree(row, other, determining) { @picked.has(id) }
  }
}

// Whether a partial row has all that this rule's facts say of it, apart from overturned ones.
pub spec fn Revision.heeds(self, rows: Rows<Cell>, partial: [Cell?], rule: Dependency) -> Bool {
  every _, row in rows {
    if shares(partial, row, rule.determining) {
      shares(partial, row, rule.determined) or @overturns(rows, row, rule.determining)
    }
  }
}

// Whether a partial row has the new cells and this row's unblanked ones, and heeds every rule.
pub spec fn Revision.allows(self, rows: Rows<Cell>, row: [Cell], partial: [Cell?]) -> Bool {
  opaque

  partial.size == row.size
    and row.size == @new.size
    and (every column in 0..row.size {
      @blanks(row, column) or partial[column] == some(@new[column] else row[column])
    })
    and every rule in @rules { @heeds(rows, partial, rule) }
}

// Whether this is the least such partial row, so that none of its cells is a guess.
pub spec fn Revision.drafts(self, rows: Rows<Cell>, row: [Cell], draft: [Cell?]) -> Bool {
  opaque

  @allows(rows, row, draft) and every other: List<Cell?> {
    if @allows(rows, row, other) { grows_to(draft, other) }
  }
}

// Whether the revision would leave a row with these cells.
pub spec fn Revision.turns_into(self, rows: Rows<Cell>, id: RowId, after: [Cell]) -> Bool {
  opaque

  rows.get(id) is some(row)
    and if @picked.has(id) {
      any draft: List<Cell?> {
        @drafts(rows, row, draft)
          and matches(after, draft)
          and every cell in draft { cell is not none }
      }
    } else {
      after == row
    }
}

// Whether `after` has the same rows as `rows`, each as the revision leaves it.
pub spec fn Revision.gives(self, rows: Rows<Cell>, after: Rows<Cell>) -> Bool {
  every id: RowId {
    if after.get(id) is some(row) { @turns_into(rows, id, row) } else { not rows.has(id) }
  }
}

// Whether a picked row would contradict the facts that stand, however its blanks were filled, or
// else two picked rows would break a rule.
pub spec fn Revision.has_conflict(self, rows: Rows<Cell>) -> Bool {
  any id in @picked {
    rows.get(id) is some(row)
      and (@is_stuck(rows, row) or any other in @picked {
        rows.get(other) is some(rival) and @sets_at_odds(rows, row, rival)
      })
  }
}

pub spec fn Revision.is_stuck(self, rows: Rows<Cell>, row: [Cell]) -> Bool {
  every partial: List<Cell?> { not @allows(rows, row, partial) }
}

pub spec fn Revision.sets_at_odds(self, rows: Rows<Cell>, row: [Cell], rival: [Cell]) -> Bool {
  any first: List<Cell?> {
    @drafts(rows, row, first) and any second: List<Cell?> {
      @drafts(rows, rival, second) and any rule in @rules { dispute(first, second, rule) }
    }
  }
}

// Whether this column would be left blank in a row.
pub spec fn Revision.leaves_blank(self, rows: Rows<Cell>, id: RowId, column: Int) -> Bool {
  rows.get(id) is some(row) and any draft: List<Cell?> {
    @drafts(rows, row, draft) and 0 <= column < draft.size and draft[column] is none
  }
}

// Whether these two rows would become identical.
pub spec fn Revision.merges(self, rows: Rows<Cell>, a: RowId, b: RowId) -> Bool {
  any row: List<Cell> { @turns_into(rows, a, row) and @turns_into(rows, b, row) }
}

proof fn closure_finds_blanks<Cell: Key + Copy + Owned>(
  revision: Revision<Cell>,
  row: [Cell],
  blanking: [Dependency],
  changed: List<Bool>,
  disturbed: List<Bool>,
) {
  require revision.is_well_formed(),
    revision.spreads_by(blanking),
    changed.size == revision.new.size
  require every column in 0..changed.size { changed[column] == revision.changes(row, column) }
  require includes(disturbed, changed), is_closed(blanking, disturbed)
  require every other: List<Bool> {
    if includes(other, changed) and is_closed(blanking, other) { includes(other, disturbed) }
  }

  claim every column in 0..changed.size {
    revision.blanks(row, column) == (disturbed[column] and not revision.kept[column])
  }

  prove revision.encloses(disturbed, row)
  prove every set: List<Bool> {
    if revision.encloses(set, row) { includes(set, changed) and is_closed(blanking, set) }
  }
}
