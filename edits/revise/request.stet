// What a call of `correct`, `reassign` or `reassign_row` asks for, and which cells it blanks.
// Columns are known by their positions.

import ../../conflicts { RawConflict }
import ../../row_cells { known_columns }
import ../../row_keys { RowId }
import ../../row_terms {
  Rows, agree, grows_to, is_overwritten, matches, partials_contradict, shares,
}
import ../../rules/dependencies { Dependency, closure, is_closed, leads_to, max_list_size }

// The picked rows are to get the cells of `new`. The `kept` columns are never blanked, and include
// the new ones. So a correction is a revision that keeps every column.
pub data Revision<Cell: Key + Copy + Owned> {
  rules: List<Dependency>,  // As they were declared, since a cover of them may blank fewer cells.
  picked: Set<RowId>,
  new: List<Cell?>,
  kept: List<Bool>,
}

// Says, for each column, whether its new cell differs from this row's.
pub fn Revision.changed_in(self, row: [Cell]) -> List<Bool> {
  proved require row.size == @new.size
  claim result.size == row.size
  claim every column in 0..row.size { result[column] == @changes(row, column) }

  List.filled_by(row.size, column => @new[column] is some(cell) and cell != row[column])
}

// A blank spreads from any one of a rule's determining columns. So this returns a dependency for
// each of those, and a closure under them adds the blanked columns to the changed ones.
pub fn Revision.blanking(self) -> List<Dependency> {
  proved require @is_well_formed()
  claim @spreads_by(result)

  var blanking = List<Dependency>()
  for rule in @rules { blanking.append(@blanking_under(rule)) }

  blanking
}

fn Revision.blanking_under(self, rule: Dependency) -> List<Dependency> {
  proved require rule.fits(@kept.size)
  claim every step in result { step.fits(@kept.size) }
  claim every set: List<Bool> {
    if set.size == @kept.size { is_closed(result, set) == @confines(set, rule) }
  }

  blanked = rule.determined.filter(column => not @kept[column] and not rule.determining.has(column))
  rule.determining.map(cause => Dependency { determining: [cause], determined: blanked })
}

// Returns a row with the new cells put in, and with a gap for each cell that's blanked.
pub fn Revision.blank(self, row: [Cell], blanking: [Dependency]) -> List<Cell?> {
  proved require @is_well_formed(), @spreads_by(blanking), row.size == @new.size
  claim @is_blanked(row, result)

  changed = @changed_in(row)
  disturbed = closure(blanking, changed)
  List.filled_by(row.size, column => {
    if disturbed[column] and not @kept[column] { none } else { some(@new[column] else row[column]) }
  })
}

// Says, for each column, whether it's new or could be blanked in some row.
pub fn Revision.reach(self, blanking: [Dependency]) -> List<Bool> {
  proved require @is_well_formed(), @spreads_by(blanking)
  claim @stays_within(result)

  closure(blanking, known_columns(@new))
}

// The claims are written in these terms.

pub spec fn Revision.is_well_formed(self) -> Bool {
  @kept.size == @new.size
    and (every column in 0..@new.size { @new[column] is none or @kept[column] })
    and every rule in @rules { rule.fits(@new.size) }
}

pub spec fn Revision.changes(self, row: [Cell], column: Int) -> Bool {
  0 <= column < @new.size
    and column < row.size
    and @new[column] is some(cell)
    and cell != row[column]
}

// Whether this rule blanks nothing outside a set of columns, if those are changed or blanked.
pub spec fn Revision.confines(self, set: [Bool], rule: Dependency) -> Bool {
  every cause in rule.determining {
    every column in rule.determined {
      if set.get(cause) == true and @kept.get(column) == false {
        rule.determining.has(column) or set.get(column) == true
      }
    }
  }
}

// Whether a cell isn't kept, and the rules lead to it from one that changes.
pub spec fn Revision.blanks(self, row: [Cell], column: Int) -> Bool {
  @kept.get(column) == false and every set: List<Bool> {
    if @encloses(set, row) { set.get(column) == true }
  }
}

// Whether a partial row is this row with the new cells put in, and the blanked ones taken out.
pub spec fn Revision.is_blanked(self, row: [Cell], partial: [Cell?]) -> Bool {
  partial.size == @new.size and row.size == @new.size and every column in 0..row.size {
    if @blanks(row, column) {
      partial[column] is none
    } else {
      partial[column] == some(@new[column] else row[column])
    }
  }
}

// Whether a set has each column that changes in this row, and no rule blanks one outside it.
pub spec fn Revision.encloses(self, set: [Bool], row: [Cell]) -> Bool {
  set.size == @new.size
    and (every column in 0..set.size { set[column] or not @changes(row, column) })
    and every rule in @rules { @confines(set, rule) }
}

// Whether these dependencies lead just where blanks spread.
pub spec fn Revision.spreads_by(self, blanking: [Dependency]) -> Bool {
  opaque

  (every step in blanking { step.fits(@new.size) }) and every set: List<Bool> {
    if set.size == @new.size {
      is_closed(blanking, set) == every rule in @rules { @confines(set, rule) }
    }
  }
}

// Whether a set has each new column, and no rule blanks one outside it.
pub spec fn Revision.stays_within(self, set: [Bool]) -> Bool {
  set.size == @new.size
    and (every column in 0..set.size { set[column] or @new[column] is none })
    and every rule in @rules { @confines(set, rule) }
}

// Whether this row's cells in the determining columns imply a cell that differs from a new one.
pub spec fn Revision.upsets(self, row: [Cell], determining: [Size]) -> Bool {
  any column in 0..@new.size {
    @changes(row, column) and leads_to(@rules, determining, column, @new.size)
  }
}

// Whether only picked rows support this row's fact for the determining columns.
pub spec fn Revision.picks_all(self, rows: Rows<Cell>, row: [Cell], determining: [Size]) -> Bool {
  every id, other in rows {
    if agree(row, other, determining) { @picked.has(id) }
  }
}

pub spec fn Revision.overturns(self, rows: Rows<Cell>, row: [Cell], determining: [Size]) -> Bool {
  opaque

  @upsets(row, determining) and @picks_all(rows, row, determining)
}

// Whether a partial row has all that this rule's facts say of it, apart from overturned ones.
pub spec fn Revision.heeds(self, rows: Rows<Cell>, partial: [Cell?], rule: Dependency) -> Bool {
  every _, row in rows {
    if shares(partial, row, rule.determining) {
      shares(partial, row, rule.determined) or @overturns(rows, row, rule.determining)
    }
  }
}

// Whether a partial row has the new cells and this row's unblanked ones, and heeds every rule.
pub spec fn Revision.allows(self, rows: Rows<Cell>, row: [Cell], partial: [Cell?]) -> Bool {
  opaque

  partial.size == row.size
    and row.size == @new.size
    and (every column in 0..row.size {
      @blanks(row, column) or partial[column] == some(@new[column] else row[column])
    })
    and every rule in @rules { @heeds(rows, partial, rule) }
}

// Whether this is the least such partial row, so that none of its cells is a guess.
pub spec fn Revision.drafts(self, rows: Rows<Cell>, row: [Cell], draft: [Cell?]) -> Bool {
  opaque

  @allows(rows, row, draft) and every other: List<Cell?> {
    if @allows(rows, row, other) { grows_to(draft, other) }
  }
}

// Whether the revision would leave a row with these cells.
pub spec fn Revision.turns_into(self, rows: Rows<Cell>, id: RowId, after: [Cell]) -> Bool {
  opaque

  rows.get(id) is some(row)
    and if @picked.has(id) {
      any draft: List<Cell?> {
        @drafts(rows, row, draft)
          and matches(after, draft)
          and every cell in draft { cell is not none }
      }
    } else {
      after == row
    }
}

// Whether `after` has the same rows as `rows`, each as the revision leaves it.
pub spec fn Revision.gives(self, rows: Rows<Cell>, after: Rows<Cell>) -> Bool {
  every id: RowId {
    if after.get(id) is some(row) { @turns_into(rows, id, row) } else { not rows.has(id) }
  }
}

// Whether a conflict is a true reason to refuse the revision.
pub spec fn Revision.is_refuted(self, rows: Rows<Cell>, conflict: RawConflict) -> Bool {
  opaque

  conflict.is_under(@rules) and rows.get(conflict.row) is some(other) and any id in @picked {
    rows.get(id) is some(row)
      and ((@runs_into(rows, row, conflict)
          and @speaks_for_fact(rows, conflict.row, conflict.determining))
        or (@picked.has(conflict.row)
          and @drafts_contradict(rows, row, other, conflict.determining, conflict.column)))
  }
}

// Whether a row contradicts the standing facts however its blanks are filled, and this is one way.
pub spec fn Revision.runs_into(self, rows: Rows<Cell>, row: [Cell], conflict: RawConflict) -> Bool {
  (every partial: List<Cell?> { not @allows(rows, row, partial) }) and any blanked: List<Cell?> {
    @is_blanked(row, blanked) and conflict.rules_out_cells(@rules, rows, blanked)
  }
}

// Whether a row's fact isn't overturned, and the row is unpicked if any of that fact's rows is.
pub spec fn Revision.speaks_for_fact(
  self,
  rows: Rows<Cell>,
  id: RowId,
  determining: [Size],
) -> Bool {
  rows.get(id) is some(row)
    and (not @picked.has(id)
      or (not @overturns(rows, row, determining) and @picks_all(rows, row, determining)))
}

// Whether two rows' drafts agree on the determining columns, and have different cells in this one.
pub spec fn Revision.drafts_contradict(
  self,
  rows: Rows<Cell>,
  row: [Cell],
  other: [Cell],
  determining: [Size],
  column: Size,
) -> Bool {
  any first: List<Cell?> {
    @drafts(rows, row, first) and any second: List<Cell?> {
      @drafts(rows, other, second) and partials_contradict(first, second, determining, column)
    }
  }
}

// Whether this column would be left blank in a row.
pub spec fn Revision.leaves_blank(self, rows: Rows<Cell>, id: RowId, column: Int) -> Bool {
  rows.get(id) is some(row) and any draft: List<Cell?> {
    @drafts(rows, row, draft) and 0 <= column < draft.size and draft[column] is none
  }
}

pub spec fn Revision.is_incomplete(self, rows: Rows<Cell>) -> Bool {
  any id in @picked {
    any column: Size { @leaves_blank(rows, id, column) }
  }
}

// Whether some columns would be left blank in the picked rows, and these are they.
pub spec fn Revision.leaves_just(self, rows: Rows<Cell>, columns: [Size]) -> Bool {
  not columns.is_empty() and every column: Size {
    columns.has(column) == any id in @picked { @leaves_blank(rows, id, column) }
  }
}

// Whether these two rows would become identical.
pub spec fn Revision.merges(self, rows: Rows<Cell>, a: RowId, b: RowId) -> Bool {
  any row: List<Cell> { @turns_into(rows, a, row) and @turns_into(rows, b, row) }
}

// A row has just one draft, so that one says all there is to say of it.
pub proof fn draft_is_unique<Cell: Key + Copy + Owned>(
  revision: Revision<Cell>,
  rows: Rows<Cell>,
  id: RowId,
  draft: List<Cell?>,
) {
  require rows.has(id), revision.drafts(rows, rows[id], draft), draft.size <= max_list_size
  claim every other: List<Cell?> {
    if revision.drafts(rows, rows[id], other) { other == draft }
  }

  claim every column: Size {
    revision.leaves_blank(rows, id, column) == (column < draft.size and draft[column] is none)
  }
}

// A correction blanks nothing, so it just puts the new cells in.
pub proof fn keeping_all_overwrites<Cell: Key + Copy + Owned>(
  revision: Revision<Cell>,
  rows: Rows<Cell>,
) {
  require every is_kept in revision.kept { is_kept }
  claim not revision.is_incomplete(rows)
  claim every id: RowId {
    every after: List<Cell> {
      if revision.turns_into(rows, id, after) {
        rows.get(id) is some(row)
          and if revision.picked.has(id) {
            is_overwritten(row, after, revision.new)
          } else {
            after == row
          }
      }
    }
  }
}

// A blank is only filled from a standing fact, or else the draft without it would be a lesser one.
pub proof fn filled_blank_has_support<Cell: Key + Copy + Owned>(
  revision: Revision<Cell>,
  rows: Rows<Cell>,
  row: [Cell],
  draft: List<Cell?>,
  column: Size,
) {
  require revision.drafts(rows, row, draft), column < draft.size <= max_list_size
  require revision.blanks(row, column), draft[column] is not none
  claim any rule in revision.rules {
    rule.determined.has(column) and not rule.determining.has(column) and any _, witness in rows {
      shares(draft, witness, rule.determining)
        and shares(draft, witness, rule.determined)
        and not revision.overturns(rows, witness, rule.determining)
    }
  }

  spec lesser = draft.with_item_at(column, none)
  prove revision.allows(rows, row, draft) and not revision.allows(rows, row, lesser)
}
