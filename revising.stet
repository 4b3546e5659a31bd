// Edits rows in place. The whole edit is planned before any of it is made, and the rows are read
// one at a time, since whole rows repeat the facts that they share.

part of store

// What a revision does to each index, and to the rows' keys. What it can't affect is left out.
type Plan<Cell: Key + Copy + Owned> {
  moves: List<Move<Cell>?>,
  keys: Map<RowId, List<Cell>>,
  revised: ProofOnly<Rows<Cell>>,
}

pub fn Store.revise(edit self, revision: Revision<Cell>) fails Clash | Duplicate {
  Plan { moves, keys, revised } = take @plan_revision(revision)

  // The revised rows keep the rules, so two that have the same key are the same throughout.
  @rows.replace_keys(keys)
  apply_moves(moves, edit @indexes, @whole, revised)
  @whole = revised
}

fn Store.plan_revision(self, revision: Revision<Cell>) -> Plan<Cell> fails Clash {
  overturned = @overturned(revision)
  may_change = revision.new.map(cell => cell is not none)
  may_change_key = @key_columns.any(column => may_change[column])
  var moves = empty_moves<Cell>(@rules, may_change), keys = Map<RowId, List<Cell>>()
  var revised = @whole
  for id in revision.picked {
    row = @get(id) else panic("a picked row is there")
    draft = @draft(row, revision, overturned)
    after = without_gaps(draft) catch _ { panic("no cell is blanked") }
    add_to_moves(edit moves, id, row, after)
    if may_change_key { keys[id] = cells_at(after, @key_columns) }
    revised = proof_only(revised.with_entry(id, after))
  }

  Plan { moves, keys, revised }
}

// Returns the facts that only picked rows support, and whose determining cells imply a cell that
// differs from a new one.
fn Store.overturned(self, revision: Revision<Cell>) -> FactSet<Cell> {
  implied = @rules.map(rule => {
    closure(@rules, List.filled_by(@width, column => rule.determining.has(column)))
  })

  var overturned = FactSet<Cell> {}
  for id in revision.picked {
    row = @get(id) else panic("a picked row is there")
    changed = revision.changed_in(row)
    for rule, index in @indexes {
      if not overlap(implied[rule], changed) { continue }
      determining = cells_at(row, index.rule.determining)
      rows = index.facts[determining].rows

      // Only a fact's first row checks the others, or the time would be quadratic.
      if rows.key_at(0) == id and revision.picked.has_all(rows) {
        overturned.add(rule, determining)
      }
    }
  }

  overturned
}

// Returns what a picked row is to become. It fails if that contradicts a fact that isn't
// overturned, as none is that an unpicked row supports.
fn Store.draft(
  self,
  row: [Cell],
  revision: Revision<Cell>,
  overturned: FactSet<Cell>,
) -> List<Cell?> fails Clash {
  edited = List<Cell?>.filled_by(@width, column => some(revision.new[column] else row[column]))
  fill(@indexes, edited, @whole, overturned) catch clash { fail @blame(clash, revision.picked) }
}

// Makes a clash name an unpicked row of the same fact, if there is one.
fn Store.blame(self, clash: Clash, picked: Set<RowId>) -> Clash {
  if not picked.has(clash.row) { return clash }
  row = @get(clash.row) else panic("a picked row is there")
  index = @indexes[clash.rule]
  for id in index.facts[cells_at(row, index.rule.determining)].rows {
    if not picked.has(id) { return Clash { ..clash, row: id } }
  }

  clash
}
