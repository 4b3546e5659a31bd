// Edits rows in place. The whole edit is planned before any of it is made, and the rows are read
// one at a time, since whole rows repeat the facts that they share.

part of store

// A clash whose rule is a position among the declared rules, and not the store's.
pub data DeclaredClash { clash: Clash }

// What's worked out once for a revision, and then used for each of its rows.
type Guide<Cell: Key + Copy + Owned> { blanking: List<Dependency>, overturned: FactSet<Cell> }

// What a revision does to each index, and to the rows' keys. What it can't affect is left out.
type Plan<Cell: Key + Copy + Owned> {
  moves: List<Move<Cell>?>,
  keys: Map<RowId, List<Cell>>,
  revised: ProofOnly<Rows<Cell>>,
}

pub fn Store.revise(edit self, revision: Revision<Cell>)
    fails Clash | DeclaredClash | Gaps | Duplicate {
  guide = Guide { blanking: revision.blanking(), overturned: @overturned(revision) }
  Plan { moves, keys, revised } = @plan_revision(revision, guide) else fail @gaps(revision, guide)

  // The revised rows keep the rules, so two that have the same key are the same throughout.
  @rows.replace_keys(keys)
  apply_moves(moves, edit @indexes, @whole, revised)
  @whole = revised
}

// Returns none if a blank can't be filled.
fn Store.plan_revision(self, revision: Revision<Cell>, guide: Guide<Cell>) -> Plan<Cell>?
    fails Clash {
  may_change = revision.reach(guide.blanking)
  may_change_key = @key_columns.any(column => may_change[column])
  var moves = empty_moves<Cell>(@rules, may_change), keys = Map<RowId, List<Cell>>()
  var revised = @whole
  for id in revision.picked {
    row = @get(id) else panic("a picked row is there")
    after = without_gaps(@draft(row, revision, guide)) catch Gaps(_) { return none }
    add_to_moves(edit moves, id, row, after)
    if may_change_key { keys[id] = cells_at(after, @key_columns) }
    revised = proof_only(revised.with_entry(id, after))
  }

  Plan { moves, keys, revised }
}

// Returns the facts that only picked rows support, and whose determining cells imply a cell that
// differs from a new one.
fn Store.overturned(self, revision: Revision<Cell>) -> FactSet<Cell> {
  implied = @rules.map(rule => closure_of(revision.rules, rule.determining, @width))
  var overturned = FactSet<Cell> {}
  for id in revision.picked {
    row = @get(id) else panic("a picked row is there")
    changed = revision.changed_in(row)
    for rule, index in @indexes {
      if not overlap(implied[rule], changed) { continue }
      determining = cells_at(row, index.rule.determining)
      rows = index.facts[determining].rows

      // Only a fact's first row checks the others, or the time would be quadratic.
      if rows.key_at(0) == id and revision.picked.has_all(rows) {
        overturned.add(rule, determining)
      }
    }
  }

  overturned
}

// Returns what a picked row is to become, with a gap for each blank that can't be filled. It fails
// if that contradicts a fact that isn't overturned, which covers every fact of an unpicked row.
fn Store.draft(self, row: [Cell], revision: Revision<Cell>, guide: Guide<Cell>) -> List<Cell?>
    fails Clash {
  fill(@indexes, revision.blank(row, guide.blanking), @whole, guide.overturned) catch clash {
    fail @blame(clash, revision.picked)
  }
}

// Makes a clash name an unpicked row of the same fact, if there is one.
fn Store.blame(self, clash: Clash, picked: Set<RowId>) -> Clash {
  if not picked.has(clash.row) { return clash }
  row = @get(clash.row) else panic("a picked row is there")
  index = @indexes[clash.rule]
  for id in index.facts[cells_at(row, index.rule.determining)].rows {
    if not picked.has(id) { return Clash { ..clash, row: id } }
  }

  clash
}

// Returns the columns that are left blank in any picked row, unless there's a clash to report
// first.
fn Store.gaps(self, revision: Revision<Cell>, guide: Guide<Cell>) -> Gaps
    fails Clash | DeclaredClash {
  var is_blank = List.filled(@width, false), witnesses = Map<(Size, List<Cell>), List<RowId>>()
  for id in revision.picked {
    draft = @draft(@get(id) else panic("a picked row is there"), revision, guide)
    for column, cell in draft {
      if cell is none { is_blank[column] = true }
    }

    // The store's rules only imply the declared ones for whole rows, since a gap cuts a chain.
    for at, rule in revision.rules {
      determining = known_cells_at(draft, rule.determining) else continue
      edit others = witnesses.get_or_insert((at, determining), [])

      // A row is only kept as a witness if it has a determined cell that the others all lack.
      var unseen = rule.determined.filter(column => draft[column] is not none)
      for other in others {
        rival = @draft(@get(other) else panic("a picked row is there"), revision, guide)
        if first_dispute(draft, rival, rule.determined) is some(column) {
          fail DeclaredClash { clash: Clash { rule: at, row: other, column } }
        }

        unseen.retain(column => rival[column] is none)
      }

      if not unseen.is_empty() { others.push(id) }
    }
  }

  Gaps {
    columns: List<Size>.filled_by(@width, column => column).filter(column => is_blank[column]),
  }
}

// Returns the first of these columns in which two partial rows both have cells, and those differ.
fn first_dispute<Cell: Key>(a: [Cell?], b: [Cell?], columns: [Size]) -> Size? {
  for column in columns {
    if a[column] is some(cell) and b[column] is some(other) and cell != other { return column }
  }

  none
}
