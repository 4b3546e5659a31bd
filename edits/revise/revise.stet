// Carries out a *revision*, which is a call of `correct`, `reassign` or `reassign_row`. The whole
// edit is planned before any of it is made, and the rows are read one at a time, since whole rows
// repeat the facts that they share.
//
// Unlike a change's rows, the picked ones may each get different cells, and may come to contradict
// or equal each other. So each is drafted and checked by itself. ../change/change.stet says what
// `change` saves by not doing that.

part of store

// What's worked out once for a revision, and then used for each of its rows.
type Guide<Cell: Key + Copy + Owned> { blanking: List<Dependency>, overturned: FactSet<Cell> }

// What a revision does to each index, and to the rows' keys. What it can't affect is left out.
type Plan<Cell: Key + Copy + Owned> {
  moves: Moves<Cell>,
  keys: Map<RowId, List<Cell>>,
  revised: ProofOnly<Rows<Cell>>,
}

pub fn Store.revise(edit self, revision: Revision<Cell>) fails RawConflict | Gaps | Duplicate {
  proved require @suits(revision)
  claim if fails { identical(self, old self) } else { revision.gives(old @whole, @whole) }
  claim @last_number() == (old self).last_number()

  // A revision is only refused for a reason that's true.
  claim if fails RawConflict(conflict) {
    conflict.is_under(revision.rules) and revision.is_refuted(old @whole, conflict)
  }

  claim if fails Gaps(gaps) { revision.leaves_just(old @whole, gaps.columns) }
  claim if fails Duplicate(e) {
    e.row < e.other and revision.merges(old @whole, e.row, e.other)
  }

  guide = Guide { blanking: revision.blanking(), overturned: @overturned(revision) }
  Plan { moves, keys, revised } =
    @plan_revision(revision, guide) else @fail_with_conflict_or_gaps(revision, guide)

  // The revised rows keep the rules, so two that have the same key are the same throughout.
  prove every a: RowId {
    every b: RowId {
      if @rows.would_share(keys, a, b) { revision.merges(@whole, a, b) }
    }
  } by {
    key_settles_row(revised[a], revised[b], @rules, @key_columns)
  }

  @rows.replace_keys(keys)
  moves.apply(edit @indexes, revised)
  @whole = revised
}

// Returns none if a blank can't be filled.
fn Store.plan_revision(self, revision: Revision<Cell>, guide: Guide<Cell>) -> Plan<Cell>?
    fails RawConflict {
  proved require @suits(revision), @is_guide(guide, revision)
  claim if fails RawConflict(conflict) { revision.is_refuted(@whole, conflict) }
  claim if succeeds {
    if result is some(plan) {
      @can_follow(plan) and revision.gives(@whole, plan.revised)
    } else {
      revision.is_incomplete(@whole)
    }
  }

  reach = revision.reach(guide.blanking)
  reaches_key = has_one_of(reach, @key_columns)
  var moves = Moves.new(@indexes, reach, @whole), keys = Map<RowId, List<Cell>>()
  for id in revision.picked {
    invariant moves.start_from(@rules, @whole) and moves.reach == reach
    invariant every done: RowId {
      if revision.picked.has(done) and not _rest.has(done) {
        moves.after.has(done) and keys.has(done) == reaches_key
      } else {
        not moves.after.has(done) and not keys.has(done)
      }
    }

    invariant every done, cells in moves.after {
      cells.size == @width
        and revision.turns_into(@whole, done, cells)
        and @is_harmless(revision, cells)
        and differ_within(@whole[done], cells, reach)
        and if reaches_key { keys.get(done) == project(cells, @key_columns) }
    }

    row = @get(id) else panic("a picked row is there")
    draft = @draft(row, revision, guide)
    proof draft_is_unique(revision, @whole, id, draft)
    spec drafted = draft
    revised = without_gaps(draft) catch Gaps(gaps) {
      prove revision.leaves_blank(@whole, id, gaps.columns[0])
      return none
    }

    proof draft_is_harmless(self, revision, reach, row, drafted, revised)
    prove revision.turns_into(@whole, id, revised)
    proof revised_rows_conflict_truly(self, revision, moves.after, id, revised)
    moves.check_against_added(revised)
    moves.add(id, row, revised)
    if reaches_key { keys[id] = cells_at(revised, @key_columns) }
  }

  revised: ProofOnly<Rows<Cell>> = proof_only(@whole.union(moves.after))
  proof plan_is_sound(self, revision, moves, revised)
  Plan { moves, keys, revised }
}

// Returns the facts that only picked rows support, and whose determining cells imply a cell that
// differs from a new one.
fn Store.overturned(self, revision: Revision<Cell>) -> FactSet<Cell> {
  proved require @suits(revision)
  claim @are_overturned(result, revision)

  implied = @rules.map(rule => closure_of(revision.rules, rule.determining, @width))
  var overturned = FactSet<Cell> {}
  for id in revision.picked {
    invariant every at: Size {
      at >= @indexes.size or every determining, fact in @indexes[at].facts {
        overturned.holds(at, determining)
          == (@is_overturned(revision, at, fact) and not _rest.has(fact.rows.key_at(0)))
      }
    }

    @note_overturned(id, revision, implied, edit overturned)
  }

  prove every at: Size {
    every id: RowId {
      if at < @rules.size and @whole.get(id) is some(row) {
        overturned.holds(at, project(row, @rules[at].determining))
          == revision.overturns(@whole, row, @rules[at].determining)
      }
    }
  } by {
    rows_overturn_alike(self, revision, at, id)
  }

  overturned
}

// Adds the overturned facts whose first row this is. If each of a fact's rows checked the others,
// the time would be quadratic. `implied` has the closure of each rule's determining columns.
fn Store.note_overturned(
  self,
  id: RowId,
  revision: Revision<Cell>,
  implied: [List<Bool>],
  edit overturned: FactSet<Cell>,
) {
  proved require @whole.has(id), revision.new.size == @width
  proved require implied.size == @rules.size and every at, set in implied {
    set.size == @width and every column in 0..@width {
      set[column] == leads_to(revision.rules, @rules[at].determining, column, @width)
    }
  }

  claim @has_noted(revision, id, @indexes.size, old overturned, overturned)

  row = @get(id) else panic("a picked row is there")
  changed = revision.changed_in(row)
  for rule, index in @indexes {
    invariant @has_noted(revision, id, rule, old overturned, overturned)

    prove overlap(implied[rule], changed) == revision.upsets(row, index.rule.determining)
    if not overlap(implied[rule], changed) { continue }
    rows = index.supporters(id, row, @whole)
    if rows.key_at(0) == id and revision.picked.has_all(rows) {
      overturned.add(rule, cells_at(row, index.rule.determining))
    }
  }
}

// Returns what a picked row is to become, with a gap for each blank that can't be filled. It fails
// if that contradicts a fact that isn't overturned, which covers every fact of an unpicked row.
fn Store.draft(self, row: [Cell], revision: Revision<Cell>, guide: Guide<Cell>) -> List<Cell?>
    fails RawConflict {
  proved require @suits(revision), @is_guide(guide, revision)
  proved require any id in revision.picked { @whole.get(id) == row }
  claim if succeeds {
    result.size == @width and revision.drafts(@whole, row, result)
  }

  claim if fails RawConflict(conflict) { revision.is_refuted(@whole, conflict) }

  blanked = revision.blank(row, guide.blanking)
  spec blanked_row = blanked
  prove every partial: List<Cell?> {
    revision.allows(@whole, row, partial)
      == (grows_to(blanked, partial) and heeds_all(partial, @indexes, @whole, guide.overturned))
  } by {
    if partial.size == @width {
      cover_heeds_the_same(self, revision, guide.overturned, partial)
    }
  }

  fill(@indexes, blanked, @whole, guide.overturned) catch conflict {
    spec found = conflict
    blamed = @blame(conflict, revision.picked)
    proof blame_is_fair(self, revision, blanked_row, found, blamed)
    proof cover_refuses_no_more(@rules, revision.rules, @whole, blanked_row, blamed)
    fail blamed
  }
}

// Makes a conflict name an unpicked row of the same fact, if there is one.
fn Store.blame(self, take conflict: RawConflict, picked: Set<RowId>) -> RawConflict {
  proved require @whole.has(conflict.row)
  proved require any index in @indexes { index.rule.determining == conflict.determining }
  claim @is_blamed(old conflict, result, picked)

  if not picked.has(conflict.row) { return conflict }
  row = @get(conflict.row) else panic("a picked row is there")
  index = @indexes.first_where(other => other.rule.determining == conflict.determining)
    else panic("the fact came from an index")
  for id in index.supporters(conflict.row, row, @whole) {
    if not picked.has(id) { return RawConflict { ..conflict, row: id } }
  }

  conflict
}

// Refuses a revision that leaves a blank unfilled. A conflict is reported ahead of that, so this
// looks for one, and otherwise fails with the columns that are left blank in any picked row.
fn Store.fail_with_conflict_or_gaps(self, revision: Revision<Cell>, guide: Guide<Cell>) -> never
    fails RawConflict | Gaps {
  proved require @suits(revision), @is_guide(guide, revision), revision.is_incomplete(@whole)
  claim if fails Gaps(found) { revision.leaves_just(@whole, found.columns) }
  claim if fails RawConflict(conflict) { revision.is_refuted(@whole, conflict) }

  var blanks = Set<Size>(), summary = Summary<Cell>.new(@width)
  for id in revision.picked {
    invariant every column in blanks {
      any done in revision.picked { revision.leaves_blank(@whole, done, column) }
    }

    invariant every done in revision.picked {
      every column: Size {
        if not _rest.has(done) and revision.leaves_blank(@whole, done, column) {
          blanks.has(column)
        }
      }
    }

    row = @get(id) else panic("a picked row is there")
    draft = @draft(row, revision, guide)
    summary.add(row, draft)
    proof draft_is_unique(revision, @whole, id, draft)
    _ = without_gaps(draft) catch Gaps(gaps) { blanks.extend(gaps.columns) }
  }

  at_risk = summary.rules_at_risk(revision.rules)
  if not at_risk.is_empty() { @compare_drafts(at_risk, revision, guide) }
  fail Gaps { columns: blanks.keys().sorted() }
}

// Fails if two picked rows' drafts break one of these rules.
fn Store.compare_drafts(self, rules: [Dependency], revision: Revision<Cell>, guide: Guide<Cell>)
    fails RawConflict {
  proved require @suits(revision), @is_guide(guide, revision)
  proved require every rule in rules { is_declared(rule, revision.rules, @width) }
  claim if fails RawConflict(conflict) { revision.is_refuted(@whole, conflict) }

  var witnesses = Witnesses<Cell>.new(rules)
  for id in revision.picked {
    invariant witnesses.rules == rules and every done, drafted in witnesses.drafts {
      revision.picked.has(done)
        and not _rest.has(done)
        and drafted.size == @width
        and revision.drafts(@whole, @whole[done], drafted)
    }

    draft = @draft(@get(id) else panic("a picked row is there"), revision, guide)
    conflict = witnesses.add(id, draft) else continue

    // A program that adds the package needs this step (test/importer.sh).
    proof conflict_is_declared(conflict, rules, revision.rules, @width)
    prove revision.drafts_contradict(
      @whole,
      @whole[id],
      @whole[conflict.row],
      conflict.determining,
      conflict.column,
    )
    fail conflict
  }
}
