// The terms and lemmas for the claims in revise.stet. None of this is compiled.

part of store

// Whether a revision is for this store's rules and rows.
pub spec fn Store.suits(self, revision: Revision<Cell>) -> Bool {
  revision.is_well_formed()
    and revision.new.size == @width
    and is_cover(@rules, revision.rules, @width)
    and every id in revision.picked { @whole.has(id) }
}

// Whether `blamed` is the same conflict with a row of the same fact, which is unpicked if any is.
spec fn Store.is_blamed(
  self,
  conflict: RawConflict,
  blamed: RawConflict,
  picked: Set<RowId>,
) -> Bool {
  blamed.determining == conflict.determining
    and blamed.column == conflict.column
    and @whole.get(conflict.row) is some(row)
    and @whole.get(blamed.row) is some(named)
    and agree(row, named, conflict.determining)
    and (not picked.has(blamed.row)
      or (blamed.row == conflict.row and every id, other in @whole {
        if agree(row, other, conflict.determining) { picked.has(id) }
      }))
}

// Whether a revision overturns this fact, of the rule at this position.
spec fn Store.is_overturned(self, revision: Revision<Cell>, at: Int, fact: Fact<Cell>) -> Bool {
  @rules.get(at) is some(rule)
    and fact.rows.size > 0
    and @whole.get(fact.rows.key_at(0)) is some(row)
    and revision.upsets(row, rule.determining)
    and every id in fact.rows { revision.picked.has(id) }
}

// Whether a set has gained just the overturned facts whose first row this is, in so many indexes.
spec fn Store.has_noted(
  self,
  revision: Revision<Cell>,
  id: RowId,
  count: Int,
  before: FactSet<Cell>,
  after: FactSet<Cell>,
) -> Bool {
  every at: Size {
    at >= @indexes.size or every determining, fact in @indexes[at].facts {
      after.holds(at, determining)
        == (before.holds(at, determining)
          or (at < count and @is_overturned(revision, at, fact) and fact.rows.key_at(0) == id))
    }
  }
}

// Whether these are just the facts that a revision overturns.
spec fn Store.are_overturned(self, set: FactSet<Cell>, revision: Revision<Cell>) -> Bool {
  opaque

  every at: Size {
    at >= @rules.size or every _, row in @whole {
      are_within(@rules[at].determining, row.size)
        and set.holds(at, project(row, @rules[at].determining))
          == revision.overturns(@whole, row, @rules[at].determining)
    }
  }
}

spec fn Store.is_guide(self, guide: Guide<Cell>, revision: Revision<Cell>) -> Bool {
  revision.spreads_by(guide.blanking) and @are_overturned(guide.overturned, revision)
}

// Whether a picked row may become `after`, as far as the unpicked rows go.
spec fn Store.is_harmless(self, revision: Revision<Cell>, after: [Cell]) -> Bool {
  opaque

  every rule in @rules {
    every id, other in @whole { revision.picked.has(id) or keep_rule(after, other, rule) }
  }
}

// Whether the revised rows keep the rules, and the plan would store just them.
spec fn Store.can_follow(self, plan: Plan<Cell>) -> Bool {
  (every rule in @rules { obey(plan.revised, rule) })
    and plan.moves.start_from(@rules, @whole)
    and plan.moves.lead_to(plan.revised)
    and every id: RowId {
      if plan.revised.get(id) is some(row) {
        @whole.has(id)
          and row.size == @width
          and @rows.next_key(plan.keys, id) == project(row, @key_columns)
      } else {
        not @whole.has(id) and not plan.keys.has(id)
      }
    }
}

// A fact's rows agree on all that its determining cells imply, so any one can stand for the rest.
proof fn rows_overturn_alike<Cell: Key + Copy + Owned>(
  store: Store<Cell>,
  revision: Revision<Cell>,
  at: Size,
  id: RowId,
) {
  require store.suits(revision), at < store.rules.size, store.whole.has(id)
  claim store.indexes[at].facts.get(project(store.whole[id], store.rules[at].determining))
      is some(fact)
    and store.is_overturned(revision, at, fact)
      == revision.overturns(store.whole, store.whole[id], store.rules[at].determining)

  spec row = store.whole[id]
  spec determining = store.rules[at].determining
  spec first = store.indexes[at].facts[project(row, determining)].rows.key_at(0)
  spec agreed = agreement(row, store.whole[first], store.rules)
  prove is_closed(revision.rules, agreed) and covers(agreed, determining)

  prove revision.upsets(row, determining) == revision.upsets(store.whole[first], determining)
}

// If a fact is overturned, so is any fact of the same row whose determining cells imply its own.
proof fn overturning_spreads_up<Cell: Key + Copy + Owned>(
  store: Store<Cell>,
  revision: Revision<Cell>,
  id: RowId,
  upper: [Size],
  lower: [Size],
) {
  require store.suits(revision), store.whole.has(id)
  require every column in lower { leads_to(revision.rules, upper, column, store.width) }
  require revision.overturns(store.whole, store.whole[id], lower)
  claim revision.overturns(store.whole, store.whole[id], upper)

  spec row = store.whole[id]

  prove every other_id, other in store.whole {
    if agree(row, other, upper) { agree(row, other, lower) }
  } by {
    rows_keep_every_rule(store, id, other_id)
    prove is_closed(revision.rules, agreement(row, other, store.rules))
  }
}

// A partial row that has all that the store's standing facts say has all that a declared one does.
proof fn declared_fact_is_heeded<Cell: Key + Copy + Owned>(
  store: Store<Cell>,
  revision: Revision<Cell>,
  partial: [Cell?],
  rule: Dependency,
  id: RowId,
) {
  require store.suits(revision), revision.rules.has(rule), partial.size == store.width
  require every kept in store.rules { revision.heeds(store.whole, partial, kept) }
  require store.whole.has(id), shares(partial, store.whole[id], rule.determining)
  require not revision.overturns(store.whole, store.whole[id], rule.determining)
  require partial.size <= max_list_size
  claim shares(partial, store.whole[id], rule.determined)

  spec row = store.whole[id]
  spec reached = range_list(0, store.width).map(column => {
    partial[column] == some(row[column])
      and leads_to(revision.rules, rule.determining, column, store.width)
  })

  rules_imply_cover(store.rules, revision.rules, store.width)
  prove every kept in store.rules {
    if covers(reached, kept.determining) { covers(reached, kept.determined) }
  } by {
    if revision.overturns(store.whole, row, kept.determining) {
      overturning_spreads_up(store, revision, id, rule.determining, kept.determining)
    }

    prove shares(partial, row, kept.determining)
    prove shares(partial, row, kept.determined)
    prove every column in kept.determined {
      leads_to(revision.rules, rule.determining, column, store.width)
    }
  }

  // So `reached` has all that the rule determines, since the cover implies the rule.
  prove is_closed(store.rules, reached) and covers(reached, rule.determining)
}

// So a blank is filled the same way from the store's rules as from the declared ones.
proof fn cover_heeds_the_same<Cell: Key + Copy + Owned>(
  store: Store<Cell>,
  revision: Revision<Cell>,
  overturned: FactSet<Cell>,
  partial: [Cell?],
) {
  require store.suits(revision), store.are_overturned(overturned, revision)
  require partial.size == store.width <= max_list_size
  claim heeds_all(partial, store.indexes, store.whole, overturned)
    == every rule in revision.rules { revision.heeds(store.whole, partial, rule) }

  spec rows = store.whole
  prove every at: Size {
    if at < store.rules.size {
      heeds(partial, at, store.indexes[at].rule, rows, overturned)
        == revision.heeds(rows, partial, store.rules[at])
    }
  }

  if heeds_all(partial, store.indexes, rows, overturned) {
    prove every rule in revision.rules { revision.heeds(rows, partial, rule) } by {
      prove every id, row in rows {
        if shares(partial, row, rule.determining)
            and not revision.overturns(rows, row, rule.determining) {
          shares(partial, row, rule.determined)
        }
      } by {
        declared_fact_is_heeded(store, revision, partial, rule, id)
      }
    }
  }

  if every rule in revision.rules { revision.heeds(rows, partial, rule) } {
    prove every kept in store.rules { revision.heeds(rows, partial, kept) } by {
      prove every rule in revision.rules {
        every id, row in rows {
          if is_same_set(rule.determining, kept.determining)
              and revision.overturns(rows, row, rule.determining) {
            revision.overturns(rows, row, kept.determining)
          }
        }
      } by {
        overturning_spreads_up(store, revision, id, kept.determining, rule.determining)
      }
    }
  }
}

// An unpicked row's facts are never overturned, so a finished draft keeps the rules with that row.
proof fn draft_is_harmless<Cell: Key + Copy + Owned>(
  store: Store<Cell>,
  revision: Revision<Cell>,
  reach: List<Bool>,
  row: [Cell],
  draft: [Cell?],
  after: List<Cell>,
) {
  require store.suits(revision), revision.stays_within(reach), reach.size <= max_list_size
  require revision.drafts(store.whole, row, draft), matches(after, draft)
  require every cell in draft { cell is not none }
  claim store.is_harmless(revision, after), differ_within(row, after, reach)

  prove revision.allows(store.whole, row, draft) and revision.encloses(reach, row)
  prove every id, other in store.whole {
    if not revision.picked.has(id) {
      every rule in store.rules { keep_rule(after, other, rule) }
    }
  } by {
    prove every declared in revision.rules { keep_rule(after, other, declared) } by {
      prove not revision.overturns(store.whole, other, declared.determining)
      prove revision.heeds(store.whole, draft, declared)
      prove if agree(after, other, declared.determining) {
        shares(draft, other, declared.determining)
      }
    }
  }
}

// A fact's rows all have its cells, so what contradicts one of them contradicts the rest.
proof fn blame_is_fair<Cell: Key + Copy + Owned>(
  store: Store<Cell>,
  revision: Revision<Cell>,
  given: [Cell?],
  conflict: RawConflict,
  blamed: RawConflict,
) {
  require conflict.rules_out_cells(store.rules, store.whole, given),
    store.is_blamed(conflict, blamed, revision.picked)
  require not revision.overturns(store.whole, store.whole[conflict.row], conflict.determining)
  claim blamed.rules_out_cells(store.rules, store.whole, given)
  claim revision.speaks_for_fact(store.whole, blamed.row, conflict.determining)
}

// A conflict between two revised rows is a true reason to refuse the revision.
proof fn revised_rows_conflict_truly<Cell: Key + Copy + Owned>(
  store: Store<Cell>,
  revision: Revision<Cell>,
  after: Rows<Cell>,
  id: RowId,
  revised: [Cell],
) {
  require revision.picked.has(id), store.whole.has(id), revised.size == store.width
  require store.suits(revision), revision.turns_into(store.whole, id, revised)
  require every other, row in after {
    row.size == store.width
      and revision.picked.has(other)
      and revision.turns_into(store.whole, other, row)
  }

  claim every conflict: RawConflict {
    if conflict.rules_out_row(store.rules, after, revised) {
      revision.is_refuted(store.whole, conflict)
    }
  } by {
    prove revision.turns_into(store.whole, conflict.row, after[conflict.row])
    prove revision.drafts_contradict(
      store.whole,
      store.whole[id],
      store.whole[conflict.row],
      conflict.determining,
      conflict.column,
    )
  }
}

proof fn plan_is_sound<Cell: Key + Copy + Owned>(
  store: Store<Cell>,
  revision: Revision<Cell>,
  moves: Moves<Cell>,
  revised: Rows<Cell>,
) {
  require moves.start_from(store.rules, store.whole), moves.lead_to(revised)
  require every id: RowId { moves.after.has(id) == revision.picked.has(id) }
  require every _, row in moves.after { store.is_harmless(revision, row) }
  claim every rule in store.rules { obey(revised, rule) }

  moves_keep_rules(moves, store.indexes, revised)
}
