// Carries out a call of `change`.
//
// This shares Moves with ../revise, but isn't a revision, since it can rely on more. The given
// columns determine the new ones, so the rows all had the same cells there, and can't come to
// contradict each other or to equal any row. Three differences follow, and each saves time or
// memory:
// - A fact that's stored in one place is rewritten there, without a visit to its rows.
// - Otherwise it looks for a conflict once for each fact, where a revision does for each row.
// - It replaces keys one at a time, where a revision holds them all to look for duplicates. For
//   half of 500,000 rows, that was a peak of 187 MB in place of 253 MB.

part of store

// The ways that some cells can fail to describe a change to a fact.
pub type NotAChange = not_determined(Size) | unknown_fact

// Puts the cells of `new` in each row that has those of `wanted`, and returns how many rows that
// is.
pub fn Store.change(edit self, wanted: [Cell?], new: [Cell?]) -> Size
    fails RawConflict | NotAChange {
  require wanted.size == @width, new.size == @width
  proved require are_apart(wanted, new)
  claim if fails { identical(self, old self) } else { is_changed(old @whole, @whole, wanted, new) }
  claim if succeeds { result > 0 and is_match_count(result, old @whole, wanted) }
  claim if succeeds { (old self).is_a_change(wanted, new) }
  claim @last_number() == (old self).last_number()

  // A change is only refused for a reason that's true.
  claim if fails RawConflict(conflict) {
    conflict.rules_out_change(old @rules, old @whole, wanted, new)
  }

  claim if fails NotAChange(reason) { (old self).is_reason_not_to_change(reason, wanted, new) }

  // A fact that's stored in one place is changed there, without a visit to its rows.
  claim if any rule in 0..old @rules.size {
    (old self).is_sole_fact(rule, wanted, new.map(cell => cell is not none))
  } {
    Store.change_rows never called
  }

  @check_determined(wanted, new)
  reach = known_columns(new)
  (rule, determining) = @sole_fact(wanted, reach) else return @change_rows(wanted, new, reach)
  changed: ProofOnly<Rows<Cell>> = proof_only(with_change(@whole, wanted, new))
  prove every at, index in @indexes { at == rule or index.describes(changed) } by {
    if at != rule { unreached_index_holds(index, @whole, changed, reach) }
  }

  prove if @indexes[rule].facts.get(determining) is some(fact) {
    are_matches(fact.rows.keys(), @whole, wanted)
  }

  count =
    @indexes[rule].rewrite(determining, new, @whole, changed) else fail NotAChange.unknown_fact
  @whole = changed
  count
}

fn Store.check_determined(self, wanted: [Cell?], new: [Cell?]) fails NotAChange {
  proved require wanted.size == @width, are_apart(wanted, new)
  claim if fails NotAChange(reason) { @is_reason_not_to_change(reason, wanted, new) }
  claim if succeeds {
    is_one_fact(@whole, wanted, new) and @is_a_change(wanted, new)
  }

  determined = closure(@rules, known_columns(wanted))
  for column, cell in new {
    if cell is not none and not determined[column] { fail :not_determined(column) }
  }

  spec given = wanted.map(cell => cell is not none)
  prove every _, a in @whole {
    every _, b in @whole {
      if matches(a, wanted) and matches(b, wanted) {
        includes(agreement(a, b, @rules), given) and includes(agreement(a, b, @rules), determined)
      }
    }
  }
}

// If a change is to just one fact, and its columns are stored nowhere else, no row has to be
// visited and there can be no conflict. Returns that fact's rule and its determining cells.
fn Store.sole_fact(self, wanted: [Cell?], reach: [Bool]) -> (Size, List<Cell>)? {
  proved require wanted.size == @width, reach.size == @width
  claim (result is not none) == any rule in 0..@rules.size { @is_sole_fact(rule, wanted, reach) }
  claim if result is some((rule, determining)) {
    @is_sole_fact(rule, wanted, reach)
      and is_projection(determining, wanted, @rules[rule].determining)
  }

  if has_one_of(reach, @key_columns) { return none }
  rule = try @sole_rule(reach)

  // Any other wanted cell might pick only some of the fact's rows.
  columns = @indexes[rule].rule.determining
  for column, cell in wanted {
    if cell is not none and not columns.has(column) { return none }
  }

  (rule, try known_cells_at(wanted, columns))
}

// Returns the position of the rule that has a column of `reach`, if there's just one.
fn Store.sole_rule(self, reach: [Bool]) -> Size? {
  proved require reach.size == @width
  claim if result is some(rule) {
    @is_sole_rule(rule, reach)
  } else {
    every rule in 0..@rules.size { not @is_sole_rule(rule, reach) }
  }

  // If a closure calls `touches`, an importer's proof can fail (slow/changing_cells.sh).
  var found: Size? = none
  for at, index in @indexes {
    invariant if found is some(rule) { rule < at }
    invariant every done in 0..at { (found == done) != @rules[done].avoids(reach) }

    if not index.rule.touches(reach) { continue }
    if found is not none { return none }
    found = at
  }

  found
}

fn Store.change_rows(edit self, wanted: [Cell?], new: [Cell?], reach: [Bool]) -> Size
    fails RawConflict | NotAChange {
  proved require wanted.size == @width, is_one_fact(@whole, wanted, new), are_apart(wanted, new)
  proved require are_columns_of(reach, new)
  claim if fails { identical(self, old self) } else { is_changed(old @whole, @whole, wanted, new) }
  claim if succeeds { result > 0 and is_match_count(result, old @whole, wanted) }
  claim if fails RawConflict(conflict) {
    conflict.rules_out_change(old @rules, old @whole, wanted, new)
  }

  claim if fails NotAChange(reason) { (old self).is_reason_not_to_change(reason, wanted, new) }
  claim @last_number() == (old self).last_number()

  ids = @find(wanted)
  if ids.is_empty() { fail NotAChange.unknown_fact }
  changed: ProofOnly<Rows<Cell>> = proof_only(with_change(@whole, wanted, new))
  prove every rule in @rules { keep_together(ids, changed, rule) } by {
    changed_rows_keep_together(ids, @whole, changed, wanted, new, rule)
  }

  moves = @plan_change(ids, new, reach, changed)
  moves.check_against_unedited(@indexes)
  proof moves_keep_rules(moves, @indexes, changed)
  proof changed_keys_are_free(self, ids, wanted, new, changed)
  moves.apply(edit @indexes, changed)
  if has_one_of(reach, @key_columns) { @rows.overwrite_keys(ids, cells_at(new, @key_columns)) }
  @whole = changed
  ids.size
}

// Works out what it would do to each index to put the cells of `new` in these rows. It reads them
// one at a time, since whole rows repeat the facts that they share.
fn Store.plan_change(
  self,
  ids: [RowId],
  new: [Cell?],
  reach: [Bool],
  changed: ProofOnly<Rows<Cell>>,
) -> Moves<Cell> {
  proved require new.size == @width, are_columns_of(reach, new), ids.all_distinct(id => id)
  proved require are_overwritten(ids, @whole, changed, new)
  proved require every rule in @rules { keep_together(ids, changed, rule) }
  claim result.start_from(@rules, @whole)
  claim every id: RowId {
    result.after.get(id) == if ids.has(id) { changed.get(id) } else { none }
  }

  var moves = Moves.new(@indexes, reach, @whole)
  for done, id in ids {
    invariant moves.start_from(@rules, @whole) and moves.reach == reach
    invariant every other: RowId {
      moves.after.get(other) == if ids[..done].has(other) { changed.get(other) } else { none }
    }

    row = @get(id) else panic("a row that was found is there")
    after = overwritten(row, new)
    prove changed.get(id) == after and not ids[..done].has(id)
    prove every rule in @rules { admits(rule, moves.after, after) }
    moves.add(id, row, after)
  }

  moves
}
