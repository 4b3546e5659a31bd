// Looks for two picked rows whose drafts break a rule with each other, when some drafts have gaps.
//
// This goes by the declared rules, since a gap can cut the chain through which the store's rules
// imply one. There may be many of those, so a Summary first rules out all that can't be broken.

import ../../conflicts { RawConflict }
import ../../row_cells { cells_at, known_cells_at }
import ../../row_keys { RowId }
import ../../row_terms { is_projection, partials_contradict, project }
import ../../rules/cover { declares, merged }
import ../../rules/dependencies { Dependency, closure_of, has_one_of }
import ./pool { Pool }

// What the drafts have in each column. A gap counts for nothing here.
pub type Summary<Cell: Key + Copy + Owned> {
  pub readonly width: Size,
  first: List<Cell?>,
  varied: List<Bool>,   // Whether two drafts have different cells.
  altered: List<Bool>,  // Whether a draft has a different cell from its row.
}
  claim @first.size == @width and @varied.size == @width and @altered.size == @width

pub fn Summary.new(width: Size) -> Summary<Cell> {
  claim result.width == width

  Summary {
    width,
    first: List<Cell?>.filled(width, none),
    varied: List.filled(width, false),
    altered: List.filled(width, false),
  }
}

pub fn Summary.add(edit self, row: [Cell], draft: [Cell?]) {
  proved require row.size == @width, draft.size == @width

  for column, drafted in draft {
    cell = drafted else continue
    if cell != row[column] { @altered[column] = true }
    if @first[column] is none { @first[column] = drafted }
    if drafted != @first[column] { @varied[column] = true }
  }
}

// Returns the parts of the rules that the drafts might break, joined by their determining columns.
pub fn Summary.rules_at_risk(self, rules: [Dependency]) -> List<Dependency> {
  proved require every rule in rules { rule.fits(@width) }
  claim every rule in result { is_declared(rule, rules, @width) }

  var at_risk = List<Dependency>()
  for rule in merged(rules, proof_only(@width)) {
    // This only saves a closure.
    if not has_one_of(@varied, rule.determined) { continue }

    // If two drafts agree on the unaltered determining columns, so did their rows. Those then
    // agreed on all that these columns determine, and still do where that's unaltered too.
    agreed = closure_of(rules, rule.determining.filter(column => not @altered[column]), @width)
    determined =
      rule.determined.filter(column => @varied[column] and (@altered[column] or not agreed[column]))
    if not determined.is_empty() {
      at_risk.push(Dependency { determining: rule.determining, determined })
    }
  }

  at_risk
}

type Drafts<Cell> = SpecMap<RowId, List<Cell?>>

// A row, and the number in the pool of its draft's determined cells under some rule.
type Witness { row: RowId, cells: Size }

// For a rule's position and some determining cells, rows whose drafts have those. A row is only
// listed if it has a determined cell that the earlier ones lack, so there are few. Their cells are
// pooled, or else one that they share would be copied for each.
pub type Witnesses<Cell: Key + Copy + Owned> {
  pub readonly rules: List<Dependency>,
  by_fact: Map<(Size, List<Cell>), List<Witness>> = Map(),
  pool: Pool<Cell?>,
  pub readonly drafts: ProofOnly<Drafts<Cell>> = proof_only(SpecMap()),
}
  claim every fact, listed in @by_fact {
    every witness in listed {
      @rules.get(fact.0) is some(rule)
        and @drafts.get(witness.row) is some(draft)
        and rule.fits(draft.size)
        and is_projection(fact.1, draft, rule.determining)
        and @pool.holds(witness.cells, project(draft, rule.determined))
    }
  }

pub fn Witnesses.new(take rules: List<Dependency>) -> Witnesses<Cell> {
  claim result.rules == rules and result.drafts.is_empty()

  Witnesses { rules, pool: Pool.new() }
}

// Adds a row's draft. If that breaks a rule with an earlier one, returns how.
pub fn Witnesses.add(edit self, id: RowId, draft: [Cell?]) -> RawConflict? {
  proved require not @drafts.has(id), @suit(draft)
  claim @drafts == (old @drafts).with_entry(id, draft)
  claim if result is some(conflict) { @shows_conflict(conflict, draft) }

  @drafts = proof_only(@drafts.with_entry(id, draft))
  for rule in 0..@rules.size {
    if @compare(rule, id, draft) is some(conflict) { return conflict }
  }

  none
}

// Does that for the rule at this position.
fn Witnesses.compare(edit self, rule: Size, id: RowId, draft: [Cell?]) -> RawConflict? {
  proved require rule < @rules.size, @suit(draft), @drafts.get(id) == draft
  claim if result is some(conflict) { @shows_conflict(conflict, draft) }

  determined = @rules[rule].determined
  determining = try known_cells_at(draft, @rules[rule].determining)
  edit listed = @by_fact.get_or_insert((rule, determining), [])
  var has_more = false
  for at, column in determined {
    if draft[column] is none { continue }
    witness = listed.first_where(other => @pool.item(other.cells, at) is not none) else {
      has_more = true
      continue
    }

    if @pool.item(witness.cells, at) != draft[column] {
      return RawConflict { determining: @rules[rule].determining, row: witness.row, column }
    }
  }

  if has_more {
    listed.push(Witness { row: id, cells: @pool.add(cells_at(draft, determined)) })
  }

  none
}

// Whether a draft is as wide as the rules and the other drafts need.
pub spec fn Witnesses.suit(self, draft: [Cell?]) -> Bool {
  (every rule in @rules { rule.fits(draft.size) })
    and every _, other in @drafts { other.size == draft.size }
}

// Whether a draft breaks the named rule with the named row's, in the named column.
pub spec fn Witnesses.shows_conflict(self, conflict: RawConflict, draft: [Cell?]) -> Bool {
  conflict.is_under(@rules)
    and @drafts.get(conflict.row) is some(other)
    and partials_contradict(draft, other, conflict.determining, conflict.column)
}

// Whether a rule says no more than the declared ones do of the same determining columns.
pub spec fn is_declared(rule: Dependency, rules: [Dependency], width: Int) -> Bool {
  rule.fits(width) and every column in rule.determined { declares(rules, rule.determining, column) }
}

// So a conflict under such rules is one under the declared rules.
pub proof fn conflict_is_declared(
  conflict: RawConflict,
  at_risk: [Dependency],
  rules: [Dependency],
  width: Int,
) {
  require conflict.is_under(at_risk), every rule in at_risk { is_declared(rule, rules, width) }
  claim conflict.is_under(rules)
}
