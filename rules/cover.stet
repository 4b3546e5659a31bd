// Decides which facts a table stores. Declared rules may repeat or imply each other, so the table
// keeps a *cover* of them: rules that allow just the same rows, but say nothing twice.

import ../row_terms {
  Rows, agreement, is_completion, is_implied, is_inferred, is_settled, keep_rule,
}
import ./dependencies { Dependency, covers, has_no_repeats, is_closed, max_list_size, spread }

// Returns one rule for each set of determining columns, with only the determined columns that
// nothing else implies. A rule that's left with none is kept, since its index still finds rows.
pub fn minimal_cover(rules: [Dependency], width: Size) -> List<Dependency> {
  proved require every rule in rules { rule.fits(width) }
  claim is_cover(result, rules, width)
  claim indexes_each_once(result, rules), repeats_nothing(result, width)

  var cover = merged(rules, proof_only(width))
  spec full = cover

  // The last column goes first, so that an earlier one is kept wherever either would do.
  for column in reverse 0..width {
    invariant is_trimmed(cover, full, width)
    invariant every at, rule in cover {
      every kept in rule.determined { kept < column or is_essential(cover, at, kept, width) }
    }

    trim(edit cover, column, width)
  }

  cover
}

// Joins the rules that have the same determining columns.
pub fn merged(rules: [Dependency], width: ProofOnly<Int>) -> List<Dependency> {
  proved require every rule in rules { rule.fits(width) }
  claim is_cover(result, rules, width), indexes_each_once(result, rules)
  claim every rule in result { has_no_repeats(rule.determined) }

  var cover = List<Dependency>()
  for at, rule in rules {
    invariant indexes_each_once(cover, rules[..at])
    invariant every kept in cover {
      kept.fits(width) and has_no_repeats(kept.determined) and every column: Size {
        kept.determined.has(column) == declares(rules, kept.determining, column)
      }
    }

    if cover.any(kept => are_same(kept.determining, rule.determining)) { continue }
    cover.push(Dependency {
      determining: rule.determining,
      determined: declared_for(rules, rule.determining),
    })
  }

  cover
}

// Returns each column that some rule says is determined by just these.
fn declared_for(rules: [Dependency], determining: [Size]) -> List<Size> {
  claim has_no_repeats(result)
  claim every column: Size { result.has(column) == declares(rules, determining, column) }

  var columns = Set<Size>()
  for at, rule in rules {
    invariant every column: Size {
      columns.has(column) == declares(rules[..at], determining, column)
    }

    if are_same(rule.determining, determining) { columns.extend(rule.determined) }
  }

  columns.keys()
}

// Takes a column out of each rule that would determine it anyway.
fn trim(edit cover: List<Dependency>, column: Size, width: Size) {
  proved require column < width,
    every rule in cover { rule.fits(width) and has_no_repeats(rule.determined) }
  claim is_trimmed(cover, old cover, width)
  claim every at, rule in cover {
    if rule.determined.has(column) { is_essential(cover, at, column, width) }
  }

  order = trimming_order(cover, column)
  for done, at in order {
    invariant is_trimmed(cover, old cover, width)
    invariant every other, rule in cover {
      if rule.determined.has(column) {
        order[done..].has(other) or is_essential(cover, other, column, width)
      }
    }

    rule = copy cover[at]
    given = List.filled_by(width, other => rule.determining.has(other))
    cover[at].determined.retain(other => other != column)
    if not spread(cover, given, column)[column] { cover[at] = rule }
  }
}

// Returns the positions of the rules that determine a column. If any of several could store it, the
// last of those will.
fn trimming_order(cover: [Dependency], column: Size) -> List<Size> {
  claim every at: Size {
    result.has(at) == (at < cover.size and cover[at].determined.has(column))
  }

  var order = List<Size>()
  for at, rule in cover {
    if rule.determined.has(column) { order.push(at) }
  }

  // Where a determining column is stored affects which others are needed, so that mustn't depend on
  // how the rules were written. For any other column, their order says which `change` is quick.
  if cover.any(rule => rule.determining.has(column)) {
    order.sort_by(at => rank(cover[at].determining))
    order.reverse()
  }

  order
}

// Orders sets of columns by their sizes, and then by their earliest columns.
fn rank(columns: [Size]) -> (Size, List<Size>) {
  distinct = Set.of(columns).keys().sorted()
  (distinct.size, distinct)
}

// Returns the position of the first declared rule that puts this column in a rule of the cover.
pub fn origin(rules: [Dependency], determining: [Size], column: Size) -> Size {
  proved require declares(rules, determining, column)
  claim result < rules.size
    and is_same_set(rules[result].determining, determining)
    and rules[result].determined.has(column)

  rules.find_where(rule => are_same(rule.determining, determining) and rule.determined.has(column))
    else panic("a cover has only what was declared")
}

fn are_same(a: [Size], b: [Size]) -> Bool {
  claim result == is_same_set(a, b)

  a.all(column => b.has(column)) and b.all(column => a.has(column))
}

// The claims are written in these terms.

pub spec fn is_same_set(a: [Size], b: [Size]) -> Bool {
  (every column in a { b.has(column) }) and every column in b { a.has(column) }
}

// Whether some rule says that just these columns determine this one.
pub spec fn declares(rules: [Dependency], determining: [Size], column: Size) -> Bool {
  any rule in rules {
    is_same_set(rule.determining, determining) and rule.determined.has(column)
  }
}

// Whether two rows that keep the first rules have to keep the second.
pub spec fn imply(first: [Dependency], second: [Dependency], width: Int) -> Bool {
  every agreed: List<Bool> {
    if agreed.size == width and is_closed(first, agreed) { is_closed(second, agreed) }
  }
}

// Whether the cover says only what the rules do, and implies all the rest.
pub spec fn is_cover(cover: [Dependency], rules: [Dependency], width: Int) -> Bool {
  imply(cover, rules, width) and every kept in cover {
    kept.fits(width)
      and every column in kept.determined { declares(rules, kept.determining, column) }
  }
}

// Whether each rule's determining columns are those of just one rule in the cover.
pub spec fn indexes_each_once(cover: [Dependency], rules: [Dependency]) -> Bool {
  (every rule in rules {
    any kept in cover { is_same_set(kept.determining, rule.determining) }
  })
    and every a in 0..cover.size {
      every b in 0..a { not is_same_set(cover[b].determining, cover[a].determining) }
    }
}

// Whether no determined column could be left out of any rule.
pub spec fn repeats_nothing(cover: [Dependency], width: Int) -> Bool {
  every at, rule in cover {
    has_no_repeats(rule.determined)
      and every column in rule.determined { is_essential(cover, at, column, width) }
  }
}

// Whether two rows could differ in this column of this rule, and keep all else that the cover says.
spec fn is_essential(cover: [Dependency], at: Int, column: Size, width: Int) -> Bool {
  0 <= at < cover.size and any agreed: List<Bool> {
    agreed.size == width
      and covers(agreed, cover[at].determining)
      and agreed.get(column) == false
      and every other, rule in cover {
        if covers(agreed, rule.determining) {
          every settled in rule.determined {
            agreed.get(settled) == true or (other == at and settled == column)
          }
        }
      }
  }
}

// Whether the cover has lost only determined columns that the rest of it implies.
spec fn is_trimmed(cover: [Dependency], full: [Dependency], width: Int) -> Bool {
  cover.size == full.size and imply(cover, full, width) and every at, rule in cover {
    rule.fits(width)
      and has_no_repeats(rule.determined)
      and rule.determining == full[at].determining
      and every column in rule.determined { full[at].determined.has(column) }
  }
}

pub proof fn rules_imply_cover(cover: [Dependency], rules: [Dependency], width: Int) {
  require is_cover(cover, rules, width)
  claim imply(rules, cover, width)
}

// A cover lets two rows share a table just when the rules do.
pub proof fn cover_allows_the_same<Cell: Key>(
  cover: [Dependency],
  rules: [Dependency],
  a: List<Cell>,
  b: List<Cell>,
) {
  require a.size == b.size <= max_list_size, is_cover(cover, rules, a.size)
  claim (every rule in cover { keep_rule(a, b, rule) })
    == (every rule in rules { keep_rule(a, b, rule) })

  if every rule in cover { keep_rule(a, b, rule) } {
    prove is_closed(rules, agreement(a, b, cover))
  }
}

pub proof fn cover_completes_the_same<Cell: Key>(
  cover: [Dependency],
  rules: [Dependency],
  given: [Cell?],
  filled: List<Cell?>,
  rows: Rows<Cell>,
) {
  require given.size <= max_list_size, is_cover(cover, rules, given.size)
  require is_completion(given, filled, cover, rows)
  claim is_completion(given, filled, rules, rows)

  cover_settles_the_same(cover, rules, filled, rows)
  prove every stages: List<List<Cell?>> {
    if is_implied(given, filled, cover, rows, stages) {
      is_implied(given, filled, rules, rows, stages)
    }
  } by {
    cover_implies_no_more(cover, rules, given, filled, rows, stages)
  }
}

pub proof fn cover_implies_no_more<Cell: Key>(
  cover: [Dependency],
  rules: [Dependency],
  given: [Cell?],
  filled: [Cell?],
  rows: Rows<Cell>,
  stages: [List<Cell?>],
) {
  require is_cover(cover, rules, given.size), is_implied(given, filled, cover, rows, stages)
  claim is_implied(given, filled, rules, rows, stages)

  if stages.last() is some(earlier) {
    cover_implies_no_more(cover, rules, given, earlier, rows, stages[..stages.size - 1])
    prove is_inferred(earlier, filled, rules, rows)
  }
}

// A partial row that has all that the cover implies has all that the rules do.
proof fn cover_settles_the_same<Cell: Key>(
  cover: [Dependency],
  rules: [Dependency],
  partial: List<Cell?>,
  rows: Rows<Cell>,
) {
  require partial.size <= max_list_size, is_cover(cover, rules, partial.size)
  require every rule in cover { is_settled(partial, rule, rows) }
  claim every rule in rules { is_settled(partial, rule, rows) }

  prove every _, row in rows {
    is_closed(cover, shared_columns(partial, row))
      and is_closed(rules, shared_columns(partial, row))
  }
}

spec fn shared_columns<Cell: Key>(partial: List<Cell?>, row: [Cell]) -> List<Bool> {
  claim result.size == partial.size
  claim every column in 0..partial.size {
    result[column] == (column < row.size and partial[column] == some(row[column]))
  }

  range_list(0, partial.size)
    .map(column => column < row.size and partial[column] == some(row[column]))
}
