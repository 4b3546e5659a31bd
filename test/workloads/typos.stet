// Workloads that reassign every row, either to cells that the table knows or to a mistyped one.

import deptable { Incomplete, Rule, Table }
import random
import ./wide_tables { numbered_columns }

// What's done once a table is full: nothing, or a reassignment of every row.
pub type Attempt = skipped | known | mistyped

// The table has facts for the `known` cells. Returns the columns that the `mistyped` ones leave
// blank, if they're tried.
fn reassign_all<Cell: Key + Copy + Owned>(
  edit book: Table<Cell>,
  attempt: Attempt,
  known: [(Text, Cell)],
  mistyped: [(Text, Cell)],
) -> List<Text>? {
  match attempt {
    :skipped => {}
    :known => if book.reassign([], known) != book.size() { panic("every row is picked") }
    :mistyped => {
      book.reassign([], mistyped) catch Incomplete(e) { return e.columns }
      panic("a mistyped cell is refused")
    }
  }

  none
}

// An id determines forty columns, by one rule or by forty.
pub fn move_to_zip(attempt: Attempt, is_split: Bool, size: Size = 1000) {
  columns = numbered_columns(40)
  rules = columns.chunks(if is_split { 1 } else { 40 }).map(piece => Rule(["id"], piece))
  var book = Table<Int>.new(columns + ["id", "zip", "town"], rules + [Rule(["zip"], ["town"])])
  for id in 0..size {
    place: List<(Text, Int)> = [("id", id), ("zip", id % 2), ("town", id % 2)]
    _ = book.insert(columns.map(column => (column, id)) + place)
  }

  blanks = reassign_all(edit book, attempt, [("zip", 1)], [("zip", 7)]) else return
  if blanks != ["town"] { panic("just the town is unknown") }
}

// Each person gives a random code for each question, and each code has a label.
pub fn recode_survey(attempt: Attempt, question_count: Size, size: Size = 500) {
  rules = List.filled_by(question_count, at => Rule(["code{at}"], ["label{at}"]))
  columns: List<Text> = ["person"]
  var survey =
    Table<Text>.new(columns + rules.flat_map(rule => rule.determining + rule.determined), rules)
  var rng = random.new(1)
  for person in 0..size {
    var cells: List<(Text, Text)> = [("person", "{person}")]
    for at in 0..question_count {
      code = rng.below(100)
      cells += [("code{at}", "{code}"), ("label{at}", "label {code}")]
    }

    _ = survey.insert(cells)
  }

  blanks = reassign_all(edit survey, attempt, [("code0", "1")], [("code0", "typo")]) else return
  if blanks != ["label0"] { panic("just that code's label is unknown") }
}

// Groups of rules that a table of orders may have. A name with a # stands for twenty columns.
fn order_rules() -> List<List<Rule>> {
  one_zip = Rule(["order"], ["zip"])
  [
    [Rule(["order"], ["code#"])],
    [Rule(["zip"], ["place#"])],
    [Rule(["code#"], ["label#"])],
    [Rule(["alias#"], ["label#"])],
    [Rule(["zip", "code#"], ["label#"])],
    [Rule(["order", "zip"], ["code#"]), Rule(["alias#"], ["code#"])],
    [one_zip, Rule(["order"], ["code#", "label#"])],
    [one_zip, Rule(["receipt#"], ["order", "town"])],
  ]
}

fn written_out(patterns: [Rule], is_joined: Bool) -> List<Rule> {
  var rules = List<Rule>()
  for pattern in patterns {
    for at in 0..20 {
      determining = pattern.determining.map(name => name.replace("#", "{at}"))
      for name in pattern.determined {
        rules.push_unique(Rule(determining, [name.replace("#", "{at}")]))
      }
    }
  }

  if not is_joined { return rules }
  rules
    .group_by(rule => rule.determining)
    .map((determining, same) => Rule(determining, same.flat_map(rule => rule.determined)))
}

// Draws some of those groups, and whether their rules are joined. The mistyped cell is either the
// zip, or a sku that comes with a known zip.
pub fn reassign_at_random(attempt: Attempt, seed: u64) {
  var rng = random.new(seed)
  var patterns: List<Rule> = [Rule(["zip"], ["town"]), Rule(["sku"], ["price"])]
  for group in order_rules() {
    if rng.below(3) == 0 { patterns += group }
  }

  rules = written_out(patterns, rng.below(2) == 0)
  columns = Set.of(rules.flat_map(rule => rule.determining + rule.determined)).keys() + ["line"]
  var book = Table<Int>.new(columns, rules)

  // A label differs from zip to zip, if the rules allow that.
  is_local = not ["code#", "alias#"].any(name => patterns.has(Rule([name], ["label#"])))
  for line in 0..600 {
    (order, zip) = (line / 2, line / 2 % 2)
    var cells = Map<Text, Int>.of_pairs([
      ("line", line),
      ("order", order),
      ("zip", zip),
      ("town", zip),
      ("sku", line % 2),
      ("price", 5),
    ])

    for at in 0..20 {
      code = order / 2 % (10 + at)
      cells["code{at}"] = code
      cells["alias{at}"] = code
      cells["label{at}"] = if is_local { 100 * zip + code } else { code }
      cells["place{at}"] = zip
      cells["receipt{at}"] = order
    }

    _ = book.insert(columns.map(column => (column, cells[column])))
  }

  if rng.below(2) == 0 {
    _ = reassign_all(edit book, attempt, [("zip", 1)], [("zip", 7)])
  } else {
    _ = reassign_all(edit book, attempt, [("zip", 1), ("sku", 1)], [("zip", 1), ("sku", 7)])
  }
}
