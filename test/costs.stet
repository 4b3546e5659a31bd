// Checks the costs that README.md gives. It has `stet eval --cost` run the functions below, since
// that counts their work and memory, and a count doesn't depend on how busy the machine is.

import deptable { Conflict, Duplicate, Incomplete, NotDetermined, RowId, Rule, Table }
import exec
import json { Json }
import random

// None of these may do more work in a table that has more rows.
pub type Call =
  | insert
  | insert_again
  | refuse_insert
  | complete
  | get
  | remove
  | find_by_key
  | find_by_fact
  | find_by_the_smaller_fact
  | find_by_unknown_fact
  | find_by_implied_rule
  | change_large_fact
  | change_small_fact
  | refuse_change
  | correct_by_key
  | correct_small_fact
  | refuse_correct
  | reassign_small_fact
  | reassign_to_unknown_fact
  | reassign_row
  | refuse_reassign_row
  | undo_remove
  | undo_remove_against_fact
  | undo_remove_with_twin

// A zip always has ten rows, but a town has half of them all.
fn addresses(size: Size, more_rules: List<Rule>) -> Table<Int> {
  rules: List<Rule> = [Rule(["zip"], ["town"]), Rule(["town"], ["country"])]
  var book = Table<Int>.new(["house", "zip", "town", "country"], rules + more_rules)
  for house in 0..size {
    _ = book.insert([
      ("house", house),
      ("zip", house / 10),
      ("town", house / 10 % 2),
      ("country", 0),
    ])
  }

  book
}

pub fn fill_table(has_needless_rules: Bool) {
  needless: List<Rule> = [
    Rule(["zip"], ["town"]),
    Rule(["zip"], ["country"]),
    Rule(["zip"], ["town", "country"]),
  ]
  _ = addresses(20_000, if has_needless_rules { needless } else { [] })
}

pub fn make(call: Call?, size: Size) {
  var book = addresses(size, [Rule(["house", "town"], ["country"])])
  ids = book.ids()
  match call else return {
    :insert => _ = book.insert([("house", -1), ("zip", 0)])
    :insert_again => _ = book.insert([("house", 500), ("zip", 50)])
    :refuse_insert => _ = book.insert([("zip", 0), ("country", 1)]) catch Conflict(_) { return }
    :complete => _ = book.complete([("zip", 50)])
    :get => _ = book.get(ids[size / 2])
    :remove => book.remove(ids[size / 2])
    :find_by_key => _ = book.find([("house", 500), ("zip", 50)])
    :find_by_fact => _ = book.find([("zip", 50)])
    :find_by_the_smaller_fact => _ = book.find([("zip", 50), ("town", 0)])
    :find_by_unknown_fact => _ = book.find([("zip", -1), ("town", 0)])
    :find_by_implied_rule => _ = book.find([("house", 500), ("town", 0)])
    :change_large_fact => book.change([("town", 0)], [("country", 1)])
    :change_small_fact => book.change([("zip", 50)], [("town", 1)])
    :refuse_change => book.change([("zip", 50)], [("country", 1)]) catch Conflict(_) { return }
    :correct_by_key => book.correct([("house", 500), ("zip", 50)], [("house", -1)])
    :correct_small_fact => book.correct([("zip", 50)], [("zip", -1)])
    :refuse_correct => book.correct([("zip", 0)], [("country", 1)]) catch Conflict(_) { return }
    :reassign_small_fact => book.reassign([("zip", 0)], [("zip", 1)])
    :reassign_to_unknown_fact => book.reassign([("zip", 0)], [("zip", -1)]) catch Incomplete(_) {
      return
    }
    :reassign_row => book.reassign_row(ids[0], [("zip", 1)])
    :refuse_reassign_row => book.reassign_row(ids[0], [("country", 1)]) catch Conflict(_) { return }
    :undo_remove => {
      book.remove(ids[0])
      book.undo_remove()
    }
    :undo_remove_against_fact => {
      book.remove(ids[0])
      book.change([("zip", 0)], [("town", 1)])
      book.undo_remove() catch Conflict(_) { return }
    }
    :undo_remove_with_twin => {
      book.remove(ids[0])
      _ = book.insert([("house", 0), ("zip", 0)])
      book.undo_remove() catch Duplicate(_) { return }
    }
  }
}

// Picks every row, so that only picked rows support each fact.
pub fn edit_every_row(size: Size) {
  var book = addresses(size, [])
  book.correct([], [("country", 1)])
  book.reassign([], [("zip", 1)])
  book.reassign([], [("town", -1)]) catch Incomplete(_) { return }
}

// A thousand houses are in one zip. It's in one of two towns, which each have a history.
fn towns_with_histories(history_size: Size, more_rules: List<Rule> = []) -> Table<Text> {
  rules: List<Rule> = [Rule(["zip"], ["town"]), Rule(["town"], ["history"])]
  var book = Table<Text>.new(["house", "zip", "town", "history"], rules + more_rules)
  history = "h".repeat(history_size)
  _ = book.insert([("house", "0"), ("zip", "9000"), ("town", "Gand"), ("history", history)])
  _ = book.insert([("house", "0"), ("zip", "2000"), ("town", "Antwerp"), ("history", history)])
  for house in 1..1000 { _ = book.insert([("house", "{house}"), ("zip", "9000")]) }
  book
}

pub fn rename_town(history_size: Size) {
  var book = towns_with_histories(history_size)
  book.change([("zip", "9000")], [("town", "Ghent")])
}

// Makes each call with each set of a row's cells, and each change with each set of the others.
pub fn make_every_call(history_size: Size) {
  book = towns_with_histories(history_size)
  id = book.ids()[0]
  row = book.get(id) else panic("the table has its own ids")
  for given in subsets(book.columns()) {
    cells = given.map(column => (column, row[column]))
    _ = book.find(cells)
    _ = book.complete(cells)
    for new in subsets(book.columns().filter(column => not given.has(column))) {
      // One of these values is known to the table as a town, and the other isn't known at all.
      for value in ["Antwerp", "Ghent"] {
        var edited = copy book
        edited.change(cells, new.map(column => (column, Text(value)))) catch e {
          if e is not (Conflict(_) | NotDetermined(_)) { panic("the cells are those of a row") }
        }

        edited.remove(id)
        edited.undo_remove()
      }
    }
  }
}

// Corrects and reassigns the thousand houses, with each set of new columns. The extra rule is
// implied, and has a fact for each row, which determines the history.
pub fn edit_in_place(history_size: Size) {
  book = towns_with_histories(history_size, [Rule(["house", "zip"], ["history"])])
  for columns in subsets(book.columns()) {
    for value in ["2000", "Antwerp", "Ghent"] {
      for is_correction in [true, false] {
        var edited = copy book
        given: List<(Text, Text)> = [("zip", "9000")]
        new = columns.map(column => (column, Text(value)))
        {
          if is_correction { edited.correct(given, new) } else { edited.reassign(given, new) }
        } catch e {
          if e is not (Conflict(_) | Incomplete(_) | Duplicate(_)) { panic("the zip has rows") }
        }
      }
    }
  }
}

// Each order is left with a blank price, and keeps a history that an implied rule determines.
pub fn leave_blanks(history_size: Size) {
  var book = Table<Text>.new(
    ["order", "sku", "price", "town", "history"],
    [Rule(["order"], ["town", "history"]), Rule(["town"], ["history"]), Rule(["sku"], ["price"])],
  )

  history = "h".repeat(history_size)
  for order in 0..1000 {
    _ = book.insert([
      ("order", "{order}"),
      ("sku", "pen"),
      ("price", "2"),
      ("town", "Gand"),
      ("history", history),
    ])
  }

  book.reassign([], [("sku", "cap")]) catch Incomplete(_) { return }
  panic("a cap has no price")
}

// The same, but each order also gets one of two new histories, so the orders have to be compared.
pub fn compare_histories(history_size: Size) {
  var book = Table<Text>.new(
    ["order", "sku", "price", "town", "year", "history"],
    [
      Rule(["order"], ["town", "year", "history"]),
      Rule(["town", "year"], ["history"]),
      Rule(["sku"], ["price"]),
    ],
  )

  for order in 0..1000 {
    _ = book.insert([
      ("order", "{order}"),
      ("sku", "pen"),
      ("price", "2"),
      ("town", "{order % 2}"),
      ("year", "{order / 2 % 2}"),
      ("history", "{order % 4}".repeat(1 + history_size)),
    ])
  }

  book.reassign([], [("year", "1"), ("sku", "cap")]) catch Incomplete(_) { return }
  panic("a cap has no price")
}

// The files share a hash and a text, which determine each other.
pub fn share_text(text_size: Size, size: Size = 1000) {
  cycle: List<Rule> = [Rule(["hash"], ["text"]), Rule(["text"], ["hash"])]
  wordings: List<List<Rule>> = [
    [],
    [Rule(["file"], ["hash"])],
    [Rule(["file"], ["hash"]), Rule(["file"], ["text"])],
    [Rule(["file"], ["hash", "text"])],
    [Rule(["file"], ["text", "hash"])],
  ]

  for rules in wordings {
    var files = Table<Text>.new(["file", "hash", "text"], rules + cycle)
    var id = files.insert([("file", "0"), ("hash", "h"), ("text", "t".repeat(text_size))])
    for file in 1..size { id = files.insert([("file", "{file}"), ("hash", "h")]) }
    row = files.get(id) else panic("the last file is there")
    if row["text"].size != text_size { panic("the last file has the whole text") }
    if files.change([("hash", "h")], [("text", "short")]) != size { panic("each file is changed") }
  }
}

fn subsets(columns: [Text]) -> List<List<Text>> {
  var all: List<List<Text>> = [[]]
  for column in columns { all += all.map(subset => subset + [column]) }
  all
}

// A box of a thousand items goes from port to port, and one other box stays behind in each.
pub fn ship_box(port_count: Size) {
  var cargo = boxes()
  for item in 0..1000 {
    _ = cargo.insert([("item", item), ("box", -1), ("port", -1), ("sea", 0)])
  }

  for port in 0..port_count {
    _ = cargo.insert([("item", 0), ("box", port), ("port", port), ("sea", 0)])
    cargo.change([("box", -1)], [("port", port)])
  }
}

// The same, but each round draws how the items get to the next port, and how many stay behind.
pub fn come_and_go(port_count: Size) {
  var rng = random.new(1), cargo = boxes(), ids = List<RowId>(), box_count = 0
  for port in 0..port_count {
    for item in 0..rng.below(3) {
      _ = cargo.insert([("item", item), ("box", -1 - port), ("port", port), ("sea", 0)])
    }

    if port > 0 and rng.below(2) == 0 {
      for box in 0..box_count { cargo.change([("box", box)], [("port", port)]) }
    } else {
      rng.shuffle(edit ids)
      for id in ids { cargo.remove(id) }
      box_count = 1 + rng.below(10)
      ids = List.filled_by(1000, item => {
        cargo.insert([("item", item), ("box", item % box_count), ("port", port), ("sea", 0)])
      })
    }
  }
}

fn boxes() -> Table<Int> {
  Table<Int>.new(["item", "box", "port", "sea"], [Rule(["box"], ["port"]), Rule(["port"], ["sea"])])
}

// Each column determines the next.
pub fn declare_chain(width: Size) {
  columns = List.filled_by(width, at => "c{at}")
  _ = Table<Int>.new(
    columns,
    List.filled_by(width - 1, at => Rule([columns[at]], [columns[at + 1]])),
  )
}

// Ten rows share each fact of a chain that's declared backward, and its last column is left blank.
pub fn blank_end_of_chain(width: Size) {
  columns = List.filled_by(width, at => "c{at}")
  rules = List.filled_by(width - 1, at => Rule([columns[at]], [columns[at + 1]])).reversed()
  var chain = Table<Int>.new(columns + ["item"], rules)
  for item in 0..10 {
    _ = chain.insert(columns.map(column => (column, 0)) + [("item", item)])
  }

  chain.reassign([], [(columns[width - 2], 1)]) catch Incomplete(_) { return }
  panic("the last column isn't known")
}

// Each column is determined by a few others, which are near it in some order that isn't the
// declared one. The rules come in any order too, and may form cycles.
pub fn declare_at_random(width: Size) {
  for seed in 0..5 {
    var rng = random.new(u64(seed)), columns = List.filled_by(width, at => "c{at}")
    var rules = List.filled_by(width, at => {
      determining = List.filled_by(1 + rng.below(2), _ => columns[(at + 1 + rng.below(3)) % width])
      Rule(determining, [columns[at]])
    })

    rng.shuffle(edit columns)
    rng.shuffle(edit rules)
    _ = Table<Int>.new(columns, rules).identifies(columns[..width / 2])
  }
}

// What's done once a table is full: nothing, or a reassignment of every row.
pub type Attempt = skipped | known | mistyped

// The table has facts for the `known` cells. Returns the columns that the `mistyped` ones leave
// blank, if they're tried.
fn reassign_all<Cell: Key + Copy + Owned>(
  edit book: Table<Cell>,
  attempt: Attempt,
  known: [(Text, Cell)],
  mistyped: [(Text, Cell)],
) -> List<Text>? {
  match attempt {
    :skipped => {}
    :known => if book.reassign([], known) != book.size() { panic("every row is picked") }
    :mistyped => {
      book.reassign([], mistyped) catch Incomplete(e) { return e.columns }
      panic("a mistyped cell is refused")
    }
  }

  none
}

// An id determines forty columns, by one rule or by forty.
pub fn move_to_zip(attempt: Attempt, is_split: Bool, size: Size = 1000) {
  columns = List.filled_by(40, at => "c{at}")
  rules = columns.chunks(if is_split { 1 } else { 40 }).map(piece => Rule(["id"], piece))
  var book = Table<Int>.new(columns + ["id", "zip", "town"], rules + [Rule(["zip"], ["town"])])
  for id in 0..size {
    place: List<(Text, Int)> = [("id", id), ("zip", id % 2), ("town", id % 2)]
    _ = book.insert(columns.map(column => (column, id)) + place)
  }

  blanks = reassign_all(edit book, attempt, [("zip", 1)], [("zip", 7)]) else return
  if blanks != ["town"] { panic("just the town is unknown") }
}

// Each person gives a random code for each question, and each code has a label.
pub fn recode_survey(attempt: Attempt, question_count: Size, size: Size = 500) {
  rules = List.filled_by(question_count, at => Rule(["code{at}"], ["label{at}"]))
  columns: List<Text> = ["person"]
  var survey =
    Table<Text>.new(columns + rules.flat_map(rule => rule.determining + rule.determined), rules)
  var rng = random.new(1)
  for person in 0..size {
    var cells: List<(Text, Text)> = [("person", "{person}")]
    for at in 0..question_count {
      code = rng.below(100)
      cells += [("code{at}", "{code}"), ("label{at}", "label {code}")]
    }

    _ = survey.insert(cells)
  }

  blanks = reassign_all(edit survey, attempt, [("code0", "1")], [("code0", "typo")]) else return
  if blanks != ["label0"] { panic("just that code's label is unknown") }
}

// Groups of rules that a table of orders may have. A name with a # stands for twenty columns.
fn order_rules() -> List<List<Rule>> {
  one_zip = Rule(["order"], ["zip"])
  [
    [Rule(["order"], ["code#"])],
    [Rule(["zip"], ["place#"])],
    [Rule(["code#"], ["label#"])],
    [Rule(["alias#"], ["label#"])],
    [Rule(["zip", "code#"], ["label#"])],
    [Rule(["order", "zip"], ["code#"]), Rule(["alias#"], ["code#"])],
    [one_zip, Rule(["order"], ["code#", "label#"])],
    [one_zip, Rule(["receipt#"], ["order", "town"])],
  ]
}

fn written_out(patterns: [Rule], is_joined: Bool) -> List<Rule> {
  var rules = List<Rule>()
  for pattern in patterns {
    for at in 0..20 {
      determining = pattern.determining.map(name => name.replace("#", "{at}"))
      for name in pattern.determined {
        rules.push_unique(Rule(determining, [name.replace("#", "{at}")]))
      }
    }
  }

  if not is_joined { return rules }
  rules
    .group_by(rule => rule.determining)
    .map((determining, same) => Rule(determining, same.flat_map(rule => rule.determined)))
}

// Draws some of those groups, and whether their rules are joined. The mistyped cell is either the
// zip, or a sku that comes with a known zip.
pub fn reassign_at_random(attempt: Attempt, seed: u64) {
  var rng = random.new(seed)
  var patterns: List<Rule> = [Rule(["zip"], ["town"]), Rule(["sku"], ["price"])]
  for group in order_rules() {
    if rng.below(3) == 0 { patterns += group }
  }

  rules = written_out(patterns, rng.below(2) == 0)
  columns = Set.of(rules.flat_map(rule => rule.determining + rule.determined)).keys() + ["line"]
  var book = Table<Int>.new(columns, rules)

  // A label differs from zip to zip, if the rules allow that.
  is_local = not ["code#", "alias#"].any(name => patterns.has(Rule([name], ["label#"])))
  for line in 0..600 {
    (order, zip) = (line / 2, line / 2 % 2)
    var cells = Map<Text, Int>.of_pairs([
      ("line", line),
      ("order", order),
      ("zip", zip),
      ("town", zip),
      ("sku", line % 2),
      ("price", 5),
    ])

    for at in 0..20 {
      code = order / 2 % (10 + at)
      cells["code{at}"] = code
      cells["alias{at}"] = code
      cells["label{at}"] = if is_local { 100 * zip + code } else { code }
      cells["place{at}"] = zip
      cells["receipt{at}"] = order
    }

    _ = book.insert(columns.map(column => (column, cells[column])))
  }

  if rng.below(2) == 0 {
    _ = reassign_all(edit book, attempt, [("zip", 1)], [("zip", 7)])
  } else {
    _ = reassign_all(edit book, attempt, [("zip", 1), ("sku", 1)], [("zip", 1), ("sku", 7)])
  }
}

// The parts of eval's report that are needed here.
data Report is Json { lines: List<Line> }
data Line is Json { cases: List<Case> }
data Case is Json { ending: Text, work: Int, peak_bytes: Int }

data Wrong { what: Text }

Wrong is Shown {
  fn text(self) -> Text { @what }
}

fn measure(line: Text) -> Case {
  printed = exec.output("stet eval test/costs.stet --cost --json {exec.any_argument(line)}")
  case = json.decode<Report>(printed).lines[0].cases[0]
  if case.ending != "finished" { fail Wrong { what: printed } }
  case
}

// Returns the work of each call, without that of filling the table.
fn work_of_calls(size: Size) -> List<Int> {
  filling = measure("make(none, {size})").work
  Call.all.map(call => measure("make(Call.{call.name}, {size})").work - filling)
}

// A call may hold a few copies of a large cell, but not one for each row that shares it.
fn check_copies(function: Text) {
  size = 10_000
  extra = measure("{function}({size})").peak_bytes - measure("{function}(0)").peak_bytes
  Console.print("{function}: {extra / size} copies of a shared cell")
  if extra > 20 * size { fail Wrong { what: "the memory of {function}" } }
}

// Each round leaves only a row or two behind, so a hundred of them shouldn't need much more memory.
fn check_rounds(function: Text) {
  few = measure("{function}(5)").peak_bytes
  many = measure("{function}(100)").peak_bytes
  Console.print("{function}: {few} bytes for 5 rounds, and {many} for 100")
  if many > 2 * few { fail Wrong { what: "the memory of {function}" } }
}

// Four times the columns and rules may take sixteen times the work, and a little for chance.
fn check_widths(function: Text) {
  narrow = measure("{function}(100)").work
  wide = measure("{function}(400)").work
  Console.print("{function}: {narrow} units of work for 100 columns, and {wide} for 400")
  if wide > 20 * narrow { fail Wrong { what: "the work of {function}" } }
}

// A refusal may take twice the work of the edit itself, and a tenth more memory in all.
fn check_refusal(function: Text, argument: Text) {
  filling = measure("{function}(Attempt.skipped, {argument})")
  edited = measure("{function}(Attempt.known, {argument})")
  refused = measure("{function}(Attempt.mistyped, {argument})")
  work = 100 * (refused.work - filling.work) / (edited.work - filling.work)
  memory = 100 * refused.peak_bytes / edited.peak_bytes
  what = "{function}({argument}): refusing takes {work}% of the work, and {memory}% of the memory"
  Console.print(what)
  if work > 200 or memory > 110 { fail Wrong { what } }
}

fn main() {
  small = work_of_calls(1000)
  large = work_of_calls(20_000)
  for at, call in Call.all {
    Console.print("{call.name}: {small[at]} units of work, and {large[at]} with 20 times the rows")
    if not (0 < large[at] <= 2 * small[at]) { fail Wrong { what: "the work of {call.name}" } }
  }

  few = measure("edit_every_row(1000)").work
  many = measure("edit_every_row(20000)").work
  Console.print("edit_every_row: {few} units of work, and {many} with 20 times the rows")
  if many > 25 * few { fail Wrong { what: "the work of edit_every_row" } }

  plain = measure("fill_table(false)").peak_bytes
  wordy = measure("fill_table(true)").peak_bytes
  Console.print("memory: {plain} bytes, and {wordy} with repeated and implied rules")
  if wordy > plain + plain / 100 {
    fail Wrong { what: "the memory for repeated and implied rules" }
  }

  check_copies("make_every_call")
  check_copies("rename_town")
  check_copies("edit_in_place")
  check_copies("leave_blanks")
  check_copies("compare_histories")
  check_copies("share_text")
  check_rounds("come_and_go")
  check_rounds("ship_box")
  check_widths("declare_at_random")
  check_widths("declare_chain")
  check_widths("blank_end_of_chain")
  for is_split in [false, true] { check_refusal("move_to_zip", "{is_split}") }
  for count in [25, 50, 100] { check_refusal("recode_survey", "{count}") }
  for seed in 0..30 { check_refusal("reassign_at_random", "{seed}") }
}
