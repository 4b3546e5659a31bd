// Looks inside a table at what it stores. The tests of each call are in tests/.

import ./tests/helpers { addresses, cells, completed, line, lines, table_of }

// Compares all that an edit can change.
pub fn is_same(a: Table<Text>, b: Table<Text>) -> Bool {
  a.store.rows == b.store.rows
    and a.store.indexes == b.store.indexes
    and a.last_removal == b.last_removal
}

fn stored_facts(book: Table<Text>) -> List<Text> {
  book.store.indexes.flat_map(index => {
    index.facts.map((determining, fact) => "{determining.join(" ")}: {fact.cells.join(" ")}")
  })
}

// Two rules, and then three that add nothing to them.
fn wordy_rules() -> List<Rule> {
  [
    Rule(["zip"], ["town"]),
    Rule(["town"], ["country"]),
    Rule(["zip"], ["town"]),
    Rule(["zip"], ["country"]),
    Rule(["zip", "zip"], ["town", "zip", "country", "town"]),
  ]
}

// Each of these is declared along with hash -> text and text -> hash.
fn file_rules() -> List<List<Rule>> {
  [
    [],
    [Rule(["file"], ["hash"])],
    [Rule(["file"], ["hash"]), Rule(["file"], ["text"])],
    [Rule(["file"], ["hash", "text"])],
    [Rule(["file"], ["text", "hash"])],
  ]
}

fn two_files(rules: [Rule]) -> Table<Text> {
  var files = table_of("file hash text", rules, ["0 h long"])
  _ = files.insert(cells("file=1 hash=h"))
  files
}

test "a fact is stored once, however many rows support it" {
  var book = addresses()
  for n in 0..50 {
    _ = book.insert(cells("street=S{n} zip=9000 town=Ghent country=BE"))
  }

  expect book.size() == 50 and book.store.key_columns == [0, 1]
  expect book.store.indexes.map(index => index.facts.size) == [1, 1]
}

test "a determined column isn't stored in each row, wherever it's declared" {
  var columns: List<Text> = ["street", "zip"]
  columns.insert(each(0..3), "town")
  book = Table<Text>.new(columns, [Rule(["zip"], ["town"])])
  expect book.store.key_columns.map(column => columns[column]) == ["street", "zip"]
}

test "a repeated or implied rule stores nothing more, wherever it's declared" {
  var rules = wordy_rules()
  rules.swap(each(0..4), each(0..4))
  var book = table_of("street zip town country", rules, [])
  id = book.insert(cells("street=Kouter zip=9000 town=Ghent country=BE"))
  expect stored_facts(book).sorted() == ["9000: Ghent", "Ghent: BE"]
  expect line(book, id) == "Kouter 9000 Ghent BE" and book.rules() == rules
}

test "of two rules that imply each other, one stores the fact and both are indexed" {
  rules: List<Rule> = [Rule(["code"], ["name", "capital"]), Rule(["name"], ["code", "capital"])]
  var atlas = Table<Text>.new(["code", "name", "capital"], rules)
  _ = atlas.insert(cells("code=LA name=Laos capital=Vientiane"))
  expect stored_facts(atlas) == ["LA: Laos", "Laos: LA Vientiane"]
  expect completed(atlas, "code=LA") == "code=LA name=Laos capital=Vientiane"
}

test "if either of two rules could store a column that determines nothing, the later one does" {
  rules: List<Rule> = [Rule(["name"], ["code", "capital"]), Rule(["code"], ["name", "capital"])]
  atlas = table_of("code name capital", rules, ["LA Laos Vientiane"])
  expect stored_facts(atlas) == ["Laos: LA", "LA: Laos Vientiane"]
}

test "a file keeps its hash and not its text, whatever the order of the rules" {
  var rules = file_rules()[each(0..5)] + [Rule(["hash"], ["text"]), Rule(["text"], ["hash"])]
  for at in 1..rules.size { rules.swap(at, each(0..at + 1)) }
  files = two_files(rules)
  expect not files.store.key_columns.has(2)
  expect stored_facts(files).filter(fact => fact.contains("long")).sorted()
    == ["h: long", "long: h"]
  expect lines(files) == "0 h long, 1 h long"
}

test "a text that's only kept under its hash is still enforced, and can be changed" {
  var files = two_files([
    Rule(["file"], ["hash"]),
    Rule(["hash"], ["text"]),
    Rule(["text"], ["hash"]),
    Rule(["file"], ["text"]),
  ])

  row = files.ids()[0]
  expect files.insert(cells("file=0 hash=g text=other")) fails Conflict {
    rule: Rule { determining: ["file"], .. },
    row,
    ..,
  }

  expect files.change(cells("hash=h"), cells("text=short")) == 2
  expect lines(files) == "0 h short, 1 h short"
}

test "rules that share an index are still named as they were declared" {
  rules: List<Rule> = [Rule(["x", "y"], ["height"]), Rule(["y", "x"], ["soil"])]
  var survey = Table<Text>.new(["x", "y", "height", "soil"], rules)
  row = survey.insert(cells("x=1 y=2 height=30 soil=clay"))
  expect stored_facts(survey) == ["1 2: 30 clay"]
  (rule, column) = each((rules[0], "height"), (rules[1], "soil"))
  expect survey.insert(cells("x=1 y=2 {column}=other")) fails Conflict { rule, row, column }
}

test "a fact is forgotten when its last row is removed, and not before" {
  var book = addresses()
  kouter = book.insert(cells("street=Kouter zip=9000 town=Ghent country=BE"))
  graslei = book.insert(cells("street=Graslei zip=9000"))
  dorp = book.insert(cells("street=Dorp zip=9030 town=Ghent"))

  // The row that brought the fact in has no special part in keeping it.
  expect book.remove(kouter)
  expect completed(book, "zip=9000") == "zip=9000 town=Ghent country=BE"
  expect book.complete(cells("zip=9000 town=Lille")) fails Conflict { row: graslei, .. }

  expect book.remove(graslei)
  expect completed(book, "zip=9000") == "zip=9000"
  expect completed(book, "town=Ghent") == "town=Ghent country=BE"

  expect book.remove(dorp)
  expect book.size() == 0 and book.store.indexes.all(index => index.facts.is_empty())
  expect book.insert(cells("street=Rue zip=9000 town=Ghent country=FR")) succeeds
}

test "a change can reach the cells that a row is stored under" {
  var codes =
    Table<Text>.new(["code", "name"], [Rule(["code"], ["name"]), Rule(["name"], ["code"])])
  burma = codes.insert(cells("code=BU name=Myanmar"))
  laos = codes.insert(cells("code=LA name=Laos"))
  expect codes.store.key_columns == [0]
  expect codes.change(cells("name=Myanmar"), cells("code=LA")) fails Conflict { row: laos, .. }
  expect codes.change(cells("name=Myanmar"), cells("code=MM")) == 1
  expect codes.find(cells("code=MM")) == [burma] and codes.find(cells("code=BU")) == []
  expect lines(codes) == "MM Myanmar, LA Laos"
}
