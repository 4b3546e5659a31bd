// The tables that the tests start from, and short ways to write and read their cells.

import deptable { RowId, Rule, Table }

// Reads cells that are written as "zip=9000 town=Ghent".
pub fn cells(text: Str) -> List<(Text, Text)> {
  text.words().map(word => {
    (column, cell) = word.cut('=')
    (Text(column), Text(cell else panic("a cell is written as column=value")))
  })
}

// Returns what `complete` gives for some cells, written in the same way.
pub fn completed(book: Table<Text>, text: Str) -> Text {
  book.complete(cells(text)).map((column, cell) => "{column}={cell}").join(" ")
}

pub fn line(book: Table<Text>, id: RowId) -> Text? { (try book.get(id)).values().join(" ") }

pub fn lines(book: Table<Text>) -> Text { book.ids().filter_map(id => line(book, id)).join(", ") }

pub fn three_ids(book: Table<Text>) -> (RowId, RowId, RowId) {
  ids = book.ids()
  (ids[0], ids[1], ids[2])
}

// Makes a table from words, with rows such as "ann 9000 Ghent".
pub fn table_of(columns: Str, rules: [Rule], rows: [Str]) -> Table<Text> {
  names = columns.words().map(word => Text(word))
  var book = Table<Text>.new(names, rules)
  for row in rows {
    words = row.words().list()
    _ = book.insert(List.filled_by(names.size, at => (names[at], Text(words[at]))))
  }

  book
}

pub const zip_rule = Rule(["zip"], ["town"])
pub const town_rule = Rule(["town"], ["country"])

// Kouter and Graslei share a postal code, Dorp shares their town, and Meir shares only the country.
fn address_of(street: Str) -> Str {
  match street {
    "Kouter" => "Kouter 9000 Ghent BE"
    "Graslei" => "Graslei 9000 Ghent BE"
    "Dorp" => "Dorp 9030 Ghent BE"
    "Meir" => "Meir 2000 Antwerp BE"
    else => panic("there's no such street")
  }
}

// Returns a table with a row for each of these streets. The test runs with each order of the rules,
// since in one of them, a single pass isn't enough to fill in a row.
pub fn addresses(streets: Str = "") -> Table<Text> {
  rules: List<Rule> = each([zip_rule, town_rule], [town_rule, zip_rule])
  table_of(
    "street zip town country",
    rules,
    streets.words().list().map(street => address_of(street)),
  )
}

pub fn orders(more_rules: List<Rule> = []) -> Table<Text> {
  chain: List<Rule> = [
    Rule(["order"], ["customer"]),
    Rule(["customer"], ["zip"]),
    zip_rule,
    town_rule,
  ]

  table_of("order customer zip town country", chain + more_rules, [
    "o1 ann 9000 Gand BE",
    "o2 ann 9000 Gand BE",
    "o3 bob 9050 Gand BE",
    "o4 cy 59000 Lille FR",
  ])
}

pub fn carts() -> Table<Text> {
  table_of(
    "cart region sku qty price",
    [Rule(["region", "sku"], ["price"])],
    ["c1 EU pen 1 2", "c1 EU ink 1 5", "c2 US pen 4 3", "c3 US ink 1 6"],
  )
}
