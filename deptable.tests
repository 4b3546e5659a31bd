import ./tests/helpers {
  addresses, carts, cells, completed, line, lines, orders, table_of, town_rule, zip_rule,
}

// Compares all that an edit can change.
fn is_same(a: Table<Text>, b: Table<Text>) -> Bool {
  a.store.rows == b.store.rows
    and a.store.indexes == b.store.indexes
    and a.last_removal == b.last_removal
}

test "a table keeps its columns and rules as they were declared" {
  book = Table<Text>.new(["street", "zip", "town", "country"], [town_rule, zip_rule])
  expect book.columns() == ["street", "zip", "town", "country"]
  expect book.rules().map(rule => "{rule}") == ["(town) -> (country)", "(zip) -> (town)"]
}

test "a declaration can't repeat a column or use one that isn't there" {
  expect Table<Int>.new(["a", "b", "a"], []) fails RepeatedColumn { column: "a" }
  expect Table<Int>.new(["a"], [Rule(["x"], ["a"])]) fails UnknownColumn { column: "x" }
  expect Table<Int>.new(["a"], [Rule(["a"], ["y"])]) fails UnknownColumn { column: "y" }
}

test "columns identify a row if they determine all the others" {
  book = addresses()
  expect book.identifies(["street", "zip"]) and book.identifies(["zip", "town", "street", "zip"])
  expect not book.identifies(["zip"]) and not book.identifies(["street", "town", "country"])
  expect not book.identifies([])
  expect book.identifies(["city"]) fails UnknownColumn { column: "city" }
}

test "a rule needs all of its determining columns, and rules may form a cycle" {
  rules: List<Rule> = [Rule(["street", "town"], ["zip"]), Rule(["zip"], ["town"])]
  book = Table<Text>.new(["street", "town", "zip"], rules)
  expect book.identifies(["street", "town"]) and book.identifies(["street", "zip"])
  expect not book.identifies(["street"]) and not book.identifies(["town", "zip"])
}

test "a row reads back in the order of the columns" {
  var book = addresses()
  id = book.insert(cells("country=BE zip=9000 street=Kouter town=Ghent"))
  expect book.get(id) == Map.of_pairs(cells("street=Kouter zip=9000 town=Ghent country=BE"))
  expect line(book, id) == "Kouter 9000 Ghent BE" and book.size() == 1
}

test "a partial row is filled in through a chain of rules" {
  var book = addresses("Kouter")
  graslei = book.insert(cells("street=Graslei zip=9000"))
  dorp = book.insert(cells("street=Dorp zip=9030 town=Ghent"))
  expect line(book, graslei) == "Graslei 9000 Ghent BE" and line(book, dorp) == "Dorp 9030 Ghent BE"
}

test "a refused row says why, and leaves no trace" {
  var book = addresses()
  row = book.insert(cells("street=Kouter zip=9000 town=Ghent country=BE"))
  before = copy book

  // The first rule would have learned where Lille is.
  expect book.insert(cells("street=Dorp zip=9000 town=Lille country=FR")) fails Conflict {
    rule: zip_rule,
    row,
    column: "town",
  }

  // This is only wrong once its town has been filled in.
  expect book.insert(cells("street=Dorp zip=9000 country=FR")) fails Conflict {
    rule: town_rule,
    row,
    column: "country",
  }

  expect book.insert(cells("zip=2000 town=Antwerp")) fails Incomplete {
    columns: ["street", "country"],
  }

  expect book.insert(cells("zip=9000 city=Ghent")) fails UnknownColumn { column: "city" }
  expect book.insert(cells("zip=9000 zip=9030")) fails RepeatedColumn { column: "zip" }
  expect is_same(book, before)
}

test "two rules that would fill a gap differently are a conflict" {
  rules: List<Rule> = [Rule(["zip"], ["town"]), Rule(["dial"], ["town"])]
  var book = Table<Text>.new(["zip", "dial", "town"], rules)
  _ = book.insert(cells("zip=9000 dial=09 town=Ghent"))
  row = book.insert(cells("zip=2000 dial=03 town=Antwerp"))
  expect book.insert(cells("zip=9000 dial=03")) fails Conflict {
    rule: Rule { determining: ["dial"], .. },
    row,
    column: "town",
  }
}

test "a row that's already there isn't added again" {
  var book = addresses()
  id = book.insert(cells("street=Kouter zip=9000 town=Ghent country=BE"))
  expect book.insert(cells("street=Kouter zip=9000")) == id and book.size() == 1
}

test "a fact is stored once, however many rows support it" {
  var book = addresses()
  for n in 0..50 {
    _ = book.insert(cells("street=S{n} zip=9000 town=Ghent country=BE"))
  }

  expect book.size() == 50 and book.store.key_columns == [0, 1]
  expect book.store.indexes.map(index => index.facts.size) == [1, 1]
}

test "a determined column isn't stored in each row, wherever it's declared" {
  var columns: List<Text> = ["street", "zip"]
  columns.insert(each(0..3), "town")
  book = Table<Text>.new(columns, [Rule(["zip"], ["town"])])
  expect book.store.key_columns.map(column => columns[column]) == ["street", "zip"]
}

// Two rules, and then three that add nothing to them.
fn wordy_rules() -> List<Rule> {
  [
    Rule(["zip"], ["town"]),
    Rule(["town"], ["country"]),
    Rule(["zip"], ["town"]),
    Rule(["zip"], ["country"]),
    Rule(["zip", "zip"], ["town", "zip", "country", "town"]),
  ]
}

fn stored_facts(book: Table<Text>) -> List<Text> {
  book.store.indexes.flat_map(index => {
    index.facts.map((determining, fact) => "{determining.join(" ")}: {fact.cells.join(" ")}")
  })
}

test "a repeated or implied rule stores nothing more, wherever it's declared" {
  var rules = wordy_rules()
  rules.swap(each(0..4), each(0..4))
  var book = table_of("street zip town country", rules, [])
  id = book.insert(cells("street=Kouter zip=9000 town=Ghent country=BE"))
  expect stored_facts(book).sorted() == ["9000: Ghent", "Ghent: BE"]
  expect line(book, id) == "Kouter 9000 Ghent BE" and book.rules() == rules
}

test "of two rules that imply each other, one stores the fact and both are indexed" {
  rules: List<Rule> = [Rule(["code"], ["name", "capital"]), Rule(["name"], ["code", "capital"])]
  var atlas = Table<Text>.new(["code", "name", "capital"], rules)
  _ = atlas.insert(cells("code=LA name=Laos capital=Vientiane"))
  expect stored_facts(atlas) == ["LA: Laos", "Laos: LA Vientiane"]
  expect completed(atlas, "code=LA") == "code=LA name=Laos capital=Vientiane"
}

test "if either of two rules could store a column that determines nothing, the later one does" {
  rules: List<Rule> = [Rule(["name"], ["code", "capital"]), Rule(["code"], ["name", "capital"])]
  atlas = table_of("code name capital", rules, ["LA Laos Vientiane"])
  expect stored_facts(atlas) == ["Laos: LA", "LA: Laos Vientiane"]
}

// Each of these is declared along with hash -> text and text -> hash.
fn file_rules() -> List<List<Rule>> {
  [
    [],
    [Rule(["file"], ["hash"])],
    [Rule(["file"], ["hash"]), Rule(["file"], ["text"])],
    [Rule(["file"], ["hash", "text"])],
    [Rule(["file"], ["text", "hash"])],
  ]
}

fn two_files(rules: [Rule]) -> Table<Text> {
  var files = table_of("file hash text", rules, ["0 h long"])
  _ = files.insert(cells("file=1 hash=h"))
  files
}

test "a file keeps its hash and not its text, whatever the order of the rules" {
  var rules = file_rules()[each(0..5)] + [Rule(["hash"], ["text"]), Rule(["text"], ["hash"])]
  for at in 1..rules.size { rules.swap(at, each(0..at + 1)) }
  files = two_files(rules)
  expect not files.store.key_columns.has(2)
  expect stored_facts(files).filter(fact => fact.contains("long")).sorted()
    == ["h: long", "long: h"]
  expect lines(files) == "0 h long, 1 h long"
}

test "a text that's only kept under its hash is still enforced, and can be changed" {
  var files = two_files([
    Rule(["file"], ["hash"]),
    Rule(["hash"], ["text"]),
    Rule(["text"], ["hash"]),
    Rule(["file"], ["text"]),
  ])

  row = files.ids()[0]
  expect files.insert(cells("file=0 hash=g text=other")) fails Conflict {
    rule: Rule { determining: ["file"], .. },
    row,
    ..,
  }

  expect files.change(cells("hash=h"), cells("text=short")) == 2
  expect lines(files) == "0 h short, 1 h short"
}

test "rules that share an index are still named as they were declared" {
  rules: List<Rule> = [Rule(["x", "y"], ["height"]), Rule(["y", "x"], ["soil"])]
  var survey = Table<Text>.new(["x", "y", "height", "soil"], rules)
  row = survey.insert(cells("x=1 y=2 height=30 soil=clay"))
  expect stored_facts(survey) == ["1 2: 30 clay"]
  (rule, column) = each((rules[0], "height"), (rules[1], "soil"))
  expect survey.insert(cells("x=1 y=2 {column}=other")) fails Conflict { rule, row, column }
}

type Reading = count(Int) | label(Text)

test "a cell can be of any type that a Map takes as a key, even an optional" {
  var log = Table<Reading?>.new(["at", "sensor", "unit"], [Rule(["sensor"], ["unit"])])
  _ = log.insert([("at", :count(1)), ("sensor", :label("a")), ("unit", none)])
  id = log.insert([("at", :count(2)), ("sensor", :label("a"))])
  expect log.get(id)?.values() == [:count(2), :label("a"), none]
  expect log.insert([("sensor", :label("a")), ("unit", :label("kg"))]) fails Conflict { .. }
}

test "complete gives what some cells imply, and doesn't guess the rest" {
  var book = addresses()
  row = book.insert(cells("street=Kouter zip=9000 town=Ghent country=BE"))
  expect completed(book, "zip=9000") == "zip=9000 town=Ghent country=BE"
  expect completed(book, "town=Ghent zip=9030") == "zip=9030 town=Ghent country=BE"

  // Only one row has these, but no rule says that another couldn't.
  expect completed(book, "street=Kouter country=BE") == "street=Kouter country=BE"
  expect completed(book, "zip=2000") == "zip=2000" and completed(book, "") == ""
  expect completed(book, "zip=9000 country=FR") fails Conflict {
    rule: town_rule,
    row,
    column: "country",
  }
}

test "a rule with no determining columns keeps a column the same in every row" {
  var prices = Table<Text>.new(["item", "currency"], [Rule([], ["currency"])])
  expect completed(prices, "") == ""
  row = prices.insert(cells("item=tea currency=EUR"))
  expect completed(prices, "") == "currency=EUR" and prices.identifies(["item"])
  expect prices.insert(cells("item=jam currency=USD")) fails Conflict { row, .. }
}

test "a fact is forgotten when its last row is removed, and not before" {
  var book = addresses()
  kouter = book.insert(cells("street=Kouter zip=9000 town=Ghent country=BE"))
  graslei = book.insert(cells("street=Graslei zip=9000"))
  dorp = book.insert(cells("street=Dorp zip=9030 town=Ghent"))

  // The row that brought the fact in has no special part in keeping it.
  expect book.remove(kouter)
  expect completed(book, "zip=9000") == "zip=9000 town=Ghent country=BE"
  expect book.complete(cells("zip=9000 town=Lille")) fails Conflict { row: graslei, .. }

  expect book.remove(graslei)
  expect completed(book, "zip=9000") == "zip=9000"
  expect completed(book, "town=Ghent") == "town=Ghent country=BE"

  expect book.remove(dorp)
  expect book.size() == 0 and book.store.indexes.all(index => index.facts.is_empty())
  expect book.insert(cells("street=Rue zip=9000 town=Ghent country=FR")) succeeds
}

test "a removed row's id finds nothing, even once the same row is back" {
  var book = addresses()
  first = book.insert(cells("street=Kouter zip=9000 town=Ghent country=BE"))
  second = book.insert(cells("street=Graslei zip=9000"))
  third = book.insert(cells("street=Korenlei zip=9000"))
  book.remove(first)
  again = book.insert(cells("street=Kouter zip=9000"))
  expect book.get(first) is none and not book.remove(first)
  expect book.ids() == [second, third, again] and line(book, third) == "Korenlei 9000 Ghent BE"
}

fn streets_with(text: Str) -> Text {
  book = addresses("Kouter Graslei Dorp Meir")
  book.find(cells(text)).filter_map(id => (try book.get(id))["street"]).join(" ")
}

test streets_with {
  "zip=9000"                => "Kouter Graslei"
  "town=Ghent"              => "Kouter Graslei Dorp"
  "town=Ghent street=Dorp"  => "Dorp"
  "zip=9000 street=Graslei" => "Graslei"
  "street=Meir"             => "Meir"
  ""                        => "Kouter Graslei Dorp Meir"
  "zip=9000 street=Meir"    => ""
  "zip=9000 country=FR"     => ""
  "zip=1000"                => ""
}

test "a fact changes in all of its rows, and in no others" {
  var book = addresses("Kouter Graslei Dorp Meir")
  expect book.change(cells("town=Ghent"), cells("country=NL")) == 3
  expect lines(book)
    == "Kouter 9000 Ghent NL, Graslei 9000 Ghent NL, Dorp 9030 Ghent NL, Meir 2000 Antwerp BE"
}

test "the facts further down move with a changed cell" {
  var book = addresses("Kouter Graslei Dorp Meir")
  expect book.change(cells("zip=9000"), cells("town=Gent")) == 2
  expect completed(book, "zip=9000") == "zip=9000 town=Gent country=BE"
  expect completed(book, "town=Ghent") == "town=Ghent country=BE"

  // This was the last row to spell it the old way.
  expect book.change(cells("zip=9030"), cells("town=Gent")) == 1
  expect completed(book, "town=Ghent") == "town=Ghent"
  expect book.find(cells("town=Gent")).size == 3
}

test "a change that contradicts another row names that row, and changes nothing" {
  var book = addresses("Kouter Graslei Dorp Meir")
  dorp = book.ids()[2]
  lille = book.insert(cells("street=Rue zip=59000 town=Lille country=FR"))
  before = copy book

  // Ghent's first two rows are changing, so it's the third that objects.
  expect book.change(cells("zip=9000"), cells("country=NL")) fails Conflict {
    rule: town_rule,
    row: dorp,
    column: "country",
  }

  expect book.change(cells("zip=9000"), cells("town=Lille")) fails Conflict {
    rule: town_rule,
    row: lille,
    column: "country",
  }

  expect is_same(book, before)
  expect book.change(cells("zip=9000"), cells("town=Lille country=FR")) == 2
}

test "only a fact that's determined and known can be changed" {
  var book = addresses("Kouter Graslei Dorp Meir")
  before = copy book
  expect book.change(cells("town=Ghent"), cells("zip=1")) fails NotDetermined { column: "zip" }
  expect book.change(cells("zip=9000"), cells("zip=1")) fails RepeatedColumn { column: "zip" }
  expect book.change(cells("zip=9000"), cells("city=A")) fails UnknownColumn { column: "city" }
  expect book.change(cells("zip=1000"), cells("town=Brussels")) fails UnknownFact {}
  expect book.change(cells("town=Lille"), cells("country=FR")) fails UnknownFact {}
  expect is_same(book, before)
}

test "a change is refused for the first bad column in its two lists" {
  var book = addresses("Kouter")
  (zip, before) = (cells("zip=9000"), copy book)
  repeating = each("zip=9050 city=Gent", "zip=9050 town=Gent town=Gand", "street=Meir zip=9050")
  expect book.change(zip, cells(repeating)) fails RepeatedColumn { column: "zip" }
  expect book.change(zip, cells("city=Gent zip=9050")) fails UnknownColumn { column: "city" }
  expect book.change(zip, cells("street=Meir")) fails NotDetermined { column: "street" }

  // A correction's lists count as two.
  expect book.correct(zip, cells("zip=9050 city=Gent")) fails UnknownColumn { column: "city" }
  expect is_same(book, before)
}

test "a change can reach the cells that a row is stored under" {
  var codes =
    Table<Text>.new(["code", "name"], [Rule(["code"], ["name"]), Rule(["name"], ["code"])])
  burma = codes.insert(cells("code=BU name=Myanmar"))
  laos = codes.insert(cells("code=LA name=Laos"))
  expect codes.store.key_columns == [0]
  expect codes.change(cells("name=Myanmar"), cells("code=LA")) fails Conflict { row: laos, .. }
  expect codes.change(cells("name=Myanmar"), cells("code=MM")) == 1
  expect codes.find(cells("code=MM")) == [burma] and codes.find(cells("code=BU")) == []
  expect lines(codes) == "MM Myanmar, LA Laos"
}

test "each refusal can be shown to a person" {
  expect "{Incomplete { columns: ["zip", "town"] }}" == "nothing is known for zip, town"
  expect "{NotDetermined { column: "zip" }}" == "the given columns don't determine zip"
  expect "{UnknownFact {}}" == "no row has the given cells"
  expect "{UnknownColumn { column: "city" }}" == "the table has no column named city"
  expect "{RepeatedColumn { column: "zip" }}" == "the column zip is given twice"
  ids = addresses("Kouter Graslei Dorp Meir").ids()
  expect "{Duplicate { row: ids[0], other: ids[2] }}" == "row 1 and row 3 would be identical"
  expect "{UnknownRow { row: ids[3] }}" == "the table has no row 4"
  expect "{NothingRemoved {}}" == "there's no removal to undo"
}

test "a fact can't be changed for only some of its rows" {
  var book = addresses("Kouter Graslei Dorp Meir")
  graslei = book.ids()[1]
  expect book.change(cells("town=Ghent street=Kouter"), cells("country=NL")) fails Conflict {
    row: graslei,
    ..,
  }

  expect book.change(cells("town=Antwerp street=Meir"), cells("country=NL")) == 1
}

test "a correction renames or merges a determining cell, and its facts go with it" {
  var book = orders()
  ids = book.ids()
  (rule, row) = (book.rules()[3], ids[3])
  expect book.correct(cells("town=Gand"), cells("town=Lille")) fails Conflict {
    rule,
    row,
    column: "country",
  }

  expect is_same(book, orders())

  expect book.correct(cells("town=Gand"), cells("town=Ghent")) == 3
  expect completed(book, "town=Ghent") == "town=Ghent country=BE"
  expect completed(book, "town=Gand") == "town=Gand"
  expect book.correct(cells("zip=9000"), cells("zip=9050")) == 2
  expect book.find(cells("zip=9050")) == ids[..3]
}

test "a correction can mend a cell that nothing determines" {
  var book = carts()
  expect book.correct(cells("cart=c2"), cells("qty=40")) == 1
  expect lines(book) == "c1 EU pen 1 2, c1 EU ink 1 5, c2 US pen 40 3, c3 US ink 1 6"
  expect book.ids() == carts().ids()
}

test "corrected rows can't contradict each other" {
  var book = carts()
  row = book.ids()[0]
  expect book.correct(cells("sku=pen"), cells("region=UK")) fails Conflict {
    row,
    column: "price",
    ..,
  }

  expect is_same(book, carts())
}

test "a correction can't make two rows identical, whichever of them are picked" {
  var book = carts()
  (row, other) = (book.ids()[0], book.ids()[1])
  (given, new) = each(
    ("price=2", "sku=ink price=5"),
    ("price=5", "sku=pen price=2"),
    ("cart=c1", "sku=cap price=9"),
  )

  expect book.correct(cells(given), cells(new)) fails Duplicate { row, other }
  expect is_same(book, carts())
}

test "a correction's columns are checked before its rows are looked for" {
  var book = carts()
  expect book.correct(cells("sku=cap"), cells("hue=red")) fails UnknownColumn { column: "hue" }
  expect book.correct(cells("hue=red"), cells("qty=1")) fails UnknownColumn { column: "hue" }
  expect book.correct(cells("sku=cap"), cells("qty=1 qty=1")) fails RepeatedColumn { column: "qty" }
  expect book.correct(cells("sku=cap sku=cap"), []) fails RepeatedColumn { column: "sku" }
  expect book.correct(cells("sku=cap"), cells("qty=1")) fails UnknownFact {}
  expect book.correct([], []) == 4 and is_same(book, carts())
}

// A rule that the others imply, and whose facts only a customer's own rows support.
fn customer_places() -> List<Rule> { [Rule(["customer"], ["town", "country"])] }

test "reassigned rows take the facts of their new cells" {
  var book = orders(each([], customer_places()))
  expect book.reassign(cells("customer=ann"), cells("zip=59000")) == 2
  expect lines(book)
    == "o1 ann 59000 Lille FR, o2 ann 59000 Lille FR, o3 bob 9050 Gand BE, o4 cy 59000 Lille FR"
  expect completed(book, "zip=9000") == "zip=9000"
}

test "a blank is never filled by a guess, or from a fact that the call overturns" {
  var book = orders(each([], customer_places()))
  before = copy book
  ann = cells("customer=ann")
  expect book.reassign(ann, cells("zip=7000")) fails Incomplete { columns: ["town", "country"] }
  expect book.reassign(ann, cells("zip=7000 town=Mons")) fails Incomplete { columns: ["country"] }
  expect is_same(book, before)

  expect book.reassign(ann, cells("zip=59800 town=Lille")) == 2
  expect lines(book)
    == "o1 ann 59800 Lille FR, o2 ann 59800 Lille FR, o3 bob 9050 Gand BE, o4 cy 59000 Lille FR"
}

test "a given column isn't blanked" {
  var book = orders()
  (rule, row) = (book.rules()[2], book.ids()[3])
  expect book.reassign(cells("customer=ann town=Gand"), cells("zip=59000")) fails Conflict {
    rule,
    row,
    column: "town",
  }
}

test "each reassigned row is filled in by its own cells" {
  var book = carts()
  (row, other) = (book.ids()[0], book.ids()[1])
  expect book.reassign(cells("sku=pen"), cells("sku=ink")) fails Duplicate { row, other }
  expect is_same(book, carts())

  book.reassign_row(row, cells("qty=7"))
  expect line(book, row) == "c1 EU pen 7 2"
  expect book.reassign(cells("sku=pen"), cells("sku=ink")) == 2
  expect lines(book) == "c1 EU ink 7 5, c1 EU ink 1 5, c2 US ink 4 6, c3 US ink 1 6"
}

test "a reassignment that alters nothing succeeds, so long as it picks a row" {
  var book = carts()
  expect book.reassign(cells("sku=pen"), cells("sku=pen")) == 2 and lines(book) == lines(carts())
  expect book.reassign(cells("sku=cap"), cells("qty=1")) fails UnknownFact {}
}

test "a blank may be filled from a fact that only picked rows support" {
  var book = carts()
  expect book.reassign(cells("region=US"), cells("sku=ink")) == 2
  expect lines(book) == "c1 EU pen 1 2, c1 EU ink 1 5, c2 US ink 4 6, c3 US ink 1 6"
}

test "Incomplete lists the blanks of all the picked rows, in the table's order" {
  var book = table_of(
    "region size sku price weight",
    [Rule(["region", "sku"], ["price"]), Rule(["size", "sku"], ["weight"])],
    ["EU L pen 2 30", "US S pen 3 10", "EU S ink 5 20"],
  )

  expect book.reassign(cells("sku=pen"), cells("sku=ink")) fails Incomplete {
    columns: ["price", "weight"],
  }
}

test "rows that are left with blanks still conflict under a rule that the others imply" {
  rules: List<Rule> = [
    Rule(["customer"], ["zip"]),
    Rule(["zip"], ["town"]),
    Rule(["area"], ["town"]),
    Rule(["customer"], ["town"]),
  ]

  var book = table_of("customer area zip town", rules, ["ann 09 9000 Ghent", "bob 03 2000 Antwerp"])
  rule = rules[3]
  expect book.reassign([], cells("customer=cy")) fails Conflict { rule, column: "town", .. }
}

test "two rows conflict in a column, though an earlier one of their fact is left blank in it" {
  rules: List<Rule> = [Rule(["cart"], ["price"]), Rule(["region", "sku"], ["price"])]
  var book = table_of("cart region sku price", rules, [
    "c1 UK pen 1", "c2 EU pen 2", "c3 US pen 3", "c4 EU ink 5", "c5 US ink 6",
  ])

  (rule, row) = (rules[0], book.ids()[1])
  expect book.reassign(cells("sku=pen"), cells("cart=c9 sku=ink")) fails Conflict {
    rule,
    row,
    column: "price",
  }
}

test "a rule doesn't blank its own determining columns" {
  var book = table_of("a b c", [Rule(["a", "b"], ["b", "c"])], ["1 x p"])
  expect book.reassign([], cells("a=2")) fails Incomplete { columns: ["c"] }
}

test "one row can be reassigned, though not against a fact that it shares" {
  var book = orders()
  ids = book.ids()
  (rule, row) = (book.rules()[1], ids[1])
  expect book.reassign_row(ids[0], cells("zip=7000")) fails Conflict { rule, row, column: "zip" }
  expect is_same(book, orders())

  book.reassign_row(ids[0], cells("customer=cy"))
  expect line(book, ids[0]) == "o1 cy 59000 Lille FR" and line(book, row) == "o2 ann 9000 Gand BE"
}

test "a removed row can't be reassigned, but the columns are checked first" {
  var book = carts()
  row = book.ids()[3]
  book.remove(row)
  expect book.reassign_row(row, cells("qty=2")) fails UnknownRow { row }
  expect book.reassign_row(row, cells("colour=red")) fails UnknownColumn { column: "colour" }
  expect book.reassign_row(row, cells("qty=2 qty=3")) fails RepeatedColumn { column: "qty" }
}

fn people() -> Table<Text> {
  table_of(
    "name zip area town",
    [Rule(["zip"], ["town"]), Rule(["area"], ["town"])],
    ["ann 9000 09 Ghent", "bob 2000 03 Antwerp"],
  )
}

test "two facts that offer different cells for a blank are a conflict" {
  var book = people()
  (rule, row) = (book.rules()[1], book.ids()[0])
  expect book.reassign_row(row, cells("zip=2000")) fails Conflict { rule, row, column: "town" }
  expect is_same(book, people())
}

fn ann_with(text: Str) -> Text? {
  var book = people()
  ann = book.ids()[0]
  book.reassign_row(ann, cells(text))
  line(book, ann)
}

test ann_with {
  "zip=9050"         => "ann 9050 09 Ghent"  // The town comes from her own fact for area 09.
  "zip=2000 area=03" => "ann 2000 03 Antwerp"
}

fn three_ids(book: Table<Text>) -> (RowId, RowId, RowId) {
  ids = book.ids()
  (ids[0], ids[1], ids[2])
}

test "a row that's put back has its old id, cells and place" {
  var book = addresses("Kouter Graslei Meir")
  (kouter, graslei, meir) = three_ids(book)
  book.remove(kouter)
  expect book.undo_remove() == kouter and line(book, kouter) == "Kouter 9000 Ghent BE"
  expect book.size() == 3 and book.ids() == [kouter, graslei, meir]
  expect book.find(cells("zip=9000")) == [kouter, graslei]
}

test "a removed row's facts are forgotten until it's put back" {
  var book = addresses("Kouter Graslei Meir")
  (_, _, meir) = three_ids(book)
  book.remove(meir)
  expect book.get(meir) is none and completed(book, "zip=2000") == "zip=2000"
  expect book.undo_remove() == meir
  keyserlei = book.insert(cells("street=Keyserlei zip=2000"))
  expect keyserlei.number == 4 and line(book, keyserlei) == "Keyserlei 2000 Antwerp BE"
}

test "only the latest removal can be undone, and only once" {
  var book = addresses("Kouter Graslei Meir")
  (kouter, graslei, meir) = three_ids(book)
  expect book.undo_remove() fails NothingRemoved {}
  book.remove(kouter)
  book.remove(graslei)
  expect book.undo_remove() == graslei
  expect book.undo_remove() fails NothingRemoved {}
  expect book.ids() == [graslei, meir]
}

test "a remove that finds no row isn't a removal, and a row can be put back again" {
  var book = addresses("Kouter Graslei Meir")
  (_, graslei, _) = three_ids(book)
  book.remove(graslei)
  expect not book.remove(graslei)
  expect book.undo_remove() == graslei
  expect book.remove(graslei)
  expect book.undo_remove() == graslei
}

test "other edits don't use up the undo, and it uses up no id" {
  var book = addresses("Kouter Graslei Meir")
  (kouter, _, meir) = three_ids(book)
  book.remove(meir)
  _ = book.insert(cells("street=Nimy zip=7000 town=Mons country=BE"))
  book.correct(cells("street=Kouter"), cells("street=Korenmarkt"))
  expect book.undo_remove() == meir
  expect book.ids().map(id => id.number) == [1, 2, 3, 4]
  expect line(book, kouter) == "Korenmarkt 9000 Ghent BE"
  expect book.insert(cells("street=Veldstraat zip=9000")).number == 5
}

test "a row comes back as it was last edited, and follows later changes" {
  var book = addresses("Kouter Graslei Meir")
  (_, graslei, _) = three_ids(book)
  book.reassign_row(graslei, cells("zip=2000"))
  book.remove(graslei)
  book.undo_remove()
  expect line(book, graslei) == "Graslei 2000 Antwerp BE"
  expect book.change(cells("zip=2000"), cells("town=Anvers")) == 2
  expect lines(book) == "Kouter 9000 Ghent BE, Graslei 2000 Anvers BE, Meir 2000 Anvers BE"
}

test "a row isn't put back against a fact that has changed, until that's changed back" {
  var book = addresses("Kouter Graslei Meir")
  (kouter, row, _) = three_ids(book)
  book.remove(kouter)
  book.change(cells("town=Ghent"), cells("country=NL"))
  before = copy book
  expect book.undo_remove() fails Conflict { rule: town_rule, row, column: "country" }
  expect is_same(book, before)

  book.change(cells("town=Ghent"), cells("country=BE"))
  expect book.undo_remove() == kouter and line(book, kouter) == "Kouter 9000 Ghent BE"
}

test "a row isn't put back while its town has another name" {
  var book = addresses("Kouter Graslei")
  (kouter, row) = (book.ids()[0], book.ids()[1])
  book.remove(kouter)
  book.change(cells("zip=9000"), cells("town=Gent"))
  expect book.undo_remove() fails Conflict { rule: zip_rule, row, column: "town" }

  book.change(cells("zip=9000"), cells("town=Ghent"))
  expect book.undo_remove() == kouter
}

test "a removed row doesn't stop a new fact, which then keeps it out" {
  var book = addresses("Kouter Graslei Meir")
  (_, _, meir) = three_ids(book)
  book.remove(meir)

  // This has the same key as the removed row, but isn't the same row.
  row = book.insert(cells("street=Meir zip=2000 town=Anvers country=BE"))
  expect book.undo_remove() fails Conflict { rule: zip_rule, row, column: "town" }

  // Removing the row that's in the way makes that the latest removal.
  book.remove(row)
  expect book.undo_remove() == row and book.get(meir) is none
}

test "a row isn't put back while a newer or an older one is the same" {
  var book = addresses("Kouter Graslei Meir")
  (kouter, graslei, _) = three_ids(book)
  book.remove(graslei)
  again = book.insert(cells("street=Graslei zip=9000"))
  before = copy book
  expect book.undo_remove() fails Duplicate { row: graslei, other: again }
  expect is_same(book, before)

  book.reassign_row(again, cells("street=Korenlei"))
  book.reassign_row(kouter, cells("street=Graslei"))
  expect book.undo_remove() fails Duplicate { row: kouter, other: graslei }

  book.reassign_row(kouter, cells("street=Kouter"))
  expect book.undo_remove() == graslei
}
