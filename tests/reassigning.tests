// Reassigning rows, so that their dependent cells follow.

import deptable {
  Conflict, Duplicate, Incomplete, RepeatedColumn, Rule, Table, UnknownColumn, UnknownFact,
  UnknownRow, is_same,
}
import ./helpers {
  addresses, carts, cells, completed, line, lines, orders, table_of, three_ids, zip_rule,
}

// A rule that the others imply, and whose facts only a customer's own rows support.
fn customer_places() -> List<Rule> { [Rule(["customer"], ["town", "country"])] }

fn people() -> Table<Text> {
  table_of(
    "name zip area town",
    [Rule(["zip"], ["town"]), Rule(["area"], ["town"])],
    ["ann 9000 09 Ghent", "bob 2000 03 Antwerp"],
  )
}

test "reassigned rows take the facts of their new cells" {
  var book = orders(each([], customer_places()))
  expect book.reassign(cells("customer=ann"), cells("zip=59000")) == 2
  expect lines(book)
    == "o1 ann 59000 Lille FR, o2 ann 59000 Lille FR, o3 bob 9050 Gand BE, o4 cy 59000 Lille FR"
  expect completed(book, "zip=9000") == "zip=9000"
}

test "a blank is never filled by a guess, or from a fact that the call overturns" {
  var book = orders(each([], customer_places()))
  before = copy book
  ann = cells("customer=ann")
  expect book.reassign(ann, cells("zip=7000")) fails Incomplete { columns: ["town", "country"] }
  expect book.reassign(ann, cells("zip=7000 town=Mons")) fails Incomplete { columns: ["country"] }
  expect is_same(book, before)

  expect book.reassign(ann, cells("zip=59800 town=Lille")) == 2
  expect lines(book)
    == "o1 ann 59800 Lille FR, o2 ann 59800 Lille FR, o3 bob 9050 Gand BE, o4 cy 59000 Lille FR"
}

test "a given column isn't blanked" {
  var book = orders()
  (rule, row) = (book.rules()[2], book.ids()[3])
  expect book.reassign(cells("customer=ann town=Gand"), cells("zip=59000")) fails Conflict {
    rule,
    row,
    column: "town",
  }
}

test "a rule doesn't blank its own determining columns" {
  var book = table_of("a b c", [Rule(["a", "b"], ["b", "c"])], ["1 x p"])
  expect book.reassign([], cells("a=2")) fails Incomplete { columns: ["c"] }
}

test "each reassigned row is filled in by its own cells" {
  var book = carts()
  (row, other) = (book.ids()[0], book.ids()[1])
  expect book.reassign(cells("sku=pen"), cells("sku=ink")) fails Duplicate { row, other }
  expect is_same(book, carts())

  book.reassign_row(row, cells("qty=7"))
  expect line(book, row) == "c1 EU pen 7 2"
  expect book.reassign(cells("sku=pen"), cells("sku=ink")) == 2
  expect lines(book) == "c1 EU ink 7 5, c1 EU ink 1 5, c2 US ink 4 6, c3 US ink 1 6"
}

test "a reassignment that alters nothing succeeds, so long as it picks a row" {
  var book = carts()
  expect book.reassign(cells("sku=pen"), cells("sku=pen")) == 2 and lines(book) == lines(carts())
  expect book.reassign(cells("sku=cap"), cells("qty=1")) fails UnknownFact {}
}

test "a blank may be filled from a fact that only picked rows support" {
  var book = carts()
  expect book.reassign(cells("region=US"), cells("sku=ink")) == 2
  expect lines(book) == "c1 EU pen 1 2, c1 EU ink 1 5, c2 US ink 4 6, c3 US ink 1 6"
}

test "Incomplete lists the blanks of all the picked rows, in the table's order" {
  var book = table_of(
    "region size sku price weight",
    [Rule(["region", "sku"], ["price"]), Rule(["size", "sku"], ["weight"])],
    ["EU L pen 2 30", "US S pen 3 10", "EU S ink 5 20"],
  )

  expect book.reassign(cells("sku=pen"), cells("sku=ink")) fails Incomplete {
    columns: ["price", "weight"],
  }
}

test "rows that are left with blanks still conflict under a rule that the others imply" {
  rules: List<Rule> = [
    Rule(["customer"], ["zip"]),
    Rule(["zip"], ["town"]),
    Rule(["area"], ["town"]),
    Rule(["customer"], ["town"]),
  ]

  var book = table_of("customer area zip town", rules, ["ann 09 9000 Ghent", "bob 03 2000 Antwerp"])
  rule = rules[3]
  expect book.reassign([], cells("customer=cy")) fails Conflict { rule, column: "town", .. }
}

test "two rows conflict in a column, though an earlier one of their fact is left blank in it" {
  rules: List<Rule> = [Rule(["cart"], ["price"]), Rule(["region", "sku"], ["price"])]
  var book = table_of("cart region sku price", rules, [
    "c1 UK pen 1", "c2 EU pen 2", "c3 US pen 3", "c4 EU ink 5", "c5 US ink 6",
  ])

  (rule, row) = (rules[0], book.ids()[1])
  expect book.reassign(cells("sku=pen"), cells("cart=c9 sku=ink")) fails Conflict {
    rule,
    row,
    column: "price",
  }
}

test "one row can be reassigned, though not against a fact that it shares" {
  var book = orders()
  ids = book.ids()
  (rule, row) = (book.rules()[1], ids[1])
  expect book.reassign_row(ids[0], cells("zip=7000")) fails Conflict { rule, row, column: "zip" }
  expect is_same(book, orders())

  book.reassign_row(ids[0], cells("customer=cy"))
  expect line(book, ids[0]) == "o1 cy 59000 Lille FR" and line(book, row) == "o2 ann 9000 Gand BE"
}

test "a removed row can't be reassigned, but the columns are checked first" {
  var book = carts()
  row = book.ids()[3]
  book.remove(row)
  expect book.reassign_row(row, cells("qty=2")) fails UnknownRow { row }
  expect book.reassign_row(row, cells("colour=red")) fails UnknownColumn { column: "colour" }
  expect book.reassign_row(row, cells("qty=2 qty=3")) fails RepeatedColumn { column: "qty" }
}

test "two facts that offer different cells for a blank are a conflict" {
  var book = people()
  (rule, row) = (book.rules()[1], book.ids()[0])
  expect book.reassign_row(row, cells("zip=2000")) fails Conflict { rule, row, column: "town" }
  expect is_same(book, people())
}

fn ann_with(text: Str) -> Text? {
  var book = people()
  ann = book.ids()[0]
  book.reassign_row(ann, cells(text))
  line(book, ann)
}

test ann_with {
  "zip=9050"         => "ann 9050 09 Ghent"  // The town comes from her own fact for area 09.
  "zip=2000 area=03" => "ann 2000 03 Antwerp"
}

test "reassigning a zip's only row to another town takes the zip with it" {
  var book = addresses("Kouter Graslei Meir")
  (kouter, graslei, meir) = three_ids(book)
  expect book.reassign_row(kouter, cells("town=Antwerp")) fails Conflict {
    rule: zip_rule,
    row: graslei,
    column: "town",
  }

  book.reassign_row(meir, cells("town=Ghent"))
  expect completed(book, "zip=2000") == "zip=2000 town=Ghent country=BE"
  expect completed(book, "town=Antwerp") == "town=Antwerp"
}

test "a rule that the others imply can blank a cell that they wouldn't" {
  rules: List<Rule> = [Rule(["order"], ["customer"]), Rule(["customer"], ["zip", "phone"])]
  (columns, rows) = ("order customer zip phone", ["o1 ann 9000 555"])
  (given, new) = (cells("customer=ann"), cells("order=o2 zip=2000"))
  var plain = table_of(columns, rules, rows)
  expect plain.reassign(given, new) == 1 and lines(plain) == "o2 ann 2000 555"

  var wordy = table_of(columns, rules + [Rule(["order"], ["phone"])], rows)
  before = copy wordy
  expect wordy.reassign(given, new) fails Incomplete { columns: ["phone"] }
  expect is_same(wordy, before)
}
