// Changing a fact in all of its rows.

import deptable {
  Conflict, Incomplete, NotDetermined, RepeatedColumn, Rule, UnknownColumn, UnknownFact, is_same,
}
import ./helpers { addresses, cells, completed, lines, table_of, three_ids, town_rule }

test "a fact changes in all of its rows, and in no others" {
  var book = addresses("Kouter Graslei Dorp Meir")
  expect book.change(cells("town=Ghent"), cells("country=NL")) == 3
  expect lines(book)
    == "Kouter 9000 Ghent NL, Graslei 9000 Ghent NL, Dorp 9030 Ghent NL, Meir 2000 Antwerp BE"
}

test "the facts further down move with a changed cell" {
  var book = addresses("Kouter Graslei Dorp Meir")
  expect book.change(cells("zip=9000"), cells("town=Gent")) == 2
  expect completed(book, "zip=9000") == "zip=9000 town=Gent country=BE"
  expect completed(book, "town=Ghent") == "town=Ghent country=BE"

  // This was the last row to spell it the old way.
  expect book.change(cells("zip=9030"), cells("town=Gent")) == 1
  expect completed(book, "town=Ghent") == "town=Ghent"
  expect book.find(cells("town=Gent")).size == 3
}

test "a change that contradicts another row names that row, and changes nothing" {
  var book = addresses("Kouter Graslei Dorp Meir")
  dorp = book.ids()[2]
  lille = book.insert(cells("street=Rue zip=59000 town=Lille country=FR"))
  before = copy book

  // Ghent's first two rows are changing, so it's the third that's named.
  expect book.change(cells("zip=9000"), cells("country=NL")) fails Conflict {
    rule: town_rule,
    row: dorp,
    column: "country",
  }

  expect book.change(cells("zip=9000"), cells("town=Lille")) fails Conflict {
    rule: town_rule,
    row: lille,
    column: "country",
  }

  expect is_same(book, before)
  expect book.change(cells("zip=9000"), cells("town=Lille country=FR")) == 2
}

test "a fact can't be changed for only some of its rows" {
  var book = addresses("Kouter Graslei Dorp Meir")
  graslei = book.ids()[1]
  expect book.change(cells("town=Ghent street=Kouter"), cells("country=NL")) fails Conflict {
    row: graslei,
    ..,
  }

  expect book.change(cells("town=Antwerp street=Meir"), cells("country=NL")) == 1
}

test "only a fact that's determined and known can be changed" {
  var book = addresses("Kouter Graslei Dorp Meir")
  before = copy book
  expect book.change(cells("town=Ghent"), cells("zip=1")) fails NotDetermined { column: "zip" }
  expect book.change(cells("zip=9000"), cells("zip=1")) fails RepeatedColumn { column: "zip" }
  expect book.change(cells("zip=9000"), cells("city=A")) fails UnknownColumn { column: "city" }
  expect book.change(cells("zip=1000"), cells("town=Brussels")) fails UnknownFact {}
  expect book.change(cells("town=Lille"), cells("country=FR")) fails UnknownFact {}
  expect is_same(book, before)
}

test "a change is refused for the first bad column in its two lists" {
  var book = addresses("Kouter")
  (zip, before) = (cells("zip=9000"), copy book)
  repeating = each("zip=9050 city=Gent", "zip=9050 town=Gent town=Gand", "street=Meir zip=9050")
  expect book.change(zip, cells(repeating)) fails RepeatedColumn { column: "zip" }
  expect book.change(zip, cells("city=Gent zip=9050")) fails UnknownColumn { column: "city" }
  expect book.change(zip, cells("street=Meir")) fails NotDetermined { column: "street" }

  // A correction's lists count as two.
  expect book.correct(zip, cells("zip=9050 city=Gent")) fails UnknownColumn { column: "city" }
  expect is_same(book, before)
}

test "rows whose code is changed are found by the new one, and not by the old" {
  rule = Rule(["code"], ["name"])
  var goods = table_of(
    "item code name",
    [rule, Rule(["name"], ["code"])],
    ["tea BU Myanmar", "rice BU Myanmar", "tea LA Laos"],
  )

  (tea, rice, row) = three_ids(goods)
  myanmar = cells("name=Myanmar")
  expect goods.change(myanmar, cells("code=LA")) fails Conflict { rule, row, column: "name" }
  expect goods.change(myanmar, cells("code=MM")) == 2
  expect goods.find(cells("item=rice code=MM")) == [rice]
  expect goods.insert(cells("item=tea name=Myanmar")) == tea
  expect goods.insert(cells("item=tea code=BU")) fails Incomplete { columns: ["name"] }
}
