// Correcting cells in place.

import deptable {
  Conflict, Duplicate, NotDetermined, RepeatedColumn, UnknownColumn, UnknownFact, is_same,
}
import ./helpers { addresses, carts, cells, completed, lines, orders }

test "a correction renames or merges a determining cell, and its facts go with it" {
  var book = orders()
  ids = book.ids()
  (rule, row) = (book.rules()[3], ids[3])
  expect book.correct(cells("town=Gand"), cells("town=Lille")) fails Conflict {
    rule,
    row,
    column: "country",
  }

  expect is_same(book, orders())

  expect book.correct(cells("town=Gand"), cells("town=Ghent")) == 3
  expect completed(book, "town=Ghent") == "town=Ghent country=BE"
  expect completed(book, "town=Gand") == "town=Gand"
  expect book.correct(cells("zip=9000"), cells("zip=9050")) == 2
  expect book.find(cells("zip=9050")) == ids[..3]
}

test "a correction can mend a cell that nothing determines" {
  var book = carts()
  expect book.correct(cells("cart=c2"), cells("qty=40")) == 1
  expect lines(book) == "c1 EU pen 1 2, c1 EU ink 1 5, c2 US pen 40 3, c3 US ink 1 6"
  expect book.ids() == carts().ids()
}

test "corrected rows can't contradict each other" {
  var book = carts()
  row = book.ids()[0]
  expect book.correct(cells("sku=pen"), cells("region=UK")) fails Conflict {
    row,
    column: "price",
    ..,
  }

  expect is_same(book, carts())
}

test "a correction can't make two rows identical, whichever of them are picked" {
  var book = carts()
  (row, other) = (book.ids()[0], book.ids()[1])
  (given, new) = each(
    ("price=2", "sku=ink price=5"),
    ("price=5", "sku=pen price=2"),
    ("cart=c1", "sku=cap price=9"),
  )

  expect book.correct(cells(given), cells(new)) fails Duplicate { row, other }
  expect is_same(book, carts())
}

test "a correction's columns are checked before its rows are looked for" {
  var book = carts()
  expect book.correct(cells("sku=cap"), cells("hue=red")) fails UnknownColumn { column: "hue" }
  expect book.correct(cells("hue=red"), cells("qty=1")) fails UnknownColumn { column: "hue" }
  expect book.correct(cells("sku=cap"), cells("qty=1 qty=1")) fails RepeatedColumn { column: "qty" }
  expect book.correct(cells("sku=cap sku=cap"), []) fails RepeatedColumn { column: "sku" }
  expect book.correct(cells("sku=cap"), cells("qty=1")) fails UnknownFact {}
  expect book.correct([], []) == 4 and is_same(book, carts())
}

test "with no given cells, a correction edits every row, where a change is refused" {
  var book = addresses("Kouter Graslei Meir")
  expect book.change([], cells("town=Mons")) fails NotDetermined { column: "town" }
  expect book.correct([], cells("town=Mons")) == 3
  expect completed(book, "zip=2000") == "zip=2000 town=Mons country=BE"
  expect completed(book, "town=Ghent") == "town=Ghent"
}
