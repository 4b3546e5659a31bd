// Removing a row, and undoing that.

import deptable { Conflict, Duplicate, NothingRemoved, is_same }
import ./helpers { addresses, cells, completed, line, lines, three_ids, town_rule, zip_rule }

test "a removed row's id finds nothing, even once the same row is back" {
  var book = addresses()
  first = book.insert(cells("street=Kouter zip=9000 town=Ghent country=BE"))
  second = book.insert(cells("street=Graslei zip=9000"))
  third = book.insert(cells("street=Korenlei zip=9000"))
  book.remove(first)
  again = book.insert(cells("street=Kouter zip=9000"))
  expect book.get(first) is none and not book.remove(first)
  expect book.ids() == [second, third, again] and line(book, third) == "Korenlei 9000 Ghent BE"
}

test "a row that's put back has its old id, cells and place" {
  var book = addresses("Kouter Graslei Meir")
  (kouter, graslei, meir) = three_ids(book)
  book.remove(kouter)
  expect book.undo_remove() == kouter and line(book, kouter) == "Kouter 9000 Ghent BE"
  expect book.size() == 3 and book.ids() == [kouter, graslei, meir]
  expect book.find(cells("zip=9000")) == [kouter, graslei]
}

test "a removed row's facts are forgotten until it's put back" {
  var book = addresses("Kouter Graslei Meir")
  (_, _, meir) = three_ids(book)
  book.remove(meir)
  expect book.get(meir) is none and completed(book, "zip=2000") == "zip=2000"
  expect book.undo_remove() == meir
  keyserlei = book.insert(cells("street=Keyserlei zip=2000"))
  expect keyserlei.number == 4 and line(book, keyserlei) == "Keyserlei 2000 Antwerp BE"
}

test "only the latest removal can be undone, and only once" {
  var book = addresses("Kouter Graslei Meir")
  (kouter, graslei, meir) = three_ids(book)
  expect book.undo_remove() fails NothingRemoved {}
  book.remove(kouter)
  book.remove(graslei)
  expect book.undo_remove() == graslei
  expect book.undo_remove() fails NothingRemoved {}
  expect book.ids() == [graslei, meir]
}

test "a remove that finds no row isn't a removal, and a row can be put back again" {
  var book = addresses("Kouter Graslei Meir")
  (_, graslei, _) = three_ids(book)
  book.remove(graslei)
  expect not book.remove(graslei)
  expect book.undo_remove() == graslei
  expect book.remove(graslei)
  expect book.undo_remove() == graslei
}

test "other edits don't use up the undo, and it uses up no id" {
  var book = addresses("Kouter Graslei Meir")
  (kouter, _, meir) = three_ids(book)
  book.remove(meir)
  _ = book.insert(cells("street=Nimy zip=7000 town=Mons country=BE"))
  book.correct(cells("street=Kouter"), cells("street=Korenmarkt"))
  expect book.undo_remove() == meir
  expect book.ids().map(id => id.number) == [1, 2, 3, 4]
  expect line(book, kouter) == "Korenmarkt 9000 Ghent BE"
  expect book.insert(cells("street=Veldstraat zip=9000")).number == 5
}

test "a row comes back as it was last edited, and follows later changes" {
  var book = addresses("Kouter Graslei Meir")
  (_, graslei, _) = three_ids(book)
  book.reassign_row(graslei, cells("zip=2000"))
  book.remove(graslei)
  book.undo_remove()
  expect line(book, graslei) == "Graslei 2000 Antwerp BE"
  expect book.change(cells("zip=2000"), cells("town=Anvers")) == 2
  expect lines(book) == "Kouter 9000 Ghent BE, Graslei 2000 Anvers BE, Meir 2000 Anvers BE"
}

test "a row isn't put back against a fact that has changed, until that's changed back" {
  var book = addresses("Kouter Graslei Meir")
  (kouter, row, _) = three_ids(book)
  book.remove(kouter)
  book.change(cells("town=Ghent"), cells("country=NL"))
  before = copy book
  expect book.undo_remove() fails Conflict { rule: town_rule, row, column: "country" }
  expect is_same(book, before)

  book.change(cells("town=Ghent"), cells("country=BE"))
  expect book.undo_remove() == kouter and line(book, kouter) == "Kouter 9000 Ghent BE"
}

test "a row isn't put back while its town has another name" {
  var book = addresses("Kouter Graslei")
  (kouter, row) = (book.ids()[0], book.ids()[1])
  book.remove(kouter)
  book.change(cells("zip=9000"), cells("town=Gent"))
  expect book.undo_remove() fails Conflict { rule: zip_rule, row, column: "town" }

  book.change(cells("zip=9000"), cells("town=Ghent"))
  expect book.undo_remove() == kouter
}

test "a removed row doesn't stop a new fact, which then keeps it out" {
  var book = addresses("Kouter Graslei Meir")
  (_, _, meir) = three_ids(book)
  book.remove(meir)

  // This has the same key as the removed row, but isn't the same row.
  row = book.insert(cells("street=Meir zip=2000 town=Anvers country=BE"))
  expect book.undo_remove() fails Conflict { rule: zip_rule, row, column: "town" }

  // Removing the row that's in the way makes that the latest removal.
  book.remove(row)
  expect book.undo_remove() == row and book.get(meir) is none
}

test "a row isn't put back while a newer or an older one is the same" {
  var book = addresses("Kouter Graslei Meir")
  (kouter, graslei, _) = three_ids(book)
  book.remove(graslei)
  again = book.insert(cells("street=Graslei zip=9000"))
  before = copy book
  expect book.undo_remove() fails Duplicate { row: graslei, other: again }
  expect is_same(book, before)

  book.reassign_row(again, cells("street=Korenlei"))
  book.reassign_row(kouter, cells("street=Graslei"))
  expect book.undo_remove() fails Duplicate { row: kouter, other: graslei }

  book.reassign_row(kouter, cells("street=Kouter"))
  expect book.undo_remove() == graslei
}

test "an undo can bring back a cell that has since been corrected everywhere else" {
  var book = addresses("Kouter Graslei Meir")
  (kouter, _, meir) = three_ids(book)
  book.remove(meir)
  expect book.correct(cells("country=BE"), cells("country=Belgium")) == 2
  expect book.undo_remove() == meir
  expect line(book, meir) == "Meir 2000 Antwerp BE"
  expect line(book, kouter) == "Kouter 9000 Ghent Belgium"
}

test "a copy of a table has an undo of its own" {
  var book = addresses("Kouter Graslei Meir")
  (_, graslei, _) = three_ids(book)
  book.remove(graslei)
  var other = copy book
  expect other.undo_remove() == graslei
  expect other.size() == 3 and book.size() == 2

  other.change(cells("zip=9000"), cells("town=Gent"))
  expect book.undo_remove() == graslei and line(book, graslei) == "Graslei 9000 Ghent BE"
}
