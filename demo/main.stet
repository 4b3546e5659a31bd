// An address book in which a postal code has one town, and a town has one country.

import deptable { RowId, Rule, Table }

fn print_rows(book: Table<Text>, ids: [RowId]) {
  for id in ids {
    if book.get(id) is some(row) { Console.print("  {id}: {row.values().join(", ")}") }
  }
}

fn main() {
  var book = Table<Text>.new(
    ["street", "zip", "town", "country"],
    [Rule(["zip"], ["town"]), Rule(["town"], ["country"])],
  )

  Console.print("The town and country only have to be given once:")
  _ = book.insert([("street", "Kouter"), ("zip", "9000"), ("town", "Gand"), ("country", "Belgium")])
  _ = book.insert([("street", "Graslei"), ("zip", "9000")])
  print_rows(book, book.ids())

  Console.print("A row that disagrees is refused:")
  _ = book.insert([("street", "Korenlei"), ("zip", "9000"), ("town", "Lille")]) catch e {
    Console.print("  {e}")
  }

  Console.print("One change reaches every row:")
  book.change([("zip", "9000")], [("town", "Ghent")])
  print_rows(book, book.find([("town", "Ghent")]))

  Console.print("A correction can mend any cell:")
  book.correct([("street", "Graslei")], [("street", "Korenlei")])
  print_rows(book, book.find([("street", "Korenlei")]))

  Console.print("A reassigned row takes the facts of its new cells, and never a guess:")
  book.reassign([("street", "Kouter")], [("zip", "7000")]) catch e { Console.print("  {e}") }
  book.reassign([("street", "Kouter")], [("zip", "7000"), ("town", "Mons"), ("country", "Belgium")])
  kouter = book.ids()[0]
  print_rows(book, [kouter])
  book.reassign_row(kouter, [("zip", "9000")])
  print_rows(book, [kouter])

  Console.print("A fact lasts as long as its last row:")
  for id in book.ids() {
    book.remove(id)
    town = book.complete([("zip", "9000")]).get("town") else "unknown"
    Console.print("  without {id}, the town for 9000 is {town}")
  }

  Console.print("The latest removal can be undone, once:")
  restored = book.undo_remove()
  print_rows(book, [restored])
  book.undo_remove() catch e { Console.print("  {e}") }

  Console.print("Is this enough to identify a row?")
  Console.print("  zip: {book.identifies(["zip"])}")
  Console.print("  street and zip: {book.identifies(["street", "zip"])}")
}
