// Workloads in which a thousand rows share a cell. Each takes the size of that cell.

import deptable { Conflict, Duplicate, Incomplete, NotDetermined, Rule, Table }

// A thousand houses are in one zip. It's in one of two towns, which each have a history.
fn towns_with_histories(history_size: Size, more_rules: List<Rule> = []) -> Table<Text> {
  rules: List<Rule> = [Rule(["zip"], ["town"]), Rule(["town"], ["history"])]
  var book = Table<Text>.new(["house", "zip", "town", "history"], rules + more_rules)
  history = "h".repeat(history_size)
  _ = book.insert([("house", "0"), ("zip", "9000"), ("town", "Gand"), ("history", history)])
  _ = book.insert([("house", "0"), ("zip", "2000"), ("town", "Antwerp"), ("history", history)])
  for house in 1..1000 { _ = book.insert([("house", "{house}"), ("zip", "9000")]) }
  book
}

fn subsets(columns: [Text]) -> List<List<Text>> {
  var all: List<List<Text>> = [[]]
  for column in columns { all += all.map(subset => subset + [column]) }
  all
}

pub fn rename_town(history_size: Size) {
  var book = towns_with_histories(history_size)
  book.change([("zip", "9000")], [("town", "Ghent")])
}

// Makes each call with each set of a row's cells, and each change with each set of the others.
pub fn make_every_call(history_size: Size) {
  book = towns_with_histories(history_size)
  id = book.ids()[0]
  row = book.get(id) else panic("the table has its own ids")
  for given in subsets(book.columns()) {
    cells = given.map(column => (column, row[column]))
    _ = book.find(cells)
    _ = book.complete(cells)
    for new in subsets(book.columns().filter(column => not given.has(column))) {
      // One of these values is known to the table as a town, and the other isn't known at all.
      for value in ["Antwerp", "Ghent"] {
        var edited = copy book
        edited.change(cells, new.map(column => (column, Text(value)))) catch e {
          if e is not (Conflict(_) | NotDetermined(_)) { panic("the cells are those of a row") }
        }

        edited.remove(id)
        edited.undo_remove()
      }
    }
  }
}

// Corrects and reassigns the thousand houses, with each set of new columns. The extra rule is
// implied, and has a fact for each row, which determines the history.
pub fn edit_in_place(history_size: Size) {
  book = towns_with_histories(history_size, [Rule(["house", "zip"], ["history"])])
  for columns in subsets(book.columns()) {
    for value in ["2000", "Antwerp", "Ghent"] {
      for is_correction in [true, false] {
        var edited = copy book
        given: List<(Text, Text)> = [("zip", "9000")]
        new = columns.map(column => (column, Text(value)))
        {
          if is_correction { edited.correct(given, new) } else { edited.reassign(given, new) }
        } catch e {
          if e is not (Conflict(_) | Incomplete(_) | Duplicate(_)) { panic("the zip has rows") }
        }
      }
    }
  }
}

// Each order is left with a blank price, and keeps a history that an implied rule determines.
pub fn leave_blanks(history_size: Size) {
  refuse_caps(orders_of_pens(["town"], 1, history_size), [])
}

// Each order also gets one of two new histories, so the orders have to be compared.
pub fn compare_histories(history_size: Size) {
  refuse_caps(orders_of_pens(["town", "year"], 2, history_size), [("year", "1")])
}

// The `determining` columns determine an order's history, and each has `cell_count` different
// cells.
fn orders_of_pens(determining: [Text], cell_count: Size, history_size: Size) -> Table<Text> {
  columns: List<Text> = ["order", "sku", "price"]
  var orders = Table<Text>.new(columns + determining + ["history"], [
    Rule(["order"], determining + ["history"]),
    Rule(determining, ["history"]),
    Rule(["sku"], ["price"]),
  ])

  for order in 0..1000 {
    history = "{order % cell_count.pow(determining.size)}".repeat(1 + history_size)
    var cells: List<(Text, Text)> = [
      ("order", "{order}"),
      ("sku", "pen"),
      ("price", "2"),
      ("history", history),
    ]
    for at, column in determining {
      cells.push((column, "{order / cell_count.pow(at) % cell_count}"))
    }

    _ = orders.insert(cells)
  }

  orders
}

fn refuse_caps(take orders: Table<Text>, other_cells: List<(Text, Text)>) {
  orders.reassign([], other_cells + [("sku", "cap")]) catch Incomplete(_) { return }
  panic("a cap has no price")
}

// The files share a hash and a text, which determine each other.
pub fn share_text(text_size: Size, size: Size = 1000) {
  cycle: List<Rule> = [Rule(["hash"], ["text"]), Rule(["text"], ["hash"])]
  wordings: List<List<Rule>> = [
    [],
    [Rule(["file"], ["hash"])],
    [Rule(["file"], ["hash"]), Rule(["file"], ["text"])],
    [Rule(["file"], ["hash", "text"])],
    [Rule(["file"], ["text", "hash"])],
  ]

  for rules in wordings {
    var files = Table<Text>.new(["file", "hash", "text"], rules + cycle)
    var id = files.insert([("file", "0"), ("hash", "h"), ("text", "t".repeat(text_size))])
    for file in 1..size { id = files.insert([("file", "{file}"), ("hash", "h")]) }
    row = files.get(id) else panic("the last file is there")
    if row["text"].size != text_size { panic("the last file has the whole text") }
    if files.change([("hash", "h")], [("text", "short")]) != size { panic("each file is changed") }
  }
}
