// Takes a large table through each call, checks the answers, and prints how long each stage took.
// The number of rows may be given as an argument.

import deptable { Conflict, Incomplete, Rule, Table }
import ./workloads/wide_tables { chain_rules, numbered_columns }

const zip_count = 1000
const town_count = 100

data Wrong { what: Text }

fn ensure(is_right: Bool, what: Str) {
  if not is_right { fail Wrong { what } }
}

fn timed<E>(stage: Str, work: fn() fails E) fails E {
  start = Clock.monotonic()
  work()
  Console.print("{stage}: {Clock.monotonic() - start}")
}

fn main() {
  size = if Env.args().first() is some(arg) {
    arg.to_int() else fail Wrong { what: "the number of rows" }
  } else {
    100_000
  }

  many_rows(size)
  many_columns(1000)
}

// Each column determines the next, and the rules are in the slowest order for filling in a row.
fn many_columns(width: Size) {
  columns = numbered_columns(width)
  rules = chain_rules(columns).reversed()
  timed("declare and use a chain of {width} columns", () => {
    var chain = Table<Int>.new(columns, rules)
    id = chain.insert(columns.map(column => (column, 7)))
    ensure(chain.identifies(["c0"]) and not chain.identifies(["c1"]), "the chain's key")
    ensure(chain.get(id) == chain.complete([("c0", 7)]), "the chain's row")
    ensure(chain.correct([], [("c1", 8)]) == 1, "the corrected chain")
    chain.reassign_row(id, [("c0", 8), ("c1", 8)])
    ensure(chain.get(id) == chain.complete([("c0", 8)]), "the reassigned chain")
    ensure(chain.remove(id) and chain.undo_remove() == id, "the chain's undone removal")
  })
}

fn many_rows(size: Int) {
  var book = Table<Int>.new(
    ["house", "zip", "town", "country"],
    [Rule(["town"], ["country"]), Rule(["zip"], ["town"])],
  )

  // Every row is in country 0, and the first rows bring in the facts that the rest rely on.
  timed("insert each row", () => {
    for zip in 0..zip_count {
      _ = book.insert([("house", zip), ("zip", zip), ("town", zip % town_count), ("country", 0)])
    }

    for house in zip_count..size {
      _ = book.insert([("house", house), ("zip", house % zip_count)])
    }
  })

  timed("read each row", () => {
    for house, id in book.ids() {
      ensure(book.get(id)?.values() == [house, house % zip_count, house % town_count, 0], "a row")
    }
  })

  timed("change each town's country", () => {
    var changed = 0
    for town in 0..town_count { changed += book.change([("town", town)], [("country", 1)]) }
    ensure(changed == size, "the rows in all towns")
  })

  timed("move each zip to one town", () => {
    for zip in 0..zip_count { book.change([("zip", zip)], [("town", -1)]) }
    ensure(book.complete([("town", 0)]).size == 1, "a town that has no rows left")
  })

  timed("find every row", () => ensure(book.find([("town", -1)]).size == size, "the town's rows"))
  timed("change a fact that every row supports", () => {
    ensure(book.change([("town", -1)], [("country", 2)]) == size, "the changed rows")
  })

  timed("refuse a change for each zip", () => {
    for zip in 0..zip_count {
      book.change([("zip", zip)], [("country", 3)]) catch Conflict(_) { continue }
      fail Wrong { what: "a town in two countries" }
    }
  })

  timed("correct a town that every row is in", () => {
    ensure(book.correct([("town", -1)], [("town", -2)]) == size, "the corrected rows")
  })

  timed("reassign each row to the next zip", () => {
    for house, id in book.ids() { book.reassign_row(id, [("zip", (house + 1) % zip_count)]) }
  })

  timed("refuse to reassign every row to an unknown town", () => {
    book.reassign([], [("town", -3)]) catch Incomplete(_) { return }
    fail Wrong { what: "a guessed country" }
  })

  timed("reassign every row to one zip", () => {
    ensure(book.reassign([], [("zip", 0)]) == size, "the reassigned rows")
    ensure(book.find([("zip", 0), ("town", -2), ("country", 2)]).size == size, "the zip's rows")
  })

  timed("remove each row and put it back", () => {
    ids = book.ids()
    for id in ids {
      ensure(book.remove(id) and book.undo_remove() == id, "an undone removal")
    }

    ensure(book.find([("zip", 0), ("town", -2), ("country", 2)]) == ids, "the rows put back")
  })

  timed("remove each row", () => {
    for id in book.ids() { ensure(book.remove(id), "a removal") }
    ensure(book.size() == 0 and book.complete([("zip", 0)]).size == 1, "the emptied table")
  })
}
