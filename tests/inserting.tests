// Inserting rows, whole or partial.

import deptable { Conflict, Incomplete, RepeatedColumn, Rule, Table, UnknownColumn, is_same }
import ./helpers { addresses, cells, completed, line, town_rule, zip_rule }

type Reading = count(Int) | label(Text)

test "a row reads back in the order of the columns" {
  var book = addresses()
  id = book.insert(cells("country=BE zip=9000 street=Kouter town=Ghent"))
  expect book.get(id) == Map.of_pairs(cells("street=Kouter zip=9000 town=Ghent country=BE"))
  expect line(book, id) == "Kouter 9000 Ghent BE" and book.size() == 1
}

test "a partial row is filled in through a chain of rules" {
  var book = addresses("Kouter")
  graslei = book.insert(cells("street=Graslei zip=9000"))
  dorp = book.insert(cells("street=Dorp zip=9030 town=Ghent"))
  expect line(book, graslei) == "Graslei 9000 Ghent BE" and line(book, dorp) == "Dorp 9030 Ghent BE"
}

test "a refused row says why, and leaves no trace" {
  var book = addresses()
  row = book.insert(cells("street=Kouter zip=9000 town=Ghent country=BE"))
  before = copy book

  // The first rule would have learned where Lille is.
  expect book.insert(cells("street=Dorp zip=9000 town=Lille country=FR")) fails Conflict {
    rule: zip_rule,
    row,
    column: "town",
  }

  // This is only wrong once its town has been filled in.
  expect book.insert(cells("street=Dorp zip=9000 country=FR")) fails Conflict {
    rule: town_rule,
    row,
    column: "country",
  }

  expect book.insert(cells("zip=2000 town=Antwerp")) fails Incomplete {
    columns: ["street", "country"],
  }

  expect book.insert(cells("zip=9000 city=Ghent")) fails UnknownColumn { column: "city" }
  expect book.insert(cells("zip=9000 zip=9030")) fails RepeatedColumn { column: "zip" }
  expect is_same(book, before)
}

test "two rules that would fill a gap differently are a conflict" {
  rules: List<Rule> = [Rule(["zip"], ["town"]), Rule(["dial"], ["town"])]
  var book = Table<Text>.new(["zip", "dial", "town"], rules)
  _ = book.insert(cells("zip=9000 dial=09 town=Ghent"))
  row = book.insert(cells("zip=2000 dial=03 town=Antwerp"))
  expect book.insert(cells("zip=9000 dial=03")) fails Conflict {
    rule: Rule { determining: ["dial"], .. },
    row,
    column: "town",
  }
}

test "a row that's already there isn't added again" {
  var book = addresses()
  id = book.insert(cells("street=Kouter zip=9000 town=Ghent country=BE"))
  expect book.insert(cells("street=Kouter zip=9000")) == id and book.size() == 1
}

test "a rule with no determining columns keeps a column the same in every row" {
  var prices = Table<Text>.new(["item", "currency"], [Rule([], ["currency"])])
  expect completed(prices, "") == ""
  row = prices.insert(cells("item=tea currency=EUR"))
  expect completed(prices, "") == "currency=EUR" and prices.identifies(["item"])
  expect prices.insert(cells("item=jam currency=USD")) fails Conflict { row, .. }
}

test "a cell can be of any type that a Map takes as a key, even an optional" {
  var log = Table<Reading?>.new(["at", "sensor", "unit"], [Rule(["sensor"], ["unit"])])
  _ = log.insert([("at", :count(1)), ("sensor", :label("a")), ("unit", none)])
  id = log.insert([("at", :count(2)), ("sensor", :label("a"))])
  expect log.get(id)?.values() == [:count(2), :label("a"), none]
  expect log.insert([("sensor", :label("a")), ("unit", :label("kg"))]) fails Conflict { .. }
}

test "a blank cell is a value like any other, and isn't a gap" {
  var book = Table<Text?>.new(["name", "zip", "town"], [zip_rule])
  row = book.insert([("name", "ann"), ("zip", none), ("town", "Ghent")])
  bob = book.insert([("name", "bob"), ("zip", none)])
  expect book.get(bob)?.values() == ["bob", none, "Ghent"]
  expect book.insert([("name", "cy"), ("zip", none), ("town", "Mons")]) fails Conflict {
    rule: zip_rule,
    row,
    column: "town",
  }

  expect book.insert([("name", "cy"), ("town", "Mons")]) fails Incomplete { columns: ["zip"] }
}
