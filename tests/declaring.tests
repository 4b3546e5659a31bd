// Making a table, and what its rules alone say.

import deptable { RepeatedColumn, Rule, Table, UnknownColumn }
import ./helpers { addresses, town_rule, zip_rule }

test "a table keeps its columns and rules as they were declared" {
  book = Table<Text>.new(["street", "zip", "town", "country"], [town_rule, zip_rule])
  expect book.columns() == ["street", "zip", "town", "country"]
  expect book.rules().map(rule => "{rule}") == ["(town) -> (country)", "(zip) -> (town)"]
}

test "a declaration can't repeat a column or use one that isn't there" {
  expect Table<Int>.new(["a", "b", "a"], []) fails RepeatedColumn { column: "a" }
  expect Table<Int>.new(["a"], [Rule(["x"], ["a"])]) fails UnknownColumn { column: "x" }
  expect Table<Int>.new(["a"], [Rule(["a"], ["y"])]) fails UnknownColumn { column: "y" }
}

test "columns identify a row if they determine all the others" {
  book = addresses()
  expect book.identifies(["street", "zip"]) and book.identifies(["zip", "town", "street", "zip"])
  expect not book.identifies(["zip"]) and not book.identifies(["street", "town", "country"])
  expect not book.identifies([])
  expect book.identifies(["city"]) fails UnknownColumn { column: "city" }
}

test "a rule needs all of its determining columns, and rules may form a cycle" {
  rules: List<Rule> = [Rule(["street", "town"], ["zip"]), Rule(["zip"], ["town"])]
  book = Table<Text>.new(["street", "town", "zip"], rules)
  expect book.identifies(["street", "town"]) and book.identifies(["street", "zip"])
  expect not book.identifies(["street"]) and not book.identifies(["town", "zip"])
}
