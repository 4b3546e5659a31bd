# deptable

A table of dependent columns: a collection of rows that enforces rules such as "one postal code, one town". It stores each determined fact once, completes partial rows from what it knows, and can change a fact in all of its rows at once.

Add it to your program with `stet add DIR local/deptable`, where DIR is this folder.

```stet
import local/deptable { Conflict, Rule, Table }

fn main() {
  var book = Table<Text>.new(["street", "zip", "town"], [Rule(["zip"], ["town"])])
  _ = book.insert([("street", "Kouter"), ("zip", "9000"), ("town", "Gand")])
  graslei = book.insert([("street", "Graslei"), ("zip", "9000")])  // The town is filled in.

  _ = book.insert([("street", "Meir"), ("zip", "9000"), ("town", "Antwerp")]) catch Conflict(e) {
    Console.print("{e}")  // the rule (zip) -> (town) is broken, since row 1 has another town
  }

  book.change([("zip", "9000")], [("town", "Ghent")])
  if book.get(graslei) is some(row) { Console.print(row["town"]) }  // Ghent
  Console.print("{book.identifies(["street", "zip"])}")  // true
}
```

demo/main.stet is a longer example.

## Calls
Cells are given as `(column, cell)` pairs, in any order. A cell can be of any type that a Map takes as a key, which leaves out floats. For columns of different types, use a variant, and for cells that may be blank, an optional.

| Call | What it does |
|-|-|
| `Table<Cell>.new(columns, rules)` | Makes an empty table. `Rule(["a", "b"], ["c"])` says that a and b together determine c. Rules may form chains and cycles. |
| `insert(cells)` | Fills in what the cells imply, adds the row and returns its `RowId`. If the same row is already there, it returns that row's id. |
| `complete(cells)` | Returns the cells and all that they imply, as a Map, without adding anything. |
| `change(given, new)` | Puts the new cells in every row that has the given ones, and returns how many rows that is. No other cell changes, so to move a postal code to a town in another country, give both. |
| `remove(id)` | Removes a row, and forgets the facts that only it supported. Returns false if there's no such row. |
| `get(id)` | Returns a row as a Map, or none if it has been removed. |
| `find(cells)`, `ids()` | Return the ids of the rows that have these cells, or of all rows, oldest first. |
| `identifies(columns)` | Says whether, by the rules alone, no two rows can agree on all of these columns. |
| `size()`, `columns()`, `rules()` | Return the number of rows, and what was declared. |

| Failure | When |
|-|-|
| `Conflict { rule, row, column }` | The cells agree with an existing row on the rule's determining columns, but not on `column`. |
| `Incomplete { columns }` | A row to insert still lacks these columns after it's been filled in. |
| `NotDetermined { column }` | The columns given to `change` don't determine this one, directly or through others. |
| `UnknownFact` | No row has the cells given to `change`. |
| `UnknownColumn { column }`, `RepeatedColumn { column }` | A column wasn't declared, or is declared twice or given two cells in one call. |

## Cost
A row stores only the cells of a minimal key, and each rule has a hash index of its facts. `insert`, `complete`, `get` and `remove` look up at most a few facts for each rule, however many rows there are. `change` takes the same short time if it's given just a rule's determining columns and no other rule uses the changed ones. Otherwise it visits the fact's rows, as `find` does. `find` only scans the table if its cells cover neither that key nor a rule's determining columns.

With a million rows of four Ints under two rules, an insert or a removal took about 1 µs, and a read 0.2 µs (test/large.stet).

## What's proved
- Rows that agree on a rule's determining columns agree on its determined ones.
- A refused insert or change leaves the table exactly as it was.
- A conflict names an existing row. For a change, or a row that's given in full, that row contradicts it under the named rule. A partial row only conflicts if there's no way to finish it that keeps the rules.
- A fact is known while some row supports it, and no longer. A partial row gets every cell that the current rows imply, and no other.
- A row reads back as it went in. An insert or a removal leaves the other rows alone, and a change sets the new cells in just the rows that have the given ones.
- `find` returns the rows that have the cells, and no others.
- `identifies` is true exactly when the rules leave no way for two different rows to agree on those columns.

These are proved of calls that return, for the code inside the table, which knows columns and rules by position (store.stet and dependencies.stet). They're checked for cells of Int and Text, and of the types in proved.stet.

Only tested, against a plain list of rows under random rules (tests/model.tests): the translation between names and positions, that a partial row's conflict names the right rule and row, the columns that `Incomplete` lists, the counts from `size` and `change`, and the order of ids. That no two rows are stored under one key is checked at run time, as are the bounds of lists.
