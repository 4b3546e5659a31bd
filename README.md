# deptable

A table of dependent columns: a collection of rows that enforces rules such as "one postal code, one town". It stores each determined fact once, completes partial rows from what it knows, and can change a fact in all of its rows at once. Rows can also be corrected or reassigned in place, and the latest removal can be undone.

Add it to your program with `stet add DIR local/deptable`, where DIR is this folder. The first `stet prove` there takes about 30 s, since it proves some of the package's claims again for your type of cell.

```stet
import local/deptable { Conflict, Rule, Table }

fn main() {
  var book = Table<Text>.new(["street", "zip", "town"], [Rule(["zip"], ["town"])])
  _ = book.insert([("street", "Kouter"), ("zip", "9000"), ("town", "Gand")])
  graslei = book.insert([("street", "Graslei"), ("zip", "9000")])  // The town is filled in.

  _ = book.insert([("street", "Meir"), ("zip", "9000"), ("town", "Antwerp")]) catch Conflict(e) {
    Console.print("{e}")  // the rule (zip) -> (town) is broken, since row 1 has another town
  }

  book.change([("zip", "9000")], [("town", "Ghent")])
  if book.get(graslei) is some(row) { Console.print(row["town"]) }  // Ghent
  Console.print("{book.identifies(["street", "zip"])}")  // true
}
```

demo/main.stet is a longer example.

## Editing rows
Each of these calls picks the rows that have the given cells, and puts the new cells in them. The rows keep their ids. The examples are for a table of orders, with a column `qty` and the rules `order -> customer`, `customer -> zip`, `zip -> town` and `town -> country`.

**Use `change` when a fact has changed.** The given columns have to determine the new ones, and it's often done without a visit to the rows.
```stet
orders.change([("town", "Lille")], [("country", "France")])
```

**Use `correct` when a cell was wrong, and the rest of its row is right.** It can mend any column, even a given one, and touches no other cell.
```stet
orders.correct([("town", "Gand")], [("town", "Ghent")])  // Ghent has Gand's zips and country.
orders.correct([("order", "o1")], [("qty", "7")])
```

**Use `reassign` when rows should refer to something else.** The cells that depend on the new ones follow them. If the table doesn't know those, it fails, where `change` and `correct` would put an unknown zip in the old town.
```stet
orders.reassign([("customer", "ann")], [("zip", "59000")])  // Ann is now in Lille, France.
orders.reassign([("customer", "ann")], [("zip", "7000")])   // Incomplete, for town and country.
orders.reassign_row(id, [("customer", "cy")])  // Just this row gets Cy's zip, town and country.
```

In each picked row, `reassign` *blanks* a cell if a declared rule determines it, and one of that rule's determining cells is changed or blanked. Given and new columns are never blanked, and a rule doesn't blank its own determining columns. It then fills the blanks from the facts as they stood before the call, apart from those that the call *overturns*. A fact is overturned if only picked rows support it, and its determining cells imply a cell that differs from a new one.

## Undoing a removal
`undo_remove` puts back the row that was removed most recently, with the id and the cells that it had. Other calls in between don't use it up, but only the latest removal can be undone, and only once.
```stet
book.remove(graslei)
book.undo_remove()  // Returns graslei, which is back in its old place.
book.undo_remove()  // NothingRemoved
```

**Be ready for it to be refused.** If later edits have left a row that the removed one contradicts, it fails with `Conflict`, and if they've left one that's identical, with `Duplicate`. Nothing changes then, so you can edit the other row and try again. Removing that row won't help, since that becomes the latest removal.

## Calls
Cells are given as `(column, cell)` pairs, in any order. A cell can be of any type that a Map takes as a key, which leaves out floats. For columns of different types, use a variant, and for cells that may be blank, an optional.

| Call | What it does |
|-|-|
| `Table<Cell>.new(columns, rules)` | Makes an empty table. `Rule(["a", "b"], ["c"])` says that a and b together determine c. Rules may form chains and cycles. |
| `insert(cells)` | Fills in what the cells imply, adds the row and returns its `RowId`. If the same row is already there, it returns that row's id. |
| `complete(cells)` | Returns the cells and all that they imply, as a Map, without adding anything. |
| `change(given, new)` | Puts the new cells in every row that has the given ones, and returns how many rows that is. No other cell changes, so to move a postal code to a town in another country, give both. |
| `correct(given, new)` | Does the same for any columns, even one that's both given and new. |
| `reassign(given, new)` | Does what `correct` does, but dependent cells follow. |
| `reassign_row(id, new)` | Reassigns just this row, with no given columns. It returns nothing. |
| `remove(id)` | Removes a row, and forgets the facts that only it supported. Returns false if there's no such row. |
| `undo_remove()` | Puts back the row that was removed most recently, and returns its id. A `remove` that returned false doesn't count. |
| `get(id)` | Returns a row as a Map, or none if it has been removed. |
| `find(cells)`, `ids()` | Return the ids of the rows that have these cells, or of all rows, oldest first. |
| `identifies(columns)` | Says whether, by the rules alone, no two rows can agree on all of these columns. |
| `size()`, `columns()`, `rules()` | Return the number of rows, and what was declared. |

**Only use an id with the table that it came from.** An id from another table isn't detected, so `get`, `remove` and `reassign_row` may read, delete or edit an unrelated row.

| Failure | When |
|-|-|
| `Conflict { rule, row, column }` | The cells agree with an existing row on the rule's determining columns, but not on `column`. For a correction or a reassignment, `row` is the unpicked one of the two, or either if both are picked. If two facts offer different cells for a blank, it's a row of either fact. |
| `Incomplete { columns }` | A row to insert still lacks these columns after it's been filled in, or they'd be left blank in some reassigned row. They're in the table's order. |
| `Duplicate { row, other }` | Correcting, reassigning or undoing a removal would make these two rows identical. `row` is the older. |
| `NotDetermined { column }` | The columns given to `change` don't determine this one, directly or through others. |
| `UnknownFact` | No row has the cells given to `change`, `correct` or `reassign`. |
| `UnknownRow { row }` | The table doesn't have the row given to `reassign_row`. |
| `NothingRemoved` | No row has been removed, or the latest removal has already been undone. |
| `UnknownColumn { column }`, `RepeatedColumn { column }` | A column wasn't declared, or is declared twice or given two cells in one list. For `change`, the two lists count as one. The first bad column is named, ahead of any other failure. |

A correction or a reassignment is judged by the table that it would leave, with all the picked rows edited at once. The first of these that applies is its failure: `UnknownColumn` or `RepeatedColumn`, then `UnknownFact` or `UnknownRow`, then `Conflict`, `Incomplete` and `Duplicate`.

## Cost
A row stores only the cells of a minimal key. Each set of determining columns has one hash index, however many rules share it. For each fact, that holds the determining cells, the ids of its rows, and those determined cells that the other indexes don't imply. So beside `zip -> town` and `town -> country`, it costs no memory to declare `zip -> country` too. An implied rule with determining columns of its own, such as `street, zip -> town`, still costs an index. A fact gives back memory as its rows leave, though the table as a whole keeps room for the most rows and facts that it has had at once. It also keeps all the cells of the latest removed row, until that's put back or another is removed.

**If two columns determine each other, list the short one first.** Where the declared rules let the table keep either one for a row or for another fact, it keeps the one that comes first in its list of columns, whatever the order of the rules or of the names in them. So with the columns file, hash and text, and the rules `hash -> text`, `text -> hash` and `file -> hash, text`, each file keeps just its hash. A long cell may still be repeated:
- if its column is listed first;
- if the rules leave no choice, as with `file -> text` in place of that last rule; or
- if it's one of several determining columns, even in a rule that says nothing, such as `file, text -> file`.

`insert`, `complete`, `get`, `remove` and `undo_remove` look up at most a few facts for each rule, however many rows there are. Now and then an edit also resizes a hash table, which adds little on average. `change` takes the same short time if it's given just a rule's determining columns, and the changed ones are in that rule's index, and in no other, nor in the key. Otherwise it visits the fact's rows, as `find` does. Both read those rows one at a time, so they take time for each row's cells, but don't hold a copy of a shared cell for each row. `find` only scans the table if its cells cover neither that key nor a rule's determining columns.

`correct` and `reassign` look at the rows that `find` would, and then read the picked ones again, one at a time. `reassign_row` reads just its own row, however many there are. They hold the facts that the rows leave and join, and each row's new key if that may change, but no copy of a shared fact for each row. Refusing a mistyped cell as `Incomplete` takes about the time and memory of the same reassignment to a known one, whether the rules are joined or split. If the cells that it could fill in might set two picked rows at odds, it reads the rows once more to compare them.

Making a table takes time that grows with the square of the number of columns and rules, such as 0.1 s for a chain of 1000. So does the start of each correction or reassignment. Reading or completing a row goes through the rules again for each link of a chain that's declared backward, so it's quickest if each rule comes after those that it waits for.

With a million rows of four Ints under two rules, an insert, a removal or an undo took up to about 1 µs, a read 0.2 µs, and correcting or reassigning 1 to 2 µs for each row (test/large.stet).

## What's proved
These are proved of the calls that you make, for the columns and rules that you declared (deptable.stet, laws.stet and proved.stet).

**Rows and facts**
- Rows that agree on a rule's determining columns agree on its determined ones.
- A fact is known while some row supports it, and no longer. A partial row gets every cell that the current rows imply, and no other.
- `find` returns each row that has the cells once, and no others. `ids` and `size` list and count all the rows.
- A new row's id comes after that of every row that the table has ever had. So a removed row's id never finds another row, and `ids` and `find` list the oldest first.
- `identifies` is true exactly when the rules leave no way for two different rows to agree on those columns. No row is stored twice, so such columns never lead to two rows.

**Edits**
- A row reads back as it went in. An insert or a removal leaves the other rows alone.
- `change` and `correct` set the new cells in just the rows that have the given ones. `reassign` and `reassign_row` change only the picked rows' new and blanked cells. Every row keeps its id, and the counts are right.
- Reassigning never guesses. A blank only gets the cell that's forced by the facts from before the call, leaving out those that it overturns.
- A row that's put back has just the id and the cells that it had when it was removed. Undoing changes no other row, and uses up no id.
- Only the latest removal can be undone, and only once. No other call uses it up or alters it, and nor does a `remove` that returns false. An undo that comes right after its removal is never refused.

**Refusals**
- A refused edit of any kind leaves the table exactly as it was.
- A `Conflict` is never a false alarm. `insert` and `complete` never give one if there's a way to finish the cells that keeps the rules. Correcting or reassigning only gives one if two picked rows would break a rule, or if a picked row can't agree with the facts that aren't overturned.
- A `Conflict` names a declared rule, an existing row and a column in which the edit contradicts that row under that rule. That may rest on cells that the table filled in. For a reassignment, it's only tested that none of those came from an overturned fact.
- The other failures only happen for the reasons listed under Calls, and `Incomplete` lists just the columns that are left open.

Every call ends, and doesn't panic, unless `insert` has given out all 2^63 - 1 ids. That leaves out running out of memory, or of stack if a type of cell contains itself.

**Storage.** These are proved of the code inside the table (cover.stet, dependencies.stet and store.stet). They don't prove how much time or memory it takes.
- When a table is made, it chooses one key: the columns to store for each row. None of them is determined by the others, and no two rows ever agree on them all.
- It also makes exactly one index for each rule's determining columns, which holds each of its facts once. No determined column could be left out of any index without losing a rule. That doesn't stop a long cell from being repeated, in the cases that Cost lists.
- `find` chooses at most one row to look at if it's given the cells of that key. Otherwise it chooses no more rows than the smallest fact that applies has, even if `identifies` is true of its columns. That it looks at no others is only tested.
- `change` takes its shortcut in the quick case that Cost describes. That the shortcut visits no rows is only tested.

**Types of cell.** The proofs are checked for cells of Int, and most of them for Text and the types in proved.stet too. The one about an undo right after its removal is only checked for Int, as are those in laws.stet, which restate some of the rules. The proofs don't go through for cells of `()`, so `stet prove` refuses a program that has such a table.

## What's only tested
- **The costs.** test/costs.stet counts the work of each kind of call that shouldn't grow with the table, at two sizes, and of making a table, at two widths. It checks that editing every row in place takes work in proportion to the rows. It compares refusing a mistyped cell with making the edit, under random mixes of rules. It also counts the memory under repeated and implied rules, that of each call where many rows share a large cell, and what's kept after many rows have left a fact. The times above were measured by hand.
- **Which of two columns that determine each other is kept.** cover.tests checks it under random rules, written in random ways.
- **Orders and messages:** the order of the columns from `complete` and in `Incomplete`, and the failures' texts.
- **Which refusal wins** when correcting or reassigning: that a `Conflict` comes before `Incomplete`, and both before `Duplicate`.
- **That the first bad column is the one named.** tests/columns.tests checks it for each call.
- **That the proofs hold for your type of cell.** test/importer.sh adds the package to a new program, whose cells contain themselves, and proves claims of that program's own. slow/changing_cells.sh, which the gate doesn't run, checks that a program's first `stet prove` still passes after each of ten changes to its type of cell.

tests/model.tests also compares the table with a plain list of rows, under random rules. The bounds of lists are still checked at run time, though they're proved to hold.
