# deptable

Flat records repeat facts, and sooner or later two rows disagree. deptable is a Stet package that keeps that from happening. You declare which columns determine which others, as in "one postal code, one town", and its table refuses any row or edit that would break a rule.

The table also stores each of those facts once, fills in partial rows from what it knows, and can change a fact in all of its rows at once.

## Getting started
Add the package to your program with `stet add DIR local/deptable`, where DIR is this folder. Then put this in src/main.stet, and run it with `stet run`. The comment after each `Console.print` shows what it prints.

```stet
import local/deptable { Rule, Table }

fn main() {
  // The one rule says that a zip determines its town.
  var book = Table<Text>.new(["street", "zip", "town"], [Rule(["zip"], ["town"])])
  _ = book.insert([("street", "Kouter"), ("zip", "9000"), ("town", "Gand")])

  // The table now knows the town for 9000, so another row can leave it out.
  graslei = book.insert([("street", "Graslei"), ("zip", "9000")])
  if book.get(graslei) is some(row) { Console.print(row["town"]) }  // Gand

  // A row that disagrees is refused.
  _ = book.insert([("street", "Meir"), ("zip", "9000"), ("town", "Antwerp")]) catch e {
    Console.print("{e}")  // the rule (zip) -> (town) is broken, since row 1 has another town
  }

  // One change reaches every row that has the zip.
  book.change([("zip", "9000")], [("town", "Ghent")])
  if book.get(graslei) is some(row) { Console.print(row["town"]) }  // Ghent

  // The rule makes a street and a zip enough to identify a row.
  Console.print("{book.identifies(["street", "zip"])}")  // true
}
```

This page writes that rule as `zip -> town`, where zip is the *determining* column and town is the *determined* one. That 9000 is in Ghent is a *fact*, and each row with that zip *supports* it. The table forgets a fact when no row supports it any more.

demo/main.stet is a longer example. Your program's first `stet prove` takes about 30 s, since it proves some of the package's claims again for your type of cell.

## Editing rows
`change`, `correct` and `reassign` each take two lists of cells. They pick the rows that have the first, which are the *given* cells, and put the second, which are the *new* cells, in those rows. The rows keep their ids.

**No given cells means every row.** If you pass an empty search form to `correct` or `reassign`, it edits the whole table, and there's no undo for that.

The examples below follow one another in a `main`, and start from this table of orders.
```stet
var orders = Table<Text>.new(
  ["order", "customer", "zip", "town"],
  [Rule(["order"], ["customer"]), Rule(["customer"], ["zip"]), Rule(["zip"], ["town"])],
)

first = orders.insert([("order", "o1"), ("customer", "ann"), ("zip", "9000"), ("town", "Gand")])
_ = orders.insert([("order", "o2"), ("customer", "bbo"), ("zip", "9000")])
_ = orders.insert([("order", "o3"), ("customer", "cy"), ("zip", "59000"), ("town", "Lille")])
```

**Use `change` when a fact has changed.** The given columns have to determine the new ones, and no column can be in both lists.
```stet
orders.change([("zip", "9000")], [("town", "Ghent")])
Console.print(orders.complete([("order", "o1")])["town"])  // Ghent
```

**Use `correct` when a cell was wrong, and the rest of its row is right.** It can mend any column, even a given one, and touches no other cell.
```stet
orders.correct([("customer", "bbo")], [("customer", "bob")])
Console.print(orders.complete([("customer", "bob")])["zip"])  // 9000
```

**Use `reassign` when rows should refer to something else.** The cells that depend on the new ones are *blanked*, and then filled in from what the table knows. `reassign_row` does the same for one row.
```stet
orders.reassign([("customer", "ann")], [("zip", "59000")])
Console.print(orders.complete([("order", "o1")])["town"])  // Lille

orders.reassign_row(first, [("customer", "bob")])
Console.print(orders.complete([("order", "o1")])["town"])  // Ghent
```

If the table can't fill a blank, the reassignment is refused. Here `change` and `correct` would put the unknown zip in Cy's old town.
```stet
orders.reassign([("customer", "cy")], [("zip", "7000")]) catch e {
  Console.print("{e}")  // nothing is known for town
}
```

**Reassigning a zip's only row to another town takes the zip with it.** Reassigning Cy's order to the town Ghent would succeed, and 59000 would then be in Ghent. It would only be refused if a row that wasn't picked had that zip too.

## Undoing a removal
`undo_remove` puts back the row that was removed most recently, with the id and the cells that it had. Other calls in between don't use it up, but only the latest removal can be undone, and only once.
```stet
orders.remove(first)
Console.print("{orders.undo_remove()}")  // row 1
orders.undo_remove() catch e {
  Console.print("{e}")  // there's no removal to undo
}
```

**Be ready for it to be refused.** If later edits have left a row that the removed one contradicts, it fails with `Conflict`, and if they've left one that's identical, with `Duplicate`. Nothing changes then, so you can edit the other row and try again. Removing that row won't help, since that becomes the latest removal.

**An undo can bring back a cell that has since been corrected everywhere else.** Say that you remove the only row for Antwerp, and then correct the country BE to Belgium. If you undo the removal, Antwerp's country is still BE.

## Calls
Cells are given as `(column, cell)` pairs, in any order. A cell can be of any type that a Map takes as a key, which leaves out floats, Maps and Sets. For columns of different types, use a variant, and for cells that may be blank, use an optional.

**A blank cell is a value like any other.** So under `zip -> town`, two rows whose zip is `none` have to share a town. To have the table fill in a cell, leave its column out.

| Call | What it does |
|-|-|
| `Table<Cell>.new(columns, rules)` | Makes an empty table, whose columns and rules never change. `Rule(["a", "b"], ["c"])` says that a and b together determine c. Rules may form chains and cycles. |
| `insert(cells)` | Fills in what the cells imply, adds the row and returns its `RowId`. If the same row is already there, it returns that row's id. |
| `complete(cells)` | Returns the cells and all that they imply, as a Map, without adding anything. |
| `change(given, new)` | Puts the new cells in every row that has the given ones, and returns how many rows that is. No other cell changes, so to move a postal code to a town in another country, give both. |
| `correct(given, new)` | Does the same for any columns, even one that's both given and new. |
| `reassign(given, new)` | Does what `correct` does, but dependent cells follow. |
| `reassign_row(id, new)` | Reassigns just this row, with no given columns. It returns nothing. |
| `remove(id)` | Removes a row, and forgets the facts that only it supported. Returns false if there's no such row. |
| `undo_remove()` | Puts back the row that was removed most recently, and returns its id. A `remove` that returned false doesn't count. |
| `get(id)` | Returns a row as a Map, or none if it has been removed. |
| `find(cells)`, `ids()` | Return the ids of the rows that have these cells, or of all rows, oldest first. |
| `identifies(columns)` | Says whether, by the rules alone, no two rows can agree on all of these columns. |
| `size()`, `columns()`, `rules()` | Return the number of rows, and what was declared. |

**Only use an id with the table that it came from.** An id from another table isn't detected, so `get`, `remove` and `reassign_row` may read, delete or edit an unrelated row.

## Failures
A call that fails changes nothing.

| Failure | When |
|-|-|
| `Conflict { rule, row, column }` | The cells agree with an existing row on the rule's determining columns, but not on `column`. For a correction or a reassignment, `row` is the unpicked one of the two, or either if both are picked. If two facts offer different cells for a blank, it's a row of either fact. |
| `Incomplete { columns }` | A row to insert still lacks these columns after it's been filled in, or they'd be left blank in some reassigned row. They're in the table's order. |
| `Duplicate { row, other }` | Correcting, reassigning or undoing a removal would make these two rows identical. `row` is the older. |
| `NotDetermined { column }` | The columns given to `change` don't determine this one, directly or through others. |
| `UnknownFact` | No row has the cells given to `change`, `correct` or `reassign`. |
| `UnknownRow { row }` | The table doesn't have the row given to `reassign_row`. |
| `NothingRemoved` | No row has been removed, or the latest removal has already been undone. |
| `UnknownColumn { column }`, `RepeatedColumn { column }` | A column wasn't declared, or is declared twice or given two cells in one list. For `change`, the two lists count as one. The first bad column is named, ahead of any other failure. |

A correction or a reassignment is judged by the table that it would leave, with all the picked rows edited at once. The first of these that applies is its failure: `UnknownColumn` or `RepeatedColumn`, then `UnknownFact` or `UnknownRow`, then `Conflict`, `Incomplete` and `Duplicate`.

## Cost
- **Memory.** Each fact is stored once, however many rows support it. The table keeps room for the most rows and facts that it has had at once.
- **Calls about one row** take the same short time however large the table is. Those are `insert`, `complete`, `get`, `remove`, `undo_remove` and `reassign_row`.
- **Calls that pick rows** are `find`, `change`, `correct` and `reassign`. If you give them a rule's determining columns, they look at no more than the rows of that fact. Otherwise they may scan the table.
- **Very wide tables are slow to make if their rules are long.** That starts to matter at a few hundred columns, and [Wide tables](#wide-tables) has the times.

With a million rows of four Ints under two rules, an insert, a removal or an undo took up to about 1 µs, and a read took 0.2 µs. Correcting or reassigning took 1 to 2 µs for each row.

## What's proved
Stet proves these of the calls that you make, whatever columns and rules you declare. [The proofs in detail](#the-proofs-in-detail) has the rest, and says which types of cell they cover.
- No two rows ever break a rule.
- A fact is known while some row supports it, and no longer.
- A partial row gets every cell that the current rows imply, and no other.
- A row reads back as it went in. An insert or a removal leaves the other rows alone.
- `change` and `correct` set the new cells in just the rows that have the given ones. Reassigning changes only the picked rows' new and blanked cells, and never guesses.
- A row that's put back has just the id and the cells that it had, and no other row changes.
- A refused edit leaves the table exactly as it was. If it's a `Conflict`, it names a declared rule and an existing row that the edit contradicts.
- `identifies` is true exactly when the rules leave no way for two different rows to agree on those columns.

## What's only tested
- The time and the memory are only tested, and the figures on this page were measured by hand.
- Which refusal you get is only tested, where several apply. So is which of several bad columns is named.
- The failures' texts are only tested, as is the order of the columns from `complete` and in `Incomplete`.
- Which of two columns that determine each other is stored is only tested.
- That the proofs go through for a type of cell of your own is only tested, with a few such types.

## Fine points
You don't need these for a first use.

### How a reassignment fills its blanks
In each picked row, a cell is blanked if a declared rule determines it, and one of that rule's determining cells is changed or blanked. Given and new columns are never blanked, and a rule doesn't blank its own determining columns.

The blanks are then filled from the facts as they stood before the call, apart from those that the call *overturns*. A fact is overturned if only picked rows support it, and its determining cells imply a cell that differs from a new one.

### What's stored
A row stores only the cells of the table's *key*, which is a set of columns that determine all the others, and of which none can be spared.

Each set of determining columns has one hash index, however many rules share it. For each fact, that holds the determining cells, the ids of its rows, and those determined cells that the other indexes don't imply. So beside `zip -> town` and `town -> country`, it costs no memory to declare `zip -> country` too. An implied rule with determining columns of its own, such as `street, zip -> town`, still costs an index.

A fact gives back memory as its rows leave. The table also keeps all the cells of the latest removed row, until that's put back or another is removed.

**If two columns determine each other, list the short one first.** Where the declared rules let the table keep either one for a row or for another fact, it keeps the one that comes first in its list of columns, whatever the order of the rules or of the names in them. So with the columns file, hash and text, and the rules `hash -> text`, `text -> hash` and `file -> hash, text`, each file keeps just its hash. A long cell may still be repeated:
- if its column is listed first;
- if the rules leave no choice, as with `file -> text` in place of that last rule; or
- if it's one of several determining columns, even in a rule that says nothing, such as `file, text -> file`.

### The time of each call
- `insert`, `complete`, `get`, `remove` and `undo_remove` look up at most a few facts for each rule. Now and then an edit also resizes a hash table, which adds little on average.
- `find` only scans the table if its cells cover neither the key nor a rule's determining columns.
- `change` visits no rows if it's given just a rule's determining columns, and the changed ones are in that rule's index, and in no other, nor in the key. Otherwise it looks at the rows that `find` would.
- `correct` and `reassign` look at the rows that `find` would, and then read the picked ones again. `reassign_row` reads just its own row. They hold the facts that the rows leave and join, and each row's new key if that may change.
- Refusing a mistyped cell as `Incomplete` takes about the time and memory of the same reassignment to a known one. If the cells that it could fill in might make two picked rows conflict, it reads the rows once more to compare them.

Rows are always read one at a time. So a call takes time for each row's cells, but doesn't hold a copy of a shared cell for each row.

### Wide tables
With short rules, making a table takes time that grows with the square of the number of columns and rules, such as 0.1 s for a chain of 1000. So does the start of each correction or reassignment.

With long rules, both grow faster than the square. Where each column is determined by all the earlier ones together, making a table took 0.04 s for 125 columns, 0.4 s for 250, and over 5 s for 500.

Reading or completing a row goes through the rules again for each link of a chain that's declared backward. So it's quickest if each rule comes after those that it waits for.

### The proofs in detail
These add to [What's proved](#whats-proved). The claims about the calls are in deptable.stet, laws.stet and proved.stet.

**Rows and ids**
- `find` returns each row that has the cells once, and no others. `ids` and `size` list and count all the rows.
- A new row's id comes after that of every row that the table has ever had. So a removed row's id never finds another row, and `ids` and `find` list the oldest first.
- No row is stored twice, so columns that identify a row never lead to two.

**Edits**
- A row that's changed, corrected or reassigned keeps its id, and the counts that those calls return are right.
- A blank only gets the cell that's forced by the facts from before the call, leaving out those that it overturns.
- Only the latest removal can be undone, and only once. No other call uses it up or alters it, and nor does a `remove` that returns false.
- An undo uses up no id, and one that comes right after its removal is never refused.

**Refusals**
- A `Conflict` is never a false alarm. `insert` and `complete` never give one if there's a way to finish the cells that keeps the rules. Correcting or reassigning only gives one if two picked rows would break a rule, or if a picked row can't agree with the facts that aren't overturned.
- A `Conflict` names a declared rule, an existing row and a column in which the edit contradicts that row under that rule. That may rest on cells that the table filled in. For a reassignment, it's only tested that none of those came from an overturned fact.
- The other failures only happen for the reasons listed under [Failures](#failures), and `Incomplete` lists just the columns that are left open.

Every call ends, and doesn't panic, unless `insert` has given out all 2^63 - 1 ids. That leaves out running out of memory, or of stack if a type of cell contains itself.

**Storage.** These are proved of the code inside the table. They don't prove how much time or memory it takes.
- When a table is made, it chooses one key: the columns to store for each row. None of them is determined by the others, and no two rows ever agree on them all.
- It also makes exactly one index for each rule's determining columns, which holds each of its facts once. No determined column could be left out of any index without losing a rule. That doesn't stop a long cell from being repeated, in the cases under [What's stored](#whats-stored).
- `find` chooses at most one row to look at if it's given the cells of that key. Otherwise it chooses no more rows than the smallest fact that applies has, even if `identifies` is true of its columns. That it looks at no others is only tested.
- `change` takes its shortcut in the case under [The time of each call](#the-time-of-each-call). That the shortcut visits no rows is only tested.

**Types of cell.** The proofs are checked for cells of Int, and most of them for Text and the types in proved.stet too. The one about an undo right after its removal is only checked for Int, as are those in laws.stet, which restate some of the rules. The proofs don't go through for cells of `()`, so `stet prove` refuses a program that has such a table.

### The tests in detail
- tests/ has a file of examples for each kind of call. There, model.tests compares the table with a plain list of rows under random rules, and columns.tests gives each call random bad columns.
- test/costs.stet has a function for each promise about cost, which counts the work or the memory of the calls in test/workloads/. test/large.stet takes a large table through each call, and prints the times.
- rules/cover.tests checks which of two columns is kept, under random rules that are written in random ways.
- test/importer.sh adds the package to a new program, whose cells contain themselves, and proves claims of that program's own. test/readme.sh runs this page's examples.
- The gate doesn't run the two scripts in slow/. changing_cells.sh checks that a program's first `stet prove` still passes after each of ten changes to its type of cell, so run it after you change a proof. full_size.stet runs some of the workloads with 100,000 rows or more.

## Finding your way in the code
| Where | What's there |
|-|-|
| deptable.stet | The public calls and their claims. This is the only module that users import. |
| rules/ | Columns and rules without any rows: their names (schema), what they imply (dependencies) and which facts to store (cover). |
| store.stet | Reading, inserting and removing rows. It keeps their keys in row_keys.stet, and their facts in facts.stet. |
| row_cells.stet, conflicts.stet | Helpers for one row's cells, and the form that a conflict has before it's given names. |
| edits/change/ | `change`. |
| edits/revise/ | `correct`, `reassign` and `reassign_row`, which the code calls *revisions*. request.stet says what one asks for, and revise.stet carries it out. |
| edits/moves.stet | How all four of those edits bring the indexes up to date. |
| table_terms.stet, row_terms.stet | The terms that the claims are written in, by names and by positions. |
| laws.stet, proved.stet | The harms that a table must never do, and proofs for more types of cell. |
