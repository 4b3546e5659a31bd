# Reviews

## 2027-01-08, at d7f5871
I found no wrong cell, lost row or panic. Two bugs are in the costs, and a small one is in which refusal is given.

### What I tried
All of it was from programs that add the package.
- A million random calls of every kind, on 20,000 tables of up to seven columns with random rules, against a model written from the tickets. Each ran with five types of cell: extreme Ints, odd Texts, optionals, nested optionals and trees. Every answer, message and row agreed. Where two facts offered different cells for a gap, it took any `Conflict`.
- A million rows under two facts, each reassigned, removed and put back, with small keys and with multiples of 2^40. Each took 2.3 µs or less. Cells nested a million deep went in too.
- The same rules and columns in different orders, large shared cells, and tables of up to 1000 columns.
- README.md's first example, and `stet prove` of every call for 14 types of cell, which passed. For `List<u8>` it was once inconclusive at store.stet:493, but passed later in that project and in a fresh one. `()` fails, as README.md says.

### Bugs
**1. Where two columns determine each other, an implied rule makes the table copy a shared cell for each row.** Make a `Table<Text>` with the columns file, hash and text. Insert (0, h, a text of 10,000 bytes), and then 99,999 more files, giving just the file and hash h. Each table below has the rules `hash -> text` and `text -> hash`, shown as "…".

| Rules, in order | Peak memory |
|-|-|
| `file -> hash`, … | 45 MB |
| `file -> hash`, …, `file -> text` | **1007 MB** |
| `file -> text, hash`, … | 45 MB |
| `file -> hash, text`, … | **1006 MB** |
| … | 20 MB |
| …, with the columns declared as file, text, hash | **982 MB** |

The two tables in each pair allow the same rows, and should need about the same memory. SPEC.md stores each determined fact once, and rule 8 in NOTES.md adds "however many rows support it, and however often the rules repeat or imply it". Any code with a long, unique description has this shape.

**2. Making a wide table can take far more than quadratic time.** The columns are c0 to c(n-1), with Int cells and n - 1 rules.

| Rules | n = 250 | 500 | 1000 |
|-|-|-|-|
| Each column determines the next | 0.002 s | 0.012 s | 0.03 s |
| Each column determines all the later ones, which means the same | 0.7 s | 7 s | **88 s** |
| Each column is determined by all the earlier ones together | 0.5 s | 5 s | **62 s** |

With the last rules and 20 rows, of which row i has i in every cell, `reassign([], [("c0", -1)])` took 0.3 s, 3 s and **44 s**. README.md says that both times grow with the square of the number of columns and rules, and gives 0.1 s for a chain of 1000. So doubling n should take 4 times as long, and not 9 to 14 times. Few users will have such a table.

**3. `change` names an unknown column ahead of a repeated one that comes first.** In the ticket's table, `change([("zip", "9000")], [("zip", "9050"), ("city", "Gent")])` fails with `UnknownColumn` for city. It should be `RepeatedColumn` for zip, since README.md counts the two lists as one, and NOTES.md says that the refusal is for whichever comes first. The refusal is still true, and nothing changes.

### For the owner to decide
These follow README.md and NOTES.md, but could hurt a user.
- **A rename blocks an undo.** In the ticket's table, remove row 1 and change zip 9000's town to Gent. The undo is a `Conflict` until the town is changed back, and no call shows the removed cells. This is NOTES.md's open question.
- **An undo can bring back a cell that was corrected everywhere else.** Remove row 3, correct country BE to Belgium, and undo. Row 3 has BE, as the ticket requires, and zip 2000 then completes to BE with no warning.
- **An id from another table removes an unrelated row,** and `remove` returns true. An earlier ticket accepted this.
- **A blank cell is a value like any other.** README.md suggests an optional for cells that may be blank, and doesn't warn of this. After (ann, no zip, Ghent), inserting (bob, no zip) puts Bob in Ghent, and (cy, no zip, Mons) is a `Conflict`.
- **Columns that identify a row may not find it quickly.** Take `sensor -> name`, `name -> sensor` and `sensor, time -> value`, with 100,000 rows for two sensors. `find` takes 5 µs by sensor and time, but 6.6 ms by name and time, though `identifies` is true of both.
- **`find` takes time for cells that it wasn't asked about.** Listing the 100,000 rows of a fact with a 1 MB cell took 3.4 s.

## 2027-01-08, at 1696f00
The code is the same as above, so those bugs are still open. I found no wrong cell, lost row or panic either. There are two more bugs, both in the cost of a `reassign` that's refused as `Incomplete`.

### What I tried
All of it was from programs that add the package, built for the machine and not for a browser.
- 300,000 random calls of `reassign` and `reassign_row`, on 20,000 tables of 4 to 12 columns, against a new model. All agreed. It checked the rule, row and column of each of the 98,442 conflicts, including the 15,265 where two facts offered different cells for a blank. None rested on an overturned fact.
- The time and memory of refusals, on wide tables with many rows, and with rules joined or split.
- Repeated inserts, removals, undos and reassignments at 81 sizes near those where a hash table might grow. Rows that might hash alike, such as grids, 100 flags, and texts that differ only in the middle. Large cells edited to small ones. None was slow or kept memory.
- Twelve types of cell, among them Decimal, Date, Uuid, big.Integer, Frozen, types with a `where`, and another table's RowId. The answers were right, and a copy of a table didn't follow its edits. `stet release` passed under `must only panic explicitly`, and `stet prove deps` passed too.

### Bugs
**1. Refusing a mistyped code takes minutes, where the edit itself takes seconds.** Make a `Table<Text>` for a survey, with a column person, n pairs of columns codeK and labelK, and a rule `codeK -> labelK` for each pair. Insert 100,000 people, drawing each code at random from "0" to "99", with labels such as "label 7". Then call `reassign([], [("code0", "typo")])`, which is rightly `Incomplete` for label0.

| Call | n = 25 | 50 | 100 |
|-|-|-|-|
| That refusal | 7.7 s | 31 s | **155 s** |
| The same with the known code "1", which edits every row | 1.1 s | 2.3 s | 6.0 s |
| The refusal, if everyone has the same codes | 0.9 s | 1.7 s | 3.2 s |

It should take a few seconds, and grow with the number of cells, as the other two do. Instead it grows with the square of the width, for each row. README.md warns only of a few comparisons for each row and rule. These rules are short and form no chain, so this isn't the earlier bug 2.

**2. A refusal needs over eight times the table's memory, if rules are declared a column at a time.** Make a `Table<Int>` with the columns c0 to c39, id, zip and town, in which id determines c0 to c39, and zip determines town. Insert a million rows, of which row i has i % 2 for zip and town, and i elsewhere. Then call `reassign([], [("zip", 7)])`, which is rightly `Incomplete` for town.

| Peak memory | One rule, `id -> c0, …, c39` | Forty rules, `id -> cK` |
|-|-|-|
| The table alone | 653 MB | 657 MB |
| Reassigning to the known zip 1 | 866 MB, in 1.9 s | 866 MB, in 2.4 s |
| The refusal | 807 MB, in 1.6 s | **5622 MB, in 14 s** |

The two declarations mean the same and blank the same cells, so the refusal should cost about the same in each. README.md says that the call holds the facts that the rows leave and join, and their new keys, and no row leaves a fact of id here. A program with plenty of room for the edit could run out of memory on a typo.

### For the owner to decide
These break nothing that README.md or NOTES.md promises, but could hurt a user.
- **An implied rule can turn a good reassignment into a refusal.** Take `order -> customer` and `customer -> zip, phone`, with the one row (o1, ann, 9000, 555). Reassigning customer ann to order o2 and zip 2000 works. With `order -> phone` declared too, it fails with "nothing is known for phone".
- **A rule that says nothing can copy a shared cell for each row, with no cycle.** Take the rows of the earlier bug 1, with just `hash -> text`. Adding `file, text -> file` takes the table from 18 MB to 1030 MB. NOTES.md allows that of an index, though a reader of rule 8 wouldn't expect it.
- **Reassigning a zip's only row to another town takes the zip with it.** In the ticket's table, `reassign_row` of row 3 to town Ghent succeeds, and zip 2000 then completes to Ghent. Moving row 1 to Antwerp is a `Conflict`, but only because its zip has a second row.
- **No given cells means every row.** `correct([], [("town", "Mons")])` overwrites all three towns, and there's no undo for it. A program that passes on an empty search form would do that, and README.md doesn't warn of it.
- **The inconclusive proof at store.stet:493 can be reproduced.** Prove a program that makes every call, change its type of cell, and run `stet prove`. It says that its search was brief, and that the package's claim "may be false". That happened on changing to Text, u32, Int and `Text?`, though not on two other changes. Each time, a second run passed, so this may be the toolchain's to mend.
