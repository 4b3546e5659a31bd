# Reviews

## 2027-01-08, at d7f5871
I found no wrong cell, lost row or panic. Two bugs are in the costs, and a small one is in which refusal is given.

### What I tried
All of it was from programs that add the package.
- A million random calls of every kind, on 20,000 tables of up to seven columns with random rules, against a model written from the tickets. Each ran with five types of cell: extreme Ints, odd Texts, optionals, nested optionals and trees. Every answer, message and row agreed. Where two facts offered different cells for a gap, it took any `Conflict`.
- A million rows under two facts, each reassigned, removed and put back, with small keys and with multiples of 2^40. Each took 2.3 µs or less. Cells nested a million deep went in too.
- The same rules and columns in different orders, large shared cells, and tables of up to 1000 columns.
- README.md's first example, and `stet prove` of every call for 14 types of cell, which passed. For `List<u8>` it was once inconclusive at store.stet:493, but passed later in that project and in a fresh one. `()` fails, as README.md says.

### Bugs
**1. Where two columns determine each other, an implied rule makes the table copy a shared cell for each row.** Make a `Table<Text>` with the columns file, hash and text. Insert (0, h, a text of 10,000 bytes), and then 99,999 more files, giving just the file and hash h. Each table below has the rules `hash -> text` and `text -> hash`, shown as "…".

| Rules, in order | Peak memory |
|-|-|
| `file -> hash`, … | 45 MB |
| `file -> hash`, …, `file -> text` | **1007 MB** |
| `file -> text, hash`, … | 45 MB |
| `file -> hash, text`, … | **1006 MB** |
| … | 20 MB |
| …, with the columns declared as file, text, hash | **982 MB** |

The two tables in each pair allow the same rows, and should need about the same memory. SPEC.md stores each determined fact once, and rule 8 in NOTES.md adds "however many rows support it, and however often the rules repeat or imply it". Any code with a long, unique description has this shape.

**2. Making a wide table can take far more than quadratic time.** The columns are c0 to c(n-1), with Int cells and n - 1 rules.

| Rules | n = 250 | 500 | 1000 |
|-|-|-|-|
| Each column determines the next | 0.002 s | 0.012 s | 0.03 s |
| Each column determines all the later ones, which means the same | 0.7 s | 7 s | **88 s** |
| Each column is determined by all the earlier ones together | 0.5 s | 5 s | **62 s** |

With the last rules and 20 rows, of which row i has i in every cell, `reassign([], [("c0", -1)])` took 0.3 s, 3 s and **44 s**. README.md says that both times grow with the square of the number of columns and rules, and gives 0.1 s for a chain of 1000. So doubling n should take 4 times as long, and not 9 to 14 times. Few users will have such a table.

**3. `change` names an unknown column ahead of a repeated one that comes first.** In the ticket's table, `change([("zip", "9000")], [("zip", "9050"), ("city", "Gent")])` fails with `UnknownColumn` for city. It should be `RepeatedColumn` for zip, since README.md counts the two lists as one, and NOTES.md says that the refusal is for whichever comes first. The refusal is still true, and nothing changes.

### For the owner to decide
These follow README.md and NOTES.md, but could hurt a user.
- **A rename blocks an undo.** In the ticket's table, remove row 1 and change zip 9000's town to Gent. The undo is a `Conflict` until the town is changed back, and no call shows the removed cells. This is NOTES.md's open question.
- **An undo can bring back a cell that was corrected everywhere else.** Remove row 3, correct country BE to Belgium, and undo. Row 3 has BE, as the ticket requires, and zip 2000 then completes to BE with no warning.
- **An id from another table removes an unrelated row,** and `remove` returns true. An earlier ticket accepted this.
- **A blank cell is a value like any other.** README.md suggests an optional for cells that may be blank, and doesn't warn of this. After (ann, no zip, Ghent), inserting (bob, no zip) puts Bob in Ghent, and (cy, no zip, Mons) is a `Conflict`.
- **Columns that identify a row may not find it quickly.** Take `sensor -> name`, `name -> sensor` and `sensor, time -> value`, with 100,000 rows for two sensors. `find` takes 5 µs by sensor and time, but 6.6 ms by name and time, though `identifies` is true of both.
- **`find` takes time for cells that it wasn't asked about.** Listing the 100,000 rows of a fact with a 1 MB cell took 3.4 s.
