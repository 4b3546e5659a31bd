# Notes

## Open questions about the spec
- **May a stored row have gaps?** Taken as no. A partial row is filled in from what the table knows, and is refused if a cell is still missing. So a later row never rewrites an earlier one.
- **May a row be stored twice?** Taken as no, or else no set of columns could identify a row. Inserting a row that's already there contradicts nothing, so it returns that row's id.
- **Does a change spread to the columns further down?** Taken as no. If a postal code moves to a town that's known to be in another country, the change is refused unless it names that country too.
- **What's a "comparable" cell?** Taken as any type that can be the key of a Map, since the rules are indexed. That leaves out floats, where NaN isn't equal to itself, and Maps and Sets.
- **What's stored for a rule that the others imply?** The spec wants each fact stored once, and every dependency indexed. Taken as: it stores no determined cells, but its determining columns still have an index, which finds their rows. An index has to keep the cells that it's looked up by, so those may be in several places.

## Rules that must always hold
1. Rows that agree on a rule's determining columns agree on its determined ones.
2. A refused edit changes nothing. If it breaks a rule, it names that rule and an existing row that it really contradicts.
3. A fact is known for as long as some row supports it, and no longer.
4. A row reads back as it went in, until I change one of its facts or remove it.
5. A partial row gets every cell that the rules and rows imply, and never a guess.
6. Changing a fact changes it in all of its rows, and touches no other cell.
7. Columns are said to identify a row exactly when the rules leave no way for two rows to share them.
8. A determined fact is stored once, however many rows support it, and however often the rules repeat or imply it. No call holds a copy of it for each row. A row itself stores no cell that its other stored cells determine.
9. Every rule's determining columns are indexed, so a call that gives them never scans the table.
10. Memory depends on how many rows there have been at once, and not on how many have come and gone.

## Other rules
- A table's columns and rules are fixed when it's made.
- A rule with no determining columns keeps its determined ones the same in every row. A rule that's repeated or says nothing, such as a column determining itself, is accepted.
- If an edit breaks several rules or contradicts several rows, the refusal names just one of each.
- A row that's both contradictory and incomplete is refused as a conflict.
- `change` refuses a column that's among both its given and its new cells, so it can't rename a determining value by that value.
- A table never gives out an id twice, and a change keeps its rows' ids. An id from another table isn't detected.
