# Notes

## Open questions about the spec
None.

## Rules that must always hold
1. Rows that agree on a rule's determining columns agree on its determined ones.
2. A refused edit changes nothing. If it breaks a rule, it names that rule and an existing row that it really contradicts. Where two facts offer different cells for a blank, that's a row of either fact, which may be the row that's being reassigned.
3. A fact is known for as long as some row supports it, and no longer.
4. A row reads back as it went in, until I change one of its facts, correct it, reassign it or remove it.
5. A partial row gets every cell that the rules and rows imply, and never a guess.
6. Changing a fact changes it in all of its rows, and touches no other cell.
7. Columns are said to identify a row exactly when the rules leave no way for two rows to share them.
8. A determined fact is stored once, however many rows support it, and however often the rules repeat or imply it. No call holds a copy of it for each row. A row itself stores no cell that its other stored cells determine. Where two columns determine each other, and the declared rules let a row or another fact keep either, it keeps the one that's listed first, whatever the order of the rules or of the names in them. So a long cell may still be repeated if its column is listed first, if the rules leave no choice, or if it's one of several determining columns, even in a rule that says nothing.
9. Every rule's determining columns are indexed, so a call that gives them never scans the table.
10. Memory depends on how many rows there have been at once, and not on how many have come and gone.
11. No stored row has a gap, so a later row never rewrites an earlier one.
12. No row is there twice, or else no set of columns could identify a row.
13. Reassigning never guesses. A blanked cell only ever gets a cell from a fact that the table knew before the call, and that the call didn't overturn.
14. Correcting or reassigning changes only the picked rows, and only their new and blanked cells.
15. `correct` and `reassign` look at no more rows than `find` would for the given cells, and `reassign_row` takes the same short time however many rows there are.
16. A row that's put back has just the id and the cells that it had when it was removed.
17. Undoing a removal changes no other row.
18. `undo_remove` takes the same short time however many rows there are.
19. Refusing a mistyped cell costs about what the same reassignment to a known cell does, whether the rules are joined or split.
20. A call with several unknown or repeated columns is refused for the first of them, ahead of any other failure. The given cells come before the new ones, and a column is repeated where it comes for the second time.

## Other rules
- A table's columns and rules are fixed when it's made.
- A cell may be of any type that can be the key of a Map, since the rules are indexed. That leaves out floats, Maps and Sets.
- A rule that the others imply stores no determined cells, but its determining columns still have an index. An index keeps the cells that it's looked up by, so those may be in several places.
- If either of two rules could store a column that determines nothing, the one that's declared later does, so that's the one whose `change` is quick.
- Blanking goes by the rules as they were declared. So a rule that the others imply can blank a cell that they wouldn't, by reaching past a given or new column.
- A rule with no determining columns keeps its determined ones the same in every row. A rule that's repeated or says nothing, such as a column determining itself, is accepted.
- If an edit breaks several rules or contradicts several rows, the refusal names just one of each.
- If two facts offer different cells for a blank, and one of those cells would contradict a row further down the chain, the `Conflict` may be for that instead.
- A row that's both contradictory and incomplete is refused as a conflict.
- `change` doesn't spread to the columns further down. If a postal code moves to a town that's known to be in another country, it's refused unless it names that country too.
- `change` refuses a column that's among both its given and its new cells, so it can't rename a determining value by that value.
- The table keeps one whole copy of the latest removed row, for `undo_remove` alone. That's a record of the past and not a fact: it fills no gap, refuses no edit, and doesn't follow a later change.
- An undo that would contradict or equal a row is refused with `Conflict` or `Duplicate`, and can be tried again.
- A table never gives one id to two rows, and a row that's changed, corrected, reassigned or put back keeps its id. An id from another table isn't detected.
