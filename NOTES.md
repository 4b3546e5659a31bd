# Notes

## Open questions about the spec
None.

## Rules that must always hold
1. Rows that agree on a rule's determining columns agree on its determined ones.
2. A refused edit changes nothing. If it breaks a rule, it names that rule and an existing row that it really contradicts. Where two facts offer different cells for a blank, that's a row of either fact, which may be the row that's being reassigned.
3. A fact is known for as long as some row supports it, and no longer.
4. A row reads back as it went in, until it's changed, corrected, reassigned or removed. No stored row has a gap, so a later row never rewrites an earlier one. A row that's put back has just the id and the cells that it had when it was removed.
5. A partial row gets every cell that the rules and rows imply, and never a guess. A cell that a reassignment blanks is only filled from a fact that the table knew before the call, and that the call didn't overturn.
6. An edit touches only what it's asked to. Changing a fact changes it in all of its rows, and no other cell. Correcting or reassigning changes only the picked rows, and only their new and blanked cells. Undoing a removal changes no other row.
7. No row is there twice. Columns are said to identify a row exactly when the rules leave no way for two rows to share them.
8. A determined fact is stored once, however many rows support it, and however often the rules repeat or imply it. No call holds a copy of it for each row, and a row stores no cell that its other stored cells determine. Where two columns determine each other, and the declared rules let a row or another fact keep either, it keeps the one that's listed first, whatever the order of the rules or of the names in them. README.md lists the three cases in which a long cell may still be repeated.
9. Every rule's determining columns are indexed, so a call that gives them never scans the table. `correct` and `reassign` look at no more rows than `find` would for the given cells. `reassign_row` and `undo_remove` take the same short time however many rows there are.
10. Memory depends on how many rows there have been at once, and not on how many have come and gone.
11. Refusing a mistyped cell costs about what the same reassignment to a known cell does, whether the rules are joined or split.
12. A call with several unknown or repeated columns is refused for the first of them, ahead of any other failure. The given cells come before the new ones, and a column is repeated where it comes for the second time.

## Other rules
- A rule with no determining columns keeps its determined ones the same in every row. A rule that's repeated or says nothing, such as a column determining itself, is accepted.
- If either of two rules could store a column that determines nothing, the one that's declared later does, so that's the one whose `change` is quick.
- Blanking goes by the rules as they were declared. So a rule that the others imply can blank a cell that they wouldn't, by reaching past a given or new column.
- If an edit breaks several rules or contradicts several rows, the refusal names just one of each.
- If two facts offer different cells for a blank, and one of those cells would contradict a row further down the chain, the `Conflict` may be for that instead.
- A row to insert that's both contradictory and incomplete is refused with `Conflict`.
- The copy of the latest removed row is for `undo_remove` alone. It fills no gap, refuses no edit, and doesn't follow a later change.
