# Notes

## Open questions
None.

## Rules that must always hold
In an ordered table, a possible input is *decided* by the first row that matches it. In a plain table, it's decided by every row that matches it.

1. Every possible input keeps its outcome, when each table is read in its own way.
2. A possible input that had no outcome still has none.
3. The result never has more rows than the original. An ordered result of a plain table has no more than its plain result.
4. No row can be removed from the result without changing what some possible input gets. Each row's example is such an input, which it decides.
5. Contradictory rows of a plain table are refused, with a possible input that really gets both outcomes, even if an ordered result is asked for. The rows of an ordered table never contradict each other. A well-formed table without a contradiction is never refused, unless the outcome that's named for "otherwise" is in none of its rows.
6. Behind a new row are exactly the original rows that decide some input that it decides, in ascending order. So one original row can be behind several new ones.
7. The result has no flaw and no contradiction, so it can be checked or shrunk again. It's ordered if the original was, or if that was asked for, and is otherwise plain.
8. No cell of a new row could take another choice without changing what some possible input gets. There's one exception: in a result that ends in the named outcome, a cell may lack a choice if taking it would leave the last row with no possible input to decide.
9. Every result lists exactly the original rows that decide no possible input, in ascending order.
10. If an outcome is named for "otherwise", the result ends with a row that accepts anything and gives it, or else says why it doesn't. The rules above hold either way, and a name that can't be honored is never refused.
11. The same table, with the same name or with none, always gives the same result.
12. If an ordered table's last row accepts anything and decides some possible input, naming that row's outcome always gives a result that ends in it, with no reason.

## Other rules
- The order of a plain table's rows means nothing.
- Rows that disagree only on impossible inputs don't contradict each other. The shorter table may overlap there too.
- A call has no work budget, and never gives up.
- `cells` has no escape, so it reads `*` as anything even if the field has a choice `*`.
- Names, choices and outcomes are compared exactly, with no trimming or folding of case. The empty text is an outcome like any other.
- Two fields may have the same name, since cells go by position. A cell may list a choice twice.
- A row that decides no possible input is behind no new row. A flaw in it is still refused.
- Since a new row is as wide as it can be, a cell may list a choice that's impossible with the rest of its row, or that an earlier row of an ordered result always takes.
- A cell that has all of its field's choices comes back as `:anything`. Others list theirs in the field's order.
- The rows of a plain result are grouped by outcome, in the order that the outcomes first appear, and then sorted by the positions of their choices.
- The rows of an ordered result may be in any order, even if the original was already as short as it could be.
- Reordering a table's rows may give another result.
- A flaw is reported before any contradiction, and both before a name that no row gives. The contradiction that's reported is that of the first row to contradict an earlier one, with the first row that it contradicts.
- Code that takes a `Table` or a `Shrunk` apart in full needs a `..` when those gain a field.
- A table may have no rows, or no fields. With no fields it has one input, the empty list.
