# Notes

## Open questions
None.

## Rules that must always hold
In an ordered table, a possible input is *decided* by the first row that matches it. In a plain table, it's decided by every row that matches it.

1. Every possible input keeps its outcome, or its lack of one, when each table is read in its own way.
2. The result never has more rows than the original. An ordered result of a plain table has no more than its plain result.
3. No row can be removed from the result without changing what some possible input gets. Each row's example is such an input, which it decides.
4. No cell of a new row could take another choice without changing what some possible input gets. There's one exception: in a result that ends in the named outcome, a cell may lack a choice if taking it would leave the last row with no possible input to decide.
5. Behind a new row are exactly the original rows that decide some input that it decides. The original rows that decide no possible input are listed apart, and no others are. All of these lists are in ascending order.
6. Contradictory rows of a plain table are refused, with a possible input that really gets both outcomes, even if an ordered result is asked for. The rows of an ordered table never contradict each other. A well-formed table without a contradiction is never refused, unless the outcome that's named for "otherwise" is in none of its rows.
7. The result has no flaw and no contradiction, so it can be checked or shrunk again. It's ordered if the original was, or if that was asked for, and is otherwise plain.
8. If an outcome is named for "otherwise", the result ends with a row that accepts anything and gives it, or else says why it doesn't. The other rules hold either way. It always ends in the name if that's the outcome of an ordered table's last row, and that row accepts anything and decides some possible input.
9. The same table, with the same name or with none, always gives the same result.

## Other rules
- Names, choices and outcomes are compared exactly, with no trimming or folding of case. The empty text is an outcome like any other.
- Two fields may have the same name, since cells go by position. A cell may list a choice twice.
- A table may have no rows, or no fields. With no fields it has one input, the empty list.
- A flaw is refused even in a row that never applies.
- Since a new row is as wide as it can be, a cell may list a choice that's impossible with the rest of its row, or that an earlier row of an ordered result always takes.
- Reordering a table's rows may give another result, even if the table is plain.
