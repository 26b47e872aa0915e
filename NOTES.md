# Notes

## Open questions
- **Does the order of the rows matter?** The spec refuses contradictory rows, so it's taken not to: there's no "first match wins". A table that relies on its order is refused.
- **Do two rows contradict each other if they disagree only on impossible inputs?** Taken as no, since those inputs never occur. The shorter table may overlap there too.
- **Which rows are "behind" a new row?** Taken as every original row that shares a possible input with it. So one original row can be behind several new ones.
- **Should a call give up after some amount of work?** The spec sets no limit, so there's none, and a small table with many interlocking impossible combinations can take minutes or more (see the README's times). The alternative is a budget that the caller passes, with a failure when it runs out.
- **Should `cells` have an escape for `*` and `|`?** It has none, so it reads `*` as anything even if the field has a choice `*`, and such a choice has to be written as `:one_of`. An escape would let every printed cell be read back, but would change how some texts are read today.

## Rules that must always hold
1. Every possible input keeps its outcome.
2. A possible input that had no outcome still has none.
3. The result never has more rows than the original.
4. No row can be removed from the result without some possible input losing its outcome.
5. Contradictory rows are refused, with a possible input that really gets both outcomes. A well-formed table without a contradiction is never refused.
6. Each new row names exactly the original rows that are behind it.
7. The result has no flaw and no contradiction, so it can be checked or shrunk again.
8. No cell of a new row could take another choice without changing what some possible input gets.

## Other rules
- Names, choices and outcomes are compared exactly, with no trimming or folding of case. The empty text is an outcome like any other.
- Two fields may have the same name, since cells go by position. A cell may list a choice twice.
- A row that matches no possible input is dropped, and is behind no new row.
- Since a new row is as wide as it can be, a cell may list a choice that's impossible with the rest of its row.
- A cell that has all of its field's choices comes back as `:anything`. Others list theirs in the field's order.
- New rows are grouped by outcome, in the order that the outcomes first appear, and then sorted by the positions of their choices.
- The same table always gives the same result, but reordering its rows may give another.
- A flaw is reported before any contradiction. The contradiction that's reported is that of the first row to contradict an earlier one, with the first row that it contradicts.
- A table may have no rows, or no fields. With no fields it has one input, the empty list.
