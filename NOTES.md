# Notes

## Open questions
- **Does the order of the rows matter?** The spec refuses contradictory rows, so it's taken not to: there's no "first match wins". A table that relies on its order is refused.
- **Do two rows contradict each other if they disagree only on impossible inputs?** Taken as no, since those inputs never occur. The shorter table may overlap there too.
- **Which rows are "behind" a new row?** Taken as every original row that shares a possible input with it. So one original row can be behind several new ones.

## Rules that must always hold
1. Every possible input keeps its outcome.
2. A possible input that had no outcome still has none.
3. The result never has more rows than the original.
4. No row can be removed from the result without some possible input losing its outcome.
5. Contradictory rows are refused, with a possible input that really gets both outcomes. A well-formed table without a contradiction is never refused.
6. Each new row names exactly the original rows that are behind it.
