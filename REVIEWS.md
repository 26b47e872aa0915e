# Reviews

## 2027-01-07, of 0eb57a7
I found four bugs: one in how a named "otherwise" ends, and three in speed. No input got a wrong outcome.

### What I tried
All of it went through a caller made with `stet build`. Up to three ran at once on four cores, so the times are rough.
- 20,000 calls on drawn tables of up to four fields, against a model of my own that tries every input. They had gaps, hidden rows, contradictions, impossible combinations, no rows, no fields, and empty or look-alike outcomes. The outcomes, sources, examples, `never_applying` and refusals were all right, and a reason came exactly when the named ending didn't.
- About 60,000 drawn ordered policies with their own "otherwise" named. One got `:too_long`, and its last row never applied.
- 1,200 drawn policies of 10 or 20 rules, spelled out and named. The longest results had 12 and 21 rows, and they took as long as with no name.
- Hand-made policies that open with their "otherwise" outcome, price lists, lookups by one long field, and exports of 10,000 rows. I changed one thing at a time: the call, the ordered mark, the name or the order of the rows.

### Bugs, worst first
**1. Ten rules come back as 21, and twenty as 91, when their own "otherwise" is named.**

Input: the fields are tier (0 to 4) and four flags (0, 1). Spell out the 80 inputs of these ordered rules as a plain table, and call `shrink_with_otherwise(table, "accept")`.
```text
0|1|2|3, 0, 0, 0, 0: accept
0, *, *, *, *: refer0
1, *, *, *, *: refer1
2, *, *, *, *: refer2
3, *, *, *, *: refer3
*, 1, *, *, *: decline
*, *, 1, *, *: decline
*, *, *, 1, *: decline
*, *, *, *, 1: decline
*, *, *, *, *: accept
```
Right answer: about ten rows. The ticket says that a table spelled out from ten or twenty rules "should still come back with about that many", when its own "otherwise" is named.

What it did: 21 rows, as many as the plain result, with no warning. With no name it gives 6.
- The same policy with tiers 0 to 9 and nine flags has 20 rules and 5,120 inputs. It gave 91 rows, and 11 with no name.
- Given as ordered tables, both policies get `:too_long`, though they already end in "accept". So does the one of six rules, with two tiers and three flags. NOTES.md allows for that, but not for the long results.
- Rule 8 of NOTES.md may force those lengths (see the first question below), but it doesn't force this one. In the 20 rules, change the first rule's last cell to `*`. As an ordered table they give 20 rows that end in "accept", so such a result exists. Spelled out in counting order, with the last field changing fastest, they gave 34. With nine tiers and ten flags they gave 28, and 52 in two of ten shuffles of the rows.

**2. Naming an early row's outcome takes minutes on an ordered price list.**

Input: four fields with 2, 10, 10 and 10 choices. An ordered table has a row for each of the 2,000 inputs, in counting order, each with an outcome of its own. Name the first row's outcome.

Right answer: 2,000 rows, in about a second. No rows overlap, so the named one only has to go last. It takes under a second with no name, with the last row's outcome named, or with the same name on the unmarked table.

What it did: it took 90 to 107 s. With 1,000 rows it took 22 s, against 0.2 s with no name. With 4,000 I stopped it after seven minutes, against 2.4 s. README.md warns that a name that doesn't fit can be slow, but this one fits.

**3. An ordered result of a price list with one long field takes minutes.**

Input: one field has 2,000 choices. A plain table has a row for each, with an outcome of its own. Call `shrink_ordered`.

Right answer: 2,000 rows, in a second or so, since nothing can merge. `shrink` takes 0.03 s, and README.md's figure for a row for each choice is 30 s for 16,000.

What it did: it took 0.7 s for 500 rows, 8 s for 1,000 and 106 s for 2,000. With 3,000 I stopped it after five and a half minutes. `shrink_with_otherwise` took 85 s for 2,000.

**4. Marking a lookup table as ordered makes it 80 times slower.**

Input: one field has 8,000 choices, such as postcodes. Row i has choice i, and gives zone i mod 3. Set `is_ordered: true`, and call `shrink`.

Right answer: three rows, in about a second. No rows overlap, so the mark changes no input's outcome, and `shrink_ordered` of the unmarked table takes 1.3 s.

What it did: it took 1.7 s for 2,000 rows, 13 s for 4,000 and 107 s for 8,000.

### Known gaps, for the owner to decide
README.md or NOTES.md names each of these. I tried them, and they could hurt a user.
- **Should rule 8, that no row can be widened, give way to a named "otherwise"?** NOTES.md says that it can cost a table its own last row. That's rare in drawn policies, but the one in bug 1 is an ordinary shape: accept the clean cases, list the exceptions, and otherwise accept.
- **Should a name that can't be honored be refused?** The ticket says that the result ends in the name, but the call can succeed without that, and only `why_no_otherwise` tells. The ordered `free, express: charge` and `*, *: waive`, with "charge" named, still ends in `*, *: waive`. The other two reasons behave alike. This is the open question in NOTES.md.

These two are already settled, and still behave as described:
- `cells` has no escape. With the choices `*`, `**` and `***` and an ordered row for each, the first row takes every input, and only `never_applying` shows it.
- There's no work budget. README.md's fields where none can be less than the one before took 17 s for 12 fields, and 66 s for 13.

The stack gave no trouble on 3,000 fields with 3,001 impossible combinations, in native code.
