# Reviews

## 2027-01-07, of 0eb57a7
I found four bugs: one in how a named "otherwise" ends, and three in speed. No input got a wrong outcome.

### What I tried
All of it went through a caller made with `stet build`. Up to three ran at once on four cores, so the times are rough.
- 20,000 calls on drawn tables of up to four fields, against a model of my own that tries every input. They had gaps, hidden rows, contradictions, impossible combinations, no rows, no fields, and empty or look-alike outcomes. The outcomes, sources, examples, `never_applying` and refusals were all right, and a reason came exactly when the named ending didn't.
- About 60,000 drawn ordered policies with their own "otherwise" named. One got `:too_long`, and its last row never applied.
- 1,200 drawn policies of 10 or 20 rules, spelled out and named. The longest results had 12 and 21 rows, and they took as long as with no name.
- Hand-made policies that open with their "otherwise" outcome, price lists, lookups by one long field, and exports of 10,000 rows. I changed one thing at a time: the call, the ordered mark, the name or the order of the rows.

### Bugs, worst first
**1. Ten rules come back as 21, and twenty as 91, when their own "otherwise" is named.**

Input: the fields are tier (0 to 4) and four flags (0, 1). Spell out the 80 inputs of these ordered rules as a plain table, and call `shrink_with_otherwise(table, "accept")`.
```text
0|1|2|3, 0, 0, 0, 0: accept
0, *, *, *, *: refer0
1, *, *, *, *: refer1
2, *, *, *, *: refer2
3, *, *, *, *: refer3
*, 1, *, *, *: decline
*, *, 1, *, *: decline
*, *, *, 1, *: decline
*, *, *, *, 1: decline
*, *, *, *, *: accept
```
Right answer: about ten rows. The ticket says that a table spelled out from ten or twenty rules "should still come back with about that many", when its own "otherwise" is named.

What it did: 21 rows, as many as the plain result, with no warning. With no name it gives 6.
- The same policy with tiers 0 to 9 and nine flags has 20 rules and 5,120 inputs. It gave 91 rows, and 11 with no name.
- Given as ordered tables, both policies get `:too_long`, though they already end in "accept". So does the one of six rules, with two tiers and three flags. NOTES.md allows for that, but not for the long results.
- Rule 8 of NOTES.md may force those lengths (see the first question below), but it doesn't force this one. In the 20 rules, change the first rule's last cell to `*`. As an ordered table they give 20 rows that end in "accept", so such a result exists. Spelled out in counting order, with the last field changing fastest, they gave 34. With nine tiers and ten flags they gave 28, and 52 in two of ten shuffles of the rows.

**2. Naming an early row's outcome takes minutes on an ordered price list.**

Input: four fields with 2, 10, 10 and 10 choices. An ordered table has a row for each of the 2,000 inputs, in counting order, each with an outcome of its own. Name the first row's outcome.

Right answer: 2,000 rows, in about a second. No rows overlap, so the named one only has to go last. It takes under a second with no name, with the last row's outcome named, or with the same name on the unmarked table.

What it did: it took 90 to 107 s. With 1,000 rows it took 22 s, against 0.2 s with no name. With 4,000 I stopped it after seven minutes, against 2.4 s. README.md warns that a name that doesn't fit can be slow, but this one fits.

**3. An ordered result of a price list with one long field takes minutes.**

Input: one field has 2,000 choices. A plain table has a row for each, with an outcome of its own. Call `shrink_ordered`.

Right answer: 2,000 rows, in a second or so, since nothing can merge. `shrink` takes 0.03 s, and README.md's figure for a row for each choice is 30 s for 16,000.

What it did: it took 0.7 s for 500 rows, 8 s for 1,000 and 106 s for 2,000. With 3,000 I stopped it after five and a half minutes. `shrink_with_otherwise` took 85 s for 2,000.

**4. Marking a lookup table as ordered makes it 80 times slower.**

Input: one field has 8,000 choices, such as postcodes. Row i has choice i, and gives zone i mod 3. Set `is_ordered: true`, and call `shrink`.

Right answer: three rows, in about a second. No rows overlap, so the mark changes no input's outcome, and `shrink_ordered` of the unmarked table takes 1.3 s.

What it did: it took 1.7 s for 2,000 rows, 13 s for 4,000 and 107 s for 8,000.

### Known gaps, for the owner to decide
README.md or NOTES.md names each of these. I tried them, and they could hurt a user.
- **Should rule 8, that no row can be widened, give way to a named "otherwise"?** NOTES.md says that it can cost a table its own last row. That's rare in drawn policies, but the one in bug 1 is an ordinary shape: accept the clean cases, list the exceptions, and otherwise accept.
- **Should a name that can't be honored be refused?** The ticket says that the result ends in the name, but the call can succeed without that, and only `why_no_otherwise` tells. The ordered `free, express: charge` and `*, *: waive`, with "charge" named, still ends in `*, *: waive`. The other two reasons behave alike. This is the open question in NOTES.md.

These two are already settled, and still behave as described:
- `cells` has no escape. With the choices `*`, `**` and `***` and an ordered row for each, the first row takes every input, and only `never_applying` shows it.
- There's no work budget. README.md's fields where none can be less than the one before took 17 s for 12 fields, and 66 s for 13.

The stack gave no trouble on 3,000 fields with 3,001 impossible combinations, in native code.

## 2027-01-07, of 0384bdc
I looked where the review above didn't, and found two more bugs: one in length, and one in speed. I saw no wrong outcome and no panic.

### What I tried
All of it went through a caller made with `stet build`, in native code only. Up to four ran at once on four cores, so the times are rough. Choices are numbered from 0, and tables are spelled out in counting order, with the last field changing fastest.
- Policies whose rules list many choices of a few long fields, spelled out, shuffled, and with and without a name. See bug 1.
- About two dozen hand-made policies, some with 60 fields: alternating flags, pairs, chains, comparisons and "the worst of". Drawn rules with ranges and thresholds came back at most one row over.
- Impossible combinations in several spellings: flags of which just one is set, cities within countries, 9,000 single inputs, and everything impossible. See bug 2.
- Grids of distances, scores and parity, 27,000 repeated rows, 200 fields that don't matter, and odd text, such as the empty text, `*`, `x|y` and two spellings of é.
- 3,000 drawn ordered policies with impossible combinations, naming each outcome that they give. I shrank the results again with the same name, twice. None lost its ending, and both times gave the same result.

### Bugs, worst first
**1. Twenty rules that list many choices come back as 60 to 100, with or without a name.**

Input: two fields have 47 choices each, like origin and destination. For i from 0 to 18, rule i accepts choice c of field f (0 or 1) if `(c * (i + 1) + f * i) mod 47 < 14`, and gives "z0", "z1" or "z2", by i mod 3. The twentieth rule is `*, *: std`. Spell out the 2,209 inputs as a plain table. Call `shrink_ordered`, or `shrink_with_otherwise(table, "std")`.

Right answer: about twenty rows. Both the ticket for ordered tables and the one for names say that a table spelled out from ten or twenty ordered rules should come back with about that many. The rules themselves, as an ordered table with that name, give 20 rows that end in "std", so such a result exists.

What it did: 74 rows with no name, and 63 with the name. Six shuffles of the rows gave 63 to 78, and 43 to 67. Unlike bug 1 of the review above, it needs no name, and no other rule gives the last one's outcome.

These do it too. The first two use the same formula, with their own number of choices for 47, and 11 for 14.

| Policy | Spelled out | No name | Its own last outcome named | The rules as an ordered table, named |
|-|-|-|-|-|
| 20 rules, three fields of 23, outcomes by i mod 2, otherwise "z0" | 12,167 | 78 | 106 | 19 |
| 10 rules, two fields of 23, outcomes by i mod 2, otherwise "std" | 529 | 16 | 21 | 10 |
| 20 tiers, three fields of 20: rule i accepts 0 to i in each field, and gives i mod 3 | 8,000 | 35 | 32 | 20 |

It isn't the formula's doing. I drew twelve policies of 20 rules with three outcomes, where each rule lists 15 random choices in each of two fields of 50. They came back with 41 to 62 rows, and 29 to 54 with a name.

**2. Saying which country each city is in takes minutes, if it's said once for each city.**

Input: the fields are country (50 choices), city (3,000) and speed (2). City k is in country k mod 50. A plain table has a row for each city and speed, with the city's country, which gives zone (country + speed) mod 4. Each city has one impossible combination: all of the other countries, that city, and `*`. Call `shrink_ordered`.

Right answer: six rows, in a few seconds. The same impossible inputs can be written as one combination for each country: that country, all of the cities outside it, and `*`. That gives six rows in 3.3 s. README.md warns of long fields and of overlapping combinations, but both spellings have the same fields, and no two of these combinations overlap.

What it did: it gave six rows in 111 s. With 2,000 cities it took 45 s against 1.6 s, and with 4,000 it took 214 s against 5.7 s. Naming zone 0 took 51 s for 2,000 cities. `shrink` took 7 s for 2,000, and 17 s for 3,000.

I haven't counted two other slow cases, which may be bugs 3 and 4 of the review above again. They're worth trying once those are fixed:
- An ordered table has fields of 2,000 and 2 choices. Row i accepts 0 to i in the first field, and gives a price of its own. Its 2,000 rows took 114 s, and 1,000 took 11 s.
- An ordered list that blocks 2,000 of a field's 4,000 choices, with a row for each and then "otherwise", took 25 s.

### Known gaps, for the owner to decide
README.md names both. I tried them, and they could hurt a user.
- **Is a plain result of three or four times the fewest rows short enough?** The fewest aren't promised, but README.md's only figure is 1% over, on small tables. Take bug 1's first twelve rules, give them all one outcome, and spell out the 1,408 inputs that they match. `shrink` gives 38 rows, where the rules themselves give 12. Twenty such rules, with 101 for 47 and 20 for 14, gave 82. SPEC.md's own case is an export "that a dozen rows could express".
- **How often may `:too_long` be wrong?** README.md's trial found an ending for about 1 in 200 of the names that got it. In my 3,000 policies of 6 to 21 rows, 255 of 8,598 names got it, and 10 of those had an ending that fits, which is 1 in 25. Here's one, with fields of 4, 4 and 3 choices, where `*, 1, 2` is impossible. Naming "o1" gets `:too_long`, but spelled out it gives six rows that end in "o1".
  ```text
  0|1, *, 0|1: o1
  1|2|3, 2, 0|2: o2
  0|3, 3, 2: o2
  1|3, 0|2|3, 1|2: o2
  0|1|3, 0|1|2, *: o1
  *, *, *: o0
  ```
