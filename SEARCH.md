# The search, and how it measures up
This page is for someone who wants to change the package, or to know what a table will cost. [README.md](README.md) says how to use it.

## Where things are
Inside the package, an input is a *point*, a row's cells are a *cube*, and a cube with an outcome is a *rule*.

| Files | What they hold |
|-|-|
| shrinker, tables | The calls and their claims, and what a table means. |
| flaws, contradictions, obstacles | The failures, and the reasons for not ending in a name. |
| steps, results | The way from a table to its new rules, and from those to a result. |
| encoding, merging, cubes, gaps | Cubes, and the search for a part of one that others don't cover. |
| rooms, growing, stretching | The widening and narrowing that both kinds of result share. rooms.stet has what differs. |
| outcomes, minimizing, widening, narrowing, pruning | The search for a plain result. |
| ordered/ | The search for an ordered result, with or without a name. Start at minimizing.stet. |
| proofs/, ordered/proofs/ | Lemmas, and the proofs that Stet has saved. |
| tests/ | The tests, by subject. tests/support/ has the model, the checks and the sample tables. |
| test/ | Scripts that run large tables, limit how fast the work grows, and run the README's examples. |
| bench/main.stet | The benchmark. Build it with `stet build`, since `stet run` doesn't optimize. |

## Plain results
For each outcome, the search widens and merges the rows, discards those that others cover, and narrows the rest to try again, until eight rounds in a row save nothing. That doesn't always find the fewest rows. On a hundred small random tables it used 1% more than an exact search. **A plain result can have three or four times the fewest rows when rules list many choices:** twelve rules over two fields of 47, spelled out, came back as 38.

It sets no limits, and only lists the inputs of a table that nearly lists them itself. With the same fields, the time for a spelled-out export grows with about the square of its rows. Other tables can be much slower than their rows suggest:
- Time grows with the square of the fields too. Two rows with 400 impossible combinations over 400 fields took about 40 s.
- Comparing two rows takes longer if a field has thousands of choices. A row for each of 16,000 choices took about 17 s, though 150 rows that list 40,000 took under a second.
- Impossible combinations that differ in just one long field are merged first. Thousands that don't merge are slower: 3,000 cities that could each be in two countries took 15 s.
- It can grow exponentially if many overlapping rows or impossible combinations each fix a few of the fields. That needn't take a large table, as the 40 fields and the last line below show.

So give the call a CPU limit if the table comes from a stranger. These times are from bench/main.stet:

| Table | Rows | Time |
|-|-|-|
| A few rules, spelled out | 960 to 17 | 0.01 s |
| The same, with more fields | 9,600 to 17 | 0.4 s |
| Random outcomes | 960 to 350 | 0.2 s |
| Random outcomes | 9,600 to 3,045 | 10 s |
| One row in twenty is an exception | 10,000 to 192 | 1 s |
| 3,000 cities, with an impossible combination for each that gives its country | 6,000 to 8 | 0.3 s |
| 40 fields, three fixed at random in each row | 300 to 297 | 11 s |
| 100 yes-or-no fields, with a row for each | 100 to 100 | 4 s |
| 12 fields, where none can be less than the one before (253 impossible combinations) | 2 to 2 | 0.3 s |
| The same with 24 fields (1,081) | 2 to 2 | 11 s |

## Ordered results
The search places the rows one at a time in a new order, widening each over what the earlier ones take. Where two rows nearly merge, it puts an exception in front of them and merges them. Then it narrows the rows and goes again, until eight rounds in a row save next to nothing. A table that came down to under 50 rows, by a quarter or more, gets four such attempts. A plain table starts from its plain result, so it takes at least as long as that does.

Each line here is the mean of 100 drawn policies, which were spelled out as plain tables. Each rule asks something of two to four fields, and the last is "otherwise". A drawn rule can be hidden or needless, so fewer may come back than were drawn. None came back with more than one row over.

| Rules | Fields | Outcomes | Spelled out | Plain result | Ordered result | Longest | Time |
|-|-|-|-|-|-|-|-|
| 10 | 6 | 2 | 1,728 | 22 | 7.4 | 10 | 0.02 s |
| 10 | 6 | 5 | 1,728 | 38 | 9.2 | 10 | 0.02 s |
| 10 | 12 | 3 | 4,096 | 39 | 8.7 | 10 | 0.1 s |
| 10 | 7 | 5 | 9,600 | 51 | 9.3 | 10 | 0.5 s |
| 20 | 6 | 2 | 1,728 | 41 | 13.7 | 20 | 0.07 s |
| 20 | 6 | 5 | 1,728 | 65 | 16.5 | 20 | 0.08 s |
| 20 | 12 | 3 | 4,096 | 78 | 17.0 | 21 | 0.2 s |
| 20 | 7 | 5 | 9,600 | 102 | 17.7 | 20 | 0.6 s |

Rules that list many choices cut each other into too many pieces for that. So if a table is spelled out, or nearly, and two of its fields have more than five choices that it tells apart, it also guesses at up to a hundred whole rules, by counting the inputs that they get right. That can make the call take several times as long. Each line here is the mean of 20 drawn policies, spelled out, with the longest result in brackets. "Named" is with their own "otherwise" named.

| Rules | Fields | Each cell lists | Outcomes before "otherwise" | Plain result | Ordered result | Named | Time |
|-|-|-|-|-|-|-|-|
| 10 | 30 × 30 | 11 | 2 | 53 | 10.1 (11) | 10.2 (11) | 0.1 s |
| 20 | 50 × 50 | 15 | 3 | 157 | 21.7 (32) | 21.8 (28) | 0.9 s |
| 20 | 50 × 50 | 25 | 3 | 81 | 19.1 (24) | 19.8 (24) | 0.5 s |
| 20 | 16 × 16 × 16 | 7 | 3 | 314 | 20.0 (20) | 20.0 (20) | 0.7 s |
| 20 | 50 × 50 | 15 | 3, and it gives one of them | 118 | 31.2 (42) | 28.5 (37) | 0.9 s |
| 20 | 50 × 50 | 15 | 2, and it gives one of them | 83 | 32.6 (41) | 33.3 (43) | 0.7 s |

As the last two show, it does worse when many rules share the outcome of "otherwise". So it does for nested rules: twenty tiers over three fields of 20, each inside the next, came back as 31.

An ordered table is never turned into a plain one, which could be vast. But there's no limit on the work here either, and the warnings above still apply.

| Table | Rows | Time |
|-|-|-|
| A row for each of 30 pairs of yes-or-no fields, and "otherwise" | 31 to 31 | 0.1 s |
| The same with 60 pairs | 61 to 61 | 1 s |
| 20 drawn rules over 40 fields | 20 to 20 | 0.02 s |
| 100 drawn rules over 40 fields | 100 to 98 | 1.5 s |
| 20 drawn rules that each list up to 50 of a field's 40,000 choices | 20 to 19 | 0.04 s |
| 20 drawn rules that each list hundreds of choices, over four fields of 1,000 | 20 to 20 | 0.2 s |
| A row for each of 8,000 postcodes, in three zones | 8,000 to 3 | 0.8 s |
| 2,000 price bands, each inside the next | 2,000 to 2,000 | 0.9 s |
| A price for each of 2,000 products, from a plain table | 2,000 to 2,000 | 0.6 s |
| 1,000 products at two speeds, where most prices come twice, from a plain table | 2,000 to 1,534 | 5 s |
| The 3,000 cities above | 6,000 to 6 | 0.3 s |
| Random outcomes, from a plain table | 960 to 165 | 0.4 s |
| Random outcomes, from a plain table | 9,600 to 1,520 | 24 s |

## With a named "otherwise"
After each round, the last row that gives the name is cut out of those below it, so that its inputs reach the row for anything. Just a part of it is cut out if that makes fewer pieces. The round is undone if the table is then longer than before. With their own last outcome named, the first 800 drawn policies above took the same time, their means rose by at most 0.1 rows, and their longest results were no longer.

The search can miss an ending that would have fitted. One trial on policies of 6 to 21 rows found one for 10 of the 255 names that got `:too_long`, and another for 50 of 2,064. Finding that a name doesn't fit can be slow, since the cutting can make very many rows.

| Table | Name | Rows | Time |
|-|-|-|-|
| The 30 pairs | Their own "otherwise" | 31 to 31 | 0.1 s |
| The same | The pairs' outcome | `:too_long` | 0.8 s |
| The same, below a row that fixes all 60 fields | That row's outcome | `:too_long` | 11 s |
| An ordered list of 2,000 prices | The first row's | 2,000 to 2,000 | 1 s |
| Random outcomes, from a plain table | One of the three | 9,600 to 1,442 | 21 s |

## The stack
The search for a gap recurses at most once for each field, and nothing limits that. Only a table with very many fields and very many patterns goes deep, and a test goes 1,000 levels in native code. By hand, 1,000 levels ran as JavaScript and 3,000 as Wasm, outside a browser, whose stack may be smaller.
