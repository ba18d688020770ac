# Shelf Range Chooser

A convenience store has room for only a dozen kinds of rice ball, and the best sellers often share their buyers. This command reads who bought what, and picks a range of products that fits the shelf, so that many different shoppers still find something they buy. The number who do is the range's *reach*.

## Try it

Build the program, and run it on the demo's products and purchases, for a shelf that's 240 wide and takes at most 12 kinds.

    stet build -o tmp/shelf-range
    tmp/shelf-range demo/products.csv demo/purchases.csv --width 240 --kinds 12

```text
Reach: 10 of 12 shoppers (83.3%)
Width: 230 of 240
Kinds: 3 of 12

Product  Width  Buyers  Only choice of  Required
salmon      80       5               5
kelp        75       4               3
plum        75       2               1  yes

Without salmon, 5 shoppers would lose their only choice:
  c01
  c02
  c06
  c10
  c11

Without kelp, 3 shoppers would lose their only choice:
  c04
  c05
  c09

Without plum, 1 shopper would lose their only choice:
  c07
```

Tuna mayo has the most buyers, but is left out, because all but one of them also buy salmon or kelp. Add `--summary` to leave out the lists of shoppers.

Your own files have to be UTF-8 CSV with a header row. Their columns may be in any order, and others are ignored.
- The products have the columns `product`, `width` and `required`. A width is a whole number, in the same unit as the shelf's. `required` is `yes`, `no` or empty.
- The purchases have the columns `shopper` and `product`. To read them from standard input, give `-` in place of the file.

## What's proved and what's tested

The proofs cover choosing a range and counting its shoppers. They start from the options and files as they were read, and stop before anything is printed.

These things are proved, for one shelf and for each store of a chain:
- The range fits the shelf's width and its limit on kinds, has every required product, and has no product twice. There's a conflict in its place exactly when the required products alone don't fit.
- No single swap or addition that keeps those rules would reach more shoppers, and no swap for a narrower product would reach as many. Dropping any product that isn't required would reach fewer.
- The reach, and each product's "Buyers" and "Only choice of", equal plain counts that go through the shoppers one by one. So do a chain's own numbers.
- The range is chosen from all the listed products that aren't ruled out, and from no others. Ruling products out is refused exactly when one of them is required or isn't listed.
- A store's range and counts come from its own shelf and purchases alone.

These things are only tested:
- What's read matches the files, with each shopper once and each purchase in its own store. Some steps of that are proved, but not the whole, which is compared with a plain reader on valid and damaged files.
- Mistakes, ditto marks, repeated headers and files that change are handled as described below. It's proved that a zero byte is refused in the products, the stores and each block of purchases, but only tested that this covers the whole file and ends the run.
- What's printed matches what was worked out, and has the right words, order, warnings and exit code. Finding the shoppers who depend on a product is proved, but sorting and printing them are only tested.
- Ruling a product out gives the report that deleting its row would. Listing an optional product that nobody bought changes no report.
- Of the ranges that no single change improves, the expected one is chosen.
- Millions of purchases get the right report, and one shelf's purchases are read without holding the whole file.

Only the search is proved to end, and never to crash unless memory runs out. Elsewhere, an index or a sum that isn't proved safe is checked as the program runs.

## Ruling a product out

When a supplier can't deliver a product, `--without` chooses the range from the others. Give it once for each product, with the exact name of a listed one that isn't required.

    tmp/shelf-range demo/products.csv demo/purchases.csv --width 240 --without salmon

The product's buyers still count as shoppers. Its row is still checked for mistakes, and its purchases get no warning.

## A chain of stores

In place of `--width` and `--kinds`, `--stores` names a file with the columns `store`, `width` and `kinds`, where an empty `kinds` means no limit. The purchases then need a `store` column too.

    tmp/shelf-range demo/products.csv demo/chain.csv --stores demo/stores.csv --summary

The output begins with the chain's own numbers, and then has a report like the one above for each store.

```text
Chain reach: 5 of 6 shoppers (83.3%)
Stores with a range: 2 of 2

Product    Stores  Only choice of
tuna mayo       1               1
salmon          1               1
plum            2               1
kelp            1               1
```

Here a shopper counts once, and is reached if some store's range has a product that they bought in that store. "Only choice of" counts those who would be lost if every store removed the product. If the required products don't fit a store, its report says so, standard error says why, and the other stores still get their ranges.

## Fine points

| Exit code | Meaning |
|-:|-|
| 0 | Every shelf has a range. |
| 1 | The required products don't fit a shelf. |
| 2 | An option or a file has a mistake, or a file changed while it was read. |
| 3 | The output couldn't be written. |
| 101 | One of the program's own checks failed. |
| 141 | The output's pipe was closed early, as by `head`. |

**Files of purchases may be joined,** as by `cat`. A row is a repeated header if its product isn't listed and its cells include both `shopper` and `product`, ignoring a byte-order mark that begins an unquoted first cell. It's skipped if the columns that are used haven't moved, and is a mistake if they have.

**Damage that could hide rows is refused.** A zero byte, as a crash can leave, is a mistake in any file. So is a quoted cell of several lines that begins with a line break or a comma, since two ditto marks (`"`) look like that. A real cell that begins that way has to be reworded.

**The search** fills the shelf greedily, and then adds, swaps or drops one product at a time until no such move helps. It does that twice, filling by new shoppers and by new shoppers per width, and keeps the better range.

### Limits

- The range isn't always the best possible. Where widths differ widely, it can be far off: one has reached 54 shoppers where 100 was possible.
- A file that's cut within its last cell may be read as whole, so a product can lose its `yes`. Nor can a file or a pipe whose writer has paused or died be told from a finished one.
- A change to a file during a run is missed if it keeps the file's size and time.
- A misspelled store loses its rows with only a warning, and a shopper who's spelled in several ways counts several times.
- A ditto mark with a space or other text after it in its cell may still hide the rows up to the next mark, without a warning.
- A second `--stores` replaces the first.
- A full-width space beside a number, or in `required`, is refused.
- An unclosed quote or a ditto mark can take about three times the file's size in memory before it's reported.

### Speed

These times are for four cores with AVX-512, a list of 300 products, shelves of about a dozen kinds, and a file that's in the system's cache.

| Run | Purchases | Shoppers | Time | Memory |
|-|-:|-:|-:|-:|
| One shelf | 10 million | 2 million | 0.2 s | 80 MB |
| One shelf | 30 million | 6 million | 0.6 s | 210 MB |
| 20,000 stores | 30 million | 6 million | 7 s | 830 MB |

One shelf takes two to three times as long for a pipe, for cells in quotes, or for shoppers' names of over 16 bytes. A shelf may be of any size, but choosing a thousand kinds can take minutes. One shelf's memory mostly follows the number of shoppers. A chain's also grows with its rows, but products that a store never sold cost it almost nothing.

## Working on it

[SPEC.md](SPEC.md) is the brief, [NOTES.md](NOTES.md) has the other rules, and [AGENTS.md](AGENTS.md) says where things are in the code. To check a change, run `stet prove --thorough` and then `stet test --thorough --scripts`.
