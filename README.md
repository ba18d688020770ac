# Shelf Range Chooser

Picks products for a small shelf, so that many different shoppers find something they buy. It prints the range, and the shoppers who would lose their only choice if each product were removed.

## Try it

    stet build -o tmp/shelf-range
    tmp/shelf-range demo/products.csv demo/purchases.csv --width 240 --kinds 12

```text
Reach: 10 of 12 shoppers (83.3%)
Width: 230 of 240
Kinds: 3 of 12

Product  Width  Buyers  Only choice of  Required
salmon      80       5               5
kelp        75       4               3
plum        75       2               1  yes

Without salmon, 5 shoppers would lose their only choice:
  c01
  c02
  c06
  c10
  c11

Without kelp, 3 shoppers would lose their only choice:
  c04
  c05
  c09

Without plum, 1 shopper would lose their only choice:
  c07
```

Tuna mayo has the most buyers, but is left out, because all but one of them also buy salmon or kelp.

## Input

Both files are UTF-8 CSV with a header row. Columns may be in any order, and others are ignored.

| Argument | Meaning |
|-|-|
| `PRODUCTS` | The columns `product`, `width` and `required`. A width is a whole number in any unit, such as millimeters. `required` is `yes`, `no` or empty. |
| `PURCHASES` | The columns `shopper` and `product`, with a row for each purchase. `-` reads standard input. |
| `-w`, `--width N` | The shelf's width, in the same unit. |
| `-k`, `--kinds N` | The most kinds of product to stock. Without it, only the width limits the range. |
| `-s`, `--summary` | Leaves out the lists of shoppers. |

It exits with 0 if it proposed a range, 1 if the required products don't fit, 2 for a mistake in an option or a file, or a file that changed while it was read, and 3 if the output couldn't be written. A pipe that's closed early, as by `head`, ends it with 141.

## How it chooses

Each product has a bitmap of its buyers, kept without its empty words, and vector bit counts measure how they overlap. Starting from the required products, the search fills the shelf greedily, and then adds, swaps or drops one product at a time until no such move helps. It does that twice, filling by new shoppers and by new shoppers per width, and keeps the better range. That isn't always the best of all ranges, since changing several products at once may reach more.

## Speed

| Purchases | Shoppers | Products | Kinds chosen | Time on four cores with AVX-512 | Memory |
|-:|-:|-:|-:|-:|-:|
| 10 million | 2 million | 300 | 12 | 0.2 s | 80 MB |
| 30 million | 6 million | 300 | 9 | 0.6 s | 210 MB |
| 50 million | 10 million | 300 | 12 | 0.9 s | 340 MB |
| 5 million | 1 million | 2,000 | 210 | 0.3 s | 70 MB |
| 5 million | 1 million | 2,000 | 2,000 | 3.5 s | 150 MB |

These are for a file that's in the system's cache, with the lists of shoppers printed. A run takes about 1.3 times as long without AVX-512, and two to three times as long for a pipe, for cells in quotes, or for shoppers' names of over 16 bytes.

In the last row every product fits, so nothing is swapped. Swaps are slow on so large a shelf: choosing 1,000 of 2,000 products takes about 10 s, and 1,450 of them about 45 s.

The purchases are read a block at a time, so memory mostly follows the number of shoppers. Shoppers who each buy many different products add about 3 bytes a purchase.

To time and check the second row, run slow/quarter.py in an empty folder, with the built program's path in `PROGRAM`. It takes a few minutes, and writes 1.8 GB.

## What's proved and what's tested

The proofs are about runs that finish. Only the search is proved to end, and never to crash unless memory runs out.

Proved of the range, for any products and shelf:
- It fits the shelf's width and its limit on kinds, has every required product, and has no product twice.
- The run ends in a conflict exactly when the required products alone don't fit, and then no range is printed.

Proved of the counts, for any bitmaps of buyers once they've been built:
- The reach, each product's buyers and the number who would lose their only choice equal plain counts, which try each shopper once. That covers the vector code. The reach is never more than the number of shoppers.
- No single swap or addition that keeps the shelf's rules would raise that plain reach, and no swap for a narrower product would match it. Dropping any product that isn't required would lower it.
- Those counts, for the range that the search chose, are the ones passed to the code that words the report. The shoppers passed to the code that sorts a product's list are exactly those who bought it and nothing else in the range. The proof stops there, before the sorting and the wording.

Proved of the steps that build those bitmaps, each by itself:
- If a file doesn't change while it's read, its spans share no line and miss none, and a span's blocks are exactly its lines, in order.
- Two names of up to 16 bytes have the same key only if they're the same. Longer ones are told apart by their bytes, whatever their hashes. A name comes back as it was packed.
- A basket gives back just the products that were put in it.
- Given rows whose keys were made from names, a shard of the table holds each shopper once, with just the purchases in those rows. A group's bitmaps have just the purchases in its page of the table.

Only tested:
- Parsing the files, and joining those steps: handing each block to the parser, passing rows to the right shard while several cores fill the table, and gathering the shards' pages. So it's tested, and not proved, that the bitmaps hold what the file says. The parallel reader is compared with a plain one, on valid and damaged files, and the table with a Map.
- Refusing a file that changes while it's read, which is noticed by its size and time. Each file is rewritten before each step of a run.
- Memory. Files with repeated rows, or with a mistake other than an unclosed quote, are read in less memory than their size.
- Sorting the lists, putting each under its heading, the wording and the exit codes. Reports are compared with plain ones, also for lists that are printed in several stretches.
- Which range is chosen, of those that no single change improves. The greedy filling is compared with one that counts every product in every round.
- The built program. test/large.py runs it on two million purchases, from a file and from a pipe, and checks its report, and every swap, with Python's sets. test/long_list.py checks each line of a list of over a million shoppers.

Outside the search, an index or a sum that isn't proved safe is checked as the program runs, and a failed check ends it with exit code 101.
