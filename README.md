# Shelf Range Chooser

Picks products for a small shelf, so that many different shoppers find something they buy. It prints the range, and the shoppers who would lose their only choice if each product were removed.

## Try it

    stet build -o tmp/shelf-range
    tmp/shelf-range demo/products.csv demo/purchases.csv --width 240 --kinds 12

```text
Reach: 10 of 12 shoppers (83.3%)
Width: 230 of 240
Kinds: 3 of 12

Product  Width  Buyers  Only choice of  Required
salmon      80       5               5
kelp        75       4               3
plum        75       2               1  yes

Without salmon, 5 shoppers would lose their only choice:
  c01
  c02
  c06
  c10
  c11

Without kelp, 3 shoppers would lose their only choice:
  c04
  c05
  c09

Without plum, 1 shopper would lose their only choice:
  c07
```

Tuna mayo has the most buyers, but is left out, because all but one of them also buy salmon or kelp.

## Input

Both files are UTF-8 CSV with a header row. Columns may be in any order, and others are ignored.

| Argument | Meaning |
|-|-|
| `PRODUCTS` | The columns `product`, `width` and `required`. A width is a whole number in any unit, such as millimeters. `required` is `yes`, `no` or empty. |
| `PURCHASES` | The columns `shopper` and `product`, with a row for each purchase. `-` reads standard input. |
| `-w`, `--width N` | The shelf's width, in the same unit. |
| `-k`, `--kinds N` | The most kinds of product to stock. Without it, only the width limits the range. |
| `-s`, `--summary` | Leaves out the lists of shoppers. |

It exits with 0 if it proposed a range, 1 if the required products don't fit, 2 for a mistake in an option or a file, and 3 if the output couldn't be written.

## How it chooses

Each product has a bitmap of its buyers, kept without its empty words, and vector bit counts measure how they overlap. Starting from the required products, the search fills the shelf greedily, and then adds, swaps or drops one product at a time until no such move helps. It does that twice, filling by new shoppers and by new shoppers per width, and keeps the better range. That isn't always the best of all ranges, since changing several products at once may reach more.

## Speed

| Purchases | Shoppers | Products | Kinds chosen | Time on four cores with AVX-512 | Memory |
|-:|-:|-:|-:|-:|-:|
| 10 million | 2 million | 300 | 12 | 0.2 s | 80 MB |
| 30 million | 6 million | 300 | 9 | 0.6 s | 210 MB |
| 50 million | 10 million | 300 | 12 | 0.9 s | 340 MB |
| 5 million | 1 million | 2,000 | 210 | 0.3 s | 70 MB |
| 5 million | 1 million | 2,000 | 2,000 | 3.5 s | 150 MB |

These are for a file that's in the system's cache, with the lists of shoppers printed. The purchases are read a block at a time, so memory follows the number of shoppers more than the file's size. A run takes about 1.3 times as long without AVX-512, and two to three times as long for a pipe, for cells in quotes, or for shoppers' names of over 16 bytes.

To time and check the second row, run slow/quarter.py in an empty folder, with the built program's path in `PROGRAM`. It takes a few minutes, and writes 1.8 GB.

## What's proved and what's tested

Proved, for any products and shelf once they've been read:
- The range fits the shelf's width and its limit on kinds, has every required product, and has no product twice.
- There's a conflict exactly when the required products alone don't fit.
- When the search ends, it has counted no gain in reach for any single swap or addition that would keep those rules. That its counts are right, and that it ends, are only tested.

Only tested:
- The reach, the gain of each move and the shoppers who would lose their only choice equal plain counts. The vector counts are compared with counts of sets, and the greedy filling with one that counts every product in every round.
- Reading the files. The parallel reader of purchases is compared with a plain one, on valid and damaged files, and the table of shoppers with a Map, also while several cores fill it.
- What's printed, and the exit codes. The lists of shoppers are compared with a plain sort. test/large.py runs the built program on two million purchases, from a file and from a pipe, and checks its report, and every swap, with Python's sets.
