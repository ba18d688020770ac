# Shelf Range Chooser

Picks products for a small shelf, so that many different shoppers find something they buy. It prints the range, and the shoppers who would lose their only choice if each product were removed.

## Try it

    stet build -o tmp/shelf-range
    tmp/shelf-range demo/products.csv demo/purchases.csv --width 240 --kinds 12

```text
Reach: 10 of 12 shoppers (83.3%)
Width: 230 of 240
Kinds: 3 of 12

Product  Width  Buyers  Only choice of  Required
salmon      80       5               5
kelp        75       4               3
plum        75       2               1  yes

Without salmon, 5 shoppers would lose their only choice:
  c01
  c02
  c06
  c10
  c11

Without kelp, 3 shoppers would lose their only choice:
  c04
  c05
  c09

Without plum, 1 shopper would lose their only choice:
  c07
```

Tuna mayo has the most buyers, but is left out, because all but one of them also buy salmon or kelp.

## Ruling a product out

When a supplier can't deliver a product, `--without` chooses the range from the others.

    tmp/shelf-range demo/products.csv demo/purchases.csv --width 240 --without salmon --summary

```text
Reach: 9 of 12 shoppers (75.0%)
Width: 225 of 240
Kinds: 3

Product        Width  Buyers  Only choice of  Required
tuna mayo         80       6               6
plum              75       2               2  yes
red bean rice     70       1               1
```

The report is the one that deleting the product's row would give, so its buyers still count as shoppers. But the product is still a listed one: its row is checked for mistakes, and the warning about unlisted products leaves it out.

The name has to be exactly one in the products file, and can't be that of a required product. Otherwise the run exits with 2 and prints no report. To go without a required product, first set its `required` to `no`.

## A chain of stores

With `--stores`, one run chooses a range for every store, from that store's own purchases and shelf.

    tmp/shelf-range demo/products.csv demo/chain.csv --stores demo/stores.csv --summary

```text
Chain reach: 5 of 6 shoppers (83.3%)
Stores with a range: 2 of 2

Product    Stores  Only choice of
tuna mayo       1               1
salmon          1               1
plum            2               1
kelp            1               1

Store: Ueno
Reach: 4 of 4 shoppers (100.0%)
Width: 230 of 240
Kinds: 3

Product  Width  Buyers  Only choice of  Required
salmon      80       2               2
plum        75       1               1  yes
kelp        75       1               1

Store: Kanda
Reach: 3 of 4 shoppers (75.0%)
Width: 155 of 160
Kinds: 2 of 2

Product    Width  Buyers  Only choice of  Required
tuna mayo     80       2               2
plum          75       1               1  yes
```

The chain's numbers count each shopper once, however many stores they use. A shopper is reached if, in at least one store, they bought there something in that store's range. So c06, who bought salmon in Kanda, isn't reached by Ueno's. "Only choice of" counts those who would no longer be reached if every store removed the product.

Where the required products don't fit a store, its report says so, standard error says why, and the other stores still get their ranges.

## Input

The files are UTF-8 CSV with a header row. Columns may be in any order, and others are ignored. A zero byte anywhere in them, as a crash can leave, is a mistake.

| Argument | Meaning |
|-|-|
| `PRODUCTS` | The columns `product`, `width` and `required`. A width is a whole number in any unit, such as millimeters. `required` is `yes`, `no` or empty. |
| `PURCHASES` | The columns `shopper` and `product`, with a row for each purchase, and `store` as well with `--stores`. `-` reads standard input. |
| `-w`, `--width N` | The shelf's width, in the same unit. |
| `-k`, `--kinds N` | The most kinds of product to stock. Without it, only the width limits the range. |
| `--stores FILE` | In place of `--width` and `--kinds`, a file with the columns `store`, `width` and `kinds`. An empty `kinds` means no limit. |
| `--without PRODUCT` | Rules a product out for this run, in every store. Give it once for each product, since a comma is part of the name. |
| `-s`, `--summary` | Leaves out the lists of shoppers. |

Files of purchases may be joined, as by `cat`. A row is a repeated header if its product isn't listed and its cells include both `shopper` and `product`, ignoring a byte-order mark that begins an unquoted first cell. If it has every column that's used where the first header has it, it's skipped without a warning. Otherwise it's a mistake.

A ditto mark (`"`) can't always be told from an opening quote, and two of them would hide the rows between. So in all three files, a quoted cell that holds a line break (LF or CR LF) is a mistake if it begins with a line break or a comma. Other cells of several lines are accepted. That's the rule's limit: if the first mark has a space or other text after it in its cell, the rows up to the next mark may still be taken for one cell, and lost without a warning. And a real cell that begins that way has to be reworded.

It exits with 0 if it proposed a range for every shelf, 1 if the required products don't fit one, 2 for a mistake in an option or a file, or a file that changed while it was read, and 3 if the output couldn't be written. A pipe that's closed early, as by `head`, ends it with 141.

## How it chooses

Each product has a bitmap of its buyers, kept without its empty words, and vector bit counts measure how they overlap. Starting from the required products, the search fills the shelf greedily, and then adds, swaps or drops one product at a time until no such move helps. It does that twice, filling by new shoppers and by new shoppers per width, and keeps the better range. That isn't always the best of all ranges, since changing several products at once may reach more.

In a chain, each store's search looks only at the products that it sold and the required ones, since no other could be chosen there.

## Speed

| Purchases | Shoppers | Products | Kinds chosen | Time on four cores with AVX-512 | Memory |
|-:|-:|-:|-:|-:|-:|
| 10 million | 2 million | 300 | 12 | 0.2 s | 80 MB |
| 30 million | 6 million | 300 | 9 | 0.6 s | 210 MB |
| 50 million | 10 million | 300 | 12 | 0.9 s | 340 MB |
| 5 million | 1 million | 2,000 | 210 | 0.3 s | 70 MB |
| 5 million | 1 million | 2,000 | 2,000 | 3.5 s | 150 MB |

These are for a file that's in the system's cache, with the lists of shoppers printed. A run takes about 1.3 times as long without AVX-512, and two to three times as long for a pipe, for cells in quotes, or for shoppers' names of over 16 bytes. `--without` adds no time to speak of, even for the best sellers.

In the last row every product fits, so nothing is swapped. Swaps are slow on so large a shelf: it depends on the purchases, but choosing 1,000 of 2,000 products has taken 50 s, and 1,450 of them 75 s.

The purchases are read a block at a time, so memory mostly follows the number of shoppers. Shoppers who each buy many different products add about 3 bytes a purchase.

To time and check the second row, run slow/quarter.py in an empty folder, with the built program's path in `PROGRAM`. It takes a few minutes, and writes 1.8 GB.

A chain of 20,000 stores and 300 products, with 30 million purchases from 6 million shoppers, takes about 7 s and 830 MB, from a file or a pipe. That's for shelves of about a dozen kinds. With a hundred kinds in every store it takes 25 s, and with shoppers' names of 64 bytes, 1.9 GB. A chain's purchases are all held, so its memory also grows with the rows, even repeated ones. slow/chain_quarter.sh times and checks such a run.

A chain's time and memory follow what each store sold, and hardly the length of the list of products. With 30,000 listed, 20,000 stores and one purchase take 0.1 s and 60 MB. With 2,000 large shelves and 3 million purchases, a run takes 3 s and 110 MB if 300 of those products were bought, as it does if only they are listed, and 5 s and 180 MB if the purchases are spread over them all.

## What's proved and what's tested

The proofs cover the middle of a run: choosing a range and counting its shoppers. They take the options, products, stores and purchases as they were read, and stop before anything is printed. So it's only tested that what was read matches the files, with each shopper once, and that what's printed matches what was worked out.

Proved of every range, for one shelf or for any store:
- It fits the shelf's width and its limit on kinds, has every required product, and has no product twice.
- There's a conflict in place of a range exactly when the required products alone don't fit.
- No single swap or addition that keeps those rules would reach more shoppers, and no swap for a narrower product would reach as many. Dropping any product that isn't required would reach fewer.
- The reach, and each product's "Buyers" and "Only choice of", equal plain counts that go through the shoppers one by one. That covers the vector code. The reach is never more than the number of shoppers.

Proved of `--without`:
- No range, for one shelf or for any store, has a product that's ruled out.
- The range is chosen from all the other listed products, and the swaps and additions above are of those.
- There's a range only if every name is a listed product that isn't required, and no such name is refused.

Proved of a chain:
- Each store's range and counts come from its own shelf and purchases alone, by the same code as for one shelf.
- A store's range is chosen from just the products that it sold and the required ones. The swaps and additions above are still of all the listed products that aren't ruled out.
- The chain's reach, and each product's "Stores" and "Only choice of", equal plain counts. A shopper counts once, and a purchase counts only if the store where it was made stocks the product.

Partly proved, and tested as a whole:
- The shoppers listed under a product are those who bought it and nothing else in the range. Finding them, for any range, is proved. It's only tested that each list is made for the proposed range, sorted, and printed in full under its product.
- A chain's run exits with 1 if a store has a conflict, and with 0 if none has. Choosing that code is proved. Exiting with it is only tested, as are all the other exit codes.
- A file with a zero byte gives no range. It's proved that the products, the stores and each block of purchases are refused if they have one. It's only tested that the purchases' header is too, that every block is read, and that a refusal ends the run and names the right line.
- Reading the purchases loses no row and mixes up no shoppers. Some steps are proved, each by itself: dividing a file among the cores skips and repeats no line, different names are never taken for one, and storing a purchase keeps its shopper, product and store. Parsing the rows, joining those steps, and sorting a chain's purchases into stores are only tested, against a plain reader, on valid and damaged files.

Only tested:
- `--without` keeps the total number of shoppers, gives the report that deleting the product's row would, and leaves the product out of the warning.
- Every store's report is printed, under its own name, and is that of a run on its rows alone. Rows of unlisted stores count nowhere.
- Listing a product that nobody bought, and that isn't required, changes no report, and costs a chain almost no time or memory.
- A repeated header counts nowhere, and one whose columns have moved is refused.
- Ditto marks are refused by the rule above, in any of the files, and other cells are read as they were written.
- The wording, the percentages, the order of the tables, the warnings and the error messages.
- Which range is chosen, of those that no single change improves.
- A file is refused if its size or time changes while it's read. That's tested for one shelf, and a chain's files go through the same check.
- Without `--stores`, a file with repeated rows, or with a mistake other than an unclosed quote or a ditto mark, is read in less memory than its size.
- The built program, on large input. test/large.py checks the report, and every swap, for two million purchases from a file and from a pipe. test/many_shoppers.py checks each line of a list of over a million shoppers. test/chain.py recounts the reach of a chain of 20,000 stores, and of each store. It and test/large.py also compare a run with `--without` to one with those rows deleted. test/many_products.py compares a chain's report and time for 300 listed products and for 30,000.

Only the search for a range is proved to end, and never to crash unless memory runs out. Elsewhere, an index or a sum that isn't proved safe is checked as the program runs, and a failed check ends it with exit code 101.
