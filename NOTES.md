# Notes

## Open questions about the spec
- Should a repeated header be skipped if it has more or fewer cells than the first, with the used columns in place? It's refused at its own line, like any such row, since the rows below it would be refused anyway. That only costs a report if its month has no purchases.
- Should rule 13 lift the limit on stores times products, below? Products that nobody bought still count toward it, so with 20,000 stores a list of over 214,747 is refused with exit code 2. No report that's printed changes.

## Rules that always hold
The first six are about one shelf, so with `--stores` they hold for each store.

1. The reach is the number of different shoppers who bought something in the range. Nobody is counted twice or left out.
2. The range fits the shelf, in width and in number of kinds, and has no product twice.
3. The range has every required product.
4. A conflict is reported exactly when the required products don't fit, and then no range is proposed.
5. No single permitted swap, and no product that still fits and isn't ruled out, would reach more shoppers.
6. The shoppers listed under a product are exactly those who bought it and nothing else in the range.
7. Each store's range and report are those of a run on its rows alone, whatever the other stores sell or stock.
8. The chain's numbers equal plain counts of different shoppers. Nobody counts twice, and nobody is reached through a purchase in one store and a range in another.
9. Every store gets either a range that fits its own shelf and has every required product, or a reported conflict. The exit code is 0 only if all have a range.
10. A product that's ruled out by `--without` is in no range that's proposed, in any store.
11. Ruling a product out never changes the total number of shoppers.
12. A repeated header is never counted as a shopper, a purchase or a store.
13. Listing a product that nobody bought, and that isn't required, never changes a report.
14. A file with a zero byte never gives a range.
15. Ruling out a required product exits with 2, names it and prints no report.

## Other rules that a user would notice
The range:
- A shelf has a width, and may have a limit on kinds. A product takes one facing.
- A permitted swap exchanges one product of the range that isn't required for one outside it that isn't ruled out, such that the range still fits.
- A range that no single change improves is good enough, though it may not be the best. In 600 small random cases, 16 fell short of the best possible reach, the worst by 11%.
- A shelf may be of any size, but every swap counts all the products again, so choosing over a thousand kinds can take minutes.
- A product that isn't required is stocked only if it's someone's only choice, so room may be left over.
- Of two products that reach as many, the narrower is preferred if a swap can bring it in. At each step of the search, other ties go to the one that's earlier in the file. If both ways of filling the shelf end with the same reach and width, the one that goes by shoppers is kept.

The input:
- The order of the purchases never changes the report.
- One purchase makes someone a buyer, and more add no weight.
- A product that's bought but isn't listed, such as one that's discontinued, can't be chosen, and its buyers still count as shoppers. One warning names the first such product and counts the rest, and doesn't change the exit code.
- Names of shoppers, products, stores and columns are compared exactly, with their case, spaces and full-width characters. Widths, `kinds` and `required` may have spaces around them, and `required` may be in capitals.
- A blank shopper or product, or a product that's listed twice, is an error with its line. No row is skipped, apart from empty lines and repeated headers.
- The `required` column has to be there even if it's empty, so that a misspelled header can't drop the required products. So has the stores' `kinds` column.
- A header that repeats a column that's used is an error. Other columns may share a name.
- In telling a repeated header from a purchase, a product that's ruled out is still a listed one. So is one that's named `product`, and then a header's row is a purchase of it.
- A repeated header has to be valid CSV, like any row. So a byte-order mark followed by a quote is a mistake anywhere but at the start of the file.
- A row may be of any length. So after a ditto mark, or a quote that opens a cell and is never closed, the file is held up to the next quote, in about three times its size, before the mistake is reported.
- A ditto mark with no quote anywhere after it is reported as a quote that isn't closed.
- A file whose size or modification time changes while it's read is an error, even if it only grew, since its last row may be cut short. That's reported in place of any mistake in it. A file or a pipe whose writer has paused or died can't be told from a finished one, and its report is for the rows that are there.
- Input that isn't UTF-8 is reported before any other mistake in that file's text. Otherwise the first mistake is reported, in the same words wherever in the file it is.
- `--width` and `--kinds`, and the stores' `width` and `kinds`, go from 0 to 2^56.
- Without `--stores`, a conflict is reported before the purchases are read, and a `store` column is ignored.

The report:
- The table starts with the product that would be missed most, and shoppers are listed in the byte order of their names.
- The percentage is rounded down, so 100.0% means everyone.
- Control characters in names are printed as U+FFFD.

With `--without`:
- Its names are checked once the whole products file has been read without a mistake, and before any other file. So a wrong name is reported in place of a conflict.
- The first name that isn't listed is reported, in the order of the command line. Only if all are listed is a required one reported.
- The argument after `--without` is the name, even if it starts with a dash.

With `--stores`:
- The products are read first, then the stores, and then the purchases. A mistake in any of them exits with 2, and no conflict or warning is printed.
- A blank store is an error with its line, in either file, and so is a store that's listed twice.
- Rows of an unlisted store are checked for mistakes, but count nowhere, not even in the warning about unlisted products. One warning names the first such store and counts the rest, and doesn't change the exit code.
- A store with a conflict reaches nobody, but its shoppers count in the chain's total, and its rows in the warning about unlisted products.
- The warnings and the conflicts are printed before the report. Lost output exits with 3, even after a conflict.
- Ties in the chain's table go in the products' order. If nothing is stocked, the table is left out.
- The number of stores, times one more than the number of products that aren't ruled out, has to be under 2^32 - 1, or the run exits with 2. That's over 700 times the chain's size.
- A file that lists no stores gives a report of 0 of 0 stores, and exits with 0.
