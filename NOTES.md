# Notes

## Rules that always hold
A shelf is the one that `--width` describes, or that of any store in a chain.

1. Every shelf gets a range that fits its width and its limit on kinds, with every required product and no product twice. Exactly when the required products don't fit, it gets a reported conflict instead, and the exit code isn't 0. No option gets around that: ruling out a required product exits with 2, names it and prints no report.
2. A reach is the number of different shoppers who bought something in the range. Nobody is left out or counted twice, in a chain's numbers either, and nobody is reached through a purchase in one store and a range in another.
3. No single permitted swap, and no product that still fits and isn't ruled out, would reach more shoppers.
4. The shoppers listed under a product are exactly those who bought it and nothing else in the range.
5. Each store's range and report are those of a run on its rows alone, whatever the other stores sell or stock.
6. A product that's ruled out is in no range, and ruling it out never changes the total number of shoppers.
7. Listing a product that nobody bought, and that isn't required, never changes a report.
8. A repeated header is never counted as a shopper, a purchase or a store.
9. A file with a zero byte never gives a range.

## Other rules that a user would notice
The range:
- A product takes one facing.
- A permitted swap exchanges one product of the range that isn't required for one outside it that isn't ruled out, such that the range still fits.
- A range that no single change improves is good enough.
- A product that isn't required is stocked only if it's someone's only choice, so room may be left over.
- Of two products that reach as many, the narrower is preferred if a swap can bring it in. At each step of the search, other ties go to the one that's earlier in the file. If both ways of filling the shelf end with the same reach and width, the one that goes by shoppers is kept.

The input:
- One purchase makes someone a buyer, and more add no weight. The order of the purchases never changes the report.
- A product that's bought but isn't listed can't be chosen, and its buyers still count as shoppers. One warning names the first such product and counts the rest. No warning changes the exit code.
- Names of shoppers, products, stores and columns are compared exactly, with their case, spaces and full-width characters. Widths, `kinds` and `required` may have ASCII spaces around them, and `required` may be in capitals.
- A product's width is at least 1. A shelf's width and its limit on kinds go from 0 to 2^56. A row may be of any length.
- A blank shopper, product or store is a mistake, and so is a product or a store that's listed twice. Only empty lines and repeated headers are skipped.
- The `required` and `kinds` columns have to be there even if they're empty, so that a misspelled header can't drop a rule. A column that's used can't be there twice, but others may share a name.
- A repeated header has to be valid CSV, with as many cells as the first, or it's refused at its own line. So a byte-order mark followed by a quote is a mistake anywhere but at the start of the file.
- In telling a repeated header from a purchase, a product that's ruled out is still a listed one. So is one that's named `product`, and then a header's row is a purchase of it.
- The number of stores, times one more than the number of products that aren't ruled out, has to be under 2^32 - 1, or the run exits with 2. Products that nobody bought count too, so 20,000 stores can have 214,747.

Which mistake is reported:
- The products are read first, then the names given to `--without` are checked, and then the stores and the purchases are read. One shelf's conflict is reported before the purchases are read. A chain's conflicts and warnings are printed only if no file has a mistake.
- A file whose size or modification time changes while it's read is refused, even if it only grew, and that outranks any mistake in it. Next comes text that isn't UTF-8. Otherwise the first mistake is reported, with its line, in the same words wherever in the file it is.
- A ditto mark with no quote anywhere after it is reported as a quote that isn't closed.
- Of the names given to `--without`, the first that isn't listed is reported. Only if all are listed is a required one reported. The argument after `--without` is the name, even if it starts with a dash.

The report:
- A table starts with the product that would be missed most, and ties go in the products' order. If nothing is stocked, it's left out. Shoppers are listed in the byte order of their names.
- The percentage is rounded down, so 100.0% means everyone.
- Control characters in names are printed as U+FFFD.
- The warnings and the conflicts are printed before the report. Lost output exits with 3, even after a conflict.

A chain:
- Rows of an unlisted store are checked for mistakes, but count nowhere, not even in the warning about unlisted products. One warning names the first such store and counts the rest.
- A store with a conflict reaches nobody, but its shoppers count in the chain's total, and its rows in the warning about unlisted products.
- A file that lists no stores gives a report of 0 of 0 stores, and exits with 0.
