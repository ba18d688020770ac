# Notes

## Open questions about the spec
- **What limits a shelf?** The spec speaks of both "a dozen kinds" and "shelf widths". Here each product has a width and the shelf has one, and a limit on kinds is optional. A product takes one facing.
- **What is a "permitted swap"?** Here it exchanges one product of the range that isn't required for one outside it, such that the range still fits.
- **What about purchases of a product that has no width,** such as one that's discontinued? Here it can't be chosen, its buyers still count as shoppers, and a warning names it.
- **Should a file that's still being added to be read?** Here it's refused if it grows during the read, since its last row may be cut short. The other choice is to report on the rows so far. A file or a pipe whose writer has paused or died can't be told from a finished one, and its report is for the rows that are there.
- **Should a repeated header be skipped,** as when two months' files are joined by `cat`? Here it's a row: it adds a shopper named "shopper" to the total, who bought the unlisted "product". The reach and the range don't change.
- **How long may a row be?** Here there's no limit. So after a quote that opens a cell and is never closed, the file is held up to the next quote, in about three times its size, before the mistake is reported. A limit such as 1 MB would prevent that, and refuse any longer row.
- **Is a range that no single change improves good enough?** The spec asks no more. In 600 small random cases, 16 fell short of the best possible reach, the worst by 11%.
- **How large may a shelf be?** The spec's holds a dozen kinds. Here there's no limit, but every swap counts all the products again, so choosing over a thousand kinds can take minutes.

## Rules that always hold
1. The reach is the number of different shoppers who bought something in the range. Nobody is counted twice or left out.
2. The range fits the shelf, in width and in number of kinds, and has no product twice.
3. The range has every required product.
4. A conflict is reported exactly when the required products don't fit, and then no range is proposed.
5. No single permitted swap, and no product that still fits, would reach more shoppers.
6. The shoppers listed under a product are exactly those who bought it and nothing else in the range.

## Other rules that a user would notice
- A product that isn't required is stocked only if it's someone's only choice, so room may be left over.
- Of two products that reach as many, the narrower is preferred if a swap can bring it in. At each step of the search, other ties go to the one that's earlier in the file. If both ways of filling the shelf end with the same reach and width, the one that goes by shoppers is kept.
- The order of the purchases never changes the report.
- One purchase makes someone a buyer, and more add no weight.
- Names of shoppers, products and columns are compared exactly, with their case, spaces and full-width characters. Widths and `required` may have spaces around them, and `required` may be in capitals.
- A blank shopper or product, or a product that's listed twice, is an error with its line. No row is skipped, apart from empty lines.
- The `required` column has to be there even if it's empty, so that a misspelled header can't drop the required products.
- A header that repeats a column that's used is an error. Other columns may share a name.
- A conflict is reported before the purchases are read.
- A file whose size or modification time changes while it's read is an error, even if it only grew. That's reported in place of any mistake in it.
- Input that isn't UTF-8 is reported before any other mistake in that file's text. Otherwise the first mistake is reported, in the same words wherever in the file it is.
- The warning about unlisted products names the first and counts the rest, and the exit code stays 0.
- The table starts with the product that would be missed most, and shoppers are listed in the byte order of their names.
- The percentage is rounded down, so 100.0% means everyone.
- Control characters in names are printed as U+FFFD.
- `--width` and `--kinds` go from 0 to 2^56.
