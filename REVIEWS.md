# Reviews

## 2027-01-07, of a58b2bb

One bug, in a chain's memory. No wrong report was seen for files that are whole and right.

### What was tried
- About 12,000 random runs of up to 400,000 rows, against a separate model in Python of the search, the report, the warnings and the exit code. They mixed one shelf, `--stores` and `--without`, files and pipes, ties, quotes, CR LF, empty lines, extra columns, and long, Japanese and odd names. All agreed.
- About 7,900 damaged files of purchases, each from a file and from a pipe, against a separate parser. All gave the right count or were rightly refused, with the line of the row at fault.
- `--without` with empty, misspelled, required, repeated and option-like names, and with 250 of 300 products.
- 30 million rows: reversed, on one core, through a link, and appended to, cut, replaced or removed during the run. Also a full disk, closed streams, and the program piped into itself.
- Up to 214,747 products, and up to 20,000 stores.

### Bugs
**1. A chain with a long list of products takes gigabytes, even for one purchase.**

    (echo product,width,required; seq -f 'p%g,80,' 30000) > products.csv
    (echo store,width,kinds; seq -f 's%g,1000,12' 20000) > stores.csv
    printf 'store,shopper,product\ns1,c1,p1\n' > purchases.csv
    tmp/main products.csv purchases.csv --stores stores.csv --summary

The right answer is a report of 1 of 1 shoppers, in modest memory. The files come to 0.6 MB, NOTES.md allows 20,000 stores to have over 200,000 products, and README.md says that memory follows the shoppers and the rows.

The program passed 16 GB in 7 s with nothing printed, and was stopped there to spare the machine. With fewer products the report comes, in about 60 bytes for each pair of a store and a product:

| Products | 300 | 3,000 | 10,000 |
|-|-:|-:|-:|
| Memory | 0.35 GB | 3.6 GB | 12 GB |

So 30,000 would need about 36 GB. A few hundred rice balls are fine, but the chain's whole list of goods isn't.

### Known gaps, for the owner to decide
README.md or NOTES.md names each of these. They were tried, and could hurt a user.

- **A file that's cut short can give a wrong range, with exit code 0.** If the products end in `plum,75,`, where `yes` was lost, plum is no longer required and may be left out. If the stores end in `Kanda,240,1`, cut from `12`, Kanda gets one kind. Neither cut gets a warning. Should a last row with no line break get one?
- **Two months' files joined by `cat` are misread if their columns are in different orders.** After `shopper,product` and `a,kelp`, add `product,shopper` and three buyers of salmon. With the demo's products and `--width 155`, it stocks kelp for "1 of 3 shoppers", where salmon would reach 3 of 4. The only sign is the usual warning about unlisted products. Even in the same order, the second header adds a shopper. Should a repeated header be refused?
- **A store that's misspelled in the purchases loses them all.** With `kanda` in demo/chain.csv, Kanda is given only plum, and the chain's reach rises from 83.3% to 100.0%. The exit code is 0, and the warning names only the first such store.
- **One shopper who's spelled in several ways counts several times,** with no warning. `c1`, `c1 ` and `ｃ１` are three.
- **A range can be much further from the best than the 11% in NOTES.md,** if widths differ widely. Take a shelf of 100, and products of widths 100, 50, 50, 1 and 1, with 51, 50, 50, 2 and 2 buyers and none in common. The range reaches 54, where the two of width 50 reach 100. SPEC.md allows that.
- **A change during a run is missed if it keeps the file's size and time.** A row that was overwritten, with the time then put back, was read in its new form, and the run exited with 0.
- **One unclosed quote takes three times the file's size in memory.** On line 3 of a 0.9 GB file, it took 2.6 GB to report.
- **`--without` refuses a required product,** where its ticket could be read as allowing it. That's the open question in NOTES.md.

### What's called proved
In a scratch copy, each of these slips left the claims of the code around it proved. The program has none of them, and README.md now calls these jobs only tested.
- Listing all of a product's buyers under it, and not just those with no other choice.
- Exiting with 0 after a store's conflict.
- Printing only the first 256 stores' reports.
