# Reviews

## 2027-01-07, of a58b2bb

One bug, in a chain's memory. No wrong report was seen for files that are whole and right.

### What was tried
- About 12,000 random runs of up to 400,000 rows, against a separate model in Python of the search, the report, the warnings and the exit code. They mixed one shelf, `--stores` and `--without`, files and pipes, ties, quotes, CR LF, empty lines, extra columns, and long, Japanese and odd names. All agreed.
- About 7,900 damaged files of purchases, each from a file and from a pipe, against a separate parser. All gave the right count or were rightly refused, with the line of the row at fault.
- `--without` with empty, misspelled, required, repeated and option-like names, and with 250 of 300 products.
- 30 million rows: reversed, on one core, through a link, and appended to, cut, replaced or removed during the run. Also a full disk, closed streams, and the program piped into itself.
- Up to 214,747 products, and up to 20,000 stores.

### Bugs
**1. A chain with a long list of products takes gigabytes, even for one purchase.**

    (echo product,width,required; seq -f 'p%g,80,' 30000) > products.csv
    (echo store,width,kinds; seq -f 's%g,1000,12' 20000) > stores.csv
    printf 'store,shopper,product\ns1,c1,p1\n' > purchases.csv
    tmp/main products.csv purchases.csv --stores stores.csv --summary

The right answer is a report of 1 of 1 shoppers, in modest memory. The files come to 0.6 MB, NOTES.md allows 20,000 stores to have over 200,000 products, and README.md says that memory follows the shoppers and the rows.

The program passed 16 GB in 7 s with nothing printed, and was stopped there to spare the machine. With fewer products the report comes, in about 60 bytes for each pair of a store and a product:

| Products | 300 | 3,000 | 10,000 |
|-|-:|-:|-:|
| Memory | 0.35 GB | 3.6 GB | 12 GB |

So 30,000 would need about 36 GB. A few hundred rice balls are fine, but the chain's whole list of goods isn't.

### Known gaps, for the owner to decide
README.md or NOTES.md names each of these. They were tried, and could hurt a user.

- **A file that's cut short can give a wrong range, with exit code 0.** If the products end in `plum,75,`, where `yes` was lost, plum is no longer required and may be left out. If the stores end in `Kanda,240,1`, cut from `12`, Kanda gets one kind. Neither cut gets a warning. Should a last row with no line break get one?
- **Two months' files joined by `cat` are misread if their columns are in different orders.** After `shopper,product` and `a,kelp`, add `product,shopper` and three buyers of salmon. With the demo's products and `--width 155`, it stocks kelp for "1 of 3 shoppers", where salmon would reach 3 of 4. The only sign is the usual warning about unlisted products. Even in the same order, the second header adds a shopper. Should a repeated header be refused?
- **A store that's misspelled in the purchases loses them all.** With `kanda` in demo/chain.csv, Kanda is given only plum, and the chain's reach rises from 83.3% to 100.0%. The exit code is 0, and the warning names only the first such store.
- **One shopper who's spelled in several ways counts several times,** with no warning. `c1`, `c1 ` and `ｃ１` are three.
- **A range can be much further from the best than the 11% in NOTES.md,** if widths differ widely. Take a shelf of 100, and products of widths 100, 50, 50, 1 and 1, with 51, 50, 50, 2 and 2 buyers and none in common. The range reaches 54, where the two of width 50 reach 100. SPEC.md allows that.
- **A change during a run is missed if it keeps the file's size and time.** A row that was overwritten, with the time then put back, was read in its new form, and the run exited with 0.
- **One unclosed quote takes three times the file's size in memory.** On line 3 of a 0.9 GB file, it took 2.6 GB to report.
- **`--without` refuses a required product,** where its ticket could be read as allowing it. That's the open question in NOTES.md.

### What's called proved
In a scratch copy, each of these slips left the claims of the code around it proved. The program has none of them, and README.md now calls these jobs only tested.
- Listing all of a product's buyers under it, and not just those with no other choice.
- Exiting with 0 after a store's conflict.
- Printing only the first 256 stores' reports.

## 2027-01-07, of d2506d5

A second review of the same code, which looked where the first didn't. One new bug, in a chain's time. No wrong report was seen for files that are whole and right. The bug in a chain's memory, above, is still there.

### What was tried
- About 26,000 random runs, most with one of the three files damaged, so products, stores and a chain's purchases too. A separate parser said which had to be refused. For the rest, plain sets checked the reach, the lists and every swap. They had byte-order marks, headers of up to 260 KB and cells of up to 3 MB with line breaks. All agreed.
- The code for processors without AVX-512, under valgrind: 300 more such runs, and 5 million rows.
- A writer, a reader and a named pipe that each paused for 330 s. Also sockets, pipes that don't block, signals while reading and printing, standard input that was partly read, and low limits on the stack, open files and the output's size.
- A chain's purchases appended to, cut or replaced during the run.
- Odd numbers, repeated and misspelled options, files in the wrong order, and file names that aren't UTF-8.
- Time and memory for ten shapes of shopper's name, 9 million unlisted names, 16,384 columns, 200 required products, 500,000 stores, and long lists of products with large shelves.

### Bugs
**1. A chain takes minutes over products that nobody bought.**

    python3 - > purchases.csv <<'END'
    import random
    random.seed(1)
    print('store,shopper,product')
    for p in random.choices(range(1, 301), k=3000000):
        c = random.randrange(600000)
        print(f's{c % 2000 + 1},c{c},p{p}')
    END
    (echo store,width,kinds; seq -f 's%g,8000,' 2000) > stores.csv
    (echo product,width,required; seq 30000 | awk '{print "p" $1 "," 60 + $1 * 7 % 40 ","}') > products.csv
    tmp/main products.csv purchases.csv --stores stores.csv --summary

That's a tenth of README.md's chain, with about 75 kinds in each store. The products file is the chain's whole list of goods, and only its first 300 were bought.

The right answer is the report in seconds, since a product that nobody bought, and that isn't required, can't be chosen. NOTES.md warns of minutes only for over a thousand kinds, and README.md gives 25 s for ten times the stores and rows, with a hundred kinds each.

It took two and a half minutes on four cores. Shorter lists gave the same report, byte for byte:

| Products listed | 300 | 3,000 | 30,000 |
|-|-:|-:|-:|
| Time | 1.8 s | 14 s | 148 s |

With purchases spread over all 30,000 products, it took 117 s. Check this apart from the bug in memory: with a limit of 12 kinds, the run takes the same 4 GB, but 14 s.

### More gaps, for the owner to decide
None of these breaks a rule, but each could hurt a user.

- **Two ditto marks hide the rows between them, even a required product's.** In a `memo` column, `kelp,75,,"` followed by `plum,75,yes,"` is valid CSV for one row. With the demo's purchases and `--width 240`, plum is left out, and the exit code is 0. It only adds to the count in the warning about unlisted products. Purchases that are lost this way get no warning.
- **A stretch of zero bytes, as a crash can leave, becomes part of a name.** With two whole rows out of four zeroed, the report is "2 of 2 shoppers (100.0%)", with no warning and exit code 0. Should a zero byte be refused?
- **A second `--stores` replaces the first,** though `--without` adds up. With Ueno in one file and Kanda in another, only Kanda gets a range, and the exit code is 0. The only sign is the warning that Ueno isn't listed.
- **A full-width space beside a width, or in `required`, is refused,** though NOTES.md allows "spaces" there. It's easy to type in Japanese, and hard to see in the message, though that gives the line.
