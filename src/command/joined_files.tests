// Files of purchases that were joined, so that the header is repeated.
import csv
import server/scenarios { CommandResult, run_command, write_file }
import ./setup { Files, chain_command, refusal, rice_balls, two_stores, with_files }

test "a repeated header is skipped, but a listed product's row is a purchase" with scenarios {
  purchases = "\u{feff}shopper,product,date\r\na,kelp,1\r\n"
    + "\u{feff}shopper,product,day\r\nb,salmon,2\r\nc,salmon,2\r\nshopper,salmon,product\r\n"
  stdout = """
    Reach: 3 of 4 shoppers (75.0%)
    Width: 155 of 155
    Kinds: 2

    Product  Width  Buyers  Only choice of  Required
    salmon      80       3               3
    plum        75       0               0  yes

    Without salmon, 3 shoppers would lose their only choice:
      b
      c
      shopper

    Without plum, nobody would lose their only choice.

    """
  with_files(Files { products: rice_balls }, () => {
    expect run_command("products.csv - --width 155", input: purchases) == CommandResult { stdout }
  })
}

test "a chain's repeated header is skipped, even in quotes" with scenarios {
  purchases = "store,shopper,product\nUeno,a,kelp\n"
    + "\"store\",\"shopper\",\"product\"\nUeno,b,salmon\nUeno,c,salmon\n"
  stores = "store,width,kinds\nUeno,155,\n"
  stdout = """
    Chain reach: 2 of 3 shoppers (66.6%)
    Stores with a range: 1 of 1

    Product  Stores  Only choice of
    salmon        1               2
    plum          1               0

    Store: Ueno
    Reach: 2 of 3 shoppers (66.6%)
    Width: 155 of 155
    Kinds: 2

    Product  Width  Buyers  Only choice of  Required
    salmon      80       2               2
    plum        75       0               0  yes

    """
  with_files(Files { products: rice_balls, purchases, stores }, () => {
    expect run_command("{chain_command} --summary") == CommandResult { stdout }
  })
}

test "a repeated header with another number of cells is refused at its line" with scenarios {
  purchases = "shopper,product\na,kelp\nshopper,product,date\n"
  with_files(Files { products: rice_balls, purchases }, () => {
    expect run_command("products.csv purchases.csv --width 155")
      == refusal("purchases.csv: line 3: {csv.ErrorKind.wrong_cell_count.message()}")
  })
}

test "a repeated header whose columns have moved is a mistake" with scenarios {
  months = "shopper,product\na,kelp\nproduct,shopper\nsalmon,b\nsalmon,c\nsalmon,d\n"
  with_files(Files { products: rice_balls, purchases: months, stores: two_stores }, () => {
    expect run_command("products.csv purchases.csv --width 155") == refusal(
      "purchases.csv: line 3: the header is repeated, but \"shopper\" isn't in the same column"
    )

    write_file(
      "purchases.csv",
      "store,shopper,product\nUeno,a,kelp\nstore,shopper,product\nKanda,a,kelp\n"
        + "shopper,store,product\nb,Ueno,salmon\n",
    )
    expect run_command("{chain_command} --summary") == refusal(
      "purchases.csv: line 5: the header is repeated, but \"shopper\" isn't in the same column"
    )
  })
}
