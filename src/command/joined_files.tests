// Files of purchases that were joined, so that the header is repeated.
import server/scenarios { CommandResult, run_command, write_file }
import ./setup { Files, chain_command, refusal, rice_balls, two_stores, with_files }

test "a repeated header is skipped, but a listed product's row is a purchase" with scenarios {
  purchases = "\u{feff}shopper,product,date\r\na,kelp,1\r\n"
    + "\u{feff}shopper,product,day\r\nb,salmon,2\r\nc,salmon,2\r\nshopper,salmon,product\r\n"
  stdout = """
    Reach: 3 of 4 shoppers (75.0%)
    Width: 155 of 155
    Kinds: 2

    Product  Width  Buyers  Only choice of  Required
    salmon      80       3               3
    plum        75       0               0  yes

    Without salmon, 3 shoppers would lose their only choice:
      b
      c
      shopper

    Without plum, nobody would lose their only choice.

    """
  with_files(Files { products: rice_balls }, () => {
    expect run_command("products.csv - --width 155", input: purchases) == CommandResult { stdout }
  })
}

test "a repeated header whose columns have moved is a mistake" with scenarios {
  months = "shopper,product\na,kelp\nproduct,shopper\nsalmon,b\nsalmon,c\nsalmon,d\n"
  with_files(Files { products: rice_balls, purchases: months, stores: two_stores }, () => {
    expect run_command("products.csv purchases.csv --width 155") == refusal(
      "purchases.csv: line 3: the header is repeated, but \"shopper\" isn't in the same column"
    )

    write_file(
      "purchases.csv",
      "store,shopper,product\nUeno,a,kelp\nstore,shopper,product\nKanda,a,kelp\n"
        + "shopper,store,product\nb,Ueno,salmon\n",
    )
    expect run_command("{chain_command} --summary") == refusal(
      "purchases.csv: line 5: the header is repeated, but \"shopper\" isn't in the same column"
    )
  })
}
