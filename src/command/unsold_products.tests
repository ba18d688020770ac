// Listing a product that nobody bought changes nothing.
import random
import server/scenarios { CommandResult, run_command, write_file }
import ../model { random_products }
import ../shelf { Product }
import ./setup { Files, chain_command, products_file, random_run, two_stores, with_files }

test "products that a store never sold don't change its range, or its ties" with scenarios {
  products = "product,width,required,memo\nnever,10,,\"not sold,\nso far\"\n"
    + "roe,80,,\", hot\"\nidle,5,,\nsalmon,80,,\nplum,75,yes,\nkelp,75,,\n"
  purchases = "store,shopper,product\nUeno,a,salmon\nUeno,b,roe\nKanda,c,kelp\nKanda,d,salmon\n"
  stdout = """
    Chain reach: 2 of 4 shoppers (50.0%)
    Stores with a range: 2 of 2

    Product  Stores  Only choice of
    roe           1               1
    kelp          1               1
    plum          2               0

    Store: Ueno
    Reach: 1 of 2 shoppers (50.0%)
    Width: 155 of 155
    Kinds: 2

    Product  Width  Buyers  Only choice of  Required
    roe         80       1               1
    plum        75       0               0  yes

    Store: Kanda
    Reach: 1 of 2 shoppers (50.0%)
    Width: 150 of 240
    Kinds: 2 of 2

    Product  Width  Buyers  Only choice of  Required
    kelp        75       1               1
    plum        75       0               0  yes

    """
  with_files(Files { products, purchases, stores: two_stores }, () => {
    expect run_command("{chain_command} --summary") == CommandResult { stdout }
  })
}

test "listing products that nobody bought changes nothing, for a shelf or a chain" (seed: u64)
    with scenarios {
  var rng = random.new(seed)
  listed = random_products(edit rng, 5, required_one_in: 5)
  longer = listed.flat_map(product => {
    unsold = List.filled_by(rng.below(3), at => {
      Product { name: "unsold {product.name}.{at}", width: 1 + rng.below(3), is_required: false }
    })

    unsold + [product]
  })

  (files, shelves) = random_run(edit rng, listed)
  with_files(files, () => {
    write_file("longer.csv", products_file(longer))
    expect run_command("longer.csv purchases.csv {shelves}")
      == run_command("products.csv purchases.csv {shelves}")
  })
}
