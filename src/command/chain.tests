// A chain's report, its stores' conflicts and its warnings.
import random
import server/scenarios { CommandResult, run_command }
import ../model { random_products, random_sales }
import ./setup { Files, chain_command, products_file, purchases_file, rice_balls, with_files }

test "a chain's report is followed by each store's" with scenarios {
  purchases = """
    store,shopper,product
    Kanda,c1,tuna
    Ueno,c1,salmon
    Ueno,c2,salmon
    Ueno,c3,salmon
    Ueno,c4,kelp
    Ueno,c5,kelp
    Ueno,c6,tuna
    Kanda,c7,tuna
    Kanda,c7,tuna
    Kanda,c8,salmon
    Kanda,c9,plum
    Ueno,c9,plum

    """
  stdout = """
    Chain reach: 7 of 9 shoppers (77.7%)
    Stores with a range: 2 of 2

    Product  Stores  Only choice of
    salmon        1               2
    kelp          1               2
    tuna          1               1
    plum          2               1

    Store: Ueno
    Reach: 6 of 7 shoppers (85.7%)
    Width: 230 of 240
    Kinds: 3

    Product  Width  Buyers  Only choice of  Required
    salmon      80       3               3
    kelp        75       2               2
    plum        75       1               1  yes

    Without salmon, 3 shoppers would lose their only choice:
      c1
      c2
      c3

    Without kelp, 2 shoppers would lose their only choice:
      c4
      c5

    Without plum, 1 shopper would lose their only choice:
      c9

    Store: Kanda
    Reach: 3 of 4 shoppers (75.0%)
    Width: 155 of 240
    Kinds: 2 of 2

    Product  Width  Buyers  Only choice of  Required
    tuna        80       2               2
    plum        75       1               1  yes

    Without tuna, 2 shoppers would lose their only choice:
      c1
      c7

    Without plum, 1 shopper would lose their only choice:
      c9

    """
  stores = "store,width,kinds\nUeno,240,\nKanda,240,2\n"
  with_files(Files { products: rice_balls, purchases, stores }, () => {
    expect run_command(chain_command) == CommandResult { stdout }
  })
}

test "a shopper who uses several stores counts once, and --summary leaves out the lists"
    with scenarios {
  purchases = """
    store,shopper,product
    North,a,salmon
    East,a,salmon
    North,b,salmon
    North,c,kelp
    South,d,kelp
    South,b,kelp
    South,e,salmon
    East,f,salmon
    East,c,kelp

    """
  stdout = """
    Chain reach: 4 of 6 shoppers (66.6%)
    Stores with a range: 3 of 3

    Product  Stores  Only choice of
    salmon        2               2
    kelp          1               1

    Store: North
    Reach: 2 of 3 shoppers (66.6%)
    Width: 80 of 100
    Kinds: 1 of 1

    Product  Width  Buyers  Only choice of  Required
    salmon      80       2               2

    Store: South
    Reach: 2 of 3 shoppers (66.6%)
    Width: 75 of 100
    Kinds: 1 of 1

    Product  Width  Buyers  Only choice of  Required
    kelp        75       2               2

    Store: East
    Reach: 2 of 3 shoppers (66.6%)
    Width: 80 of 80
    Kinds: 1

    Product  Width  Buyers  Only choice of  Required
    salmon      80       2               2

    """
  products = "product,width,required\nkelp,75,\nsalmon,80,\n"
  stores = "kinds,store,width,region\n1,North,100,x\n1,South,100,x\n,East,80,y\n"
  with_files(Files { products, purchases, stores }, () => {
    expect run_command("{chain_command} --summary") == CommandResult { stdout }
  })
}

test "each store's report is that of a run on its rows alone" (seed: u64) with scenarios {
  var rng = random.new(seed)
  products = products_file(random_products(edit rng, 4, required_one_in: 4))
  shelves =
    List.filled_by(3, _ => (rng.below(8), if rng.below(2) == 0 { "" } else { "{rng.below(4)}" }))
  stores = "store,width,kinds\n"
    + List.filled_by(3, at => "s{at},{shelves[at].0},{shelves[at].1}\n").join("")
  count = rng.below(40)
  sales = random_sales(edit rng, count, 4, 9, 4)  // The last store and product aren't listed.

  purchases = purchases_file(sales)
  with_files(Files { products, purchases, stores }, () => {
    chain = run_command(chain_command)
    var reports = "", conflicts = 0
    for store, (width, kinds) in shelves {
      limit = if kinds == "" { "" } else { " -k {kinds}" }
      own = purchases_file(sales.filter(sale => sale.store == store))
      alone = run_command("products.csv - -w {width}{limit}", input: own)
      reports += "\nStore: s{store}\n{alone.stdout}"
      if alone.exit_code == 1 {
        conflicts += 1
        reports += "No range: the required products don't fit.\n"
        expect chain.stderr.contains(alone.stderr.replace("range: ", "range: store \"s{store}\": "))
      }
    }

    expect chain.stdout.ends_with(reports) and chain.stdout.count("\nStore: ") == 3
    expect chain.stdout.contains("\nStores with a range: {3 - conflicts} of 3\n")
    expect chain.exit_code == min(conflicts, 1) and chain.stderr.count("don't fit") == conflicts
  })
}

test "if nothing is stocked, the chain has no table" with scenarios {
  purchases = """
    store,shopper,product
    Ueno,c1,salmon

    """
  stdout = """
    Chain reach: 0 of 1 shoppers (0.0%)
    Stores with a range: 1 of 1

    Store: Ueno
    Reach: 0 of 1 shoppers (0.0%)
    Width: 0 of 79
    Kinds: 0

    """
  products = "product,width,required\nsalmon,80,\n"
  stores = "store,width,kinds\nUeno,79,\n"
  with_files(Files { products, purchases, stores }, () => {
    expect run_command(chain_command) == CommandResult { stdout }
  })
}

test "a store's conflict exits with 1, and the other stores still get their ranges" with scenarios {
  purchases = """
    store,shopper,product
    Kiosk,c1,plum
    Kiosk,c2,salmon
    Ueno,c2,salmon
    Ueno,c3,salmon
    Ueno,c4,kelp
    Cart,c5,salmon

    """
  stdout = """
    Chain reach: 2 of 5 shoppers (40.0%)
    Stores with a range: 1 of 3

    Product  Stores  Only choice of
    salmon        1               2
    plum          1               0

    Store: Kiosk
    No range: the required products don't fit.

    Store: Ueno
    Reach: 2 of 3 shoppers (66.6%)
    Width: 155 of 160
    Kinds: 2 of 12

    Product  Width  Buyers  Only choice of  Required
    salmon      80       2               2
    plum        75       0               0  yes

    Without salmon, 2 shoppers would lose their only choice:
      c2
      c3

    Without plum, nobody would lose their only choice.

    Store: Cart
    No range: the required products don't fit.

    """
  stderr = """
    shelf-range: store "Kiosk": the required products don't fit the shelf
    They need a width of 75, and it has 70.
      plum (width 75)
    shelf-range: store "Cart": the required products don't fit the shelf
    They number 1, and the limit on kinds is 0.
      plum (width 75)

    """
  stores = "store,width,kinds\nKiosk,70,\nUeno,160,12\nCart,500,0\n"
  with_files(Files { products: rice_balls, purchases, stores }, () => {
    expect run_command(chain_command) == CommandResult { exit_code: 1, stdout, stderr }
  })
}

test "an unlisted store counts nowhere, and a store with no rows still gets a report"
    with scenarios {
  purchases = """
    store,shopper,product
    Closed,c1,tuna
    新宿,c2,kelp
    Closed,c2,tuna
    新宿,c3,gone
    Closed,c4,tuna

    """
  stdout = """
    Chain reach: 1 of 2 shoppers (50.0%)
    Stores with a range: 2 of 2

    Product  Stores  Only choice of
    kelp          1               1
    plum          2               0

    Store: 新宿
    Reach: 1 of 2 shoppers (50.0%)
    Width: 150 of 160
    Kinds: 2

    Product  Width  Buyers  Only choice of  Required
    kelp        75       1               1
    plum        75       0               0  yes

    Store: New
    Reach: 0 of 0 shoppers
    Width: 75 of 240
    Kinds: 1 of 3

    Product  Width  Buyers  Only choice of  Required
    plum        75       0               0  yes

    """
  stderr = """
    shelf-range: warning: "Closed" isn't a listed store, so its purchases aren't counted
    shelf-range: warning: "gone" was bought, but isn't a listed product and can't be chosen

    """
  stores = "store,width,kinds\n新宿,160,\nNew,240,3\n"
  with_files(Files { products: rice_balls, stores }, () => {
    expect run_command("products.csv - --stores stores.csv --summary", input: purchases)
      == CommandResult { stdout, stderr }
  })
}

test "each warning comes once, and that of products is only for the listed stores" with scenarios {
  rows = "X,a,coffee\nKiosk,a,tea\nY,b,plum\nUeno,b,tea\nX,c,plum\nUeno,b,milk\nZ,c,plum\n"
  purchases = "store,shopper,product\n{rows}"
  stores = "store,width,kinds\nKiosk,75,\nUeno,75,\n"
  with_files(Files { products: rice_balls, purchases, stores }, () => {
    result = run_command(chain_command)
    expect result.exit_code == 0
      and result.stdout.starts_with("Chain reach: 0 of 2 shoppers (0.0%)\n")
    expect result.stderr == """
      shelf-range: warning: "X" isn't a listed store, so its purchases aren't counted (and 2 more like it)
      shelf-range: warning: "tea" was bought, but isn't a listed product and can't be chosen (and 1 more like it)

      """
  })
}

test "a chain may have no stores" with scenarios {
  purchases = "store,shopper,product\nUeno,a,plum\n"
  stores = "store,width,kinds\n"
  with_files(Files { products: rice_balls, purchases, stores }, () => {
    result = run_command(chain_command)
    expect result.exit_code == 0
      and result.stdout == "Chain reach: 0 of 0 shoppers\nStores with a range: 0 of 0\n"
    expect result.stderr
      == "shelf-range: warning: \"Ueno\" isn't a listed store, so its purchases aren't counted\n"
  })
}

test "a store's name can't forge a line or drive the terminal" with scenarios {
  purchases = "store,shopper,product\n"
  stores = "store,width,kinds\n\"a\n\u{1b}[1m\",0,\n"
  with_files(Files { products: rice_balls, purchases, stores }, () => {
    result = run_command(chain_command)
    expect result.stdout.contains("\nStore: a\u{fffd}\u{fffd}[1m\n")
    expect result.stderr.starts_with("shelf-range: store \"a\u{fffd}\u{fffd}[1m\": the required")
  })
}
