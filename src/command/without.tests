// Ruling products out with --without.
import random
import server/scenarios { CommandResult, run_command, write_file }
import ../model { random_products }
import ./setup { Files, chain_command, products_file, random_run, refusal, rice_balls, with_files }

const nine_shoppers = """
  shopper,product
  c1,salmon
  c1,tuna
  c2,salmon
  c2,tuna
  c3,salmon
  c4,salmon
  c4,kelp
  c5,kelp
  c6,kelp
  c7,plum
  c8,roe
  c9,salmon

  """

test "a ruled-out product's buyers still count as shoppers, and it gets no warning" with scenarios {
  stdout = """
    Reach: 6 of 9 shoppers (66.6%)
    Width: 230 of 240
    Kinds: 3

    Product  Width  Buyers  Only choice of  Required
    kelp        75       3               3
    tuna        80       2               2
    plum        75       1               1  yes

    Without kelp, 3 shoppers would lose their only choice:
      c4
      c5
      c6

    Without tuna, 2 shoppers would lose their only choice:
      c1
      c2

    Without plum, 1 shopper would lose their only choice:
      c7

    """
  with_files(Files { products: rice_balls, purchases: nine_shoppers }, () => {
    expect run_command("products.csv purchases.csv --width 240 --without salmon")
      == CommandResult { stdout }
  })
}

test "several products may be ruled out, and one may be named twice" with scenarios {
  stdout = """
    Reach: 4 of 9 shoppers (44.4%)
    Width: 235 of 240
    Kinds: 3

    Product  Width  Buyers  Only choice of  Required
    tuna        80       2               2
    plum        75       1               1  yes
    roe         80       1               1

    """
  with_files(Files { products: rice_balls, purchases: nine_shoppers }, () => {
    expect run_command(
      "products.csv purchases.csv --without kelp --width 240 --without salmon --without kelp --summary"
    ) == CommandResult { stdout }
  })
}

test "ruling out a product that wouldn't be chosen leaves the range as it was" with scenarios {
  stdout = """
    Reach: 6 of 9 shoppers (66.6%)
    Width: 155 of 160
    Kinds: 2 of 2

    Product  Width  Buyers  Only choice of  Required
    salmon      80       5               5
    plum        75       1               1  yes

    """
  with_files(Files { products: rice_balls, purchases: nine_shoppers }, () => {
    expect run_command("products.csv purchases.csv --width 160 --kinds 2 --without roe --summary")
      == CommandResult { stdout }
  })
}

test "every product may be ruled out" with scenarios {
  products = "product,width,required\nsalmon,80,\ntuna,80,no\n"
  purchases = "shopper,product\na,salmon\nb,tuna\nb,salmon\n"
  with_files(Files { products, purchases }, () => {
    expect run_command("products.csv purchases.csv --width 200 --without salmon --without tuna")
      == CommandResult { stdout: "Reach: 0 of 2 shoppers (0.0%)\nWidth: 0 of 200\nKinds: 0\n" }
  })
}

test "a product is ruled out in every store" with scenarios {
  purchases = """
    store,shopper,product
    Ueno,c1,salmon
    Ueno,c2,salmon
    Ueno,c3,salmon
    Ueno,c3,tuna
    Ueno,c4,kelp
    Ueno,c5,kelp
    Kanda,c1,roe
    Kanda,c6,roe
    Kanda,c6,salmon
    Kanda,c7,salmon
    Kanda,c8,salmon
    Kanda,c9,plum
    Kanda,c2,tuna

    """
  stdout = """
    Chain reach: 6 of 9 shoppers (66.6%)
    Stores with a range: 2 of 2

    Product  Stores  Only choice of
    kelp          1               2
    roe           1               2
    tuna          1               1
    plum          2               1

    Store: Ueno
    Reach: 3 of 5 shoppers (60.0%)
    Width: 230 of 240
    Kinds: 3

    Product  Width  Buyers  Only choice of  Required
    kelp        75       2               2
    tuna        80       1               1
    plum        75       0               0  yes

    Store: Kanda
    Reach: 3 of 6 shoppers (50.0%)
    Width: 155 of 160
    Kinds: 2 of 2

    Product  Width  Buyers  Only choice of  Required
    roe         80       2               2
    plum        75       1               1  yes

    """
  stores = "store,width,kinds\nUeno,240,\nKanda,160,2\n"
  with_files(Files { products: rice_balls, purchases, stores }, () => {
    expect run_command("{chain_command} --without salmon --summary") == CommandResult { stdout }
  })
}

// The totals of shoppers in a report: the chain's, if any, and then each range's.
fn shopper_totals(report: Str) -> List<Text> {
  report.lines()
    .filter(line => line.starts_with("Reach: ") or line.starts_with("Chain reach: "))
    .map(line => "{line.cut_text(" shoppers").0.cut_last(' ').1 else panic("no total")}")
}

test "ruling products out is like deleting their rows, and keeps every shopper" (seed: u64)
    with scenarios {
  var rng = random.new(seed)
  listed = random_products(edit rng, 5, required_one_in: 5)
  var ruled_out = listed.filter(product => not product.is_required and rng.below(2) == 0)
  rng.shuffle(edit ruled_out)
  options = ruled_out.map(product => " --without {product.name}".repeat(1 + rng.below(2))).join("")
  (files, shelves) = random_run(edit rng, listed)

  with_files(files, () => {
    write_file("others.csv", products_file(listed.filter(product => not ruled_out.has(product))))
    result = run_command("products.csv purchases.csv {shelves}{options}")
    deleted = run_command("others.csv purchases.csv {shelves}")
    usual = run_command("products.csv purchases.csv {shelves}")

    expect result == CommandResult { ..deleted, stderr: usual.stderr }
    expect ruled_out.all(product => not result.stdout.contains(product.name))
    expect shopper_totals(result.stdout) == shopper_totals(usual.stdout)
  })
}

test "a comma is part of a ruled-out name, and the warning is only of the unlisted" with scenarios {
  purchases = """
    shopper,product
    a,"tuna, mayo"
    b,"tuna, mayo"
    c,"tuna, mayo"
    c,tuna
    d,tuna
    e,mayo
    f,wasabi

    """
  stdout = """
    Reach: 2 of 6 shoppers (33.3%)
    Width: 80 of 80
    Kinds: 1

    Product  Width  Buyers  Only choice of  Required
    tuna        80       2               2

    Without tuna, 2 shoppers would lose their only choice:
      c
      d

    """
  stderr =
    "shelf-range: warning: \"wasabi\" was bought, but isn't a listed product and can't be chosen\n"
  products = "product,width,required\n\"tuna, mayo\",80,\ntuna,80,\nmayo,80,\n"
  with_files(Files { products }, () => {
    expect run_command("products.csv - --width 80 --without 'tuna, mayo'", input: purchases)
      == CommandResult { stdout, stderr }
  })
}

test "a ruled-out name is taken whole, whatever it looks like" with scenarios {
  name = each("-x", "--summary", " 鮭 ", "a=b")
  products = "product,width,required\n{name},1,\n"
  with_files(Files { products }, () => {
    expect run_command(
      "products.csv - -w 1 --without '{name}'",
      input: "shopper,product\na,{name}\n",
    ) == CommandResult { stdout: "Reach: 0 of 1 shoppers (0.0%)\nWidth: 0 of 1\nKinds: 0\n" }
  })
}

test "ruling out a required product exits with 2, names it and prints no report" with scenarios {
  purchases = "shopper,product\na,kelp\n"
  with_files(Files { products: rice_balls, purchases }, () => {
    expect run_command("products.csv purchases.csv --width 155 --without plum")
      == refusal("--without: \"plum\" is required, so it can't be ruled out")
  })
}

test "a name that's unlisted or required is refused, even where there's a conflict" with scenarios {
  shelves = each("--width 240", "--width 74", "--stores stores.csv")
  command = "products.csv purchases.csv {shelves} --without kelp"
  stores = "store,width,kinds\nUeno,240,\nKiosk,70,\n"
  with_files(Files { products: rice_balls, purchases: nine_shoppers, stores }, () => {
    expect run_command("{command} --without Salmon")
      == refusal("--without: \"Salmon\" isn't a listed product")
    expect run_command("{command} --without plum --without 'e\u{1b}l' --without cod")
      == refusal("--without: \"e\u{fffd}l\" isn't a listed product")
    expect run_command("{command} --without plum")
      == refusal("--without: \"plum\" is required, so it can't be ruled out")
  })
}

test "a ruled-out product's row is still checked" with scenarios {
  command = "products.csv purchases.csv --width 240 --without tuna"
  with_files(Files { purchases: "shopper,product\na,salmon\n" }, () => {
    write_file("products.csv", "product,width,required\nsalmon,80,\ntuna,wide,\n")
    expect run_command(command) == refusal(
      "products.csv: line 3: the width \"wide\" isn't a whole number from 1 to 9223372036854775807"
    )
    write_file("products.csv", "product,width,required\ntuna,80,\ntuna,80,\n")
    expect run_command(command)
      == refusal("products.csv: line 3: the product \"tuna\" is listed twice")
  })
}
