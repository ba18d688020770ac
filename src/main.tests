// The command's main job: a range for one shelf. Its other rules have a file each in command/.
import random
import server/scenarios { CommandResult, run_command, start_command }
import ./model { pick }
import ./command/setup { Files, demo, demo_products, demo_purchases, rice_balls, with_files }

const demo_summary = """
  Reach: 10 of 12 shoppers (83.3%)
  Width: 230 of 240
  Kinds: 3 of 12

  Product  Width  Buyers  Only choice of  Required
  salmon      80       5               5
  kelp        75       4               3
  plum        75       2               1  yes

  """

const demo_lists = """

  Without salmon, 5 shoppers would lose their only choice:
    c01
    c02
    c06
    c10
    c11

  Without kelp, 3 shoppers would lose their only choice:
    c04
    c05
    c09

  Without plum, 1 shopper would lose their only choice:
    c07

  """

test "the demo, from a file and from standard input" with scenarios {
  with_files(demo, () => {
    expect run_command("products.csv purchases.csv --width 240 --kinds 12")
      == CommandResult { stdout: demo_summary + demo_lists }
    expect run_command("products.csv - -w 240 -k 12 --summary", input: demo_purchases)
      == CommandResult { stdout: demo_summary }
  })
}

test "the best seller is left out if two others reach more between them" with scenarios {
  products = "product,width,required\ntuna,80,\nsalmon,80,\nkelp,80,\n"
  purchases = "shopper,product\na,tuna\nb,tuna\nc,tuna\nd,tuna\n"
    + "a,salmon\nb,salmon\ne,salmon\nc,kelp\nd,kelp\nf,kelp\n"
  stdout = """
    Reach: 6 of 6 shoppers (100.0%)
    Width: 160 of 240
    Kinds: 2 of 2

    Product  Width  Buyers  Only choice of  Required
    salmon      80       3               3
    kelp        80       3               3

    """
  with_files(Files { products, purchases }, () => {
    expect run_command("products.csv purchases.csv --width 240 --kinds 2 --summary")
      == CommandResult { stdout }
  })
}

test "one shelf takes every store's rows, and lists its shoppers in byte order" with scenarios {
  products = "product,width,required\nsalmon, 80 ,No\nkelp,75,\nplum,75, YES \n"
  purchases = "store,shopper,product\n,c9,salmon\n,c9,kelp\n"
    + "Ueno,c10,salmon\nKanda,c10,kelp\nUeno,C9,kelp\nUeno,C9,salmon\n"
  stdout = """
    Reach: 3 of 3 shoppers (100.0%)
    Width: 150 of 155
    Kinds: 2

    Product  Width  Buyers  Only choice of  Required
    kelp        75       3               3
    plum        75       0               0  yes

    Without kelp, 3 shoppers would lose their only choice:
      C9
      c10
      c9

    Without plum, nobody would lose their only choice.

    """
  with_files(Files { products, purchases }, () => {
    expect run_command("products.csv purchases.csv -w 155") == CommandResult { stdout }
  })
}

test "a shopper's name can't forge a line" with scenarios {
  stdout = """
    Reach: 1 of 1 shoppers (100.0%)
    Width: 75 of 75
    Kinds: 1

    Product  Width  Buyers  Only choice of  Required
    plum        75       1               1  yes

    Without plum, 1 shopper would lose their only choice:
      a\u{fffd}b

    """
  with_files(Files { products: rice_balls }, () => {
    expect run_command("products.csv - --width 75", input: "shopper,product\n\"a\nb\",plum\n")
      == CommandResult { stdout }
  })
}

test "a conflict exits with 1 and proposes nothing" with scenarios {
  with_files(demo, () => {
    stderr = """
      shelf-range: the required products don't fit the shelf
      They need a width of 75, and it has 74.
        plum (width 75)

      """
    expect run_command("products.csv purchases.csv -w 74") == CommandResult { exit_code: 1, stderr }
  })
}

test "a conflict is reported before the purchases are read" with scenarios {
  with_files(demo, () => {
    result = run_command("products.csv missing.csv -w 240 -k 0")
    expect result.exit_code == 1 and result.stdout == ""
    expect result.stderr.contains("They number 1, and the limit on kinds is 0.")
  })
}

test "required products that fit one at a time, but not together, are a conflict" with scenarios {
  products = "product,width,required\nsalmon,80,yes\nplum,75,yes\nkelp,75,\n"
  stderr = """
    shelf-range: the required products don't fit the shelf
    They need a width of 155, and it has 154.
      salmon (width 80)
      plum (width 75)

    """
  with_files(Files { products }, () => {
    expect run_command("products.csv missing.csv --width 154")
      == CommandResult { exit_code: 1, stderr }
  })
}

test "the order and the repeats of the purchases don't change the report" (seed: u64)
    with scenarios {
  var rng = random.new(seed)
  lines = demo_purchases.lines().map(line => "{line}\n")
  var rows = lines[1..] + lines[1..].filter(_ => rng.below(3) == 0)
  rng.shuffle(edit rows)
  with_files(demo, () => {
    expect run_command("products.csv - -w 240 -k 12", input: lines[0] + rows.join(""))
      == CommandResult { stdout: demo_summary + demo_lists }
  })
}

// Adds a few columns, anywhere, to a file that has no quotes.
fn with_other_columns(file: Str, edit rng: random.Rng) -> Text {
  headings = ["", "id", "note", "Product"]
  var rows = file.lines().map(line => line.split(',').map(cell => "{cell}"))
  for _ in 0..rng.below(5) {
    (column, heading) = (rng.below(rows[0].size + 1), pick(edit rng, headings))
    for at, edit row in rows {
      row.insert(column, if at == 0 { heading } else { "plum" })
    }
  }

  rows.map(row => row.join(",") + "\n").join("")
}

test "other columns don't change the report, whatever they're called" (seed: u64) with scenarios {
  var rng = random.new(seed)
  products = with_other_columns(demo_products, edit rng)
  purchases = with_other_columns(demo_purchases, edit rng)
  with_files(Files { products }, () => {
    expect run_command("products.csv - -w 240 -k 12", input: purchases)
      == CommandResult { stdout: demo_summary + demo_lists }
  })
}

test "unlisted products get a warning, and their buyers count as shoppers" with scenarios {
  with_files(demo, () => {
    result = run_command("products.csv - -w 75", input: "shopper,product\na,plum\nb,Plum\nb,tea\n")
    expect result.exit_code == 0 and result.stdout.starts_with("Reach: 1 of 2 shoppers (50.0%)\n")
    expect result.stderr
      == "shelf-range: warning: \"Plum\" was bought, but isn't a listed product and can't be chosen (and 1 more like it)\n"
    expect run_command("products.csv - -w 75", input: "shopper,product\na,t\u{1b}ea\n").stderr
      == "shelf-range: warning: \"t\u{fffd}ea\" was bought, but isn't a listed product and can't be chosen\n"
  })
}

test "a reader that goes away ends the tool with 141" with scenarios {
  with_files(demo, () => {
    process = start_command("products.csv purchases.csv -w 240")
    process.close_output()
    expect process.wait_for_exit(1m) == 141
  })
}
