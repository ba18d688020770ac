// The command's main job: a range for one shelf. Its other rules have a file each in command/.
import random
import sim
import system { FakeDisk }
import tasks
import server/scenarios { CommandResult, run_command, start_command, write_file }
import ./command/setup {
  Files, chain_command, demo, demo_products, demo_purchases, refusal, rice_balls, two_stores,
  with_files,
}

const demo_summary = """
  Reach: 10 of 12 shoppers (83.3%)
  Width: 230 of 240
  Kinds: 3 of 12

  Product  Width  Buyers  Only choice of  Required
  salmon      80       5               5
  kelp        75       4               3
  plum        75       2               1  yes

  """

const demo_lists = """

  Without salmon, 5 shoppers would lose their only choice:
    c01
    c02
    c06
    c10
    c11

  Without kelp, 3 shoppers would lose their only choice:
    c04
    c05
    c09

  Without plum, 1 shopper would lose their only choice:
    c07

  """

test "the demo, from a file and from standard input" with scenarios {
  with_files(demo, () => {
    expect run_command("products.csv purchases.csv --width 240 --kinds 12")
      == CommandResult { stdout: demo_summary + demo_lists }
    expect run_command("products.csv - -w 240 -k 12 --summary", input: demo_purchases)
      == CommandResult { stdout: demo_summary }
  })
}

test "a conflict exits with 1 and proposes nothing" with scenarios {
  with_files(demo, () => {
    stderr = """
      shelf-range: the required products don't fit the shelf
      They need a width of 75, and it has 74.
        plum (width 75)

      """
    expect run_command("products.csv purchases.csv -w 74") == CommandResult { exit_code: 1, stderr }
  })
}

test "a conflict is reported before the purchases are read" with scenarios {
  with_files(demo, () => {
    result = run_command("products.csv missing.csv -w 240 -k 0")
    expect result.exit_code == 1 and result.stdout == ""
    expect result.stderr.contains("They number 1, and the limit on kinds is 0.")
  })
}

test "the order and the repeats of the purchases don't change the report" (seed: u64)
    with scenarios {
  var rng = random.new(seed)
  lines = demo_purchases.lines().map(line => "{line}\n")
  var rows = lines[1..] + lines[1..].filter(_ => rng.below(3) == 0)
  rng.shuffle(edit rows)
  with_files(demo, () => {
    expect run_command("products.csv - -w 240 -k 12", input: lines[0] + rows.join(""))
      == CommandResult { stdout: demo_summary + demo_lists }
  })
}

// Adds a few columns, anywhere, to a file that has no quotes.
fn with_other_columns(file: Str, edit rng: random.Rng) -> Text {
  headings = ["", "id", "note", "Product"]
  var rows = file.lines().map(line => line.split(',').map(cell => "{cell}"))
  for _ in 0..rng.below(5) {
    (column, heading) = (rng.below(rows[0].size + 1), headings[rng.below(headings.size)])
    for at, edit row in rows {
      row.insert(column, if at == 0 { heading } else { "plum" })
    }
  }

  rows.map(row => row.join(",") + "\n").join("")
}

test "other columns don't change the report, whatever they're called" (seed: u64) with scenarios {
  var rng = random.new(seed)
  products = with_other_columns(demo_products, edit rng)
  purchases = with_other_columns(demo_purchases, edit rng)
  with_files(Files { products }, () => {
    expect run_command("products.csv - -w 240 -k 12", input: purchases)
      == CommandResult { stdout: demo_summary + demo_lists }
  })
}

test "unlisted products get a warning, and their buyers count as shoppers" with scenarios {
  with_files(demo, () => {
    result = run_command("products.csv - -w 75", input: "shopper,product\na,plum\nb,Plum\nb,tea\n")
    expect result.exit_code == 0 and result.stdout.starts_with("Reach: 1 of 2 shoppers (50.0%)\n")
    expect result.stderr
      == "shelf-range: warning: \"Plum\" was bought, but isn't a listed product and can't be chosen (and 1 more like it)\n"
    expect run_command("products.csv - -w 75", input: "shopper,product\na,t\u{1b}ea\n").stderr
      == "shelf-range: warning: \"t\u{fffd}ea\" was bought, but isn't a listed product and can't be chosen\n"
  })
}

test "bad input exits with 2, and says where" with scenarios {
  with_files(demo, () => {
    write_file("bad.csv", "product,width,required\na,1,\na,2,\n")
    expect run_command("bad.csv purchases.csv -w 1")
      == refusal("bad.csv: line 3: the product \"a\" is listed twice")
    expect run_command("products.csv - -w 99", input: "shopper,product\n,plum\n")
      == refusal("standard input: line 2: the shopper is blank")
    expect run_command("products.csv - -w 99", input: [0x8d, 0xf8])  // This is 鮭 in Shift JIS.
      == refusal("standard input: it isn't UTF-8 text")
    expect run_command("products.csv x -w 99") == refusal("x: no such file or folder")
    for options in ["", "-w -1", "-w 7.5", "-w 99 -k -1"] {
      result = run_command("products.csv purchases.csv {options}")
      expect result.exit_code == 2 and result.stdout == ""
    }
  })
}

test "each mistake in the products is put in words" with scenarios {
  with_files(demo, () => {
    mistakes: List<(Text, Text)> = [
      ("product,width\n", "line 1: the header has no column named \"required\""),
      (
        "product,width,required,width\n",
        "line 1: the header has more than one column named \"width\"",
      ),
      (
        "product,width,required\na,0,\n",
        "line 2: the width \"0\" isn't a whole number from 1 to 9223372036854775807",
      ),
      (
        "product,width,required\na,1,\u{1b}\n",
        "line 2: required is \"\u{fffd}\", but has to be yes, no or empty",
      ),
    ]
    for (text, message) in mistakes {
      write_file("bad.csv", text)
      expect run_command("bad.csv purchases.csv -w 1") == refusal("bad.csv: {message}")
    }

    write_file("bad.csv", concat(["product,width\n", [0x8d, 0xf8]]))
    expect run_command("bad.csv purchases.csv -w 1") == refusal("bad.csv: it isn't UTF-8 text")
  })
}

fn damaged(file: [u8], position: u16, new_byte: u8?) -> Text {
  var bytes = copy file
  index = Int(position) % bytes.size
  if new_byte is some(byte) { bytes[index] = byte } else { bytes.truncate(index) }
  bytes.utf8_lossy()
}

test "damaged input doesn't crash or hang the readers" (position: u16, new_byte: u8?)
    with Fs, Disk, FileInfo, FileControl = FakeDisk.new() {
  Fs.files["purchases.csv"] = damaged(demo_purchases, position, new_byte).bytes
  _ = tasks.isolated(limits: tasks.Limits { cpu: :total(1s), memory: 1 << 28 }, () => {
    catalog = products.parse(damaged(demo_products, position, new_byte)) catch _ { [] }
    _ = source.read_unchanged("purchases.csv", file => purchases.load(file, catalog, [])) catch _ {
      return 0
    }

    1
  })
}

test "a reader that goes away ends the tool with 141" with scenarios {
  with_files(demo, () => {
    process = start_command("products.csv purchases.csv -w 240")
    process.close_output()
    expect process.wait_for_exit(1m) == 141
  })
}

test "purchases that are exported again during a run aren't mixed with the old ones"
    with scenarios {
  export = "shopper,product\n" + "old,plum\n".repeat(1000)
  with_files(Files { products: demo_products, purchases: export }, () => {
    (result, _) = sim.pause_at_file_operation(
      each(1..=20),
      1m,
      () => run_command("products.csv purchases.csv -w 75"),
      _ => write_file("purchases.csv", export.replace("old", "new")),
    )

    expect result.exit_code == 2 or result.stdout.starts_with("Reach: 1 of 1 shoppers")
  })
}

// Each file takes several reads, and the larger of the purchases is read by spans. Every row
// depends on `name`, so a mixture of two versions has a report of its own.
fn version(path: Str, name: Str, note_bytes: Size) -> Text {
  note = "x".repeat(note_bytes)
  if path == "products.csv" {
    "product,width,required,note\n" + List.filled_by(4, at => "{name}{at},1,yes,{note}\n").join("")
  } else {
    "shopper,product,note\n" + List.filled_by(4, at => "{name}{at},plum,{note}\n").join("")
  }
}

test "whenever a file is rewritten, the result is for one version, or the run is refused"
    with scenarios {
  set_time_limit(120s)
  (path, note_bytes) =
    each(("products.csv", 3000), ("purchases.csv", 3000), ("purchases.csv", 270_000))
  (before, after) =
    (version(path, "old", note_bytes), version(path, "new", note_bytes + each(0, 9, -9)))
  command = "products.csv purchases.csv -w 75"
  with_files(demo, () => {
    write_file(path, after)
    of_after = run_command(command)
    write_file(path, before)
    of_before = run_command(command)
    expect of_before.exit_code == 0 and of_after.exit_code == 0

    operation = each(1..=30)
    (result, rewrite) = sim.pause_at_file_operation(
      operation,
      1m,
      () => run_command(command),
      _ => write_file(path, after),
    )
    if operation == 30 { expect rewrite is none }  // So no operation was left out.

    expect [of_before, of_after, refusal("{path}: it has changed since it was read")].has(result)
  })
}

test "a mistake in a chain's files exits with 2, and outranks a conflict" with scenarios {
  purchases = "store,shopper,product\nUeno,c1,salmon\n,c2,kelp\n"
  stores = "store,width,kinds\nKiosk,70,\nUeno,240,\n"
  with_files(Files { products: rice_balls, purchases, stores }, () => {
    expect run_command(chain_command) == refusal("purchases.csv: line 3: the store is blank")

    write_file("purchases.csv", "store,shopper,product\nUeno,c1,salmon\n")
    write_file("stores.csv", "store,width,kinds\nUeno,240,\nKanda,160,2\nUeno,200,3\n")
    expect run_command(chain_command)
      == refusal("stores.csv: line 4: the store \"Ueno\" is listed twice")
    write_file("stores.csv", "store,width,kinds\nKiosk,70,\nUeno,240,-1\n")
    expect run_command(chain_command) == refusal(
      "stores.csv: line 3: kinds is \"-1\", but has to be a whole number from 0 to 72057594037927936"
    )
    write_file("stores.csv", concat(["store,width\n", [0x8d, 0xf8]]))
    expect run_command(chain_command) == refusal("stores.csv: it isn't UTF-8 text")
    expect run_command("products.csv purchases.csv --stores x")
      == refusal("x: no such file or folder")
  })
}

test "the shelves come from either --stores or the other options" with scenarios {
  purchases = "store,shopper,product\nUeno,c1,salmon\n"
  stores = "store,width,kinds\nUeno,240,\n"
  with_files(Files { products: rice_balls, purchases, stores }, () => {
    expect run_command("{chain_command} --kinds 12")
      == refusal("--kinds can't be given with --stores (see --help)")
    expect run_command("{chain_command} --width 240")
      == refusal("--width can't be given with --stores (see --help)")
    expect run_command("products.csv purchases.csv --kinds 12")
      == refusal("--width is needed, or else --stores (see --help)")
  })
}

test "a repeated header is skipped, but a listed product's row is a purchase" with scenarios {
  purchases = "\u{feff}shopper,product,date\r\na,kelp,1\r\n"
    + "\u{feff}shopper,product,day\r\nb,salmon,2\r\nc,salmon,2\r\nshopper,salmon,product\r\n"
  stdout = """
    Reach: 3 of 4 shoppers (75.0%)
    Width: 155 of 155
    Kinds: 2

    Product  Width  Buyers  Only choice of  Required
    salmon      80       3               3
    plum        75       0               0  yes

    Without salmon, 3 shoppers would lose their only choice:
      b
      c
      shopper

    Without plum, nobody would lose their only choice.

    """
  with_files(Files { products: rice_balls }, () => {
    expect run_command("products.csv - --width 155", input: purchases) == CommandResult { stdout }
  })
}

test "a repeated header whose columns have moved is a mistake" with scenarios {
  months = "shopper,product\na,kelp\nproduct,shopper\nsalmon,b\nsalmon,c\nsalmon,d\n"
  with_files(Files { products: rice_balls, purchases: months, stores: two_stores }, () => {
    expect run_command("products.csv purchases.csv --width 155") == refusal(
      "purchases.csv: line 3: the header is repeated, but \"shopper\" isn't in the same column"
    )

    write_file(
      "purchases.csv",
      "store,shopper,product\nUeno,a,kelp\nstore,shopper,product\nKanda,a,kelp\n"
        + "shopper,store,product\nb,Ueno,salmon\n",
    )
    expect run_command("{chain_command} --summary") == refusal(
      "purchases.csv: line 5: the header is repeated, but \"shopper\" isn't in the same column"
    )
  })
}

const ditto_mark =
  "a quoted cell of several lines begins with a line break or a comma, as after a ditto mark (\")"

test "two ditto marks don't hide the rows between them" with scenarios {
  command = "products.csv purchases.csv --width 155"
  products = "product,width,required,memo\nsalmon,80,,new\nkelp,75,,\"\nplum,75,yes,\"\n"
  purchases = "shopper,product\na,salmon\nb,kelp\n"
  with_files(Files { products, purchases }, () => {
    expect run_command(command) == refusal("products.csv: line 3: {ditto_mark}")

    write_file("products.csv", rice_balls)
    write_file(
      "purchases.csv",
      "shopper,memo,product\na,sale,kelp\nb,\"on\nsale\",kelp\nc,\",salmon\nd,\",salmon\n",
    )
    expect run_command(command) == refusal("purchases.csv: line 5: {ditto_mark}")
  })
}

// Runs a shelf, or a chain, in which one of the three files has been changed. Returns the result,
// and the name that a message would give that file. The purchases may come from standard input.
fn run_with_changed(edit rng: random.Rng, change: fn(Str) -> Text) -> (CommandResult, Text) {
  rows = "Ueno,a,salmon\nKanda,b,kelp\nKanda,c,tea\nClosed,d,plum\n".repeat(1 + rng.below(20))
  files: List<(Text, Text)> = [
    ("products.csv", rice_balls),
    ("stores.csv", two_stores),
    ("purchases.csv", "store,shopper,product\n{rows}"),
  ]
  for (name, text) in files { write_file("{name}", text) }

  (path, original) = files[rng.below(3)]
  changed = change(original)
  write_file("{path}", changed)
  shelves = if path == "stores.csv" or rng.below(2) == 0 { "--stores stores.csv" } else { "-w 240" }
  if path == "purchases.csv" and rng.below(2) == 0 {
    (run_command("products.csv - {shelves}", input: changed), "standard input")
  } else {
    (run_command("products.csv purchases.csv {shelves}"), path)
  }
}

test "ditto marks in any file, rows and columns are refused at the first" (seed: u64)
    with scenarios {
  var rng = random.new(seed), typing = random.new(~seed), first_line = 0
  with_files(Files {}, () => {
    (result, name) = run_with_changed(edit rng, file => {
      var rows = file.lines().map(line => line.split(',').map(cell => "{cell}"))
      (column, first) = (typing.below(4), typing.below(rows.size - 1))
      for at, edit row in rows {
        is_ditto = at == first or (at > first and typing.below(2) == 0)
        row.insert(column, if is_ditto { "\"" } else { ["", "new", "\"a, b\""][typing.below(3)] })
      }

      first_line = first + 1
      ending = ["\n", "\r\n"][typing.below(2)]
      rows.map(row => row.join(",") + ending).join("")
    })

    expect result.exit_code == 2 and result.stdout == ""
    expect result.stderr.starts_with("shelf-range: {name}: line {first_line}: ")
  })
}

const zero_byte = "the row has a zero byte, as a crash can leave in a file"

test "rows that a crash zeroed are a mistake" with scenarios {
  purchases = "shopper,product\na,kelp\n{"\u{0}".repeat(18)}d,kelp\n"
  with_files(Files { products: rice_balls, purchases }, () => {
    expect run_command("products.csv purchases.csv --width 155")
      == refusal("purchases.csv: line 3: {zero_byte}")
  })
}

test "a file with any stretch of it zeroed is refused at the row where that starts" (seed: u64)
    with scenarios {
  var rng = random.new(seed), crash = random.new(~seed), line = 0
  with_files(Files {}, () => {
    (result, name) = run_with_changed(edit rng, file => {
      quoted = file.lines().map(row => "\"{row.replace(",", "\",\"")}\"\n").join("")
      text = (if crash.below(2) == 0 { quoted } else { file }).replace(
        "\n",
        ["\n", "\r\n", "\n\n"][crash.below(3)],
      )
      start = crash.below(text.size + 1)
      size = 1 + crash.below(if crash.below(2) == 0 { 2 } else { 99 })
      line = text[..start].count("\n") + 1
      "{text[..start]}{"\u{0}".repeat(size)}{text[min(start + size, text.size)..]}"
    })

    expect result == refusal("{name}: line {line}: {zero_byte}")
  })
}
