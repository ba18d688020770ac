// Damage that could hide rows, and so has to be refused: ditto marks and zero bytes.
import random
import system { FakeDisk }
import tasks
import server/scenarios { CommandResult, run_command, write_file }
import ../model { pick }
import ../products
import ../purchases
import ../source
import ./setup {
  Files, chain_command, demo_products, demo_purchases, refusal, rice_balls, two_stores, with_files,
}

// Runs a shelf, or a chain, in which one of the three files has been changed. Returns the result,
// and the name that a message would give that file. The purchases may come from standard input.
fn run_with_changed(edit rng: random.Rng, change: fn(Str) -> Text) -> (CommandResult, Text) {
  rows = "Ueno,a,salmon\nKanda,b,kelp\nKanda,c,tea\nClosed,d,plum\n".repeat(1 + rng.below(20))
  files: List<(Text, Text)> = [
    ("products.csv", rice_balls),
    ("stores.csv", two_stores),
    ("purchases.csv", "store,shopper,product\n{rows}"),
  ]
  for (name, text) in files { write_file("{name}", text) }

  (path, original) = pick(edit rng, files)
  changed = change(original)
  write_file("{path}", changed)
  shelves = if path == "stores.csv" or rng.below(2) == 0 { "--stores stores.csv" } else { "-w 240" }
  if path == "purchases.csv" and rng.below(2) == 0 {
    (run_command("products.csv - {shelves}", input: changed), "standard input")
  } else {
    (run_command("products.csv purchases.csv {shelves}"), path)
  }
}

const ditto_mark =
  "a quoted cell of several lines begins with a line break or a comma, as after a ditto mark (\")"

test "two ditto marks don't hide the rows between them" with scenarios {
  command = "products.csv purchases.csv --width 155"
  products = "product,width,required,memo\nsalmon,80,,new\nkelp,75,,\"\nplum,75,yes,\"\n"
  purchases = "shopper,product\na,salmon\nb,kelp\n"
  with_files(Files { products, purchases }, () => {
    expect run_command(command) == refusal("products.csv: line 3: {ditto_mark}")

    write_file("products.csv", rice_balls)
    write_file(
      "purchases.csv",
      "shopper,memo,product\na,sale,kelp\nb,\"on\nsale\",kelp\nc,\",salmon\nd,\",salmon\n",
    )
    expect run_command(command) == refusal("purchases.csv: line 5: {ditto_mark}")
  })
}

test "ditto marks in any file, rows and columns are refused at the first" (seed: u64)
    with scenarios {
  var rng = random.new(seed), typing = random.new(~seed), first_line = 0
  with_files(Files {}, () => {
    (result, name) = run_with_changed(edit rng, file => {
      var rows = file.lines().map(line => line.split(',').map(cell => "{cell}"))
      (column, first) = (typing.below(4), typing.below(rows.size - 1))
      for at, edit row in rows {
        is_ditto = at == first or (at > first and typing.below(2) == 0)
        row.insert(column, if is_ditto { "\"" } else { pick(edit typing, ["", "new", "\"a, b\""]) })
      }

      first_line = first + 1
      ending = pick(edit typing, ["\n", "\r\n"])
      rows.map(row => row.join(",") + ending).join("")
    })

    expect result.exit_code == 2 and result.stdout == ""
    expect result.stderr.starts_with("shelf-range: {name}: line {first_line}: ")
  })
}

const zero_byte = "the row has a zero byte, as a crash can leave in a file"

test "rows that a crash zeroed are a mistake" with scenarios {
  purchases = "shopper,product\na,kelp\n{"\u{0}".repeat(18)}d,kelp\n"
  with_files(Files { products: rice_balls, purchases }, () => {
    expect run_command("products.csv purchases.csv --width 155")
      == refusal("purchases.csv: line 3: {zero_byte}")
  })
}

test "a zero byte in a column that isn't used is refused at its row's first line" with scenarios {
  purchases = "store,shopper,product\nUeno,a,kelp\n"
  stores = "store,width,kinds,memo\nUeno,155,,\nKanda,240,2,\"new\nshelf\u{0}\"\n"
  with_files(Files { products: rice_balls, purchases, stores }, () => {
    expect run_command(chain_command) == refusal("stores.csv: line 3: {zero_byte}")
  })
}

test "a file with any stretch of it zeroed is refused at the row where that starts" (seed: u64)
    with scenarios {
  var rng = random.new(seed), crash = random.new(~seed), line = 0
  with_files(Files {}, () => {
    (result, name) = run_with_changed(edit rng, file => {
      quoted = file.lines().map(row => "\"{row.replace(",", "\",\"")}\"\n").join("")
      text = (if crash.below(2) == 0 { quoted } else { file }).replace("\n", pick(edit crash, [
        "\n", "\r\n", "\n\n",
      ]))
      start = crash.below(text.size + 1)
      size = 1 + crash.below(if crash.below(2) == 0 { 2 } else { 99 })
      line = text[..start].count("\n") + 1
      "{text[..start]}{"\u{0}".repeat(size)}{text[min(start + size, text.size)..]}"
    })

    expect result == refusal("{name}: line {line}: {zero_byte}")
  })
}

fn damaged(file: [u8], position: u16, new_byte: u8?) -> Text {
  var bytes = copy file
  index = Int(position) % bytes.size
  if new_byte is some(byte) { bytes[index] = byte } else { bytes.truncate(index) }
  bytes.utf8_lossy()
}

test "damaged input doesn't crash or hang the readers" (position: u16, new_byte: u8?)
    with Fs, Disk, FileInfo, FileControl = FakeDisk.new() {
  Fs.files["purchases.csv"] = damaged(demo_purchases, position, new_byte).bytes
  _ = tasks.isolated(limits: tasks.Limits { cpu: :total(1s), memory: 1 << 28 }, () => {
    listed = products.parse(damaged(demo_products, position, new_byte)) catch _ { [] }
    _ = source.read_unchanged("purchases.csv", file => purchases.load(file, listed, [])) catch _ {
      return 0
    }

    1
  })
}
