import csv
import random
import system { FakeDisk }
import tasks
import ./input { Problem }
import ./model { Basket, buyer_names, named_history, pick, shopper_names, whole_history }
import ./rows { Rows }
import ./shelf { Shelf }

with Fs, Disk, FileInfo, FileControl = FakeDisk.new()

fn parse(
  text: [u8],
  products: [Product],
  block_bytes: Size = usual_block_bytes,
  ruled_out: [Text] = [],
) -> Purchases {
  Fs.files["purchases.csv"] = text
  source.read_unchanged(
    "purchases.csv",
    file => load(file, products, ruled_out, block_bytes),
  ) catch io.Error(e) {
    panic("{e}")
  }
}

// Returns the usual size, or a small one that cuts a short file into many blocks.
fn any_block_size(edit rng: random.Rng, largest_small: Size = 200) -> Size {
  if rng.below(2) == 0 { usual_block_bytes } else { 1 + rng.below(largest_small) }
}

const menu: List<Product> = [
  Product { name: "鮭", width: 1, is_required: false },
  Product { name: "tuna, mayo", width: 1, is_required: false },
  Product { name: "鮭\u{1}", width: 1, is_required: false },
  Product { name: "x\ry", width: 1, is_required: false },
  Product { name: "鮭".repeat(21) + "a", width: 1, is_required: false },
  Product { name: "鮭".repeat(21) + "b", width: 1, is_required: false },
  Product { name: "鮭".repeat(21) + "bc", width: 1, is_required: false },
]

// A slow model of `parse`, which reads a row at a time into one table. It knows nothing of repeated
// headers, and takes one for a purchase, so it's only given files that have none. It shares `Rows`
// with the code that it checks, so the rules for damage have their own tests.
fn plain_parse(bytes: [u8], products: [Product]) -> Purchases {
  text = bytes.utf8() else fail NotUtf8 {}
  var rows = Rows.of(text)
  shopper_column = rows.find_column("shopper")
  product_column = rows.find_column("product")

  var positions = Map<Text, Size>()
  for at, product in products { positions[product.name] = at }

  var baskets = Map<Text, Basket>(), unlisted = Set<Text>()
  while rows.next() {
    edit basket = baskets.get_or_insert(rows.name_in(shopper_column), [])
    name = rows.name_in(product_column)
    if positions.get(name) is some(product) { basket.push(product) } else { unlisted.add(name) }
  }

  history = named_history(baskets.keys(), baskets.values(), products.size)
  Purchases { history, unlisted: unlisted.keys() }
}

// What a reader found, in a form that doesn't depend on how it numbered the shoppers.
type Outcome =
  | parsed(shoppers: List<Text>, buyers: List<List<Text>>, unlisted: List<Text>)
  | refused(BadInput)
  | not_utf8

fn outcome_of(parser: fn() -> Purchases fails BadInput | NotUtf8) -> Outcome {
  purchases = parser() catch failure {
    return match failure {
      BadInput(e) => :refused(e)
      NotUtf8(_) => :not_utf8
    }
  }

  history = purchases.history
  buyers = List.filled_by(history.product_count, product => buyer_names(history, product))
  :parsed(shopper_names(history), buyers, purchases.unlisted)
}

fn expect_plain_outcome(text: [u8], block_bytes: Size) {
  expect outcome_of(() => parse(text, menu, block_bytes))
    == outcome_of(() => plain_parse(text, menu))
}

// What a row means.

test "a shopper counts once, however often and however quoted" {
  text = "\u{feff}day,product,shopper\r\n1,鮭,a\r\n1,\"tuna, mayo\",b\r\n\r\n2,鮭,\"a\"\r\n2,鮭,A"
  history = parse(text, menu).history
  expect shopper_names(history) == ["A", "a", "b"]
  expect buyer_names(history, 0) == ["A", "a"] and buyer_names(history, 1) == ["b"]
}

test "someone who buys only unlisted products is still a shopper" {
  purchases = parse("shopper,product\na,tea\nb,鮭\nb,coffee\nc,tea\n", menu)
  expect purchases.unlisted == ["tea", "coffee"]
  expect purchases.history.shopper_count() == 3 and buyer_names(purchases.history, 0) == ["b"]
}

test "what's ruled out is read as if it were unlisted, but isn't named with those" (seed: u64) {
  var rng = random.new(seed)
  ruled_out = List.filled_by(rng.below(6), _ => pick(edit rng, menu).name)
  others = menu.filter(product => not ruled_out.has(product.name))
  var text = "shopper,product\n"
  for _ in 0..rng.below(80) {
    text += "{any_cell(edit rng, "shopper")},{any_cell(edit rng, "product")}\n"
  }

  text += pick(edit rng, ["", "", "a,\"tuna, mayo\"\n", "a,x\ry\n", " ,鮭\n"])
  block_bytes = any_block_size(edit rng)
  expect outcome_of(() => parse(text, others, block_bytes, ruled_out)) == outcome_of(() => {
    plain = plain_parse(text, others)
    Purchases { ..plain, unlisted: plain.unlisted.filter(name => not ruled_out.has(name)) }
  })
}

test "columns that are ignored may have the same name, as after a join" {
  history = parse("id,shopper,id,product\n1,a,7,鮭\n", menu).history
  expect buyer_names(history, 0) == ["a"]
}

test "without a list of stores, the store column is ignored" {
  expect_plain_outcome(
    "store,shopper,product,store\n" + ",a,鮭,\nK,b,鮭,x\n".repeat(9),
    usual_block_bytes,
  )
}

// Mistakes.

test "mistakes are reported with their lines" {
  expect parse("customer,product\n", menu) fails BadInput {
    line: 1,
    problem: :missing_column("shopper"),
  }

  expect parse("shopper,product,shopper\n", menu) fails BadInput {
    line: 1,
    problem: :repeated_column("shopper"),
  }

  expect parse("shopper,product\na,鮭\n,鮭\n", menu) fails BadInput {
    line: 3,
    problem: :blank_cell("shopper"),
  }

  expect parse("shopper,product\na,\n", menu) fails BadInput {
    line: 2,
    problem: :blank_cell("product"),
  }

  expect parse("shopper,product\na,tuna, mayo\n", menu) fails BadInput {
    line: 2,
    problem: :not_csv(:wrong_cell_count),
  }
}

test "a row with two mistakes gets the plain message, however far into the file" {
  text = "shopper,product\n" + "a,tea\n".repeat(each(0, 100)) + "a,tea,\"x\n"
  expect_plain_outcome(text, each(1, usual_block_bytes))
}

test "a piece that's cut off after a mistake gets the plain message" (seed: u64) {
  var rng = random.new(seed)
  var text: Text =
    pick(edit rng, ["", "shopper,product", "shopper,product\n", "shopper,product\na,鮭\n"])
  for _ in 0..rng.below(24) {
    text += pick(edit rng, ["a", "a", "鮭", "\u{feff}", ",", ",", "\"", "\n", "\r", "\r\n"])
    if rng.below(40) == 0 { text += "\u{0}" }
  }

  expect_plain_outcome(text, 1)
}

test "the wrong encoding is reported before any other mistake" {
  start: Text = each(
    "shopper,product\n",
    "customer,product\n",
    "shopper,product\n,x\n",
    "shopper,product\n\"",
    "shopper,product\nproduct,shopper\n",
    "shopper,product\na,\"\nb,\"\n",
    "shopper,product\n" + "\u{0}".repeat(99),
  )
  expect parse(
    concat([start, "a,tea\n".repeat(40), [0x8d, 0xf8]]),
    menu,
    each(1, 4096),
  ) fails NotUtf8 {}
}

// Reading in pieces and in spans.

test "a file that's read in pieces gives the same result or error as a plain read" (seed: u64) {
  var rng = random.new(seed)
  var text = pick(edit rng, ["", "\u{feff}", "\n\n\n", "\u{feff}\r\n\n"]) + "shopper,product"
  for _ in 0..rng.below(16) {
    text += pick(edit rng, ["\n", "\n", "\r\n", "\n\n"])
    text += pick(edit rng, [
      "a",
      "b",
      "\"a\"",
      "\u{feff}a",
      "\"x\ny\"",
      "\"\"\"\"",
      "{rng.below(999)}",
    ])
    text += pick(edit rng, [",鮭", ",\"鮭\"", ",\"tuna, mayo\"", ",tea", ",\"t\r\nea\""])
    if rng.below(20) == 0 {
      text += pick(edit rng, [",", "\"", "\r", "\nc", "\n,鮭", "\nc, ", "\n\"c", "\nc,\"\nd,\""])
    }
  }

  text += pick(edit rng, ["", "\n"])
  expect_plain_outcome(text, 1 + rng.below(40))
  expect_plain_outcome(text, 1)
}

test "each shard may have many shoppers, whose rows are in many pieces" {
  var text = "shopper,product\n"
  for row in 0..3000 {
    text += "s{row % 1100},{if row % 7 == 0 { "鮭" } else { "tea" }}\n"
  }

  expect_plain_outcome(text, each(64, 4096))
}

test "a file with no line break in a cell is read by spans, without starting again" {
  text = "shopper,product\n" + "a,鮭\r\n\n\"b\",\"tuna, mayo\"\n".repeat(20) + "c,鮭"
  Fs.files["purchases.csv"] = text.bytes
  layout = Layout.of("shopper,product\n", menu)
  rows = Span { start: 15, end: text.size }
  (table, _) = read_by_spans(
    io.open("purchases.csv"),
    rows,
    layout,
    Table.new(menu.size, 0),
    each(1..6),
  ) else panic("it gave up")
  expect shopper_names(table.into_history()) == ["a", "b", "c"]
}

test "a file that gets shorter while it's read is refused" {
  Fs.files["purchases.csv"] = "shopper,product\na,鮭\n".bytes
  layout = Layout.of("shopper,product\n", menu)
  rows = Span { start: 15, end: 99 }
  expect read_by_spans(
    io.open("purchases.csv"),
    rows,
    layout,
    Table.new(menu.size, 0),
    1,
  ) fails io.Error { reason: :busy, .. }
}

// The vector reader.

fn any_cell(edit rng: random.Rng, column: Str) -> Text {
  match column {
    "shopper" =>
      pick(edit rng, ["", "", "", " ", "客", "a".repeat(15), "a".repeat(16)]) + "{rng.below(12)}"
    "product" =>
      pick(edit rng, ["鮭", "鮭", "tea", menu[2].name, menu[4].name, menu[5].name, menu[6].name])
    "store" => pick(edit rng, ["新宿", "a\tb"])
    else => "x".repeat(rng.below(30))
  }
}

test "a file without quotes, which vector code reads, gives the plain result or error" (seed: u64) {
  var rng = random.new(seed)
  var columns: List<Text> = ["shopper", "product"]
  columns.extend(["date", "note", "store"].map(name => "{name}").first_items(rng.below(4)))
  rng.shuffle(edit columns)

  ending = pick(edit rng, ["\n", "\r\n"])
  var bytes = copy (columns.join(",") + ending).bytes
  for _ in 0..rng.below(if rng.below(4) == 0 { 200 } else { 12 }) {
    bytes.extend(columns.map(column => any_cell(edit rng, column)).join(",") + ending)
  }

  expect_plain_outcome(bytes, usual_block_bytes)
  for _ in 0..1 + rng.below(2) {
    at = rng.below(bytes.size)
    damage: List<u8> = ['\n', '\r', ',', '"', ' ', 0, 0x80, 0xff]
    match rng.below(3) {
      0 => _ = bytes.remove(at)
      1 => bytes[at] = pick(edit rng, damage)
      else => bytes.insert(at, pick(edit rng, damage))
    }
  }

  expect_plain_outcome(bytes, any_block_size(edit rng))
}

test "odd rows among simple ones give the plain result or error" {
  row = each(
    "",
    "\n",
    "\n\n\n",
    "\r\n\r\n\r",
    "a\nb,鮭",
    "a,b,x\ry",
    "a,\u{3000},鮭",
    "a,b,",
    "a,b,鮭\r\r",
    "\r,b,鮭",
    "a,\"b\",鮭",
    ",,,,,,,,,,,",
  )
  simple = "day,0123456789abcdef,鮭\n".repeat(5)
  expect_plain_outcome("date,shopper,product\n{simple}{row}\n{simple}", usual_block_bytes)
}

// The vector code takes 32 rows at a time, from windows of 4,096 bytes, and a window's last few
// bytes one at a time.
test "an odd row is noticed in any lane or window, and at the very end" {
  row = each(
    "a, ,鮭",
    "a,\t,鮭",
    "a,b, ",
    "a,b\n鮭,a,b,鮭",
    "a,\"b\",鮭",
    "a,b,\"鮭\"",
    "a,b,鮭\r",
    "\u{0},b,鮭",
    "a,b\u{0},鮭",
    "a,b,鮭\u{0}",
  )
  (before, after) = each((0, 5), (31, 40), (32, 5), (70, 5), (163, 5), (200, 0))
  simple = "day,0123456789abcdef,鮭\n"
  expect_plain_outcome(
    "date,shopper,product\n{simple.repeat(before)}{row}\n{simple.repeat(after)}",
    usual_block_bytes,
  )
}

test "a window may end anywhere in the row that fills a vector" {
  var text = "shopper,product,note\nfirst,鮭,{"x".repeat(3496 + each(0..20))}\n"
  for row in 0..40 { text += "shopper{100 + row},鮭,abc\n" }
  expect_plain_outcome(text, usual_block_bytes)
}

test "a row may have more cells than a window has bytes" {
  columns = each(4094, 4095, 40_000)
  headings = List.filled_by(columns, at => "{at},").join("")
  blanks = ",".repeat(columns)
  expect_plain_outcome(
    "{headings}shopper,product\n{blanks}a,鮭\n{blanks}b,tea\n",
    usual_block_bytes,
  )
}

// Memory.

const memory_limit = 1 << 20

// Returns the number of shoppers in a file, which has to be read in less memory than its size.
fn count_in_little_memory(text: [u8]) -> Int {
  require text.size > memory_limit

  Fs.files["purchases.csv"] = text
  tasks.isolated(limits: tasks.Limits { memory: memory_limit }, () => {
    source
      .read_unchanged("purchases.csv", file => load(file, menu, [], 1024)).history
      .shopper_count()
  })
}

test "a mistake is reported without holding the file, whichever reader meets it" {
  good_rows = each(0, 10_000)
  (bad_rows, kind) = each(
    ("c1,鮭\r".repeat(200_000), csv.ErrorKind.bare_cr),
    ("c1,5\" roll\n" + "c1,鮭\n".repeat(200_000), csv.ErrorKind.bare_quote),
    ("\"c1\",\"鮭\" ".repeat(200_000), csv.ErrorKind.text_after_quote),
  )
  text = "shopper,product\n" + "c1,鮭\n".repeat(good_rows) + bad_rows
  expect count_in_little_memory(text) fails BadInput {
    line: good_rows + 2,
    problem: :not_csv(kind),
  }
}

test "a long stretch of zero bytes is reported without holding it" {
  start = each(
    "",
    "shopper,product\n",
    "shopper,product\n\"c1",
    "shopper,product\n" + "c1,鮭\n".repeat(10_000),
  )
  expect count_in_little_memory(start + "\u{0}".repeat(2 * memory_limit)) fails BadInput {
    line: start.count("\n") + 1,
    problem: :zero_byte,
  }
}

test "a whole store's purchases name the same unlisted products again and again" {
  rows = List.filled_by(500, at => "c1,unlisted product {at}\n").join("")
  expect count_in_little_memory("shopper,product\n" + rows.repeat(200)) == 1
}

test "repeating the same rows takes no more memory, whatever is in them" {
  shopper = each("c#", "a customer with a long name #", "\"c\n#\"")
  product = each("鮭", "\"tuna, mayo\"", "unlisted product #")
  rows = List.filled_by(500, at => "{shopper},{product}\n".replace("#", "{at}")).join("")
  text = "shopper,product\n" + rows.repeat((2 * memory_limit).ceil_div(rows.size))
  expect count_in_little_memory(text) == 500
}

// A chain.

const branches: List<Store> = [
  Store { name: "新宿", shelf: Shelf { width: 1 } },
  Store { name: "Ueno, east", shelf: Shelf { width: 1 } },
  Store { name: "new", shelf: Shelf { width: 1 } },
  Store { name: "K", shelf: Shelf { width: 1 } },
]

fn parse_chain(text: [u8], block_bytes: Size = usual_block_bytes) -> ChainPurchases {
  Fs.files["purchases.csv"] = text
  source.read_unchanged(
    "purchases.csv",
    file => load_chain(file, menu, [], branches, block_bytes),
  ) catch io.Error(e) {
    panic("{e}")
  }
}

test "a chain's rows go to their own stores, and those of unlisted stores count nowhere" (
  seed: u64,
) {
  var rng = random.new(seed)
  var rows = List<(Text, Text, Text)>(), text = "shopper,store,product\n"
  for _ in 0..rng.below(if rng.below(4) == 0 { 150 } else { 12 }) {
    store = pick(edit rng, ["新宿", "新宿", "Ueno, east", "K", "k", "x\ny"])
    shopper = pick(edit rng, ["", "a".repeat(16)]) + "{rng.below(4)}"
    product = if rng.below(4) == 0 { "tea {rng.below(9)}" } else { pick(edit rng, menu).name }
    rows.push((store, shopper, product))
    text += "{shopper},\"{store}\",\"{product}\"\n"
  }

  bought = parse_chain(text, any_block_size(edit rng, largest_small: 99))
  listed = rows.filter(row => branches.any(store => store.name == row.0))
  others = rows.filter(row => not listed.has(row))
  expect bought.unlisted.stores.keys() == Set.of(others.map(row => row.0)).keys()
  expect bought.unlisted.products.keys()
    == Set.of(listed.map(row => row.2).filter(name => name.starts_with("tea"))).keys()
  expect bought.chain.shoppers.keys.size == Set.of(listed.map(row => row.1)).size

  for at, store in branches {
    own = rows.filter(row => row.0 == store.name).map(row => "{row.1},\"{row.2}\"\n")
    expect outcome_of(() => Purchases { history: whole_history(bought.chain, at), unlisted: [] })
      == outcome_of(() => Purchases {
        ..plain_parse("shopper,product\n" + own.join(""), menu),
        unlisted: [],
      })
  }
}

test "a chain's mistakes are reported with their lines, even in an unlisted store's rows" {
  expect parse_chain("shopper,product\n") fails BadInput {
    line: 1,
    problem: :missing_column("store"),
  }

  expect parse_chain("store,shopper,product,store\n") fails BadInput {
    line: 1,
    problem: :repeated_column("store"),
  }

  (row, problem) = each(
    (" ,a,鮭", Problem.blank_cell("store")),
    ("closed,,鮭", Problem.blank_cell("shopper")),
    ("closed,a,", Problem.blank_cell("product")),
    ("closed,a", Problem.not_csv(:wrong_cell_count)),
  )
  text = "store,shopper,product\n" + "K,a,鮭\n".repeat(50) + "{row}\nK,a,鮭\n"
  expect parse_chain(text, each(1, usual_block_bytes)) fails BadInput { line: 52, problem: problem }
}

// Repeated headers.

fn lines_in(text: Str) -> Int { text.count("\n") }

// Some months' files joined by `cat`, and the same purchases under a single header. `moved_at` is
// the line of the first header that has a used column in another place.
type Months { joined: Text = "", merged: Text = "", moved_at: Int? = none }

fn random_months(edit rng: random.Rng, used: [Str]) -> Months {
  var columns: List<Text> = ["shopper", "product", "store", "date"]
  rng.shuffle(edit columns)
  first = copy columns
  ending = pick(edit rng, ["\n", "\r\n"])

  var months = Months { merged: first.join(",") + ending }
  for month in 0..2 + rng.below(4) {
    if month > 0 and rng.below(4) == 0 { columns.swap(rng.below(4), rng.below(4)) }
    if months.moved_at is none and used.any(name => columns.find(name) != first.find(name)) {
      months.moved_at = lines_in(months.joined) + 1
    }

    headings = columns.map(name => if name == "date" { "day{rng.below(2)}" } else { name })
    months.joined += match rng.below(4) {
      0 => "\"{headings.join("\",\"")}\"{ending}"
      1 => "\u{feff}{headings.join(",")}{ending}"
      else => headings.join(",") + ending
    }

    for _ in 0..rng.below(if rng.below(4) == 0 { 70 } else { 4 }) {
      row = columns.map(column => any_cell(edit rng, column)).join(",") + ending
      months.joined += row
      months.merged += row
    }
  }

  months
}

test "joined months are read as one file would be, or refused where a column moves" (seed: u64) {
  var rng = random.new(seed)
  months = random_months(edit rng, ["shopper", "product"])
  outcome = outcome_of(() => parse(months.joined, menu, any_block_size(edit rng)))
  if months.moved_at is some(line) {
    expect outcome is :refused(mistake) and mistake.line == line
  } else {
    expect outcome == outcome_of(() => plain_parse(months.merged, menu))
  }
}

// What a chain's reader found: each store's purchases, all the shoppers, and the warnings.
fn chain_outcome(bought: ChainPurchases) -> (List<Outcome>, Int, List<Text>) {
  by_store = List.filled_by(branches.size, store => {
    history = whole_history(bought.chain, store)
    outcome_of(() => Purchases { history, unlisted: bought.unlisted.products.keys() })
  })

  (by_store, bought.chain.shoppers.keys.size, bought.unlisted.stores.keys())
}

test "a chain's joined months are too" (seed: u64) {
  var rng = random.new(seed)
  months = random_months(edit rng, ["shopper", "product", "store"])
  block_bytes = any_block_size(edit rng)
  if months.moved_at is some(line) {
    expect parse_chain(months.joined, block_bytes) fails BadInput { line: line, .. }
  } else {
    expect chain_outcome(parse_chain(months.joined, block_bytes))
      == chain_outcome(parse_chain(months.merged))
  }
}

// Among these rows the vector code is used, unless the odd one has a quote.
fn among_purchases(row: Str) -> Text {
  simple = "a,鮭,day\n".repeat(20)
  "shopper,product,note\n{simple}{row}\n{simple}"
}

test "a row that's only like a header is a purchase" {
  row = each(
    "shopper,鮭,product",
    "shopper,tea,day",
    "b,product,day",
    "Shopper,product,day",
    "shopper,product ,day",
    "shopper,\u{feff}product,day",
    "\u{feff}\u{feff}shopper,product,day",
    "\"\u{feff}shopper\",product,day",
  )
  text = among_purchases("\u{feff}shopper,product,\n{row}\n\u{feff}shopper,product,")
  expect parse(text, menu, each(1, usual_block_bytes)).history.shopper_count() == 2
}

test "a byte-order mark in quotes makes just its own row a purchase" {
  ending = each("\n", "\r\n")
  lines = [
    each("shopper,product", "\u{feff}\"shopper\",product"),
    "\"x\n\"\"\u{feff}y\",鮭",
    "",
    "\u{feff}shopper,product",
    "\"\u{feff}shopper\",product",
    "\u{feff}shopper,product",
  ]
  history = parse(lines.join(ending), menu, each(1, usual_block_bytes)).history
  expect shopper_names(history) == ["x\n\"\u{feff}y", "\u{feff}shopper"]
}

test "a product that's ruled out is still listed, so its row isn't a header" {
  bought = parse(among_purchases("shopper,tea,product"), menu, each(1, usual_block_bytes), ["tea"])
  expect bought.history.shopper_count() == 2 and bought.unlisted.is_empty()
}

test "a header that can't be skipped is refused for what's wrong with it" {
  (row, problem) = each(
    (",shopper,product", Problem.moved_column("shopper")),
    ("shopper,,product", Problem.moved_column("product")),
    ("shopper,product", Problem.not_csv(:wrong_cell_count)),
    ("shopper,product,note,day", Problem.not_csv(:wrong_cell_count)),
    ("\u{feff}\"shopper\",product,note", Problem.not_csv(:bare_quote)),
  )
  expect parse(among_purchases(row), menu, each(1, usual_block_bytes)) fails BadInput {
    line: 22,
    problem: problem,
  }
}

test "a chain's header has to keep the store's column, even if a listed store is there" {
  store = each("K", "closed", "", "Store")
  expect parse_chain("store,shopper,product\nK,a,鮭\n{store},shopper,product\n") fails BadInput {
    line: 3,
    problem: :moved_column("store"),
  }
}
