// Tells a repeated header from a purchase, for both readers.
//
// Where files were joined, each one's header is a row, and may have that file's byte-order mark
// before it. The rows after it can only be read if it has every column that's used where the first
// header has it.
import ./input { byte_order_mark }
import ./layout { Layout }

pub type RowKind = purchase | same_header | moved_header(column: Text)

// `cell` returns the row's cell in a column. `is_mark_quoted` is asked only if the first one begins
// with a byte-order mark: inside quotes, that's part of the cell and not the start of a file.
pub inline fn kind_of_row(
  layout: Layout,
  cell: fn(Size) -> [u8],
  is_mark_quoted: fn() -> Bool,
) -> RowKind {
  has_mark = cell(0).starts_with(byte_order_mark) and not is_mark_quoted()
  kind_by_headings(layout, cell(layout.product_column), column => {
    cell(column)[if column == 0 and has_mark { byte_order_mark.size } else { 0 }..]
  })
}

inline fn kind_by_headings(layout: Layout, product: [u8], heading: fn(Size) -> [u8]) -> RowKind {
  var has_shopper = false, has_product = false
  for column in 0..layout.column_count {
    cell = heading(column)
    if cell == "shopper".bytes { has_shopper = true }
    if cell == "product".bytes { has_product = true }
  }

  if not (has_shopper and has_product) or layout.catalog.find(product.utf8_lossy()) is not none {
    :purchase
  } else if heading(layout.shopper_column) != "shopper".bytes {
    :moved_header("shopper")
  } else if heading(layout.product_column) != "product".bytes {
    :moved_header("product")
  } else if layout.stores is some(stores) and heading(stores.column) != "store".bytes {
    :moved_header("store")
  } else {
    :same_header
  }
}

const quoted_mark = "\"{byte_order_mark}"

// The lines of a text that begin with a quote and then a byte-order mark. The CSV library drops a
// cell's quotes, so only the text can show that. Few texts have a mark, so it's searched on demand.
pub data QuotedMarks { text: Str, lines: Set<Int>? = none }

pub fn QuotedMarks.is_on(edit self, line: Int) -> Bool {
  if @lines is none { @lines = lines_with_quoted_mark(@text) }
  @lines is some(lines) and lines.has(line)
}

fn lines_with_quoted_mark(text: Str) -> Set<Int> {
  var lines = Set<Int>()
  if not text.contains(quoted_mark) { return lines }
  for at, line in text.lines() {
    if line.starts_with(quoted_mark) { lines.add(at + 1) }
  }

  lines
}
