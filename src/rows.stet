// Parses the rows of purchases, a block at a time, and adds them to the table of shoppers.
//
// Vector code reads blocks that have no quotes, empty lines or mistakes. It gives up on any other,
// and the CSV library reads that one from its start. A purchase that's added twice counts once.
import hint
import masks
import cpu/simd512
import ./catalog { Catalog, is_odd, vector_size }
import ./input { BadInput, NotUtf8 }
import ./names { Key, short_size }
import ./shelf { Product }
import ./shoppers { Batches, Code }

// What the header and the list of products say about every row.
pub type Layout {
  header: Text,
  column_count: Size,
  shopper_column: Size,
  product_column: Size,
  catalog: Catalog,
}

pub fn Layout.of(header: Str, products: [Product]) -> Layout {
  reader = input.open(header)
  Layout {
    header,
    column_count: reader.names.size,
    shopper_column: input.find_column(reader, "shopper"),
    product_column: input.find_column(reader, "product"),
    catalog: Catalog.of(products),
  }
}

// One core's work on a piece of the file.
pub type Parser { batches: Batches, unlisted: Set<Text> }

pub fn Parser.new() -> Parser { Parser { batches: Batches.new(), unlisted: Set() } }

// A smaller batch spends too much of its time on the lock, and on waiting for its first rows.
const least_batch_rows = 256

// Reads whole rows. A failure's line is counted as if they came straight after the header.
pub fn Parser.add_block(edit self, layout: Layout, block: [u8]) {
  if not @add_simple_block(layout, block) { @add_any_block(layout, block) }
  @batches.flush(least_batch_rows)
}

fn Parser.add_any_block(edit self, layout: Layout, block: [u8]) {
  with_header = layout.header + (block.utf8() else fail NotUtf8 {})
  var rows = input.open(with_header)
  while input.next_row(edit rows) {
    shopper = input.name_in(rows, layout.shopper_column, "shopper")
    product = input.name_in(rows, layout.product_column, "product")
    @batches.add(shopper, @code_of(layout.catalog, product))
  }
}

fn Parser.code_of(edit self, catalog: Catalog, product: Str) -> Code {
  if catalog.find(product) is some(code) { return code }
  @unlisted.add(product)
  catalog.unlisted_code
}

// Returns the unlisted products, in order of first appearance.
pub fn Parser.finish(take self) -> Set<Text> {
  @batches.flush()
  take @unlisted
}

// Cells are found a window at a time, so that its bytes are still in the first-level cache when
// they're used.
const window_size = 4096

// Returns false if it gave up. Then either the rows that it added are right, or the block is wrong.
fn Parser.add_simple_block(edit self, layout: Layout, block: [u8]) -> Bool {
  if block.last() != '\n' or block.size > u32.max_value() { return false }
  ending_size = if block.ends_with("\r\n") { 2 } else { 1 }
  columns = layout.column_count

  // `starts` holds where each cell starts, for the rows that haven't been added yet.
  var starts = List.filled(columns + window_size + 64, u32(0)), start_count = 1
  var codes = [u32(0); window_size / 2 + 1]
  var ending_bytes = 0, odd_bytes = 0, odd_product_bytes = 0
  for at in 0..block.size by window_size {
    window = block[at..min(at + window_size, block.size)]
    found = find_cells(window, u32(at), edit starts[start_count..]) else return false
    start_count += found.cells
    odd_bytes += found.odd_bytes

    row_count = (start_count - 1) / columns
    used = row_count * columns
    if not have_endings(block, starts[..used + 1], columns, ending_size) { return false }
    shoppers = Column.of(starts[..used + 1], layout.shopper_column, columns, ending_size)
    products = Column.of(starts[..used + 1], layout.product_column, columns, ending_size)
    odd_product_bytes += @find_codes(layout.catalog, block, products, edit codes[..row_count])
      else return false
    if not add_purchases(edit @batches, block, shoppers, codes[..row_count]) { return false }

    ending_bytes += row_count * ending_size
    starts.copy_items(used, 0, start_count - used)
    start_count -= used
  }

  // Usually the only odd bytes are the ends of rows and the names of products, which are UTF-8. The
  // block then has no other line break, and the rest of it is ASCII.
  start_count == 1
    and (odd_bytes == ending_bytes + odd_product_bytes
      or (count_line_break_bytes(block) == ending_bytes and block.utf8() is not none))
}

simd fn count_line_break_bytes(bytes: [u8]) -> Int {
  var count: u32 = 0
  for byte in bytes { count +%= u32((byte == '\n') | (byte == '\r')) }
  count
}

type Found { cells: Int, odd_bytes: Int }

// Writes the offset after each comma and LF to `starts`, and may overwrite items after those.
// Returns none if there's a quote.
simd fn find_cells(window: [u8], offset: u32, edit starts: [u32]) -> Found? {
  require window.size <= window_size, starts.size >= window_size + 64

  simd512.enable()

  var found = Found { cells: 0, odd_bytes: 0 }, quotes: u64 = 0, at = 0
  while at + 64 <= window.size {
    quotes |= masks.bitmask_x64(k => window[at + k] == '"')
    found.odd_bytes += masks.bitmask_x64(k => is_odd(window[at + k])).count_ones()
    var ends = masks.bitmask_x64(k => (window[at + k] == ',') | (window[at + k] == '\n'))
    count = ends.count_ones()

    // Writing a fixed number, whatever the count, saves a branch that would be hard to predict.
    first = offset +% u32(at + 1)
    var next = found.cells
    loop {
      edit some_starts = starts[next..next + 7]
      for k in 0..7 {
        some_starts[k] = first +% u32(ends.trailing_zeros())
        ends &= ends -% 1
      }

      if ends == 0 { break }
      next += 7
    }

    found.cells += count
    at += 64
  }

  for i in at..window.size {
    quotes |= u64(window[i] == '"')
    found.odd_bytes += Int(is_odd(window[i]))
    starts[found.cells] = offset +% u32(i + 1)
    found.cells += Int((window[i] == ',') | (window[i] == '\n'))
  }

  if quotes == 0 { found } else { none }
}

// Says whether each row ends in CR LF, if `ending_size` is 2, or else in an LF with no CR before
// it.
fn have_endings(block: [u8], starts: [u32], columns: Size, ending_size: Int) -> Bool {
  (least, spread) = if ending_size == 2 { (u16(0), u16(0)) } else { (u16(1), u16(254)) }
  var next_row = columns
  while next_row < starts.size {
    if (block.load_le16(Int(starts[next_row]) - 2) ^ 0x0a0d) -% least > spread { return false }
    next_row += columns
  }

  true
}

// The cells of one column. That of row n starts at `starts[n * stride]`, and ends `gap` bytes
// before the next of the starts.
type Column { starts: [u32], stride: u32, gap: u8 }

fn Column.of(starts: [u32], column: Size, columns: Size, ending_size: Int) -> Column {
  Column {
    starts: starts[min(column, starts.size)..],
    stride: u32(columns),
    gap: if column == columns - 1 { u8(ending_size) } else { 1 },
  }
}

// Returns the start and the size of a row's cell.
inline fn Column.cell(self, row: Int) -> (Int, Int) {
  pair = @starts[row * @stride..row * @stride + 2]
  (Int(pair[0]), Int(pair[1]) - Int(pair[0]) - @gap)
}

// Sets each row's code, and returns how many odd bytes the names have, or none if one is wrong.
simd fn Parser.find_codes(
  edit self,
  catalog: Catalog,
  block: [u8],
  products: Column,
  edit codes: [Code],
) -> Int? {
  require codes.size <= window_size

  simd512.enable()

  var odd_bytes = 0
  for row in 0..codes.size {
    (start, size) = products.cell(row)
    code = if 0 <= size <= vector_size and start <= block.size - vector_size {
      catalog.find_quickly(block[start..start + vector_size], size)
    } else {
      0
    }

    codes[row] = code
    odd_bytes +%= catalog.odd_bytes[code]
  }

  if not codes.has(0) { return odd_bytes }
  for row, edit code in codes {
    if code != 0 { continue }
    (start, size) = products.cell(row)
    name = try block[start..start + size].utf8()
    if name.is_blank() or name.has('\r') { return none }
    code = @code_of(catalog, name)
    odd_bytes += name.bytes.count(is_odd)
  }

  odd_bytes
}

// Returns false if a shopper is blank or isn't UTF-8.
simd fn add_purchases(edit batches: Batches, block: [u8], shoppers: Column, codes: [Code]) -> Bool {
  require codes.size <= window_size

  for row, code in codes {
    (start, size) = shoppers.cell(row)
    if 0 < size <= short_size and start <= block.size - short_size and i8.wrap(block[start]) > ' ' {
      batches.add_short(
        Key.of_words(block.load_le64(start), block.load_le64(start + 8), size),
        code,
      )
    } else if not add_unusual(edit batches, block[start..start + size], code) {
      return false
    }
  }

  true
}

fn add_unusual(edit batches: Batches, shopper: [u8], code: Code) -> Bool {
  hint.no_inline()

  name = shopper.utf8() else return false
  if name.is_blank() { return false }
  batches.add(shopper, code)
  true
}
