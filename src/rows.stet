// Parses the rows of purchases, a block at a time, and adds them to the table of shoppers.
//
// Vector code reads blocks that have no quotes, empty lines or mistakes. It gives up on any other,
// and the CSV library reads that one from its start. A purchase that's added twice counts once.
import hint
import masks
import cpu/simd512
import ./catalog { Catalog, is_odd, vector_size }
import ./input { BadInput, NotUtf8 }
import ./names { Key, short_size }
import ./shelf { Product }
import ./shoppers { Batches, Code }

// What the header and the list of products say about every row.
pub type Layout {
  header: Text,
  column_count: Size,
  shopper_column: Size,
  product_column: Size,
  catalog: Catalog,
}

pub fn Layout.of(header: Str, products: [Product]) -> Layout {
  reader = input.open(header)
  Layout {
    header,
    column_count: reader.names.size,
    shopper_column: input.find_column(reader, "shopper"),
    product_column: input.find_column(reader, "product"),
    catalog: Catalog.of(products),
  }
}

// One core's work on a piece of the file.
pub type Parser { batches: Batches, unlisted: Set<Text> }

pub fn Parser.new() -> Parser { Parser { batches: Batches.new(), unlisted: Set() } }

// A smaller batch spends too much of its time on the lock, and on waiting for its first rows.
const least_batch_rows = 256

// Reads whole rows. A failure's line is counted as if they came straight after the header.
pub fn Parser.add_block(edit self, layout: Layout, block: [u8]) {
  if not @add_simple_block(layout, block) { @add_any_block(layout, block) }
  @batches.flush(least_batch_rows)
}

fn Parser.add_any_block(edit self, layout: Layout, block: [u8]) {
  with_header = layout.header + (block.utf8() else fail NotUtf8 {})
  var rows = input.open(with_header)
  while input.next_row(edit rows) {
    shopper = input.name_in(rows, layout.shopper_column, "shopper")
    product = input.name_in(rows, layout.product_column, "product")
    @batches.add(shopper, @code_of(layout.catalog, product))
  }
}

fn Parser.code_of(edit self, catalog: Catalog, product: Str) -> Code {
  if catalog.find(product) is some(code) { return code }
  @unlisted.add(product)
  catalog.unlisted_code
}

// Returns the unlisted products, in order of first appearance.
pub fn Parser.finish(take self) -> Set<Text> {
  @batches.flush()
  take @unlisted
}

// Cells are found a window at a time, so that its bytes are still in the first-level cache when
// they're used.
const window_size = 4096

// Returns false if it gave up. Then either the rows that it added are right, or the block is wrong.
fn Parser.add_simple_block(edit self, layout: Layout, block: [u8]) -> Bool {
  if block.last() != '\n' or block.size > u32.max_value() { return false }

  // `starts` holds where each cell starts, for the rows that haven't been added yet.
  var starts = List.filled(layout.column_count + window_size + 64, u32(0)), start_count = 1
  var tally = Tally {}, odd_bytes = 0
  for at in 0..block.size by window_size {
    window = block[at..min(at + window_size, block.size)]
    found = find_cells(window, u32(at), edit starts[start_count..]) else return false
    start_count += found.cells
    odd_bytes += found.odd_bytes

    used = (start_count - 1).round_down(layout.column_count)
    if not @add_rows(layout, block, starts[..used + 1], edit tally) { return false }
    starts.copy_items(used, 0, start_count - used)
    start_count -= used
  }

  // Usually the only odd bytes are the ends of rows and the names of products, which are UTF-8. The
  // block then has no other line break, and the rest of it is ASCII.
  start_count == 1
    and (odd_bytes == tally.ending_bytes + tally.odd_product_bytes
      or (count_line_break_bytes(block) == tally.ending_bytes and block.utf8() is not none))
}

// What the rows that have been added account for.
type Tally { ending_bytes: Int = 0, odd_product_bytes: Int = 0 }

simd fn count_line_break_bytes(bytes: [u8]) -> Int {
  var count: u32 = 0
  for byte in bytes { count +%= u32((byte == '\n') | (byte == '\r')) }
  count
}

type Found { cells: Int, odd_bytes: Int }

// Writes the offset after each comma and LF to `starts`, and may overwrite items after those.
// Returns none if there's a quote.
simd fn find_cells(window: [u8], offset: u32, edit starts: [u32]) -> Found? {
  require window.size <= window_size, starts.size >= window_size + 64

  simd512.enable()

  var found = Found { cells: 0, odd_bytes: 0 }, quotes: u64 = 0, at = 0
  while at + 64 <= window.size {
    quotes |= masks.bitmask_x64(k => window[at + k] == '"')
    found.odd_bytes += masks.bitmask_x64(k => is_odd(window[at + k])).count_ones()
    var ends = masks.bitmask_x64(k => (window[at + k] == ',') | (window[at + k] == '\n'))
    count = ends.count_ones()

    // Writing a fixed number, whatever the count, saves a branch that would be hard to predict.
    first = offset +% u32(at + 1)
    var next = found.cells
    loop {
      edit some_starts = starts[next..next + 7]
      for k in 0..7 {
        some_starts[k] = first +% u32(ends.trailing_zeros())
        ends &= ends -% 1
      }

      if ends == 0 { break }
      next += 7
    }

    found.cells += count
    at += 64
  }

  for i in at..window.size {
    quotes |= u64(window[i] == '"')
    found.odd_bytes += Int(is_odd(window[i]))
    starts[found.cells] = offset +% u32(i + 1)
    found.cells += Int((window[i] == ',') | (window[i] == '\n'))
  }

  if quotes == 0 { found } else { none }
}

// Adds the rows whose cells have these starts. The last start is that of the row after them.
simd fn Parser.add_rows(
  edit self,
  layout: Layout,
  block: [u8],
  starts: [u32],
  edit tally: Tally,
) -> Bool {
  simd512.enable()

  (columns, shopper_column, product_column) =
    (layout.column_count, layout.shopper_column, layout.product_column)
  var ending_bytes = 0, odd_product_bytes = 0, first = 0
  while first + columns < starts.size {
    line_feed = Int(starts[first + columns]) - 1
    if block[line_feed] != '\n' { return false }
    row_end = line_feed - Int(block[line_feed - 1] == '\r')
    ending_bytes += line_feed + 1 - row_end

    shopper_start = Int(starts[first + shopper_column])
    shopper_size = min(Int(starts[first + shopper_column + 1]) - 1, row_end) - shopper_start
    product_start = Int(starts[first + product_column])
    product_size = min(Int(starts[first + product_column + 1]) - 1, row_end) - product_start
    first += columns

    if 0 < shopper_size <= short_size
        and 0 <= product_size <= vector_size
        and shopper_start + short_size <= block.size
        and product_start + vector_size <= block.size
        and block[shopper_start] is '!'..='~'
        and layout.catalog.find_prefix(
          block[product_start..product_start + vector_size],
          product_size,
        ) is some(listing) {
      key = Key.of_words(
        block.load_le64(shopper_start),
        block.load_le64(shopper_start + 8),
        shopper_size,
      )
      @batches.add_short(key, listing.code)
      odd_product_bytes += listing.odd_bytes
    } else {
      product = block[product_start..product_start + product_size]
      if not @add_unusual_row(
        layout.catalog,
        block[shopper_start..shopper_start + shopper_size],
        product,
      ) {
        return false
      }

      odd_product_bytes += product.count(is_odd)
    }
  }

  tally.ending_bytes += ending_bytes
  tally.odd_product_bytes += odd_product_bytes
  true
}

fn Parser.add_unusual_row(edit self, catalog: Catalog, shopper: [u8], product: [u8]) -> Bool {
  hint.no_inline()

  (some(shopper_name), some(product_name)) = (shopper.utf8(), product.utf8()) else return false
  if shopper_name.is_blank() or product_name.is_blank() or product.has('\r') { return false }
  @batches.add(shopper, @code_of(catalog, product_name))
  true
}
