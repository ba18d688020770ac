// Reads a block that has no quotes, empty lines or mistakes, with vector code.
part of parser

// Returns false if it gave up. Then either the rows that it added are right, or the block is wrong.
fn Parser.add_simple_block(edit self, layout: Layout, block: [u8]) -> Bool {
  claim if result { not block.has(0) }

  if block.last() != '\n' or not (longest_name <= block.size <= longest_block) { return false }
  ending_size = if block.ends_with("\r\n") { 2 } else { 1 }
  columns = layout.column_count
  if columns > window_size { return false }

  // `starts` holds where each cell starts, for the rows that haven't been added yet.
  var starts = @starts.take(), start_count = 1
  starts.grow_to(lanes * columns + window_size + 8, 0)
  starts[0] = 0
  var ending_bytes = 0, odd_bytes = 0, odd_product_bytes = 0
  for at in 0..block.size by window_size {
    end = min(at + window_size, block.size)
    found = find_cells(block[at..end], u32(at), edit starts[start_count..]) else return false
    start_count += found.cells
    odd_bytes += found.odd_bytes

    whole_rows = (start_count - 1) / columns
    row_count = if end == block.size { whole_rows } else { whole_rows.round_down(lanes) }
    used = row_count * columns
    odd_product_bytes += @add_rows(layout, block, starts[..used + 1], row_count, u32(ending_size))
      else return false

    ending_bytes += row_count * ending_size
    starts.copy_items(used, 0, start_count - used)
    start_count -= used
  }

  @starts = starts  // The next block uses it again.

  // Usually the only odd bytes are the ends of rows and the names of products, which are UTF-8. The
  // block then has no other line break, and the rest of it is ASCII.
  start_count == 1
    and (odd_bytes == ending_bytes + odd_product_bytes
      or (count_line_break_bytes(block) == ending_bytes and block.utf8() is not none))
}

// Adds the rows whose cells have these starts, which end with that of the next row. Returns how
// many odd bytes the products' names have, or none if a row is wrong.
simd fn Parser.add_rows(
  edit self,
  layout: Layout,
  block: [u8],
  starts: [u32],
  row_count: Size,
  ending_size: u32,
) -> Int? {
  require longest_name <= block.size <= longest_block,
    1 <= starts.size <= longest_block,
    row_count <= longest_block

  simd512.enable()
  simd.enable_gathers()

  rows = SimpleRows { block, starts, column_count: layout.column_count, ending_size }
  var odd_bytes = 0
  for first_row in 0..row_count by lanes {
    scanned = try scan_rows(layout, block, starts, u32(first_row), ending_size)
    odd_bytes += scanned.odd_bytes
    if scanned.usual == 0xffff_ffff {
      for k in 0..lanes { @batches.add_short(scanned.key(k), scanned.codes[k]) }
    } else {
      count = min(row_count - first_row, lanes)
      odd_bytes += try @add_one_by_one(layout, rows, first_row, count, scanned)
    }
  }

  odd_bytes
}

// What vector code found in `lanes` rows. A row is usual if that's all it takes to add it: its
// product was found, and its shopper's name fits in a key and can't be blank.
type Scanned {
  codes: Lanes,  // 0 for a product that wasn't found
  lows: [u64; lanes],
  highs: [u64; lanes],
  usual: u64,      // a bit for each row
  odd_bytes: Int,  // in the names of the products that were found
}

inline fn Scanned.key(self, lane: Int) -> Key { Key { low: @lows[lane], high: @highs[lane] } }

// Returns none if a row doesn't end as the block does, after its last cell.
inline fn scan_rows(
  layout: Layout,
  block: [u8],
  starts: [u32],
  first_row: u32,
  ending_size: u32,
) -> Scanned? {
  require longest_name <= block.size <= longest_block, 1 <= starts.size <= longest_block

  simd.enable_gathers()

  (columns, shopper_column, product_column) =
    (u32(layout.column_count), u32(layout.shopper_column), u32(layout.product_column))
  after_shopper = if shopper_column + 1 == columns { ending_size } else { 1 }
  after_product = if product_column + 1 == columns { ending_size } else { 1 }
  first_cell = first_row * columns
  if not have_endings(block, starts_in(starts, first_cell + columns, columns), ending_size) {
    return none
  }

  (product_starts, product_sizes) =
    cells_in(starts, first_cell + product_column, columns, after_product)
  (codes, odd_counts) = layout.catalog.find_all(block, product_starts, product_sizes)
  var odd_bytes: u32 = 0
  for k in 0..lanes { odd_bytes += u8(odd_counts[k]) }

  (shopper_starts, shopper_sizes) =
    cells_in(starts, first_cell + shopper_column, columns, after_shopper)
  last_start = u32(block.size - short_size)
  var lows = [u64(0); lanes], highs = [u64(0); lanes]
  for k in 0..lanes {
    key = Key.in_block(block, min(shopper_starts[k], last_start), shopper_sizes[k])
    (lows[k], highs[k]) = (key.low, key.high)
  }

  // A name that starts with a visible ASCII character isn't blank. A key's bytes are raised by one.
  usual = masks.bitmask_x32(k => {
    (codes[k] != 0) & (shopper_sizes[k] <= short_size) & (shopper_starts[k] <= last_start)
  }) & masks.bitmask_x32(k => (lows[k] % 256 > '!') & (lows[k] % 256 <= '~' + 1))

  Scanned { codes, lows, highs, usual, odd_bytes }
}

// The rest is for the rows that aren't usual, such as those with a long name or an unlisted
// product, repeated headers, and the last few of a block.

// Some rows of a block, and where each of their cells starts.
type SimpleRows { block: [u8], starts: [u32], column_count: Size, ending_size: u32 }

inline fn SimpleRows.cell(self, row: Size, column: Size) -> [u8] {
  number = row * @column_count + column
  separator_size = if column + 1 == @column_count { @ending_size } else { 1 }
  @block[@starts[number]..@starts[number + 1] - separator_size]
}

// Adds the first `count` rows of a scan. Returns how many odd bytes the products that it didn't
// find have, or none if a row is wrong.
fn Parser.add_one_by_one(
  edit self,
  layout: Layout,
  rows: SimpleRows,
  first_row: Size,
  count: Size,
  scanned: Scanned,
) -> Int? {
  require count <= lanes

  var odd_bytes = 0
  for k in 0..count {
    if (scanned.usual >> k) % 2 == 1 {
      @batches.add_short(scanned.key(k), scanned.codes[k])
      continue
    }

    row = first_row + k
    var code = scanned.codes[k]
    if code == 0 {
      product = rows.cell(row, layout.product_column)
      odd_bytes += product.count(is_odd)
      match kind_of_row(layout, column => rows.cell(row, column), is_mark_quoted: () => false) {
        :purchase => {}
        :same_header => continue
        :moved_header(_) => return none
      }

      name = try product.utf8()
      if name.is_blank() or name.has('\r') { return none }
      code = @unlisted.code_of(layout.catalog, name)
    }

    shopper = try rows.cell(row, layout.shopper_column).utf8()
    if shopper.is_blank() { return none }
    @batches.add(shopper, code)
  }

  odd_bytes
}
