// Reads a block that has no quotes, empty lines or mistakes, with vector code.
part of parser

// Returns false if it gave up. Then either the rows that it added are right, or the block is wrong.
fn Parser.add_simple_block(edit self, layout: Layout, block: [u8]) -> Bool {
  if block.last() != '\n' or not (longest_name <= block.size <= longest_block) { return false }
  ending_size = if block.ends_with("\r\n") { 2 } else { 1 }
  columns = layout.column_count
  if columns > window_size { return false }

  // `starts` holds where each cell starts, for the rows that haven't been added yet.
  var starts = @starts.take(), start_count = 1
  starts.grow_to(lanes * columns + window_size + 8, 0)
  starts[0] = 0
  var ending_bytes = 0, odd_bytes = 0, odd_product_bytes = 0
  for at in 0..block.size by window_size {
    end = min(at + window_size, block.size)
    found = find_cells(block[at..end], u32(at), edit starts[start_count..]) else return false
    start_count += found.cells
    odd_bytes += found.odd_bytes

    whole_rows = (start_count - 1) / columns
    row_count = if end == block.size { whole_rows } else { whole_rows.round_down(lanes) }
    used = row_count * columns
    odd_product_bytes += @add_rows(layout, block, starts[..used + 1], row_count, u32(ending_size))
      else return false

    ending_bytes += row_count * ending_size
    starts.copy_items(used, 0, start_count - used)
    start_count -= used
  }

  @starts = starts  // The next block uses it again.

  // Usually the only odd bytes are the ends of rows and the names of products, which are UTF-8. The
  // block then has no other line break, and the rest of it is ASCII.
  start_count == 1
    and (odd_bytes == ending_bytes + odd_product_bytes
      or (count_line_break_bytes(block) == ending_bytes and block.utf8() is not none))
}

// Adds the rows whose cells have these starts, which end with that of the next row. Returns how
// many odd bytes the products' names have, or none if a row is wrong.
simd fn Parser.add_rows(
  edit self,
  layout: Layout,
  block: [u8],
  starts: [u32],
  row_count: Size,
  ending_size: u32,
) -> Int? {
  require longest_name <= block.size <= longest_block,
    1 <= starts.size <= longest_block,
    row_count <= longest_block

  simd512.enable()
  simd.enable_gathers()

  (columns, shopper_column, product_column) =
    (u32(layout.column_count), u32(layout.shopper_column), u32(layout.product_column))
  after_shopper = if shopper_column + 1 == columns { ending_size } else { 1 }
  after_product = if product_column + 1 == columns { ending_size } else { 1 }
  last_start = u32(block.size - short_size)

  var odd_bytes = 0
  for first_row in 0..row_count by lanes {
    first_cell = u32(first_row) * columns
    if not have_endings(block, starts_in(starts, first_cell + columns, columns), ending_size) {
      return none
    }

    (product_starts, product_sizes) =
      cells_in(starts, first_cell + product_column, columns, after_product)
    (codes, odd_counts) = layout.catalog.find_all(block, product_starts, product_sizes)
    var odd_total: u32 = 0
    for k in 0..lanes { odd_total += u8(odd_counts[k]) }
    odd_bytes += odd_total

    (shopper_starts, shopper_sizes) =
      cells_in(starts, first_cell + shopper_column, columns, after_shopper)
    var lows = [u64(0); lanes], highs = [u64(0); lanes]
    for k in 0..lanes {
      start = min(shopper_starts[k], last_start)
      key = Key.in_block(block, start, shopper_sizes[k])
      (lows[k], highs[k]) = (key.low, key.high)
    }

    // A name that starts with a visible ASCII character isn't blank. A key's bytes are raised by
    // one.
    usual = masks.bitmask_x32(k => {
      (codes[k] != 0) & (shopper_sizes[k] <= short_size) & (shopper_starts[k] <= last_start)
    }) & masks.bitmask_x32(k => (lows[k] % 256 > '!') & (lows[k] % 256 <= '~' + 1))

    if usual == 0xffff_ffff {
      for k in 0..lanes {
        @batches.add_short(Key { low: lows[k], high: highs[k] }, codes[k])
      }

      continue
    }

    for k in 0..min(row_count - first_row, lanes) {
      if (usual >> k) % 2 == 1 {
        @batches.add_short(Key { low: lows[k], high: highs[k] }, codes[k])
        continue
      }

      shopper = block[shopper_starts[k]..][..shopper_sizes[k]]
      product = block[product_starts[k]..][..product_sizes[k]]
      if codes[k] == 0 {
        odd_bytes += product.count(is_odd)
        row_starts = starts[(first_row + k) * layout.column_count..]
        match kind_of_simple_row(layout, block, row_starts, ending_size) {
          :purchase => {}
          :same_header => continue
          :moved_header(_) => return none
        }
      }

      if not @add_unusual(layout.catalog, shopper, product, codes[k]) { return none }
    }
  }

  odd_bytes
}

// `starts` begins with those of the row's cells, and then that of the next row.
fn kind_of_simple_row(layout: Layout, block: [u8], starts: [u32], ending_size: u32) -> RowKind {
  kind_of_row(layout, column => {
    separator_size = if column + 1 == layout.column_count { ending_size } else { 1 }
    block[starts[column]..starts[column + 1] - separator_size]
  }, is_mark_quoted: () => false)
}

// Returns false if the row is wrong. `known_code` is 0 if the product hasn't been found yet.
fn Parser.add_unusual(
  edit self,
  catalog: Catalog,
  shopper: [u8],
  product: [u8],
  known_code: Code,
) -> Bool {
  if (shopper.utf8() else "").is_blank() { return false }
  if known_code != 0 {
    @batches.add(shopper, known_code)
    return true
  }

  name = product.utf8() else return false
  if name.is_blank() or name.has('\r') { return false }
  @batches.add(shopper, @unlisted.code_of(catalog, name))
  true
}
