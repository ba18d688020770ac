// Reads any block, a row at a time, with the CSV library. Only this reader reports a mistake.
part of parser

fn Parser.add_any_block(edit self, layout: Layout, block: [u8]) {
  claim if succeeds { not block.has(0) }

  with_header = layout.header + (block.utf8() else fail NotUtf8 {})
  var rows = Rows.of(with_header), quoted_marks = QuotedMarks { text: with_header }
  while rows.next() {
    kind = kind_of_row(layout, column => rows.cell(column), () => quoted_marks.is_on(rows.line()))
    match kind {
      :purchase => {}
      :same_header => continue
      :moved_header(column) => fail rows.mistake(:moved_column(column))
    }

    shopper = rows.name_in(layout.shopper_column)
    product = rows.name_in(layout.product_column)
    if layout.stores is some(stores) {
      store = @unlisted.position_of(stores, rows.name_in(stores.column)) else continue
      @batches.add(
        shopper,
        code_in_store(store, @unlisted.code_of(layout.catalog, product), stores.product_count),
      )
    } else {
      @batches.add(shopper, @unlisted.code_of(layout.catalog, product))
    }
  }
}
