// Parses the rows of purchases, a block at a time, and adds them to the table of shoppers.
import ./input { BadInput, NotUtf8 }
import ./shelf { Product }
import ./shoppers { Batches, Code }

// What the header and the list of products say about every row.
pub type Layout {
  header: Text,
  shopper_column: Int,
  product_column: Int,
  codes: Map<Text, Code>,
  unlisted_code: Code,
}

pub fn Layout.of(header: Str, products: [Product]) -> Layout {
  reader = input.open(header)
  var codes = Map<Text, Code>()
  for at, product in products { codes[product.name] = u32(at + 1) }

  Layout {
    header,
    shopper_column: input.find_column(reader, "shopper"),
    product_column: input.find_column(reader, "product"),
    codes,
    unlisted_code: u32(products.size + 1),
  }
}

// One core's work on a piece of the file.
pub type Parser { batches: Batches, unlisted: Set<Text> }

pub fn Parser.new() -> Parser { Parser { batches: Batches.new(), unlisted: Set() } }

// A smaller batch spends too much of its time on the lock, and on waiting for its first rows.
const least_batch_rows = 256

// Reads whole rows. A failure's line is counted as if they came straight after the header.
pub fn Parser.add_block(edit self, layout: Layout, block: [u8]) {
  text = block.utf8() else fail NotUtf8 {}
  with_header = layout.header + text
  var rows = input.open(with_header)
  while input.next_row(edit rows) {
    shopper = input.name_in(rows, layout.shopper_column, "shopper")
    product = input.name_in(rows, layout.product_column, "product")
    @batches.add(shopper, @code_of(layout, product))
  }

  @batches.flush(least_batch_rows)
}

fn Parser.code_of(edit self, layout: Layout, product: Str) -> Code {
  if layout.codes.get(product) is some(code) { return code }
  @unlisted.add(product)
  layout.unlisted_code
}

// Returns the unlisted products, in order of first appearance.
pub fn Parser.finish(take self) -> Set<Text> {
  @batches.flush()
  take @unlisted
}
