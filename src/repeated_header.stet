// Where files were joined, each one's header is a row. The rows after it can only be read if it has
// every column that's used where the first header has it.
import ./layout { Layout }

pub type RowKind = purchase | same_header | moved_header(column: Text)

// `heading` returns the row's cell in a column, without any byte-order mark that's before the row.
pub inline fn kind_of_row(layout: Layout, product: [u8], heading: fn(Size) -> [u8]) -> RowKind {
  var has_shopper = false, has_product = false
  for column in 0..layout.column_count {
    cell = heading(column)
    if cell == "shopper".bytes { has_shopper = true }
    if cell == "product".bytes { has_product = true }
  }

  if not (has_shopper and has_product) or layout.catalog.find(product.utf8_lossy()) is not none {
    :purchase
  } else if heading(layout.shopper_column) != "shopper".bytes {
    :moved_header("shopper")
  } else if heading(layout.product_column) != "product".bytes {
    :moved_header("product")
  } else if layout.stores is some(stores) and heading(stores.column) != "store".bytes {
    :moved_header("store")
  } else {
    :same_header
  }
}
