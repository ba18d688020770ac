// What the header of the purchases, and the other files, say about every row.
import ./catalog { Catalog }
import ./rows { Rows }
import ./shelf { Product }
import ./stores { Store }

pub data Layout {
  header: Text,
  column_count: Size,
  shopper_column: Size,
  product_column: Size,
  catalog: Catalog,
  stores: StoreColumn?,  // none unless the run is for a chain
}

pub data StoreColumn { column: Size, positions: Map<Text, Size>, product_count: Size }

pub fn Layout.of(
  header: Str,
  products: [Product],
  ruled_out: [Text] = [],
  stores: [Store]? = none,
) -> Layout {
  reader = Rows.of(header)
  Layout {
    header,
    column_count: reader.headings.size,
    shopper_column: reader.find_column("shopper"),
    product_column: reader.find_column("product"),
    catalog: Catalog.of(products, ruled_out),
    stores: if stores is some(listed) {
      StoreColumn.of(reader, listed, products.size)
    } else {
      none
    },
  }
}

fn StoreColumn.of(reader: Rows, stores: [Store], product_count: Size) -> StoreColumn {
  var positions = Map<Text, Size>()
  for at, store in stores { positions[store.name] = at }
  StoreColumn { column: reader.find_column("store"), positions, product_count }
}
