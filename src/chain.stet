// Who has bought what, in which of a chain's stores.
import ./baskets { Code, Packing }
import ./bitmap { Builder, capacity }
import ./history { Group, History }
import ./names { Names }
import ./shopper_page { Page }

// `shopper` is a position in the chain's shoppers, and `product` one in the list of products. All
// unlisted products share the position after the last.
pub data Purchase { shopper: u32, product: u32 }

// A shopper is in `shoppers` once, however many stores they use. A store may have a purchase twice.
pub data Chain { product_count: Size, shoppers: Names, by_store: List<List<Purchase>> }

// One table of shoppers serves the whole chain, so that nobody is in it twice. To that table, the
// same product in two stores is two products. This is how many it then has, counting the unlisted
// ones as one in each store.
pub fn code_count(store_count: Size, product_count: Size) -> Size {
  store_count * (product_count + 1)
}

// A code has 32 bits, and the table keeps one spare. That allows 20,000 stores of 200,000 products.
pub fn has_codes_for(store_count: Size, product_count: Size) -> Bool {
  i128(store_count) * (product_count + 1) < u32.max_value()
}

// Returns the table's code for a product in a store.
pub fn code_in_store(store: Size, product_code: Code, product_count: Size) -> Code {
  u32(store * (product_count + 1) + product_code)
}

// Returns the positions of the store and the product that a code stands for.
fn store_and_product(code: Code, product_count: Size) -> (Int, Int) {
  ((Int(code) - 1) / (product_count + 1), (Int(code) - 1) % (product_count + 1))
}

// Frees each page once it's used, so that the two aren't both in memory.
pub fn Chain.of(take pages: List<Page>, store_count: Size, product_count: Size) -> Chain {
  packing = Packing.of(code_count(store_count, product_count))
  var shoppers = Names.new(), by_store = List.filled(store_count, List<Purchase>())
  for page in take pages {
    first = shoppers.keys.size
    for entry in page.entries { shoppers.push(entry.key, page.long_names) }
    for (shopper, code) in page.purchases(packing) {
      (store, product) = store_and_product(code, product_count)
      by_store[store].push(Purchase { shopper: u32(first + shopper), product: u32(product) })
    }
  }

  Chain { product_count, shoppers, by_store }
}

// Returns the history that a file of just this store's rows would give.
pub fn Chain.history_of(self, store: Size) -> History {
  var purchases = copy @by_store[store]
  purchases.sort_by_int(purchase => purchase.shopper)
  baskets = purchases.chunks_by(purchase => purchase.shopper)
  History {
    product_count: @product_count,
    groups: baskets.chunks(capacity).map(part => @group_of(part)),
  }
}

// Each basket has all that one shopper bought in the store.
fn Chain.group_of(self, baskets: [[Purchase]]) -> Group {
  var shoppers = Names.new(), buyers = Builder.new(@product_count + 1)
  for number, basket in baskets {
    invariant shoppers.keys.size == number and buyers.size() == @product_count + 1
    invariant every product in 0..@product_count {
      every later in number..capacity { not buyers.has(product, later) }
    }

    shoppers.push(@shoppers.keys[basket[0].shopper], @shoppers.long_names)
    for purchase in basket { buyers.add(purchase.product, number) }
  }

  Group.new(shoppers, buyers.take_packed(0, @product_count))
}
