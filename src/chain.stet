// Who has bought what, in which of a chain's stores.
import ./baskets { Packing }
import ./codes { chain_code_count, store_and_product }
import ./names { Names }
import ./shopper_page { Page }

// `shopper` is a position in the chain's shoppers, and `product` one in the list of products. All
// products that are unlisted or ruled out share the position after the last.
pub data Purchase { shopper: u32, product: u32 }

// A shopper is in `shoppers` once, however many stores they use. A store may have a purchase twice.
pub data Chain { product_count: Size, shoppers: Names, by_store: List<List<Purchase>> }

// Sorts the table's purchases into stores. It frees each page once it's used, so that the two
// aren't both in memory.
pub fn Chain.of(take pages: List<Page>, store_count: Size, product_count: Size) -> Chain {
  packing = Packing.of(chain_code_count(store_count, product_count))
  var shoppers = Names.new(), by_store = List.filled(store_count, List<Purchase>())
  for page in take pages {
    first = shoppers.keys.size
    for entry in page.entries { shoppers.push(entry.key, page.long_names) }
    for (shopper, code) in page.purchases(packing) {
      (store, product) = store_and_product(code, product_count)
      by_store[store].push(Purchase { shopper: u32(first + shopper), product: u32(product) })
    }
  }

  Chain { product_count, shoppers, by_store }
}

// Returns the position of each listed product that the store sold.
pub fn Chain.sold_in(self, store: Size) -> Set<Size> {
  claim every product: Size { result.has(product) == @has_sold(store, product) }

  var sold = Set<Size>()
  for purchase in @by_store[store] {
    if purchase.product < @product_count { sold.add(purchase.product) }
  }

  sold
}

pub spec fn Chain.has_sold(self, store: Size, product: Size) -> Bool {
  store < @by_store.size
    and product < @product_count
    and any purchase in @by_store[store] { purchase.product == product }
}
