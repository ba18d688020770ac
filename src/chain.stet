// Who has bought what, in which of a chain's stores.
import ./bitmap { Builder, capacity }
import ./history { Group, History }
import ./names { Names }

// `shopper` is a position in the chain's shoppers, and `product` one in the list of products. All
// unlisted products share the position after the last.
pub data Purchase { shopper: u32, product: u32 }

// A shopper is in `shoppers` once, however many stores they use. A store may have a purchase twice.
pub data Chain { product_count: Size, shoppers: Names, by_store: List<List<Purchase>> }

// Returns the history that a file of just this store's rows would give.
pub fn Chain.history_of(self, store: Size) -> History {
  var purchases = copy @by_store[store]
  purchases.sort_by_int(purchase => purchase.shopper)
  baskets = purchases.chunks_by(purchase => purchase.shopper)
  History {
    product_count: @product_count,
    groups: baskets.chunks(capacity).map(part => @group_of(part)),
  }
}

// Each basket has all that one shopper bought in the store.
fn Chain.group_of(self, baskets: [[Purchase]]) -> Group {
  var shoppers = Names.new(), buyers = Builder.new(@product_count + 1)
  for number, basket in baskets {
    shoppers.push(@shoppers.keys[basket[0].shopper], @shoppers.long_names)
    for purchase in basket { buyers.add(purchase.product, number) }
  }

  Group.new(shoppers, buyers.take_packed(0, @product_count))
}
