// Chooses a range for each of a chain's stores.
import parallel
import ./chain { Chain }
import ./search
import ./shelf { Conflict, Product, Range, Shelf }
import ./stores { Store }

pub type Plan = range(Range) | conflict(Conflict)

pub fn Plan.has_range(self) -> Bool { self is :range(_) }

pub fn Plan.stocks(self, product: Size) -> Bool {
  self is :range(range) and range.members.has(product)
}

pub spec fn Plan.has_products(self, count: Int) -> Bool {
  if self is :range(range) { range.products.size == count } else { true }
}

// Returns a plan for each store, in order. Most stores are too small to keep several cores busy, so
// each core takes its own.
pub fn choose(chain: Chain, products: [Product], stores: [Store]) -> List<Plan> {
  proved require products.size == chain.product_count
  claim every plan in result { plan.has_products(chain.product_count) }

  parallel.filled_by(stores.size, store => plan_for(chain, store, products, stores[store].shelf))
}

fn plan_for(chain: Chain, store: Size, products: [Product], shelf: Shelf) -> Plan {
  proved require products.size == chain.product_count
  claim result.has_products(chain.product_count)

  required = Range.of_required(products, shelf) catch conflict { return :conflict(conflict) }
  :range(search.choose(chain.history_of(store), required))
}
