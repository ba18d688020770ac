// Chooses a range for each of a chain's stores.
import parallel
import ./chain { Chain }
import ./search
import ./shelf { Conflict, Product, Range, Shelf, is_allowed, required_fit }
import ./stores { Store }

pub type Plan = range(Range) | conflict(Conflict)

pub fn Plan.has_range(self) -> Bool { self is :range(_) }

pub fn Plan.stocks(self, product: Size) -> Bool {
  self is :range(range) and range.members.has(product)
}

pub spec fn Plan.has_products(self, count: Int) -> Bool {
  if self is :range(range) { range.products.size == count } else { true }
}

// It's a range that keeps this shelf's rules, unless there can't be one.
pub spec fn Plan.suits(self, products: [Product], shelf: Shelf) -> Bool {
  match self {
    :range(range) => required_fit(products, shelf)
      and range.products == products
      and range.shelf == shelf
      and is_allowed(products, shelf, range.members)
    :conflict(conflict) => not required_fit(products, shelf) and conflict.shelf == shelf
  }
}

// Returns a plan for each store, in order. Most stores are too small to keep several cores busy, so
// each core takes its own.
pub fn choose(chain: Chain, products: [Product], stores: [Store]) -> List<Plan> {
  proved require products.size == chain.product_count
  claim result.size == stores.size
  claim every store, plan in result { plan.suits(products, stores[store].shelf) }

  // Each range is the one that the search gives for that store's history and shelf alone.
  claim every store, plan in result {
    if plan is :range(range) {
      range
        == search.choose(chain.history_of(store), Range.of_required(products, stores[store].shelf))
    }
  }

  parallel.filled_by(stores.size, store => plan_for(chain, store, products, stores[store].shelf))
}

fn plan_for(chain: Chain, store: Size, products: [Product], shelf: Shelf) -> Plan {
  proved require products.size == chain.product_count
  claim result.suits(products, shelf)
  claim if result is :range(range) {
    range == search.choose(chain.history_of(store), Range.of_required(products, shelf))
  }

  required = Range.of_required(products, shelf) catch conflict { return :conflict(conflict) }
  :range(search.choose(chain.history_of(store), required))
}
