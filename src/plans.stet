// Chooses a range for each of a chain's stores.
import parallel
import ./candidates { Candidates }
import ./chain { Chain }
import ./search
import ./shelf { Conflict, Product, Range, Shelf, has_no_repeats, is_allowed, required_fit }
import ./stores { Store }

// `chosen` is a range of the candidates. `members` are its members' positions in the whole list.
pub type StoreRange {
  pub readonly candidates: Candidates,
  pub readonly chosen: Range,
  pub readonly members: List<Size>,
}
  claim @chosen.products.size == @candidates.count()
  claim @members.size == @chosen.members.size and has_no_repeats(@members)
  claim every slot, member in @members { member == @candidates.positions[@chosen.members[slot]] }

pub type Plan = range(StoreRange) | conflict(Conflict)

pub fn Plan.has_range(self) -> Bool { self is :range(_) }

pub fn Plan.stocks(self, product: Size) -> Bool {
  self is :range(range) and range.members.has(product)
}

// It's a range that keeps this shelf's rules, unless there can't be one.
pub spec fn Plan.suits(self, products: [Product], shelf: Shelf) -> Bool {
  match self {
    :range(range) => required_fit(products, shelf)
      and range.candidates.are(range.chosen.products, products)
      and range.chosen.shelf == shelf
      and is_allowed(products, shelf, range.members)
    :conflict(conflict) => not required_fit(products, shelf) and conflict.shelf == shelf
  }
}

// Returns a plan for each store, in order. Most stores are too small to keep several cores busy, so
// each core takes its own.
pub fn choose(chain: Chain, products: [Product], stores: [Store]) -> List<Plan> {
  proved require products.size == chain.product_count
  claim result.size == stores.size
  claim every store, plan in result { plan.suits(products, stores[store].shelf) }

  // Each range is the one that the search gives for that store's history and shelf alone.
  claim every store, plan in result {
    if plan is :range(range) {
      range.chosen == search.choose(
        chain.history_of(store, range.candidates),
        Range.of_required(range.chosen.products, stores[store].shelf),
      )
    }
  }

  required = required_positions(products)
  parallel.filled_by(stores.size, store => {
    // A product that the store never sold would reach nobody there.
    candidates = Candidates.of(chain.sold_in(store).union(required))
    plan_for(chain, store, candidates, products, stores[store].shelf)
  })
}

fn required_positions(products: [Product]) -> Set<Size> {
  var positions = Set<Size>()
  for at, product in products {
    if product.is_required { positions.add(at) }
  }

  positions
}

fn plan_for(
  chain: Chain,
  store: Size,
  take candidates: Candidates,
  products: [Product],
  shelf: Shelf,
) -> Plan {
  claim result.suits(products, shelf)
  claim if result is :range(range) {
    range.chosen == search.choose(
      chain.history_of(store, range.candidates),
      Range.of_required(range.chosen.products, shelf),
    )
  }

  required = Range.of_required(candidates.among(products), shelf) catch conflict {
    return :conflict(conflict)
  }

  chosen = search.choose(chain.history_of(store, candidates), required)
  members = chosen.members.map(number => candidates.positions[number])
  :range(StoreRange { candidates, chosen, members })
}
