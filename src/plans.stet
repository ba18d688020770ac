// Chooses a range for each of a chain's stores.
part proofs/plans

import parallel
import ./candidates { Candidates }
import ./chain { Chain }
import ./history { Group, History }
import ./search
import ./shelf {
  Conflict, Product, Range, Shelf, has_no_repeats, is_allowed, required_fit, required_width,
  width_of,
}
import ./store_history { history_in }
import ./stores { Store }

// `chosen` is a range of the candidates, so its members are their numbers. `stocked` has the same
// products in the same order, by their positions in the chain's list.
pub type StoreRange {
  pub readonly candidates: Candidates,
  pub readonly chosen: Range,
  pub readonly stocked: List<Size>,
}
  claim @chosen.products.size == @candidates.count()
  claim @stocked.size == @chosen.members.size and has_no_repeats(@stocked)
  claim every slot, product in @stocked { product == @candidates.positions[@chosen.members[slot]] }

pub type Plan = range(StoreRange) | conflict(Conflict)

pub fn Plan.has_range(self) -> Bool { self is :range(_) }

pub fn Plan.stocks(self, product: Size) -> Bool {
  self is :range(range) and range.stocked.has(product)
}

// Returns a plan for each store, in order. Most stores are too small to keep several cores busy, so
// each core takes its own.
pub fn choose(chain: Chain, products: [Product], stores: [Store]) -> List<Plan> {
  proved require products.size == chain.product_count
  claim result.size == stores.size
  claim every store, plan in result { plan.is_for(chain, store, products, stores[store].shelf) }

  required = required_positions(products)
  parallel.filled_by(
    stores.size,
    store => plan_for(chain, store, products, required, stores[store].shelf),
  )
}

fn plan_for(
  chain: Chain,
  store: Size,
  products: [Product],
  required: Set<Size>,
  shelf: Shelf,
) -> Plan {
  proved require products.size == chain.product_count and are_required(required, products)
  claim result.is_for(chain, store, products, shelf)

  candidates = Candidates.of(chain.sold_in(store).union(required))
  selected = candidates.among(products)
  proof same_required(candidates.positions, selected, products)
  start = Range.of_required(selected, shelf) catch conflict { return :conflict(conflict) }

  history = history_in(chain, store, candidates)
  chosen = search.choose(history, start)
  stocked = chosen.members.map(number => candidates.positions[number])
  proof same_rules(candidates.positions, selected, products, shelf, chosen.members, stocked)
  range = StoreRange { candidates, chosen, stocked }
  proof is_settled_for_all(history, range, products)
  :range(range)
}

fn required_positions(products: [Product]) -> Set<Size> {
  claim are_required(result, products)

  var positions = Set<Size>()
  for at, product in products {
    if product.is_required { positions.add(at) }
  }

  positions
}

// The rest says what a plan promises.

pub spec fn Plan.is_for(
  self,
  chain: Chain,
  store: Size,
  products: [Product],
  shelf: Shelf,
) -> Bool {
  :range(range) = self else return @suits(products, shelf)
  history = history_in(chain, store, range.candidates)
  start = Range.of_required(range.chosen.products, shelf) catch _ { return false }

  // The range is the one that the search gives for that store's history and shelf alone. No store
  // pays for a product that it has no use for, and leaving those out loses nothing.
  @suits(products, shelf)
    and range.chosen == search.choose(history, start)
    and are_candidates(range.candidates, chain, store, products)
    and range.is_settled(history, products)
}

// It's a range that keeps this shelf's rules, unless there can't be one.
pub spec fn Plan.suits(self, products: [Product], shelf: Shelf) -> Bool {
  match self {
    :range(range) => required_fit(products, shelf)
      and range.candidates.are(range.chosen.products, products)
      and range.chosen.shelf == shelf
      and is_allowed(products, shelf, range.stocked)
    :conflict(conflict) => not required_fit(products, shelf) and conflict.shelf == shelf
  }
}

spec fn are_required(positions: Set<Size>, products: [Product]) -> Bool {
  every at: Size {
    positions.has(at) == (at < products.size and products[at].is_required)
  }
}

// They're the products that the store sold, and the required ones.
spec fn are_candidates(
  candidates: Candidates,
  chain: Chain,
  store: Size,
  products: [Product],
) -> Bool {
  every at: Size {
    candidates.positions.has(at)
      == (at < products.size and (products[at].is_required or chain.has_sold(store, at)))
  }
}

// The number of a store's shoppers who bought any of these listed products. Nobody there bought one
// that isn't a candidate.
spec fn reach_of(history: History, candidates: Candidates, stocked: [Size]) -> Int {
  history.plain_count((group, shopper) => has_choice(group, candidates, shopper, stocked))
}

spec fn has_choice(group: Group, candidates: Candidates, shopper: Int, stocked: [Size]) -> Bool {
  any number in 0..candidates.count() {
    stocked.has(candidates.positions[number]) and group.buyers.has(number, shopper)
  }
}

// No swap or addition of any listed product would help, whether or not it's a candidate.
spec fn StoreRange.is_settled(self, history: History, products: [Product]) -> Bool {
  reach_of(history, @candidates, @stocked) == history.plain_reach(@chosen.members)
    and (every slot in 0..@stocked.size {
      every product: Size { @resists_swap(history, products, slot, product) }
    })
    and every product: Size { @resists_addition(history, products, product) }
}

// If it's allowed, it reaches fewer shoppers, or as many with a product that isn't narrower.
spec fn StoreRange.resists_swap(
  self,
  history: History,
  products: [Product],
  slot: Size,
  product: Size,
) -> Bool {
  require slot < @stocked.size

  spec swapped = @stocked.with_item_at(slot, product)
  spec gain = reach_of(history, @candidates, swapped) - history.plain_reach(@chosen.members)
  if is_allowed(products, @chosen.shelf, swapped) {
    gain < 0
      or (gain == 0 and products[product].width >= @chosen.products[@chosen.members[slot]].width)
  } else {
    true
  }
}

spec fn StoreRange.resists_addition(
  self,
  history: History,
  products: [Product],
  product: Size,
) -> Bool {
  spec added = @stocked + [product]
  not is_allowed(products, @chosen.shelf, added)
    or reach_of(history, @candidates, added) <= history.plain_reach(@chosen.members)
}
