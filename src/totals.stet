// Counts whom a chain's ranges reach between them. The stores' own counts can't be added up, since
// a shopper may use several stores.
import ./chain { Chain, Purchase }
import ./plans { Plan }

// `dependents` says, for each product, how many shoppers would no longer be reached if every store
// removed it.
pub data Totals { reach: Int, dependents: List<Int> }

// The shopper bought the product in a store whose own range has it.
spec fn is_choice(chain: Chain, plans: [Plan], shopper: Int, product: u32) -> Bool {
  any store in 0..min(plans.size, chain.by_store.size) {
    plans[store] is :range(range)
      and range.stocked.has(product)
      and has_bought(chain.by_store[store], shopper, product)
  }
}

spec fn has_bought(purchases: [Purchase], shopper: Int, product: u32) -> Bool {
  any purchase in purchases { purchase.shopper == shopper and purchase.product == product }
}

spec fn is_reached(chain: Chain, plans: [Plan], shopper: Int) -> Bool {
  any product: u32 { is_choice(chain, plans, shopper, product) }
}

spec fn is_reached_without(chain: Chain, plans: [Plan], shopper: Int, removed: Int) -> Bool {
  any product: u32 {
    product != removed and is_choice(chain, plans, shopper, product)
  }
}

// These two try each of the chain's shoppers once.
pub spec fn plain_reach(chain: Chain, plans: [Plan]) -> Int {
  range_list(0, chain.shoppers.keys.size).count(shopper => is_reached(chain, plans, shopper))
}

pub spec fn plain_dependents(chain: Chain, plans: [Plan], product: Int) -> Int {
  range_list(0, chain.shoppers.keys.size).count(shopper => {
    is_reached(chain, plans, shopper) and not is_reached_without(chain, plans, shopper, product)
  })
}

// The different products that a shopper has bought in a store that stocks them.
type Choices = nothing | only(u32) | several

// `is_in` says which products they are.
spec fn Choices.are(self, is_in: fn(u32) -> Bool) -> Bool {
  match self {
    :nothing => every product: u32 { not is_in(product) }
    :only(one) => is_in(one) and every product: u32 { product == one or not is_in(product) }
    :several => any one: u32 {
      any other: u32 { one != other and is_in(one) and is_in(other) }
    }
  }
}

fn Choices.add(edit self, product: u32) {
  self = if self == :nothing or self == :only(product) { :only(product) } else { :several }
}

pub fn Totals.of(chain: Chain, plans: [Plan]) -> Totals {
  claim result.reach == plain_reach(chain, plans)
  claim result.dependents.size == chain.product_count
  claim every product, count in result.dependents {
    count == plain_dependents(chain, plans, product)
  }

  var reach = 0, dependents = List.filled(chain.product_count, 0)
  for done, choices in choices_by_shopper(chain, plans) {
    invariant every product, count in dependents {
      count == range_list(0, done).count(shopper => {
        is_reached(chain, plans, shopper) and not is_reached_without(chain, plans, shopper, product)
      })
    }

    if choices != :nothing { reach += 1 }
    if choices is :only(product) { dependents[product] += 1 }
  }

  Totals { reach, dependents }
}

fn choices_by_shopper(chain: Chain, plans: [Plan]) -> List<Choices> {
  claim result.size == chain.shoppers.keys.size
  claim every shopper, choices in result {
    choices.are(product => is_choice(chain, plans, shopper, product))
  }

  var by_shopper = List.filled(chain.shoppers.keys.size, Choices.nothing)
  for store, plan in plans {
    invariant every shopper, choices in by_shopper {
      choices.are(product => is_choice(chain, plans[..store], shopper, product))
    }

    purchases = chain.by_store[store]
    for done, purchase in purchases {
      invariant every shopper, choices in by_shopper {
        choices.are(product => {
          is_choice(chain, plans[..store], shopper, product)
            or (plan.stocks(product) and has_bought(purchases[..done], shopper, product))
        })
      }

      if plan.stocks(purchase.product) { by_shopper[purchase.shopper].add(purchase.product) }
    }
  }

  by_shopper
}
