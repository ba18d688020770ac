// Counts whom a chain's ranges reach between them. The stores' own counts can't be added up, since
// a shopper may use several stores.
import ./chain { Chain }
import ./plans { Plan }

// `dependents` says, for each product, how many shoppers would no longer be reached if every store
// removed it.
pub data Totals { reach: Int, dependents: List<Int> }

// The different products that a shopper has bought in a store that stocks them.
type Choices = nothing | only(u32) | several

fn Choices.add(edit self, product: u32) {
  self = if self == :nothing or self == :only(product) { :only(product) } else { :several }
}

pub fn Totals.of(chain: Chain, plans: [Plan]) -> Totals {
  var reach = 0, dependents = List.filled(chain.product_count, 0)
  for choices in choices_by_shopper(chain, plans) {
    if choices != :nothing { reach += 1 }
    if choices is :only(product) { dependents[product] += 1 }
  }

  Totals { reach, dependents }
}

fn choices_by_shopper(chain: Chain, plans: [Plan]) -> List<Choices> {
  var by_shopper = List.filled(chain.shoppers.keys.size, Choices.nothing)
  for store, plan in plans {
    for purchase in chain.by_store[store] {
      if plan.stocks(purchase.product) { by_shopper[purchase.shopper].add(purchase.product) }
    }
  }

  by_shopper
}
