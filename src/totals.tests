import random
import ./model { Sale, chain_of, plain_chain_reach, random_products, random_sales }
import ./shelf { Product, Shelf }
import ./stores { Store }

fn store_of(width: Size) -> Store { Store { name: "", shelf: Shelf { width } } }

test "nobody is reached through a purchase in one store and a range in another" {
  products = List.filled_by(2, at => Product { name: "{at}", width: 1, is_required: false })
  sales: List<Sale> = [
    Sale { store: 0, shopper: "both", product: 0 },
    Sale { store: 0, shopper: "first", product: 0 },
    Sale { store: 0, shopper: "unlucky", product: 1 },
    Sale { store: 1, shopper: "both", product: 1 },
    Sale { store: 1, shopper: "second", product: 1 },
    Sale { store: 1, shopper: "unlucky", product: 0 },
  ]
  chain = chain_of(sales, 2, 2)
  chosen = plans.choose(chain, products, [store_of(1), store_of(1)])
  expect chosen[0].stocks(0) and chosen[1].stocks(1)
  expect Totals.of(chain, chosen) == Totals { reach: 3, dependents: [1, 1] }
}

test "the chain's numbers are plain counts of different shoppers" (seed: u64) {
  var rng = random.new(seed)
  product_count = rng.below(6)
  products = random_products(edit rng, product_count, required_one_in: 6)
  stores = List.filled_by(1 + rng.below(4), _ => store_of(rng.below(7)))
  count = rng.below(50)
  sales = random_sales(edit rng, count, stores.size, 12, products.size)

  chain = chain_of(sales, stores.size, products.size)
  chosen = plans.choose(chain, products, stores)
  ranges = chosen.map(plan => if plan is :range(range) { copy range.stocked } else { List<Size>() })
  reach = plain_chain_reach(sales, ranges)
  dependents = List.filled_by(products.size, removed => {
    reach
      - plain_chain_reach(sales, ranges.map(members => members.filter(member => member != removed)))
  })

  expect Totals.of(chain, chosen) == Totals { reach, dependents }
}
