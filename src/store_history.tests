import random
import ./model {
  Basket, Sale, buyer_names, chain_of, named_history, random_sales, shopper_names, whole_history,
}

fn expect_plain_history(sales: [Sale], stores: Size, products: Size) {
  chain = chain_of(sales, stores, products)
  for store in 0..stores {
    var baskets = Map<Text, Basket>()
    for sale in sales {
      if sale.store == store { baskets.get_or_insert(sale.shopper, []).push(sale.product) }
    }

    history = whole_history(chain, store)
    plain = named_history(baskets.keys(), baskets.values(), products + 1)
    expect history.product_count == products and shopper_names(history) == baskets.keys().sorted()
    for product in 0..products {
      expect buyer_names(history, product) == buyer_names(plain, product)
    }

    candidates = Candidates.of(chain.sold_in(store))
    of_sold = history_in(chain, store, candidates)
    expect shopper_names(of_sold) == shopper_names(history)
    for product in 0..products {
      number = candidates.positions.find(product)
      expect buyer_names(plain, product) == (number.map(at => buyer_names(of_sold, at)) else [])
    }
  }
}

test "a store's history has its own shoppers and purchases, and no other store's" (seed: u64) {
  var rng = random.new(seed)
  (stores, products) = (1 + rng.below(4), rng.below(5))
  count = rng.below(60)
  expect_plain_history(random_sales(edit rng, count, stores, 12, products), stores, products)
}

test "a store may have more shoppers than a group holds" {
  var rng = random.new(1)
  sales = random_sales(edit rng, 16_000, 1, 12_000, 2)
  expect whole_history(chain_of(sales, 1, 2), 0).groups.size == 2
  expect_plain_history(sales, 1, 2)
}
