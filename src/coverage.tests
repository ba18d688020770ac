import random
import ./model { history_of, plain_losers, plain_reach, random_baskets }

const product_count = 7

fn expect_plain_counts(seed: u64, shoppers: Size) {
  var rng = random.new(seed)
  baskets = random_baskets(edit rng, shoppers, product_count)
  history = history_of(baskets, product_count)
  var products: List<Size> = List.filled_by(product_count, product => product)
  rng.shuffle(edit products)
  kinds = rng.below(product_count + 1)
  members = copy products[..kinds]

  before = plain_reach(baskets, members)
  expect reach(history, members) == before

  forecast = Forecast.of(history, members)
  for product in products[kinds..] {
    expect forecast.gain(:add(product)) == plain_reach(baskets, members + [product]) - before
  }

  by_slot = dependents(history, members)
  for slot, member in members {
    others = members.filter(other => other != member)
    expect by_slot[slot].list() == plain_losers(baskets, members, member)
    expect forecast.gain(:remove(slot)) == plain_reach(baskets, others) - before
    for product in products[kinds..] {
      after = plain_reach(baskets, others + [product])
      expect forecast.gain(:swap(slot, product)) == after - before
    }
  }
}

test "reach, dependents and the gain of every move match plain counts" (seed: u64, shoppers: u8) {
  expect_plain_counts(seed, shoppers)
}

test "they also match with enough shoppers for the vector code" {
  expect_plain_counts(u64(each(0..3)), each(2047, 2048, 4200))
}
