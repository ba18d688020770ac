import random
import ./bitmap { capacity }
import ./model { history_of, plain_losers, plain_reach, random_baskets }

fn all_dependents(coverage: Coverage, member: Size) -> List<Size> {
  var shoppers = List<Size>()
  for group, dependents in coverage.dependents(member) {
    for shopper in dependents { shoppers.push(group * capacity + shopper) }
  }

  shoppers
}

fn expect_plain_counts(seed: u64, shoppers: Size, product_count: Size = 7) {
  var rng = random.new(seed)
  baskets = random_baskets(edit rng, shoppers, product_count)
  history = history_of(baskets, product_count)
  var products: List<Size> = List.filled_by(product_count, product => product)
  rng.shuffle(edit products)
  kinds = rng.below(product_count + 1)
  members = copy products[..kinds]

  before = plain_reach(baskets, members)
  coverage = Coverage.of(history, members)
  expect coverage.reach() == before

  forecast = Forecast.of(history, members)
  newcomers = coverage.count_newcomers(products)
  for product in products[kinds..] {
    expect forecast.gain(:add(product)) == plain_reach(baskets, members + [product]) - before
  }

  expect newcomers == products.map(product => forecast.gain(:add(product)))

  for slot, member in members {
    others = members.filter(other => other != member)
    losers = plain_losers(baskets, members, member)
    expect all_dependents(coverage, member) == losers
    expect coverage.count_dependents(member) == losers.size
    expect forecast.gain(:remove(slot)) == plain_reach(baskets, others) - before
    for product in products[kinds..] {
      after = plain_reach(baskets, others + [product])
      expect forecast.gain(:swap(slot, product)) == after - before
    }
  }
}

test "reach, dependents and the gain of every move match plain counts" (seed: u64, shoppers: u8) {
  expect_plain_counts(seed, shoppers)
}

test "they also match with enough shoppers for the vector code" {
  expect_plain_counts(u64(each(0..3)), each(2047, 2048, 4200))
}

test "they also match across groups of shoppers" {
  expect_plain_counts(u64(each(1..3)), each(capacity, 2 * capacity + 5))
}

test "they also match with more members than a band has lanes" (seed: u64) {
  expect_plain_counts(seed, 40, product_count: 2 * band_size + 5)
}
