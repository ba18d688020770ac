import random
import ./model { Basket, history_of, plain_reach, random_baskets, random_products }
import ./shelf { Conflict, Shelf }

// Returns the members, in ascending order, of the range chosen when no product is required.
fn chosen(widths: [Int], shelf: Shelf, baskets: [Basket]) -> List<Size> {
  products = widths.map(width => Product { name: "", width, is_required: false })
  choose(history_of(baskets, widths.size), Range.of_required(products, shelf)).members.sorted()
}

fn times(count: Size, basket: Basket) -> List<Basket> { List.filled(count, basket) }

test "a product with new shoppers beats a better seller with the same ones" {
  baskets = times(5, [0, 1]) + times(1, [0]) + times(2, [2])
  expect chosen([1, 1, 1], Shelf { width: 2 }, baskets) == [0, 2]
}

test "a swap mends the greedy choice" {
  baskets = times(2, [0, 1]) + times(2, [0, 2]) + times(1, [1]) + times(1, [2])
  expect chosen([1, 1, 1], Shelf { width: 2 }, baskets) == [1, 2]
}

test "several narrow products beat one wide one" {
  baskets = times(4, [0]) + times(2, [1]) + times(2, [2]) + times(2, [3])
  expect chosen([3, 1, 1, 1], Shelf { width: 3 }, baskets) == [1, 2, 3]
}

test "one wide product beats several narrow ones" {
  baskets = times(9, [0]) + times(2, [1]) + times(2, [2])
  expect chosen([10, 1, 1], Shelf { width: 10 }, baskets) == [0]
}

test "a product that others make needless is dropped" {
  baskets = times(2, [0, 1]) + times(2, [0, 2]) + times(1, [1]) + times(1, [2])
  expect chosen([1, 1, 1], Shelf { width: 3 }, baskets) == [1, 2]
}

test "a tie goes to the narrower product, and then to the earlier" {
  expect chosen([3, 2, 2], Shelf { width: 3 }, [[0, 1, 2]]) == [1]
}

test "if the two ways of filling the shelf do as well, the first is kept" {
  baskets = times(2, [0]) + times(1, [1]) + times(1, [2])
  expect chosen([4, 1, 3], Shelf { width: 4 }, baskets) == [0]
}

test "there may be no shoppers, products or room" {
  expect chosen([1], Shelf { width: 1 }, []).is_empty()
  expect chosen([], Shelf { width: 1 }, []).is_empty()
  expect chosen([1], Shelf { width: 0 }, [[0]]).is_empty()
  expect chosen([1], Shelf { width: 1, max_kinds: 0 }, [[0]]).is_empty()
}

test "the largest widths don't overflow" {
  most = Int.max_value()
  baskets = times(3, [0]) + times(2, [1])
  expect chosen([most, 1 << 55], Shelf { width: 1 << 55 }, baskets) == [1]
}

fn fits(products: [Product], shelf: Shelf, members: [Size]) -> Bool {
  members.sum(member => Int(products[member].width)) <= shelf.width
    and members.size <= (shelf.max_kinds else members.size)
}

test "the range is allowed and no single change reaches more, or there's a conflict" (seed: u64) {
  var rng = random.new(seed)
  product_count = 1 + rng.below(12)
  products = random_products(edit rng, product_count, required_one_in: 8, widest: 6)
  shelf = Shelf {
    width: rng.below(25),
    max_kinds: if rng.below(2) == 0 { rng.below(7) } else { none },
  }

  shoppers = rng.below(60)
  baskets = random_baskets(edit rng, shoppers, products.size)
  all: List<Size> = List.filled_by(products.size, product => product)
  required = all.filter(product => products[product].is_required)
  if not fits(products, shelf, required) {
    expect Range.of_required(products, shelf) fails Conflict { .. }
    return
  }

  members = choose(history_of(baskets, products.size), Range.of_required(products, shelf)).members
  expect fits(products, shelf, members) and Set.of(members).size == members.size
  expect required.all(product => members.has(product))

  // What's kept of the range is all of it, or all but one optional product.
  reached = plain_reach(baskets, members)
  var kept_lists: List<List<Size>> = [members]
  for removed in members.filter(member => not required.has(member)) {
    kept = members.filter(member => member != removed)
    expect plain_reach(baskets, kept) < reached
    kept_lists.push(kept)
  }

  for kept in kept_lists {
    for added in all {
      changed = kept + [added]
      if fits(products, shelf, changed) { expect plain_reach(baskets, changed) <= reached }
    }
  }
}

// The first version of `filled`, which counts every product again in each round.
fn plain_filled(baskets: [Basket], take range: Range, ranking: Ranking) -> Range {
  loop {
    product = best_addition(range, plain_newcomers(baskets, range), ranking) else return range
    range.apply(:add(product))
  }
}

fn plain_newcomers(baskets: [Basket], range: Range) -> List<Int> {
  reached = plain_reach(baskets, range.members)
  List.filled_by(range.products.size, at => plain_reach(baskets, range.members + [at]) - reached)
}

test "counting only the rivals fills the shelf as counting them all does" (
  seed: u64,
  ranking: Ranking,
) {
  var rng = random.new(seed)
  product_count = 1 + rng.below(12)

  // Only the fourth is required, so that it always fits.
  products = random_products(edit rng, product_count, required_one_in: 1)
    .map(product => Product { ..product, is_required: product.name == "p3" })

  shoppers = rng.below(30)
  baskets = random_baskets(edit rng, shoppers, products.size)
  history = history_of(baskets, products.size)
  start = Range.of_required(products, Shelf { width: 3 + rng.below(15) })
  coverage = Coverage.of(history, start.members)
  expect filled(start, coverage, plain_newcomers(baskets, start), ranking).members
    == plain_filled(baskets, start, ranking).members
}
