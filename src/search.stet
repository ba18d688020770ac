// Looks for a range that reaches many shoppers: fills the shelf greedily, and then makes the best
// single move until none helps.
part proofs/search

import ./bitmap { capacity }
import ./coverage { Coverage, Forecast }
import ./history { History }
import ./shelf { Move, Product, Range, is_allowed, moved }

// Each way of filling the shelf has a blind spot that swaps can't mend. By shoppers, one wide
// product can crowd out several better narrow ones. By shoppers per width, one narrow product can
// block a much better wide one, or narrow ones can use up the kinds. So the search tries both.
type Ranking = shoppers | shoppers_per_width

// Returns the best range found, starting from `required`.
pub fn choose(history: History, required: Range) -> Range {
  proved require required.products.size == history.product_count
  claim never panics
  claim result.products == required.products and result.shelf == required.shelf
  claim terminates

  // No single swap or addition that keeps the shelf's rules would reach more shoppers.
  spec reach = history.plain_reach(result.members)
  claim every slot in 0..result.members.size {
    every product: Size {
      spec swapped = result.members.with_item_at(slot, product)
      if is_allowed(required.products, required.shelf, swapped) {
        history.plain_reach(swapped) <= reach
      }
    }
  } by {
    no_swap_helps(history, result, slot, product)
  }

  claim every product: Size {
    spec added = result.members + [product]
    if is_allowed(required.products, required.shelf, added) { history.plain_reach(added) <= reach }
  } by {
    no_addition_helps(history, result, product)
  }

  // If one would reach as many, its product isn't narrower.
  claim every slot, member in result.members {
    every product in 0..required.products.size {
      spec swapped = result.members.with_item_at(slot, product)
      if is_allowed(required.products, required.shelf, swapped)
          and history.plain_reach(swapped) == reach {
        required.products[product].width >= required.products[member].width
      }
    }
  } by {
    no_swap_helps(history, result, slot, product)
  }

  // No room goes to a product that isn't required, and that nobody would miss.
  claim every slot, member in result.members {
    required.products[member].is_required
      or history.plain_reach(result.members.without(slot)) < reach
  } by {
    no_removal_helps(history, result, slot)
  }

  coverage = Coverage.of(history, required.members)
  newcomers = coverage.count_newcomers(List.filled_by(history.product_count, at => at))
  first = improved(history, filled(required, coverage, newcomers, :shoppers))
  second = improved(history, filled(required, coverage, newcomers, :shoppers_per_width))
  if merit(history, second) > merit(history, first) { second } else { first }
}

// Reach comes first, and spare width breaks a tie.
fn merit(history: History, range: Range) -> (Int, Int) {
  proved require range.products.size == history.product_count
  claim never panics

  (Coverage.of(history, range.members).reach(), range.spare_width)
}

// Adds the best product that fits, again and again, while that reaches someone new.
//
// A product's newcomers only get fewer as the range grows. So an old count is an upper bound, and
// only the products that might be the best are counted again.
fn filled(
  take range: Range,
  take coverage: Coverage,
  take newcomers: List<Int>,
  ranking: Ranking,
) -> Range {
  proved require newcomers.size == range.products.size == coverage.history.product_count
  claim never panics
  claim result.products == old range.products and result.shelf == old range.shelf
  claim terminates

  while best_addition(range, newcomers, ranking) is some(product) {
    decreases range.spare_width

    range.apply(:add(product))
    coverage.add([product])

    favorite = best_addition(range, newcomers, ranking) else break
    newcomers[favorite] = coverage.count_newcomers([favorite])[0]
    rivals = rivals_of(favorite, range, newcomers, ranking)
    for at, count in coverage.count_newcomers(rivals) { newcomers[rivals[at]] = count }
  }

  range
}

fn Ranking.cost(self, product: Product) -> Int {
  match self {
    :shoppers => 1
    :shoppers_per_width => product.width
  }
}

// Returns the other products that could be added, and rank at least as high as the favorite.
fn rivals_of(favorite: Size, range: Range, newcomers: [Int], ranking: Ranking) -> List<Size> {
  claim every rival in result { rival < newcomers.size }

  favorite_cost = ranking.cost(range.products[favorite])
  var rivals = List<Size>()
  for product, gain in newcomers {
    cost = ranking.cost(range.products[product])
    is_rival = gain > 0 and i128(gain) * favorite_cost >= i128(newcomers[favorite]) * cost
    if is_rival and product != favorite and range.permits(:add(product)) { rivals.push(product) }
  }

  rivals
}

// Of products that rank equally, returns the first.
fn best_addition(range: Range, newcomers: [Int], ranking: Ranking) -> Size? {
  claim if result is some(product) { range.permits(:add(product)) }

  var best: Size? = none, best_gain = 0, best_cost = 1
  for product, gain in newcomers {
    cost = ranking.cost(range.products[product])
    is_better = i128(gain) * best_cost > i128(best_gain) * cost
    if is_better and range.permits(:add(product)) {
      (best, best_gain, best_cost) = (product, gain, cost)
    }
  }

  best
}

// A move helps if it reaches more shoppers, or as many with less width.
spec fn helps(history: History, range: Range, move: Move) -> Bool {
  spec gain = history.plain_reach(moved(range.members, move)) - history.plain_reach(range.members)
  range.permits(move) and (gain > 0 or (gain == 0 and range.width_freed(move) > 0))
}

spec fn is_settled(history: History, range: Range) -> Bool {
  every move: Move { not helps(history, range, move) }
}

// This ends, because each move raises the range's merit.
fn improved(history: History, take range: Range) -> Range {
  proved require range.products.size == history.product_count
  claim never panics
  claim result.products == old range.products and result.shelf == old range.shelf
  claim is_settled(history, result)
  claim terminates

  while best_move(range, Forecast.of(history, range.members)) is some(move) {
    decreases (
      history.groups.size * capacity - history.plain_reach(range.members),
      range.shelf.width - range.spare_width,
    )

    range.apply(move)
  }

  range
}

// Returns the permitted move that raises the range's merit most, if any raises it. A move that only
// frees width counts, since the width may then hold something that reaches more shoppers.
fn best_move(range: Range, forecast: Forecast) -> Move? {
  proved require is_forecast_of(forecast, range)
  claim if result is some(move) { helps(forecast.history, range, move) }
  claim if result is none { is_settled(forecast.history, range) }

  slot_count = range.members.size
  var best = Best {}
  for slot in 0..slot_count {
    invariant best.move is not none
      or every seen in 0..slot { not helps(forecast.history, range, :remove(seen)) }

    best.consider(range, forecast, :remove(slot))
  }

  for product in 0..range.products.size {
    invariant best.move is not none or every move: Move {
      if is_before(move, slot_count, product) { not helps(forecast.history, range, move) }
    }

    if not range.members.has(product) { best.consider_stocking(range, forecast, product) }
  }

  best.move
}

spec fn is_forecast_of(forecast: Forecast, range: Range) -> Bool {
  forecast.members == range.members and forecast.history.product_count == range.products.size
}

// The first of the best moves so far, with the shoppers that it gains and the width that it frees.
type Best { move: Move? = none, change: (Int, Int) = (0, 0) }

spec fn Best.is_sound(self, history: History, range: Range) -> Bool {
  @change >= (0, 0)
    and if @move is some(move) { helps(history, range, move) } else { @change == (0, 0) }
}

inline fn Best.consider(edit self, range: Range, forecast: Forecast, move: Move) {
  proved require is_forecast_of(forecast, range) and @is_sound(forecast.history, range)
  proved require is_before(move, range.members.size, range.products.size)
  claim never panics
  claim @is_sound(forecast.history, range)
  claim if @move is none {
    old @move is none and not helps(forecast.history, range, move)
  }

  // `permits` looks through the members, so it's only asked about a move that would be the best.
  change = (forecast.gain(move), range.width_freed(move))
  if change > @change and range.permits(move) { self = Best { move, change } }
}

fn Best.consider_stocking(edit self, range: Range, forecast: Forecast, product: Size) {
  proved require is_forecast_of(forecast, range) and @is_sound(forecast.history, range)
  proved require product < range.products.size
  claim never panics
  claim @is_sound(forecast.history, range)
  claim if @move is none {
    old @move is none
      and not helps(forecast.history, range, :add(product))
      and every slot in 0..range.members.size {
        not helps(forecast.history, range, :swap(slot, product))
      }
  }

  @consider(range, forecast, :add(product))
  for slot in 0..range.members.size { @consider(range, forecast, :swap(slot, product)) }
}

// Returns whether a move uses only these first slots and products.
spec fn is_before(move: Move, slot_count: Int, product_count: Int) -> Bool {
  match move {
    :add(product) => product < product_count
    :remove(slot) => slot < slot_count
    :swap(slot, product) => slot < slot_count and product < product_count
  }
}
