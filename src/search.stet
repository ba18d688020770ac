// Looks for a range that reaches many shoppers: fills the shelf greedily, and then makes the best
// single move until none helps.
import ./coverage { Coverage, Forecast }
import ./history { History }
import ./shelf { Move, Product, Range }

// Each way of filling the shelf has a blind spot that swaps can't mend. By shoppers, one wide
// product can crowd out several better narrow ones. By shoppers per width, one narrow product can
// block a much better wide one, or narrow ones can use up the kinds. So the search tries both.
type Ranking = shoppers | shoppers_per_width

// Returns the best range found, starting from `required`.
pub fn choose(history: History, required: Range) -> Range {
  claim result.products == required.products and result.shelf == required.shelf
  claim every move: Move {
    if result.permits(move) { Forecast.of(history, result.members).gain(move) <= 0 }
  }

  coverage = Coverage.of(history, required.members)
  newcomers = coverage.count_newcomers(List.filled_by(history.product_count, at => at))
  first = improved(history, filled(required, coverage, newcomers, :shoppers))
  second = improved(history, filled(required, coverage, newcomers, :shoppers_per_width))
  if merit(history, second) > merit(history, first) { second } else { first }
}

// Reach comes first, and spare width breaks a tie.
fn merit(history: History, range: Range) -> (Int, Int) {
  (Coverage.of(history, range.members).reach(), range.spare_width)
}

// Adds the best product that fits, again and again, while that reaches someone new.
//
// A product's newcomers only get fewer as the range grows. So an old count is an upper bound, and
// only the products that might be the best are counted again.
fn filled(
  take range: Range,
  take coverage: Coverage,
  take newcomers: List<Int>,
  ranking: Ranking,
) -> Range {
  claim result.products == old range.products and result.shelf == old range.shelf

  while best_addition(range, newcomers, ranking) is some(product) {
    range.apply(:add(product))
    coverage.add([product])

    favorite = best_addition(range, newcomers, ranking) else break
    newcomers[favorite] = coverage.count_newcomers([favorite])[0]
    rivals = rivals_of(favorite, range, newcomers, ranking)
    for at, count in coverage.count_newcomers(rivals) { newcomers[rivals[at]] = count }
  }

  range
}

fn Ranking.cost(self, product: Product) -> Int {
  match self {
    :shoppers => 1
    :shoppers_per_width => product.width
  }
}

// Returns the other products that could be added, and rank at least as high as the favorite.
fn rivals_of(favorite: Size, range: Range, newcomers: [Int], ranking: Ranking) -> List<Size> {
  favorite_cost = ranking.cost(range.products[favorite])
  var rivals = List<Size>()
  for product, gain in newcomers {
    cost = ranking.cost(range.products[product])
    is_rival = gain > 0 and i128(gain) * favorite_cost >= i128(newcomers[favorite]) * cost
    if is_rival and product != favorite and range.permits(:add(product)) { rivals.push(product) }
  }

  rivals
}

// Of products that rank equally, returns the first.
fn best_addition(range: Range, newcomers: [Int], ranking: Ranking) -> Size? {
  claim if result is some(product) { range.permits(:add(product)) }

  var best: Size? = none, best_gain = 0, best_cost = 1
  for product, gain in newcomers {
    cost = ranking.cost(range.products[product])
    is_better = i128(gain) * best_cost > i128(best_gain) * cost
    if is_better and range.permits(:add(product)) {
      (best, best_gain, best_cost) = (product, gain, cost)
    }
  }

  best
}

// This ends, because each move raises the range's merit.
fn improved(history: History, take range: Range) -> Range {
  claim result.products == old range.products and result.shelf == old range.shelf
  claim every move: Move {
    if result.permits(move) { Forecast.of(history, result.members).gain(move) <= 0 }
  }

  while best_move(range, Forecast.of(history, range.members)) is some(move) { range.apply(move) }

  range
}

// Returns the permitted move that raises the range's merit most, if any raises it. A move that only
// frees width counts, since the width may then hold something that reaches more shoppers.
fn best_move(range: Range, forecast: Forecast) -> Move? {
  claim if result is some(move) { range.permits(move) }
  claim if result is none {
    every move: Move {
      if range.permits(move) { forecast.gain(move) <= 0 }
    }
  }

  var best: Move? = none, best_change = (0, 0)
  moves = candidate_moves(range)
  for at, move in moves {
    invariant if best is none { best_change == (0, 0) }
    invariant if best is none {
      every seen in moves[..at] {
        if range.permits(seen) { forecast.gain(seen) <= 0 }
      }
    }

    if not range.permits(move) { continue }
    change = (forecast.gain(move), range.width_freed(move))
    if change > best_change { (best, best_change) = (move, change) }
  }

  best
}

fn candidate_moves(range: Range) -> List<Move> {
  claim every move: Move {
    if range.permits(move) { result.has(move) }
  }

  var moves = List<Move>()
  for slot in 0..range.members.size { moves.push(:remove(slot)) }

  for product in 0..range.products.size {
    invariant every move: Move {
      if is_before(move, range.members.size, product) { moves.has(move) }
    }

    moves.append(moves_that_stock(product, range.members.size))
  }

  moves
}

// Returns whether a move uses only these first slots and products.
spec fn is_before(move: Move, slot_count: Int, product_count: Int) -> Bool {
  match move {
    :add(product) => product < product_count
    :remove(slot) => slot < slot_count
    :swap(slot, product) => slot < slot_count and product < product_count
  }
}

fn moves_that_stock(product: Size, slot_count: Size) -> List<Move> {
  claim result.has(:add(product))
  claim every slot in 0..slot_count { result.has(:swap(slot, product)) }

  var moves: List<Move> = [:add(product)]
  for slot in 0..slot_count { moves.push(:swap(slot, product)) }
  moves
}
