// Looks for a range that reaches many shoppers: fills the shelf greedily, and then makes the best
// single move until none helps.
import ./coverage { Coverage, Forecast, count_newcomers }
import ./history { History }
import ./shelf { Move, Range }

// Each way of filling the shelf has a blind spot that swaps can't mend. By shoppers, one wide
// product can crowd out several better narrow ones. By shoppers per width, one narrow product can
// block a much better wide one, or narrow ones can use up the kinds. So the search tries both.
type Ranking = shoppers | shoppers_per_width

// Returns the best range found, starting from `required`.
pub fn choose(history: History, required: Range) -> Range {
  claim result.products == required.products and result.shelf == required.shelf
  claim every move: Move {
    if result.permits(move) { Forecast.of(history, result.members).gain(move) <= 0 }
  }

  first = improved(history, filled(history, required, :shoppers))
  second = improved(history, filled(history, required, :shoppers_per_width))
  if merit(history, second) > merit(history, first) { second } else { first }
}

// Reach comes first, and spare width breaks a tie.
fn merit(history: History, range: Range) -> (Int, Int) {
  (Coverage.of(history, range.members).reach(), range.spare_width)
}

// Adds the best product that fits, again and again, while that reaches someone new.
fn filled(history: History, take range: Range, ranking: Ranking) -> Range {
  claim result.products == old range.products and result.shelf == old range.shelf

  while best_addition(range, count_newcomers(history, range.members), ranking) is some(product) {
    range.apply(:add(product))
  }

  range
}

// Of products that rank equally, returns the first.
fn best_addition(range: Range, newcomers: [Int], ranking: Ranking) -> Size? {
  claim if result is some(product) { range.permits(:add(product)) }

  var best: Size? = none, best_gain = 0, best_cost = 1
  for product, gain in newcomers {
    cost = match ranking {
      :shoppers => 1
      :shoppers_per_width => range.products[product].width
    }

    is_better = i128(gain) * best_cost > i128(best_gain) * cost
    if is_better and range.permits(:add(product)) {
      (best, best_gain, best_cost) = (product, gain, cost)
    }
  }

  best
}

// This ends, because each move raises the range's merit.
fn improved(history: History, take range: Range) -> Range {
  claim result.products == old range.products and result.shelf == old range.shelf
  claim every move: Move {
    if result.permits(move) { Forecast.of(history, result.members).gain(move) <= 0 }
  }

  while best_move(range, Forecast.of(history, range.members)) is some(move) { range.apply(move) }

  range
}

// Returns the permitted move that raises the range's merit most, if any raises it. A move that only
// frees width counts, since the width may then hold something that reaches more shoppers.
fn best_move(range: Range, forecast: Forecast) -> Move? {
  claim if result is some(move) { range.permits(move) }
  claim if result is none {
    every move: Move {
      if range.permits(move) { forecast.gain(move) <= 0 }
    }
  }

  var best: Move? = none, best_change = (0, 0)
  moves = candidate_moves(range)
  for at, move in moves {
    invariant if best is none { best_change == (0, 0) }
    invariant if best is none {
      every seen in moves[..at] {
        if range.permits(seen) { forecast.gain(seen) <= 0 }
      }
    }

    if not range.permits(move) { continue }
    change = (forecast.gain(move), range.width_freed(move))
    if change > best_change { (best, best_change) = (move, change) }
  }

  best
}

fn candidate_moves(range: Range) -> List<Move> {
  claim every move: Move {
    if range.permits(move) { result.has(move) }
  }

  var moves = List<Move>()
  for slot in 0..range.members.size { moves.push(:remove(slot)) }

  for product in 0..range.products.size {
    invariant every move: Move {
      if is_before(move, range.members.size, product) { moves.has(move) }
    }

    moves.append(moves_that_stock(product, range.members.size))
  }

  moves
}

// Returns whether a move uses only these first slots and products.
spec fn is_before(move: Move, slot_count: Int, product_count: Int) -> Bool {
  match move {
    :add(product) => product < product_count
    :remove(slot) => slot < slot_count
    :swap(slot, product) => slot < slot_count and product < product_count
  }
}

fn moves_that_stock(product: Size, slot_count: Size) -> List<Move> {
  claim result.has(:add(product))
  claim every slot in 0..slot_count { result.has(:swap(slot, product)) }

  var moves: List<Move> = [:add(product)]
  for slot in 0..slot_count { moves.push(:swap(slot, product)) }
  moves
}
