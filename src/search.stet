// Looks for a range that reaches many shoppers: fills the shelf greedily, and then makes the best
// single move until none helps.
import ./coverage { Forecast, count_newcomers, reach }
import ./history { History }
import ./shelf { Move, Range }

// Each way of filling the shelf has a blind spot that swaps can't mend. By shoppers, one wide
// product can crowd out several better narrow ones. By shoppers per width, one narrow product can
// block a much better wide one, or narrow ones can use up the kinds. So the search tries both.
type Ranking = shoppers | shoppers_per_width

// Returns the best range found, starting from `required`.
pub fn choose(history: History, required: Range) -> Range {
  first = improved(history, filled(history, required, :shoppers))
  second = improved(history, filled(history, required, :shoppers_per_width))
  if merit(history, second) > merit(history, first) { second } else { first }
}

// Reach comes first, and spare width breaks a tie.
fn merit(history: History, range: Range) -> (Int, Int) {
  (reach(history, range.members), range.spare_width)
}

// Adds the best product that fits, again and again, while that reaches someone new.
fn filled(history: History, take range: Range, ranking: Ranking) -> Range {
  while best_addition(range, count_newcomers(history, range.members), ranking) is some(product) {
    range.apply(:add(product))
  }

  range
}

// Of products that rank equally, returns the first.
fn best_addition(range: Range, newcomers: [Int], ranking: Ranking) -> Size? {
  var best: Size? = none, best_gain = 0, best_cost = 1
  for product, gain in newcomers {
    cost = match ranking {
      :shoppers => 1
      :shoppers_per_width => range.products[product].width
    }

    is_better = i128(gain) * best_cost > i128(best_gain) * cost
    if is_better and range.permits(:add(product)) {
      (best, best_gain, best_cost) = (product, gain, cost)
    }
  }

  best
}

// This ends, because each move raises the range's merit.
fn improved(history: History, take range: Range) -> Range {
  while best_move(range, Forecast.of(history, range.members)) is some(move) { range.apply(move) }

  range
}

// Returns the permitted move that raises the range's merit most, if any raises it. A move that only
// frees width counts, since the width may then hold something that reaches more shoppers.
fn best_move(range: Range, forecast: Forecast) -> Move? {
  var best: Move? = none, best_change = (0, 0)
  for move in candidate_moves(range) {
    if not range.permits(move) { continue }
    change = (forecast.gain(move), range.width_freed(move))
    if change > best_change { (best, best_change) = (move, change) }
  }

  best
}

fn candidate_moves(range: Range) -> List<Move> {
  var moves = List<Move>()
  for slot in 0..range.members.size { moves.push(:remove(slot)) }

  for product in 0..range.products.size {
    moves.push(:add(product))
    for slot in 0..range.members.size { moves.push(:swap(slot, product)) }
  }

  moves
}
