// Why a range that's chosen among the candidates keeps its promises for the whole list.
part of plans

// `selected` is some of the products, in order, and has all the required ones.
spec fn is_selection(positions: [Size], selected: [Product], products: [Product]) -> Bool {
  selected.size == positions.size
    and (every j in 0..positions.size {
      every i in 0..j { positions[i] < positions[j] }
    })
    and (every number, position in positions {
      position < products.size and selected[number] == products[position]
    })
    and every at, product in products {
      if product.is_required { positions.has(at) }
    }
}

proof fn same_required(positions: [Size], selected: [Product], products: [Product]) {
  require is_selection(positions, selected, products)
  claim required_width(selected) == required_width(products)
  claim selected.count(product => product.is_required)
    == products.count(product => product.is_required)
  decreases products.size

  if products.size > 0 {
    kept = if positions.last() == products.size - 1 { positions.size - 1 } else { positions.size }
    same_required(positions[..kept], selected[..kept], products[..products.size - 1])
  }
}

// The two lists have the same products, by their numbers and by their positions.
spec fn are_same(positions: [Size], numbers: [Size], stocked: [Size]) -> Bool {
  numbers.size == stocked.size and every slot in 0..numbers.size {
    numbers[slot] < positions.size and stocked[slot] == positions[numbers[slot]]
  }
}

proof fn same_width(
  positions: [Size],
  selected: [Product],
  products: [Product],
  numbers: [Size],
  stocked: [Size],
) {
  require is_selection(positions, selected, products), are_same(positions, numbers, stocked)
  claim width_of(selected, numbers) == width_of(products, stocked)
  decreases numbers.size

  if numbers.size > 0 {
    same_width(
      positions,
      selected,
      products,
      numbers[..numbers.size - 1],
      stocked[..stocked.size - 1],
    )
  }
}

proof fn same_rules(
  positions: [Size],
  selected: [Product],
  products: [Product],
  shelf: Shelf,
  numbers: [Size],
  stocked: [Size],
) {
  require is_selection(positions, selected, products), are_same(positions, numbers, stocked)
  claim is_allowed(selected, shelf, numbers) == is_allowed(products, shelf, stocked)

  same_width(positions, selected, products, numbers, stocked)
}

proof fn same_reach(history: History, candidates: Candidates, numbers: [Size], stocked: [Size]) {
  require every number in 0..candidates.count() {
    numbers.has(number) == stocked.has(candidates.positions[number])
  }

  require history.product_count == candidates.count()
  claim reach_of(history, candidates, stocked) == history.plain_reach(numbers)
}

// The search's promises, for the candidates alone.
spec fn is_settled_among(history: History, range: Range) -> Bool {
  spec reach = history.plain_reach(range.members)
  (every slot, member in range.members {
    every number: Size {
      spec swapped = range.members.with_item_at(slot, number)
      if is_allowed(range.products, range.shelf, swapped) {
        history.plain_reach(swapped) < reach
          or (history.plain_reach(swapped) == reach
            and range.products[number].width >= range.products[member].width)
      }
    }
  })
    and (every number: Size {
      spec added = range.members + [number]
      if is_allowed(range.products, range.shelf, added) { history.plain_reach(added) <= reach }
    })
    and every slot, member in range.members {
      range.products[member].is_required or history.plain_reach(range.members.without(slot)) < reach
    }
}

spec fn StoreRange.is_from(self, history: History, products: [Product]) -> Bool {
  history.product_count == @candidates.count()
    and is_selection(@candidates.positions, @chosen.products, products)
    and is_settled_among(history, @chosen)
}

// Swapping in a product that isn't a candidate reaches no more than dropping the member does.
proof fn no_swap_helps(
  history: History,
  range: StoreRange,
  products: [Product],
  slot: Size,
  product: Size,
) {
  require range.is_from(history, products), slot < range.stocked.size
  claim range.resists_swap(history, products, slot, product)

  spec (candidates, chosen) = (range.candidates, range.chosen)
  spec swapped = range.stocked.with_item_at(slot, product)
  if is_allowed(products, chosen.shelf, swapped) {
    if candidates.positions.find(product) is some(number) {
      spec numbers = chosen.members.with_item_at(slot, number)
      same_rules(candidates.positions, chosen.products, products, chosen.shelf, numbers, swapped)
      same_reach(history, candidates, numbers, swapped)
    } else {
      prove not products[range.stocked[slot]].is_required
      same_reach(history, candidates, chosen.members.without(slot), swapped)
    }
  }
}

proof fn no_addition_helps(
  history: History,
  range: StoreRange,
  products: [Product],
  product: Size,
) {
  require range.is_from(history, products)
  claim range.resists_addition(history, products, product)

  spec (candidates, chosen) = (range.candidates, range.chosen)
  spec added = range.stocked + [product]
  if candidates.positions.find(product) is some(number) {
    same_rules(
      candidates.positions,
      chosen.products,
      products,
      chosen.shelf,
      chosen.members + [number],
      added,
    )
    same_reach(history, candidates, chosen.members + [number], added)
  } else {
    same_reach(history, candidates, chosen.members, added)
  }
}

proof fn is_settled_for_all(history: History, range: StoreRange, products: [Product]) {
  require range.is_from(history, products)
  claim range.is_settled(history, products)

  same_reach(history, range.candidates, range.chosen.members, range.stocked)
  prove every slot in 0..range.stocked.size {
    every product: Size { range.resists_swap(history, products, slot, product) }
  } by {
    no_swap_helps(history, range, products, slot, product)
  }

  prove every product: Size { range.resists_addition(history, products, product) } by {
    no_addition_helps(history, range, products, product)
  }
}
