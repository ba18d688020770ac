// Why a range that's chosen among the candidates keeps its promises for the whole list.
part of plans

// `selected` is some of the listed products, in order, and has all the required ones.
spec fn is_selection(positions: [Size], selected: [Product], listed: [Product]) -> Bool {
  selected.size == positions.size
    and (every j in 0..positions.size {
      every i in 0..j { positions[i] < positions[j] }
    })
    and (every number, position in positions {
      position < listed.size and selected[number] == listed[position]
    })
    and every at, product in listed {
      if product.is_required { positions.has(at) }
    }
}

proof fn same_required(positions: [Size], selected: [Product], listed: [Product]) {
  require is_selection(positions, selected, listed)
  claim required_width(selected) == required_width(listed)
  claim selected.count(product => product.is_required)
    == listed.count(product => product.is_required)
  decreases listed.size

  if listed.size > 0 {
    kept = if positions.last() == listed.size - 1 { positions.size - 1 } else { positions.size }
    same_required(positions[..kept], selected[..kept], listed[..listed.size - 1])
  }
}

// The two lists have the same products, by their numbers and by their positions.
spec fn are_same(positions: [Size], numbers: [Size], members: [Size]) -> Bool {
  numbers.size == members.size and every slot in 0..numbers.size {
    numbers[slot] < positions.size and members[slot] == positions[numbers[slot]]
  }
}

proof fn same_width(
  positions: [Size],
  selected: [Product],
  listed: [Product],
  numbers: [Size],
  members: [Size],
) {
  require is_selection(positions, selected, listed), are_same(positions, numbers, members)
  claim width_of(selected, numbers) == width_of(listed, members)
  decreases numbers.size

  if numbers.size > 0 {
    same_width(
      positions,
      selected,
      listed,
      numbers[..numbers.size - 1],
      members[..members.size - 1],
    )
  }
}

proof fn same_rules(
  positions: [Size],
  selected: [Product],
  listed: [Product],
  shelf: Shelf,
  numbers: [Size],
  members: [Size],
) {
  require is_selection(positions, selected, listed), are_same(positions, numbers, members)
  claim is_allowed(selected, shelf, numbers) == is_allowed(listed, shelf, members)

  same_width(positions, selected, listed, numbers, members)
}

proof fn same_reach(history: History, candidates: Candidates, numbers: [Size], members: [Size]) {
  require every number in 0..candidates.count() {
    numbers.has(number) == members.has(candidates.positions[number])
  }

  require history.product_count == candidates.count()
  claim reach_of(history, candidates, members) == history.plain_reach(numbers)
}

// The search's promises, for the candidates alone.
spec fn is_settled_among(history: History, range: Range) -> Bool {
  spec reach = history.plain_reach(range.members)
  (every slot, member in range.members {
    every number: Size {
      spec swapped = range.members.with_item_at(slot, number)
      if is_allowed(range.products, range.shelf, swapped) {
        history.plain_reach(swapped) < reach
          or (history.plain_reach(swapped) == reach
            and range.products[number].width >= range.products[member].width)
      }
    }
  })
    and (every number: Size {
      spec added = range.members + [number]
      if is_allowed(range.products, range.shelf, added) { history.plain_reach(added) <= reach }
    })
    and every slot, member in range.members {
      range.products[member].is_required or history.plain_reach(range.members.without(slot)) < reach
    }
}

spec fn StoreRange.is_from(self, history: History, listed: [Product]) -> Bool {
  history.product_count == @candidates.count()
    and is_selection(@candidates.positions, @chosen.products, listed)
    and is_settled_among(history, @chosen)
}

// Swapping in a product that isn't a candidate reaches no more than dropping the member does.
proof fn no_swap_helps(
  history: History,
  range: StoreRange,
  listed: [Product],
  slot: Size,
  product: Size,
) {
  require range.is_from(history, listed), slot < range.members.size
  claim range.resists_swap(history, listed, slot, product)

  spec (candidates, chosen) = (range.candidates, range.chosen)
  spec swapped = range.members.with_item_at(slot, product)
  if is_allowed(listed, chosen.shelf, swapped) {
    if candidates.positions.find(product) is some(number) {
      spec numbers = chosen.members.with_item_at(slot, number)
      same_rules(candidates.positions, chosen.products, listed, chosen.shelf, numbers, swapped)
      same_reach(history, candidates, numbers, swapped)
    } else {
      prove not listed[range.members[slot]].is_required
      same_reach(history, candidates, chosen.members.without(slot), swapped)
    }
  }
}

proof fn no_addition_helps(history: History, range: StoreRange, listed: [Product], product: Size) {
  require range.is_from(history, listed)
  claim range.resists_addition(history, listed, product)

  spec (candidates, chosen) = (range.candidates, range.chosen)
  spec added = range.members + [product]
  if candidates.positions.find(product) is some(number) {
    same_rules(
      candidates.positions,
      chosen.products,
      listed,
      chosen.shelf,
      chosen.members + [number],
      added,
    )
    same_reach(history, candidates, chosen.members + [number], added)
  } else {
    same_reach(history, candidates, chosen.members, added)
  }
}

proof fn is_settled_for_all(history: History, range: StoreRange, listed: [Product]) {
  require range.is_from(history, listed)
  claim range.is_settled(history, listed)

  same_reach(history, range.candidates, range.chosen.members, range.members)
  prove every slot in 0..range.members.size {
    every product: Size { range.resists_swap(history, listed, slot, product) }
  } by {
    no_swap_helps(history, range, listed, slot, product)
  }

  prove every product: Size { range.resists_addition(history, listed, product) } by {
    no_addition_helps(history, range, listed, product)
  }
}
