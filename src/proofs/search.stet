// Why a range that no move helps keeps the spec's promises.
part of search

proof fn no_swap_helps(history: History, range: Range, slot: Size, product: Size) {
  require is_settled(history, range), slot < range.members.size

  spec swapped = range.members.with_item_at(slot, product)
  claim if is_allowed(range.products, range.shelf, swapped) {
    history.plain_reach(swapped) <= history.plain_reach(range.members)
  }

  claim if is_allowed(range.products, range.shelf, swapped)
      and history.plain_reach(swapped) == history.plain_reach(range.members) {
    product < range.products.size
      and range.products[product].width >= range.products[range.members[slot]].width
  }

  prove not helps(history, range, :swap(slot, product))
}

proof fn no_addition_helps(history: History, range: Range, product: Size) {
  require is_settled(history, range)

  spec added = range.members + [product]
  claim if is_allowed(range.products, range.shelf, added) {
    history.plain_reach(added) <= history.plain_reach(range.members)
  }

  prove not helps(history, range, :add(product))
}

proof fn no_removal_helps(history: History, range: Range, slot: Size) {
  require is_settled(history, range), slot < range.members.size
  claim range.products[range.members[slot]].is_required
    or history.plain_reach(range.members.without(slot)) < history.plain_reach(range.members)

  prove not helps(history, range, :remove(slot))
}
