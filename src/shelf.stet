// The rules of the shelf: which ranges are allowed, and which changes keep a range allowed. A
// product is referred to by its position in the list of products.

pub type Width = Int where it >= 1
pub data Product { name: Text, width: Width, is_required: Bool }
pub data Shelf { width: Size, max_kinds: Size? = none }

fn Shelf.holds_kinds(self, kinds: Int) -> Bool {
  if @max_kinds is some(limit) { kinds <= limit } else { true }
}

// The required products don't fit the shelf.
pub data Conflict { required: List<Product>, shelf: Shelf }

pub spec fn width_of(products: [Product], members: [Size]) -> Int {
  members.sum(member => if member < products.size { Int(products[member].width) } else { 0 })
}

pub spec fn required_width(products: [Product]) -> Int {
  products.sum(product => if product.is_required { Int(product.width) } else { 0 })
}

// The required products, by themselves, keep the shelf's limits.
pub spec fn required_fit(products: [Product], shelf: Shelf) -> Bool {
  required_width(products) <= shelf.width
    and if shelf.max_kinds is some(limit) {
      products.count(product => product.is_required) <= limit
    } else {
      true
    }
}

// A choice of products for a shelf. Only this module can make or change one, so that these claims
// hold whatever the search does.
pub type Range {
  pub readonly products: List<Product>,
  pub readonly shelf: Shelf,
  pub readonly members: List<Size>,
  pub readonly spare_width: Size,
}
  claim every member in @members { member < @products.size }
  claim every i in 0..@members.size {
    every j in 0..i { @members[i] != @members[j] }
  }
  claim width_of(@products, @members) + @spare_width == @shelf.width
  claim if @shelf.max_kinds is some(limit) { @members.size <= limit }
  claim every at, product in @products {
    if product.is_required { @members.has(at) }
  }

// Returns the range of just the required products.
pub fn Range.of_required(products: [Product], shelf: Shelf) -> Range {
  claim fails
    == (required_width(products) > shelf.width
      or (shelf.max_kinds is some(limit)
        and products.count(product => product.is_required) > limit))
  claim if succeeds { result.products == products and result.shelf == shelf }

  var members = List<Size>(), spare_width: Size = shelf.width
  for at, product in products {
    invariant members.size == products[..at].count(each => each.is_required)
    invariant spare_width == shelf.width - required_width(products[..at])
    invariant every member in members { member < at }

    if not product.is_required { continue }
    if product.width > spare_width or not shelf.holds_kinds(members.size + 1) {
      fail Conflict { required: products.filter(each => each.is_required), shelf }
    }

    members.push(at)
    spare_width -= product.width
  }

  Range { products, shelf, members, spare_width }
}

// A slot is a position in a range's `members`.
pub type Move = add(product: Size) | remove(slot: Size) | swap(slot: Size, product: Size)

// The members after a move.
pub spec fn moved(members: [Size], move: Move) -> List<Size> {
  match move {
    :add(product) => members + [product]
    :remove(slot) => if slot < members.size { members.without(slot) } else { members }
    :swap(slot, product) => if slot < members.size {
      members.with_item_at(slot, product)
    } else {
      members
    }
  }
}

pub spec fn has_no_repeats(members: [Size]) -> Bool {
  every i in 0..members.size {
    every j in 0..i { members[i] != members[j] }
  }
}

fn Range.can_enter(self, product: Size) -> Bool {
  product < @products.size and not @members.has(product)
}

fn Range.can_leave(self, slot: Size) -> Bool {
  slot < @members.size and not @products[@members[slot]].is_required
}

// Returns the width that a move would free, which is negative if it takes up more.
pub fn Range.width_freed(self, move: Move) -> Int {
  match move {
    :add(product) => -@products[product].width
    :remove(slot) => @products[@members[slot]].width
    :swap(slot, product) => @products[@members[slot]].width - @products[product].width
  }
}

// Returns whether the members are allowed, as the spec words it.
pub spec fn is_allowed(products: [Product], shelf: Shelf, members: [Size]) -> Bool {
  (every member in members { member < products.size })
    and (every i in 0..members.size {
      every j in 0..i { members[i] != members[j] }
    })
    and width_of(products, members) <= shelf.width
    and (if shelf.max_kinds is some(limit) { members.size <= limit } else { true })
    and (every at, product in products {
      if product.is_required { members.has(at) }
    })
}

pub fn Range.permits(self, move: Move) -> Bool {
  // No move that would leave an allowed range is refused.
  claim if move is :remove(slot)
      and slot < @members.size
      and not @products[@members[slot]].is_required {
    result
  }

  claim if move is :add(product) and is_allowed(@products, @shelf, @members + [product]) { result }
  claim if move is :swap(slot, product) and slot < @members.size and product != @members[slot] {
    if is_allowed(@products, @shelf, @members[..slot] + [product] + @members[slot + 1..]) { result }
  }

  is_possible = match move {
    :add(product) => @can_enter(product) and @shelf.holds_kinds(@members.size + 1)
    :remove(slot) => @can_leave(slot)
    :swap(slot, product) => @can_leave(slot) and @can_enter(product)
  }

  is_possible and @width_freed(move) >= -@spare_width
}

pub fn Range.apply(edit self, move: Move) {
  proved require @permits(move)
  claim @products == old @products and @shelf == old @shelf
  claim @members == moved(old @members, move)
  claim @spare_width == old @spare_width + (old self).width_freed(move)

  @spare_width += @width_freed(move)
  match move {
    :add(product) => @members.push(product)
    :remove(slot) => _ = @members.remove(slot)
    :swap(slot, product) => @members[slot] = product
  }
}
