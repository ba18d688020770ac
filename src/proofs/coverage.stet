// Why the bitmaps of a range's choices give the plain counts.
part of coverage

proof fn reached_are(choices: Choices, group: Group, members: [Size]) {
  require choices.are_of(group, members)
  claim every shopper in 0..capacity {
    choices.any.has(shopper) == group.has_choice(shopper, members)
  } by {
    count_range(members, member => group.buyers.has(member, shopper))
  }
}

proof fn only_choice(group: Group, shopper: Int, product: Size, members: [Size]) {
  require group.buyers.has(product, shopper)
  claim members.count(member => group.buyers.has(member, shopper)) >= members.count_of(product)
  claim (members.count(member => group.buyers.has(member, shopper)) == members.count_of(product))
    == group.depends_on(shopper, product, members)
  decreases members.size

  if members.size > 0 {
    only_choice(group, shopper, product, members[..members.size - 1])
  }
}

proof fn dependents_are(choices: Choices, group: Group, members: [Size], member: Size) {
  require choices.are_of(group, members), members.count_of(member) == 1
  claim every shopper in 0..capacity {
    (group.buyers.has(member, shopper) and not choices.several.has(shopper))
      == group.depends_on(shopper, member, members)
  } by {
    if group.buyers.has(member, shopper) { only_choice(group, shopper, member, members) }
  }
}

spec fn reach_in(group: Group, members: [Size]) -> Int {
  numbers().count(shopper => group.has_choice(shopper, members))
}

// Adding a product gains its buyers who had no choice.
proof fn gain_of_adding(group: Group, members: [Size], product: Size, shoppers: [Int]) {
  claim shoppers.count(shopper => group.has_choice(shopper, members + [product]))
    == shoppers.count(shopper => group.has_choice(shopper, members)) + shoppers.count(
      shopper => group.buyers.has(product, shopper) and is_in_column(group, shopper, members, 0)
    )
}

proof fn choice_without(group: Group, members: [Size], slot: Size, shopper: Int) {
  require has_no_repeats(members), slot < members.size
  claim group.has_choice(shopper, members.without(slot))
    == (group.has_choice(shopper, members)
      and not group.depends_on(shopper, members[slot], members))
}

proof fn choice_after_swap(group: Group, members: [Size], slot: Size, product: Size, shopper: Int) {
  require has_no_repeats(members), slot < members.size
  claim group.has_choice(shopper, members.with_item_at(slot, product))
    == (group.buyers.has(product, shopper)
      or (group.has_choice(shopper, members)
        and not group.depends_on(shopper, members[slot], members)))
}

// Removing one loses its dependents.
proof fn loss_of_removing(group: Group, members: [Size], slot: Size, shoppers: [Int]) {
  require has_no_repeats(members), slot < members.size
  claim shoppers.count(shopper => group.has_choice(shopper, members.without(slot)))
    == shoppers.count(shopper => group.has_choice(shopper, members)) - shoppers.count(
      shopper => group.buyers.has(members[slot], shopper)
        and is_in_column(group, shopper, members, 1 + slot)
    )
  decreases shoppers.size

  if shoppers.size > 0 {
    loss_of_removing(group, members, slot, shoppers[..shoppers.size - 1])
    choice_without(group, members, slot, shoppers[shoppers.size - 1])
  }
}

// A swap does both, but keeps the dependents who bought the new product too.
proof fn gain_of_swapping(
  group: Group,
  members: [Size],
  slot: Size,
  product: Size,
  shoppers: [Int],
) {
  require has_no_repeats(members), slot < members.size
  claim shoppers.count(shopper => group.has_choice(shopper, members.with_item_at(slot, product)))
    == shoppers.count(shopper => group.has_choice(shopper, members))
      + shoppers.count(
        shopper => group.buyers.has(product, shopper) and is_in_column(group, shopper, members, 0)
      )
      + shoppers.count(
        shopper => group.buyers.has(product, shopper)
          and is_in_column(group, shopper, members, 1 + slot)
      )
      - shoppers.count(
        shopper => group.buyers.has(members[slot], shopper)
          and is_in_column(group, shopper, members, 1 + slot)
      )
  decreases shoppers.size

  if shoppers.size > 0 {
    gain_of_swapping(group, members, slot, product, shoppers[..shoppers.size - 1])
    choice_after_swap(group, members, slot, product, shoppers[shoppers.size - 1])
  }
}

proof fn gain_in_history(history: History, members: [Size], move: Move) {
  require has_no_repeats(members)

  spec groups = history.groups
  spec gain = history.plain_reach(moved(members, move)) - history.plain_reach(members)
  claim if move is :add(product) {
    gain == groups.sum(group => buyers_in_column(group, product, members, 0))
  } by {
    if move is :add(product) {
      prove every group in groups {
        reach_in(group, members + [product])
          == reach_in(group, members) + buyers_in_column(group, product, members, 0)
      } by {
        gain_of_adding(group, members, product, numbers())
      }
    }
  }

  claim if move is :remove(slot) and slot < members.size {
    gain == -groups.sum(group => buyers_in_column(group, members[slot], members, 1 + slot))
  } by {
    if move is :remove(slot) and slot < members.size {
      prove every group in groups {
        reach_in(group, members.without(slot))
          == reach_in(group, members) - buyers_in_column(group, members[slot], members, 1 + slot)
      } by {
        loss_of_removing(group, members, slot, numbers())
      }
    }
  }

  claim if move is :swap(slot, product) and slot < members.size {
    gain
      == groups.sum(group => buyers_in_column(group, product, members, 0))
        + groups.sum(group => buyers_in_column(group, product, members, 1 + slot))
        - groups.sum(group => buyers_in_column(group, members[slot], members, 1 + slot))
  } by {
    if move is :swap(slot, product) and slot < members.size {
      prove every group in groups {
        reach_in(group, members.with_item_at(slot, product))
          == reach_in(group, members)
            + buyers_in_column(group, product, members, 0)
            + buyers_in_column(group, product, members, 1 + slot)
            - buyers_in_column(group, members[slot], members, 1 + slot)
      } by {
        gain_of_swapping(group, members, slot, product, numbers())
      }
    }
  }
}
