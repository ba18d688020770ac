// Why the bitmaps of a range's choices give the plain counts.
part of coverage

proof fn reached_are(choices: Choices, group: Group, members: [Size]) {
  require choices.are_of(group, members)
  claim every shopper in 0..capacity {
    choices.any.has(shopper) == group.has_choice(shopper, members)
  }
}

proof fn dependents_are(choices: Choices, group: Group, members: [Size], member: Size) {
  require choices.are_of(group, members), members.count_of(member) == 1
  claim every shopper in 0..capacity {
    (group.buyers.has(member, shopper) and not choices.several.has(shopper))
      == group.depends_on(shopper, member, members)
  }
}

spec fn reach_in(group: Group, members: [Size]) -> Int {
  numbers().count(shopper => group.has_choice(shopper, members))
}

// Adding a product gains its buyers who had no choice.
proof fn gain_of_adding(group: Group, members: [Size], product: Size, shoppers: [Int]) {
  claim shoppers.count(shopper => group.has_choice(shopper, members + [product]))
    == shoppers.count(shopper => group.has_choice(shopper, members)) + shoppers.count(
      shopper => group.buyers.has(product, shopper) and is_in_column(group, shopper, members, 0)
    )
}

// Removing one loses its dependents.
proof fn loss_of_removing(group: Group, members: [Size], slot: Size, shoppers: [Int]) {
  require has_no_repeats(members), slot < members.size
  claim shoppers.count(shopper => group.has_choice(shopper, members.without(slot)))
    == shoppers.count(shopper => group.has_choice(shopper, members)) - shoppers.count(
      shopper => group.buyers.has(members[slot], shopper)
        and is_in_column(group, shopper, members, 1 + slot)
    )
  decreases shoppers.size

  if shoppers.size > 0 {
    loss_of_removing(group, members, slot, shoppers[..shoppers.size - 1])
  }
}

// A swap does both, but keeps the dependents who bought the new product too.
proof fn gain_of_swapping(
  group: Group,
  members: [Size],
  slot: Size,
  product: Size,
  shoppers: [Int],
) {
  require has_no_repeats(members), slot < members.size
  claim shoppers.count(shopper => group.has_choice(shopper, members.with_item_at(slot, product)))
    == shoppers.count(shopper => group.has_choice(shopper, members))
      + shoppers.count(
        shopper => group.buyers.has(product, shopper) and is_in_column(group, shopper, members, 0)
      )
      + shoppers.count(
        shopper => group.buyers.has(product, shopper)
          and is_in_column(group, shopper, members, 1 + slot)
      )
      - shoppers.count(
        shopper => group.buyers.has(members[slot], shopper)
          and is_in_column(group, shopper, members, 1 + slot)
      )
  decreases shoppers.size

  if shoppers.size > 0 {
    gain_of_swapping(group, members, slot, product, shoppers[..shoppers.size - 1])
  }
}

proof fn gain_in_history(history: History, members: [Size], move: Move) {
  require has_no_repeats(members)

  spec groups = history.groups
  spec gain = history.plain_reach(moved(members, move)) - history.plain_reach(members)
  claim if move is :add(product) {
    gain == groups.sum(group => buyers_in_column(group, product, members, 0))
  } by {
    if move is :add(product) {
      prove every group in groups {
        reach_in(group, members + [product])
          == reach_in(group, members) + buyers_in_column(group, product, members, 0)
      } by {
        gain_of_adding(group, members, product, numbers())
      }
    }
  }

  claim if move is :remove(slot) and slot < members.size {
    gain == -groups.sum(group => buyers_in_column(group, members[slot], members, 1 + slot))
  } by {
    if move is :remove(slot) and slot < members.size {
      prove every group in groups {
        reach_in(group, members.without(slot))
          == reach_in(group, members) - buyers_in_column(group, members[slot], members, 1 + slot)
      } by {
        loss_of_removing(group, members, slot, numbers())
      }
    }
  }

  claim if move is :swap(slot, product) and slot < members.size {
    gain
      == groups.sum(group => buyers_in_column(group, product, members, 0))
        + groups.sum(group => buyers_in_column(group, product, members, 1 + slot))
        - groups.sum(group => buyers_in_column(group, members[slot], members, 1 + slot))
  } by {
    if move is :swap(slot, product) and slot < members.size {
      prove every group in groups {
        reach_in(group, members.with_item_at(slot, product))
          == reach_in(group, members)
            + buyers_in_column(group, product, members, 0)
            + buyers_in_column(group, product, members, 1 + slot)
            - buyers_in_column(group, members[slot], members, 1 + slot)
      } by {
        gain_of_swapping(group, members, slot, product, numbers())
      }
    }
  }
}
