// Why the bitmaps of a range's choices give the plain counts.
part of coverage

proof fn reached_are(choices: Choices, group: Group, members: [Size]) {
  require choices.are_of(group, members)
  claim every shopper in 0..capacity {
    choices.any.has(shopper) == group.has_choice(shopper, members)
  } by {
    count_range(members, member => group.buyers.has(member, shopper))
  }
}

proof fn only_choice(group: Group, shopper: Int, product: Size, members: [Size]) {
  require group.buyers.has(product, shopper)
  claim members.count(member => group.buyers.has(member, shopper)) >= members.count_of(product)
  claim (members.count(member => group.buyers.has(member, shopper)) == members.count_of(product))
    == group.depends_on(shopper, product, members)
  decreases members.size

  if members.size > 0 {
    only_choice(group, shopper, product, members[..members.size - 1])
  }
}

proof fn dependents_are(choices: Choices, group: Group, members: [Size], member: Size) {
  require choices.are_of(group, members), members.count_of(member) == 1
  claim every shopper in 0..capacity {
    (group.buyers.has(member, shopper) and not choices.several.has(shopper))
      == group.depends_on(shopper, member, members)
  } by {
    if group.buyers.has(member, shopper) { only_choice(group, shopper, member, members) }
  }
}
