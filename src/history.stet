// Who has bought what.
import ./bitmap { Bitmaps, capacity, numbers, widened }
import ./names { Names }

// As many shoppers as a bitmap holds, or fewer. `buyers` has a bitmap for each product, whose
// members are positions in `shoppers`.
pub type Group { pub readonly shoppers: Names, pub readonly buyers: Bitmaps }
  claim are_shoppers(@buyers, @shoppers)

// Everyone who's counted as a buyer has a name.
pub spec fn are_shoppers(buyers: Bitmaps, shoppers: Names) -> Bool {
  every product in 0..buyers.size() {
    every number in shoppers.keys.size..capacity { not buyers.has(product, number) }
  }
}

pub fn Group.new(take shoppers: Names, take buyers: Bitmaps) -> Group {
  proved require are_shoppers(buyers, shoppers)

  Group { shoppers, buyers }
}

// Each shopper is in one group, so groups can be counted separately, on all cores.
pub data History { product_count: Size, groups: List<Group> }
  where every at in 0..groups.size { groups[at].buyers.size() == product_count }

pub spec fn History.has_products(self, products: [Size]) -> Bool {
  every product in products { product < @product_count }
}

pub fn History.shopper_count(self) -> Int {
  claim result == @plain_shopper_count()

  @groups.sum(group => group.shoppers.keys.size)
}

pub fn History.buyer_count(self, product: Size) -> Int {
  claim result == @plain_count((group, shopper) => group.buyers.has(product, shopper))

  var count = 0
  for group in @groups { count += group.buyers.at(product).count() }
  count
}

// The rest says in the spec's words what the fast code has to work out.

// Counts the shoppers who pass a test, by trying each one once.
pub spec fn History.plain_count(self, passes: fn(Group, Int) -> Bool) -> Int {
  @groups.sum(group => numbers().count(shopper => passes(group, shopper)))
}

pub spec fn History.plain_shopper_count(self) -> Int {
  @groups.sum(group => group.shoppers.keys.size)
}

// The number of different shoppers who bought something in the range.
pub spec fn History.plain_reach(self, members: [Size]) -> Int {
  claim 0 <= result <= @groups.size * capacity

  @plain_count((group, shopper) => group.has_choice(shopper, members))
}

// The report never says that more shoppers are reached than there are.
pub proof fn reach_is_at_most_everyone(history: History, members: [Size]) {
  claim history.plain_reach(members) <= history.plain_shopper_count()

  prove every group in history.groups {
    numbers().count(shopper => group.has_choice(shopper, members)) <= group.shoppers.keys.size
  } by {
    size = min(group.shoppers.keys.size, capacity)
    range_list_join(0, size, capacity)
  }
}

pub spec fn Group.has_choice(self, shopper: Int, members: [Size]) -> Bool {
  any member in members { @buyers.has(member, shopper) }
}

// The shopper bought this product, and nothing else in the range.
pub spec fn Group.depends_on(self, shopper: Int, product: Size, members: [Size]) -> Bool {
  @buyers.has(product, shopper)
    and every member in members { member == product or not @buyers.has(member, shopper) }
}

pub spec fn History.plain_dependents(self, product: Size, members: [Size]) -> Int {
  @plain_count((group, shopper) => group.depends_on(shopper, product, members))
}

// For each group, `picks` has the shoppers who depend on the product, once each and in order.
pub spec fn History.are_dependents(
  self,
  picks: [List<u16>],
  product: Size,
  members: [Size],
) -> Bool {
  picks.size == @groups.size and every at, group in @groups {
    widened(picks[at]) == numbers().filter(shopper => group.depends_on(shopper, product, members))
  }
}
