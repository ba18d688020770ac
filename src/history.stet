// Who has bought what.
import ./bitmap { Bitmaps }
import ./names { Names }

// As many shoppers as a bitmap holds, or fewer. `buyers` has a bitmap for each product, whose
// members are positions in `shoppers`.
pub data Group { shoppers: Names, buyers: Bitmaps }

// Each shopper is in one group, so groups can be counted separately, on all cores.
pub data History { product_count: Size, groups: List<Group> }

pub fn History.shopper_count(self) -> Int { @groups.sum(group => group.shoppers.keys.size) }

pub fn History.buyer_count(self, product: Size) -> Int {
  @groups.sum(group => group.buyers.at(product).count())
}
