// A slow and obvious model of shoppers, written from the spec, for the other tests to compare with.
import random
import ./bitmap { Bitmap }
import ./history { History }

// The products that one shopper has bought, with repeats.
pub type Basket = List<Size>

pub fn plain_reach(baskets: [Basket], members: [Size]) -> Int {
  baskets.count(basket => basket.any(product => members.has(product)))
}

// Returns the shoppers who have a choice in the range, and would have none without `removed`.
pub fn plain_losers(baskets: [Basket], members: [Size], removed: Size) -> List<Size> {
  others = members.filter(member => member != removed)
  var losers = List<Size>()
  for shopper, basket in baskets {
    if basket.has(removed) and not basket.any(product => others.has(product)) {
      losers.push(shopper)
    }
  }

  losers
}

// Each shopper makes one to four purchases.
pub fn random_baskets(edit rng: random.Rng, shoppers: Size, products: Size) -> List<Basket> {
  List.filled_by(shoppers, _ => List.filled_by(1 + rng.below(4), _ => rng.below(products)))
}

// Builds the input for the code that's under test.
pub fn history_of(baskets: [Basket], products: Size) -> History {
  var buyers = List.filled(products, Bitmap.empty(baskets.size))
  for shopper, basket in baskets {
    for product in basket { buyers[product].add(shopper) }
  }

  History { shoppers: List.filled_by(baskets.size, shopper => "s{shopper}"), buyers }
}
