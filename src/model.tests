// A slow and obvious model of shoppers, written from the spec, for the other tests to compare with.
// The random inputs that they share are drawn here too.
import random
import ./bitmap { Bitmap, Builder, capacity }
import ./candidates { Candidates }
import ./chain { Chain, Purchase }
import ./history { Group, History }
import ./names { Key, LongNames, Names, long_hash, short_size }
import ./shelf { Product }
import ./store_history { history_in }

// The products that one shopper has bought, with repeats. It's the plain form of the word that
// baskets.stet packs them into.
pub type Basket = List<Size>

pub fn plain_reach(baskets: [Basket], members: [Size]) -> Int {
  baskets.count(basket => basket.any(product => members.has(product)))
}

// Returns the shoppers who have a choice in the range, and would have none without `removed`.
pub fn plain_losers(baskets: [Basket], members: [Size], removed: Size) -> List<Size> {
  others = members.filter(member => member != removed)
  var losers = List<Size>()
  for shopper, basket in baskets {
    if basket.has(removed) and not basket.any(product => others.has(product)) {
      losers.push(shopper)
    }
  }

  losers
}

pub fn pick<T: Copy>(edit rng: random.Rng, choices: [T]) -> T { choices[rng.below(choices.size)] }

// They're named p0, p1 and so on. About one in `required_one_in` is required.
pub fn random_products(
  edit rng: random.Rng,
  count: Size,
  required_one_in: Size,
  widest: Size = 3,
) -> List<Product> {
  List.filled_by(count, at => Product {
    name: "p{at}",
    width: 1 + rng.below(widest),
    is_required: rng.below(required_one_in) == 0,
  })
}

// Each shopper makes one to four purchases.
pub fn random_baskets(edit rng: random.Rng, shoppers: Size, products: Size) -> List<Basket> {
  List.filled_by(shoppers, _ => List.filled_by(1 + rng.below(4), _ => rng.below(products)))
}

// Builds the input for the code that's under test. Shopper n has the nth basket.
pub fn history_of(baskets: [Basket], products: Size) -> History {
  named_history(List.filled_by(baskets.size, shopper => "s{shopper}"), baskets, products)
}

pub fn packed(texts: [Text]) -> Names {
  var long_names = LongNames.new()
  keys = texts.map(text => {
    if text.size <= short_size { Key.of_short(text) } else { long_names.add(text, long_hash(text)) }
  })

  Names { keys, long_names }
}

// With small groups, a few shoppers reach the code that shares many groups among the cores.
pub fn named_history(
  texts: [Text],
  baskets: [Basket],
  products: Size,
  group_size: Size = capacity,
) -> History {
  groups = List.filled_by(baskets.size.ceil_div(group_size), at => {
    var buyers = Builder.new(products)
    for shopper, basket in baskets.chunk_up_to(at, group_size) {
      for product in basket { buyers.add(product, shopper) }
    }

    Group.new(packed(texts.chunk_up_to(at, group_size)), buyers.take_packed(0, products))
  })

  History { product_count: products, groups }
}

pub fn shopper_names(history: History) -> List<Text> {
  history.groups
    .flat_map(group => List.filled_by(group.shoppers.keys.size, at => group.shoppers.text(at)))
    .sorted()
}

pub fn buyer_names(history: History, product: Size) -> List<Text> {
  history.groups
    .flat_map(group => {
      group.buyers.at(product)
        .list_outside(Bitmap.empty())
        .map(shopper => group.shoppers.text(shopper))
    })
    .sorted()
}

// A row of a chain's purchases. The product after the last stands for unlisted ones.
pub data Sale { store: Size, shopper: Text, product: Size }

// A third of the shoppers have long names.
pub fn random_sales(
  edit rng: random.Rng,
  count: Size,
  stores: Size,
  shoppers: Size,
  products: Size,
) -> List<Sale> {
  List.filled_by(count, _ => {
    number = rng.below(shoppers)
    shopper = "{number}".pad_start(if number % 3 == 0 { 20 } else { 0 }, '0')
    Sale { store: rng.below(stores), shopper, product: rng.below(products + 1) }
  })
}

pub fn chain_of(sales: [Sale], stores: Size, products: Size) -> Chain {
  var numbers = Map<Text, u32>(), by_store = List.filled(stores, List<Purchase>())
  for sale in sales {
    next = u32(numbers.size)
    shopper = numbers.get_or_insert(sale.shopper, next)
    by_store[sale.store].push(Purchase { shopper, product: u32(sale.product) })
  }

  Chain { product_count: products, shoppers: packed(numbers.keys()), by_store }
}

// A store's history of all the chain's products, whose numbers are then their positions.
pub fn whole_history(chain: Chain, store: Size) -> History {
  history_in(
    chain,
    store,
    Candidates.of(Set.of(List.filled_by(chain.product_count, at => Size(at)))),
  )
}

// A shopper is reached if, in at least one store, they bought there something in that store's
// range.
pub fn plain_chain_reach(sales: [Sale], ranges: [List<Size>]) -> Int {
  Set.of(sales.filter(sale => ranges[sale.store].has(sale.product)).map(sale => sale.shopper)).size
}
