// Reads the file of purchases, which has the columns shopper and product.
import ./bitmap { Bitmap }
import ./history { History }
import ./input
import ./shelf { Product }

// `unlisted` names what was bought but isn't among the products, in order of first appearance.
pub data Purchases { history: History, unlisted: List<Text> }

pub fn parse(text: Str, products: [Product]) -> Purchases {
  var rows = input.open(text)
  shopper_column = input.find_column(rows, "shopper")
  product_column = input.find_column(rows, "product")

  var positions = Map<Text, Size>()
  for at, product in products { positions[product.name] = at }

  var shoppers = Map<Text, Bool>(), unlisted = Set<Text>(), bought = List<(Size, Size)>()
  while input.next_row(edit rows) {
    shopper = shoppers.position_or_insert(input.name_in(rows, shopper_column), true)
    name = input.name_in(rows, product_column)
    if positions.get(name) is some(product) {
      bought.push((shopper, product))
    } else {
      unlisted.add(name)
    }
  }

  var buyers = List.filled(products.size, Bitmap.empty(shoppers.size))
  for (shopper, product) in bought { buyers[product].add(shopper) }

  Purchases { history: History { shoppers: shoppers.keys(), buyers }, unlisted: unlisted.keys() }
}
