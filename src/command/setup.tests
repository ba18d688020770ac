// The tests in this folder run the real main on a simulated machine. This is what they share.
import random
import server/scenarios { CommandResult }
import ../main
import ../model { Sale, random_sales }
import ../shelf { Product }

// What's in products.csv, purchases.csv and stores.csv. One that's none isn't on the machine.
pub data Files { products: Text? = none, purchases: Text? = none, stores: Text? = none }

pub fn with_files(files: Files, scene: fn()) {
  var present = List<(Str, [u8])>()
  if files.products is some(text) { present.push(("products.csv", text.bytes)) }
  if files.purchases is some(text) { present.push(("purchases.csv", text.bytes)) }
  if files.stores is some(text) { present.push(("stores.csv", text.bytes)) }
  scenarios.run(main.main, autostart: false, files: present, scene)
}

pub const demo_products: Str = embed "../../demo/products.csv"
pub const demo_purchases: Str = embed "../../demo/purchases.csv"
pub const demo = Files { products: demo_products, purchases: demo_purchases }

pub const rice_balls =
  "product,width,required\nsalmon,80,\ntuna,80,\nplum,75,yes\nkelp,75,\nroe,80,\n"

pub const two_stores = "store,width,kinds\nUeno,155,\nKanda,240,2\n"
pub const chain_command = "products.csv purchases.csv --stores stores.csv"

pub fn refusal(message: Str) -> CommandResult {
  CommandResult { exit_code: 2, stderr: "shelf-range: {message}\n" }
}

pub fn products_file(products: [Product]) -> Text {
  rows = products.map(product => {
    "{product.name},{product.width},{if product.is_required { "yes" } else { "" }}\n"
  })

  "product,width,required\n" + rows.join("")
}

pub fn purchases_file(sales: [Sale]) -> Text {
  "store,shopper,product\n"
    + sales.map(sale => "s{sale.store},{sale.shopper},p{sale.product}\n").join("")
}

// Returns files for these products, and the options for one shelf or for a chain of two stores.
// Some purchases are in a store, or of a product, that isn't listed.
pub fn random_run(edit rng: random.Rng, products: [Product]) -> (Files, Text) {
  stores = "store,width,kinds\ns0,{rng.below(8)},\ns1,{rng.below(8)},{rng.below(4)}\n"
  shelves = if rng.below(2) == 0 { "--stores stores.csv" } else { "--width {rng.below(8)}" }
  count = rng.below(40)
  purchases = purchases_file(random_sales(edit rng, count, 3, 9, products.size))
  (Files { products: products_file(products), purchases, stores }, shelves)
}
