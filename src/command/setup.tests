// The tests in this folder run the real main on a simulated machine. This is what they share.
import server/scenarios { CommandResult }
import ../main

// What's in products.csv, purchases.csv and stores.csv. One that's none isn't on the machine.
pub data Files { products: Text? = none, purchases: Text? = none, stores: Text? = none }

pub fn with_files(files: Files, scene: fn()) {
  var present = List<(Str, [u8])>()
  if files.products is some(text) { present.push(("products.csv", text.bytes)) }
  if files.purchases is some(text) { present.push(("purchases.csv", text.bytes)) }
  if files.stores is some(text) { present.push(("stores.csv", text.bytes)) }
  scenarios.run(main.main, autostart: false, files: present, scene)
}

pub const demo_products: Str = embed "../../demo/products.csv"
pub const demo_purchases: Str = embed "../../demo/purchases.csv"
pub const demo = Files { products: demo_products, purchases: demo_purchases }

pub const rice_balls =
  "product,width,required\nsalmon,80,\ntuna,80,\nplum,75,yes\nkelp,75,\nroe,80,\n"

pub const two_stores = "store,width,kinds\nUeno,155,\nKanda,240,2\n"
pub const chain_command = "products.csv purchases.csv --stores stores.csv"

pub fn refusal(message: Str) -> CommandResult {
  CommandResult { exit_code: 2, stderr: "shelf-range: {message}\n" }
}
