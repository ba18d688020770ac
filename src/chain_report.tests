import random
import tasks
import ./model { Sale, chain_of, random_products, random_sales }
import ./shelf { Shelf }

// Chooses the ranges and words the report, in no more than 16 MB.
fn report_in_little_memory(products: [Product], stores: [Store], sales: [Sale]) -> Text {
  tasks.isolated(limits: tasks.Limits { memory: 16 << 20 }, () => {
    chain = chain_of(sales, stores.size, products.size)
    chosen = plans.choose(chain, products, stores)
    var printed = List<u8>()
    print_chain(chain, products, stores, chosen, true, bytes => printed.extend(bytes))
    printed.into_text() else panic("the report isn't UTF-8")
  })
}

test "many stores and a long list of products take little memory for one purchase" {
  products = List.filled_by(3000, at => Product { name: "p{at}", width: 80, is_required: false })
  stores =
    List.filled_by(500, at => Store { name: "s{at}", shelf: Shelf { width: 1000, max_kinds: 12 } })
  sales: List<Sale> = [Sale { store: 1, shopper: "c1", product: 1 }]
  expect report_in_little_memory(products, stores, sales)
    == report_in_little_memory(products[..2], stores, sales)
}

// A store's bitmaps for 20,000 products wouldn't fit in the memory that's allowed.
test "products that nobody bought change no report, and no store pays for them" (seed: u64) {
  var rng = random.new(seed)
  product_count = rng.below(9)
  products = random_products(edit rng, product_count, required_one_in: 6)
  stores = List.filled_by(1 + rng.below(4), at => {
    max_kinds: Size? = if rng.below(2) == 0 { rng.below(5) } else { none }
    Store { name: "s{at}", shelf: Shelf { width: rng.below(10), max_kinds } }
  })

  count = rng.below(50)
  sales = random_sales(edit rng, count, stores.size, 12, products.size)

  // `moved` says where each product is in the longer list, and then where the unlisted ones are.
  var longer = List<Product>(), moved = List<Size>()
  long_gap = rng.below(products.size + 1)
  for at in 0..=products.size {
    unsold = Product { name: "unsold", width: 1 + rng.below(3), is_required: false }
    longer.grow_by(if at == long_gap { 20_000 } else { rng.below(3) }, unsold)
    moved.push(longer.size)
    if at < products.size { longer.push(products[at]) }
  }

  moved_sales = sales.map(sale => Sale { ..sale, product: moved[sale.product] })
  expect report_in_little_memory(longer, stores, moved_sales)
    == report_in_little_memory(products, stores, sales)
}
