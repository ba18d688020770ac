import tasks
import ./model { Sale, chain_of }
import ./shelf { Shelf }

// Chooses the ranges and words the report, in no more than 16 MB.
fn report_in_little_memory(products: [Product], stores: [Store], sales: [Sale]) -> Text {
  tasks.isolated(limits: tasks.Limits { memory: 16 << 20 }, () => {
    chain = chain_of(sales, stores.size, products.size)
    chosen = plans.choose(chain, products, stores)
    var printed = List<u8>()
    print_chain(chain, products, stores, chosen, true, bytes => printed.extend(bytes))
    printed.into_text() else panic("the report isn't UTF-8")
  })
}

test "many stores and a long list of products take little memory for one purchase" {
  products = List.filled_by(3000, at => Product { name: "p{at}", width: 80, is_required: false })
  stores =
    List.filled_by(500, at => Store { name: "s{at}", shelf: Shelf { width: 1000, max_kinds: 12 } })
  sales: List<Sale> = [Sale { store: 1, shopper: "c1", product: 1 }]
  expect report_in_little_memory(products, stores, sales)
    == report_in_little_memory(products[..2], stores, sales)
}
