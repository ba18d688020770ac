import ./codes { code_in_store, has_codes_for }
import ./names { Key }

test "the largest codes come back from a page as their store and product" {
  (stores, products) = each((20_000, 300), (2, (1 << 31) - 2))
  expect has_codes_for(stores, products) and not has_codes_for(65_537, 65_534)

  packing = Packing.of(chain_code_count(stores, products))
  var page = Page.new(is_first: true)
  page.add_shopper(packing, Key.of_short("a"), none, code_in_store(0, 1, products))
  for product in products - 2..=products {
    page.add_code(packing, 0, code_in_store(stores - 1, u32(product + 1), products))
  }

  chain = Chain.of([page], stores, products)
  expect chain.by_store[0] == [Purchase { shopper: 0, product: 0 }]
  expect chain.by_store[stores - 1].map(purchase => Int(purchase.product)).sorted()
    == [products - 2, products - 1, products]
}
