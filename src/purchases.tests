import ./input { BadInput }

const menu: List<Product> = [
  Product { name: "鮭", width: 1, is_required: false },
  Product { name: "tuna, mayo", width: 1, is_required: false },
]

fn buyer_names(history: History, product: Size) -> List<Text> {
  history.buyers[product].list().map(shopper => history.shoppers[shopper]).sorted()
}

test "a shopper counts once, however often and however quoted" {
  text = "\u{feff}day,product,shopper\r\n1,鮭,a\r\n1,\"tuna, mayo\",b\r\n\r\n2,鮭,\"a\"\r\n2,鮭,A"
  history = parse(text, menu).history
  expect history.shoppers.sorted() == ["A", "a", "b"]
  expect buyer_names(history, 0) == ["A", "a"] and buyer_names(history, 1) == ["b"]
}

test "someone who buys only unlisted products is still a shopper" {
  purchases = parse("shopper,product\na,tea\nb,鮭\nb,coffee\nc,tea\n", menu)
  expect purchases.unlisted == ["tea", "coffee"]
  expect purchases.history.shoppers.size == 3 and buyer_names(purchases.history, 0) == ["b"]
}

test "mistakes are reported with their lines" {
  expect parse("customer,product\n", menu) fails BadInput {
    line: 1,
    problem: :missing_column("shopper"),
  }

  expect parse("shopper,product\na,鮭\n,鮭\n", menu) fails BadInput {
    line: 3,
    problem: :blank_cell("shopper"),
  }

  expect parse("shopper,product\na,\n", menu) fails BadInput {
    line: 2,
    problem: :blank_cell("product"),
  }

  expect parse("shopper,product\na,tuna, mayo\n", menu) fails BadInput {
    line: 2,
    problem: :not_csv(:wrong_cell_count),
  }
}
