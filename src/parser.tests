import ./shelf { Product }

const menu: List<Product> = [Product { name: "鮭", width: 1, is_required: false }]

// The other tests would still pass if the vector code always gave up.
test "the vector code reads ordinary rows itself" {
  row = each(
    "2026-10-01,S01,0123456789abcdef,鮭\n",
    "2026-10-01,新宿,0123456789abcdef,鮭\r\n",
    ",,a,tea\n",
    "2026-10-01,S01,a shopper with a long name,鮭\n",
    "\u{feff}date,store,shopper,product\r\n",
  )
  var parser = Parser.new()
  expect parser.add_simple_block(Layout.of("date,store,shopper,product\n", menu), row.repeat(300))
}
