const menu: List<Product> = [Product { name: "鮭", width: 1, is_required: false }]

// The other tests would still pass if the vector code always gave up.
test "the vector code reads ordinary rows itself" {
  row = each(
    "2026-10-01,S01,0123456789abcdef,鮭\n",
    "2026-10-01,新宿,0123456789abcdef,鮭\r\n",
    ",,a,tea\n",
    "2026-10-01,S01,a shopper with a long name,鮭\n",
  )
  var parser = Parser.new()
  expect parser.add_simple_block(Layout.of("date,store,shopper,product\n", menu), row.repeat(300))
}

test "cells are found as a loop over the bytes finds them" (bytes: List<u8>, offset: u16) {
  window = bytes.repeat(5)
    .first_items(window_size)
    .map(byte => if byte == '"' or byte % 3 == 0 { u8(',') } else { byte })
  var expected = List<u32>(), starts = List.filled(window_size + 64, u32(0))
  for at, byte in window {
    if byte is ',' | '\n' { expected.push(u32(at + 1) + offset) }
  }

  found = find_cells(window, offset, edit starts) else panic("there's no quote")
  expect starts[..found.cells] == expected and found.odd_bytes == window.count(is_odd)
}
