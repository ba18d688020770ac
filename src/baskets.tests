test "a basket has just the codes that were put in it" (code_count: u16, first: u16, second: u16) {
  packing = Packing.of(code_count)
  (a, b) = (1 + u32(first) % (1 + u32(code_count)), 1 + u32(second) % (1 + u32(code_count)))
  expect packing.has(a, b) == (a == b) and packing.has((u64(a) << packing.bits) | b, a)
}

test "a basket gives back its codes until it's full, for each width of code" {
  bits = each(2..13)
  largest = (1 << bits) - 1
  packing = Packing.of(largest - 1)
  codes = List.filled_by(min(64 / bits, largest), at => u32(largest - at))
  var basket: u64 = 0, buyers = Builder.new(largest + 1)
  for code in codes + codes.first_items(1) {
    if packing.has_room(basket) { basket = packing.with_code(basket, code) }
  }

  expect packing.has_room(basket) == (codes.size < 64 / bits)
  packing.unpack(basket, 7, edit buyers)
  bitmaps = buyers.take_packed(0, largest + 1)
  for code in 1..=u32(largest) {
    expect packing.has(basket, code) == codes.has(code)
    expect bitmaps.at(code).count() == Int(codes.has(code))
  }
}
