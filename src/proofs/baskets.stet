// Why the arithmetic on a whole basket works on each of its fields.
part of baskets

spec fn ones_for(bits: Int) -> Int {
  require 1 <= bits <= 32

  ((1 << (64 / bits * bits)) - 1) / ((1 << bits) - 1)
}

spec fn has_unpacked(
  packing: Packing,
  basket: u64,
  rest: u64,
  shopper: Int,
  before: Builder,
  now: Builder,
) -> Bool {
  now.size() == before.size() and every code in 1..now.size() {
    (now.has(code, shopper) or packing.holds(rest, code))
        == (before.has(code, shopper) or packing.holds(basket, code))
      and every number in 0..capacity {
        number == shopper or now.has(code, number) == before.has(code, number)
      }
  }
}

proof fn shifts_in(packing: Packing, basket: u64, code: Code) {
  spec next = (basket <<% packing.bits) | code
  claim if packing.has_room(basket) and packing.is_code(code) {
    packing.is_basket(basket)
      and packing.is_basket(next)
      and next >> packing.bits == basket
      and next & ((1 << packing.bits) - 1) == code
  } by {
    cases packing.bits
  }
}

type BitCount = Int where 0 <= it <= 64

spec fn low_bits(word: u64, count: BitCount) -> u64 {
  if count == 64 { word } else { word & ((u64(1) << count) - 1) }
}

// The number that has this value in each of its fields.
spec fn repeated(value: Int, bits: Bits, fields: Int) -> Int {
  decreases fields

  if fields <= 0 { 0 } else { value + repeated(value, bits, fields - 1) * (1 << bits) }
}

proof fn repeated_is_multiple(value: Int, bits: Bits, fields: Int) {
  require 0 <= fields
  claim repeated(value, bits, fields) == value * repeated(1, bits, fields)
  claim repeated(1, bits, fields) * ((1 << bits) - 1) == (1 << (fields * bits)) - 1
  decreases fields

  if fields > 0 {
    repeated_is_multiple(value, bits, fields - 1)
    prove 1 << (fields * bits) == (1 << ((fields - 1) * bits)) * (1 << bits)
  }
}

spec fn has_zero_field(word: u64, ones: u64, highs: u64) -> Bool {
  ((word -% ones) & ~word & highs) != 0
}

proof fn drop_field(word: u64, value: u64, bits: Bits, fields: Int) {
  require fields > 0, value < 1 << bits, word == repeated(value, bits, fields)
  claim low_bits(word, bits) == value and word >> bits == repeated(value, bits, fields - 1) by {
    cases bits
  }
}

// Unless the lowest field is 0, subtracting from it borrows nothing from the rest.
proof fn lowest_or_rest(basket: u64, copies: u64, ones: u64, highs: u64, bits: Bits) {
  claim if low_bits(ones, bits) == 1 and low_bits(highs, bits) == u64(1) << (bits - 1) {
    has_zero_field(basket ^ copies, ones, highs)
      == (low_bits(basket, bits) == low_bits(copies, bits)
        or has_zero_field((basket >> bits) ^ (copies >> bits), ones >> bits, highs >> bits))
  } by bits
}

proof fn finds_field(
  packing: Packing,
  basket: u64,
  code: Code,
  copies: u64,
  ones: u64,
  highs: u64,
  fields: Int,
) {
  spec bits = packing.bits

  require 0 <= fields, fields * bits <= 64, code != 0, basket == low_bits(basket, fields * bits)
  require packing.is_code(code),
    copies == repeated(code, bits, fields),
    ones == repeated(1, bits, fields)
  require highs == repeated(1 << (bits - 1), bits, fields)

  claim has_zero_field(basket ^ copies, ones, highs) == packing.holds(basket, code)

  decreases fields

  if fields > 0 {
    size = fields * bits
    drop_field(copies, code, bits, fields)
    drop_field(ones, 1, bits, fields)
    drop_field(highs, u64(1) << (bits - 1), bits, fields)
    rest_fits(basket, bits, size)
    lowest_or_rest(basket, copies, ones, highs, bits)
    finds_field(
      packing,
      basket >> bits,
      code,
      copies >> bits,
      ones >> bits,
      highs >> bits,
      fields - 1,
    )
  }
}

proof fn rest_fits(basket: u64, bits: Bits, size: BitCount) {
  require bits <= size
  claim if basket == low_bits(basket, size) {
    basket >> bits == low_bits(basket >> bits, size - bits)
  } by bits
}

proof fn masks_repeat(packing: Packing, basket: u64, code: Code) {
  require packing.is_code(code), packing.is_basket(basket)

  spec bits = packing.bits
  spec size = 64 / bits * bits
  claim packing.ones *% code == repeated(code, bits, 64 / bits)
  claim packing.ones == repeated(1, bits, 64 / bits)
  claim packing.highs == repeated(1 << (bits - 1), bits, 64 / bits)
  claim basket == low_bits(basket, size)

  repeated_is_multiple(code, bits, 64 / bits)
  repeated_is_multiple(1 << (bits - 1), bits, 64 / bits)
  prove packing.ones == repeated(1, bits, 64 / bits)
}

proof fn has_is_right(packing: Packing, basket: u64, code: Code) {
  claim if packing.is_basket(basket) and packing.is_code(code) {
    has_zero_field(basket ^ (packing.ones *% code), packing.ones, packing.highs)
      == packing.holds(basket, code)
  } by {
    masks_repeat(packing, basket, code)
    finds_field(
      packing,
      basket,
      code,
      packing.ones *% code,
      packing.ones,
      packing.highs,
      64 / packing.bits,
    )
  }
}
