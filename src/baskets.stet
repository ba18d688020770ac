// The products that one shopper has bought, packed into a word that's called a basket.
part proofs/baskets

import ./bitmap { Builder, Member, capacity }
import ./codes { Code }

type Bits = Int where 1 <= it <= 32

// How a basket, which is a u64, holds as many codes as fit. The latest is in the lowest field.
pub type Packing {
  bits: Bits,
  ones: u64,       // the lowest bit of each field
  highs: u64,      // the highest bit of each field
  full_from: u64,  // the least basket that has no free field
}
  claim @ones == ones_for(@bits) and @highs == @ones << (@bits - 1)
  claim @full_from == 1 << ((64 / @bits - 1) * @bits)

pub spec fn Packing.is_code(self, code: Int) -> Bool { 1 <= code < 1 << @bits }

// Nothing is set above the last field.
pub spec fn Packing.is_basket(self, basket: u64) -> Bool { basket < 1 << (64 / @bits * @bits) }

// One of the basket's fields is this code.
pub spec fn Packing.holds(self, basket: u64, code: Int) -> Bool {
  decreases basket
  claim if result { basket != 0 }

  basket != 0 and (basket & ((1 << @bits) - 1) == code or @holds(basket >> @bits, code))
}

// `code_count` leaves out the code that unlisted products share, which comes after the others.
pub fn Packing.of(code_count: Size) -> Packing {
  claim every code in 1..=code_count + 1 { result.is_code(code) }

  bits = (code_count + 1).bit_width()
  var ones: u64 = 0
  for field in 0..64 / bits { ones |= u64(1) << (field * bits) }
  Packing { bits, ones, highs: ones << (bits - 1), full_from: u64(1) << ((64 / bits - 1) * bits) }
}

pub inline fn Packing.has(self, basket: u64, code: Code) -> Bool {
  claim if @is_basket(basket) and @is_code(code) { result == @holds(basket, code) }

  proof has_is_right(self, basket, code)
  differences = basket ^ (@ones *% code)
  ((differences -% @ones) & ~differences & @highs) != 0
}

// Returns the basket that has just this code.
pub inline fn Packing.only(self, code: Code) -> u64 {
  claim if @is_code(code) {
    @is_basket(result)
      and every other: Code { other == 0 or @holds(result, other) == (other == code) }
  }

  proof shifts_in(self, 0, code)
  code
}

pub inline fn Packing.has_room(self, basket: u64) -> Bool { basket < @full_from }

// Returns the basket with this code in it, as well as those that it had.
pub inline fn Packing.with_code(self, basket: u64, code: Code) -> u64 {
  proved require @has_room(basket)
  claim if @is_code(code) {
    @is_basket(result) and every other: Code {
      if other != 0 {
        @holds(result, other) == (other == code or @holds(basket, other))
      }
    }
  }

  // Whether the product is new can't be predicted, so there's no branch.
  proof shifts_in(self, basket, code)
  if_new = 0 -% u64(not @has(basket, code))
  (basket <<% Int(u64(@bits) & if_new)) | (code & if_new)
}

// Adds the shopper to the list with each code in the basket.
pub fn Packing.list(self, basket: u64, shopper: Size, edit purchases: List<(Size, Code)>) {
  var rest = basket
  while rest != 0 {
    purchases.push((shopper, u32(rest & ((u64(1) << @bits) - 1))))
    rest >>= @bits
  }
}

// Adds the shopper to the bitmap of each code in the basket, and perhaps to bitmap 0. It takes
// several fields at a time, even if some are empty, since their number can't be predicted.
pub inline fn Packing.unpack(self, basket: u64, shopper: Member, edit buyers: Builder) {
  claim buyers.size() == (old buyers).size()
  claim every code in 1..buyers.size() {
    every number in 0..capacity {
      buyers.has(code, number)
        == ((old buyers).has(code, number) or (number == shopper and @holds(basket, code)))
    }
  }

  var rest = basket
  loop {
    invariant has_unpacked(self, basket, rest, shopper, old buyers, buyers)

    for _ in 0..4 {
      invariant has_unpacked(self, basket, rest, shopper, old buyers, buyers)

      buyers.add(Int(rest & ((u64(1) << @bits) - 1)), shopper)
      rest >>= @bits
    }

    if rest == 0 { return }
  }
}
