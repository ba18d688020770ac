// Finds a product's code by its name, once for each purchase.
import masks
import ./names { mix }
import ./shelf { Product }
import ./shoppers { Code }

// A name up to this size is hashed and compared as one vector.
pub const vector_size = 64

pub type Listing {
  name: [u8; vector_size],
  size: Int,
  pub readonly code: Code,
  pub readonly odd_bytes: u32,  // how many of the name's bytes `is_odd`
}

// Says whether a byte is part of a line break or of a multi-byte character. It also takes in the
// lowest control characters, which lets one signed comparison test for all of them.
pub inline fn is_odd(byte: u8) -> Bool { i8.wrap(byte) <= 13 }

pub type Catalog {
  codes: Map<Text, Code>,
  pub readonly unlisted_code: Code,
  listings: List<Listing>,  // the first is a placeholder that matches nothing
  slots: List<u32>,         // a hash table of positions in `listings`, with linear probing
}

pub fn Catalog.of(products: [Product]) -> Catalog {
  // A sparse table makes nearly every name the first that's tried.
  slot_count = 1 + 2 * products.size + min(32 * products.size, 1 << 16)
  var catalog = Catalog {
    codes: Map(),
    unlisted_code: u32(products.size + 1),
    listings: [Listing { name: [0; vector_size], size: -1, code: 0, odd_bytes: 0 }],
    slots: List.filled(slot_count, u32(0)),
  }

  for at, product in products {
    catalog.codes[product.name] = u32(at + 1)

    // A CR outside quotes is a mistake, which a listing would let through.
    if product.name.size <= vector_size and not product.name.has('\r') {
      catalog.add_listing(product.name, u32(at + 1))
    }
  }

  catalog
}

fn Catalog.add_listing(edit self, name: [u8], code: Code) {
  var padded = [u8(0); vector_size]
  padded[..name.size].copy_from(name)
  var slot = @home(padded, name.size)
  while @slots[slot] != 0 { slot = (slot + 1) % @slots.size }
  @slots[slot] = u32(@listings.size)
  @listings.push(Listing {
    name: padded,
    size: name.size,
    code,
    odd_bytes: u32(name.count(is_odd)),
  })
}

const leading_ones: [u8; 2 * vector_size] = leading_ones_table()

fn leading_ones_table() -> [u8; 2 * vector_size] {
  var bytes = [u8(0); 2 * vector_size]
  bytes[..vector_size].fill(0xff)
  bytes
}

const factors: [u32; 16] = odd_factors()

fn odd_factors() -> [u32; 16] {
  var numbers = [u32(0); 16]
  for k in 0..16 {
    numbers[k] = u32.wrap(mix(u64(k + 1) *% 0x9e37_79b9_7f4a_7c15, 0xd6e8_feb8_6659_fd93)) | 1
  }

  numbers
}

// Hashes the first `size` bytes to a slot.
inline fn Catalog.home(self, bytes: [u8], size: Int) -> Int {
  require bytes.size == vector_size, 0 <= size <= vector_size

  var terms = [u32(0); 16], hash: u32 = 0
  for k in 0..16 {
    word = bytes.load_le32(4 * k) & leading_ones.load_le32(vector_size - size + 4 * k)
    terms[k] = word *% factors[k]
  }

  for k in 0..16 { hash +%= terms[k] }
  Int((u64(hash) *% u64(@slots.size)) >> 32)
}

// Looks up the name in the first `size` bytes.
pub inline fn Catalog.find_prefix(self, bytes: [u8], size: Int) -> read Listing? {
  require bytes.size == vector_size, 0 <= size <= vector_size

  var slot = @home(bytes, size)
  loop {
    position = @slots[slot]
    listing = @listings[position]
    first_difference = masks.bitmask_x64(k => bytes[k] != listing.name[k]).trailing_zeros()
    if listing.size == size and first_difference >= size { return listing }
    if position == 0 { return none }
    slot = if slot + 1 < @slots.size { slot + 1 } else { 0 }
  }
}

pub fn Catalog.find(self, name: Str) -> Code? { @codes.get(name) }
