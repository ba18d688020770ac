// Finds a product's code by its name, once for each purchase.
import masks
import ./names { mix }
import ./shelf { Product }
import ./shoppers { Code }

// A name up to this size is hashed and compared as one vector.
pub const vector_size = 64
pub type VectorSize = Int where 0 <= it <= vector_size

// Says whether a byte is part of a line break or of a multi-byte character. It also takes in the
// lowest control characters, which lets one signed comparison test for all of them.
pub inline fn is_odd(byte: u8) -> Bool { i8.wrap(byte) <= 13 }

// A name, with each byte's bits flipped where a comma's are set, and then zeros. A cell without
// quotes has no comma, so the zeros can't be part of it.
type Pattern = [u32; 16]

const commas: u32 = 0x2c2c_2c2c
const leading_ones: [u8; 2 * vector_size] = leading_ones_table()

fn leading_ones_table() -> [u8; 2 * vector_size] {
  var bytes = [u8(0); 2 * vector_size]
  bytes[..vector_size].fill(0xff)
  bytes
}

inline fn pattern_of(bytes: [u8], size: VectorSize) -> Pattern {
  require bytes.size == vector_size

  var pattern = [u32(0); 16]
  for k in 0..16 {
    pattern[k] =
      (bytes.load_le32(4 * k) ^ commas) & leading_ones.load_le32(vector_size - size + 4 * k)
  }

  pattern
}

const factors: [u32; 16] = odd_factors()

fn odd_factors() -> [u32; 16] {
  var numbers = [u32(0); 16]
  for k in 0..16 {
    numbers[k] = u32.wrap(mix(u64(k + 1) *% 0x9e37_79b9_7f4a_7c15, 0xd6e8_feb8_6659_fd93)) | 1
  }

  numbers
}

// A sparse table makes nearly every name the first that's tried.
const slot_count = 1 << 14

inline fn home(pattern: Pattern) -> Int {
  var hash: u32 = 0
  for k in 0..16 { hash +%= pattern[k] *% factors[k] }
  Int(hash >> 18)
}

pub type Catalog {
  codes: Map<Text, Code>,
  pub readonly unlisted_code: Code,
  pub readonly odd_bytes: List<u8>,  // by code: how many of the name's bytes are odd
  patterns: List<Pattern>,           // by code
  slots: Box<[Code; slot_count]>,    // a hash table of codes, or 0, with linear probing
}

pub fn Catalog.of(products: [Product]) -> Catalog {
  var catalog = Catalog {
    codes: Map(),
    unlisted_code: u32(products.size + 1),
    odd_bytes: List.filled(products.size + 1, u8(0)),
    patterns: List.filled(products.size + 1, [u32(0); 16]),
    slots: Box.of([u32(0); slot_count]),
  }

  for at, product in products {
    catalog.codes[product.name] = u32(at + 1)
    needs_quotes = product.name.has(',') or product.name.has('\r')
    if product.name.size <= vector_size and not needs_quotes and at < slot_count / 2 {
      catalog.add_pattern(product.name, u32(at + 1))
    }
  }

  catalog
}

fn Catalog.add_pattern(edit self, name: [u8], code: Code) {
  var padded = [u8(0); vector_size]
  padded[..name.size].copy_from(name)
  @odd_bytes[code] = u8(name.count(is_odd))
  @patterns[code] = pattern_of(padded, name.size)

  var slot = home(@patterns[code])
  while @slots[slot] != 0 { slot = (slot + 1) % slot_count }
  @slots[slot] = code
}

// Returns the code of the name in the first `size` bytes, which have no comma. It's 0 if the name
// is unlisted, or is one that only `find` knows.
pub inline fn Catalog.find_quickly(self, bytes: [u8], size: VectorSize) -> Code {
  require bytes.size == vector_size

  pattern = pattern_of(bytes, size)
  var slot = home(pattern)
  loop {
    code = @slots[slot]
    known = @patterns[code]
    if masks.bitmask_x16(k => pattern[k] != known[k]) == 0 or code == 0 { return code }
    slot = (slot + 1) % slot_count
  }
}

pub fn Catalog.find(self, name: Str) -> Code? { @codes.get(name) }
