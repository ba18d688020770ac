// Finds products' codes by their names, for a vector of purchases at a time.
import cpu/simd
import ./codes { Code }
import ./names { byte_mask, mix }
import ./shelf { Product }

pub const lanes = 32
pub type Lanes = [u32; lanes]

// Vector code only knows names up to this size, and reads this many bytes from the start of each.
pub const longest_name = 64
const most_words = longest_name / 8

// Says whether a byte is part of a line break or of a multi-byte character. It also takes in the
// lowest control characters, which lets one signed comparison test for all of them.
pub inline fn is_odd(byte: u8) -> Bool { i8.wrap(byte) <= 13 }

// A name's bytes, each with a comma's bits flipped, and then zeros. A cell without quotes has no
// comma, so the zeros can't be part of it.
type Pattern = [u64; most_words]

inline fn pattern_word(bytes: u64, bytes_left: Int) -> u64 {
  (bytes ^ 0x2c2c_2c2c_2c2c_2c2c) & byte_mask(bytes_left)
}

fn pattern_of(name: [u8]) -> Pattern {
  var pattern = [u64(0); most_words]
  for at in 0..name.size by 8 {
    pattern[at / 8] = pattern_word(name[at..].load_le64_padded(), name.size - at)
  }

  pattern
}

// A hash table with no probing. A slot holds a name's number, and above that how many of its bytes
// are odd, or else it's 0. A name that loses its slot to another is left to `Catalog.find`.
type Slots { factors: Pattern, items: List<u32>, losers: Size }

const number_bits = 24

// `hash` is the sum of a pattern's words, each times its factor.
inline fn slot_of(hash: u64, slot_count: u32) -> u32 { u32(((hash >> 32) * slot_count) >> 32) }

fn Slots.of(patterns: [Pattern], items: [u32], seed: u64) -> Slots {
  var slots = Slots {
    factors: [0; most_words],
    items: List.filled(min(1 + 64 * items.size, 1 << 18), u32(0)),
    losers: 0,
  }

  for word in 0..most_words {
    slots.factors[word] =
      mix((seed * most_words + u64(word + 1)) *% 0x9e37_79b9_7f4a_7c15, 0xd6e8_feb8_6659_fd93) | 1
  }

  for item in items {
    var hash: u64 = 0
    for word, bytes in patterns[item % (1 << number_bits)] { hash +%= bytes *% slots.factors[word] }
    edit slot = slots.items[slot_of(hash, u32(slots.items.size))]
    if slot == 0 { slot = item } else { slots.losers += 1 }
  }

  slots
}

pub type Catalog {
  codes: Map<Text, Code>,
  pub readonly unlisted_code: Code,
  word_count: Int where 0 <= it <= most_words,  // how many words the longest pattern uses
  patterns: List<Pattern> where 1 <= it.size <= 1 << number_bits,  // by number
  slots: Slots where 1 <= it.items.size <= 1 << 18,
}

// A name that's ruled out has the unlisted products' code. It's still found, so that its rows are
// read as fast as others and get no warning. Names are numbered from 1 with the products first, so
// a product's number is its code.
pub fn Catalog.of(products: [Product], ruled_out: [Text] = []) -> Catalog {
  known = products.map(product => product.name) + Set.of(ruled_out).keys()
  unlisted_code = u32(products.size + 1)
  var codes = Map<Text, Code>(), items = List<u32>(), word_count = 0
  var patterns = List.filled(min(known.size + 1, 1 << number_bits), [u64(0); most_words])
  for at, name in known {
    number = u32(at + 1)
    codes[name] = min(number, unlisted_code)
    needs_quotes = name.has(',') or name.has('\r')
    if name.size > longest_name or needs_quotes or number >= patterns.size { continue }

    patterns[number] = pattern_of(name)
    items.push(number | (u32(name.bytes.count(is_odd)) << number_bits))
    word_count = max(word_count, name.size.ceil_div(8))
  }

  // For a few hundred products, one of these seeds nearly always gives each a slot of its own.
  var slots = Slots.of(patterns, items, 0)
  for seed in 1..u64(32) {
    if slots.losers == 0 { break }
    other = Slots.of(patterns, items, seed)
    if other.losers < slots.losers { slots = other }
  }

  Catalog { codes, unlisted_code, word_count, patterns, slots }
}

pub fn Catalog.find(self, name: Str) -> Code? { @codes.get(name) }

// For each name, returns its code and how many of its bytes are odd. Both are 0 if it's unlisted,
// if only `find` knows it, or if it's near the end of the block. The names can't have commas.
pub inline fn Catalog.find_all(self, block: [u8], starts: Lanes, sizes: Lanes) -> (Lanes, Lanes) {
  require longest_name <= block.size <= 1 << 30

  simd.enable_gathers()

  last_start = u32(block.size - longest_name)
  var words = [[u64(0); lanes]; most_words], hashes = [u64(0); lanes]
  for word in 0..@word_count {
    rest = block[8 * word..]
    for k in 0..lanes {
      words[word][k] =
        pattern_word(rest.load_le64(min(starts[k], last_start)), Int(sizes[k]) - 8 * word)
      hashes[k] +%= words[word][k] *% @slots.factors[word]
    }
  }

  (slot_count, last_number) = (u32(@slots.items.size), u32(@patterns.size - 1))
  var items = [u32(0); lanes], differences = [u64(0); lanes]
  for k in 0..lanes {
    items[k] = @slots.items[min(slot_of(hashes[k], slot_count), slot_count - 1)]
  }

  for word in 0..@word_count {
    for k in 0..lanes {
      differences[k] |= words[word][k]
        ^ @patterns[min(items[k] % (1 << number_bits), last_number)][word]
    }
  }

  var codes = [u32(0); lanes], odd_bytes = [u32(0); lanes]
  for k in 0..lanes {
    is_match =
      (differences[k] == 0) & (sizes[k] <= u32(8 * @word_count)) & (starts[k] <= last_start)
    item = if is_match { items[k] } else { 0 }
    (codes[k], odd_bytes[k]) = (min(item % (1 << number_bits), @unlisted_code), item >> number_bits)
  }

  (codes, odd_bytes)
}
