// Shoppers' names, packed so that the usual short one takes two words and no memory of its own.
import xxh

pub const short_size = 16

// A short name's key holds its bytes in little-endian order, each raised by one so that the zeros
// after them can't be part of it. UTF-8 has no byte above 0xf4, so nothing carries.
//
// A long name's key holds its hash in `low`, and in `high` a mark that no short name has, plus
// where it starts in a LongNames.
pub data Key { low: u64, high: u64 }

const ones: u64 = 0x0101_0101_0101_0101
const long_mark: u64 = 0xff << 56

// Returns a mask of a word's lowest bytes. `count` may be below 0 or above 8.
pub inline fn byte_mask(count: Int) -> u64 {
  if count >= 8 { u64.max_value() } else { (u64(1) << (8 * count.clamp(0, 7))) - 1 }
}

// Returns the key of the name in the first `size` bytes of these words.
pub inline fn Key.of_words(low: u64, high: u64, size: Size) -> Key {
  Key { low: (low +% ones) & byte_mask(size), high: (high +% ones) & byte_mask(size - 8) }
}

pub fn Key.of_short(name: [u8]) -> Key {
  require name.size <= short_size

  Key.of_words(name.load_le64_padded(), name[min(8, name.size)..].load_le64_padded(), name.size)
}

pub inline fn Key.is_long(self) -> Bool { @high >= long_mark }

pub inline fn Key.hash(self) -> u64 {
  if @is_long() { @low } else { @short_hash() }
}

// No short name has a byte 0xff, so neither factor is ever 0.
pub inline fn Key.short_hash(self) -> u64 {
  mix(@low ^ 0x9e37_79b9_ff4a_7c15, @high ^ 0xc2b2_ffae_27d4_eb4f)
}

pub inline fn mix(a: u64, b: u64) -> u64 { a.mul_high(b) ^ (a *% b) }

// Long names, each followed by a byte that UTF-8 never has.
pub type LongNames { bytes: List<u8> }

const end_mark: u8 = 0xff

pub fn LongNames.new() -> LongNames { LongNames { bytes: [] } }

pub fn long_hash(name: [u8]) -> u64 { xxh.xxh64(name) }

pub fn LongNames.add(edit self, name: [u8], hash: u64) -> Key {
  key = Key { low: hash, high: long_mark | u64(@bytes.size) }
  @bytes.extend(name)
  @bytes.push(end_mark)
  key
}

pub fn LongNames.get(self, key: Key) -> [u8] {
  rest = @bytes[Int(key.high - long_mark)..]
  rest[..rest.find_or_end(end_mark)]
}

// Says whether this is the key's name, without reading past it as `get` would.
pub fn LongNames.is_named(self, key: Key, name: [u8]) -> Bool {
  rest = @bytes[Int(key.high - long_mark)..]
  rest.starts_with(name) and rest[name.size] == end_mark
}

// Asks for the memory of a name of about this size.
pub fn LongNames.prefetch(self, key: Key, size: Size) {
  start = Int(key.high & ~long_mark)
  @bytes.prefetch(start)
  @bytes.prefetch(start + size)
}

pub fn LongNames.clear(edit self) { @bytes.clear() }

pub data Names { keys: List<Key>, long_names: LongNames }

pub fn Names.text(self, at: Int) -> Text {
  key = @keys[at]
  if key.is_long() { @long_names.text(key) } else { text_of(key.short_rank()) }
}

fn LongNames.text(self, key: Key) -> Text { @get(key).utf8() else panic("only UTF-8 is packed") }

// The bytes of a short name's key as one number, the first byte highest, so that ranks are in the
// order of their names. A long name has the rank of its first bytes.
pub type Rank = i128

const sign_bit: u64 = 1 << 63

pub inline fn Key.short_rank(self) -> Rank {
  (i128(Int.wrap(@low.swap_bytes() ^ sign_bit)) << 64) | i128(@high.swap_bytes())
}

inline fn key_of(rank: Rank) -> Key {
  Key { low: (u64.wrap(rank >> 64) ^ sign_bit).swap_bytes(), high: u64.wrap(rank).swap_bytes() }
}

pub fn Names.rank(self, at: Int) -> Rank {
  key = @keys[at]
  (if key.is_long() { Key.of_short(@long_names.get(key)[..short_size]) } else { key }).short_rank()
}

// Returns the short name that has this rank.
pub fn text_of(rank: Rank) -> Text {
  key = key_of(rank)
  var bytes = concat([key.low.le_bytes(), key.high.le_bytes()])
  bytes.retain(byte => byte != 0)
  for edit byte in bytes { byte -= 1 }
  bytes.into_text() else panic("only UTF-8 is packed")
}

// Stores a short name and returns its size, or returns none if it isn't all printable ASCII. Either
// way, it may overwrite all of `into`.
pub inline fn store_if_printable(rank: Rank, edit into: [u8]) -> Int? {
  require into.size == short_size

  key = key_of(rank)
  size = short_size
    - (if key.high == 0 { 8 + key.low.leading_zeros() / 8 } else { key.high.leading_zeros() / 8 })
  into.store_le64(0, key.low -% ones)
  into.store_le64(8, key.high -% ones)

  // Printable ASCII is 0x21 to 0x7f in a key. Adding 0x5f to just those sets a high bit that was
  // clear.
  unprintable = ((key.low | ~(key.low +% 0x5f * ones)) & byte_mask(size))
    | ((key.high | ~(key.high +% 0x5f * ones)) & byte_mask(size - 8))
  if (unprintable & (0x80 * ones)) == 0 { size } else { none }
}
