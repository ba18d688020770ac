// Shoppers' names, packed so that the usual short one takes two words and no memory of its own.
part proofs/names

import xxh

pub const short_size = 16

// A short name's key holds its bytes in little-endian order, each raised by one so that the zeros
// after them can't be part of it. UTF-8 has no byte above 0xf4, so nothing carries.
//
// A long name's key holds its hash in `low`, and in `high` a mark that no short name has, plus
// where it starts in a LongNames.
pub data Key { low: u64, high: u64 }

const ones: u64 = 0x0101_0101_0101_0101
const long_mark: u64 = 0xff << 56

// Returns a mask of a word's lowest bytes. `count` may be below 0 or above 8.
pub inline fn byte_mask(count: Int) -> u64 {
  if count >= 8 { u64.max_value() } else { (u64(1) << (8 * count.clamp(0, 7))) - 1 }
}

// Every name that's UTF-8 is packable.
pub spec fn is_packable(name: [u8]) -> Bool {
  every byte in name { byte <= 0xf4 }
}

spec fn raised(name: [u8], at: Int) -> Int {
  if 0 <= at < name.size { name[at] + 1 } else { 0 }
}

// This is the key of a short name.
pub spec fn Key.spells(self, name: [u8]) -> Bool {
  opaque
  name.size <= short_size and is_packable(name) and every at in 0..8 {
    byte_of(@low, at) == raised(name, at) and byte_of(@high, at) == raised(name, 8 + at)
  }
}

// The name that a short key spells.
pub spec fn Key.short_name(self) -> List<u8> {
  opaque

  claim result.size <= short_size
  claim every name: List<u8> {
    if @spells(name) { result == name }
  } by {
    if @spells(name) { bytes_spell(self, name) }
  }

  spec bytes = @low.le_bytes() + @high.le_bytes()
  bytes[..bytes.find_or_end(0)].map(byte => byte -% 1)
}

// The key spells this name, or for a long one, has its hash.
pub spec fn Key.suits(self, name: [u8]) -> Bool {
  if @is_long() {
    short_size < name.size <= 1 << 48 and is_packable(name) and @low == long_hash(name)
  } else {
    @spells(name)
  }
}

// Two short names have the same key only if they're the same, and no short name has a long key.
pub proof fn short_keys_are_distinct(a: Str, b: Str) {
  require a.size <= short_size, b.size <= short_size
  claim (Key.of_short(a) == Key.of_short(b)) == (a == b)
  claim not Key.of_short(a).is_long()

  text_is_packable(a)
  same_key_same_name(Key.of_short(a), a, Key.of_short(b), b)
}

// Raises a word's lowest bytes by one, and clears the rest.
inline fn raise(word: u64, count: Int) -> u64 {
  claim if every at in 0..8 { at >= count or byte_of(word, at) < 0xff } {
    every at in 0..8 {
      byte_of(result, at) == if at < count { byte_of(word, at) + 1 } else { 0 }
    }
  } by bits

  (word +% ones) & byte_mask(count)
}

pub fn Key.of_short(name: [u8]) -> Key {
  require name.size <= short_size
  claim if is_packable(name) { result.spells(name) }

  Key {
    low: raise(name.load_le64_padded(), name.size),
    high: raise(name[min(8, name.size)..].load_le64_padded(), name.size - 8),
  }
}

// Returns the key of a name that has at least `short_size` bytes of the block from its start.
pub inline fn Key.in_block(block: [u8], start: Size, size: Size) -> Key {
  require start + short_size <= block.size
  claim if size <= short_size and is_packable(block[start..start + size]) {
    result.spells(block[start..start + size])
  }

  Key {
    low: raise(block.load_le64(start), size),
    high: raise(block[8..].load_le64(start), size - 8),
  }
}

pub inline fn Key.is_long(self) -> Bool { @high >= long_mark }

pub inline fn Key.hash(self) -> u64 {
  if @is_long() { @low } else { @short_hash() }
}

// No short name has a byte 0xff, so neither factor is ever 0.
pub inline fn Key.short_hash(self) -> u64 {
  mix(@low ^ 0x9e37_79b9_ff4a_7c15, @high ^ 0xc2b2_ffae_27d4_eb4f)
}

pub inline fn mix(a: u64, b: u64) -> u64 { a.mul_high(b) ^ (a *% b) }

// Long names, each followed by a byte that UTF-8 never has.
pub type LongNames { bytes: List<u8> }

const end_mark: u8 = 0xff

pub fn LongNames.new() -> LongNames { LongNames { bytes: [] } }

pub fn long_hash(name: [u8]) -> u64 {
  claim never panics
  claim terminates

  xxh.xxh64(name)
}

// This is the key of a long name that's kept here.
pub spec fn LongNames.spells(self, key: Key, name: [u8]) -> Bool {
  spec start = key.high - long_mark
  is_packable(name)
    and 0 <= start
    and start + name.size < @bytes.size
    and @bytes[start..start + name.size] == name
    and @bytes[start + name.size] == end_mark
}

// The name that any key stands for.
pub spec fn LongNames.name(self, key: Key) -> List<u8> {
  opaque

  claim result.size <= 1 << 48
  claim if not key.is_long() { result == key.short_name() }
  claim every name: List<u8> {
    if @spells(key, name) { result == name }
  }

  if not key.is_long() { return key.short_name() }
  spec rest = @bytes[min(key.high - long_mark, @bytes.size)..]
  rest[..rest.find_or_end(end_mark)]
}

// The key was made from a name, which is kept here if it's long.
pub spec fn LongNames.knows(self, key: Key) -> Bool {
  key.suits(@name(key)) and (not key.is_long() or @spells(key, @name(key)))
}

pub fn LongNames.add(edit self, name: [u8], hash: u64) -> Key {
  claim result.is_long() and result.low == hash
  claim if is_packable(name) { @spells(result, name) }

  // The names that it had are left alone.
  claim every key: Key {
    every earlier: List<u8> {
      if (old self).spells(key, earlier) { @spells(key, earlier) }
    }
  }

  key = Key { low: hash, high: long_mark | u64(@bytes.size) }
  @bytes.extend(name)
  @bytes.push(end_mark)
  key
}

pub fn LongNames.get(self, key: Key) -> [u8] {
  claim every name: List<u8> {
    if @spells(key, name) { result == name }
  }

  rest = @bytes[Int(key.high - long_mark)..]
  rest[..rest.find_or_end(end_mark)]
}

// Says whether this is the key's name, without reading past it as `get` would.
pub fn LongNames.is_named(self, key: Key, name: [u8]) -> Bool {
  claim every own: List<u8> {
    if @spells(key, own) and is_packable(name) { result == (name == own) }
  }

  rest = @bytes[Int(key.high - long_mark)..]
  rest.starts_with(name) and rest[name.size] == end_mark
}

// Asks for the memory of a name of about this size.
pub fn LongNames.prefetch(self, key: Key, size: Size) {
  start = Int(key.high & ~long_mark)
  @bytes.prefetch(start)
  @bytes.prefetch(start + size)
}

pub fn LongNames.clear(edit self) { @bytes.clear() }

pub data Names { keys: List<Key>, long_names: LongNames }

pub spec fn Names.name(self, at: Int) -> List<u8> {
  require 0 <= at < @keys.size

  @long_names.name(@keys[at])
}

// Each key was made from a name.
pub spec fn Names.are_known(self) -> Bool {
  every at in 0..@keys.size { @long_names.knows(@keys[at]) }
}

pub fn Names.new() -> Names { Names { keys: [], long_names: LongNames.new() } }

// Adds the name that has this key. If it's long, it's copied from `source`.
pub fn Names.push(edit self, key: Key, source: LongNames) {
  claim @keys.size == old @keys.size + 1
  claim if (old self).are_known() and source.knows(key) {
    @are_known()
      and @name(old @keys.size) == source.name(key)
      and every at in 0..old @keys.size { @name(at) == (old self).name(at) }
  }

  @keys.push(if key.is_long() { @long_names.add(source.get(key), key.low) } else { key })
}

pub fn Names.text(self, at: Int) -> Text {
  // A name comes back as it was packed.
  claim every name: List<u8> {
    if 0 <= at < @keys.size and (@keys[at].spells(name) or @long_names.spells(@keys[at], name)) {
      result.bytes == name
    }
  }

  key = @keys[at]
  if key.is_long() { @long_names.text(key) } else { text_of(key.short_rank()) }
}

fn LongNames.text(self, key: Key) -> Text { @get(key).utf8() else panic("only UTF-8 is packed") }

// The bytes of a short name's key as one number, the first byte highest, so that ranks are in the
// order of their names. A long name has the rank of its first bytes.
pub type Rank = i128

const sign_bit: u64 = 1 << 63

// Sorting short names by rank puts them in byte order.
pub proof fn ranks_are_in_order(a: Key, a_name: [u8], b: Key, b_name: [u8]) {
  require a.spells(a_name), b.spells(b_name)
  claim (a.short_rank() < b.short_rank()) == a_name.less(b_name)

  ranks_from(a, a_name, b, b_name, 0)
}

pub inline fn Key.short_rank(self) -> Rank {
  claim key_of(result) == self by bits

  (i128(Int.wrap(@low.swap_bytes() ^ sign_bit)) << 64) | i128(@high.swap_bytes())
}

inline fn key_of(rank: Rank) -> Key {
  Key { low: (u64.wrap(rank >> 64) ^ sign_bit).swap_bytes(), high: u64.wrap(rank).swap_bytes() }
}

pub fn Names.rank(self, at: Int) -> Rank {
  key = @keys[at]
  (if key.is_long() { Key.of_short(@long_names.get(key)[..short_size]) } else { key }).short_rank()
}

// Returns the short name that has this rank.
pub fn text_of(rank: Rank) -> Text {
  claim every name: List<u8> {
    if key_of(rank).spells(name) { result.bytes == name }
  }

  key = key_of(rank)
  var bytes = List<u8>()
  for at in 0..short_size {
    invariant every name: List<u8> {
      if key.spells(name) { bytes == name[..min(at, name.size)] }
    }

    byte = key.byte(at)
    prove every name: List<u8> {
      if key.spells(name) { byte == raised(name, at) }
    }

    if byte != 0 { bytes.push(byte - 1) }
  }

  bytes.into_text() else panic("only UTF-8 is packed")
}

inline fn Key.byte(self, at: Int) -> u8 {
  require 0 <= at < short_size

  u8.wrap(if at < 8 { @low >> (8 * at) } else { @high >> (8 * (at - 8)) })
}

// Stores a short name and returns its size, or returns none if it isn't all printable ASCII. Either
// way, it may overwrite all of `into`.
pub inline fn store_if_printable(rank: Rank, edit into: [u8]) -> Int? {
  require into.size == short_size

  key = key_of(rank)
  size = short_size
    - (if key.high == 0 { 8 + key.low.leading_zeros() / 8 } else { key.high.leading_zeros() / 8 })
  into.store_le64(0, key.low -% ones)
  into.store_le64(8, key.high -% ones)

  // Printable ASCII is 0x21 to 0x7f in a key. Adding 0x5f to just those sets a high bit that was
  // clear.
  unprintable = ((key.low | ~(key.low +% 0x5f * ones)) & byte_mask(size))
    | ((key.high | ~(key.high +% 0x5f * ones)) & byte_mask(size - 8))
  if (unprintable & (0x80 * ones)) == 0 { size } else { none }
}
