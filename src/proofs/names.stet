// Why a key stands for one name, and why ranks are in the order of their names.
part of names

pub proof fn text_is_packable(name: [u8]) {
  require is_utf8(name)
  claim is_packable(name)
  decreases name.size

  // No byte of the first character is above 0xf4, and the rest is UTF-8 too.
  if name.size > 0 { text_is_packable(name[utf8_width(name[0])..]) }
}

pub proof fn is_short(key: Key, name: [u8]) {
  require key.spells(name)
  claim not key.is_long()
}

proof fn same_bytes_same_word(a: u64, b: u64) {
  claim if every at in 0..8 { byte_of(a, at) == byte_of(b, at) } { a == b } by bits
}

proof fn has_bytes(key: Key, name: [u8]) {
  require key.spells(name)
  claim name.size <= short_size and every at in 0..short_size { key.byte(at) == raised(name, at) }
}

pub proof fn same_key_same_name(a: Key, a_name: [u8], b: Key, b_name: [u8]) {
  require a.spells(a_name), b.spells(b_name)
  claim (a == b) == (a_name == b_name)
}

proof fn first_byte_decides(a: u64, b: u64, at: Int) {
  require 0 <= at < 8
  claim if byte_of(a, at) < byte_of(b, at)
      and every k in 0..8 { k >= at or byte_of(a, k) == byte_of(b, k) } {
    a.swap_bytes() < b.swap_bytes()
  } by bits
}

proof fn low_word_comes_first(a: Key, b: Key) {
  claim if a.low.swap_bytes() < b.low.swap_bytes()
      or (a.low == b.low and a.high.swap_bytes() < b.high.swap_bytes()) {
    a.short_rank() < b.short_rank()
  } by bits
}

proof fn first_difference_decides(a: Key, b: Key, at: Int) {
  require 0 <= at < short_size, every k in 0..at { a.byte(k) == b.byte(k) }
  claim if a.byte(at) < b.byte(at) { a.short_rank() < b.short_rank() }

  low_word_comes_first(a, b)
  prove every k in 0..min(at, 8) { byte_of(a.low, k) == byte_of(b.low, k) } by {
    prove a.byte(k) == b.byte(k)
  }

  if at < 8 {
    first_byte_decides(a.low, b.low, at)
  } else {
    prove every k in 0..at - 8 { byte_of(a.high, k) == byte_of(b.high, k) } by {
      prove a.byte(8 + k) == b.byte(8 + k)
    }

    same_bytes_same_word(a.low, b.low)
    first_byte_decides(a.high, b.high, at - 8)
  }
}

// The names have the same bytes before `at`.
proof fn ranks_from(a: Key, a_name: [u8], b: Key, b_name: [u8], at: Int) {
  require a.spells(a_name), b.spells(b_name)
  require 0 <= at <= min(a_name.size, b_name.size), a_name[..at] == b_name[..at]
  claim (a.short_rank() < b.short_rank()) == a_name.less(b_name)
  decreases a_name.size - at

  has_bytes(a, a_name)
  has_bytes(b, b_name)
  if raised(a_name, at) != raised(b_name, at) {
    first_difference_decides(a, b, at)
    first_difference_decides(b, a, at)
  } else if at < a_name.size {
    ranks_from(a, a_name, b, b_name, at + 1)
  } else {
    same_key_same_name(a, a_name, b, b_name)
  }
}

pub proof fn same_name_same_hash(a: Key, b: Key, name: [u8]) {
  require a.suits(name), b.suits(name)
  claim a.hash() == b.hash()

  if not a.is_long() and not b.is_long() { same_key_same_name(a, name, b, name) }
}

proof fn bytes_spell(key: Key, name: [u8]) {
  require key.spells(name)

  spec bytes = key.low.le_bytes() + key.high.le_bytes()
  claim bytes[..bytes.find_or_end(0)].map(byte => byte -% 1) == name
}
