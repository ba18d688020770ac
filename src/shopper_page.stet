// The shoppers who will make up one group, with what each has bought. The table of shoppers grows a
// page at a time, so it takes little more memory than it needs, and nothing is ever moved.
import ./baskets { Packing }
import ./bitmap { Builder, Member, capacity }
import ./codes { Code }
import ./history { Group }
import ./names { Key, LongNames, Names, same_key_same_name }

pub data Entry { key: Key, basket: u64 }

// A shopper whose basket is full gets a new one, and the old one is set aside.
type Spill { shopper: u16, basket: u64 }

pub type Page {
  pub readonly entries: List<Entry> = [],
  spills: List<Spill> = [],
  pub readonly long_names: LongNames = LongNames.new(),
}
  claim every spill in @spills { spill.shopper < @entries.size }

// The shopper at this position has bought the product that has this code.
pub spec fn Page.has(self, packing: Packing, shopper: Int, code: Int) -> Bool {
  opaque

  claim if result { 0 <= shopper < @entries.size }

  0 <= shopper < @entries.size
    and (packing.holds(@entries[shopper].basket, code)
      or has_spilled(@spills, packing, shopper, code))
}

spec fn has_spilled(spills: [Spill], packing: Packing, shopper: Int, code: Int) -> Bool {
  any spill in spills {
    spill.shopper == shopper and packing.holds(spill.basket, code)
  }
}

// It has the purchases that it had before, and this one, and no others.
pub spec fn Page.has_gained(
  self,
  before: Page,
  packing: Packing,
  buyer: Int,
  bought: Code,
) -> Bool {
  every shopper in 0..@entries.size {
    every code: Code {
      if code != 0 {
        @has(packing, shopper, code)
          == (before.has(packing, shopper, code) or (shopper == buyer and code == bought))
      }
    }
  }
}

pub spec fn Page.suits(self, packing: Packing) -> Bool {
  every shopper in 0..@entries.size { packing.is_basket(@entries[shopper].basket) }
}

pub spec fn Page.name(self, shopper: Int) -> List<u8> {
  require 0 <= shopper < @entries.size

  @long_names.name(@entries[shopper].key)
}

pub spec fn Page.knows_names(self) -> Bool {
  every shopper in 0..@entries.size { @long_names.knows(@entries[shopper].key) }
}

// A row gives a shopper's name by a key, and by `long_name` if that's too long for the key.
pub spec fn given_name(key: Key, long_name: [u8]?) -> [u8] { long_name else key.short_name() }

pub spec fn gives_name(key: Key, long_name: [u8]?) -> Bool {
  key.is_long() == (long_name is not none) and key.suits(given_name(key, long_name))
}

pub spec fn Page.has_same_names(self, other: Page) -> Bool {
  @long_names == other.long_names
    and @entries.size == other.entries.size
    and every shopper in 0..@entries.size { @entries[shopper].key == other.entries[shopper].key }
}

// The first page grows as it's needed, so that a short file takes little memory.
pub fn Page.new(is_first: Bool) -> Page {
  claim result.entries.is_empty()

  var page = Page {}
  if not is_first { page.entries.reserve_exact(capacity) }
  page
}

pub inline fn Page.is_named(self, shopper: Member, key: Key, long_name: [u8]?) -> Bool {
  claim shopper < @entries.size
  claim if @knows_names() and gives_name(key, long_name) {
    result == (@name(shopper) == given_name(key, long_name))
  }

  own = @entries[shopper].key

  name = long_name else return own == key
  own.low == key.low and own.is_long() and @long_names.is_named(own, name)
}

pub inline fn Page.add_shopper(
  edit self,
  packing: Packing,
  key: Key,
  long_name: [u8]?,
  code: Code,
) {
  claim @entries.size == old @entries.size + 1
  claim every shopper in 0..old @entries.size {
    @entries[shopper].key == (old @entries)[shopper].key
  }

  claim if (old self).knows_names() and gives_name(key, long_name) {
    @knows_names()
      and @name(old @entries.size) == given_name(key, long_name)
      and @entries[old @entries.size].key.hash() == key.hash()
      and every shopper in 0..old @entries.size { @name(shopper) == (old self).name(shopper) }
  }

  claim if packing.is_code(code) and (old self).suits(packing) {
    @suits(packing) and @has_gained(old self, packing, old @entries.size, code)
  }

  own = if long_name is some(name) { @long_names.add(name, key.low) } else { key }
  @entries.push(Entry { key: own, basket: packing.only(code) })
}

// Returns false, and changes nothing, if the shopper's basket is full.
pub inline fn Page.add_if_room(edit self, packing: Packing, shopper: Member, code: Code) -> Bool {
  claim @has_same_names(old self) and (result or self == old self)
  claim if result and packing.is_code(code) and (old self).suits(packing) {
    @suits(packing) and @has_gained(old self, packing, shopper, code)
  }

  edit basket = @entries[shopper].basket
  if not packing.has_room(basket) { return false }
  basket = packing.with_code(basket, code)
  true
}

pub inline fn Page.add_code(edit self, packing: Packing, shopper: Member, code: Code) {
  claim @has_same_names(old self)
  claim if packing.is_code(code) and (old self).suits(packing) {
    @suits(packing) and @has_gained(old self, packing, shopper, code)
  }

  if @add_if_room(packing, shopper, code) { return }
  basket = @entries[shopper].basket
  if packing.has(basket, code) { return }
  @spills.push(Spill { shopper: u16(shopper), basket })
  @entries[shopper].basket = packing.only(code)
}

// Returns the shopper's position and the code for each purchase. Some may be there twice.
pub fn Page.purchases(self, packing: Packing) -> List<(Size, Code)> {
  var purchases = List<(Size, Code)>()
  for shopper, entry in @entries { packing.list(entry.basket, shopper, edit purchases) }
  for spill in @spills { packing.list(spill.basket, spill.shopper, edit purchases) }
  purchases
}

// The group has the page's shoppers, and each is a buyer of just what the page says.
spec fn is_group_of(group: Group, page: Page, packing: Packing, product_count: Int) -> Bool {
  group.shoppers.keys == page.entries.map(entry => entry.key)
    and group.shoppers.long_names == page.long_names
    and every product in 0..product_count {
      every shopper in 0..capacity {
        group.buyers.has(product, shopper) == page.has(packing, shopper, product + 1)
      }
    }
}

spec fn is_clear(buyers: Builder, product_count: Int) -> Bool {
  buyers.size() == product_count + 2 and every code in 1..product_count + 1 {
    every shopper in 0..capacity { not buyers.has(code, shopper) }
  }
}

// Frees each page as its group is made, so that the two aren't both in memory.
pub fn take_groups(edit pages: [Page], product_count: Size) -> List<Group> {
  claim result.size == pages.size
  claim every at, group in result {
    is_group_of(group, (old pages)[at], Packing.of(product_count), product_count)
  }

  // It has a bitmap for each code. Those of 0 and of the unlisted products are never packed.
  var buyers = Builder.new(product_count + 2), groups = List<Group>()
  packing = Packing.of(product_count)
  for at in 0..pages.size {
    groups.push(replace(edit pages[at], Page {}).into_group(packing, product_count, edit buyers))
  }

  groups
}

fn Page.into_group(
  take self,
  packing: Packing,
  product_count: Size,
  edit buyers: Builder,
) -> Group {
  proved require is_clear(buyers, product_count)
  claim is_clear(buyers, product_count) and is_group_of(result, self, packing, product_count)

  keys = add_baskets(edit buyers, packing, @entries)
  spec before = buyers
  for at, spill in @spills {
    invariant buyers.size() == product_count + 2
    invariant every code in 1..product_count + 1 {
      every shopper in 0..capacity {
        buyers.has(code, shopper)
          == (before.has(code, shopper) or has_spilled(@spills[..at], packing, shopper, code))
      }
    }

    packing.unpack(spill.basket, spill.shopper, edit buyers)
  }

  prove every code in 1..product_count + 1 {
    every shopper in 0..capacity { buyers.has(code, shopper) == @has(packing, shopper, code) }
  }

  bitmaps = buyers.take_packed(1, product_count + 1)
  Group.new(Names { keys, long_names: take @long_names }, bitmaps)
}

// Returns the entries' keys.
simd fn add_baskets(edit buyers: Builder, packing: Packing, entries: [Entry]) -> List<Key> {
  require entries.size <= capacity
  claim result == entries.map(entry => entry.key) and buyers.size() == (old buyers).size()
  claim has_added(buyers, old buyers, packing, entries)

  var keys = List<Key>()
  keys.reserve_exact(entries.size)
  for shopper, entry in entries {
    packing.unpack(entry.basket, shopper, edit buyers)
    keys.push(entry.key)
  }

  keys
}

spec fn has_added(buyers: Builder, before: Builder, packing: Packing, entries: [Entry]) -> Bool {
  every code in 1..before.size() {
    every shopper in 0..capacity {
      buyers.has(code, shopper)
        == (before.has(code, shopper)
          or (shopper < entries.size and packing.holds(entries[shopper].basket, code)))
    }
  }
}
