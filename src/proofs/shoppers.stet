// Why the index finds every shopper, so that none is added twice.
part of shoppers

spec fn is_full(bucket: Bucket) -> Bool {
  every k in 0..16 { bucket[k] != 0 }
}

// The bucket has a slot with this number, and this hash's tag.
spec fn lists(bucket: Bucket, tag_bits: TagBits, hash: u32, number: Int) -> Bool {
  any k in 0..16 {
    bucket[k] != 0
      and bucket[k] >> tag_bits == number
      and ((bucket[k] ^ hash) & ((u32(1) << tag_bits) - 1)) == 0
  }
}

// A search from `first`, which wraps around, passes this bucket before it gets to `end`.
spec fn is_between(first: Int, bucket: Int, end: Int) -> Bool {
  if first <= end { first <= bucket < end } else { first <= bucket or bucket < end }
}

// A search for this hash comes to the number before it comes to a bucket with room.
spec fn Index.finds(self, hash: u32, number: Int) -> Bool {
  opaque
  any at in 0..@buckets.size {
    lists(@buckets[at], @tag_bits, hash, number) and every passed in 0..@buckets.size {
      if is_between((hash * @buckets.size) >> 32, passed, at) { is_full(@buckets[passed]) }
    }
  }
}

spec fn Index.keeps_slots_of(self, before: Index) -> Bool {
  @tag_bits == before.tag_bits
    and @buckets.size == before.buckets.size
    and every at in 0..@buckets.size {
      every k in 0..16 {
        before.buckets[at][k] == 0 or @buckets[at][k] == before.buckets[at][k]
      }
    }
}

spec fn Index.finds_all_of(self, before: Index) -> Bool {
  every hash: u32 {
    every number: Size {
      if before.finds(hash, number) { @finds(hash, number) }
    }
  }
}

proof fn keeps_finding(before: Index, now: Index) {
  require now.keeps_slots_of(before)
  claim now.finds_all_of(before)
}

proof fn slot_holds(number: u32, hash: u32, tag_bits: TagBits) {
  spec tag_mask = (u32(1) << tag_bits) - 1
  spec slot = (number <<% tag_bits) | (hash & tag_mask)
  claim if number <= u32.max_value() >> tag_bits and hash % 2 == 1 {
    slot != 0 and slot >> tag_bits == number and ((slot ^ hash) & tag_mask) == 0
  }
}

spec fn is_found(guesses: Guesses, count: Int, row: Int) -> Bool {
  any at in 0..min(count, most_rows) { guesses.found[at].row == row }
}

spec fn is_other(guesses: Guesses, count: Int, row: Int) -> Bool {
  any at in 0..min(count, most_rows) { guesses.others[at] == row }
}

spec fn are_filled_in_order(pages: [Page], size: Int) -> Bool {
  pages.size == size.ceil_div(capacity) and every at in 0..pages.size {
    pages[at].entries.size == min(size - at * capacity, capacity)
  }
}

spec fn are_sound(pages: [Page], packing: Packing) -> Bool {
  every at in 0..pages.size { pages[at].suits(packing) and pages[at].knows_names() }
}

spec fn are_distinct(pages: [Page]) -> Bool {
  opaque
  every a in 0..pages.size {
    every b in 0..pages.size {
      every i in 0..pages[a].entries.size {
        every j in 0..pages[b].entries.size {
          pages[a].name(i) != pages[b].name(j) or (a == b and i == j)
        }
      }
    }
  }
}

spec fn is_absent(pages: [Page], name: [u8]) -> Bool {
  every at in 0..pages.size {
    every shopper in 0..pages[at].entries.size { pages[at].name(shopper) != name }
  }
}

spec fn is_indexed(page: Page, at: Int, shopper: Int, index: Index) -> Bool {
  require 0 <= shopper < page.entries.size

  index.finds(slot_hash(page.entries[shopper].key.hash()), at * capacity + shopper)
}

spec fn are_indexed(pages: [Page], index: Index) -> Bool {
  every at in 0..pages.size {
    every shopper in 0..pages[at].entries.size { is_indexed(pages[at], at, shopper, index) }
  }
}

spec fn have_same_names(a: [Page], b: [Page]) -> Bool {
  a.size == b.size and every at in 0..a.size { a[at].has_same_names(b[at]) }
}

spec fn Row.suits(self, packing: Packing) -> Bool {
  @hash == slot_hash(@key.hash()) and packing.is_code(@code)
}

spec fn are_short_rows(rows: [Row], packing: Packing) -> Bool {
  every row in rows { row.suits(packing) and gives_name(row.key, none) }
}

spec fn are_long_rows(rows: [Row], long_names: LongNames, packing: Packing) -> Bool {
  every row in rows {
    row.suits(packing) and row.key.is_long() and long_names.knows(row.key)
  }
}

spec fn has_short_row(rows: [Row], name: [u8], code: Code) -> Bool {
  any row in rows {
    row.key.short_name() == name and (code == 0 or code == row.code)
  }
}

spec fn has_long_row(rows: [Row], long_names: LongNames, name: [u8], code: Code) -> Bool {
  any row in rows {
    long_names.name(row.key) == name and (code == 0 or code == row.code)
  }
}

spec fn has_row(pages: [Page], packing: Packing, row: Row) -> Bool {
  has_purchase(pages, packing, row.key.short_name(), 0)
    and has_purchase(pages, packing, row.key.short_name(), row.code)
}

// The pages have what they had before, and this purchase, and nothing else.
spec fn gains(before: [Page], now: [Page], packing: Packing, buyer: [u8], bought: Code) -> Bool {
  every name: List<u8> {
    every code: Code {
      has_purchase(now, packing, name, code)
        == (has_purchase(before, packing, name, code)
          or (name == buyer and (code == 0 or code == bought)))
    }
  }
}

// They have what they had before, and some of these rows, and nothing else.
spec fn gains_only(before: [Page], now: [Page], packing: Packing, rows: [Row]) -> Bool {
  every name: List<u8> {
    every code: Code {
      has_purchase(now, packing, name, code) == has_purchase(before, packing, name, code)
        or (has_purchase(now, packing, name, code) and has_short_row(rows, name, code))
    }
  }
}

spec fn is_name_of(pages: [Page], number: Int, name: [u8]) -> Bool {
  0 <= number
    and number / capacity < pages.size
    and number % capacity < pages[number / capacity].entries.size
    and pages[number / capacity].name(number % capacity) == name
}

// None of the shoppers that this bucket has under this hash's tag has the name.
spec fn Shard.lacks(self, bucket: Int, hash: u32, name: [u8]) -> Bool {
  0 <= bucket < @index.buckets.size and every number: Size {
    if lists(@index.buckets[bucket], @index.tag_bits, hash, number) {
      not is_name_of(@pages, number, name)
    }
  }
}

// A search came to a bucket with room without finding the name, so no shopper has it.
proof fn was_not_found(shard: Shard, key: Key, name: [u8], end: Int) {
  spec pages = shard.pages
  spec hash = slot_hash(key.hash())
  spec buckets = shard.index.buckets

  require shard.is_valid(), key.suits(name), shard.lacks(end, hash, name), not is_full(buckets[end])
  require every passed in 0..buckets.size {
    if is_between((hash * buckets.size) >> 32, passed, end) { shard.lacks(passed, hash, name) }
  }

  claim is_absent(pages, name)

  prove every number: Size {
    if shard.index.finds(hash, number) { not is_name_of(pages, number, name) }
  }

  prove every at in 0..pages.size {
    every shopper in 0..pages[at].entries.size { pages[at].name(shopper) != name }
  } by {
    if pages[at].name(shopper) == name {
      // That shopper would have the same hash, so the search would have come to them.
      same_name_same_hash(pages[at].entries[shopper].key, key, name)
    }
  }
}

proof fn same_names_stay_distinct(before: [Page], now: [Page]) {
  require are_distinct(before), have_same_names(now, before)
  claim are_distinct(now)
}

proof fn same_names_stay_valid(before: Shard, now: Shard) {
  require before.is_valid(), have_same_names(now.pages, before.pages), now.size == before.size
  require are_sound(now.pages, now.packing), are_indexed(before.pages, now.index)
  claim now.is_valid()

  same_names_stay_distinct(before.pages, now.pages)
}

proof fn code_was_added(
  before: [Page],
  now: [Page],
  packing: Packing,
  at: Int,
  shopper: Int,
  code: Code,
) {
  require 0 <= at < before.size, 0 <= shopper < before[at].entries.size, code != 0
  require now.size == before.size,
    every other in 0..now.size { other == at or now[other] == before[other] }
  require now[at].has_same_names(before[at]), now[at].has_gained(before[at], packing, shopper, code)
  claim gains(before, now, packing, before[at].name(shopper), code)
}

proof fn empty_page_changes_nothing(before: [Page], now: [Page], packing: Packing) {
  require now.size == before.size + 1,
    now[..before.size] == before,
    now[before.size].entries.is_empty()
  claim are_distinct(now) == are_distinct(before)
  claim every name: List<u8> {
    every code: Code {
      has_purchase(now, packing, name, code) == has_purchase(before, packing, name, code)
    }
  }
}

proof fn shopper_was_added(
  before: [Page],
  now: [Page],
  packing: Packing,
  at: Int,
  name: [u8],
  code: Code,
) {
  require 0 <= at < before.size, code != 0, are_distinct(before), is_absent(before, name)
  require now.size == before.size,
    every other in 0..now.size { other == at or now[other] == before[other] }

  spec last = before[at].entries.size

  require now[at].entries.size == last + 1, now[at].name(last) == name
  require every shopper in 0..last { now[at].name(shopper) == before[at].name(shopper) }
  require now[at].has_gained(before[at], packing, last, code)

  claim are_distinct(now)
  claim gains(before, now, packing, name, code)
}

spec fn has_taken(
  before: Shard,
  now: Shard,
  batch: Batch,
  short_count: Int,
  long_count: Int,
) -> Bool {
  require 0 <= short_count <= batch.rows.size, 0 <= long_count <= batch.long_rows.size

  every name: List<u8> {
    every code: Code {
      now.has(name, code)
        == (before.has(name, code)
          or has_short_row(batch.rows[..short_count], name, code)
          or has_long_row(batch.long_rows[..long_count], batch.long_names, name, code))
    }
  }
}

spec fn batch_gains(before: Batch, now: Batch, buyer: [u8], bought: Code) -> Bool {
  every name: List<u8> {
    every code: Code {
      now.has(name, code)
        == (before.has(name, code) or (name == buyer and (code == 0 or code == bought)))
    }
  }
}
