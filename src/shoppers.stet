// The table of shoppers and what each has bought, which all cores fill at once.
//
// It's far larger than the cache, so waiting for memory is most of its cost. Purchases are dealt
// into batches, one for each shard of the table. A batch takes its shard's lock once, and asks for
// each row's memory well before it's needed.
part proofs/shoppers

import masks
import parallel
import cpu/simd512
import ./baskets { Code, Packing }
import ./bitmap { capacity }
import ./history { Group, History }
import ./names { Key, LongNames, long_hash, short_size }
import ./shopper_page { Page, take_groups }

const shard_count = 16

// The hash is odd, so that it never matches an empty slot.
type Row { key: Key, hash: u32, code: Code }

pub type Batch {
  rows: List<Row> = [],
  long_rows: List<Row> = [],
  long_names: LongNames = LongNames.new(),
}

// One cache line of slots, which are filled in order. A slot is 0, or else holds a shopper's number
// in its high bits, and in the rest a tag, which is the low bits of their hash.
type Bucket = [u32; 16]

// Finds a shopper's number. If their bucket was full, they're in the next one that wasn't.
type Index { buckets: List<Bucket>, tag_bits: TagBits, room: Size }
type TagBits = Int where 1 <= it < 32

fn Index.new(room: Size) -> Index {
  buckets = List.filled(room / 13 + 1, [u32(0); 16])
  Index { buckets, tag_bits: 32 - (room | 1).bit_width(), room }
}

inline fn home(buckets: [Bucket], hash: u32) -> Int { Int((u64(hash) * u32(buckets.size)) >> 32) }

inline fn Index.tag_mask(self) -> u32 { (u32(1) << @tag_bits) - 1 }

inline fn matches(bucket: Bucket, hash: u32, tag_mask: u32) -> u64 {
  claim every k in 0..64 {
    has_bit(result, k) == (k < 16 and ((bucket[k] ^ hash) & tag_mask) == 0)
  }

  masks.bitmask_x16(k => ((bucket[k] ^ hash) & tag_mask) == 0)
}

// Returns the number that `is_wanted` accepts. If there's none, it adds and returns `new_number`.
inline fn Index.find_or_add(
  edit self,
  hash: u32,
  new_number: Size,
  is_wanted: fn(Size) -> Bool,
) -> Size {
  claim every other: u32 {
    every number: Size {
      if (old self).finds(other, number) { @finds(other, number) }
    }
  }

  claim (self == old self and is_wanted(result))
    or (result == new_number
      and (hash % 2 == 0 or @finds(hash, new_number))
      and every number: Size {
        if (old self).finds(hash, number) { not is_wanted(number) }
      })

  first = home(@buckets, hash)
  var at = first
  loop {
    invariant self == old self and 0 <= at
    invariant every passed in 0..@buckets.size {
      if is_between(first, passed, at) {
        is_full(@buckets[passed]) and every number: Size {
          if lists(@buckets[passed], @tag_bits, hash, number) { not is_wanted(number) }
        }
      }
    }

    if @find_in(at, hash, is_wanted) is some(number) { return number }
    if @add_to(at, hash, new_number) {
      proof keeps_finding(old self, self)
      return new_number
    }

    at = if at + 1 < @buckets.size { at + 1 } else { 0 }
  }
}

inline fn Index.find_in(self, at: Size, hash: u32, is_wanted: fn(Size) -> Bool) -> Size? {
  claim at < @buckets.size
  claim if result is some(number) { is_wanted(number) }
  claim if result is none {
    every number: Size {
      if lists(@buckets[at], @tag_bits, hash, number) { not is_wanted(number) }
    }
  }

  bucket = @buckets[at]
  var candidates = matches(bucket, hash, @tag_mask())
  while candidates != 0 {
    invariant every k in 0..16 {
      if ((bucket[k] ^ hash) & @tag_mask()) == 0 {
        has_bit(candidates, k) or not is_wanted(bucket[k] >> @tag_bits)
      }
    }

    number = Size(bucket[masks.first_set_bit(candidates)] >> @tag_bits)
    if is_wanted(number) { return number }
    candidates = masks.clear_first_set_bit(candidates)
  }

  none
}

// Returns false if the bucket is full.
inline fn Index.add_to(edit self, at: Size, hash: u32, number: Size) -> Bool {
  claim at < @buckets.size and @keeps_slots_of(old self)
  claim result == not is_full((old @buckets)[at])
  claim if result {
    hash % 2 == 0 or lists(@buckets[at], @tag_bits, hash, number)
  } else {
    self == old self
  }

  free = u64(masks.bitmask_x16(k => @buckets[at][k] == 0))
  if free == 0 { return false }
  slot = (u32(number) << @tag_bits) | (hash & @tag_mask())
  proof slot_holds(u32(number), hash, @tag_bits)
  @buckets[at][masks.first_set_bit(free)] = slot
  true
}

// Asks for the bucket after this hash's home, if that's full.
inline fn Index.prefetch_overflow(self, hash: u32) {
  at = home(@buckets, hash)
  if @buckets[at][15] != 0 { @buckets.prefetch(at + 1) }
}

const lead = 40  // How many rows ahead to ask for memory.
const most_rows = 1024

// A row, and the number that its shopper nearly always has.
type Guess { row: u32, number: u32 }

// The rows of a batch, divided by whether their home bucket has their tag.
pub type Guesses {
  found: [Guess; most_rows + lead] = [Guess { row: 0, number: 0 }; most_rows + lead],
  found_count: Size = 0,
  others: [u16; most_rows] = [0; most_rows],
  other_count: Size = 0,
}

// Which list a row joins can't be predicted, so it's written to both.
simd fn Index.guess(self, rows: [Row], edit guesses: Guesses) {
  require rows.size <= most_rows

  simd512.enable()

  (buckets, tag_bits, tag_mask) = (@buckets[..], @tag_bits, @tag_mask())
  for row in rows.first_items(lead) { buckets.prefetch(home(buckets, row.hash)) }

  var found_count = 0
  for at, row in rows {
    if at + lead < rows.size { buckets.prefetch(home(buckets, rows[at + lead].hash)) }
    bucket = buckets[home(buckets, row.hash)]
    lanes = matches(bucket, row.hash, tag_mask)
    number = bucket[lanes.trailing_zeros() % 16] >> tag_bits
    guesses.found[found_count] = Guess { row: u32(at), number }
    guesses.others[at - found_count] = u16(at)
    found_count += Int(lanes != 0)
  }

  (guesses.found_count, guesses.other_count) = (found_count, rows.size - found_count)
}

// Shopper n is entry n % capacity of page n / capacity.
type Shard { packing: Packing, index: Index, pages: List<Page> = [], size: Size = 0 }

// Makes room in the index for this many more shoppers.
simd fn Shard.reserve(edit self, more: Size) {
  simd512.enable()

  if @size + more <= @index.room { return }
  @index = Index.new(2 * (@size + more))
  for at, page in @pages {
    for shopper, entry in page.entries {
      _ = @index.find_or_add(slot_hash(entry.key.hash()), at * capacity + shopper, _ => false)
    }
  }
}

// Adds any purchase. `long_name` is none if the row's key holds the shopper's name.
inline fn Shard.add_row(edit self, row: Row, long_name: [u8]?) {
  number = @index.find_or_add(row.hash, @size, candidate => {
    @pages[candidate / capacity].is_named(candidate % capacity, row.key, long_name)
  })

  if number == @pages.size * capacity { @pages.push(Page.new(is_first: number == 0)) }
  edit page = @pages[number / capacity]
  if number == @size {
    page.entries.prefetch(page.entries.size + lead)
    page.add_shopper(@packing, row.key, long_name, row.code)
    @size += 1
  } else {
    page.add_code(@packing, number % capacity, row.code)
  }
}

inline fn prefetch_entry(pages: [Page], number: u32) {
  if pages.get(number / capacity) is some(page) { page.entries.prefetch(number % capacity) }
}

// Adds the rows whose guess is right and whose basket has room, and moves the rest to `others`.
simd fn add_guessed(edit pages: [Page], packing: Packing, rows: [Row], edit guesses: Guesses) {
  for guess in guesses.found[..lead] { prefetch_entry(pages, guess.number) }

  for at in 0..min(guesses.found_count, most_rows) {
    prefetch_entry(pages, guesses.found[at + lead].number)
    guess = guesses.found[at]
    row = rows[guess.row]
    edit page = pages[guess.number / capacity]
    shopper = guess.number % capacity
    if not (page.entries[shopper].key == row.key and page.add_if_room(packing, shopper, row.code)) {
      guesses.others[guesses.other_count] = u16(guess.row)
      guesses.other_count += 1
    }
  }
}

simd fn Shard.add_short(edit self, rows: [Row], edit guesses: Guesses) {
  simd512.enable()

  @index.guess(rows, edit guesses)
  for at in guesses.others[..guesses.other_count] { @index.prefetch_overflow(rows[at].hash) }
  add_guessed(edit @pages, @packing, rows, edit guesses)
  for at in guesses.others[..guesses.other_count] { @add_row(rows[at], none) }
}

simd fn Shard.add_long(edit self, rows: [Row], long_names: LongNames, edit guesses: Guesses) {
  simd512.enable()

  // The guesses are only used to ask for memory: first the entries, and then the names.
  @index.guess(rows, edit guesses)
  found = guesses.found[..guesses.found_count]
  usual_size = long_names.get(rows[0].key).size
  for guess in found { prefetch_entry(@pages, guess.number) }
  for guess in found {
    page = @pages[guess.number / capacity]
    page.long_names.prefetch(page.entries[guess.number % capacity].key, usual_size)
  }

  for row in rows { @add_row(row, long_names.get(row.key)) }
}

// The first argument picks a shard.
pub port Shards {
  add(shard: Int, batch: Batch, edit scratch: Guesses)
}

pub locked type LockedShard { shard: Shard }

pub LockedShard is Shards {
  fn add(edit self, _shard: Int, batch: Batch, edit scratch: Guesses) {
    @shard.reserve(batch.rows.size + batch.long_rows.size)
    for rows in batch.rows.chunks(most_rows) { @shard.add_short(rows, edit scratch) }
    for rows in batch.long_rows.chunks(128) {
      @shard.add_long(rows, batch.long_names, edit scratch)
    }
  }
}

// Purchases that one core hasn't yet added to the table. Shoppers' names have to be UTF-8.
pub type Batches { by_shard: [Batch; shard_count], scratch: Guesses = Guesses {} }

pub fn Batches.new() -> Batches { Batches { by_shard: [Batch {}; shard_count] } }

inline fn slot_hash(hash: u64) -> u32 { u32.wrap(hash) | 1 }

inline fn shard_of(hash: u64) -> Int { Int((hash >> 32) % shard_count) }

pub inline fn Batches.add_short(edit self, key: Key, code: Code) {
  hash = key.short_hash()
  @by_shard[shard_of(hash)].rows.push(Row { key, hash: slot_hash(hash), code })
}

pub fn Batches.add(edit self, shopper: [u8], code: Code) {
  if shopper.size <= short_size { return @add_short(Key.of_short(shopper), code) }

  hash = long_hash(shopper)
  edit batch = @by_shard[shard_of(hash)]
  key = batch.long_names.add(shopper, hash)
  batch.long_rows.push(Row { key, hash: slot_hash(hash), code })
}

// Adds each batch that has at least this many rows to the table.
pub fn Batches.flush(edit self, least_rows: Size = 1) {
  for shard in 0..shard_count {
    edit batch = @by_shard[shard]
    if batch.rows.size + batch.long_rows.size < least_rows { continue }
    Shards.add(shard, batch, edit @scratch)
    batch.rows.clear()
    batch.long_rows.clear()
    batch.long_names.clear()
  }
}

pub type Table { pub readonly product_count: Size, pub shards: List<LockedShard> }

// The table starts with room for `expected` shoppers, and grows if there are more.
pub fn Table.new(product_count: Size, expected: Size) -> Table {
  shards = List.filled_by(shard_count, _ => LockedShard {
    shard: Shard { packing: Packing.of(product_count), index: Index.new(expected / shard_count) },
  })

  Table { product_count, shards }
}

pub fn Table.into_history(take self) -> History {
  var pages = List<Page>()
  for edit each in @shards { pages.append(each.shard.pages.take()) }
  @shards.clear()

  product_count = @product_count
  bounds = List.filled_by(
    pages.size.ceil_div(pages_per_part) + 1,
    part => min(part * pages_per_part, pages.size),
  )
  var groups = List<Group>()
  for part in take parallel.map_parts(
    edit pages,
    bounds,
    (_, edit part) => take_groups(edit part, product_count),
  ) {
    groups.append(part)
  }

  History { product_count, groups }
}

const pages_per_part = 16
