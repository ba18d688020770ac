// The table of shoppers and what each has bought, which all cores fill at once.
//
// It's far larger than the cache, so waiting for memory is most of its cost. Purchases are dealt
// into batches, one for each shard of the table. A batch takes its shard's lock once, and asks for
// each row's memory well before it's needed.
part proofs/shoppers

import masks
import parallel
import cpu/simd512
import ./baskets { Packing }
import ./bitmap { capacity }
import ./codes { Code }
import ./history { Group, History }
import ./names { Key, LongNames, is_packable, is_short, long_hash, same_name_same_hash, short_size }
import ./shopper_page { Page, given_name, gives_name, take_groups }

const shard_count = 16

// The hash is odd, so that it never matches an empty slot.
type Row { key: Key, hash: u32, code: Code }

pub type Batch {
  rows: List<Row> = [],
  long_rows: List<Row> = [],
  long_names: LongNames = LongNames.new(),
}

// Each row has a product's code, and a key and a hash that were made from a name.
spec fn Batch.is_valid(self, packing: Packing) -> Bool {
  are_short_rows(@rows, packing) and are_long_rows(@long_rows, @long_names, packing)
}

spec fn Batch.has(self, name: [u8], code: Code) -> Bool {
  has_short_row(@rows, name, code) or has_long_row(@long_rows, @long_names, name, code)
}

// One cache line of slots, which are filled in order. A slot is 0, or else holds a shopper's number
// in its high bits, and in the rest a tag, which is the low bits of their hash.
type Bucket = [u32; 16]

// Finds a shopper's number. If their bucket was full, they're in the next one that wasn't.
type Index { buckets: List<Bucket>, tag_bits: TagBits, room: Size }
type TagBits = Int where 1 <= it < 32

fn Index.new(room: Size) -> Index {
  buckets = List.filled(room / 13 + 1, [u32(0); 16])
  Index { buckets, tag_bits: 32 - (room | 1).bit_width(), room }
}

inline fn home(buckets: [Bucket], hash: u32) -> Int { Int((u64(hash) * u32(buckets.size)) >> 32) }

inline fn Index.tag_mask(self) -> u32 { (u32(1) << @tag_bits) - 1 }

inline fn matches(bucket: Bucket, hash: u32, tag_mask: u32) -> u64 {
  claim every k in 0..64 {
    has_bit(result, k) == (k < 16 and ((bucket[k] ^ hash) & tag_mask) == 0)
  }

  masks.bitmask_x16(k => ((bucket[k] ^ hash) & tag_mask) == 0)
}

inline fn Index.next_bucket(self, at: Size) -> Size {
  if at + 1 < @buckets.size { at + 1 } else { 0 }
}

// Adds a number that it doesn't have.
inline fn Index.add(edit self, hash: u32, number: Size) {
  claim @finds_all_of(old self) and (hash % 2 == 0 or @finds(hash, number))

  spec first = home(@buckets, hash)
  var at: Size = home(@buckets, hash)
  while not @add_to(at, hash, number) {
    invariant every passed in 0..@buckets.size {
      if is_between(first, passed, at) { is_full(@buckets[passed]) }
    }

    at = @next_bucket(at)
  }

  proof keeps_finding(old self, self)
}

// Returns false if the bucket is full.
inline fn Index.add_to(edit self, at: Size, hash: u32, number: Size) -> Bool {
  claim at < @buckets.size and @keeps_slots_of(old self)
  claim result == not is_full((old @buckets)[at])
  claim if result {
    hash % 2 == 0 or lists(@buckets[at], @tag_bits, hash, number)
  } else {
    self == old self
  }

  free = u64(masks.bitmask_x16(k => @buckets[at][k] == 0))
  if free == 0 { return false }
  slot = (u32(number) << @tag_bits) | (hash & @tag_mask())
  proof slot_holds(u32(number), hash, @tag_bits)
  @buckets[at][masks.first_set_bit(free)] = slot
  true
}

// Asks for the bucket after this hash's home, if that's full.
inline fn Index.prefetch_overflow(self, hash: u32) {
  at = home(@buckets, hash)
  if @buckets[at][15] != 0 { @buckets.prefetch(at + 1) }
}

const lead = 40  // How many rows ahead to ask for memory.
const most_rows = 1024
const most_long_rows = 128

// A row, and the number that its shopper nearly always has.
type Guess { row: u32, number: u32 }

// The rows of a batch, divided by whether their home bucket has their tag.
pub type Guesses {
  found: [Guess; most_rows + lead] = [Guess { row: 0, number: 0 }; most_rows + lead],
  found_count: Size = 0,
  others: [u16; most_rows] = [0; most_rows],
  other_count: Size = 0,
}

// Which list a row joins can't be predicted, so it's written to both.
simd fn Index.guess(self, rows: [Row], edit guesses: Guesses) {
  require rows.size <= most_rows
  claim guesses.found_count + guesses.other_count == rows.size
  claim every row in 0..rows.size {
    is_found(guesses, guesses.found_count, row) or is_other(guesses, guesses.other_count, row)
  }

  simd512.enable()

  (buckets, tag_bits, tag_mask) = (@buckets[..], @tag_bits, @tag_mask())
  for row in rows.first_items(lead) { buckets.prefetch(home(buckets, row.hash)) }

  var found_count = 0
  for at, row in rows {
    invariant every done in 0..at {
      is_found(guesses, found_count, done) or is_other(guesses, at - found_count, done)
    }

    if at + lead < rows.size { buckets.prefetch(home(buckets, rows[at + lead].hash)) }
    bucket = buckets[home(buckets, row.hash)]
    lanes = matches(bucket, row.hash, tag_mask)
    number = bucket[lanes.trailing_zeros() % 16] >> tag_bits
    guesses.found[found_count] = Guess { row: u32(at), number }
    guesses.others[at - found_count] = u16(at)
    found_count += Int(lanes != 0)
  }

  (guesses.found_count, guesses.other_count) = (found_count, rows.size - found_count)
}

// Shopper n is entry n % capacity of page n / capacity.
type Shard { packing: Packing, index: Index, pages: List<Page> = [], size: Size = 0 }

// No shopper is in the shard twice, and the index finds each one. This isn't a claim on the type,
// since nothing proves that the vector reader's rows are valid.
spec fn Shard.is_valid(self) -> Bool {
  are_filled_in_order(@pages, @size)
    and are_sound(@pages, @packing)
    and are_distinct(@pages)
    and are_indexed(@pages, @index)
}

// The shopper who has this name has bought the product that has this code. For 0, which is no
// product's code, it says only that the shopper is there.
spec fn has_purchase(pages: [Page], packing: Packing, name: [u8], code: Code) -> Bool {
  opaque
  any at in 0..pages.size {
    any shopper in 0..pages[at].entries.size {
      pages[at].name(shopper) == name and (code == 0 or pages[at].has(packing, shopper, code))
    }
  }
}

spec fn Shard.has(self, name: [u8], code: Code) -> Bool {
  has_purchase(@pages, @packing, name, code)
}

fn Shard.new(code_count: Size, room: Size) -> Shard {
  claim result.is_valid() and result.pages.is_empty()

  Shard { packing: Packing.of(code_count), index: Index.new(room) }
}

fn Shard.add(edit self, batch: Batch, edit scratch: Guesses) {
  spec starts_valid = (old self).is_valid() and batch.is_valid(old @packing)
  claim @packing == old @packing

  // It still has nobody twice, and has gained the batch's shoppers and purchases, and no others.
  claim if starts_valid {
    @is_valid() and every name: List<u8> {
      every code: Code {
        @has(name, code) == ((old self).has(name, code) or batch.has(name, code))
      }
    }
  }

  @reserve(batch.rows.size + batch.long_rows.size)
  var short_count: Size = 0, long_count: Size = 0
  while short_count < batch.rows.size {
    invariant if starts_valid {
      @is_valid() and has_taken(old self, self, batch, short_count, 0)
    }

    end = min(short_count + most_rows, batch.rows.size)
    @add_short(batch.rows[short_count..end], edit scratch)
    short_count = end
  }

  while long_count < batch.long_rows.size {
    invariant if starts_valid {
      @is_valid() and has_taken(old self, self, batch, batch.rows.size, long_count)
    }

    end = min(long_count + most_long_rows, batch.long_rows.size)
    @add_long(batch.long_rows[long_count..end], batch.long_names, edit scratch)
    long_count = end
  }
}

// Makes room in the index for this many more shoppers.
simd fn Shard.reserve(edit self, more: Size) {
  claim @pages == old @pages and @packing == old @packing
  claim if (old self).is_valid() { @is_valid() }

  simd512.enable()

  if @size + more <= @index.room { return }
  @index = Index.new(2 * (@size + more))
  for at, page in @pages {
    invariant are_indexed(@pages[..at], @index)

    for shopper, entry in page.entries {
      invariant every done in 0..shopper { is_indexed(page, at, done, @index) }

      @index.add(slot_hash(entry.key.hash()), at * capacity + shopper)
    }
  }
}

// Adds any purchase. `long_name` is none if the row's key holds the shopper's name.
inline fn Shard.add_row(edit self, row: Row, long_name: [u8]?) {
  spec name = given_name(row.key, long_name)
  spec starts_valid =
    (old self).is_valid() and row.suits(old @packing) and gives_name(row.key, long_name)
  claim @packing == old @packing
  claim if starts_valid {
    @is_valid() and gains(old @pages, @pages, @packing, name, row.code)
  }

  number = @number_of(row, long_name)
  if number == @size {
    if number % capacity == 0 {
      @pages.push(Page.new(is_first: number == 0))
      proof if starts_valid { empty_page_changes_nothing(old @pages, @pages, @packing) }
    }

    spec before = @pages
    edit page = @pages[number / capacity]
    page.entries.prefetch(page.entries.size + lead)
    page.add_shopper(@packing, row.key, long_name, row.code)
    @size += 1
    proof if starts_valid {
      shopper_was_added(before, @pages, @packing, number / capacity, name, row.code)
    }
  } else {
    @pages[number / capacity].add_code(@packing, number % capacity, row.code)
    proof if starts_valid {
      code_was_added(old @pages, @pages, @packing, number / capacity, number % capacity, row.code)
      same_names_stay_valid(old self, self)
    }
  }
}

// Returns the number of a row's shopper. If they're new, that's the next one, which it adds to the
// index.
inline fn Shard.number_of(edit self, row: Row, long_name: [u8]?) -> Size {
  spec name = given_name(row.key, long_name)
  spec starts_valid =
    (old self).is_valid() and row.suits(old @packing) and gives_name(row.key, long_name)
  claim @pages == old @pages and @packing == old @packing and @size == old @size
  claim if starts_valid {
    are_indexed(@pages, @index)
      and if result == @size {
        @index.finds(row.hash, result) and is_absent(@pages, name)
      } else {
        result < @size and is_name_of(@pages, result, name)
      }
  }

  spec first = home(@index.buckets, row.hash)
  var at: Size = home(@index.buckets, row.hash)
  loop {
    invariant if starts_valid {
      every passed in 0..@index.buckets.size {
        if is_between(first, passed, at) {
          is_full(@index.buckets[passed]) and @lacks(passed, row.hash, name)
        }
      }
    }

    if @find_in(at, row, long_name) is some(number) { return number }
    if @index.add_to(at, row.hash, @size) {
      proof keeps_finding(old @index, @index)
      proof if starts_valid { was_not_found(old self, row.key, name, at) }
      return @size
    }

    at = @index.next_bucket(at)
  }
}

// Looks for a row's shopper in one bucket.
inline fn Shard.find_in(self, at: Size, row: Row, long_name: [u8]?) -> Size? {
  spec name = given_name(row.key, long_name)
  spec starts_valid = are_sound(@pages, @packing) and gives_name(row.key, long_name)
  claim at < @index.buckets.size
  claim if starts_valid {
    if result is some(number) {
      is_name_of(@pages, number, name)
    } else {
      @lacks(at, row.hash, name)
    }
  }

  (bucket, tag_bits, tag_mask) = (@index.buckets[at], @index.tag_bits, @index.tag_mask())
  var candidates = matches(bucket, row.hash, tag_mask)
  while candidates != 0 {
    invariant if starts_valid {
      every k in 0..16 {
        if ((bucket[k] ^ row.hash) & tag_mask) == 0 {
          has_bit(candidates, k) or not is_name_of(@pages, bucket[k] >> tag_bits, name)
        }
      }
    }

    number = Size(bucket[masks.first_set_bit(candidates)] >> tag_bits)
    if @pages[number / capacity].is_named(number % capacity, row.key, long_name) { return number }
    candidates = masks.clear_first_set_bit(candidates)
  }

  none
}

inline fn prefetch_entry(pages: [Page], number: u32) {
  if pages.get(number / capacity) is some(page) { page.entries.prefetch(number % capacity) }
}

// Adds the rows whose guess is right and whose basket has room, and moves the rest to `others`.
simd fn add_guessed(edit pages: [Page], packing: Packing, rows: [Row], edit guesses: Guesses) {
  spec starts_valid = are_sound(old pages, packing) and are_short_rows(rows, packing)
  claim have_same_names(pages, old pages)
  claim if starts_valid {
    are_sound(pages, packing) and gains_only(old pages, pages, packing, rows)
  }

  claim if starts_valid {
    every at, row in rows {
      if is_found(old guesses, old guesses.found_count, at)
          or is_other(old guesses, old guesses.other_count, at) {
        has_row(pages, packing, row) or is_other(guesses, guesses.other_count, at)
      }
    }
  }

  for guess in guesses.found[..lead] { prefetch_entry(pages, guess.number) }

  for at in 0..min(guesses.found_count, most_rows) {
    invariant if starts_valid {
      are_sound(pages, packing) and gains_only(old pages, pages, packing, rows)
    }

    invariant if starts_valid {
      every done, row in rows {
        if is_found(old guesses, at, done) or is_other(old guesses, old guesses.other_count, done) {
          has_row(pages, packing, row) or is_other(guesses, guesses.other_count, done)
        }
      }
    }

    prefetch_entry(pages, guesses.found[at + lead].number)
    guess = guesses.found[at]
    if not add_at(edit pages, packing, guess.number, rows[guess.row]) {
      guesses.others[guesses.other_count] = u16(guess.row)
      guesses.other_count += 1
    }
  }
}

// Returns false, and changes nothing, if that's another shopper's number or their basket is full.
inline fn add_at(edit pages: [Page], packing: Packing, number: u32, row: Row) -> Bool {
  spec starts_valid =
    are_sound(old pages, packing) and row.suits(packing) and gives_name(row.key, none)
  claim have_same_names(pages, old pages) and (result or pages == old pages)
  claim if result and starts_valid {
    are_sound(pages, packing) and gains(old pages, pages, packing, row.key.short_name(), row.code)
  }

  shopper = number % capacity
  edit page = pages[number / capacity]
  if page.entries[shopper].key != row.key or not page.add_if_room(packing, shopper, row.code) {
    return false
  }

  proof if starts_valid {
    code_was_added(old pages, pages, packing, number / capacity, shopper, row.code)
  }

  true
}

simd fn Shard.add_short(edit self, rows: [Row], edit guesses: Guesses) {
  spec starts_valid = (old self).is_valid() and are_short_rows(rows, old @packing)
  claim @packing == old @packing
  claim if starts_valid {
    @is_valid() and every name: List<u8> {
      every code: Code {
        @has(name, code) == ((old self).has(name, code) or has_short_row(rows, name, code))
      }
    }
  }

  simd512.enable()

  @index.guess(rows, edit guesses)
  for at in guesses.others[..guesses.other_count] { @index.prefetch_overflow(rows[at].hash) }
  add_guessed(edit @pages, @packing, rows, edit guesses)
  for done, at in guesses.others[..guesses.other_count] {
    invariant if starts_valid {
      @is_valid() and gains_only(old @pages, @pages, @packing, rows)
    }

    invariant if starts_valid {
      every each, row in rows {
        has_row(@pages, @packing, row)
          or any later in done..guesses.other_count { guesses.others[later] == each }
      }
    }

    @add_row(rows[at], none)
  }
}

simd fn Shard.add_long(edit self, rows: [Row], long_names: LongNames, edit guesses: Guesses) {
  spec starts_valid = (old self).is_valid() and are_long_rows(rows, long_names, old @packing)
  claim @packing == old @packing
  claim if starts_valid {
    @is_valid() and every name: List<u8> {
      every code: Code {
        @has(name, code)
          == ((old self).has(name, code) or has_long_row(rows, long_names, name, code))
      }
    }
  }

  simd512.enable()

  // The guesses are only used to ask for memory: first the entries, and then the names.
  @index.guess(rows, edit guesses)
  found = guesses.found[..guesses.found_count]
  usual_size = long_names.get(rows[0].key).size
  for guess in found { prefetch_entry(@pages, guess.number) }
  for guess in found {
    page = @pages[guess.number / capacity]
    page.long_names.prefetch(page.entries[guess.number % capacity].key, usual_size)
  }

  for at, row in rows {
    invariant if starts_valid {
      @is_valid() and every name: List<u8> {
        every code: Code {
          @has(name, code)
            == ((old self).has(name, code) or has_long_row(rows[..at], long_names, name, code))
        }
      }
    }

    @add_row(row, long_names.get(row.key))
  }
}

// The first argument picks a shard.
pub port Shards {
  add(shard: Int, batch: Batch, edit scratch: Guesses)
}

pub locked type LockedShard { shard: Shard }

pub LockedShard is Shards {
  fn add(edit self, _shard: Int, batch: Batch, edit scratch: Guesses) {
    @shard.add(batch, edit scratch)
  }
}

// Purchases that one core hasn't yet added to the table. Shoppers' names have to be UTF-8.
pub type Batches { by_shard: [Batch; shard_count], scratch: Guesses = Guesses {} }

pub fn Batches.new() -> Batches { Batches { by_shard: [Batch {}; shard_count] } }

inline fn slot_hash(hash: u64) -> u32 { u32.wrap(hash) | 1 }

inline fn shard_of(hash: u64) -> Int { Int((hash >> 32) % shard_count) }

// A name's shard depends on nothing else, so no two shards have the same shopper.
spec fn shard_for(name: [u8]) -> Int {
  shard_of(if name.size <= short_size { Key.of_short(name).short_hash() } else { long_hash(name) })
}

pub inline fn Batches.add_short(edit self, key: Key, code: Code) {
  hash = key.short_hash()
  @by_shard[shard_of(hash)].rows.push(Row { key, hash: slot_hash(hash), code })
}

pub fn Batches.add(edit self, shopper: [u8], code: Code) {
  spec shard = shard_for(shopper)
  claim every other in 0..shard_count {
    other == shard or @by_shard[other] == (old @by_shard)[other]
  }

  claim every packing: Packing {
    if (old @by_shard)[shard].is_valid(packing) and packing.is_code(code) and is_packable(shopper) {
      @by_shard[shard].is_valid(packing)
        and batch_gains((old @by_shard)[shard], @by_shard[shard], shopper, code)
    }
  }

  if shopper.size <= short_size {
    proof if is_packable(shopper) { is_short(Key.of_short(shopper), shopper) }
    return @add_short(Key.of_short(shopper), code)
  }

  hash = long_hash(shopper)
  @by_shard[shard_of(hash)].add_long(shopper, hash, code)
}

inline fn Batch.add_long(edit self, shopper: [u8], hash: u64, code: Code) {
  proved require hash == long_hash(shopper) and shopper.size > short_size
  claim every packing: Packing {
    if (old self).is_valid(packing) and packing.is_code(code) and is_packable(shopper) {
      @is_valid(packing) and batch_gains(old self, self, shopper, code)
    }
  }

  key = @long_names.add(shopper, hash)
  prove if is_packable(shopper) { @long_names.name(key) == shopper and @long_names.knows(key) }
  prove every row in @long_rows {
    if (old @long_names).knows(row.key) {
      @long_names.name(row.key) == (old @long_names).name(row.key) and @long_names.knows(row.key)
    }
  }

  @long_rows.push(Row { key, hash: slot_hash(hash), code })
}

// Adds each batch that has at least this many rows to the table.
pub fn Batches.flush(edit self, least_rows: Size = 1) {
  for shard in 0..shard_count {
    edit batch = @by_shard[shard]
    if batch.rows.size + batch.long_rows.size < least_rows { continue }
    Shards.add(shard, batch, edit @scratch)
    batch.rows.clear()
    batch.long_rows.clear()
    batch.long_names.clear()
  }
}

// `code_count` is the number of products for one shelf, and far more for a chain.
pub type Table { pub readonly code_count: Size, pub shards: List<LockedShard> }

// The table starts with room for `expected` shoppers, and grows if there are more.
pub fn Table.new(code_count: Size, expected: Size) -> Table {
  shards = List.filled_by(shard_count, _ => LockedShard {
    shard: Shard.new(code_count, expected / shard_count),
  })

  Table { code_count, shards }
}

// Each shopper is in one of the pages.
pub fn Table.into_pages(take self) -> List<Page> {
  var pages = List<Page>()
  for edit each in @shards { pages.append(each.shard.pages.take()) }
  pages
}

// This is for one shelf, where each product has one code.
pub fn Table.into_history(take self) -> History {
  product_count = @code_count
  var pages = @into_pages()
  bounds = List.filled_by(
    pages.size.ceil_div(pages_per_part) + 1,
    part => min(part * pages_per_part, pages.size),
  )
  var groups = List<Group>()
  for part in take parallel.map_parts(
    edit pages,
    bounds,
    (_, edit part) => take_groups(edit part, product_count),
  ) {
    groups.append(part)
  }

  History { product_count, groups }
}

const pages_per_part = 16
